// Decides whether an analysis may be signed.
import json { Json }
import sql { Row }

// Only an open analysis can be signed, or have its safeguards changed.
pub type Status =
  | open        // It isn't signed yet.
  | outdated    // It isn't signed, and its tree was edited, or a later analysis of it was signed.
  | signed      // Its tree is still as it was signed.
  | reopened    // Its tree was edited after it was signed.
  | superseded  // It was signed, and so has a later analysis of its tree been.

pub Status is Json
pub Status is Row

// What's stored about an analysis. `safeguarded` has the fault of each of its safeguards.
pub data Review {
  analysis_id: Int,
  status: Status,
  singles: List<Text>,
  safeguarded: Set<Text>,
  safeguard_ids: List<Int>,
}

// A signature can only be saved with one of these. `named_ids` has the safeguards that its signer
// read. A safeguard never changes and its id is never used again, so an id stands for its words.
pub type Clearance { pub readonly review: Review, pub readonly named_ids: List<Int> }
  claim @review.status == :open
  claim every fault in @review.singles { @review.safeguarded.has(fault) }

  // It covers no safeguard that its signer didn't read, and none that they relied on has gone.
  claim every id in @review.safeguard_ids { @named_ids.has(id) }
  claim every id in @named_ids { @review.safeguard_ids.has(id) }

pub type Verdict = cleared(Clearance) | closed(Status) | unaddressed(Int) | safeguards_differ

pub fn judge(take review: Review, named_ids: [Int]) -> Verdict {
  claim (result is :cleared(_))
    == ((old review).status == :open
      and (old review).singles.all(fault => (old review).safeguarded.has(fault))
      and (old review).safeguard_ids.all(id => named_ids.has(id))
      and named_ids.all(id => (old review).safeguard_ids.has(id)))
  claim if result is :cleared(clearance) {
    identical(clearance.review, old review) and clearance.named_ids == named_ids
  }

  if review.status != :open { return :closed(review.status) }
  unaddressed = review.singles.count(fault => not review.safeguarded.has(fault))
  if unaddressed > 0 { return :unaddressed(unaddressed) }
  if Set.of(named_ids) != Set.of(review.safeguard_ids) { return :safeguards_differ }
  :cleared(Clearance { review, named_ids })
}
