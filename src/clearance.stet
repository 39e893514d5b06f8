// Decides whether an analysis may be signed.
import json { Json }
import sql { Row }

// Only an open analysis can be signed, or have its safeguards changed. Its logic is its tree and
// its safeguards' supports.
pub type Status =
  | open        // It isn't signed yet.
  | outdated    // It isn't signed, and its logic was edited, or a later one of its tree was signed.
  | signed      // Its logic is still as it was signed.
  | reopened    // Its logic was edited after it was signed.
  | superseded  // It was signed, and so has a later analysis of its tree been.

pub Status is Json
pub Status is Row

pub data Attached is Row { id: Int, fault: Text, is_defeated: Bool }

// What's stored about an analysis.
pub data Review {
  analysis_id: Int,
  status: Status,
  singles: List<Text>,
  safeguards: List<Attached>,
}

spec fn is_addressed(review: Review, fault: Text) -> Bool {
  any each in review.safeguards { each.fault == fault and not each.is_defeated }
}

spec fn has_safeguard(review: Review, id: Int) -> Bool {
  any each in review.safeguards { each.id == id }
}

// A signature can only be saved with one of these. `named_ids` has the safeguards that its signer
// read. A correction gives a safeguard a new id, and no id is used again, so an id stands for its
// words.
pub type Clearance { pub readonly review: Review, pub readonly named_ids: List<Int> }
  claim @review.status == :open
  claim every fault in @review.singles { is_addressed(@review, fault) }

  // It covers no safeguard that its signer didn't read, and none that they relied on has gone.
  claim every each in @review.safeguards { @named_ids.has(each.id) }
  claim every id in @named_ids { has_safeguard(@review, id) }

pub type Verdict = cleared(Clearance) | closed(Status) | unaddressed(Int) | safeguards_differ

pub fn judge(take review: Review, named_ids: [Int]) -> Verdict {
  claim (result is :cleared(_))
    == ((old review).status == :open
      and (old review).singles.all(fault => is_addressed(old review, fault))
      and (old review).safeguards.all(each => named_ids.has(each.id))
      and named_ids.all(id => has_safeguard(old review, id)))
  claim if result is :cleared(clearance) {
    identical(clearance.review, old review) and clearance.named_ids == named_ids
  }

  if review.status != :open { return :closed(review.status) }
  sound = review.safeguards.filter(each => not each.is_defeated)
  addressed = Set.of(sound.map(each => copy each.fault))
  unaddressed = review.singles.count(fault => not addressed.has(fault))
  if unaddressed > 0 { return :unaddressed(unaddressed) }
  ids = review.safeguards.map(each => each.id)
  if Set.of(named_ids) != Set.of(ids) { return :safeguards_differ }
  :cleared(Clearance { review, named_ids })
}
