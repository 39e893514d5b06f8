// A reviewer signs an analysis and the safeguards that they read, once every single sufficient
// fault has one that isn't defeated.
import error
import json { Json }
import server/db { Tx }
import server/http { Created }
import server/verbs { Verbs }
import ./access { Reviewer }
import ./analyses { Analysis }
import ./clearance { Attached, Review }
import ./words { Prose }

pub fn add_routes(edit router: http.Router<Text>) {
  router.change("POST /analyses/:id/signature", sign)
}

fn read_review(edit tx: Tx, id: Int) -> Review {
  status = analyses.get(edit tx, id).status
  singles =
    tx.all<Text>("select code from {access.findings()} where analysis_id = {id} and is_single")
  safeguards = tx.all<Attached>(
    "select id, fault, is_defeated from {access.safeguards()} where analysis_id = {id}"
  )
  Review { analysis_id: id, status, singles, safeguards }
}

// `safeguard_ids` has the safeguards that the signer read, in any order.
data NewSignature is Json { statement: Prose, safeguard_ids: List<Int> = [] }

fn sign(reviewer: Reviewer, edit tx: Tx, id: Int, new: NewSignature) -> Created<Analysis> {
  review = read_review(edit tx, id)
  or_defeated: Literal = if review.safeguards.any(each => each.is_defeated) {
    ", or only defeated ones"
  } else {
    ""
  }

  match clearance.judge(review, new.safeguard_ids) {
    :cleared(cleared) => tx.execute(access.add_signature(reviewer, cleared, new.statement))
    :closed(status) => fail analyses.not_open(status)
    :unaddressed(count) => fail error.conflict(
      "single faults that have no safeguard{or_defeated}: {count}",
      code: "unaddressed_faults",
    )
    :safeguards_differ => fail error.conflict(
      "safeguard_ids has to name exactly the analysis's safeguards, so read them again",
      code: "safeguards_differ",
    )
  }

  Created(analyses.get(edit tx, id))
}
