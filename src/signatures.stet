// A reviewer signs an analysis and the safeguards that they read, once every single sufficient
// fault has one.
import error
import json { Json }
import server/db { Tx }
import server/http { Created }
import server/verbs { Verbs }
import ./access { Reviewer }
import ./analyses { Analysis }
import ./clearance { Review }
import ./words { Prose }

pub fn add_routes(edit router: http.Router<Text>) {
  router.change("POST /analyses/:id/signature", sign)
}

fn read_review(edit tx: Tx, id: Int) -> Review {
  status = analyses.get(edit tx, id).status
  singles =
    tx.all<Text>("select code from {access.findings()} where analysis_id = {id} and is_single")
  safeguarded =
    tx.all<Text>("select distinct fault from {access.safeguards()} where analysis_id = {id}")
  safeguard_ids = tx.all<Int>("select id from {access.safeguards()} where analysis_id = {id}")
  Review { analysis_id: id, status, singles, safeguarded: Set.of(safeguarded), safeguard_ids }
}

// `safeguard_ids` has the safeguards that the signer read, in any order.
data NewSignature is Json { statement: Prose, safeguard_ids: List<Int> = [] }

fn sign(reviewer: Reviewer, edit tx: Tx, id: Int, new: NewSignature) -> Created<Analysis> {
  match clearance.judge(read_review(edit tx, id), new.safeguard_ids) {
    :cleared(cleared) => tx.execute(access.add_signature(reviewer, cleared, new.statement))
    :closed(status) => fail analyses.not_open(status)
    :unaddressed(count) => fail error.conflict(
      "single faults that have no safeguard: {count}",
      code: "unaddressed_faults",
    )
    :safeguards_differ => fail error.conflict(
      "safeguard_ids has to name exactly the analysis's safeguards, so read them again",
      code: "safeguards_differ",
    )
  }

  Created(analyses.get(edit tx, id))
}
