// Reviewers attach safeguards to the faults of an analysis.
import error
import json { Json }
import sql { Row }
import server/db { Page, Tx }
import server/http { Created, SignedIn }
import server/owned
import server/row
import server/row_ids { Id }
import server/verbs { Verbs }
import ./access { Reviewer, Safeguards }
import ./analyses
import ./causes { Code }
import ./words { Prose }

pub fn add_routes(edit router: http.Router<Text>) {
  router.query("GET /analyses/:id/safeguards", list_safeguards)
  router.change("POST /analyses/:id/safeguards", attach)
  router.change("POST /analyses/:id/safeguards/copies", copy_over)
  router.change("DELETE /analyses/:id/safeguards/:safeguard_id", remove)
}

data Safeguard is Json, Row {
  id: Id<Safeguards>,
  fault: Text,
  description: Text,
  reviewer_id: Int,
  made_at: Moment,
  copied_from: Int?,  // an analysis
}

data Filter is http.Query { fault: Code? = none }

fn list_safeguards(
  _: SignedIn<Text>,
  edit tx: Tx,
  id: Int,
  filter: Filter,
  paging: owned.Wanted<100>,
) -> Page<Safeguard> {
  analyses.check_exists(edit tx, id)
  var rows = access.safeguards().where("analysis_id = {id}")
  if filter.fault is some(fault) { rows = rows.where("fault = {fault}") }
  tx.page<Safeguard>(rows, "id", paging.page())
}

data NewSafeguard is Json { fault: Code, description: Prose }

fn attach(reviewer: Reviewer, edit tx: Tx, id: Int, new: NewSafeguard) -> Created<Safeguard> {
  _ = analyses.get_open(edit tx, id)
  found = tx.one<Text>("""
    select code from {access.findings()} join {access.revisions()} using (code, revision)
    where analysis_id = {id} and code = {new.fault} and kind = 'fault'
    """)
  fault = error.check_field("fault", found, "isn't a fault of this analysis")
  Created(row.required(tx.execute_one<Safeguard>("""
    insert into {access.safeguards_for_reviewer(reviewer)} (analysis_id, fault, description, reviewer_id)
    values ({id}, {fault}, {new.description}, {reviewer.id}) returning *
    """)))
}

fn remove(reviewer: Reviewer, edit tx: Tx, id: Int, safeguard_id: Int) {
  _ = analyses.get_open(edit tx, id)
  tx.must_change("""
    delete from {access.safeguards_for_reviewer(reviewer)}
    where id = {safeguard_id} and analysis_id = {id}
    """)
}

data Source is Json { from_analysis: Int }
data Copied is Json { copied: Int }

// After an edit, most of a tree's safeguards still apply, and a reviewer may adopt them. One is
// left behind if its fault has been edited, or has become sufficient alone, since it was written
// for something else.
fn copy_over(reviewer: Reviewer, edit tx: Tx, id: Int, source: Source) -> Copied {
  event = analyses.get_open(edit tx, id).event
  found = tx.one<Int>("""
    select id from {access.analyses()}
    where id = {source.from_analysis} and id <> {id} and event = {event}
    """)
  from = error.check_field("from_analysis", found, "isn't another analysis of this tree")

  copied = tx.execute_and_count("""
    insert into {access.safeguards_for_reviewer(reviewer)}
      (analysis_id, fault, description, reviewer_id, copied_from)
    select {id}, earlier.fault, earlier.description, {reviewer.id}, {from}
    from {access.safeguards()} earlier
      join {access.findings()} before
        on before.analysis_id = earlier.analysis_id and before.code = earlier.fault
      join {access.findings()} after on after.analysis_id = {id} and after.code = earlier.fault
    where earlier.analysis_id = {from} and after.revision = before.revision
      and (before.is_single or not after.is_single)
      and not exists (
        select 1 from {access.safeguards()} present
        where present.analysis_id = {id} and present.fault = earlier.fault
          and present.description = earlier.description)
    order by earlier.id
    """)
  Copied { copied }
}
