// Reviewers attach safeguards to the faults of an analysis, and correct or remove them.
import error
import json { Json }
import sql { Row }
import server/db { Page, Tx }
import server/http { Created, SignedIn }
import server/owned
import server/row
import server/row_ids { Id }
import server/verbs { Verbs }
import ./access { Reviewer, Safeguards }
import ./analyses
import ./causes { Code, Revision }
import ./knockouts { Guard }
import ./supports { SecondFault }
import ./words { Prose }

pub fn add_routes(edit router: http.Router<Text>) {
  router.query("GET /analyses/:id/safeguards", list_safeguards)
  router.change("POST /analyses/:id/safeguards", attach)
  router.change("PUT /analyses/:id/safeguards/:safeguard_id", correct)
  router.change("DELETE /analyses/:id/safeguards/:safeguard_id", remove)
  router.query("GET /analyses/:id/safeguards/:safeguard_id/causes", list_causes)
  router.query("GET /analyses/:id/safeguards/:safeguard_id/second-faults", list_second_faults)
}

data Safeguard is Json, Row {
  id: Id<Safeguards>,
  fault: Text,
  description: Text,
  fails_with: Text?,
  is_defeated: Bool,  // Its own fault, alone, brings about `fails_with`.
  reviewer_id: Int,
  made_at: Moment,
  copied_from: Int?,  // an analysis
}

// A list is in the order of `place`, which a correction doesn't change.
pub data Placed is Row { safeguard: Safeguard, place: Int }

pub fn listed_in(analysis_id: Int) -> sql.Rows<Placed> {
  """
    select *, coalesce(first_id, id) as place from {access.safeguards()}
    where analysis_id = {analysis_id}
    """
}

// Fails with 400 unless `code` is a basic fault of the analysis's tree.
fn check_fault(edit tx: Tx, id: Int, code: Code) {
  found = tx.one<Text>("""
    select code from {access.findings()} join {access.revisions()} using (code, revision)
    where analysis_id = {id} and code = {code} and kind = 'fault'
    """)
  _ = error.check_field("fault", found, "isn't a fault of this analysis")
}

data Filter is http.Query { fault: Code? = none }

fn list_safeguards(
  _: SignedIn<Text>,
  edit tx: Tx,
  id: Int,
  filter: Filter,
  paging: owned.Wanted<100>,
) -> Page<Safeguard> {
  analyses.check_exists(edit tx, id)
  var rows = listed_in(id)
  if filter.fault is some(fault) {
    check_fault(edit tx, id, fault)
    rows = rows.where("fault = {fault}")
  }

  page = tx.page<Placed>(rows, "place", paging.page())
  Page { items: page.items.map(each => copy each.safeguard), next: page.next }
}

// Fails with 404 if the analysis has no such safeguard.
fn get(edit tx: Tx, id: Int, safeguard_id: Int) -> Safeguard {
  error.found(tx.find<Safeguard>(access.safeguards().where("analysis_id = {id}"), safeguard_id))
}

fn list_causes(
  _: SignedIn<Text>,
  edit tx: Tx,
  id: Int,
  safeguard_id: Int,
  paging: owned.Wanted<100>,
) -> Page<Revision> {
  rows = supports.causes_of(id, get(edit tx, id, safeguard_id).fails_with)
  tx.page<Revision>(rows, "code", paging.page())
}

fn list_second_faults(
  _: SignedIn<Text>,
  edit tx: Tx,
  id: Int,
  safeguard_id: Int,
  paging: owned.Wanted<100>,
) -> Page<SecondFault> {
  safeguard = get(edit tx, id, safeguard_id)
  fails_with = safeguard.fails_with else return Page { items: [], next: none }
  rows = supports.second_faults(edit tx, id, Guard { fault: safeguard.fault, fails_with })
  tx.page<SecondFault>(rows, "fault", paging.page())
}

data NewSafeguard is Json { fault: Code, description: Prose, fails_with: Code? = none }

fn attach(reviewer: Reviewer, edit tx: Tx, id: Int, new: NewSafeguard) -> Created<Safeguard> {
  _ = analyses.get_open(edit tx, id)
  check_fault(edit tx, id, new.fault)

  var is_defeated = false
  if new.fails_with is some(fails_with) {
    _ = error.check_field("fails_with", causes.find(edit tx, fails_with), "isn't a cause's code")
    guard = Guard { fault: new.fault, fails_with }
    is_defeated = supports.keep(reviewer, edit tx, id, [guard]).has(guard)
  }

  Created(row.required(tx.execute_one<Safeguard>("""
    insert into {access.safeguards_for_reviewer(reviewer)}
      (analysis_id, fault, description, fails_with, is_defeated, reviewer_id)
    values ({id}, {new.fault}, {new.description}, {new.fails_with}, {is_defeated}, {reviewer.id})
    returning *
    """)))
}

data Correction is Json { description: Prose }

// A signer names what they read by its id, so new words get a new row, with a new id. That takes
// the old one's place, and shares its support.
fn correct(
  reviewer: Reviewer,
  edit tx: Tx,
  id: Int,
  safeguard_id: Int,
  new: Correction,
) -> Safeguard {
  _ = analyses.get_open(edit tx, id)
  Placed { safeguard, place } = error.found(tx.find<Placed>(listed_in(id), safeguard_id))
  if safeguard.description == new.description { return safeguard }

  safeguards = access.safeguards_for_reviewer(reviewer)
  tx.must_change("delete from {safeguards} where id = {safeguard_id}")
  row.required(tx.execute_one<Safeguard>("""
    insert into {safeguards}
      (analysis_id, fault, description, fails_with, is_defeated, reviewer_id, copied_from, first_id)
    values ({id}, {safeguard.fault}, {new.description}, {safeguard.fails_with},
      {safeguard.is_defeated}, {reviewer.id}, {safeguard.copied_from}, {place})
    returning *
    """))
}

fn remove(reviewer: Reviewer, edit tx: Tx, id: Int, safeguard_id: Int) {
  _ = analyses.get_open(edit tx, id)
  removed = error.found(tx.execute_one<Safeguard>("""
    delete from {access.safeguards_for_reviewer(reviewer)}
    where id = {safeguard_id} and analysis_id = {id} returning *
    """))
  if removed.fails_with is not none { supports.drop_unused(reviewer, edit tx, id) }
}
