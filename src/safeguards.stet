// Reviewers attach safeguards to the faults of an analysis.
import error
import json { Json }
import sql { Row }
import server/db { Page, Tx }
import server/http { Created, SignedIn }
import server/owned
import server/row
import server/row_ids { Id }
import server/verbs { Verbs }
import ./access { Reviewer, Safeguards }
import ./analyses
import ./causes { Code, Revision }
import ./knockouts { Guard }
import ./supports { SecondFault }
import ./words { Prose }

pub fn add_routes(edit router: http.Router<Text>) {
  router.query("GET /analyses/:id/safeguards", list_safeguards)
  router.change("POST /analyses/:id/safeguards", attach)
  router.with(http.Options { cpu: 2s }, group => {
    group.change("POST /analyses/:id/safeguards/copies", copy_over)
  })

  router.change("PUT /analyses/:id/safeguards/:safeguard_id", correct)
  router.change("DELETE /analyses/:id/safeguards/:safeguard_id", remove)
  router.query("GET /analyses/:id/safeguards/:safeguard_id/causes", list_causes)
  router.query("GET /analyses/:id/safeguards/:safeguard_id/second-faults", list_second_faults)
}

data Safeguard is Json, Row {
  id: Id<Safeguards>,
  fault: Text,
  description: Text,
  fails_with: Text?,
  is_defeated: Bool,  // Its own fault, alone, brings about `fails_with`.
  reviewer_id: Int,
  made_at: Moment,
  copied_from: Int?,  // an analysis
}

// A list is in the order of `place`, which a correction doesn't change.
data Placed is Row { safeguard: Safeguard, place: Int }

fn listed_in(analysis_id: Int) -> sql.Rows<Placed> {
  """
    select *, coalesce(first_id, id) as place from {access.safeguards()}
    where analysis_id = {analysis_id}
    """
}

// Fails with 400 unless `code` is a basic fault of the analysis's tree.
fn check_fault(edit tx: Tx, id: Int, code: Code) {
  found = tx.one<Text>("""
    select code from {access.findings()} join {access.revisions()} using (code, revision)
    where analysis_id = {id} and code = {code} and kind = 'fault'
    """)
  _ = error.check_field("fault", found, "isn't a fault of this analysis")
}

data Filter is http.Query { fault: Code? = none }

fn list_safeguards(
  _: SignedIn<Text>,
  edit tx: Tx,
  id: Int,
  filter: Filter,
  paging: owned.Wanted<100>,
) -> Page<Safeguard> {
  analyses.check_exists(edit tx, id)
  var rows = listed_in(id)
  if filter.fault is some(fault) {
    check_fault(edit tx, id, fault)
    rows = rows.where("fault = {fault}")
  }

  page = tx.page<Placed>(rows, "place", paging.page())
  Page { items: page.items.map(each => copy each.safeguard), next: page.next }
}

// Fails with 404 if the analysis has no such safeguard.
fn get(edit tx: Tx, id: Int, safeguard_id: Int) -> Safeguard {
  error.found(tx.find<Safeguard>(access.safeguards().where("analysis_id = {id}"), safeguard_id))
}

fn list_causes(
  _: SignedIn<Text>,
  edit tx: Tx,
  id: Int,
  safeguard_id: Int,
  paging: owned.Wanted<100>,
) -> Page<Revision> {
  rows = supports.causes_of(id, get(edit tx, id, safeguard_id).fails_with)
  tx.page<Revision>(rows, "code", paging.page())
}

fn list_second_faults(
  _: SignedIn<Text>,
  edit tx: Tx,
  id: Int,
  safeguard_id: Int,
  paging: owned.Wanted<100>,
) -> Page<SecondFault> {
  safeguard = get(edit tx, id, safeguard_id)
  fails_with = safeguard.fails_with else return Page { items: [], next: none }
  rows = supports.second_faults(edit tx, id, Guard { fault: safeguard.fault, fails_with })
  tx.page<SecondFault>(rows, "fault", paging.page())
}

data NewSafeguard is Json { fault: Code, description: Prose, fails_with: Code? = none }

fn attach(reviewer: Reviewer, edit tx: Tx, id: Int, new: NewSafeguard) -> Created<Safeguard> {
  _ = analyses.get_open(edit tx, id)
  check_fault(edit tx, id, new.fault)

  var is_defeated = false
  if new.fails_with is some(fails_with) {
    _ = error.check_field("fails_with", causes.find(edit tx, fails_with), "isn't a cause's code")
    guard = Guard { fault: new.fault, fails_with }
    is_defeated = supports.keep(reviewer, edit tx, id, [guard]).has(guard)
  }

  Created(row.required(tx.execute_one<Safeguard>("""
    insert into {access.safeguards_for_reviewer(reviewer)}
      (analysis_id, fault, description, fails_with, is_defeated, reviewer_id)
    values ({id}, {new.fault}, {new.description}, {new.fails_with}, {is_defeated}, {reviewer.id})
    returning *
    """)))
}

data Correction is Json { description: Prose }

// A signer names what they read by its id, so new words get a new row, with a new id. That takes
// the old one's place, and shares its support.
fn correct(
  reviewer: Reviewer,
  edit tx: Tx,
  id: Int,
  safeguard_id: Int,
  new: Correction,
) -> Safeguard {
  _ = analyses.get_open(edit tx, id)
  Placed { safeguard, place } = error.found(tx.find<Placed>(listed_in(id), safeguard_id))
  if safeguard.description == new.description { return safeguard }

  safeguards = access.safeguards_for_reviewer(reviewer)
  tx.must_change("delete from {safeguards} where id = {safeguard_id}")
  row.required(tx.execute_one<Safeguard>("""
    insert into {safeguards}
      (analysis_id, fault, description, fails_with, is_defeated, reviewer_id, copied_from, first_id)
    values ({id}, {safeguard.fault}, {new.description}, {safeguard.fails_with},
      {safeguard.is_defeated}, {reviewer.id}, {safeguard.copied_from}, {place})
    returning *
    """))
}

fn remove(reviewer: Reviewer, edit tx: Tx, id: Int, safeguard_id: Int) {
  _ = analyses.get_open(edit tx, id)
  removed = error.found(tx.execute_one<Safeguard>("""
    delete from {access.safeguards_for_reviewer(reviewer)}
    where id = {safeguard_id} and analysis_id = {id} returning *
    """))
  if removed.fails_with is not none { supports.drop_unused(reviewer, edit tx, id) }
}

data Source is Json { from_analysis: Int }
data Copied is Json { copied: Int, left_out: List<LeftOut> }

// One of the source's safeguards that wasn't copied, and isn't there already.
data LeftOut is Json { id: Id<Safeguards>, fault: Text, reason: Reason }
type Reason = left_tree | fault_edited | now_single

// A safeguard is there already if one has the same content. That's looked up here, since Postgres
// would compare each of a fault's descriptions with all of the others.
data Content is Row { fault: Text, digest: Text, fails_with: Text? }
const digest: Sql = "encode(sha256(convert_to(description, 'UTF8')), 'hex') as digest"

// A safeguard of the source, with its fault as it was there, and as the receiving analysis has it.
data Original is Row {
  id: Id<Safeguards>,
  content: Content,
  revision_then: Int,
  was_single: Bool,
  revision_now: Int?,
  is_single: Bool,
}

fn Original.guard(self) -> Guard? {
  Guard { fault: @content.fault, fails_with: try @content.fails_with }
}

// A safeguard that has a reason to be left out was written for something else.
fn Original.reason(self) -> Reason? {
  revision_now = @revision_now else return :left_tree
  if revision_now != @revision_then { return :fault_edited }
  if @is_single and not @was_single { :now_single } else { none }
}

// Returns those to copy, and those to leave out, both in the order given.
fn sort_out(originals: [Original], present: Set<Content>) -> (List<Original>, List<LeftOut>) {
  // No safeguard is dropped without a word.
  claim every each in originals {
    present.has(each.content) or result.0.has(each) or result.1.any(item => item.id == each.id)
  }

  var taken = List<Original>(), left_out = List<LeftOut>()
  for each in originals {
    if present.has(each.content) { continue }
    match each.reason() {
      some(reason) => left_out.push(LeftOut { id: each.id, fault: each.content.fault, reason })
      none => taken.push(each)
    }
  }

  (taken, left_out)
}

// After an edit, most of a tree's safeguards still apply, and a reviewer may adopt them. A copy
// takes its support as it is now, and is judged afresh.
fn copy_over(reviewer: Reviewer, edit tx: Tx, id: Int, source: Source) -> Copied {
  event = analyses.get_open(edit tx, id).event
  found = tx.one<Int>("""
    select id from {access.analyses()}
    where id = {source.from_analysis} and id <> {id} and event = {event}
    """)
  from = error.check_field("from_analysis", found, "isn't another analysis of this tree")

  present = Set.of(
    tx.all<Content>(
      "select fault, {digest}, fails_with from {access.safeguards()} where analysis_id = {id}"
    )
  )
  originals = tx.all<Original>("""
    select earlier.id, fault, {digest}, fails_with,
      before.revision as revision_then, before.is_single as was_single,
      after.revision as revision_now, coalesce(after.is_single, false) as is_single
    from {access.safeguards()} earlier
      join {access.findings()} before
        on before.analysis_id = earlier.analysis_id and before.code = earlier.fault
      left join {access.findings()} after on after.analysis_id = {id} and after.code = earlier.fault
    where earlier.analysis_id = {from}
    order by coalesce(earlier.first_id, earlier.id)
    """)
  (taken, left_out) = sort_out(originals, present)

  defeated = supports.keep(reviewer, edit tx, id, taken.filter_map(each => each.guard()))
  ids = taken.map(each => each.id.value)
  verdicts = taken.map(each => each.guard() is some(guard) and defeated.has(guard))
  copied = tx.execute_and_count("""
    insert into {access.safeguards_for_reviewer(reviewer)}
      (analysis_id, fault, description, fails_with, is_defeated, reviewer_id, copied_from)
    select {id}, earlier.fault, earlier.description, earlier.fails_with, judged.is_defeated,
      {reviewer.id}, {from}
    from unnest({ids}::bigint[], {verdicts}::boolean[]) as judged (id, is_defeated)
      join {access.safeguards()} earlier on earlier.id = judged.id
    order by coalesce(earlier.first_id, earlier.id)
    """)
  Copied { copied, left_out }
}
