// After an edit, most of a tree's safeguards still apply, and a reviewer may copy them to a new
// analysis. A copy takes its support as it is now, and is judged afresh.
import error
import json { Json }
import sql { Row }
import server/db { Tx }
import server/http
import server/row_ids { Id }
import server/verbs { Verbs }
import ./access { Reviewer, Safeguards }
import ./analyses
import ./knockouts { Guard }
import ./safeguards
import ./supports

pub fn add_routes(edit router: http.Router<Text>) {
  router.with(http.Options { cpu: 2s }, group => {
    group.change("POST /analyses/:id/safeguards/copies", copy_over)
  })
}

data Source is Json { from_analysis: Int }
data Copied is Json { copied: Int, left_out: List<LeftOut> }

// One of the source's safeguards that wasn't copied, and isn't there already.
data LeftOut is Json { id: Id<Safeguards>, fault: Text, reason: Reason }
type Reason = left_tree | fault_edited | now_single

// A safeguard is there already if one has the same fingerprint. That's looked up here, since
// Postgres would compare each of a fault's descriptions with all of the others.
data Fingerprint is Row { fault: Text, digest: Text, fails_with: Text? }
const digest: Sql = "encode(sha256(convert_to(description, 'UTF8')), 'hex') as digest"

// A safeguard of the source, with its fault as it was there, and as the receiving analysis has it.
data Original is Row {
  id: Id<Safeguards>,
  fingerprint: Fingerprint,
  revision_then: Int,
  was_single: Bool,
  revision_now: Int?,
  is_single: Bool,
}

fn Original.guard(self) -> Guard? {
  Guard { fault: @fingerprint.fault, fails_with: try @fingerprint.fails_with }
}

// A safeguard that has a reason to be left out was written for something else.
fn Original.reason(self) -> Reason? {
  revision_now = @revision_now else return :left_tree
  if revision_now != @revision_then { return :fault_edited }
  if @is_single and not @was_single { :now_single } else { none }
}

// Returns those to copy, and those to leave out, both in the order given.
fn sort_out(originals: [Original], present: Set<Fingerprint>) -> (List<Original>, List<LeftOut>) {
  // No safeguard is dropped without a word.
  claim every each in originals {
    present.has(each.fingerprint) or result.0.has(each) or result.1.any(item => item.id == each.id)
  }

  var taken = List<Original>(), left_out = List<LeftOut>()
  for each in originals {
    if present.has(each.fingerprint) { continue }
    match each.reason() {
      some(reason) => left_out.push(LeftOut { id: each.id, fault: each.fingerprint.fault, reason })
      none => taken.push(each)
    }
  }

  (taken, left_out)
}

fn copy_over(reviewer: Reviewer, edit tx: Tx, id: Int, source: Source) -> Copied {
  event = analyses.get_open(edit tx, id).event
  found = tx.one<Int>("""
    select id from {access.analyses()}
    where id = {source.from_analysis} and id <> {id} and event = {event}
    """)
  from = error.check_field("from_analysis", found, "isn't another analysis of this tree")

  present = Set.of(
    tx.all<Fingerprint>(
      "select fault, {digest}, fails_with from {access.safeguards()} where analysis_id = {id}"
    )
  )
  originals = tx.all<Original>("""
    select earlier.id, fault, {digest}, fails_with,
      before.revision as revision_then, before.is_single as was_single,
      after.revision as revision_now, coalesce(after.is_single, false) as is_single
    from {safeguards.listed_in(from)} earlier
      join {access.findings()} before
        on before.analysis_id = {from} and before.code = earlier.fault
      left join {access.findings()} after on after.analysis_id = {id} and after.code = earlier.fault
    order by earlier.place
    """)
  (taken, left_out) = sort_out(originals, present)

  defeated = supports.keep(reviewer, edit tx, id, taken.filter_map(each => each.guard()))
  ids = taken.map(each => each.id.value)
  verdicts = taken.map(each => each.guard() is some(guard) and defeated.has(guard))
  copied = tx.execute_and_count("""
    insert into {access.safeguards_for_reviewer(reviewer)}
      (analysis_id, fault, description, fails_with, is_defeated, reviewer_id, copied_from)
    select {id}, earlier.fault, earlier.description, earlier.fails_with, judged.is_defeated,
      {reviewer.id}, {from}
    from unnest({ids}::bigint[], {verdicts}::boolean[])
        with ordinality as judged (id, is_defeated, at)
      join {access.safeguards()} earlier on earlier.id = judged.id
    order by judged.at
    """)
  Copied { copied, left_out }
}
