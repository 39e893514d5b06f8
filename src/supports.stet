// A safeguard's support is the cause that it fails with and all that's beneath it, as they were
// when it was attached.
//
// Safeguards only change while their analysis is open, and then all that it keeps is current. So
// its supports agree on each cause's revision, and it stores each cause once, however many of its
// safeguards have it. One safeguard's support is what its `fails_with` reaches among those.
import json { Json }
import sql { Row }
import server/db { Tx }
import ./access { Reviewer }
import ./causes { Cause, Revision }
import ./knockouts { Guard }
import ./stored_logic { reached_from }

// The causes of all the analysis's supports.
fn kept_by(analysis_id: Int) -> sql.Rows<Revision> {
  """
    select cause_revision.* from {access.supports()} join {access.revisions()} using (code, revision)
    where analysis_id = {analysis_id}
    """
}

// The support of one of the analysis's safeguards. Postgres takes a new analysis to have one row,
// so without the limit it would compare each kept cause with each that's reached.
pub fn causes_of(analysis_id: Int, fails_with: Text?) -> sql.Rows<Revision> {
  tops: List<Text> = if fails_with is some(code) { [code] } else { [] }
  """
    select kept.* from {reached_from(tops, kept_by(analysis_id))} reached
      cross join lateral (
        select * from {kept_by(analysis_id)} kept where kept.code = reached.code limit 1) kept
    """
}

pub data SecondFault is Json, Row { fault: Text, title: Text }

// Each safeguard could have thousands of these, so they aren't stored. They're worked out again
// from its support.
pub fn second_faults(edit tx: Tx, analysis_id: Int, guard: Guard) -> sql.Rows<SecondFault> {
  drawn = stored_logic.read_drawn(edit tx, causes_of(analysis_id, guard.fails_with))
  faults = knockouts.second_faults(stored_logic.logic_of(guard.fails_with, drawn), guard)
  "select code as fault, title from {kept_by(analysis_id)} kept where code = any({faults})"
}

// Keeps the supports of safeguards that are being added to an open analysis, and returns those that
// are defeated. Fails with 422 if the analysis's supports would then be too large.
pub fn keep(reviewer: Reviewer, edit tx: Tx, analysis_id: Int, guards: [Guard]) -> Set<Guard> {
  if guards.is_empty() { return Set() }
  tops = guards.map(guard => copy guard.fails_with)
  together: sql.Rows<Cause> = """
    select cause.* from (
        select code from {reached_from(tops, causes.current())} reached
        union select code from {access.supports()} where analysis_id = {analysis_id}) codes
      join {causes.current()} cause using (code)
    """
  stored_logic.check_size(edit tx, together, "the supports of an analysis")

  drawn = stored_logic.read_drawn(edit tx, causes.with_all_below(tops))
  (codes, revisions) = (drawn.map(each => copy each.code), drawn.map(each => each.revision))
  tx.execute("""
    insert into {access.supports_for_reviewer(reviewer)} (analysis_id, code, revision)
    select {analysis_id}, code, revision
    from unnest({codes}::text[], {revisions}::bigint[]) as drawn (code, revision)
    on conflict (analysis_id, code) do nothing
    """)

  knockouts.defeated(stored_logic.joint_logic_of(drawn), guards)
}

// After a safeguard is removed, this drops the causes that no other has in its support.
pub fn drop_unused(reviewer: Reviewer, edit tx: Tx, analysis_id: Int) {
  tops = tx.all<Text>("""
    select distinct fails_with from {access.safeguards()}
    where analysis_id = {analysis_id} and fails_with is not null
    """)
  unused = tx.all<Text>("""
    select code from {access.supports()} where analysis_id = {analysis_id}
    except select code from {reached_from(tops, kept_by(analysis_id))} reached
    """)
  tx.execute("""
    delete from {access.supports_for_reviewer(reviewer)}
    where analysis_id = {analysis_id} and code = any({unused})
    """)
}
