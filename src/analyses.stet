// An analysis is a tree's expansion at one moment. Its logic and its results never change.
import error
import json { Json }
import sql { Row }
import server/db { Page, Tx }
import server/http { Created, SignedIn }
import server/owned
import server/repeats
import server/row_ids { Id }
import server/verbs { Verbs }
import ./access { Analyses }
import ./causes { Code, Revision }
import ./clearance { Status }
import ./running
import ./trees
import ./writes

pub fn add_routes(edit router: http.Router<Text>) {
  router.with(http.Options { time_limit: 2m, cpu: 10s }, group => {
    group.write("POST /trees/:event/analyses", add_analysis)
  })

  router.query("GET /analyses", list_analyses)
  router.query("GET /analyses/:id", show_analysis)
  router.query("GET /analyses/:id/edits", list_edits)
}

pub data Analysis is Json, Row {
  id: Id<Analyses>,
  event: Text,
  status: Status,
  author_id: Int,
  made_at: Moment,
  single_count: Int,
  pair_count: Int,
  weak_point_count: Int,
  signer_id: Int?,
  signed_at: Moment?,
  statement: Text?,
}

data Kept is Row { analysis_id: Int, code: Text, revision: Int }

// The revisions that each analysis rests on: those of its tree, and those of its safeguards'
// supports. A cause that's in both has two rows.
fn kept() -> sql.Rows<Kept> {
  """
    select analysis_id, code, revision from {access.findings()}
    union all select analysis_id, code, revision from {access.supports()}
    """
}

// The status is never stored, so an edit can't forget to reopen an analysis. An edit that adds a
// cause to a tree or a support, or takes one out, is a revision of a branch that was already in it.
//
// `last_signed` only depends on the event, so a list can look it up once for each tree. With one
// `exists` over `kept()`, a list by status takes twice as long.
fn with_status() -> sql.Rows<Analysis> {
  """
    select analysis.*, signer_id, signed_at, statement,
      case
        when analysis.id < last_signed.id
          then case when signer_id is null then 'outdated' else 'superseded' end
        when exists (
            select 1 from {access.findings()} join {access.causes()} using (code)
            where finding.analysis_id = analysis.id and cause.revision <> finding.revision)
          or exists (
            select 1 from {access.supports()} join {access.causes()} using (code)
            where support.analysis_id = analysis.id and cause.revision <> support.revision)
          then case when signer_id is null then 'outdated' else 'reopened' end
        when signer_id is null then 'open'
        else 'signed'
      end as status
    from {access.analyses()} left join {access.signatures()} on signature.analysis_id = analysis.id
      left join lateral (
        select other.id from {access.analyses()} other
          join {access.signatures()} other_signature on other_signature.analysis_id = other.id
        where other.event = analysis.event order by other.id desc limit 1) last_signed on true
    """
}

// The analyses that have this cause in their tree, or in a support.
fn containing(code: Str) -> sql.Rows<Analysis> {
  with_status().where("id in (select kept.analysis_id from {kept()} kept where kept.code = {code})")
}

// The ids of the analyses that an edit to this cause would reopen.
pub fn signed_over(edit tx: Tx, code: Str) -> List<Int> {
  tx.all<Int>(
    "select id from {containing(code)} analysis where signer_id is not null and status = 'signed' order by id"
  )
}

// Fails with 404 if there's none.
pub fn get(edit tx: Tx, id: Int) -> Analysis { error.found(tx.find<Analysis>(with_status(), id)) }

pub fn check_exists(edit tx: Tx, id: Int) {
  _ = error.found(tx.one<Int>("select id from {access.analyses()} where id = {id}"))
}

pub fn not_open(status: Status) -> error.Error {
  error.conflict("the analysis is {status}", code: "not_open")
}

pub fn get_open(edit tx: Tx, id: Int) -> Analysis {
  analysis = get(edit tx, id)
  if analysis.status != :open { fail not_open(analysis.status) }
  analysis
}

// This isn't serializable (writes.stet), so it looks after its own idempotency key.
fn add_analysis(author: SignedIn<Text>, request: http.Request, event: Code) -> Created<Analysis> {
  key = key_of(author, request)
  if db.read_committed(tx => earlier_reply(edit tx, key)) is some(reply) { return Created(reply) }

  outcome = running.compute(request, event)
  Created(db.read_committed(tx => {
    if earlier_reply(edit tx, key) is some(reply) { return reply }
    id = running.save(author, edit tx, outcome)
    analysis = get(edit tx, id)
    tx.remember(json.encode(analysis))
    analysis
  }))
}

fn key_of(author: SignedIn<Text>, request: http.Request) -> repeats.Key? {
  text = try request.header("idempotency-key")
  if text.is_empty() {
    fail error.with_field(error.bad_request("can't be empty", code: "odd_key"), "idempotency-key")
  }

  repeats.key(request, author.id, text, compared: ())
}

// What this request got before, if it's a repeat.
fn earlier_reply(edit tx: Tx, key: repeats.Key?) -> Analysis? {
  kept = try writes.claim_key(edit tx, key)
  json.decode<Analysis>(kept.text())
}

data Filter is http.Query { event: Code? = none, cause: Code? = none, status: Status? = none }

fn list_analyses(
  _: SignedIn<Text>,
  edit tx: Tx,
  filter: Filter,
  paging: owned.Wanted<100>,
) -> Page<Analysis> {
  var rows = with_status()
  if filter.cause is some(code) {
    _ = error.check_field("cause", causes.find(edit tx, code), "isn't a cause's code")
    rows = containing(code)
  }

  if filter.event is some(event) {
    _ = error.check_field("event", trees.find(edit tx, event), "isn't a declared event")
    rows = rows.where("event = {event}")
  }

  if filter.status is some(status) { rows = rows.where("status = {status}") }
  tx.page<Analysis>(rows, "id desc", paging.page())
}

fn show_analysis(_: SignedIn<Text>, edit tx: Tx, id: Int) -> Analysis { get(edit tx, id) }

// The edits that have been made to its causes, and to its supports', since it kept them.
fn list_edits(
  _: SignedIn<Text>,
  edit tx: Tx,
  id: Int,
  paging: owned.Wanted<100>,
) -> Page<Revision> {
  check_exists(edit tx, id)
  rows: sql.Rows<Revision> = """
    select cause_revision.*
    from (select code, min(revision) as revision from {kept()} kept where analysis_id = {id} group by code) kept
      join {access.revisions()} using (code)
    where cause_revision.revision > kept.revision
    """
  tx.page<Revision>(rows, "made_at, code, revision", paging.page())
}
