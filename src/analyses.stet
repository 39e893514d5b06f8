// An analysis is a tree's expansion at one moment. Its logic and its results never change.
import error
import json { Json }
import sql { Row }
import server/db { Page, Tx }
import server/http { Created, SignedIn }
import server/owned
import server/row_ids { Id }
import server/verbs { Verbs }
import ./access { Analyses }
import ./causes { Code }
import ./clearance { Status }
import ./running

pub fn add_routes(edit router: http.Router<Text>) {
  router.with(http.Options { time_limit: 2m, cpu: 10s }, group => {
    group.change_after("POST /trees/:event/analyses", expand_tree, add_analysis)
  })

  router.read("GET /analyses", list_analyses)
  router.query("GET /analyses/:id", show_analysis)
}

pub data Analysis is Json, Row {
  id: Id<Analyses>,
  event: Text,
  status: Status,
  author_id: Int,
  made_at: Moment,
  single_count: Int,
  pair_count: Int,
  weak_point_count: Int,
  signer_id: Int?,
  signed_at: Moment?,
  statement: Text?,
}

fn with_status() -> sql.Rows<Analysis> {
  """
    select analysis.*, signer_id, signed_at, statement,
      case when signer_id is null then 'open' else 'signed' end as status
    from {access.analyses()} left join {access.signatures()} on signature.analysis_id = analysis.id
    """
}

// Fails with 404 if there's none.
pub fn get(edit tx: Tx, id: Int) -> Analysis { error.found(tx.find<Analysis>(with_status(), id)) }

pub fn check_exists(edit tx: Tx, id: Int) {
  _ = error.found(tx.one<Int>("select id from {access.analyses()} where id = {id}"))
}

pub fn not_open(status: Status) -> error.Error {
  error.conflict("the analysis is {status}", code: "not_open")
}

pub fn get_open(edit tx: Tx, id: Int) -> Analysis {
  analysis = get(edit tx, id)
  if analysis.status != :open { fail not_open(analysis.status) }
  analysis
}

fn expand_tree(
  _: SignedIn<Text>,
  take _key: http.CallKey,
  request: http.Request,
  event: Code,
) -> running.Outcome {
  running.compute(request, event)
}

fn add_analysis(
  author: SignedIn<Text>,
  edit tx: Tx,
  outcome: running.Outcome,
) -> Created<Analysis> {
  id = running.save(author, edit tx, outcome)
  Created(get(edit tx, id))
}

data Filter is http.Query { event: Code? = none, status: Status? = none }

fn list_analyses(_: SignedIn<Text>, filter: Filter, paging: owned.Wanted<100>) -> Page<Analysis> {
  var rows = with_status()
  if filter.event is some(event) { rows = rows.where("event = {event}") }
  if filter.status is some(status) { rows = rows.where("status = {status}") }
  db.page<Analysis>(rows, "id desc", paging.page())
}

fn show_analysis(_: SignedIn<Text>, edit tx: Tx, id: Int) -> Analysis { get(edit tx, id) }
