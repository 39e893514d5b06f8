// Shows what an analysis found, in the words of the revisions that it was made from.
import error
import json { Json }
import sql { Row }
import server/db { Page, Tx }
import server/http { SignedIn }
import server/owned
import server/verbs { Verbs }
import ./access
import ./analyses
import ./causes { Code, Revision }
import ./stored_logic
import ./weak_points

pub fn add_routes(edit router: http.Router<Text>) {
  router.query("GET /analyses/:id/causes", list_causes)
  router.query("GET /analyses/:id/singles", list_singles)
  router.query("GET /analyses/:id/pairs", list_pairs)
  router.query("GET /analyses/:id/weak-points", list_weak_points)
  router.query("GET /analyses/:id/weak-points/:fault", show_weak_point)
}

type Paging = owned.Wanted<100>

data Result is Row {
  cause: Revision,
  is_single: Bool,
  partners: List<Int>,
  weak_branches: List<Int>,
}

// Fails with 404 if there's no such analysis.
fn results_of(edit tx: Tx, id: Int) -> sql.Rows<Result> {
  analyses.check_exists(edit tx, id)
  """
    select cause_revision.*, is_single, partners, defeated_branches as weak_branches
    from {access.findings()} join {access.revisions()} using (code, revision)
    where analysis_id = {id}
    """
}

// The code at each of the analysis's positions.
fn codes_of(edit tx: Tx, id: Int) -> List<Text> {
  tx.all<Text>("select code from {access.findings()} where analysis_id = {id} order by position")
}

fn list_causes(_: SignedIn<Text>, edit tx: Tx, id: Int, paging: Paging) -> Page<Revision> {
  rows = results_of(edit tx, id)
  page = tx.page<Result>(rows, "code", paging.page())
  Page { items: page.items.map(each => copy each.cause), next: page.next }
}

data Single is Json, Row { fault: Text, title: Text, is_addressed: Bool }

fn list_singles(_: SignedIn<Text>, edit tx: Tx, id: Int, paging: Paging) -> Page<Single> {
  results = results_of(edit tx, id)
  rows: sql.Rows<Single> = """
    select code as fault, title, exists (
        select 1 from {access.safeguards()}
        where safeguard.analysis_id = {id} and safeguard.fault = result.code
          and not safeguard.is_defeated) as is_addressed
    from {results} result where is_single
    """
  tx.page<Single>(rows, "fault", paging.page())
}

// The fault makes a pair with each of its partners.
data Pairs is Json { fault: Text, title: Text, partners: List<Text> }

fn list_pairs(_: SignedIn<Text>, edit tx: Tx, id: Int, paging: Paging) -> Page<Pairs> {
  rows = results_of(edit tx, id).where("cardinality(partners) > 0")
  page = tx.page<Result>(rows, "code", paging.page())
  codes = codes_of(edit tx, id)
  items = page.items.map(each => Pairs {
    fault: each.cause.code,
    title: each.cause.title,
    partners: each.partners.map(at => copy codes[at]),
  })

  Page { items, next: page.next }
}

data WeakPoint is Json { fault: Text, title: Text, is_single: Bool, branches: List<Text> }

fn list_weak_points(_: SignedIn<Text>, edit tx: Tx, id: Int, paging: Paging) -> Page<WeakPoint> {
  rows = results_of(edit tx, id).where("cardinality(weak_branches) > 0")
  page = tx.page<Result>(rows, "code", paging.page())
  codes = codes_of(edit tx, id)
  items = page.items.map(each => WeakPoint {
    fault: each.cause.code,
    title: each.cause.title,
    is_single: each.is_single,
    branches: each.weak_branches.map(at => copy codes[at]).sorted(),
  })

  Page { items, next: page.next }
}

data WeakBranch is Json { branch: Text, backups: List<Text> }
data WeakPointInFull is Json { fault: Text, branches: List<WeakBranch> }

data Basis is Row { id: Int, event: Text, weak_point_rule: weak_points.Rule }

// The backups that each fault weakens could be far more than the tree itself, so they aren't
// stored. They're worked out again from the analysis's revisions, by the rule that it was made by.
fn show_weak_point(_: SignedIn<Text>, edit tx: Tx, id: Int, fault: Code) -> WeakPointInFull {
  analysis = error.found(tx.find<Basis>(access.analyses(), id))
  rows = results_of(edit tx, id)
  tree = stored_logic.logic_of(analysis.event, stored_logic.read_drawn(edit tx, rows))
  position = error.found(tree.causes.find_where(cause => cause.code == fault))
  branches = weak_points.weak_branches_of(tree, position, analysis.weak_point_rule)
    .map(weak => WeakBranch {
      branch: tree.causes[weak.branch].code,
      backups: weak.backups.map(at => copy tree.causes[at].code),
    })

  if branches.is_empty() { fail error.not_found() }
  WeakPointInFull { fault, branches: branches.sorted_by(weak => weak.branch[..]) }
}
