// The catalog of causes, which all trees share. Each is a fault or a branch, and one team maintains
// it. A branch may have any team's causes as its inputs.
import error
import json { Json }
import sql { Row }
import server/db { Page, Tx }
import server/http { Created, SignedIn, Staff }
import server/owned
import server/row
import server/row_ids { Id }
import server/verbs { Verbs }
import ./access { Causes, Engineer }
import ./accounts
import ./analyses
import ./logic { Kind }
import ./stored_logic
import ./words { Title }
import ./writes

pub fn add_routes(edit router: http.Router<Text>) {
  router.query("GET /causes", list_causes)
  writes.change_catalog(edit router, "POST /causes", add_cause, :at_once)
  router.read("GET /causes/:code", show_cause)
  writes.change_catalog(edit router, "PUT /causes/:code", edit_cause)
  router.query("GET /causes/:code/revisions", list_revisions)
  writes.change_catalog(edit router, "PUT /causes/:code/team", hand_over)
}

// There are no capitals or other separators, so that one cause isn't entered in two spellings.
pub type Code = Text where is_code(it), "must be 1 to 64 lower-case letters, digits and hyphens"

fn is_code(text: Str) -> Bool {
  1 <= text.size <= 64 and text.bytes.all(byte => byte is 'a'..='z' | '0'..='9' | '-')
}

type Inputs = List<Code> where it.size <= 3000

// A cause as it is now, with who last edited it, and when.
pub data Cause is Json, Row {
  code: Id<Causes>,
  team_id: Int,
  revision: Int,
  title: Text,
  kind: Kind,
  inputs: List<Text>,
  author_id: Int,
  made_at: Moment,
}

pub fn current() -> sql.Rows<Cause> {
  """
    select code, team_id, revision, title, kind, inputs, author_id, made_at
    from {access.causes()} join {access.revisions()} using (code, revision)
    """
}

pub fn find(edit tx: Tx, code: Str) -> Cause? {
  tx.one<Cause>("select * from {current().where("code = {code}")}")
}

// The causes in `tops` and all that are below them, as they are now.
pub fn with_all_below(tops: [Text]) -> sql.Rows<Cause> {
  """
    select cause.*
    from {stored_logic.reached_from(tops, current())} reached join {current()} cause using (code)
    """
}

data Filter is http.Query { team_id: Int? = none, kind: Kind? = none }

fn list_causes(
  _: SignedIn<Text>,
  edit tx: Tx,
  filter: Filter,
  paging: owned.Wanted<100>,
) -> Page<Cause> {
  var rows = current()
  if filter.team_id is some(team_id) {
    accounts.check_team(edit tx, team_id)
    rows = rows.where("team_id = {team_id}")
  }

  if filter.kind is some(kind) { rows = rows.where("kind = {kind}") }
  tx.page<Cause>(rows, "code", paging.page())
}

fn show_cause(_: SignedIn<Text>, code: Code) -> Cause {
  error.found(db.one<Cause>("select * from {current().where("code = {code}")}"))
}

// What a revision says. The inputs are sorted, and each appears once.
data Content { title: Text, kind: Kind, inputs: List<Text> }

fn bad_inputs(take problem: error.Sentence) -> error.Error {
  error.with_field(error.bad_request(problem), "inputs")
}

fn checked_content(edit tx: Tx, title: Str, kind: Kind, given: [Code]) -> Content {
  claim if succeeds {
    result.kind == kind and given.all(code => result.inputs.has(code))
  }

  // One input more in an all-of branch could hide a single fault.
  claim if succeeds {
    every input in result.inputs {
      any code in given { code == input }
    }
  }

  // An input that was saved twice would pass for two backups.
  claim if succeeds {
    every at in 0..result.inputs.size {
      every earlier in 0..at { result.inputs[earlier] != result.inputs[at] }
    }
  }

  if kind == :fault and not given.is_empty() { fail bad_inputs("a fault has no inputs") }
  if kind != :fault and given.is_empty() { fail bad_inputs("a branch needs at least one input") }

  known = Set.of(tx.all<Text>("select code from {access.causes()} where code = any({given})"))
  if given.find_where(code => not known.has(code)) is some(at) {
    fail error.with_field(error.bad_request("isn't a cause's code"), "inputs[{at}]")
  }

  Content { title, kind, inputs: Set<Text>.of(given).keys().sorted() }
}

fn add_revision(edit tx: Tx, engineer: Engineer, code: Str, revision: Int, content: Content) {
  tx.execute("""
    insert into {access.own_revisions(engineer)} (code, revision, title, kind, inputs, author_id)
    values ({code}, {revision}, {content.title}, {content.kind}, {content.inputs}::text[], {engineer.id})
    """)
}

data NewCause is Json { code: Code, title: Title, kind: Kind, inputs: Inputs = [] }

// Its inputs have to exist already, so a new cause can't be part of a cycle.
fn add_cause(engineer: Engineer, edit tx: Tx, new: NewCause) -> Created<Cause> {
  content = checked_content(edit tx, new.title, new.kind, new.inputs)
  added = tx.execute_one<Int>("""
    insert into {access.own_causes(engineer)} (code, team_id, revision)
    values ({new.code}, {engineer.team_id}, 1) on conflict (code) do nothing returning revision
    """)
  revision = added else fail error.conflict("another cause has that code", code: "code_taken")
  add_revision(edit tx, engineer, new.code, revision, content)
  Created(row.required(find(edit tx, new.code)))
}

// `revision` is the one that the engineer was looking at.
data Edit is Json { revision: Int, title: Title, kind: Kind, inputs: Inputs = [] }

// `reopened` has the ids of the signed analyses that this edit reopened.
data Edited is Json { cause: Cause, reopened: List<Int> }

fn edit_cause(engineer: Engineer, edit tx: Tx, code: Code, new: Edit) -> Edited {
  cause = error.found(find(edit tx, code))
  if cause.team_id != engineer.team_id {
    fail error.forbidden("another team maintains this cause", code: "other_team")
  }

  if cause.revision != new.revision {
    fail error.conflict("that isn't the cause's current revision", code: "stale_revision")
  }

  content = checked_content(edit tx, new.title, new.kind, new.inputs)
  if content == (Content { title: cause.title, kind: cause.kind, inputs: cause.inputs }) {
    return Edited { cause, reopened: [] }
  }

  below = stored_logic.reached_from(content.inputs, current())
  if tx.one<Text>("select code from {below} below where code = {code}") is not none {
    fail error.conflict("the cause would be one of its own causes", code: "cycle")
  }

  revision = cause.revision + 1
  add_revision(edit tx, engineer, code, revision, content)

  // Once this has the lock, a signature is either saved or will see this edit (writes.stet).
  own = access.own_causes(engineer)
  _ = tx.one<Text>("select code from {own} where code = {code} for no key update")
  reopened = analyses.signed_over(edit tx, code)
  tx.must_change("update {own} set revision = {revision} where code = {code}")
  Edited { cause: row.required(find(edit tx, code)), reopened }
}

// A cause as one edit left it.
pub data Revision is Json, Row {
  code: Text,
  revision: Int,
  title: Text,
  kind: Kind,
  inputs: List<Text>,
  author_id: Int,
  made_at: Moment,
}

fn list_revisions(
  _: SignedIn<Text>,
  edit tx: Tx,
  code: Code,
  paging: owned.Wanted<100>,
) -> Page<Revision> {
  _ = error.found(find(edit tx, code))
  tx.page<Revision>(access.revisions().where("code = {code}"), "revision", paging.page())
}

// This changes no logic, so it makes no revision.
fn hand_over(admin: Staff<Text>, edit tx: Tx, code: Code, new: accounts.NewTeamId) -> Cause {
  accounts.check_team(edit tx, new.team_id)
  tx.must_change(
    "update {access.causes_for_admin(admin)} set team_id = {new.team_id} where code = {code}"
  )
  error.found(find(edit tx, code))
}
