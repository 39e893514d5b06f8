// Steps for the tests that run the real server beside an empty database.
import json
import keys { FakeKeys }
import sql
import tasks
import server/db { Schema }
import server/scenarios { Reply, TestClient, as_user }
import server/test_db
import ./database
import ./logic { Definition }
import ./main

const admin_token: Str = "the admin's token for tests"

// The test database accepts any client, so its password is empty.
pub fn test_keys() -> FakeKeys {
  FakeKeys.with_keys([("DATABASE_URL", "".bytes), ("ADMIN_TOKEN", admin_token.bytes)])
}

pub fn with_server(scene: fn()) { test_db.run(main.main, database.Migrations.steps, scene) }

pub fn with_token(name: Str, token: Str) -> TestClient {
  as_user(name).with_header("authorization", "Bearer {token}")
}

pub fn admin() -> TestClient { with_token("admin", admin_token) }

// The code of a refusal, which has to be a 409.
pub fn conflict(reply: Reply) -> Text {
  expect reply.status() == 409
  reply.text_at("code")
}

pub fn new_team(name: Str) -> Int {
  admin().post("/teams", json.object().put("name", name).finish()).int_at("id")
}

fn new_account(name: Str, body: Str) -> TestClient {
  id = admin().post("/accounts", body).int_at("id")
  with_token(name, admin().post("/accounts/{id}/token", "").text_at("token"))
}

// The engineer has a new team, with the same name.
pub fn new_engineer(name: Str) -> TestClient {
  account = json.object().put("name", name).put("role", "engineer").put("team_id", new_team(name))
  new_account(name, account.finish())
}

pub fn new_reviewer(name: Str) -> TestClient {
  new_account(name, json.object().put("name", name).put("role", "reviewer").finish())
}

pub fn post_cause(engineer: TestClient, drawn: Definition) -> Reply {
  body = json.object().put("code", drawn.code).put("title", "About {drawn.code}")
  engineer.post("/causes", body.put("kind", drawn.kind).put("inputs", drawn.inputs).finish())
}

pub fn draw(engineer: TestClient, definitions: [Definition]) {
  for drawn in definitions { expect post_cause(engineer, drawn).status() == 201 }
}

pub fn put_cause(engineer: TestClient, revision: Int, drawn: Definition) -> Reply {
  body = json.object().put("revision", revision).put("title", "About {drawn.code}")
  engineer.put(
    "/causes/{drawn.code}",
    body.put("kind", drawn.kind).put("inputs", drawn.inputs).finish(),
  )
}

pub fn put_title(engineer: TestClient, revision: Int, fault: Str, title: Str) -> Reply {
  body = json.object().put("revision", revision).put("title", title).put("kind", "fault")
  engineer.put("/causes/{fault}", body.finish())
}

// Gives a fault a title that it hasn't had.
pub fn retitle(engineer: TestClient, revision: Int, fault: Str) -> Reply {
  put_title(engineer, revision, fault, "Take {revision}")
}

// Draws the definitions, and declares the last an unwanted event.
pub fn draw_tree(engineer: TestClient, definitions: [Definition]) {
  draw(engineer, definitions)
  body = json.object().put("event", definitions[definitions.size - 1].code).finish()
  expect engineer.post("/trees", body).status() == 201
}

// Runs an analysis, and returns its path.
pub fn analyze(client: TestClient, event: Str) -> Text {
  "/analyses/{client.post("/trees/{event}/analyses", "").int_at("id")}"
}

pub fn safeguard(reviewer: TestClient, analysis: Str, fault: Str) -> Reply {
  body = json.object().put("fault", fault).put("description", "Guards {fault}").finish()
  reviewer.post("{analysis}/safeguards", body)
}

pub fn safeguard_with(reviewer: TestClient, analysis: Str, fault: Str, fails_with: Str) -> Reply {
  body = json.object().put("fault", fault).put("description", "Guards {fault}")
  reviewer.post("{analysis}/safeguards", body.put("fails_with", fails_with).finish())
}

pub fn correct(reviewer: TestClient, analysis: Str, id: Int, description: Str) -> Reply {
  reviewer.put("{analysis}/safeguards/{id}", json.object().put("description", description).finish())
}

// `into` is an analysis's path, and `from` is another's id.
pub fn copy_from(reviewer: TestClient, into: Str, from: Int) -> Reply {
  reviewer.post("{into}/safeguards/copies", json.object().put("from_analysis", from).finish())
}

pub fn status_of(reader: TestClient, analysis: Str) -> Text {
  reader.get(analysis).text_at("status")
}

// One field of each item on a list's first page.
pub fn column(reader: TestClient, list: Str, field: Str) -> List<Text> {
  page = reader.get(list)
  List.filled_by(
    page.int_at("items.size"),
    at => page.json_at("items.{at}.{field}").trim_chars("\""),
  )
}

// The JSON of each of a list's items, read `limit` at a time.
pub fn read_pages(reader: TestClient, list: Str, limit: Int) -> List<Text> {
  var items = List<Text>(), after = ""
  loop {
    page = reader.get("{list}?limit={limit}&after={after}")
    for at in 0..page.int_at("items.size") { items.push(page.json_at("items.{at}")) }
    after = json.parse(page.body).at("next").opt_text() else return items
  }
}

pub fn safeguard_ids(reader: TestClient, analysis: Str) -> List<Int> {
  page = reader.get("{analysis}/safeguards")
  List.filled_by(page.int_at("items.size"), at => page.int_at("items.{at}.id"))
}

pub fn sign_naming(reviewer: TestClient, analysis: Str, ids: List<Int>) -> Reply {
  body = json.object().put("statement", "Reviewed").put("safeguard_ids", ids).finish()
  reviewer.post("{analysis}/signature", body)
}

// Reads the analysis's safeguards, and then signs over them.
pub fn post_signature(reviewer: TestClient, analysis: Str) -> Reply {
  sign_naming(reviewer, analysis, safeguard_ids(reviewer, analysis))
}

// Runs an analysis, gives each single fault a safeguard, signs it, and returns its path.
pub fn analyze_and_sign(reviewer: TestClient, event: Str) -> Text {
  path = analyze(reviewer, event)
  singles = reviewer.get("{path}/singles")
  for at in 0..singles.int_at("items.size") {
    expect safeguard(reviewer, path, singles.text_at("items.{at}.fault")).status() == 201
  }

  expect post_signature(reviewer, path).status() == 201
  path
}

// ## Statements that no route sends

// Sends the statement to the server's database, in a transaction of its own.
pub fn execute(statement: Sql, is_serializable: Bool = true) {
  with db.Pool = db.new_pool(), db.Db = test_db.of_scene() {
    if is_serializable {
      db.transaction(tx => tx.execute(db.unchecked(statement)))
    } else {
      db.read_committed(tx => tx.execute(db.unchecked(statement)))
    }
  }
}

pub fn insert_signature(analysis_id: Int, signer_id: Int = 3) -> Sql {
  """
    insert into signature (analysis_id, signer_id, statement)
    values ({analysis_id}, {signer_id}, 'Fine')
    """
}

// ## Writes that overlap

// Runs both at the same moment, in either order.
pub fn race(first: concurrent fn() -> Reply, second: concurrent fn() -> Reply) -> (Reply, Reply) {
  at = each(0, 1)
  replies =
    simulate(only: [], () => tasks.map_index(2, i => if i == at { first() } else { second() }))
  (copy replies[at], copy replies[1 - at])
}

// Where a write is made to wait.
pub type Stop =
  | at_first_row    // Any write by account 2 or 3 waits at its first row, which names them.
  | before_writing  // Any reviewer's write waits sooner, when it has read but has written nothing.

// Makes `write` wait at `stop` until `meanwhile` is done.
pub fn hold_up(stop: Stop, write: concurrent fn(), meanwhile: fn()) {
  // A write that never got to the stop would overlap nothing.
  expect count_tries(stop, write, meanwhile) > 0
}

// The same, but it returns how many times the write was tried.
pub fn count_tries(stop: Stop, write: concurrent fn(), meanwhile: fn()) -> Int {
  match stop {
    :at_first_row => {
      execute(count_rows)
      behind_locks(["select from account where id in (2, 3) for update"], write, meanwhile)
    }
    :before_writing => {
      execute(count_reviews)
      behind_locks(["lock table support, safeguard, signature in share mode"], write, meanwhile)
    }
  }

  test_db.rows("select last_value from tries where is_called")[0][0]?.to_int()
    else panic("it's a number")
}

// Starts `write` while another transaction holds the locks that `statements` take. That one commits
// once the write has had time to wait for it, and `meanwhile` is done.
pub fn behind_locks(statements: [Sql], write: concurrent fn(), meanwhile: fn()) {
  with db.Pool = db.new_pool(), db.Db = test_db.of_scene() {
    _ = tasks.all(
      () => db.transaction_no_retry(tx => {
        for statement in statements { _ = tx.execute_and_count(db.unchecked(statement)) }
        _ = tasks.sleep(1s)
        meanwhile()
      }),
      () => {
        _ = tasks.sleep(500ms)
        write()
      },
    )
  }
}

// A sequence also counts the rows that are rolled back.
const count_rows: Sql = """
  do $$ begin
    create sequence tries;
    create function count_try() returns trigger language plpgsql as
      'begin perform nextval(''tries''); return new; end';
    create trigger count_try before insert on analysis
      for each row when (new.author_id in (2, 3)) execute function count_try();
    create trigger count_try before insert on cause_revision
      for each row when (new.author_id in (2, 3)) execute function count_try();
    create trigger count_try before insert on safeguard
      for each row when (new.reviewer_id in (2, 3)) execute function count_try();
    create trigger count_try before insert on signature
      for each row when (new.signer_id in (2, 3)) execute function count_try();
  end $$
  """

const count_reviews: Sql = """
  do $$ begin
    create sequence tries;
    create function count_try() returns trigger language plpgsql as
      'begin perform nextval(''tries''), set_config(''test.counted'', ''yes'', true); return null; end';
    create trigger count_try before insert or delete on support
      when (current_setting('test.counted', true) is distinct from 'yes') execute function count_try();
    create trigger count_try before insert or delete on safeguard
      when (current_setting('test.counted', true) is distinct from 'yes') execute function count_try();
    create trigger count_try before insert on signature execute function count_try();
  end $$
  """
