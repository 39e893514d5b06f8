// Steps for the tests that run the real server beside an empty database.
import json
import keys { FakeKeys }
import sql
import tasks
import server/db { Schema }
import server/scenarios { Reply, TestClient, as_user }
import server/test_db
import ./database
import ./logic { Definition }
import ./main

const admin_token: Str = "the admin's token for tests"

// The test database accepts any client, so its password is empty.
pub fn test_keys() -> FakeKeys {
  FakeKeys.with_keys([("DATABASE_URL", "".bytes), ("ADMIN_TOKEN", admin_token.bytes)])
}

pub fn with_server(scene: fn()) { test_db.run(main.main, database.Migrations.steps, scene) }

pub fn with_token(name: Str, token: Str) -> TestClient {
  as_user(name).with_header("authorization", "Bearer {token}")
}

pub fn admin() -> TestClient { with_token("admin", admin_token) }

// The code of a refusal, which has to be a 409.
pub fn conflict(reply: Reply) -> Text {
  expect reply.status() == 409
  reply.text_at("code")
}

pub fn new_team(name: Str) -> Int {
  admin().post("/teams", json.object().put("name", name).finish()).int_at("id")
}

fn new_account(name: Str, body: Str) -> TestClient {
  id = admin().post("/accounts", body).int_at("id")
  with_token(name, admin().post("/accounts/{id}/token", "").text_at("token"))
}

// The engineer has a new team, with the same name.
pub fn new_engineer(name: Str) -> TestClient {
  account = json.object().put("name", name).put("role", "engineer").put("team_id", new_team(name))
  new_account(name, account.finish())
}

pub fn new_reviewer(name: Str) -> TestClient {
  new_account(name, json.object().put("name", name).put("role", "reviewer").finish())
}

pub fn post_cause(engineer: TestClient, drawn: Definition) -> Reply {
  body = json.object().put("code", drawn.code).put("title", "About {drawn.code}")
  engineer.post("/causes", body.put("kind", drawn.kind).put("inputs", drawn.inputs).finish())
}

pub fn draw(engineer: TestClient, definitions: [Definition]) {
  for drawn in definitions { expect post_cause(engineer, drawn).status() == 201 }
}

pub fn put_cause(engineer: TestClient, revision: Int, drawn: Definition) -> Reply {
  body = json.object().put("revision", revision).put("title", "About {drawn.code}")
  engineer.put(
    "/causes/{drawn.code}",
    body.put("kind", drawn.kind).put("inputs", drawn.inputs).finish(),
  )
}

pub fn put_title(engineer: TestClient, revision: Int, fault: Str, title: Str) -> Reply {
  body = json.object().put("revision", revision).put("title", title).put("kind", "fault")
  engineer.put("/causes/{fault}", body.finish())
}

// Gives a fault a title that it hasn't had.
pub fn retitle(engineer: TestClient, revision: Int, fault: Str) -> Reply {
  put_title(engineer, revision, fault, "Take {revision}")
}

// Draws the definitions, and declares the last an unwanted event.
pub fn draw_tree(engineer: TestClient, definitions: [Definition]) {
  draw(engineer, definitions)
  body = json.object().put("event", definitions[definitions.size - 1].code).finish()
  expect engineer.post("/trees", body).status() == 201
}

// Runs an analysis, and returns its path.
pub fn analyze(client: TestClient, event: Str) -> Text {
  "/analyses/{client.post("/trees/{event}/analyses", "").int_at("id")}"
}

pub fn safeguard(reviewer: TestClient, analysis: Str, fault: Str) -> Reply {
  body = json.object().put("fault", fault).put("description", "Guards {fault}").finish()
  reviewer.post("{analysis}/safeguards", body)
}

pub fn safeguard_with(reviewer: TestClient, analysis: Str, fault: Str, fails_with: Str) -> Reply {
  body = json.object().put("fault", fault).put("description", "Guards {fault}")
  reviewer.post("{analysis}/safeguards", body.put("fails_with", fails_with).finish())
}

pub fn correct(reviewer: TestClient, analysis: Str, id: Int, description: Str) -> Reply {
  reviewer.put("{analysis}/safeguards/{id}", json.object().put("description", description).finish())
}

// `into` is an analysis's path, and `from` is another's id.
pub fn copy_from(reviewer: TestClient, into: Str, from: Int) -> Reply {
  reviewer.post("{into}/safeguards/copies", json.object().put("from_analysis", from).finish())
}

pub fn status_of(reader: TestClient, analysis: Str) -> Text {
  reader.get(analysis).text_at("status")
}

// One field of each item on a list's first page.
pub fn column(reader: TestClient, list: Str, field: Str) -> List<Text> {
  page = reader.get(list)
  List.filled_by(
    page.int_at("items.size"),
    at => page.json_at("items.{at}.{field}").trim_chars("\""),
  )
}

// The JSON of each of a list's items, read `limit` at a time.
pub fn read_pages(reader: TestClient, list: Str, limit: Int) -> List<Text> {
  var items = List<Text>(), after = ""
  loop {
    page = reader.get("{list}?limit={limit}&after={after}")
    for at in 0..page.int_at("items.size") { items.push(page.json_at("items.{at}")) }
    after = json.parse(page.body).at("next").opt_text() else return items
  }
}

pub fn safeguard_ids(reader: TestClient, analysis: Str) -> List<Int> {
  page = reader.get("{analysis}/safeguards")
  List.filled_by(page.int_at("items.size"), at => page.int_at("items.{at}.id"))
}

pub fn sign_naming(reviewer: TestClient, analysis: Str, ids: List<Int>) -> Reply {
  body = json.object().put("statement", "Reviewed").put("safeguard_ids", ids).finish()
  reviewer.post("{analysis}/signature", body)
}

// Reads the analysis's safeguards, and then signs over them.
pub fn post_signature(reviewer: TestClient, analysis: Str) -> Reply {
  sign_naming(reviewer, analysis, safeguard_ids(reviewer, analysis))
}

// Runs an analysis, gives each single fault a safeguard, signs it, and returns its path.
pub fn analyze_and_sign(reviewer: TestClient, event: Str) -> Text {
  path = analyze(reviewer, event)
  singles = reviewer.get("{path}/singles")
  for at in 0..singles.int_at("items.size") {
    expect safeguard(reviewer, path, singles.text_at("items.{at}.fault")).status() == 201
  }

  expect post_signature(reviewer, path).status() == 201
  path
}

// Runs both at the same moment, in either order.
pub fn race(first: concurrent fn() -> Reply, second: concurrent fn() -> Reply) -> (Reply, Reply) {
  at = each(0, 1)
  replies =
    simulate(only: [], () => tasks.map_index(2, i => if i == at { first() } else { second() }))
  (copy replies[at], copy replies[1 - at])
}

// A write by account 2 or 3 stops at its first row, which names them, until `meanwhile` is done.
// Returns how many times it was tried.
pub fn count_tries(held_up: concurrent fn(), meanwhile: fn()) -> Int {
  hold_up(count_rows, "select from account where id in (2, 3) for update", held_up, meanwhile)
}

// The same, for any reviewer's write. It stops sooner, when it has read but has written nothing.
pub fn count_review_tries(held_up: concurrent fn(), meanwhile: fn()) -> Int {
  hold_up(
    count_reviews,
    "lock table support, safeguard, signature in share mode",
    held_up,
    meanwhile,
  )
}

fn hold_up(counter: Sql, lock: Sql, held_up: concurrent fn(), meanwhile: fn()) -> Int {
  with db.Pool = db.new_pool(), db.Db = test_db.of_scene() {
    db.transaction(tx => tx.execute(db.unchecked(counter)))
    _ = tasks.all(
      () => db.transaction_no_retry(tx => {
        _ = tx.execute_and_count(db.unchecked(lock))
        _ = tasks.sleep(1s)
        meanwhile()
      }),
      () => {
        _ = tasks.sleep(500ms)
        held_up()
      },
    )
  }

  test_db.rows("select last_value from tries where is_called")[0][0]?.to_int()
    else panic("it's a number")
}

// A sequence also counts the rows that are rolled back.
const count_rows: Sql = """
  do $$ begin
    create sequence tries;
    create function count_try() returns trigger language plpgsql as
      'begin perform nextval(''tries''); return new; end';
    create trigger count_try before insert on analysis
      for each row when (new.author_id in (2, 3)) execute function count_try();
    create trigger count_try before insert on cause_revision
      for each row when (new.author_id in (2, 3)) execute function count_try();
    create trigger count_try before insert on safeguard
      for each row when (new.reviewer_id in (2, 3)) execute function count_try();
    create trigger count_try before insert on signature
      for each row when (new.signer_id in (2, 3)) execute function count_try();
  end $$
  """

const count_reviews: Sql = """
  do $$ begin
    create sequence tries;
    create function count_try() returns trigger language plpgsql as
      'begin perform nextval(''tries''), set_config(''test.counted'', ''yes'', true); return null; end';
    create trigger count_try before insert or delete on support
      when (current_setting('test.counted', true) is distinct from 'yes') execute function count_try();
    create trigger count_try before insert or delete on safeguard
      when (current_setting('test.counted', true) is distinct from 'yes') execute function count_try();
    create trigger count_try before insert on signature execute function count_try();
  end $$
  """
