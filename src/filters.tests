// An empty list is often good news, so a filter that names nothing has to be refused.
import keys
import server/scenarios { Reply, TestClient }
import ./drawings { all_of, any_of, brake_parts, fault }
import ./helpers {
  analyze, draw, draw_tree, new_engineer, new_reviewer, new_team, put_cause, safeguard, test_keys,
  with_server,
}

with scenarios
with Keys, keys.KeyChecks = test_keys()

// Analysis 1 is of "drop". The latch isn't in its tree.
fn set_up() -> TestClient {
  ann = new_engineer("ann")
  draw(ann, brake_parts())
  draw_tree(ann, [all_of("group", ["pin", "spare"]), all_of("drop", ["group", "main"])])
  expect analyze(ann, "drop") == "/analyses/1"
  ann
}

fn refused_field(reply: Reply) -> Text {
  expect reply.status() == 400
  reply.text_at("field")
}

test "a mistyped filter is refused, and a good one that matches nothing isn't" {
  with_server(() => {
    ann = set_up()
    for (path, field) in [
      ("/analyses?cause=powr", "cause"),
      ("/analyses?status=reopened&cause=powr", "cause"),
      ("/analyses?event=dorp", "event"),
      ("/analyses?event=power", "event"),
      ("/analyses/1/safeguards?fault=powr", "fault"),
      ("/analyses/1/safeguards?fault=main", "fault"),
      ("/analyses/1/safeguards?fault=latch", "fault"),
      ("/causes?team_id=99999", "team_id"),
    ] {
      expect refused_field(ann.get(path)) == field
    }

    expect ann.get("/analyses/99999/safeguards?fault=powr").status() == 404
    for path in [
      "/analyses?cause=latch",
      "/analyses?cause=power&status=reopened",
      "/analyses/1/safeguards?fault=pad",
    ] {
      reply = ann.get(path)
      expect reply.status() == 200 and reply.json_at("items") == "[]"
    }
  })
}

test "a filter with an empty value, or with a name that no filter has, filters nothing" {
  with_server(() => {
    ann = set_up()
    expect safeguard(new_reviewer("rita"), "/analyses/1", "pin").status() == 201
    for (list, query) in [
      ("/analyses", "cause=&event=&status="),
      ("/analyses", "caus=powr"),
      ("/causes", "team_id=&kind="),
      ("/analyses/1/safeguards", "fault="),
    ] {
      reply = ann.get("{list}?{query}")
      expect reply.status() == 200 and reply.int_at("items.size") > 0
      expect reply.json_at("items") == ann.get(list).json_at("items")
    }
  })
}

// Each filter of each list, with the only values that mean something to it in the test below.
const filters: List<(Text, Text, Text)> = [
  ("/analyses", "cause", "coil drop group latch main pad pin power spare"),
  ("/analyses", "event", "drop pin"),
  ("/analyses", "status", "open outdated signed reopened superseded"),
  ("/analyses/1/safeguards", "fault", "coil pad pin power"),
  ("/analyses/2/safeguards", "fault", "latch main pin power"),
  ("/causes", "team_id", "1 2"),
  ("/causes", "kind", "fault all_of any_of"),
]

test "each filter takes what it can name, and refuses every other filter's values and their typos" {
  with_server(() => {
    ann = set_up()
    expect new_team("idle") == 2 and ann.post("/trees", `{"event":"pin"}`).status() == 201
    for edited in [fault("main"), any_of("coil", ["latch"])] {
      expect put_cause(ann, 1, edited).status() == 200
    }

    expect analyze(ann, "drop") == "/analyses/2"
    var values = Set<Text>.of(["0", "-1", "3", "POWER", "%00", "9".repeat(20)])
    for (_, _, meaningful) in filters {
      for value in meaningful.words() { values.extend([value, "{value}x"]) }
    }

    for (list, name, meaningful) in filters {
      for value in values {
        reply = ann.get("{list}?{name}={value}")
        if meaningful.words().has(value) {
          expect reply.status() == 200
        } else {
          expect refused_field(reply) == name
        }
      }
    }
  })
}
