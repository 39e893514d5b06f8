// An empty list is often good news, so a filter that names nothing has to be refused.
import keys
import server/scenarios { Reply, TestClient }
import ./drawings { all_of, brake_parts }
import ./helpers { analyze, draw, draw_tree, new_engineer, test_keys, with_server }

with scenarios
with Keys, keys.KeyChecks = test_keys()

// Analysis 1 is of "drop". The latch isn't in its tree.
fn set_up() -> TestClient {
  ann = new_engineer("ann")
  draw(ann, brake_parts())
  draw_tree(ann, [all_of("group", ["pin", "spare"]), all_of("drop", ["group", "main"])])
  expect analyze(ann, "drop") == "/analyses/1"
  ann
}

fn refused_field(reply: Reply) -> Text {
  expect reply.status() == 400
  reply.text_at("field")
}

test "a mistyped filter is refused, and a good one that matches nothing isn't" {
  with_server(() => {
    ann = set_up()
    for (path, field) in [
      ("/analyses?cause=powr", "cause"),
      ("/analyses?status=reopened&cause=powr", "cause"),
      ("/analyses?event=dorp", "event"),
      ("/analyses?event=power", "event"),
      ("/analyses/1/safeguards?fault=powr", "fault"),
      ("/analyses/1/safeguards?fault=main", "fault"),
      ("/analyses/1/safeguards?fault=latch", "fault"),
      ("/causes?team_id=99999", "team_id"),
    ] {
      expect refused_field(ann.get(path)) == field
    }

    expect ann.get("/analyses/99999/safeguards?fault=powr").status() == 404
    for path in [
      "/analyses?cause=latch",
      "/analyses?cause=power&status=reopened",
      "/analyses/1/safeguards?fault=pad",
    ] {
      reply = ann.get(path)
      expect reply.status() == 200 and reply.json_at("items") == "[]"
    }
  })
}
