// A large copy takes a second, so if it conflicted with writes to the catalog, it would lose every
// time on a busy server. These tests hold up one write while another is made.
import keys
import server/scenarios { TestClient }
import ./drawings { any_of, fault }
import ./helpers {
  analyze, count_review_tries, draw, draw_tree, new_engineer, new_reviewer, put_cause,
  safeguard_with, test_keys, with_server,
}

with scenarios
with Keys, keys.KeyChecks = test_keys()

data Desk { ann: TestClient, rita: TestClient }

// "fire" has two open analyses, and the first has safeguard 1. Nothing has "left" or "right".
fn new_desk() -> Desk {
  (ann, rita) = (new_engineer("ann"), new_reviewer("rita"))
  draw(ann, [fault("left"), fault("right"), fault("ram"), any_of("monitor", ["ram"])])
  draw_tree(ann, [fault("fire")])
  expect safeguard_with(rita, analyze(rita, "fire"), "fire", "monitor").status() == 201
  _ = analyze(rita, "fire")
  Desk { ann, rita }
}

test "a copy is saved at its first try, though an unrelated cause is edited meanwhile" {
  with_server(() => {
    desk = new_desk()
    bo = new_engineer("bo")
    draw(bo, [fault("unrelated")])
    tries = count_review_tries(
      () => expect desk.rita.post("/analyses/2/safeguards/copies", `{"from_analysis":1}`).body
        == `{"copied":1,"left_out":[]}`,
      () => expect bo.put("/causes/unrelated", `{"revision":1,"title":"New","kind":"fault"}`)
          .status()
        == 200,
    )
    expect tries == 1
  })
}
