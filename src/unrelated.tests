// A large copy takes a second, so if it conflicted with writes to the catalog, it would lose every
// time on a busy server, or they would. These tests hold up one write while others are made.
import keys
import server/scenarios { TestClient }
import ./drawings { any_of, fault }
import ./helpers {
  admin, analyze, copy_from, correct, count_tries, draw, draw_tree, new_engineer, new_reviewer,
  post_cause, put_cause, retitle, safeguard_with, sign_naming, test_keys, with_server,
}

with scenarios
with Keys, keys.KeyChecks = test_keys()

data Desk { ann: TestClient, rita: TestClient }

// "fire" has two open analyses, and the first has safeguard 1. No tree or support has "unrelated".
fn new_desk() -> Desk {
  (ann, rita) = (new_engineer("ann"), new_reviewer("rita"))
  draw(ann, [fault("unrelated"), fault("ram"), any_of("monitor", ["ram"])])
  draw_tree(ann, [fault("fire")])
  expect safeguard_with(rita, analyze(rita, "fire"), "fire", "monitor").status() == 201
  _ = analyze(rita, "fire")
  Desk { ann, rita }
}

type ReviewWrite = copy_over | attach | correct | remove | sign

fn review(reviewer: TestClient, write: ReviewWrite) {
  match write {
    :copy_over => expect copy_from(reviewer, "/analyses/2", 1).body == `{"copied":1,"left_out":[]}`
    :attach => expect safeguard_with(reviewer, "/analyses/2", "fire", "monitor").status() == 201
    :correct => expect correct(reviewer, "/analyses/1", 1, "A sprinkler").status() == 200
    :remove => expect reviewer.delete("/analyses/1/safeguards/1").status() == 204
    :sign => expect sign_naming(reviewer, "/analyses/1", [1]).status() == 201
  }
}

type CatalogWrite = add | retitle | redraw | hand_over

// A new or redrawn branch is above the tree and the support, so it reads them.
fn Desk.write(self, write: CatalogWrite) {
  match write {
    :add => expect post_cause(@ann, any_of("new", ["fire", "monitor"])).status() == 201
    :retitle => expect retitle(@ann, 1, "unrelated").status() == 200
    :redraw => expect put_cause(@ann, 1, any_of("unrelated", ["fire", "monitor"])).status() == 200
    :hand_over => expect admin().put("/causes/unrelated/team", `{"team_id":1}`).status() == 200
  }
}

test "a reviewer's write is saved at its first try, though an unrelated cause is written meanwhile" {
  (held, other) = (each(ReviewWrite.all), each(CatalogWrite.all))
  with_server(() => {
    desk = new_desk()
    expect count_tries(:before_writing, () => review(desk.rita, held), () => desk.write(other)) == 1
  })
}

test "an unrelated cause is saved at its first try, though a reviewer writes meanwhile" {
  (held, other) = (each(CatalogWrite.add, :retitle, :redraw), each(ReviewWrite.all))
  with_server(() => {
    (desk, sam) = (new_desk(), new_reviewer("sam"))
    expect count_tries(:at_first_row, () => desk.write(held), () => review(sam, other)) == 1
  })
}
