// A large analysis takes seconds to save. If it conflicted with other writes, it would lose every
// time on a busy server, or they would. So these tests hold up one write while another is made.
import keys
import server/scenarios { TestClient }
import ./drawings { all_of, any_of, fault }
import ./helpers {
  admin, analyze, analyze_and_sign, count_tries, draw_tree, execute, hold_up, insert_signature,
  new_engineer, new_reviewer, post_cause, post_signature, put_cause, safeguard, test_keys,
  with_server,
}

with scenarios
with Keys, keys.KeyChecks = test_keys()

data Pair { engineer: TestClient, reviewer: TestClient }

type Write = run | add_cause | edit_cause | attach | sign

fn Pair.write(self, write: Write) {
  status = match write {
    :run => @reviewer.post("/trees/top/analyses", "").status()
    :add_cause => post_cause(@engineer, any_of("new", ["a"])).status()
    :edit_cause => put_cause(@engineer, 1, any_of("top", ["a", "b"])).status()
    :attach => safeguard(@reviewer, "/analyses/1", "a").status()
    :sign => post_signature(@reviewer, "/analyses/1").status()
  }

  expect status == if write == :edit_cause { 200 } else { 201 }
}

// Returns ann and rita, and two others with the same rights. "top" has one analysis, which is open.
fn set_up() -> (Pair, Pair) {
  held = Pair { engineer: new_engineer("ann"), reviewer: new_reviewer("rita") }
  free = Pair { engineer: new_engineer("bo"), reviewer: new_reviewer("sam") }
  expect admin().put("/accounts/4/team", `{"team_id":1}`).status() == 200
  draw_tree(free.engineer, [fault("a"), fault("b"), all_of("top", ["a", "b"])])
  _ = analyze(free.reviewer, "top")
  (held, free)
}

test "an analysis is saved at its first try, whatever is written meanwhile" {
  write = each(Write.all)
  with_server(() => {
    (held, free) = set_up()
    expect count_tries(:at_first_row, () => held.write(:run), () => free.write(write)) == 1
  })
}

test "any write is saved at its first try, though an analysis is saved meanwhile" {
  write = each(Write.all)
  with_server(() => {
    (held, free) = set_up()
    expect count_tries(:at_first_row, () => held.write(write), () => free.write(:run)) == 1
  })
}

test "an edit reports an analysis that was both run and signed while the edit was under way" {
  with_server(() => {
    (held, free) = set_up()
    hold_up(
      :at_first_row,
      () => expect put_cause(held.engineer, 1, any_of("top", ["a"])).json_at("reopened") == "[2]",
      () => expect analyze_and_sign(free.reviewer, "top") == "/analyses/2",
    )
  })
}

// An edit looks for signatures once it has locked its cause, however they were saved.
test "an edit reports a signature that overlaps it, even one that isn't serializable" {
  with_server(() => {
    (held, _) = set_up()
    hold_up(
      :at_first_row,
      () => expect put_cause(held.engineer, 1, any_of("top", ["a"])).json_at("reopened") == "[1]",
      () => execute(insert_signature(1, signer_id: 5), is_serializable: false),
    )
  })
}
