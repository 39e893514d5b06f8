import ./drawings { Sketches, all_of, any_of, brakes, drawn_from, fault }
import ./logic { Definition }

// Describes each branch for which the fault is a weak point, as "branch: backup backup".
fn described(drawn: [Definition], code: Str) -> List<Text> {
  tree = logic.link(drawn) else panic("each cause follows its inputs")
  at = tree.causes.find_where(cause => cause.code == code) else panic("it's drawn")
  weak_branches_of(tree, at, current_rule).map(weak => {
    backups = weak.backups.map(backup => copy tree.causes[backup].code)
    "{tree.causes[weak.branch].code}: {backups.join(" ")}"
  })
}

test "a shared supply is a weak point of both brakes, and one brake's own fault isn't" {
  expect described(brakes(), "power") == ["arm-drops: main-brake spare-brake"]
  expect described(brakes(), "pad-worn") == []
}

test "a weak point is found even if a third backup still holds" {
  third: List<Definition> = [fault("latch"), all_of("top", ["main-brake", "latch", "spare-brake"])]
  expect described(brakes()[..5] + third, "power") == ["top: main-brake spare-brake"]
}

test "the inputs of an any-of branch aren't backups" {
  either: List<Definition> = [any_of("top", ["main-brake", "spare-brake"])]
  expect described(brakes()[..5] + either, "power") == []
}

fn weak_points_of(drawn: [Definition]) -> List<Text> {
  drawn.map(each => copy each.code).filter(code => not described(drawn, code).is_empty())
}

// Moves the branch's inputs whose bits are set in `chosen` to a new all-of branch beneath it.
fn regrouped(drawn: [Definition], at: Size, chosen: Int) -> List<Definition> {
  var inside = List<Text>(), outside: List<Text> = ["group"]
  for bit, input in drawn[at].inputs {
    if (chosen >> bit) & 1 == 1 { inside.push(input) } else { outside.push(input) }
  }

  drawn[..at] + [all_of("group", inside), all_of(drawn[at].code, outside)] + drawn[at + 1..]
}

test "a tree has the same weak points, however its backups are grouped" (sketches: Sketches) {
  drawn = drawn_from(sketches)
  expected = weak_points_of(drawn)
  for at, branch in drawn {
    if branch.kind != :all_of { continue }
    for chosen in 1..(1 << branch.inputs.size) {
      expect weak_points_of(regrouped(drawn, at, chosen)) == expected
    }
  }
}
