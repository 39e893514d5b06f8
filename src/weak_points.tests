import ./drawings { all_of, any_of, brakes, fault }
import ./logic { Definition }

// Describes each branch for which the fault is a weak point, as "branch: backup backup".
fn described(drawn: [Definition], code: Str) -> List<Text> {
  tree = logic.link(drawn) else panic("each cause follows its inputs")
  at = tree.causes.find_where(cause => cause.code == code) else panic("it's drawn")
  defeats_by(tree, at).map(defeat => {
    backups = defeat.backups.map(backup => copy tree.causes[backup].code)
    "{tree.causes[defeat.branch].code}: {backups.join(" ")}"
  })
}

test "a shared supply is a weak point of both brakes, and one brake's own fault isn't" {
  expect described(brakes(), "power") == ["arm-drops: main-brake spare-brake"]
  expect described(brakes(), "pad-worn") == []
}

test "a weak point is found even if a third backup still holds" {
  third: List<Definition> = [fault("latch"), all_of("top", ["main-brake", "latch", "spare-brake"])]
  expect described(brakes()[..5] + third, "power") == ["top: main-brake spare-brake"]
}

test "the inputs of an any-of branch aren't backups" {
  either: List<Definition> = [any_of("top", ["main-brake", "spare-brake"])]
  expect described(brakes()[..5] + either, "power") == []
}
