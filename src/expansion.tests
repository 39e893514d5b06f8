import ./drawings { Sketches, all_of, any_of, brakes, drawn_from, fault, minimal_cut_sets }
import ./logic { Definition }

// The combinations that cause the last of `drawn`, in order.
fn combinations(drawn: [Definition]) -> List<List<Text>> {
  tree = logic.link(drawn) else panic("each cause follows its inputs")
  var found = List<List<Text>>()
  for at, finding in expand(tree) {
    code = tree.causes[at].code
    if finding.is_single { found.push([code]) }
    for partner in finding.partners { found.push([code, tree.causes[partner].code].sorted()) }
  }

  found.sorted()
}

test "a supply that both brakes share is a single fault, and is in no pair" {
  expect combinations(brakes()) == [["coil-open", "pad-worn"], ["power"]]
}

test "an event that is itself a fault is its own single" {
  expect combinations([fault("fire")]) == [["fire"]]
}

test "an event that takes three faults has no combinations" {
  expect combinations([fault("a"), fault("b"), fault("c"), all_of("top", ["a", "b", "c"])]) == []
}

test "the combinations are the textbook's minimal cut sets of one or two" (sketches: Sketches) {
  drawn = drawn_from(sketches)
  expected = minimal_cut_sets(drawn, drawn[drawn.size - 1].code).filter(set => set.size <= 2)
  expect combinations(drawn) == expected
}

test "pairs are found on both sides of each word's edge" {
  count = each(63, 64, 65, 129)
  left = List.filled_by(count, at => "left-{at}")
  right = List.filled_by(count, at => "right-{at}")
  branches: List<Definition> = [any_of("l", left), any_of("r", right), all_of("top", ["l", "r"])]
  expected = left.flat_map(first => right.map(second => [first, second].sorted())).sorted()
  expect combinations((left + right).map(code => fault(code)) + branches) == expected
}
