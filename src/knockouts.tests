import ./drawings { Sketches, all_of, any_of, drawn_from, fault, minimal_cut_sets, reached }
import ./logic { Definition }

fn together(drawn: [Definition]) -> Logic {
  logic.arrange_together(drawn) else panic("it's whole, and has no cycle")
}

test "a safeguard is defeated only if its own fault is enough to knock it out" {
  supports = together([
    any_of("monitor", ["clock", "supply"]),
    all_of("supply", ["battery", "mains"]),
    fault("battery"),
    fault("clock"),
    fault("mains"),
    fault("fuse"),
  ])
  guards =
    ["clock", "mains", "fuse", "fet"].map(code => Guard { fault: code, fails_with: "monitor" })
  expect defeated(supports, guards) == Set.of(guards[..1])
  expect defeated(supports, [Guard { fault: "fuse", fails_with: "fuse" }]).size == 1
}

// Each cause, as the `fails_with` of a safeguard on each fault. No drawing has f5.
fn all_guards(drawn: [Definition]) -> List<Guard> {
  drawn.flat_map(cause => List.filled_by(6, at => Guard { fault: "f{at}", fails_with: cause.code }))
}

test "a safeguard is defeated if its fault is one of the textbook's cut sets" (sketches: Sketches) {
  drawn = drawn_from(sketches)
  guards = all_guards(drawn)
  expect defeated(together(drawn.reversed()), guards)
    == Set.of(guards.filter(guard => minimal_cut_sets(drawn, guard.fails_with).has([guard.fault])))
}

fn second_faults_in(drawn: [Definition], guard: Guard) -> List<Text> {
  below = reached(drawn, guard.fails_with)
  support = logic.arrange(guard.fails_with, drawn.filter(cause => below.has(cause.code)))
  second_faults(support else panic("it's a tree"), guard)
}

test "a second fault completes one of the textbook's cut sets" (sketches: Sketches) {
  drawn = drawn_from(sketches)
  for guard in all_guards(drawn) {
    sets = minimal_cut_sets(drawn, guard.fails_with)
    rests = sets.map(set => set.filter(code => code != guard.fault))
    seconds = rests.filter(rest => rest.size == 1).map(rest => copy rest[0]).sorted()
    expect second_faults_in(drawn, guard) == if sets.has([guard.fault]) { [] } else { seconds }
  }
}

test "second faults are found on both sides of each word's edge" {
  codes = List.filled_by(each(61, 62, 63, 64, 65, 129), at => "f{at.zero_pad(3)}")
  drawn = codes.map(code => fault(code))
    + [fault("own"), any_of("any", codes), all_of("top", ["any", "own"])]
  expect second_faults_in(drawn, Guard { fault: "own", fails_with: "top" }) == codes
}
