import random
import ./drawings { Sketches, any_of, drawn_from, fault, reached }

test "a cause that two branches reach has one position" {
  drawn = [
    any_of("top", ["left", "right"]),
    any_of("right", ["power", "cable"]),
    fault("power"),
    any_of("left", ["power"]),
    fault("cable"),
  ]

  causes = (arrange("top", drawn) else panic("it's a tree")).causes
  expect causes.map(cause => copy cause.code) == ["cable", "power", "left", "right", "top"]
  expect causes.map(cause => copy cause.inputs) == [[], [], [1], [1, 0], [2, 3]]
}

test "definitions that aren't one event's tree are refused" {
  expect arrange("top", []) is none
  expect arrange("top", [any_of("top", ["missing"])]) is none
  expect arrange("top", [any_of("top", ["top"])]) is none
  expect arrange("top", [any_of("top", ["loop"]), any_of("loop", ["top"])]) is none
  expect arrange("top", [any_of("top", ["twice"]), fault("twice"), fault("twice")]) is none
  expect arrange("below", [any_of("top", ["below"]), fault("below")]) is none
  expect arrange("top", [fault("a"), Definition { ..fault("top"), inputs: ["a"] }]) is none
}

test "a tree is arranged the same way in whatever order it's read" (sketches: Sketches, seed: u64) {
  drawn = drawn_from(sketches)
  event = drawn[drawn.size - 1].code
  codes = reached(drawn, event)
  in_tree = drawn.filter(each => codes.has(each.code))
  var shuffled = copy in_tree, rng = random.new(seed)
  rng.shuffle(edit shuffled)

  causes = (arrange(event, shuffled) else panic("it's a tree")).causes
  expect causes.map(cause => copy cause.code).sorted() == codes
  expect causes == (arrange(event, in_tree) else panic("it's a tree")).causes
}
