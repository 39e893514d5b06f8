import ./drawings { any_of, fault }

test "a cause that two branches reach has one position" {
  drawn = [
    any_of("top", ["left", "right"]),
    any_of("right", ["power", "cable"]),
    fault("power"),
    any_of("left", ["power"]),
    fault("cable"),
  ]

  causes = (arrange("top", drawn) else panic("it's a tree")).causes
  expect causes.map(cause => copy cause.code) == ["cable", "power", "left", "right", "top"]
  expect causes.map(cause => copy cause.inputs) == [[], [], [1], [1, 0], [2, 3]]
}

test "definitions that aren't one event's tree are refused" {
  expect arrange("top", []) is none
  expect arrange("top", [any_of("top", ["missing"])]) is none
  expect arrange("top", [any_of("top", ["top"])]) is none
  expect arrange("top", [any_of("top", ["loop"]), any_of("loop", ["top"])]) is none
  expect arrange("top", [any_of("top", ["twice"]), fault("twice"), fault("twice")]) is none
  expect arrange("below", [any_of("top", ["below"]), fault("below")]) is none
}
