import keys
import server/scenarios
import ./drawings {
  Sketches, all_of, any_of, brake_parts, brakes, drawn_from, fault, minimal_cut_sets, reached,
}
import ./helpers {
  analyze, draw, draw_tree, new_engineer, put_cause, read_pages, test_keys, with_server,
}
import ./logic { Definition }

with scenarios
with Keys, keys.KeyChecks = test_keys()

test "the results expose the supply that both brakes share" {
  with_server(() => {
    ann = new_engineer("ann")
    draw_tree(ann, brakes())
    path = analyze(ann, "arm-drops")
    expect ann.get("{path}/singles").json_at("items")
      == `[{"fault":"power","title":"About power","is_addressed":false}]`
    expect ann.get("{path}/pairs").json_at("items")
      == `[{"fault":"coil-open","title":"About coil-open","partners":["pad-worn"]}]`
    expect ann.get("{path}/weak-points").json_at("items")
      == `[{"fault":"power","title":"About power","is_single":true,"branches":["arm-drops"]}]`
    expect ann.get("{path}/weak-points/power").json_at("branches")
      == `[{"branch":"arm-drops","backups":["main-brake","spare-brake"]}]`

    for missing in ["pad-worn", "main-brake", "nothing"] {
      expect ann.get("{path}/weak-points/{missing}").status() == 404
    }

    expect ann.get("/analyses/9/pairs").status() == 404
  })
}

test "an edit changes a new analysis, and nothing in an old one" {
  with_server(() => {
    ann = new_engineer("ann")
    draw_tree(ann, brakes())
    path = analyze(ann, "arm-drops")
    parts = ["causes", "singles", "pairs", "weak-points", "weak-points/power"]
    before = parts.map(part => ann.get("{path}/{part}").body)

    expect put_cause(ann, 1, any_of("spare-brake", ["coil-open"])).status() == 200
    expect parts.map(part => ann.get("{path}/{part}").body) == before
    expect combinations(ann, analyze(ann, "arm-drops"))
      == [["coil-open", "pad-worn"], ["coil-open", "power"]]
  })
}

// Follows a list's pages to its end. They're small, so that even a small tree has several.
fn all_items<T: Json + Owned>(client: scenarios.TestClient, path: Str) -> List<T> {
  read_pages(client, path, 2).map(item => json.decode<T>(item))
}

fn combinations(client: scenarios.TestClient, path: Str) -> List<List<Text>> {
  var found = List<List<Text>>()
  for single in all_items<Single>(client, "{path}/singles") { found.push([single.fault]) }
  for pairs in all_items<Pairs>(client, "{path}/pairs") {
    for partner in pairs.partners { found.push([pairs.fault, partner]) }
  }

  found.sorted()
}

// By the model, a fault brings about a cause if it's one of that cause's cut sets.
fn is_weakened(drawn: [Definition], code: Str, by: Str) -> Bool {
  cause = drawn.first_where(each => each.code == code) else panic("it's drawn")
  minimal_cut_sets(drawn, code).has([by])
    or (cause.kind == :all_of and cause.inputs.any(input => is_weakened(drawn, input, by)))
}

fn expected_weak_branches(drawn: [Definition], event: Str, code: Str) -> List<WeakBranch> {
  in_tree = reached(drawn, event)
  var weak_branches = List<WeakBranch>()
  for branch in drawn.sorted_by(each => each.code[..]) {
    if not in_tree.has(branch.code) or branch.kind != :all_of { continue }
    backups = branch.inputs.filter(input => is_weakened(drawn, input, code)).sorted()
    if backups.size >= 2 {
      weak_branches.push(WeakBranch { branch: branch.code, backups })
    }
  }

  weak_branches
}

// Analyzes the last of `drawn`, and compares all of its results with the model's.
fn expect_textbook_results(drawn: [Definition]) {
  ann = new_engineer("ann")
  draw_tree(ann, drawn)
  event = drawn[drawn.size - 1].code
  path = analyze(ann, event)
  cut_sets = minimal_cut_sets(drawn, event)
  expect combinations(ann, path) == cut_sets.filter(set => set.size <= 2)
  expect all_items<Revision>(ann, "{path}/causes").map(cause => copy cause.code)
    == reached(drawn, event)

  var weak_points = List<WeakPoint>()
  for code in drawn.map(each => copy each.code).sorted() {
    weak_branches = expected_weak_branches(drawn, event, code)
    reply = ann.get("{path}/weak-points/{code}")
    if weak_branches.is_empty() {
      expect reply.status() == 404
      continue
    }

    expect json.decode<WeakPointInFull>(reply.body)
      == WeakPointInFull { fault: code, branches: weak_branches }
    weak_points.push(WeakPoint {
      fault: code,
      title: "About {code}",
      is_single: cut_sets.has([code]),
      branches: weak_branches.map(weak => copy weak.branch),
    })
  }

  expect all_items<WeakPoint>(ann, "{path}/weak-points") == weak_points
  analysis = ann.get(path)
  expect analysis.int_at("single_count") == cut_sets.count(set => set.size == 1)
  expect analysis.int_at("pair_count") == cut_sets.count(set => set.size == 2)
  expect analysis.int_at("weak_point_count") == weak_points.size
}

test "the server agrees with the textbook's minimal cut sets" (sketches: Sketches) {
  set_time_limit(120s)
  with_server(() => expect_textbook_results(drawn_from(sketches)))
}

// The codes of the branches sort against the order in which they depend on each other.
test "a weak point names just the backups that it weakens, in each branch" {
  with_server(() => expect_textbook_results([
    fault("power"),
    fault("bus"),
    fault("latch"),
    any_of("z-main", ["power", "bus"]),
    any_of("y-spare", ["power"]),
    any_of("x-third", ["bus", "power"]),
    all_of("w-brakes", ["z-main", "y-spare", "x-third"]),
    all_of("a-holds", ["w-brakes", "power", "latch"]),
    all_of("m-drops", ["z-main", "a-holds", "x-third"]),
  ]))
}

// ## Grouped backups

// Describes each branch of each weak point, as "fault of branch: backup backup".
fn described(client: scenarios.TestClient, path: Str) -> List<Text> {
  points = all_items<WeakPoint>(client, "{path}/weak-points")
  expect client.get(path).int_at("weak_point_count") == points.size
  points.flat_map(point => {
    weak_branches =
      json.decode<WeakPointInFull>(client.get("{path}/weak-points/{point.fault}").body).branches
    expect weak_branches.map(each => copy each.branch) == point.branches
    weak_branches.map(each => "{point.fault} of {each.branch}: {each.backups.join(" ")}")
  })
}

test "a weak point is found though one of its backups is grouped with another part" {
  with_server(() => {
    ann = new_engineer("ann")
    draw(ann, brake_parts())
    draw_tree(ann, [all_of("group", ["pin", "spare"]), all_of("drop", ["group", "main"])])
    path = analyze(ann, "drop")
    expect combinations(ann, path) == [["pin", "power"]]
    expect described(ann, path) == ["power of drop: group main"]
    expect ann.get("{path}/weak-points").json_at("items.0.is_single") == "false"
  })
}

test "a weak point is found through groups of groups, but not through an any-of branch" {
  with_server(() => {
    ann = new_engineer("ann")
    draw(ann, brake_parts())
    draw(ann, [all_of("group", ["pin", "spare"]), all_of("outer", ["group", "latch"])])
    draw_tree(ann, [all_of("drop", ["main", "outer"])])
    first = analyze(ann, "drop")
    expect combinations(ann, first) == []
    expect described(ann, first) == ["power of drop: main outer"]

    expect put_cause(ann, 1, any_of("outer", ["group", "latch"])).status() == 200
    second = analyze(ann, "drop")
    expect combinations(ann, second) == [["latch", "pad"], ["latch", "power"], ["pin", "power"]]
    expect described(ann, second) == []
  })
}

test "a weak point belongs to just the branches that have two inputs which it weakens" {
  with_server(() => {
    ann = new_engineer("ann")
    draw(ann, brake_parts())
    draw_tree(ann, [all_of("group", ["main", "pin", "spare"]), all_of("drop", ["group", "latch"])])
    expect described(ann, analyze(ann, "drop")) == ["power of group: main spare"]

    draw(ann, [all_of("left", ["pad", "power"]), all_of("right", ["coil", "power"])])
    expect put_cause(ann, 1, all_of("drop", ["left", "right"])).status() == 200
    expect described(ann, analyze(ann, "drop")) == ["power of drop: left right"]
  })
}
