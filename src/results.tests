import keys
import server/scenarios
import ./drawings { Sketches, all_of, any_of, brakes, drawn_from, fault, minimal_cut_sets }
import ./helpers { analyze, draw_tree, new_engineer, put_cause, test_keys, with_server }

with scenarios
with Keys, keys.KeyChecks = test_keys()

test "the results expose the supply that both brakes share" {
  with_server(() => {
    ann = new_engineer("ann")
    draw_tree(ann, brakes())
    path = analyze(ann, "arm-drops")
    expect ann.get("{path}/singles").json_at("items")
      == `[{"fault":"power","title":"About power","is_addressed":false}]`
    expect ann.get("{path}/pairs").json_at("items")
      == `[{"fault":"coil-open","title":"About coil-open","partners":["pad-worn"]}]`
    expect ann.get("{path}/weak-points").json_at("items")
      == `[{"fault":"power","title":"About power","is_single":true,"branches":["arm-drops"]}]`
    expect ann.get("{path}/weak-points/power").json_at("branches")
      == `[{"branch":"arm-drops","backups":["main-brake","spare-brake"]}]`

    for missing in ["pad-worn", "main-brake", "nothing"] {
      expect ann.get("{path}/weak-points/{missing}").status() == 404
    }

    expect ann.get("/analyses/9/pairs").status() == 404
  })
}

test "an edit changes a new analysis, and nothing in an old one" {
  with_server(() => {
    ann = new_engineer("ann")
    draw_tree(ann, brakes())
    path = analyze(ann, "arm-drops")
    parts = ["causes", "singles", "pairs", "weak-points", "weak-points/power"]
    before = parts.map(part => ann.get("{path}/{part}").body)

    expect put_cause(ann, 1, any_of("spare-brake", ["coil-open"])).status() == 200
    expect parts.map(part => ann.get("{path}/{part}").body) == before
    expect combinations(ann, analyze(ann, "arm-drops"))
      == [["coil-open", "pad-worn"], ["coil-open", "power"]]
  })
}

// Follows a list's pages to its end. They're small, so that even a small tree has several.
fn all_items<T: Json + Owned>(client: scenarios.TestClient, path: Str) -> List<T> {
  var items = List<T>(), after = ""
  loop {
    reply = json.parse(client.get("{path}?limit=2&after={after}").body)
    items.append(reply.at("items").decode<List<T>>())
    after = reply.at("next").opt_text() else return items
  }
}

fn combinations(client: scenarios.TestClient, path: Str) -> List<List<Text>> {
  var found = List<List<Text>>()
  for single in all_items<Single>(client, "{path}/singles") { found.push([single.fault]) }
  for pairs in all_items<Pairs>(client, "{path}/pairs") {
    for partner in pairs.partners { found.push([pairs.fault, partner]) }
  }

  found.sorted()
}

test "the server agrees with the textbook's minimal cut sets" (sketches: Sketches) {
  set_time_limit(120s)
  drawn = drawn_from(sketches)
  event = drawn[drawn.size - 1].code
  with_server(() => {
    ann = new_engineer("ann")
    draw_tree(ann, drawn)
    path = analyze(ann, event)
    expect combinations(ann, path) == minimal_cut_sets(drawn, event).filter(set => set.size <= 2)

    // By the model, a fault brings about a backup if it's one of that backup's cut sets.
    in_tree = all_items<Revision>(ann, "{path}/causes").map(cause => copy cause.code)
    listed = all_items<WeakPoint>(ann, "{path}/weak-points")
    for code in in_tree {
      expected = drawn.filter(
        branch => in_tree.has(branch.code)
          and branch.kind == :all_of
          and branch.inputs.count(input => minimal_cut_sets(drawn, input).has([code])) >= 2
      )
      expect listed.filter(point => point.fault == code).flat_map(point => copy point.branches)
        == expected.map(branch => copy branch.code)
    }
  })
}
