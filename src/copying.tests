import keys
import tasks
import server/scenarios
import ./drawings { all_of, any_of, brake_parts, brakes, fault, grouped_brakes }
import ./helpers {
  analyze, copy_from, correct, draw, draw_tree, new_engineer, new_reviewer, put_cause, race,
  retitle, safeguard, safeguard_ids, sign_naming, test_keys, with_server,
}

with scenarios
with Keys, keys.KeyChecks = test_keys()

test "safeguards are copied, except for a fault that was edited or has become a single" {
  with_server(() => {
    (ann, rita) = (new_engineer("ann"), new_reviewer("rita"))
    codes = ["kept", "edited", "promoted", "dropped"]
    draw(ann, codes.map(code => fault(code)))
    draw(ann, [all_of("both", ["promoted", "dropped"])])
    draw_tree(ann, [any_of("top", ["kept", "edited", "both"])])
    earlier = analyze(rita, "top")
    for code in codes { expect safeguard(rita, earlier, code).status() == 201 }

    expect put_cause(ann, 1, all_of("both", ["promoted"])).status() == 200
    expect retitle(ann, 1, "edited").status() == 200
    path = analyze(rita, "top")
    expect rita.get("{path}/safeguards").int_at("items.size") == 0

    expect copy_from(ann, path, 1).status() == 403
    expect copy_from(rita, path, 1).int_at("copied") == 1
    expect copy_from(rita, path, 1).int_at("copied") == 0
    copied = rita.get("{path}/safeguards")
    expect copied.text_at("items.0.fault") == "kept" and copied.int_at("items.0.copied_from") == 1
  })
}

test "a copy says which safeguards it left out, and why" {
  with_server(() => {
    (ann, rita) = (new_engineer("ann"), new_reviewer("rita"))
    draw(ann, brake_parts())
    draw_tree(ann, [all_of("drop", ["main", "pin", "spare"])])
    a = analyze(rita, "drop")
    expect ["power", "pad", "pin", "coil"].map(code => safeguard(rita, a, code).int_at("id"))
      == [1, 2, 3, 4]
    for code in ["power", "coil"] { expect retitle(ann, 1, code).status() == 200 }

    expect put_cause(ann, 1, any_of("main", ["pad", "pin", "power"])).status() == 200
    expect put_cause(ann, 1, any_of("spare", ["pin", "power"])).status() == 200

    g1 = `{"id":1,"fault":"power","reason":"fault_edited"}`
    g3 = `{"id":3,"fault":"pin","reason":"now_single"}`
    g4 = `{"id":4,"fault":"coil","reason":"left_tree"}`
    b = analyze(rita, "drop")
    first = copy_from(rita, b, 1)
    expect first.int_at("copied") == 1 and first.json_at("left_out") == "[{g1},{g3},{g4}]"

    expect safeguard(rita, b, "power").status() == 201
    again = copy_from(rita, b, 1)
    expect again.int_at("copied") == 0 and again.json_at("left_out") == "[{g3},{g4}]"
    expect copy_from(rita, analyze(rita, "drop"), 2).body == `{"copied":2,"left_out":[]}`
  })
}

test "those that are left out are in the source's order, which a correction doesn't change" {
  with_server(() => {
    (ann, rita) = (new_engineer("ann"), new_reviewer("rita"))
    draw_tree(ann, grouped_brakes())
    a = analyze(rita, "drop")
    expect ["pad", "coil"].map(code => safeguard(rita, a, code).int_at("id")) == [1, 2]
    expect correct(rita, a, 1, "A thicker pad").int_at("id") == 3
    for code in ["pad", "coil"] { expect retitle(ann, 1, code).status() == 200 }

    g2 = `{"id":2,"fault":"coil","reason":"fault_edited"}`
    g3 = `{"id":3,"fault":"pad","reason":"fault_edited"}`
    reply = copy_from(rita, analyze(rita, "drop"), 1)
    expect reply.int_at("copied") == 0 and reply.json_at("left_out") == "[{g3},{g2}]"
  })
}

test "a copy takes both of two identical safeguards, but either one counts as both being there" {
  with_server(() => {
    (ann, rita) = (new_engineer("ann"), new_reviewer("rita"))
    draw_tree(ann, grouped_brakes())
    (a, b) = (analyze(rita, "drop"), analyze(rita, "drop"))
    for _ in 0..2 {
      expect rita.post("{a}/safeguards", `{"fault":"pin","description":"A fuse"}`).status() == 201
    }

    expect copy_from(rita, b, 1).body == `{"copied":2,"left_out":[]}`
    expect rita.delete("{b}/safeguards/{safeguard_ids(rita, b)[0]}").status() == 204
    expect copy_from(rita, b, 1).body == `{"copied":0,"left_out":[]}`
    expect safeguard_ids(rita, b).size == 1
  })
}

test "safeguards are copied only into an open analysis, from another of the same tree" {
  with_server(() => {
    (ann, rita) = (new_engineer("ann"), new_reviewer("rita"))
    draw_tree(ann, brakes())
    draw_tree(ann, [any_of("dark", ["power"])])
    (path, _, _) = (analyze(rita, "dark"), analyze(rita, "arm-drops"), analyze(rita, "dark"))
    for from in [1, 2, 9] {
      expect copy_from(rita, path, from).text_at("field") == "from_analysis"
    }

    expect put_cause(ann, 1, fault("dark")).status() == 200
    expect copy_from(rita, path, 3).text_at("code") == "not_open"
  })
}

test "if three reviewers copy at the same time, each safeguard is copied once" {
  with_server(() => {
    ann = new_engineer("ann")
    reviewers = ["rita", "sam", "tom"].map(name => new_reviewer(name))
    draw_tree(ann, brakes())
    (earlier, path) = (analyze(ann, "arm-drops"), analyze(ann, "arm-drops"))
    for code in ["power", "pad-worn"] {
      expect safeguard(reviewers[0], earlier, code).status() == 201
    }

    copied = simulate(only: [], () => tasks.map(reviewers, reviewer => {
      copy_from(reviewer, path, 1).int_at("copied")
    }))

    expect copied.sorted() == [0, 0, 2]
    expect ann.get("{path}/safeguards").int_at("items.size") == 2
  })
}

test "if a copy races a signature, only one succeeds" {
  with_server(() => {
    (ann, rita, sam) = (new_engineer("ann"), new_reviewer("rita"), new_reviewer("sam"))
    draw_tree(ann, [fault("a"), fault("b"), all_of("top", ["a", "b"])])
    (earlier, path) = (analyze(ann, "top"), analyze(ann, "top"))
    expect safeguard(rita, earlier, "a").status() == 201
    (signed, copied) = race(() => sign_naming(rita, path, []), () => copy_from(sam, path, 1))
    saved = ann.get("{path}/safeguards").int_at("items.size")
    expect (signed.status(), copied.status(), saved) is (409, 200, 1) | (201, 409, 0)
  })
}
