import keys
import server/scenarios
import ./drawings { all_of, any_of, brakes, fault }
import ./helpers {
  admin, draw, new_engineer, new_reviewer, post_cause, put_cause, race, test_keys, with_server,
}

with scenarios
with Keys, keys.KeyChecks = test_keys()

test "a branch uses another team's causes, and everyone reads them" {
  with_server(() => {
    (ann, bo, rita) = (new_engineer("ann"), new_engineer("bo"), new_reviewer("rita"))
    draw(ann, brakes()[..3])
    draw(bo, brakes()[3..])

    branch = rita.get("/causes/spare-brake")
    expect branch.text_at("kind") == "any_of" and branch.int_at("team_id") == 2
    expect branch.json_at("inputs") == `["coil-open","power"]`
    expect rita.get("/causes?team_id=1").int_at("items.size") == 3
    expect rita.get("/causes?kind=all_of").text_at("items.0.code") == "arm-drops"
    expect rita.get("/causes/nothing").status() == 404
  })
}

test "only an engineer adds a cause" {
  with_server(() => {
    expect post_cause(new_reviewer("rita"), fault("power")).status() == 403
    expect post_cause(admin(), fault("power")).status() == 403
  })
}

test "a code names one cause, in one spelling" {
  with_server(() => {
    (ann, bo) = (new_engineer("ann"), new_engineer("bo"))
    draw(ann, [fault("power")])
    expect post_cause(bo, fault("power")).text_at("code") == "code_taken"
    for code in ["Power", "power ", "", "p".repeat(65)] {
      expect post_cause(bo, fault(code)).text_at("field") == "code"
    }

    expect post_cause(bo, all_of("both", ["power", "power"])).json_at("inputs") == `["power"]`
  })
}

test "a branch needs inputs that exist, and a fault has none" {
  with_server(() => {
    ann = new_engineer("ann")
    draw(ann, [fault("power")])
    expect post_cause(ann, all_of("empty", [])).text_at("field") == "inputs"
    expect post_cause(ann, any_of("typo", ["power", "powr"])).text_at("field") == "inputs[1]"
    expect post_cause(ann, any_of("itself", ["itself"])).text_at("field") == "inputs[0]"

    body = `{"code":"odd","title":"Odd","kind":"fault","inputs":["power"]}`
    expect ann.post("/causes", body).text_at("field") == "inputs"
    expect ann.get("/causes").int_at("items.size") == 1
  })
}

test "an edit makes a revision and keeps the last, unless it changes nothing" {
  with_server(() => {
    ann = new_engineer("ann")
    draw(ann, brakes())
    expect put_cause(ann, 1, any_of("main-brake", ["power", "pad-worn"])).int_at("cause.revision")
      == 1
    expect put_cause(ann, 1, all_of("main-brake", ["power", "pad-worn"])).int_at("cause.revision")
      == 2

    history = ann.get("/causes/main-brake/revisions")
    expect history.text_at("items.0.kind") == "any_of"
      and history.text_at("items.1.kind") == "all_of"
    expect put_cause(ann, 1, fault("nothing")).status() == 404
  })
}

test "only the team that maintains a cause edits it, until an admin hands it over" {
  with_server(() => {
    (ann, bo) = (new_engineer("ann"), new_engineer("bo"))
    draw(ann, brakes())
    expect put_cause(bo, 1, fault("main-brake")).text_at("code") == "other_team"
    expect put_cause(new_reviewer("rita"), 1, fault("main-brake")).status() == 403
    expect bo.put("/causes/main-brake/team", `{"team_id":2}`).status() == 403

    expect admin().put("/causes/main-brake/team", `{"team_id":2}`).int_at("revision") == 1
    expect put_cause(ann, 1, fault("main-brake")).status() == 403
    expect put_cause(bo, 1, fault("main-brake")).status() == 200
  })
}

test "of two edits to the same revision, only one is saved" {
  with_server(() => {
    ann = new_engineer("ann")
    draw(ann, brakes())
    (first, second) = race(
      () => put_cause(ann, 1, any_of("main-brake", ["power"])),
      () => put_cause(ann, 1, any_of("main-brake", ["pad-worn"])),
    )
    expect [first.status(), second.status()].sorted() == [200, 409]
    expect ann.get("/causes/main-brake/revisions").int_at("items.size") == 2
  })
}

test "a cause can't be made one of its own causes" {
  with_server(() => {
    ann = new_engineer("ann")
    draw(ann, brakes())
    for input in ["power", "main-brake", "arm-drops"] {
      expect put_cause(ann, 1, any_of("power", [input])).text_at("code") == "cycle"
    }

    expect put_cause(ann, 1, any_of("power", ["pad-worn"])).status() == 200
  })
}

test "two teams can't close a cycle between them at the same time" {
  with_server(() => {
    (ann, bo) = (new_engineer("ann"), new_engineer("bo"))
    draw(ann, [fault("left")])
    draw(bo, [fault("right")])
    (by_ann, by_bo) = race(
      () => put_cause(ann, 1, any_of("left", ["right"])),
      () => put_cause(bo, 1, any_of("right", ["left"])),
    )
    expect [by_ann.status(), by_bo.status()].sorted() == [200, 409]
  })
}

test "if an edit races a handover, it's saved before the handover or refused" {
  with_server(() => {
    (ann, _) = (new_engineer("ann"), new_engineer("bo"))
    draw(ann, brakes())
    (edited, handed_over) = race(
      () => put_cause(ann, 1, fault("main-brake")),
      () => admin().put("/causes/main-brake/team", `{"team_id":2}`),
    )
    expect (edited.status(), handed_over.int_at("revision")) is (200, 2) | (403, 1)
    expect ann.get("/causes/main-brake").body == handed_over.body
  })
}
