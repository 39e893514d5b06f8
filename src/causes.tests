import keys
import server/scenarios
import ./drawings { all_of, any_of, brakes, fault }
import ./helpers { admin, draw, new_engineer, new_reviewer, post_cause, test_keys, with_server }

with scenarios
with Keys, keys.KeyChecks = test_keys()

test "a branch uses another team's causes, and everyone reads them" {
  with_server(() => {
    (ann, bo, rita) = (new_engineer("ann"), new_engineer("bo"), new_reviewer("rita"))
    draw(ann, brakes()[..3])
    draw(bo, brakes()[3..])

    branch = rita.get("/causes/spare-brake")
    expect branch.text_at("kind") == "any_of" and branch.int_at("team_id") == 2
    expect branch.json_at("inputs") == `["coil-open","power"]`
    expect rita.get("/causes?team_id=1").int_at("items.size") == 3
    expect rita.get("/causes?kind=all_of").text_at("items.0.code") == "arm-drops"
    expect rita.get("/causes/nothing").status() == 404
  })
}

test "only an engineer adds a cause" {
  with_server(() => {
    expect post_cause(new_reviewer("rita"), fault("power")).status() == 403
    expect post_cause(admin(), fault("power")).status() == 403
  })
}

test "a code names one cause, in one spelling" {
  with_server(() => {
    (ann, bo) = (new_engineer("ann"), new_engineer("bo"))
    draw(ann, [fault("power")])
    expect post_cause(bo, fault("power")).text_at("code") == "code_taken"
    for code in ["Power", "power ", "", "p".repeat(65)] {
      expect post_cause(bo, fault(code)).text_at("field") == "code"
    }

    expect post_cause(bo, all_of("both", ["power", "power"])).json_at("inputs") == `["power"]`
  })
}

test "a branch needs inputs that exist, and a fault has none" {
  with_server(() => {
    ann = new_engineer("ann")
    draw(ann, [fault("power")])
    expect post_cause(ann, all_of("empty", [])).text_at("field") == "inputs"
    expect post_cause(ann, any_of("typo", ["power", "powr"])).text_at("field") == "inputs[1]"
    expect post_cause(ann, any_of("itself", ["itself"])).text_at("field") == "inputs[0]"

    body = `{"code":"odd","title":"Odd","kind":"fault","inputs":["power"]}`
    expect ann.post("/causes", body).text_at("field") == "inputs"
    expect ann.get("/causes").int_at("items.size") == 1
  })
}
