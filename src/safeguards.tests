import keys
import server/scenarios
import ./drawings { brakes, fault }
import ./helpers {
  admin, analyze, draw, draw_tree, new_engineer, new_reviewer, safeguard, test_keys, with_server,
}

with scenarios
with Keys, keys.KeyChecks = test_keys()

test "a safeguard addresses its own fault, in its own analysis, until it's removed" {
  with_server(() => {
    (ann, rita) = (new_engineer("ann"), new_reviewer("rita"))
    draw_tree(ann, brakes())
    (path, other) = (analyze(ann, "arm-drops"), analyze(ann, "arm-drops"))
    expect safeguard(rita, path, "pad-worn").status() == 201
    expect ann.get("{path}/singles").json_at("items.0.is_addressed") == "false"

    id = safeguard(rita, path, "power").int_at("id")
    expect ann.get("{path}/singles").json_at("items.0.is_addressed") == "true"
    expect ann.get("{other}/singles").json_at("items.0.is_addressed") == "false"
    expect ann.get("{path}/safeguards").int_at("items.size") == 2
    expect ann.get("{path}/safeguards?fault=power").text_at("items.0.description") == "Guards power"

    expect rita.delete("{other}/safeguards/{id}").status() == 404
    expect ann.delete("{path}/safeguards/{id}").status() == 403
    expect rita.delete("{path}/safeguards/{id}").status() == 204
    expect ann.get("{path}/singles").json_at("items.0.is_addressed") == "false"
  })
}

test "a safeguard takes a reviewer, some words, and a fault of the analysis" {
  with_server(() => {
    (ann, rita) = (new_engineer("ann"), new_reviewer("rita"))
    draw_tree(ann, brakes())
    draw(ann, [fault("elsewhere")])
    path = analyze(ann, "arm-drops")
    expect [ann, admin()].all(client => safeguard(client, path, "power").status() == 403)
    for code in ["elsewhere", "main-brake", "nothing"] {
      expect safeguard(rita, path, code).text_at("field") == "fault"
    }

    blank = `{"fault":"power","description":" \u00a0\n"}`
    expect rita.post("{path}/safeguards", blank).text_at("field") == "description"
    expect safeguard(rita, "/analyses/9", "power").status() == 404
  })
}
