import keys
import tasks
import server/scenarios
import ./drawings { all_of, any_of, brakes, fault }
import ./helpers {
  admin, analyze, analyze_and_sign, conflict, copy_from, draw, draw_tree, new_engineer,
  new_reviewer, post_signature, put_cause, race, retitle, safeguard, sign_naming, status_of,
  test_keys, with_server,
}

with scenarios
with Keys, keys.KeyChecks = test_keys()

test "an analysis counts what it found, and is listed under its event" {
  with_server(() => {
    (ann, rita) = (new_engineer("ann"), new_reviewer("rita"))
    draw_tree(ann, brakes())
    draw_tree(ann, [any_of("slips", ["main-brake"])])
    analysis = rita.get(analyze(ann, "arm-drops"))
    expect analysis.int_at("single_count") == 1 and analysis.int_at("pair_count") == 1
    expect analysis.int_at("weak_point_count") == 1

    expect rita.get(analyze(rita, "slips")).int_at("single_count") == 2
    expect rita.get("/analyses").int_at("items.size") == 2
    expect rita.get("/analyses?event=slips").int_at("items.size") == 1
    expect rita.post("/trees/power/analyses", "").status() == 404
    expect rita.get("/analyses/9").status() == 404
  })
}

test "a retry doesn't save a second analysis, even if a reply is lost" {
  with_server(() => {
    ann = new_engineer("ann")
    draw_tree(ann, [fault("fire")])
    retrying = ann.with_header("idempotency-key", "k")
    _ = simulate(only: [:lost_reply], () => retrying.post("/trees/fire/analyses", ""))
    expect retrying.post("/trees/fire/analyses", "").status() == 201
    expect ann.get("/analyses").int_at("items.size") == 1
  })
}

test "an idempotency key is for one caller's analysis of one tree, however many twins it has" {
  with_server(() => {
    (ann, rita) = (new_engineer("ann"), new_reviewer("rita"))
    draw_tree(ann, [fault("fire")])
    (retrying, path) = (ann.with_header("idempotency-key", "k"), "/trees/fire/analyses")
    expect retrying.post("/trees/smoke/analyses", "").status() == 404

    twins = simulate(only: [], () => tasks.map_index(3, _ => retrying.post(path, "")))
    expect twins.all(reply => reply.status() == 201 and reply.body == twins[0].body)
    expect retitle(ann, 1, "fire").status() == 200
    expect retrying.post(path, "").body == twins[0].body
    expect retrying.post("/trees/smoke/analyses", "").text_at("code") == "key_reused"
    expect ann.with_header("idempotency-key", " ").post(path, "").text_at("code") == "odd_key"
    expect ann.get("/analyses").int_at("items.size") == 1

    expect rita.with_header("idempotency-key", "k").post(path, "").int_at("author_id") == 3
  })
}

test "an edit to a shared branch reopens each signed analysis that reaches it, and no other" {
  with_server(() => {
    (ann, bo, rita) = (new_engineer("ann"), new_engineer("bo"), new_reviewer("rita"))
    draw_tree(ann, brakes())
    draw_tree(bo, [any_of("slips", ["main-brake"])])
    draw_tree(bo, [any_of("sticks", ["spare-brake"])])
    paths = ["arm-drops", "slips", "sticks"].map(event => analyze_and_sign(rita, event))
    expect ann.get("/analyses?cause=main-brake&status=signed").int_at("items.size") == 2

    expect put_cause(ann, 1, any_of("main-brake", ["pad-worn"])).json_at("reopened") == "[1,2]"
    expect paths.map(path => status_of(rita, path)) == ["reopened", "reopened", "signed"]
    expect rita.get("/analyses?status=reopened").int_at("items.size") == 2

    edits = rita.get("{paths[1]}/edits")
    expect edits.int_at("items.size") == 1 and edits.text_at("items.0.code") == "main-brake"
    expect edits.int_at("items.0.author_id") == 2
    expect rita.get("{paths[2]}/edits").int_at("items.size") == 0
  })
}

test "an analysis stays reopened if the edit is undone, until a later one is signed" {
  with_server(() => {
    (ann, rita) = (new_engineer("ann"), new_reviewer("rita"))
    draw_tree(ann, brakes())
    path = analyze_and_sign(rita, "arm-drops")
    expect put_cause(ann, 1, any_of("power", ["pad-worn"])).json_at("reopened") == "[1]"
    expect put_cause(ann, 2, fault("power")).json_at("reopened") == "[]"
    _ = analyze(rita, "arm-drops")
    expect status_of(rita, path) == "reopened"
    expect post_signature(rita, path).text_at("error") == "the analysis is reopened"

    _ = analyze_and_sign(rita, "arm-drops")
    expect status_of(rita, path) == "superseded"
    expect rita.get(path).text_at("statement") == "Reviewed"
    expect rita.get("/analyses?status=reopened").int_at("items.size") == 0
  })
}

test "a new title reopens an analysis, but a handover or an edit that changes nothing doesn't" {
  with_server(() => {
    (ann, bo, rita) = (new_engineer("ann"), new_engineer("bo"), new_reviewer("rita"))
    draw_tree(ann, brakes())
    path = analyze_and_sign(rita, "arm-drops")
    expect put_cause(ann, 1, all_of("arm-drops", ["spare-brake", "main-brake"])).status() == 200
    expect admin().put("/causes/power/team", `{"team_id":2}`).status() == 200
    draw(bo, [any_of("above", ["arm-drops"])])
    expect status_of(rita, path) == "signed"

    expect retitle(bo, 1, "power").json_at("reopened") == "[1]"
  })
}

test "an analysis of older logic can't be signed" {
  with_server(() => {
    (ann, rita) = (new_engineer("ann"), new_reviewer("rita"))
    draw_tree(ann, brakes())
    path = analyze(rita, "arm-drops")
    expect safeguard(rita, path, "power").status() == 201
    expect put_cause(ann, 1, any_of("arm-drops", ["main-brake"])).json_at("reopened") == "[]"
    expect post_signature(rita, path).text_at("error") == "the analysis is outdated"
  })
}

test "signing an analysis outdates the earlier open ones, which can still be copied from" {
  with_server(() => {
    (ann, rita, sam) = (new_engineer("ann"), new_reviewer("rita"), new_reviewer("sam"))
    draw_tree(ann, brakes())
    (a, b, c) = (analyze(ann, "arm-drops"), analyze(ann, "arm-drops"), analyze(ann, "arm-drops"))
    id = rita.post("{a}/safeguards", `{"fault":"power","description":"A crowbar"}`).int_at("id")
    expect safeguard(sam, b, "power").status() == 201
    expect [a, b, c].all(path => status_of(ann, path) == "open")

    expect post_signature(sam, b).status() == 201
    expect conflict(sign_naming(rita, a, [id])) == "not_open"
    expect conflict(safeguard(rita, a, "power")) == "not_open"
    expect conflict(rita.delete("{a}/safeguards/{id}")) == "not_open"
    expect [a, b, c].map(path => status_of(ann, path)) == ["outdated", "signed", "open"]
    open = ann.get("/analyses?event=arm-drops&status=open")
    expect open.int_at("items.size") == 1 and open.int_at("items.0.id") == 3
    expect ann.get("{a}/edits").int_at("items.size") == 0

    expect copy_from(rita, c, 1).int_at("copied") == 1
    expect post_signature(rita, c).status() == 201
    expect [a, b].map(path => status_of(ann, path)) == ["outdated", "superseded"]
  })
}

test "if an edit races a signature, the signature is refused or the edit reports reopening it" {
  with_server(() => {
    (ann, rita) = (new_engineer("ann"), new_reviewer("rita"))
    draw_tree(ann, [fault("a"), fault("b"), all_of("top", ["a", "b"])])
    path = analyze(rita, "top")
    (signed, edited) =
      race(() => post_signature(rita, path), () => put_cause(ann, 1, any_of("top", ["a"])))
    outcome = (signed.status(), edited.json_at("reopened"), status_of(rita, path))
    expect outcome is (201, "[1]", "reopened") | (409, "[]", "outdated")
  })
}

test "if an edit races an analysis, that has the new logic or is outdated" {
  with_server(() => {
    (ann, rita) = (new_engineer("ann"), new_reviewer("rita"))
    draw_tree(ann, [fault("a"), fault("b"), all_of("top", ["a", "b"])])
    (edited, analyzed) = race(
      () => put_cause(ann, 1, any_of("top", ["a", "b"])),
      () => rita.post("/trees/top/analyses", ""),
    )
    expect edited.status() == 200 and analyzed.status() == 201
    analysis = rita.get("/analyses/{rita.get("/analyses").int_at("items.0.id")}")
    expect (analysis.text_at("status"), analysis.int_at("single_count")) is ("open", 2)
      | ("outdated", 0)
  })
}
