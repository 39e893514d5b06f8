import keys
import server/scenarios
import ./drawings { any_of, brakes, fault }
import ./helpers { analyze, draw_tree, new_engineer, new_reviewer, test_keys, with_server }

with scenarios
with Keys, keys.KeyChecks = test_keys()

test "an analysis counts what it found, and is listed under its event" {
  with_server(() => {
    (ann, rita) = (new_engineer("ann"), new_reviewer("rita"))
    draw_tree(ann, brakes())
    draw_tree(ann, [any_of("slips", ["main-brake"])])
    analysis = rita.get(analyze(ann, "arm-drops"))
    expect analysis.int_at("single_count") == 1 and analysis.int_at("pair_count") == 1
    expect analysis.int_at("weak_point_count") == 1

    expect rita.get(analyze(rita, "slips")).int_at("single_count") == 2
    expect rita.get("/analyses").int_at("items.size") == 2
    expect rita.get("/analyses?event=slips").int_at("items.size") == 1
    expect rita.post("/trees/power/analyses", "").status() == 404
    expect rita.get("/analyses/9").status() == 404
  })
}

test "a retry doesn't save a second analysis, even if a reply is lost" {
  with_server(() => {
    ann = new_engineer("ann")
    draw_tree(ann, [fault("fire")])
    retrying = ann.with_header("idempotency-key", "k")
    _ = simulate(only: [:lost_reply], () => retrying.post("/trees/fire/analyses", ""))
    expect retrying.post("/trees/fire/analyses", "").status() == 201
    expect ann.get("/analyses").int_at("items.size") == 1
  })
}
