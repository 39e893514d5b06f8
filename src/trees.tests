import keys
import server/scenarios
import ./drawings { any_of, brakes, fault }
import ./helpers { draw_tree, new_engineer, new_reviewer, put_cause, test_keys, with_server }

with scenarios
with Keys, keys.KeyChecks = test_keys()

test "a tree has each cause below its event once, and follows edits to a shared branch" {
  with_server(() => {
    (ann, bo) = (new_engineer("ann"), new_engineer("bo"))
    draw_tree(ann, brakes())
    draw_tree(bo, [fault("jam"), any_of("no-stop", ["jam", "main-brake"])])
    expect bo.get("/trees").text_at("items.1.title") == "About no-stop"
    expect bo.get("/trees/arm-drops/causes").int_at("items.size") == 6
    expect bo.get("/trees/no-stop/causes").int_at("items.size") == 5

    expect put_cause(ann, 1, fault("main-brake")).status() == 200
    expect bo.get("/trees/arm-drops/causes").int_at("items.size") == 5
    expect bo.get("/trees/no-stop/causes").int_at("items.size") == 3
  })
}

test "an engineer declares a tree once, for a cause that exists" {
  with_server(() => {
    ann = new_engineer("ann")
    draw_tree(ann, brakes())
    expect ann.post("/trees", `{"event":"arm-drops"}`).status() == 409
    expect ann.post("/trees", `{"event":"nothing"}`).text_at("field") == "event"
    expect new_reviewer("rita").post("/trees", `{"event":"power"}`).status() == 403
    expect ann.get("/trees/power/causes").status() == 404
  })
}
