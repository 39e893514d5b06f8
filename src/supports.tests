import keys
import tasks
import server/scenarios { Reply, TestClient }
import ./drawings { all_of, any_of, fault, grouped_brakes }
import ./helpers {
  analyze, column, conflict, copy_from, draw, draw_tree, execute, hold_up, insert_signature,
  new_engineer, new_reviewer, post_signature, put_cause, race, retitle, safeguard, safeguard_ids,
  safeguard_with, sign_naming, status_of, test_keys, with_server,
}

with scenarios
with Keys, keys.KeyChecks = test_keys()

// Ann maintains the tree of "runaway", and Bo's team the monitor. `path` is that of analysis 1.
data Robot { ann: TestClient, bo: TestClient, rita: TestClient, path: Text }

fn new_robot() -> Robot {
  (ann, rita, bo) = (new_engineer("ann"), new_reviewer("rita"), new_engineer("bo"))
  draw(ann, ["battery", "clock", "fet", "mains", "ram"].map(code => fault(code)))
  draw_tree(ann, [any_of("runaway", ["clock", "fet", "mains"])])
  draw(bo, [all_of("supply", ["battery", "mains"]), any_of("monitor", ["clock", "ram", "supply"])])
  Robot { ann, bo, rita, path: analyze(rita, "runaway") }
}

fn Robot.attach(self, code: Str, fails_with: Str) -> Reply {
  safeguard_with(@rita, @path, code, fails_with)
}

// The monitor guards clock, fet and mains, and then clock gets a safeguard that's only words.
fn Robot.attach_four(self) -> List<Int> {
  for code in ["clock", "fet", "mains"] { expect @attach(code, "monitor").status() == 201 }
  expect safeguard(@rita, @path, "clock").status() == 201
  safeguard_ids(@rita, @path)
}

fn Robot.support(self, id: Int) -> List<Text> {
  column(@ann, "{@path}/safeguards/{id}/causes", "code")
}

fn Robot.second_faults(self, id: Int) -> List<Text> {
  column(@ann, "{@path}/safeguards/{id}/second-faults", "fault")
}

// Either source alone now takes out the supply.
fn Robot.rewire(self) -> Reply { put_cause(@bo, 1, any_of("supply", ["battery", "mains"])) }

const whole_monitor: List<Text> = ["battery", "clock", "mains", "monitor", "ram", "supply"]

// ## Attaching

test "a safeguard shows what it fails with, whether it's defeated, and its support" {
  with_server(() => {
    robot = new_robot()
    [g1, g2, g3, g4] = robot.attach_four() else panic("there are four")
    list = "{robot.path}/safeguards"
    expect column(robot.ann, list, "is_defeated") == ["true", "false", "false", "false"]
    expect column(robot.ann, "{list}?fault=fet", "fails_with") == ["monitor"]
    expect not robot.ann.get(list).json_at("items.3").contains("fails_with")

    expect [g1, g2, g3].all(id => robot.support(id) == whole_monitor)
    expect robot.support(g4) == []
    expect robot.ann.get("{list}/{g2}/causes").json_at("items.1")
      == robot.ann.get("{robot.path}/causes").json_at("items.0")
    for other in [analyze(robot.ann, "runaway"), "/analyses/9"] {
      expect robot.ann.get("{other}/safeguards/{g2}/causes").status() == 404
    }
  })
}

test "a safeguard may fail with any cause, inside or outside the tree" {
  with_server(() => {
    robot = new_robot()
    for code in ["nothing", "Not a code", ""] {
      refused = robot.attach("fet", code)
      expect refused.status() == 400 and refused.text_at("field") == "fails_with"
    }

    verdicts =
      ["fet", "runaway", "ram"].map(code => robot.attach("fet", code).json_at("is_defeated"))
    expect verdicts == ["true", "true", "false"]
    ids = safeguard_ids(robot.rita, robot.path)
    expect ids.map(id => robot.support(id))
      == [["fet"], ["clock", "fet", "mains", "runaway"], ["ram"]]
    expect ids.map(id => robot.second_faults(id)) == [[], [], ["ram"]]

    // A fault that's only in a support isn't one of the analysis's.
    for refused in [safeguard(robot.rita, robot.path, "ram"), robot.attach("ram", "nothing")] {
      expect refused.status() == 400 and refused.text_at("field") == "fault"
    }

    expect retitle(robot.ann, 1, "fet").status() == 200
    expect conflict(robot.attach("fet", "nothing")) == "not_open"
  })
}

test "a weak point of a branch doesn't defeat a safeguard that fails with that branch" {
  with_server(() => {
    (ann, rita) = (new_engineer("ann"), new_reviewer("rita"))
    draw_tree(ann, grouped_brakes())
    path = analyze(rita, "drop")
    expect column(ann, "{path}/weak-points", "fault") == ["power"]
    expect column(ann, "{path}/weak-points", "branches") == [`["drop"]`]

    ids = ["drop", "main"].map(code => safeguard_with(rita, path, "power", code).int_at("id"))
    expect column(ann, "{path}/safeguards", "is_defeated") == ["false", "true"]
    expect ids.map(id => column(ann, "{path}/safeguards/{id}/second-faults", "fault"))
      == [["pin"], []]
  })
}

test "removing a safeguard leaves whole the supports that shared its causes" {
  with_server(() => {
    robot = new_robot()
    ids = ["monitor", "monitor", "supply"].map(code => robot.attach("fet", code).int_at("id"))
    expect robot.rita.delete("{robot.path}/safeguards/{ids[0]}").status() == 204
    expect robot.support(ids[1]) == whole_monitor
    expect robot.rita.delete("{robot.path}/safeguards/{ids[1]}").status() == 204
    expect robot.support(ids[2]) == ["battery", "mains", "supply"]
    expect robot.ann.get("{robot.path}/safeguards/{ids[1]}/causes").status() == 404
  })
}

// ## Second faults

test "second faults come from the support, whatever has been edited since" {
  is_edited = each(false, true)
  with_server(() => {
    robot = new_robot()
    ids = robot.attach_four()
    expect post_signature(robot.rita, robot.path).status() == 201
    if is_edited {
      expect robot.rewire().status() == 200
      expect put_cause(robot.ann, 1, any_of("ram", ["fet"])).status() == 200
      expect retitle(robot.ann, 1, "clock").status() == 200
    }

    expect ids.map(id => robot.second_faults(id))
      == [[], ["clock", "ram"], ["battery", "clock", "ram"], []]
    expect robot.bo.get("{robot.path}/safeguards/{ids[1]}/second-faults").json_at("items.0")
      == `{"fault":"clock","title":"About clock"}`
    for other in [analyze(robot.ann, "runaway"), "/analyses/9"] {
      expect ids.all(id => robot.ann.get("{other}/safeguards/{id}/second-faults").status() == 404)
    }
  })
}

// ## Signing

test "a defeated safeguard doesn't address its fault, but a signature has to name it" {
  with_server(() => {
    robot = new_robot()
    (rita, path) = (robot.rita, robot.path)
    [g1, g2, g3] = ["clock", "fet", "mains"].map(code => robot.attach(code, "monitor").int_at("id"))
      else panic("there are three")
    expect column(robot.ann, "{path}/singles", "fault") == ["clock", "fet", "mains"]
    expect column(robot.ann, "{path}/singles", "is_addressed") == ["false", "true", "true"]
    refused = sign_naming(rita, path, [g1, g2, g3])
    expect conflict(refused) == "unaddressed_faults"
    expect refused.text_at("error")
      == "single faults that have no safeguard, or only defeated ones: 1"

    words = safeguard(rita, path, "clock")
    expect words.json_at("is_defeated") == "false"
    expect column(robot.ann, "{path}/singles", "is_addressed") == ["true", "true", "true"]
    g4 = words.int_at("id")
    expect conflict(sign_naming(rita, path, [g2, g3, g4])) == "safeguards_differ"

    signed = sign_naming(rita, path, [g1, g2, g3, g4])
    expect signed.status() == 201
    expect ["single", "pair", "weak_point"].map(kind => signed.int_at("{kind}_count")) == [3, 0, 0]
    expect column(robot.ann, "{path}/causes", "code") == ["clock", "fet", "mains", "runaway"]
    expect ["pairs", "weak-points"].all(list => column(robot.ann, "{path}/{list}", "fault") == [])
  })
}

// ## Edits

test "an edit to a support reopens a signed analysis once, and leaves the support as it was" {
  with_server(() => {
    robot = new_robot()
    ids = robot.attach_four()
    expect post_signature(robot.rita, robot.path).status() == 201
    expect robot.rewire().json_at("reopened") == "[1]"
    expect status_of(robot.ann, robot.path) == "reopened"
    expect column(robot.ann, "{robot.path}/edits", "code") == ["supply"]
    expect column(robot.ann, "/analyses?cause=supply", "id") == ["1"]

    list = "{robot.path}/safeguards"
    expect column(robot.ann, list, "is_defeated") == ["true", "false", "false", "false"]
    expect ids.map(id => robot.support(id)) == [whole_monitor, whole_monitor, whole_monitor, []]
    expect column(robot.ann, "{list}/{ids[2]}/causes", "revision") == ["1", "1", "1", "1", "1", "1"]
  })
}

test "an edit to a cause that's in both the tree and a support counts once" {
  with_server(() => {
    robot = new_robot()
    _ = robot.attach_four()
    expect post_signature(robot.rita, robot.path).status() == 201
    expect retitle(robot.ann, 1, "clock").json_at("reopened") == "[1]"
    expect column(robot.ann, "{robot.path}/edits", "code") == ["clock"]
    expect column(robot.ann, "/analyses?cause=clock", "id") == ["1"]
  })
}

test "an edit counts only if it comes while the safeguard is attached" {
  with_server(() => {
    robot = new_robot()
    (list, edits) = ("{robot.path}/safeguards", "{robot.path}/edits")
    expect retitle(robot.ann, 1, "ram").status() == 200
      and status_of(robot.ann, robot.path) == "open"
    first = robot.attach("fet", "monitor").int_at("id")
    expect column(robot.ann, "{list}/{first}/causes", "revision") == ["1", "1", "1", "1", "2", "1"]
    expect status_of(robot.ann, robot.path) == "open" and column(robot.ann, edits, "code") == []

    expect robot.rita.delete("{list}/{first}").status() == 204
    expect retitle(robot.ann, 2, "ram").status() == 200
      and status_of(robot.ann, robot.path) == "open"
    expect column(robot.ann, "/analyses?cause=ram", "id") == []

    second = robot.attach("fet", "monitor").int_at("id")
    expect retitle(robot.ann, 1, "battery").json_at("reopened") == "[]"
    expect status_of(robot.ann, robot.path) == "outdated"
      and column(robot.ann, edits, "code") == ["battery"]
    expect conflict(robot.rita.delete("{list}/{second}")) == "not_open"
  })
}

// ## Copies

// The same people, at a new analysis of the tree.
fn Robot.rerun(self) -> Robot { Robot { ..self, path: analyze(@rita, "runaway") } }

test "a copy takes its support as it is now, and is judged afresh" {
  with_server(() => {
    first = new_robot()
    _ = first.attach_four()
    expect post_signature(first.rita, first.path).status() == 201
    expect first.rewire().status() == 200

    second = first.rerun()
    expect copy_from(second.rita, second.path, 1).int_at("copied") == 4
    expect column(second.ann, "{second.path}/safeguards", "is_defeated")
      == ["true", "false", "true", "false"]
    expect second.second_faults(safeguard_ids(second.rita, second.path)[1])
      == ["battery", "clock", "mains", "ram"]
    expect conflict(post_signature(second.rita, second.path)) == "unaddressed_faults"
    expect copy_from(second.rita, second.path, 1).int_at("copied") == 0

    // The monitor gets a clock of its own.
    expect put_cause(first.bo, 1, any_of("monitor", ["ram"])).status() == 200
    third = first.rerun()
    expect copy_from(third.rita, third.path, 1).int_at("copied") == 4
    expect column(third.ann, "{third.path}/safeguards", "is_defeated").all(each => each == "false")
    expect third.support(safeguard_ids(third.rita, third.path)[0]) == ["monitor", "ram"]
  })
}

test "a safeguard is only there already if it fails with the same cause" {
  with_server(() => {
    first = new_robot()
    for code in ["fet", "runaway", "ram"] { expect first.attach("fet", code).status() == 201 }
    second = first.rerun()
    expect safeguard(second.rita, second.path, "fet").status() == 201
    expect copy_from(second.rita, second.path, 1).int_at("copied") == 3

    expect safeguard(first.rita, first.path, "fet").status() == 201
    expect copy_from(second.rita, second.path, 1).int_at("copied") == 0
  })
}

test "a safeguard that isn't copied brings no support" {
  with_server(() => {
    first = new_robot()
    expect first.attach("fet", "ram").status() == 201
    expect retitle(first.ann, 1, "fet").status() == 200
    second = first.rerun()
    expect copy_from(second.rita, second.path, 1).int_at("copied") == 0
    expect column(first.ann, "/analyses?cause=ram", "id") == ["1"]
  })
}

// ## Races

test "if an edit to a support races a signature, that's refused or the edit reports reopening it" {
  with_server(() => {
    robot = new_robot()
    ids = robot.attach_four()
    (signed, edited) =
      race(() => sign_naming(robot.rita, robot.path, ids), () => retitle(robot.ann, 1, "ram"))
    outcome = (edited.json_at("reopened"), status_of(robot.ann, robot.path))
    if signed.status() == 201 {
      expect outcome == ("[1]", "reopened")
    } else {
      expect conflict(signed) == "not_open" and outcome == ("[]", "outdated")
    }
  })
}

test "if an edit races a new safeguard, that has the new support or is outdated" {
  with_server(() => {
    robot = new_robot()
    (attached, edited) = race(() => robot.attach("mains", "monitor"), () => robot.rewire())
    expect attached.status() == 201 and edited.status() == 200
    expect (attached.json_at("is_defeated"), status_of(robot.ann, robot.path)) is ("true", "open")
      | ("false", "outdated")
  })
}

test "if an edit races a copy, that has the new support or is outdated" {
  with_server(() => {
    first = new_robot()
    expect first.attach("mains", "monitor").status() == 201
    second = first.rerun()
    (copied, edited) = race(() => copy_from(second.rita, second.path, 1), () => first.rewire())
    expect copied.int_at("copied") == 1 and edited.status() == 200
    verdict = column(second.ann, "{second.path}/safeguards", "is_defeated")[0]
    expect (verdict, status_of(second.ann, second.path)) is ("true", "open") | ("false", "outdated")
  })
}

test "a copy whose support is edited while it's being saved has the old one, and is outdated" {
  with_server(() => {
    first = new_robot()
    expect first.attach("mains", "supply").status() == 201
    second = first.rerun()
    hold_up(
      :before_writing,
      () => expect copy_from(second.rita, second.path, 1).int_at("copied") == 1,
      () => expect first.rewire().status() == 200,
    )
    list = "{second.path}/safeguards"
    expect column(second.ann, list, "is_defeated") == ["false"]
      and status_of(second.ann, second.path) == "outdated"
    expect column(second.ann, "{list}/2/causes", "kind") == ["fault", "fault", "all_of"]
  })
}

test "if a removal races a safeguard with the same causes, that one's support is whole" {
  with_server(() => {
    (robot, sam) = (new_robot(), new_reviewer("sam"))
    id = robot.attach("fet", "supply").int_at("id")
    (attached, removed) =
      race(() => robot.attach("fet", "monitor"), () => sam.delete("{robot.path}/safeguards/{id}"))
    expect removed.status() == 204 and robot.support(attached.int_at("id")) == whole_monitor
  })
}

test "a signature is refused if a support is edited while it's being saved" {
  with_server(() => {
    robot = new_robot()
    ids = robot.attach_four()
    hold_up(
      :at_first_row,
      () => expect conflict(sign_naming(robot.rita, robot.path, ids)) == "not_open",
      () => expect robot.rewire().json_at("reopened") == "[]",
    )
  })
}

// The edit began before the signature, but only looks for one once it has locked its cause.
test "an edit to a support reports a signature that overlaps it, even one that isn't serializable" {
  with_server(() => {
    robot = new_robot()
    _ = robot.attach_four()
    hold_up(
      :at_first_row,
      () => expect retitle(robot.ann, 1, "ram").json_at("reopened") == "[1]",
      () => execute(insert_signature(1, signer_id: 4), is_serializable: false),
    )
  })
}

// An analysis has room for one revision of each cause.
test "if an edit races two safeguards, each is judged on the support that it shows" {
  editor = each(0..3)
  with_server(() => {
    robot = new_robot()
    replies = simulate(only: [], () => tasks.map_index(3, i => {
      if i == editor { robot.rewire() } else { robot.attach("mains", "supply") }
    }))

    expect replies[editor].status() == 200
    is_open = status_of(robot.ann, robot.path) == "open"
    for reply in replies[..editor] + replies[editor + 1..] {
      // One safeguard may keep the old support, and so outdate the analysis before the other is
      // saved. These runs may never take that order, so the next test forces it.
      if not is_open and reply.status() == 409 {
        expect conflict(reply) == "not_open"
        continue
      }

      kinds = column(robot.ann, "{robot.path}/safeguards/{reply.int_at("id")}/causes", "kind")
      expect (is_open, reply.json_at("is_defeated"), kinds[2]) is (true, "true", "any_of")
        | (false, "false", "all_of")
    }
  })
}

test "a safeguard that read the new support is refused if another has just kept the old one" {
  with_server(() => {
    robot = new_robot()
    hold_up(
      :at_first_row,
      () => {
        _ = tasks.all(
          () => expect robot.attach("mains", "supply").json_at("is_defeated") == "false",
          () => {
            _ = tasks.sleep(100ms)
            expect robot.rewire().status() == 200
            expect conflict(robot.attach("mains", "supply")) == "not_open"
          },
        )
      },
      // By now the edit is saved, and neither safeguard is.
      () => {
        expect robot.ann.get("/causes/supply").int_at("revision") == 2
        expect status_of(robot.ann, robot.path) == "open"
      },
    )
    expect status_of(robot.ann, robot.path) == "outdated"
    [id] = safeguard_ids(robot.rita, robot.path) else panic("just one was saved")
    expect column(robot.ann, "{robot.path}/safeguards/{id}/causes", "kind")
      == ["fault", "fault", "all_of"]
  })
}
