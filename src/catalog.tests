// Writes to the catalog aren't serializable, so only their own locks keep these rules.
import keys
import tasks
import server/scenarios { TestClient }
import ./drawings { all_of, any_of, fault, grouped_brakes }
import ./helpers {
  admin, analyze, analyze_and_sign, behind_locks, column, conflict, draw, draw_tree,
  insert_signature, new_engineer, new_reviewer, post_cause, put_cause, race, test_keys, with_server,
}

with scenarios
with Keys, keys.KeyChecks = test_keys()

test "of three edits that would close a cycle together, one is refused" {
  with_server(() => {
    (ann, codes) = (new_engineer("ann"), ["a", "b", "c"])
    draw(ann, codes.map(code => fault(code)))
    replies = simulate(only: [], () => tasks.map_index(3, i => {
      put_cause(ann, 1, any_of(codes[i], [codes[(i + 1) % 3]]))
    }))

    refused = replies.filter(reply => reply.status() != 200)
    expect refused.map(reply => conflict(reply)) == ["cycle"]
  })
}

test "if two teams add one code at the same time, one is refused" {
  with_server(() => {
    (ann, bo) = (new_engineer("ann"), new_engineer("bo"))
    (first, second) = race(() => post_cause(ann, fault("a")), () => post_cause(bo, fault("a")))
    (added, refused) = if first.status() == 201 { (first, second) } else { (second, first) }
    expect conflict(refused) == "code_taken" and ann.get("/causes/a").body == added.body
  })
}

fn draw_pair() -> TestClient {
  ann = new_engineer("ann")
  draw_tree(ann, [fault("a"), fault("b"), fault("c"), all_of("top", ["a", "b"])])
  ann
}

test "if two causes of a signed analysis are edited at once, just one edit reopens it" {
  with_server(() => {
    ann = draw_pair()
    _ = analyze_and_sign(new_reviewer("rita"), "top")
    (first, second) =
      race(() => put_cause(ann, 1, any_of("a", ["c"])), () => put_cause(ann, 1, any_of("b", ["c"])))
    expect [first.json_at("reopened"), second.json_at("reopened")].sorted() == ["[1]", "[]"]
  })
}

test "an edit waits for a signature that has passed its checks, and then reports it" {
  with_server(() => {
    ann = draw_pair()
    _ = analyze(new_reviewer("rita"), "top")
    behind_locks(
      [insert_signature(1), "set constraints all immediate"],
      () => expect put_cause(ann, 1, any_of("a", ["c"])).json_at("reopened") == "[1]",
      meanwhile: () => {},
    )
  })
}

// ## Idempotency keys

fn keyed_write(ann: TestClient, write: Str) -> scenarios.Reply {
  (engineer, staff) =
    (ann.with_header("idempotency-key", "k"), admin().with_header("idempotency-key", "k"))
  match write {
    "add" => post_cause(engineer, fault("new"))
    "edit" => put_cause(engineer, 1, any_of("a", ["b"]))
    else => staff.put("/causes/a/team", `{"team_id":1}`)
  }
}

test "a repeated write to the catalog gets the first reply, even at the same time or after an edit" {
  write = each("add", "edit", "hand over")
  with_server(() => {
    ann = draw_pair()
    twins = simulate(only: [], () => tasks.map_index(3, _ => keyed_write(ann, write)))
    expect twins[0].status() == if write == "add" { 201 } else { 200 }

    revision = ann.get("/causes/a").int_at("revision")
    expect put_cause(ann, revision, any_of("a", ["c"])).status() == 200
    for reply in twins + [keyed_write(ann, write)] {
      expect reply.status() == twins[0].status() and reply.body == twins[0].body
    }
  })
}

test "a key that wrote to the catalog can't be used for another write, and a refusal uses none" {
  with_server(() => {
    ann = draw_pair()
    keyed = ann.with_header("idempotency-key", "k")
    expect conflict(post_cause(keyed, fault("a"))) == "code_taken"
    expect keyed_write(ann, "add").status() == 201
    expect conflict(keyed_write(ann, "edit")) == "key_reused"
    expect conflict(keyed.post("/trees", `{"event":"a"}`)) == "key_reused"
  })
}

test "a key that wrote to the catalog can still run an analysis, and each repeat gets its own reply" {
  with_server(() => {
    ann = new_engineer("ann")
    draw_tree(ann, grouped_brakes())
    _ = analyze(ann, "drop")
    keyed = ann.with_header("idempotency-key", "k")
    (added, analyzed) = (post_cause(keyed, fault("latch")), keyed.post("/trees/drop/analyses", ""))
    expect added.status() == 201 and analyzed.status() == 201

    for (first, again) in [
      (added, post_cause(keyed, fault("latch"))),
      (analyzed, keyed.post("/trees/drop/analyses", "")),
    ] {
      expect again.status() == 201 and again.body == first.body
    }

    expect column(ann, "/analyses?event=drop", "id") == ["2", "1"]
    expect conflict(keyed.post("/trees", `{"event":"main"}`)) == "key_reused"
  })
}

test "a key lasts 24 hours, whichever kind of write used it" {
  (path, body) = each(
    ("/causes", `{"code":"new","title":"New","kind":"fault"}`),
    ("/trees", `{"event":"a"}`),
    ("/trees/top/analyses", ""),
  )
  with_server(() => {
    keyed = draw_pair().with_header("idempotency-key", "k")
    first = keyed.post(path, body)
    scenarios.move_clock(24h - 1m)
    expect first.status() == 201 and keyed.post(path, body).body == first.body

    scenarios.move_clock(2m)
    again = keyed.post(path, body)
    match path {
      "/causes" => expect conflict(again) == "code_taken"
      "/trees" => expect conflict(again) == "tree_exists"
      else => expect again.int_at("id") == first.int_at("id") + 1
    }
  })
}
