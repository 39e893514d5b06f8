// The database's own rules have to hold for statements that no route sends.
import keys
import sql
import server/db { Schema }
import server/scenarios
import server/test_db
import ./database
import ./drawings { all_of, fault }
import ./helpers {
  admin, analyze, correct, draw, draw_tree, execute, insert_signature, new_engineer, new_reviewer,
  post_signature, put_cause, retitle, safeguard, safeguard_with, status_of, test_keys, with_server,
  with_token,
}
import ./main

with scenarios
with Keys, keys.KeyChecks = test_keys()

fn expect_refused(rule: Str, statement: Sql) {
  execute(statement) catch e {
    expect e.cause == :rejected and "{e.detail()}".contains(rule)
    return
  }

  panic("the database allowed what {rule} forbids")
}

test "the database refuses a signature over a bare single fault, or over older logic" {
  with_server(() => {
    (ann, rita) = (new_engineer("ann"), new_reviewer("rita"))
    draw_tree(ann, [fault("fire")])
    path = analyze(rita, "fire")
    expect_refused("signed_singles_are_addressed", insert_signature(1))

    expect safeguard(rita, path, "fire").status() == 201
    expect retitle(ann, 1, "fire").status() == 200
    expect_refused("signed_logic_is_current", insert_signature(1))
    expect_refused("revision_never_falls", "update cause set revision = 1")
  })
}

test "the database refuses a signature while a single fault has only defeated safeguards" {
  with_server(() => {
    (ann, rita) = (new_engineer("ann"), new_reviewer("rita"))
    draw_tree(ann, [fault("ram"), fault("fire")])
    path = analyze(rita, "fire")
    expect safeguard_with(rita, path, "fire", "fire").status() == 201
    expect_refused("signed_singles_are_addressed_undefeated", insert_signature(1))

    expect safeguard_with(rita, path, "fire", "ram").status() == 201
    execute(insert_signature(1))
  })
}

test "the database refuses a signature over a support that's out of date, or isn't whole" {
  with_server(() => {
    (ann, rita) = (new_engineer("ann"), new_reviewer("rita"))
    draw_tree(ann, [fault("stray"), fault("ram"), all_of("monitor", ["ram"]), fault("fire")])
    expect safeguard_with(rita, analyze(rita, "fire"), "fire", "monitor").status() == 201
    execute("delete from support where code = 'ram'")
    expect_refused("signed_supports_are_whole", insert_signature(1))

    execute("insert into support values (1, 'ram', 1), (1, 'stray', 1)")
    expect_refused("signed_supports_are_whole", insert_signature(1))

    execute("delete from support where code = 'stray'")
    expect put_cause(ann, 1, all_of("ram", ["fire"])).status() == 200
    expect_refused("signed_logic_is_current", insert_signature(1))
  })
}

test "the database refuses a signature once a later analysis of that tree has one" {
  with_server(() => {
    (ann, rita) = (new_engineer("ann"), new_reviewer("rita"))
    draw_tree(ann, [fault("a"), fault("b"), all_of("top", ["a", "b"])])
    draw_tree(ann, [all_of("other", ["a", "b"])])
    for event in ["top", "top", "top", "other"] { _ = analyze(rita, event) }
    execute(insert_signature(4))  // It's of another tree.
    execute(insert_signature(2))  // The later one is unsigned.
    expect_refused("signed_is_latest", insert_signature(1))
    execute(insert_signature(3))
  })
}

test "the database refuses to change what was signed" {
  with_server(() => {
    (ann, rita) = (new_engineer("ann"), new_reviewer("rita"))
    draw_tree(ann, [fault("a"), fault("b"), all_of("top", ["a", "b"])])
    path = analyze(rita, "top")
    expect safeguard(rita, path, "a").status() == 201
    expect post_signature(rita, path).status() == 201

    expect_refused("revision_is_final", "update cause_revision set title = 'Other'")
    expect_refused("analysis_is_final", "update analysis set pair_count = 0")
    expect_refused("finding_is_final", "update finding set partners = '\{}'")
    expect_refused("finding_is_kept", "delete from finding where code = 'b'")
    draw(ann, [fault("late")])
    expect_refused(
      "signed_gains_no_finding",
      `insert into finding values (1, 3, 'late', 1, false, '{}', '{}')`,
    )
    expect_refused("safeguard_is_final", "update safeguard set description = 'Other'")
    expect_refused("signed_loses_no_safeguard", "delete from safeguard")
    expect_refused(
      "signed_gains_no_safeguard",
      """
        insert into safeguard (analysis_id, fault, description, reviewer_id) values (1, 'b', 'Late', 3)
        """,
    )
    expect_refused("signature_is_final", "update signature set signer_id = 2")
    expect_refused("signature_is_kept", "delete from signature")
  })
}

test "the database refuses to change a support that was signed" {
  with_server(() => {
    (ann, rita) = (new_engineer("ann"), new_reviewer("rita"))
    draw_tree(ann, [fault("late"), fault("ram"), all_of("monitor", ["ram"]), fault("fire")])
    path = analyze(rita, "fire")
    expect safeguard_with(rita, path, "fire", "monitor").status() == 201
    expect_refused("support_is_final", "update support set revision = 1")
    expect post_signature(rita, path).status() == 201

    expect_refused("signed_gains_no_support", "insert into support values (1, 'late', 1)")
    expect_refused("signed_loses_no_support", "delete from support where code = 'ram'")
  })
}

// No foreign key holds this revision, since it isn't current and was never analyzed.
test "the database keeps a revision that nothing refers to" {
  with_server(() => {
    ann = new_engineer("ann")
    draw(ann, [fault("a"), fault("b")])
    expect put_cause(ann, 1, all_of("b", ["a"])).status() == 200
    expect_refused(
      "revision_is_kept",
      "delete from cause_revision where code = 'b' and revision = 1",
    )
  })
}

fn draw_pair_and_stray() {
  (ann, _) = (new_engineer("ann"), new_reviewer("rita"))
  draw_tree(ann, [fault("stray"), fault("a"), fault("b"), all_of("top", ["a", "b"])])
}

test "the database refuses a signature unless the findings are those of the whole tree" {
  with_server(() => {
    draw_pair_and_stray()
    execute("insert into analysis values (1, 'top', 2, now(), 0, 0, 0)")
    expect_refused("signed_tree_is_whole", insert_signature(1))

    execute(`insert into finding values (1, 2, 'top', 1, false, '{}', '{}')`)
    execute(`insert into finding values (1, 0, 'a', 1, false, '{}', '{}')`)
    expect_refused("signed_tree_is_whole", insert_signature(1))

    execute(`insert into finding values (1, 1, 'b', 1, false, '{}', '{}')`)
    execute(`insert into finding values (1, 3, 'stray', 1, false, '{}', '{}')`)
    expect_refused("signed_tree_is_whole", insert_signature(1))
  })
}

test "the database refuses a signature unless the counts are those of the findings" {
  with_server(() => {
    draw_pair_and_stray()
    execute("""
      insert into analysis values
        (1, 'top', 2, now(), 1, 1, 0), (2, 'top', 2, now(), 0, 0, 0),
        (3, 'top', 2, now(), 0, 1, 1), (4, 'top', 2, now(), 0, 1, 0)
      """)
    execute(`insert into finding select id, 0, 'a', 1, false, '{1}', '{}' from analysis`)
    execute(`insert into finding select id, 1, 'b', 1, false, '{}', '{}' from analysis`)
    execute(`insert into finding select id, 2, 'top', 1, false, '{}', '{}' from analysis`)

    rule = "signed_counts_are_right"
    expect_refused(rule, insert_signature(1))  // a single too many
    expect_refused(rule, insert_signature(2))  // a pair too few
    expect_refused(rule, insert_signature(3))  // a weak point too many
    execute(insert_signature(4))
  })
}

test "the database refuses to store a token for account 1" {
  with_server(() => {
    execute("update account set token_hash = sha256('leak')") catch e {
      expect e.cause is :constraint("first_admin_has_no_token")
      return
    }

    panic("the database stored it")
  })
}

// ## Databases that older builds wrote

// The server starts on a database that has these rows, and is from just before the first migration
// that mentions `before`.
fn with_upgrade(before: Str, rows: Sql, scene: fn()) {
  steps = database.Migrations.steps
  first_missing = steps.find_where(step => step.statement().with_placeholders().contains(before))
    else panic("no migration mentions {before}")
  test_db.run(main.main, steps[..first_missing], inserts: [rows], scene)
}

// Of four analyses of one tree, the third was signed, and then the second. Each has two safeguards.
const signed_out_of_order: Sql = `
  do $$ begin
    insert into team (name) values ('Arm');
    insert into account (name, role, team_id) values ('Ann', 'engineer', 1), ('Rita', 'reviewer', null);
    insert into cause values ('fire', 1, 1);
    insert into cause_revision values ('fire', 1, 'Fire', 'fault', '{}', 2);
    insert into tree values ('fire');
    insert into analysis select id, 'fire', 2, now(), 1, 0, 0 from generate_series(1, 4) id;
    insert into finding select id, 0, 'fire', 1, true, '{}', '{}' from analysis;
    insert into safeguard (analysis_id, fault, description, reviewer_id)
      select id, 'fire', words, 3 from analysis, unnest(array['A fuse', 'A sprinkler']) words;
    set constraints all immediate;
    insert into signature values (3, 3, now(), 'Reviewed'), (2, 3, now(), 'A correction');
  end $$
  `

test "stored signatures stay as they are, and outdate the unsigned analyses before them" {
  with_upgrade(before: "signed_is_latest", signed_out_of_order, () => {
    statuses = [1, 2, 3, 4].map(id => status_of(admin(), "/analyses/{id}"))
    expect statuses == ["outdated", "superseded", "signed", "open"]
    expect admin().get("/analyses/2").text_at("statement") == "A correction"
    expect admin().get("/analyses/3/safeguards").int_at("items.size") == 2
  })
}

test "a stored safeguard has no support, isn't defeated, and still addresses its fault" {
  with_upgrade(before: "signed_is_latest", signed_out_of_order, () => {
    stored = admin().get("/analyses/4/safeguards")
    expect stored.json_at("items.0.is_defeated") == "false" and not stored.contains("fails_with")
    path = "/analyses/4/safeguards/{stored.int_at("items.0.id")}"
    for list in ["causes", "second-faults"] {
      expect admin().get("{path}/{list}").json_at("items") == "[]"
    }

    expect post_signature(new_reviewer("sam"), "/analyses/4").status() == 201
  })
}

test "a stored safeguard can be corrected, and keeps its place" {
  with_upgrade(before: "signed_is_latest", signed_out_of_order, () => {
    (sam, path) = (new_reviewer("sam"), "/analyses/4")
    stored = sam.get("{path}/safeguards")
    reply = correct(sam, path, stored.int_at("items.0.id"), "A 2 A fuse")
    expect sam.get("{path}/safeguards").json_at("items")
      == "[{reply.body},{stored.json_at("items.1")}]"
  })
}

test "a token that an older build issued for account 1 stops working, and no other does" {
  tokens: Sql = """
    do $$ begin
      insert into account (name, role) values ('Max', 'admin');
      update account set token_hash = sha256(('the old token of account ' || id)::bytea);
    end $$
    """
  with_upgrade(before: "signed_is_latest", tokens, () => {
    expect with_token("max", "the old token of account 2").get("/accounts").status() == 200
    expect with_token("leak", "the old token of account 1").get("/accounts").status() == 401
  })
}

// An analysis of "drop", as the build before weak_point_rule stored it. It's signed, and has one
// weak point, the pin. In the tree of "tilt", the supply was a weak point already, but with two
// backups.
const grouped_backups: Sql = `
  do $$ begin
    insert into team (name) values ('Arm');
    insert into account (name, role, team_id) values ('Ann', 'engineer', 1), ('Rita', 'reviewer', null);
    insert into cause select unnest('{coil,pad,pin,power,main,spare,group,drop,tilt}'::text[]), 1, 1;
    insert into cause_revision values
      ('coil', 1, 'Coil', 'fault', '{}', 2), ('pad', 1, 'Pad', 'fault', '{}', 2),
      ('pin', 1, 'Pin', 'fault', '{}', 2), ('power', 1, 'Power', 'fault', '{}', 2),
      ('main', 1, 'Main', 'any_of', '{pad,pin,power}', 2),
      ('spare', 1, 'Spare', 'any_of', '{coil,pin,power}', 2),
      ('group', 1, 'Group', 'all_of', '{pin,spare}', 2),
      ('drop', 1, 'Drop', 'all_of', '{group,main}', 2),
      ('tilt', 1, 'Tilt', 'all_of', '{group,main,power}', 2);
    insert into tree values ('drop'), ('tilt');
    insert into analysis (event, author_id, single_count, pair_count, weak_point_count)
      values ('drop', 2, 1, 0, 1), ('tilt', 2, 0, 1, 2);
    insert into finding select id, at - 1, code, 1, false, '{}', '{}'
      from analysis, unnest(array['coil', 'pad', 'pin', 'power', 'spare', 'group', 'main', event])
        with ordinality as causes (code, at)
      where code not in ('pin', 'power');
    insert into finding values
      (1, 2, 'pin', 1, true, '{}', '{5,7}'), (1, 3, 'power', 1, false, '{}', '{}'),
      (2, 2, 'pin', 1, false, '{3}', '{5,7}'), (2, 3, 'power', 1, false, '{}', '{7}');
    insert into safeguard (analysis_id, fault, description, reviewer_id) values (1, 'pin', 'A clip', 3);
    set constraints all immediate;
    insert into signature values (1, 3, now(), 'Reviewed');
  end $$
  `

fn backups(analysis: Str, fault: Str) -> Text {
  admin().get("{analysis}/weak-points/{fault}").json_at("branches")
}

test "a stored analysis keeps its weak points and backups, and a new one has the grouped ones too" {
  with_upgrade(before: "weak_point_rule", grouped_backups, () => {
    pin =
      `[{"branch":"drop","backups":["group","main"]},{"branch":"group","backups":["pin","spare"]}]`
    stored = admin().get("/analyses/1")
    expect stored.text_at("status") == "signed" and stored.int_at("weak_point_count") == 1
    expect admin().get("/analyses/1/weak-points").json_at("items")
      == `[{"fault":"pin","title":"Pin","is_single":true,"branches":["drop","group"]}]`
    expect backups("/analyses/1", "pin") == pin
    expect admin().get("/analyses/1/weak-points/power").status() == 404
    expect backups("/analyses/2", "power") == `[{"branch":"tilt","backups":["main","power"]}]`

    path = analyze(admin(), "drop")
    expect admin().get(path).int_at("weak_point_count") == 2 and backups(path, "pin") == pin
    expect backups(path, "power") == `[{"branch":"drop","backups":["group","main"]}]`
    expect backups(analyze(admin(), "tilt"), "power")
      == `[{"branch":"tilt","backups":["group","main","power"]}]`
  })
}
