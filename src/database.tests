// The database's own rules have to hold for statements that no route sends.
import keys
import sql
import server/scenarios
import server/test_db
import ./drawings { all_of, fault }
import ./helpers {
  analyze, draw_tree, new_engineer, new_reviewer, post_signature, safeguard, test_keys, with_server,
}

with scenarios
with Keys, keys.KeyChecks = test_keys()

fn expect_refused(rule: Str, statement: Sql) {
  with db.Pool = db.new_pool(), db.Db = test_db.of_scene() {
    _ = db.transaction(tx => tx.execute(db.unchecked(statement))) catch e {
      expect e.cause == :rejected and "{e.detail()}".contains(rule)
      return
    }
  }

  panic("the database allowed what {rule} forbids")
}

test "the database refuses a signature over a bare single fault, or over older logic" {
  with_server(() => {
    (ann, rita) = (new_engineer("ann"), new_reviewer("rita"))
    draw_tree(ann, [fault("fire")])
    path = analyze(rita, "fire")
    sign: Sql = "insert into signature (analysis_id, signer_id, statement) values (1, 3, 'Fine')"
    expect_refused("signed_singles_are_addressed", sign)

    expect safeguard(rita, path, "fire").status() == 201
    expect ann.put("/causes/fire", `{"revision":1,"title":"Smoke","kind":"fault"}`).status() == 200
    expect_refused("signed_logic_is_current", sign)
    expect_refused("revision_never_falls", "update cause set revision = 1")
  })
}

test "the database refuses to change what was signed" {
  with_server(() => {
    (ann, rita) = (new_engineer("ann"), new_reviewer("rita"))
    draw_tree(ann, [fault("a"), fault("b"), all_of("top", ["a", "b"])])
    path = analyze(rita, "top")
    expect safeguard(rita, path, "a").status() == 201
    expect post_signature(rita, path).status() == 201

    expect_refused("revision_is_final", "update cause_revision set title = 'Other'")
    expect_refused("analysis_is_final", "update analysis set pair_count = 0")
    expect_refused("finding_is_final", "update finding set partners = '\{}'")
    expect_refused("finding_is_kept", "delete from finding where code = 'b'")
    expect_refused("safeguard_is_final", "update safeguard set description = 'Other'")
    expect_refused("signed_loses_no_safeguard", "delete from safeguard")
    expect_refused(
      "signed_gains_no_safeguard",
      """
        insert into safeguard (analysis_id, fault, description, reviewer_id) values (1, 'b', 'Late', 3)
        """,
    )
    expect_refused("signature_is_final", "update signature set signer_id = 2")
    expect_refused("signature_is_kept", "delete from signature")
  })
}
