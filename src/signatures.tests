import keys
import server/scenarios
import ./drawings { all_of, any_of, brakes, fault, grouped_brakes }
import ./helpers {
  admin, analyze, conflict, copy_from, draw_tree, execute, hold_up, insert_signature, new_engineer,
  new_reviewer, post_signature, race, retitle, safeguard, sign_naming, status_of, test_keys,
  with_server,
}

with scenarios
with Keys, keys.KeyChecks = test_keys()

test "an analysis is signed only once each single fault has a safeguard" {
  with_server(() => {
    (ann, rita) = (new_engineer("ann"), new_reviewer("rita"))
    draw_tree(ann, [fault("a"), fault("b"), any_of("top", ["a", "b"])])
    (path, other) = (analyze(ann, "top"), analyze(ann, "top"))
    expect post_signature(rita, path).text_at("error") == "single faults that have no safeguard: 2"

    // Two safeguards on one fault don't cover the other, and nor does one in another analysis.
    for (analysis, code) in [(path, "a"), (path, "a"), (other, "b")] {
      expect safeguard(rita, analysis, code).status() == 201
    }

    expect post_signature(rita, path).text_at("code") == "unaddressed_faults"
    expect safeguard(rita, path, "b").status() == 201
    expect [ann, admin()].all(client => post_signature(client, path).status() == 403)

    signed = post_signature(rita, path)
    expect signed.text_at("status") == "signed" and signed.int_at("signer_id") == 3
    expect ann.get("/analyses?status=signed").int_at("items.size") == 1
  })
}

test "a safeguard that nobody can see doesn't clear a signature" {
  with_server(() => {
    (ann, rita) = (new_engineer("ann"), new_reviewer("rita"))
    draw_tree(ann, [fault("fire")])
    path = analyze(ann, "fire")
    zero_width_space = `{"fault":"fire","description":"\u200b"}`
    expect rita.post("{path}/safeguards", zero_width_space).status() == 400
    expect post_signature(rita, path).text_at("code") == "unaddressed_faults"
  })
}

test "a reviewer can't sign over words that were swapped in after they read" {
  with_server(() => {
    (ann, rita, sam) = (new_engineer("ann"), new_reviewer("rita"), new_reviewer("sam"))
    draw_tree(ann, brakes())
    path = analyze(ann, "arm-drops")
    crowbar = `{"fault":"power","description":"A crowbar circuit cuts the supply"}`
    id = rita.post("{path}/safeguards", crowbar).int_at("id")
    expect sam.delete("{path}/safeguards/{id}").status() == 204
    expect sam.post("{path}/safeguards", `{"fault":"power","description":"TBD"}`).status() == 201

    expect rita.post("{path}/signature", `{"statement":"The crowbar is adequate"}`).status() == 409
    expect status_of(rita, path) == "open"
  })
}

test "a safeguard that's replaced has to be read again, even if its words are the same" {
  with_server(() => {
    (ann, rita, sam) = (new_engineer("ann"), new_reviewer("rita"), new_reviewer("sam"))
    draw_tree(ann, brakes())
    path = analyze(ann, "arm-drops")
    first = safeguard(rita, path, "power").int_at("id")
    expect sam.delete("{path}/safeguards/{first}").status() == 204
    expect conflict(sign_naming(rita, path, [first])) == "unaddressed_faults"

    second = safeguard(sam, path, "power").int_at("id")
    expect conflict(sign_naming(rita, path, [first])) == "safeguards_differ"
    expect status_of(rita, path) == "open"
    expect sign_naming(rita, path, [second]).status() == 201
    expect conflict(sign_naming(rita, path, [first])) == "not_open"
  })
}

test "a signature names every safeguard of its analysis and no other, in any order" {
  with_server(() => {
    (ann, rita) = (new_engineer("ann"), new_reviewer("rita"))
    draw_tree(ann, brakes())
    (path, other) = (analyze(ann, "arm-drops"), analyze(ann, "arm-drops"))
    g1 = safeguard(rita, path, "power").int_at("id")
    g2 = safeguard(rita, path, "pad-worn").int_at("id")
    g3 = safeguard(rita, other, "power").int_at("id")

    expect conflict(rita.post("{path}/signature", `{"statement":"Fine"}`)) == "safeguards_differ"
    wrong: List<List<Int>> = [
      [],
      [g1],
      [g1, g1],
      [g1, g3],
      [g1, g2, g3],
      [g1, g2, 999999],
      [g1, g2, Int.max_value()],
      [g1, g2, -1],
    ]
    for ids in wrong {
      expect conflict(sign_naming(rita, path, ids)) == "safeguards_differ"
    }

    for ids in [`"all"`, `["x"]`, `["1","2"]`, "[1,2.5]", "[1,2,null]", "[[1,2]]", "1", "null"] {
      body = `{"statement":"Fine","safeguard_ids":IDS}`.replace("IDS", ids)
      expect rita.post("{path}/signature", body).status() == 400
    }

    expect sign_naming(rita, path, [g2, g1, g2]).status() == 201
  })
}

test "the largest number of 64 bits is taken for an id, and the next isn't" {
  with_server(() => {
    (ann, rita) = (new_engineer("ann"), new_reviewer("rita"))
    draw_tree(ann, grouped_brakes())
    path = analyze(rita, "drop")
    expect conflict(sign_naming(rita, path, [9223372036854775807])) == "safeguards_differ"
    too_large = `{"statement":"Fine","safeguard_ids":[9223372036854775808]}`
    expect rita.post("{path}/signature", too_large).status() == 400
    expect status_of(ann, path) == "open"
  })
}

test "a repeated signature gets the first reply, though the analysis has since been reopened" {
  with_server(() => {
    (ann, rita) = (new_engineer("ann"), new_reviewer("rita"))
    draw_tree(ann, grouped_brakes())
    (path, keyed) = (analyze(rita, "drop"), rita.with_header("idempotency-key", "k"))
    first = post_signature(keyed, path)
    expect first.status() == 201 and first.text_at("status") == "signed"
    expect retitle(ann, 1, "pad").json_at("reopened") == "[1]"

    again = post_signature(keyed, path)
    expect again.status() == 201 and again.body == first.body
    expect status_of(ann, path) == "reopened"
    expect conflict(post_signature(rita, path)) == "not_open"
  })
}

test "a pair needs no safeguard" {
  with_server(() => {
    (ann, rita) = (new_engineer("ann"), new_reviewer("rita"))
    draw_tree(ann, [fault("a"), fault("b"), all_of("top", ["a", "b"])])
    expect rita.post("{analyze(ann, "top")}/signature", `{"statement":"Fine"}`).status() == 201
  })
}

test "a signed analysis takes no second signature, and its safeguards are fixed" {
  with_server(() => {
    (ann, rita) = (new_engineer("ann"), new_reviewer("rita"))
    draw_tree(ann, brakes())
    path = analyze(ann, "arm-drops")
    id = safeguard(rita, path, "power").int_at("id")
    expect post_signature(rita, path).status() == 201

    expect post_signature(rita, path).text_at("error") == "the analysis is signed"
    expect safeguard(rita, path, "pad-worn").text_at("code") == "not_open"
    expect rita.delete("{path}/safeguards/{id}").text_at("code") == "not_open"
  })
}

test "if one reviewer signs as another removes the safeguard, only one succeeds" {
  with_server(() => {
    (ann, rita, sam) = (new_engineer("ann"), new_reviewer("rita"), new_reviewer("sam"))
    draw_tree(ann, [fault("fire")])
    path = analyze(ann, "fire")
    id = safeguard(rita, path, "fire").int_at("id")
    (signed, removed) =
      race(() => sign_naming(rita, path, [id]), () => sam.delete("{path}/safeguards/{id}"))
    expect (signed.status(), removed.status()) is (201, 409) | (409, 204)
    is_signed = status_of(ann, path) == "signed"
    expect is_signed == (ann.get("{path}/safeguards").int_at("items.size") == 1)
  })
}

test "if one reviewer signs as another attaches a safeguard, only one succeeds" {
  with_server(() => {
    (ann, rita, sam) = (new_engineer("ann"), new_reviewer("rita"), new_reviewer("sam"))
    draw_tree(ann, brakes())
    path = analyze(ann, "arm-drops")
    id = safeguard(rita, path, "power").int_at("id")
    (signed, attached) =
      race(() => sign_naming(rita, path, [id]), () => safeguard(sam, path, "pad-worn"))
    saved = (status_of(ann, path), ann.get("{path}/safeguards").int_at("items.size"))
    if signed.status() == 201 {
      expect conflict(attached) == "not_open" and saved == ("signed", 1)
    } else {
      expect conflict(signed) == "safeguards_differ" and attached.status() == 201
      expect saved == ("open", 2)
    }
  })
}

test "if two analyses of a tree are signed at once, the later one stands" {
  with_server(() => {
    (ann, rita, sam) = (new_engineer("ann"), new_reviewer("rita"), new_reviewer("sam"))
    draw_tree(ann, brakes())
    paths = [analyze(ann, "arm-drops"), analyze(ann, "arm-drops")]
    ids = paths.map(path => safeguard(rita, path, "power").int_at("id"))
    (earlier, later) =
      race(() => sign_naming(rita, paths[0], [ids[0]]), () => sign_naming(sam, paths[1], [ids[1]]))
    expect later.status() == 201 and later.text_at("status") == "signed"
    statuses = paths.map(path => status_of(ann, path))
    if earlier.status() == 201 {
      expect earlier.text_at("status") == "signed" and statuses == ["superseded", "signed"]
    } else {
      expect conflict(earlier) == "not_open" and statuses == ["outdated", "signed"]
    }
  })
}

// ## A signature that's held up between its checks and its commit

test "a signature is refused if the safeguards change while it's being saved" {
  change = each("attach", "remove", "copy")
  with_server(() => {
    (ann, rita, sam) = (new_engineer("ann"), new_reviewer("rita"), new_reviewer("sam"))
    draw_tree(ann, brakes())
    (other, path) = (analyze(ann, "arm-drops"), analyze(ann, "arm-drops"))
    ids = ["power", "pad-worn"].map(code => safeguard(sam, path, code).int_at("id"))
    expect safeguard(sam, other, "coil-open").status() == 201
    hold_up(
      :at_first_row,
      () => expect conflict(sign_naming(rita, path, ids)) == "safeguards_differ",
      () => match change {
        "attach" => expect safeguard(sam, path, "coil-open").status() == 201
        "remove" => expect sam.delete("{path}/safeguards/{ids[1]}").status() == 204
        else => expect copy_from(sam, path, 1).status() == 200
      },
    )
  })
}

// Being serializable isn't enough here, since the earlier signature could count as having come
// first.
test "a signature is refused if a later analysis is signed while it's being saved" {
  is_by_route = each(true, false)
  with_server(() => {
    (ann, rita, sam) = (new_engineer("ann"), new_reviewer("rita"), new_reviewer("sam"))
    draw_tree(ann, [fault("a"), fault("b"), all_of("top", ["a", "b"])])
    (earlier, _) = (analyze(ann, "top"), analyze(ann, "top"))
    hold_up(
      :at_first_row,
      () => expect conflict(post_signature(rita, earlier)) == "not_open",
      () => if is_by_route {
        expect post_signature(sam, "/analyses/2").status() == 201
      } else {
        execute(insert_signature(2, signer_id: 4), is_serializable: false)
      },
    )
  })
}
