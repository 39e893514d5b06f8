// Correcting a safeguard's wording.
import json
import keys
import server/scenarios { Reply, TestClient, kill, start, wait }
import ./drawings { any_of, fault }
import ./helpers {
  admin, analyze, column, conflict, copy_from, correct, draw, draw_tree, hold_up, new_engineer,
  new_reviewer, post_signature, race, read_pages, retitle, safeguard_ids, sign_naming, status_of,
  test_keys, with_server,
}

with scenarios
with Keys, keys.KeyChecks = test_keys()

// Rita (account 3) attaches and signs, and Sam (account 4) corrects. `path` is an analysis's.
data Desk { ann: TestClient, rita: TestClient, sam: TestClient, path: Text }

fn new_desk() -> Desk {
  (ann, rita, sam) = (new_engineer("ann"), new_reviewer("rita"), new_reviewer("sam"))
  draw(ann, [fault("clock"), fault("fet"), fault("ram"), any_of("monitor", ["clock", "ram"])])
  draw_tree(ann, [any_of("runaway", ["clock", "fet"])])
  path = analyze(rita, "runaway")
  for body in [
    `{"fault":"clock","description":"A watchdgo trips"}`,
    `{"fault":"fet","description":"The monitor trips at 5 A","fails_with":"monitor"}`,
    `{"fault":"clock","description":"The moniter catches it","fails_with":"monitor"}`,
  ] {
    expect rita.post("{path}/safeguards", body).status() == 201
  }

  wait(1s)
  Desk { ann, rita, sam, path }
}

fn Desk.ids(self) -> List<Int> { safeguard_ids(@rita, @path) }

// Corrects the safeguard at this place in the list.
fn Desk.correct(self, at: Int, description: Str) -> Reply {
  correct(@sam, @path, @ids()[at], description)
}

// The JSON of each safeguard.
fn Desk.listed(self, limit: Int = 100) -> List<Text> {
  read_pages(@rita, "{@path}/safeguards", limit)
}

fn made_at(safeguard: Str) -> Moment { json.parse(safeguard).at("made_at").decode<Moment>() }

test "a corrected safeguard keeps its place, and shows who wrote its words and when" {
  with_server(() => {
    desk = new_desk()
    before = desk.listed()
    reply = desk.correct(0, "A watchdog trips")
    expect reply.status() == 200 and reply.text_at("description") == "A watchdog trips"
    expect reply.text_at("fault") == "clock" and reply.json_at("is_defeated") == "false"
    expect reply.int_at("reviewer_id") == 4 and made_at(reply.body) > made_at(before[0])

    for limit in [100, 1] {
      expect desk.listed(limit) == [reply.body, before[1], before[2]]
    }

    expect column(desk.rita, "{desk.path}/safeguards?fault=clock", "description")
      == ["A watchdog trips", "The moniter catches it"]
    expect column(desk.rita, "{desk.path}/singles", "is_addressed") == ["true", "true"]
  })
}

test "a corrected safeguard keeps its support and its verdict, and its analysis stays open" {
  with_server(() => {
    desk = new_desk()
    expect desk.correct(2, "The monitor catches it").json_at("is_defeated") == "true"
    expect desk.correct(1, "The monitor trips at 3 A").status() == 200
    reply = desk.correct(1, "The monitor trips at 2 A")
    expect reply.text_at("fails_with") == "monitor" and reply.json_at("is_defeated") == "false"
    expect column(desk.rita, "{desk.path}/safeguards", "description")
      == ["A watchdgo trips", "The monitor trips at 2 A", "The monitor catches it"]

    id = reply.int_at("id")
    expect column(desk.rita, "{desk.path}/safeguards/{id}/causes", "code")
      == ["clock", "monitor", "ram"]
    expect column(desk.rita, "{desk.path}/safeguards/{id}/second-faults", "fault")
      == ["clock", "ram"]
    expect status_of(desk.rita, desk.path) == "open"
      and column(desk.rita, "{desk.path}/edits", "code") == []

    expect retitle(desk.ann, 1, "ram").status() == 200
    expect status_of(desk.rita, desk.path) == "outdated"
    expect conflict(desk.correct(0, "A watchdog trips")) == "not_open"
  })
}

test "a correction to exactly the same words changes nothing" {
  with_server(() => {
    desk = new_desk()
    before = desk.listed()
    reply = desk.correct(0, "A watchdgo trips")
    expect reply.status() == 200 and reply.body == before[0] and desk.listed() == before

    for words in ["a watchdgo trips", "a watchdgo trips "] {
      expect desk.correct(0, words).text_at("description") == words
    }
  })
}

test "a correction takes a reviewer, a description alone, and a safeguard of an open analysis" {
  with_server(() => {
    desk = new_desk()
    (before, id) = (desk.listed(), desk.ids()[0])
    target = "{desk.path}/safeguards/{id}"
    for refused in [
      desk.sam.put(target, `{}`),
      desk.correct(0, "   "),
      desk.correct(0, "\u{200b}"),
      desk.correct(0, "a\u{0}b"),
      desk.correct(0, "d".repeat(4001)),
    ] {
      expect refused.status() == 400 and refused.text_at("field") == "description"
    }

    expect desk.sam.put(target, `{"description":"Good","fails_with":"monitor"}`).status() == 400
    expect [desk.ann, admin()].all(client => correct(client, desk.path, id, "Good").status() == 403)
    for other in [analyze(desk.rita, "runaway"), "/analyses/9"] {
      expect correct(desk.sam, other, id, "Good").status() == 404
    }

    expect correct(desk.sam, desk.path, 99, "Good").status() == 404
    expect post_signature(desk.rita, desk.path).status() == 201
    for (which, words) in [(id, "Good"), (id, "A watchdgo trips"), (99, "Good")] {
      expect conflict(correct(desk.sam, desk.path, which, words)) == "not_open"
    }

    expect desk.listed() == before
  })
}

test "a correction outlasts a restart, and can then be signed" {
  with_server(() => {
    desk = new_desk()
    expect desk.correct(0, "A watchdog trips").status() == 200
    before = desk.listed()
    kill()
    start([])
    expect desk.listed() == before
    expect post_signature(desk.rita, desk.path).status() == 201
  })
}

// ## Copies

test "copying goes by the list's order and its wording as it is now, and a copy is corrected alone" {
  with_server(() => {
    a = new_desk()
    expect a.correct(0, "A watchdog trips").status() == 200
    originals = a.listed()
    b = Desk { ..a, path: analyze(a.rita, "runaway") }
    expect copy_from(b.rita, b.path, 1).int_at("copied") == 3
    expect column(b.rita, "{b.path}/safeguards", "description")
      == ["A watchdog trips", "The monitor trips at 5 A", "The moniter catches it"]

    expect b.correct(0, "A watchdog trips within 10 ms").int_at("copied_from") == 1
    expect a.listed() == originals
    expect copy_from(b.rita, b.path, 1).int_at("copied") == 1
    expect column(b.rita, "{b.path}/safeguards", "description")[3] == "A watchdog trips"

    copies = b.listed()
    expect a.correct(2, "The monitor catches it").status() == 200
    expect b.listed() == copies
  })
}

// ## Signatures, and other reviewers

test "nobody signs over a correction that they haven't read, even one that was undone" {
  with_server(() => {
    desk = new_desk()
    read = desk.ids()
    for words in ["TBD", "A watchdgo trips"] {
      expect desk.correct(0, words).status() == 200
      expect conflict(sign_naming(desk.rita, desk.path, read)) == "safeguards_differ"
    }

    reread = desk.ids()
    expect desk.correct(0, "A watchdgo trips").status() == 200
    expect sign_naming(desk.rita, desk.path, reread).status() == 201
  })
}

test "a corrected safeguard's old id is gone, and a repeated request changes nothing" {
  with_server(() => {
    desk = new_desk()
    (id, keyed) = (desk.ids()[1], desk.sam.with_header("idempotency-key", "the only key"))
    first = correct(keyed, desk.path, id, "At 3 A")
    after = desk.listed()
    expect first.status() == 200 and correct(keyed, desk.path, id, "At 3 A").body == first.body

    gone = "{desk.path}/safeguards/{id}"
    expect correct(desk.rita, desk.path, id, "At 2 A").status() == 404
    expect desk.rita.get("{gone}/causes").status() == 404 and desk.rita.delete(gone).status() == 404
    expect desk.listed() == after

    expect desk.correct(1, "At 1 A").status() == 200
    expect correct(keyed, desk.path, id, "At 3 A").status() == 409
    expect column(desk.rita, "{desk.path}/safeguards", "description")[1] == "At 1 A"
  })
}

test "if a correction races a signature, only one succeeds" {
  with_server(() => {
    desk = new_desk()
    (ids, before) = (desk.ids(), desk.listed())
    (signed, corrected) = race(
      () => sign_naming(desk.rita, desk.path, ids),
      () => correct(desk.sam, desk.path, ids[0], "TBD"),
    )
    if signed.status() == 201 {
      expect conflict(corrected) == "not_open" and desk.listed() == before
    } else {
      expect conflict(signed) == "safeguards_differ" and status_of(desk.rita, desk.path) == "open"
      expect desk.listed() == [corrected.body, before[1], before[2]]
    }
  })
}

test "a signature is refused if a safeguard is corrected while it's being saved" {
  with_server(() => {
    desk = new_desk()
    ids = desk.ids()
    hold_up(
      :at_first_row,
      () => expect conflict(sign_naming(desk.rita, desk.path, ids)) == "safeguards_differ",
      () => expect desk.correct(0, "TBD").status() == 200,
    )
  })
}

test "a correction is refused if the analysis is signed while it's being saved" {
  with_server(() => {
    desk = new_desk()
    (ids, before) = (desk.ids(), desk.listed())
    hold_up(
      :at_first_row,
      () => expect conflict(correct(desk.rita, desk.path, ids[0], "TBD")) == "not_open",
      () => expect sign_naming(desk.sam, desk.path, ids).status() == 201,
    )
    expect desk.listed() == before
  })
}

test "if two reviewers correct a safeguard at once, one is refused, and it's listed once" {
  with_server(() => {
    desk = new_desk()
    (id, before) = (desk.ids()[1], desk.listed())
    (by_rita, by_sam) = race(
      () => correct(desk.rita, desk.path, id, "At 3 A"),
      () => correct(desk.sam, desk.path, id, "At 2 A"),
    )
    expect [by_rita.status(), by_sam.status()].sorted() == [200, 404]
    saved = if by_rita.status() == 200 { by_rita } else { by_sam }
    expect desk.listed() == [before[0], saved.body, before[2]]
  })
}

test "if a correction races a removal, only one succeeds" {
  with_server(() => {
    desk = new_desk()
    (id, before) = (desk.ids()[1], desk.listed())
    (corrected, removed) = race(
      () => correct(desk.sam, desk.path, id, "At 3 A"),
      () => desk.rita.delete("{desk.path}/safeguards/{id}"),
    )
    if corrected.status() == 200 {
      expect removed.status() == 404 and desk.listed() == [before[0], corrected.body, before[2]]
    } else {
      expect (corrected.status(), removed.status()) == (404, 204)
      expect desk.listed() == [before[0], before[2]]
    }
  })
}

test "if a correction races a copy, that takes the safeguard once, in its place" {
  with_server(() => {
    a = new_desk()
    (b, id) = (Desk { ..a, path: analyze(a.rita, "runaway") }, a.ids()[0])
    (corrected, copied) =
      race(() => correct(a.sam, a.path, id, "A watchdog trips"), () => copy_from(b.rita, b.path, 1))
    expect corrected.status() == 200 and copied.int_at("copied") == 3
    expect column(b.rita, "{b.path}/safeguards", "description")[0][..] is "A watchdgo trips"
      | "A watchdog trips"
  })
}
