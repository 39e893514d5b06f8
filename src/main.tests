// Tests of every route at once.
import json
import keys
import unicode
import server/access_test { Customer }
import server/request_search
import server/scenarios { Reply, TestClient }
import ./drawings { all_of, any_of, fault }
import ./helpers {
  admin, analyze, analyze_and_sign, copy_from, correct, draw, draw_tree, new_engineer, new_reviewer,
  put_cause, put_title, safeguard, safeguard_ids, safeguard_with, test_keys, with_server,
}

with scenarios
with Keys, keys.KeyChecks = test_keys()

fn set_up(name: Str) -> Customer {
  (engineer, reviewer) = (new_engineer(name), new_reviewer("{name} the reviewer"))
  (power, pad, event) = ("{name}-power", "{name}-pad", "{name}-drops")
  draw(engineer, [fault(power), fault(pad), any_of("{name}-brake", [pad, power])])
  draw(engineer, [fault("{name}-coil"), any_of("{name}-spare", ["{name}-coil", power])])
  draw_tree(engineer, [all_of(event, ["{name}-brake", "{name}-spare"])])
  signed = analyze_and_sign(reviewer, event)
  _ = reviewer.get("{signed}/weak-points/{power}")
  _ = put_cause(engineer, 1, any_of(pad, [power]))

  path = analyze(reviewer, event)
  _ = copy_from(reviewer, path, reviewer.get(signed).int_at("id"))
  _ = reviewer.delete("{path}/safeguards/{safeguard(reviewer, path, power).int_at("id")}")
  attached = safeguard_with(reviewer, path, power, "{name}-coil").int_at("id")
  id = correct(reviewer, path, attached, "A crowbar").int_at("id")
  for list in ["causes", "second-faults"] { _ = reviewer.get("{path}/safeguards/{id}/{list}") }
  Customer {
    people: [engineer, reviewer],
    staff: [admin()],
    refused: [
      (engineer, "POST PUT DELETE /accounts/* /teams /analyses/* /causes/:code/team"),
      (reviewer, "POST PUT DELETE /accounts/* /teams /causes/* /trees"),
    ],
  }
}

// Everyone reads everything, so this is about roles, and about tokens that were never issued.
test "each route refuses the roles that it isn't for" {
  set_time_limit(5m)
  access_test.run(with_server, set_up, [:shared("/*")])
}

test "no sequence of requests breaks a rule or gets a 500" (seed: request_search.Seed) {
  set_time_limit(5m)
  request_search.run(with_server, seed, set_up)
}

// ## Text that people write

// The first and last of each range of characters that leave no mark on a page.
fn invisible_chars() -> List<Text> {
  var codes: List<Int> = [0x2800]  // the blank braille pattern
  for property in ["White_Space", "Control", "Format", "Default_Ignorable_Code_Point"] {
    codes.append(unicode.property_ranges(property) else panic("it's one of Unicode's properties"))
  }

  codes.map(code => "{Char.of(u32(code)) else panic("none is a surrogate")}")
}

// Sends `text` to each field that takes a person's words. Returns the replies.
fn write_everywhere(ann: TestClient, rita: TestClient, text: Str) -> List<Reply> {
  code = "fault-{ann.get("/causes").int_at("items.size")}"
  path = analyze(rita, "fire")
  revision = ann.get("/causes/fire").int_at("revision")
  [
    admin().post("/teams", json.object().put("name", text).finish()),
    admin().post("/accounts", json.object().put("name", text).put("role", "reviewer").finish()),
    rita.post(
      "{path}/safeguards",
      json.object().put("description", text).put("fault", "fire").finish(),
    ),
    rita.post(
      "{path}/signature",
      json.object().put("statement", text).put("safeguard_ids", safeguard_ids(rita, path)).finish(),
    ),
    ann.post(
      "/causes",
      json.object().put("title", text).put("kind", "fault").put("code", code).finish(),
    ),
    put_title(ann, revision, "fire", text),
  ]
}

const word_fields: List<Text> = ["name", "name", "description", "statement", "title", "title"]

fn statuses(replies: [Reply]) -> List<Int> { replies.map(reply => reply.status()) }

test "no field takes text that can't be seen" {
  set_time_limit(120s)
  with_server(() => {
    (ann, rita) = (new_engineer("ann"), new_reviewer("rita"))
    draw_tree(ann, [fault("fire")])
    for char in invisible_chars() {
      expect statuses(write_everywhere(ann, rita, "{char} {char}"))
        == [400, 400, 400, 400, 400, 400]
    }
  })
}

test "every field takes words in any script, even beside characters that can't be seen" {
  with_server(() => {
    (ann, rita) = (new_engineer("ann"), new_reviewer("rita"))
    draw_tree(ann, [fault("fire")])
    for text in [
      "7",
      "?",
      "±",
      "保険",
      "e\u{301}",
      "\u{200f}נתיך",
      "फ़्यूज़",
      "⠋",
      "⚠\u{fe0f}",
      "\n\u{200b}a",
    ] {
      expect statuses(write_everywhere(ann, rita, text)) == [201, 201, 201, 201, 201, 200]
    }
  })
}

test "the limits on a name and a title count characters, and not bytes" {
  with_server(() => {
    ann = new_engineer("ann")
    draw(ann, [fault("pad")])
    for (size, status) in [(100, 201), (101, 400)] {
      reply = admin().post("/teams", json.object().put("name", "\u{e9}".repeat(size)).finish())
      expect reply.status() == status
      if status == 400 { expect reply.text_at("field") == "name" }
    }

    expect put_title(ann, 1, "pad", "\u{e9}".repeat(500)).status() == 200
    refused = put_title(ann, 2, "pad", "\u{e9}".repeat(501))
    expect refused.status() == 400 and refused.text_at("field") == "title"
  })
}

test "whatever is between its letters, a text is saved or is refused with its field's name" {
  set_time_limit(120s)
  with_server(() => {
    (ann, rita) = (new_engineer("ann"), new_reviewer("rita"))
    draw_tree(ann, [fault("fire")])
    others: List<Text> = ["'", "\"", "\\", "%", "\u{ffff}", "\u{10ffff}", "d".repeat(4000)]
    for odd in Set.of(invisible_chars() + others) {
      for at, reply in write_everywhere(ann, rita, "a{odd}b") {
        is_saved = reply.status() is 200 | 201
        if not is_saved {
          expect reply.status() == 400 and reply.text_at("field") == word_fields[at]
        }
      }
    }
  })
}

test "a NUL character is refused with its field's name, and nothing is saved" {
  with_server(() => {
    (ann, rita) = (new_engineer("ann"), new_reviewer("rita"))
    draw_tree(ann, [fault("fire")])
    path = analyze(rita, "fire")
    expect safeguard(rita, path, "fire").int_at("id") == 1
    lists: List<Text> = ["/teams", "/accounts", "/causes", "/analyses", "{path}/safeguards"]
    before = lists.map(list => ann.get(list).body)
    for (field, reply) in [
      ("name", admin().post("/teams", `{"name":"a\u0000b"}`)),
      ("name", admin().post("/accounts", `{"name":"a\u0000b","role":"reviewer"}`)),
      ("title", ann.post("/causes", `{"code":"new","title":"a\u0000b","kind":"fault"}`)),
      ("title", ann.put("/causes/fire", `{"revision":1,"title":"a\u0000b","kind":"fault"}`)),
      ("description", rita.post("{path}/safeguards", `{"fault":"fire","description":"a\u0000b"}`)),
      ("description", rita.put("{path}/safeguards/1", `{"description":"a\u0000b"}`)),
      ("statement", rita.post("{path}/signature", `{"statement":"a\u0000b","safeguard_ids":[1]}`)),
    ] {
      expect reply.status() == 400 and reply.text_at("field") == field
    }

    expect lists.map(list => ann.get(list).body) == before
  })
}
