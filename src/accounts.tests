import json
import keys
import server/scenarios { TestClient, anonymous }
import ./helpers {
  admin, conflict, new_engineer, new_reviewer, new_team, test_keys, with_server, with_token,
}

with scenarios
with Keys, keys.KeyChecks = test_keys()

test "the admin adds an account, and a stranger can't" {
  with_server(() => {
    body = `{"name":"Rita","role":"reviewer"}`
    expect anonymous().post("/accounts", body).status() == 401
    expect admin().post("/accounts", body).body == `{"id":2,"name":"Rita","role":"reviewer"}`
    expect admin().post("/accounts", `{"name":" ","role":"reviewer"}`).status() == 400
  })
}

test "a token stops working when it's replaced or revoked" {
  with_server(() => {
    (rita, ann) = (new_reviewer("rita"), new_engineer("ann"))
    expect rita.get("/accounts").int_at("items.size") == 3
    expect rita.post("/accounts/2/token", "").status() == 403
    expect admin().post("/accounts/2/token", "").status() == 201
    expect rita.get("/accounts").status() == 401

    expect ann.get("/teams").text_at("items.0.name") == "ann"
    expect admin().delete("/accounts/3/token").status() == 204
    expect ann.get("/teams").status() == 401
  })
}

test "account 1's token can't be revoked or replaced, though another admin's can" {
  with_server(() => {
    rita = new_reviewer("rita")
    expect admin().post("/accounts", `{"name":"Max","role":"admin"}`).int_at("id") == 3
    max = with_token("max", admin().post("/accounts/3/token", "").text_at("token"))
    for method in ["DELETE", "POST"] {
      for client in [admin(), max] {
        reply = client.call(method, "/accounts/1/token", "")
        expect conflict(reply) == "set_by_admin_token"
        expect reply.text_at("error").contains("ADMIN_TOKEN")
      }

      expect rita.call(method, "/accounts/1/token", "").status() == 403
    }

    expect admin().delete("/accounts/3/token").status() == 204
    expect max.get("/accounts").status() == 401
  })
}

test "a revocation that repeats an idempotency key still revokes" {
  with_server(() => {
    _ = new_reviewer("rita")
    retrying = admin().with_header("idempotency-key", "revoke-rita")
    expect retrying.delete("/accounts/2/token").status() == 204
    rita = with_token("rita", admin().post("/accounts/2/token", "").text_at("token"))
    expect retrying.delete("/accounts/2/token").status() == 204
    expect rita.get("/accounts").status() == 401
  })
}

test "an engineer is always in a team, and nobody else is" {
  with_server(() => {
    (_, _) = (new_engineer("ann"), new_reviewer("rita"))
    expect new_team("drives") == 2
    expect admin().post("/teams", `{"name":"drives"}`).status() == 409
    for body in [
      `{"name":"bo","role":"engineer"}`,
      `{"name":"bo","role":"engineer","team_id":9}`,
      `{"name":"bo","role":"reviewer","team_id":1}`,
    ] {
      expect admin().post("/accounts", body).text_at("field") == "team_id"
    }

    expect admin().put("/accounts/2/team", `{"team_id":2}`).int_at("team_id") == 2
    expect admin().put("/accounts/2/team", `{"team_id":9}`).status() == 400
    expect admin().put("/accounts/3/team", `{"team_id":2}`).status() == 400
    expect admin().put("/accounts/9/team", `{"team_id":2}`).status() == 404
  })
}

// ## Any history of tokens

type Holder = first_admin | second_admin | reviewer  // accounts 1, 2 and 3
type Method = post | delete
data TokenCall { method: Method, holder: Holder, reuses_key: Bool }
type TokenCalls = List<TokenCall> where it.size <= 12

data Issued { holder: Holder, client: TestClient, was_ended: Bool = false }

// This goes by what the admin was told, and knows nothing of which calls should be refused.
fn expect_replies_are_true(calls: [TokenCall]) {
  for role in ["admin", "reviewer"] {
    body = json.object().put("name", role).put("role", role).finish()
    expect admin().post("/accounts", body).status() == 201
  }

  var tokens: List<Issued> = [Issued { holder: :first_admin, client: admin() }]
  for call in calls {
    (path, method) = ("/accounts/{Int(call.holder) + 1}/token", call.method.name.upper_ascii())
    key = "{method}-{call.holder}"
    caller = if call.reuses_key { admin().with_header("idempotency-key", key) } else { admin() }
    reply = caller.call(method, path, "")
    expect reply.status() is 201 | 204 | 409
    for edit token in tokens {
      if reply.status() != 409 and token.holder == call.holder { token.was_ended = true }
    }

    if reply.status() == 201 {
      client = with_token("token {tokens.size}", reply.text_at("token"))
      tokens.push(Issued { holder: call.holder, client })
    }

    for token in tokens {
      expect token.client.get("/teams").status() == if token.was_ended { 401 } else { 200 }
    }
  }
}

test "a token works until the admin is told that it's revoked or replaced" (calls: TokenCalls) {
  with_server(() => expect_replies_are_true(calls))
}

test "each account's tokens end when the admin is told so, even if every call is a repeat" {
  (holder, reuses_key) = (each(Holder.all), each(false, true))
  methods: List<Method> = [:delete, :post, :post, :delete, :delete, :post, :delete]
  calls = methods.map(method => TokenCall { method, holder, reuses_key })
  with_server(() => expect_replies_are_true(calls))
}
