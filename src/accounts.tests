import keys
import server/scenarios { anonymous }
import ./helpers { admin, new_engineer, new_reviewer, new_team, test_keys, with_server }

with scenarios
with Keys, keys.KeyChecks = test_keys()

test "the admin adds an account, and a stranger can't" {
  with_server(() => {
    body = `{"name":"Rita","role":"reviewer"}`
    expect anonymous().post("/accounts", body).status() == 401
    expect admin().post("/accounts", body).body == `{"id":2,"name":"Rita","role":"reviewer"}`
    expect admin().post("/accounts", `{"name":" ","role":"reviewer"}`).status() == 400
  })
}

test "a token stops working when it's replaced or revoked" {
  with_server(() => {
    (rita, ann) = (new_reviewer("rita"), new_engineer("ann"))
    expect rita.get("/accounts").int_at("items.size") == 3
    expect rita.post("/accounts/2/token", "").status() == 403
    expect admin().post("/accounts/2/token", "").status() == 201
    expect rita.get("/accounts").status() == 401

    expect ann.get("/teams").text_at("items.0.name") == "ann"
    expect admin().delete("/accounts/3/token").status() == 204
    expect ann.get("/teams").status() == 401
  })
}

test "an engineer is always in a team, and nobody else is" {
  with_server(() => {
    (_, _) = (new_engineer("ann"), new_reviewer("rita"))
    expect new_team("drives") == 2
    expect admin().post("/teams", `{"name":"drives"}`).status() == 409
    for body in [
      `{"name":"bo","role":"engineer"}`,
      `{"name":"bo","role":"engineer","team_id":9}`,
      `{"name":"bo","role":"reviewer","team_id":1}`,
    ] {
      expect admin().post("/accounts", body).text_at("field") == "team_id"
    }

    expect admin().put("/accounts/2/team", `{"team_id":2}`).int_at("team_id") == 2
    expect admin().put("/accounts/2/team", `{"team_id":9}`).status() == 400
    expect admin().put("/accounts/3/team", `{"team_id":2}`).status() == 400
    expect admin().put("/accounts/9/team", `{"team_id":2}`).status() == 404
  })
}
