import keys
import server/scenarios { anonymous }
import ./helpers { admin, test_keys, with_server }

with scenarios
with Keys, keys.KeyChecks = test_keys()

test "the admin adds an account, and a stranger can't" {
  with_server(() => {
    body = `{"name":"Rita","role":"reviewer"}`
    expect anonymous().post("/accounts", body).status() == 401
    expect admin().post("/accounts", body).body == `{"id":2,"name":"Rita","role":"reviewer"}`
    expect admin().post("/accounts", `{"name":" ","role":"reviewer"}`).status() == 400
  })
}
