// Tests of every route at once.
import keys
import server/access_test { Customer }
import server/request_search
import server/scenarios
import ./drawings { all_of, any_of, fault }
import ./helpers {
  admin, analyze, analyze_and_sign, draw, draw_tree, new_engineer, new_reviewer, put_cause,
  safeguard, test_keys, with_server,
}

with scenarios
with Keys, keys.KeyChecks = test_keys()

fn set_up(name: Str) -> Customer {
  (engineer, reviewer) = (new_engineer(name), new_reviewer("{name} the reviewer"))
  (power, pad, event) = ("{name}-power", "{name}-pad", "{name}-drops")
  draw(engineer, [fault(power), fault(pad), any_of("{name}-brake", [pad, power])])
  draw(engineer, [fault("{name}-coil"), any_of("{name}-spare", ["{name}-coil", power])])
  draw_tree(engineer, [all_of(event, ["{name}-brake", "{name}-spare"])])
  signed = analyze_and_sign(reviewer, event)
  _ = reviewer.get("{signed}/weak-points/{power}")
  _ = put_cause(engineer, 1, any_of(pad, [power]))

  path = analyze(reviewer, event)
  _ = reviewer.post(
    "{path}/safeguards/copies",
    "\{\"from_analysis\":{signed.trim_prefix("/analyses/")}}",
  )
  _ = reviewer.delete("{path}/safeguards/{safeguard(reviewer, path, power).int_at("id")}")
  Customer {
    people: [engineer, reviewer],
    staff: [admin()],
    refused: [
      (engineer, "POST PUT DELETE /accounts/* /teams /analyses/* /causes/:code/team"),
      (reviewer, "POST PUT DELETE /accounts/* /teams /causes/* /trees"),
    ],
  }
}

// Everyone reads everything, so this is about roles, and about tokens that were never issued.
test "each route refuses the roles that it isn't for" {
  set_time_limit(5m)
  access_test.run(with_server, set_up, [:shared("/*")])
}

test "no sequence of requests breaks a rule or gets a 500" (seed: request_search.Seed) {
  set_time_limit(5m)
  request_search.run(with_server, seed, set_up)
}
