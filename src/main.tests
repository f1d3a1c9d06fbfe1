// Tests of the whole server. Each route's own tests are beside it, in api/.
import json
import server/access_test { Customer }
import server/request_search
import server/scenarios
import ./scenes { claim_on, hire, log_in, manager, piece, report_on, roll, sign, with_server }

with scenarios

// Everyone works for the one shop, so this adds people to it, and takes some work through it. Each
// call has a color of its own, so that its claims don't pick up another's pieces.
fn set_up_shop(name: Str) -> Customer {
  (sales, operator) = (hire("{name}-sales", "sales"), hire("{name}-operator", "operator"))
  change =
    json.object().put("old_password", "{name}-spare password").put("new_password", "{name} again")
  _ = hire("{name}-spare", "sales").post("/password", change.finish())

  _ = operator.post("/rolls", roll("{name}-roll", color: name))
  order = sign([piece(300, 200, color: name), piece(100, 100, color: name, day: 9)], title: name)
  id = sales.post("/signs", order).text_at("id")
  _ = report_on(operator, claim_on(operator, "{name}-roll"), [(id, 0)])
  _ = operator.post("/signs/{id}/spoil", `{"pieces":[1]}`)
  _ = claim_on(operator, "{name}-roll")
  _ = sales.post("/signs", order)

  Customer {
    people: [manager(), operator, sales],
    refused: [
      (sales, "POST DELETE /* except /login /logout /password /signs /signs/:id"),
      (operator, "POST /signs"),
      (operator, "DELETE /signs/:id"),
      (operator, "/staff/*"),
      (sales, "/staff/*"),
    ],
  }
}

test "each route refuses strangers, and staff whose job it isn't" {
  set_time_limit(5m)
  access_test.run(with_server, set_up_shop, [:shared("/*")])
}

// This sends thousands of generated requests, and fails if one breaks a rule in state.stet, causes
// a panic or gets a 500.
test "no sequence of requests breaks a rule" (seed: request_search.Seed) {
  set_time_limit(2m)
  request_search.run(with_server, seed, set_up_shop)
}
