// Tests of the whole server. Each route's own tests are beside it, in api/.
import server/access_test { Customer }
import server/request_search
import server/scenarios
import ./scenes { claim_on, hire, log_in, manager, piece, report_on, roll, sign, with_server }

with scenarios

// Everyone works for the one shop, so this adds people to it, and takes some work through it.
fn set_up_shop(name: Str) -> Customer {
  (sales, operator) = (hire("{name}-sales", "sales"), hire("{name}-operator", "operator"))
  _ = operator.post("/rolls", roll("{name}-roll"))
  id = sales.post("/signs", sign([piece(300, 200), piece(100, 100, day: 9)], title: name))
    .text_at("id")
  _ = report_on(operator, claim_on(operator, "{name}-roll"), [(id, 0)])
  _ = claim_on(operator, "{name}-roll")

  Customer {
    people: [manager(), operator, sales],
    refused: [
      (sales, "POST DELETE /* except /login /logout /password /signs"),
      (operator, "POST /signs"),
      (operator, "/staff/*"),
      (sales, "/staff/*"),
    ],
  }
}

test "each route refuses strangers, and staff whose job it isn't" {
  set_time_limit(5m)
  access_test.run(with_server, set_up_shop, [:shared("/*")])
}

// This sends thousands of generated requests, and fails if one breaks a rule in state.stet, causes
// a panic or gets a 500.
test "no sequence of requests breaks a rule" (seed: request_search.Seed) {
  request_search.run(with_server, seed, set_up_shop)
}
