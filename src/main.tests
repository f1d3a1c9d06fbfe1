// Tests of the whole server. Each route's own tests are beside it, in api/.
import server/access_test { Customer }
import server/request_search
import server/scenarios
import ./scenes { manager, with_server }

with scenarios

fn set_up_shop(_name: Str) -> Customer { Customer { people: [manager()] } }

// This sends thousands of generated requests, and fails if one breaks a rule in state.stet, causes
// a panic or gets a 500.
test "no sequence of requests breaks a rule" (seed: request_search.Seed) {
  request_search.run(with_server, seed, set_up_shop)
}
