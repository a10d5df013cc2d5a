// Tests of the whole server, which find each route by themselves.
import server/access_test { Customer }
import server/request_search
import server/scenarios
import ./clients { found_utility, log_in, sign_up, with_server }

with scenarios

// Makes one utility, and sends each route that the tests below can't work out a request for.
fn set_up_customer(name: Str) -> Customer {
  (admin, spare) = (sign_up(name), log_in(name))
  _ = found_utility(admin, "{name} power")
  Customer { people: [admin], leavers: [(spare, spare.new_request("POST", "/logout", ""))] }
}

test "each route keeps utilities apart" {
  set_time_limit(5m)
  access_test.run(with_server, set_up_customer)
}

test "no sequence of requests breaks a rule or causes a panic" (seed: request_search.Seed) {
  request_search.run(with_server, seed, set_up_customer)
}
