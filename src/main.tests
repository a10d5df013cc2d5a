// Tests of the whole server, which find each route by themselves.
import server/access_test { Customer }
import server/request_search
import server/scenarios { as_user }
import ./clients {
  add_copy, add_person, add_site, await_result, submit_flat, found_utility, log_in, password_change,
  sign_up, with_server,
}
import ./energy { Rating }
import ./samples { pine_lake, table_a, wet_then_dry }
import ./site { Site }

with scenarios

// Makes one utility, and sends each route that the tests below can't work out a request for.
fn set_up_customer(name: Str) -> Customer {
  admin = sign_up(name)
  utility = found_utility(admin, "{name} power")
  planner = add_person(admin, utility, "{name}-planner", "planner")
  leaver = add_person(admin, utility, "{name}-leaver", "admin")
  spare = log_in(name)
  careless = add_person(admin, utility, "{name}-careless", "admin")

  // This passes through the planner's password, so that the search can replay a change as them.
  passwords: List<Text> = [
    "{name}-careless password",
    "{name}-planner password",
    "a third password",
    "a fourth password",
  ]
  var renewed = careless
  for at in 0..2 {
    renewed = as_user(careless.name)
      .with_login(renewed.post("/password", password_change(passwords[at], passwords[at + 1])))
  }

  ratings: List<Rating> = [:single(2.5), :by_storage(table_a())]
  for rating in ratings {
    lake = add_site(admin, utility, Site { ..pine_lake(wet_then_dry()), rating }, "{name} lake")
    _ = await_result(admin, submit_flat(admin, lake, "{name} curve", 500))
    copied = "{add_copy(admin, lake, "{name} copy", rating)}/backtests"
    _ = await_result(admin, "{copied}/{admin.get(copied).text_at("items.0.id")}")
  }

  Customer {
    people: [admin, planner],
    refused: [
      (planner, "PUT DELETE /utilities/:utility/people/*"),
      (planner, "DELETE /utilities/:utility/reservoirs/:reservoir"),
    ],
    leavers: [
      (spare, spare.new_request("POST", "/logout", "")),
      (leaver, admin.new_request("DELETE", "{utility}/people/{name}-leaver", "")),
      (
        renewed,
        renewed.new_request("POST", "/password", password_change(passwords[2], passwords[3])),
      ),
    ],
  }
}

test "each route keeps utilities apart" {
  set_time_limit(5m)

  // Account names are public, and any utility may take on any member, as it does a consultant.
  access_test.run(with_server, set_up_customer, [
    :shared_input("PUT /utilities/:utility/people/:name", "name"),
  ])
}

test "no sequence of requests breaks a rule or causes a panic" (seed: request_search.Seed) {
  set_time_limit(5m)
  request_search.run(with_server, seed, set_up_customer)
}
