import server/scenarios { StoredRow, anonymous, served_routes, start, stored_rows }
import ./clients {
  add_person, add_reservoir, await_result, flat_curve, found_utility, log_in, sample_reservoir,
  sign_up, submit_flat, with_server,
}
import ./main

with scenarios

const code = "pine-valley-2027-river"

fn with_coded_server(scene: fn()) {
  scenarios.run(main.main, settings: ["FOUNDING_CODE={code}"], scene)
}

test "a stranger who has no code can't found a utility to fill" {
  with_coded_server(() => {
    eve = sign_up("eve")
    refused = eve.post("/utilities", `{"name":"Pine PUD"}`)
    expect refused.status() == 403 and refused.text_at("error") == "bad_code"
    expect eve.get("/utilities").int_at("items.size") == 0
  })
}

// Every table, including the library's, such as those of jobs and idempotency keys.
fn rows_beyond_accounts() -> List<StoredRow> {
  stored_rows().filter(row => {
    not row.table.starts_with("kit_people") and not row.table.starts_with("kit_member_sessions")
  })
}

test "with neither the code nor a place, no request stores more than an account and its sign-ins" {
  set_time_limit(2m)
  with_server(() => {
    ann = sign_up("ann")
    pine = found_utility(ann, "Pine PUD")
    lake = add_reservoir(ann, pine, "Pine Lake")
    backtest = submit_flat(ann, lake, "Half full", 500)
    _ = await_result(ann, backtest)
    _ = add_person(ann, pine, "leaver", "admin")
    expect ann.delete("{pine}/people/leaver").status() == 204
    _ = sign_up("eve")
    start(["FOUNDING_CODE={code}"])

    stranger = each("eve", "leaver")
    bodies = [
      "",
      `{"name":"Pine PUD"}`,
      `{"name":"Pine PUD","code":"a guess at the code"}`,
      `{"name":"newcomer","password":"a long password"}`,
      `{"role":"admin"}`,
      sample_reservoir("Lake"),
      flat_curve("a", 500),
    ]

    before = rows_beyond_accounts()
    for at, (method, route) in served_routes() {
      path = route
        .replace("/utilities/:utility/reservoirs/:reservoir/backtests/:backtest", backtest)
        .replace("/utilities/:utility/reservoirs/:reservoir", lake)
        .replace("/utilities/:utility", pine)
        .replace(":name", stranger)
      expect not path.contains(":")  // A route with a new kind of id needs a line above.

      for client in [log_in(stranger), anonymous()] {
        for i, body in bodies {
          _ = client.with_header("idempotency-key", "{at}-{i}").call(method, path, body)
        }
      }

      expect (route, rows_beyond_accounts()) == (route, before)
    }
  })
}
