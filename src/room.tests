import tasks
import server/scenarios { served_routes, set_disk_fault, stored_rows }
import ./clients {
  add_person, add_reservoir, add_site, log_in, password_change, await_result, copy_body, flat_curve,
  found_utility, reservoir_body, sample_reservoir, sign_up, submit_flat, with_server,
}
import ./every_route { every_body, path_of, set_up_pine }
import ./replays { Simulator }
import ./samples { longest_pine_lake, pine_lake, table_of }
import ./simulators { SlowSimulator }
import ./water { AcreFeet }

const limit = 100_000_000
const full = 60_000_000
const overfull = 65_000_000

// What's stored makes no difference to it.
shared type FakeMemory { in_use: Int = 0 }

FakeMemory is Memory {
  fn usage(self) -> Usage? { Usage { limit, in_use: @in_use } }
}

fn FakeMemory.set(edit self, in_use: Int) { @in_use = in_use }

with scenarios, Memory = FakeMemory {}

test "a full server refuses reservoirs, copies and curves whole, until there's room again" {
  with_server(() => {
    ann = sign_up("ann")
    pine = found_utility(ann, "Pine PUD")
    lake = add_reservoir(ann, pine, "Pine Lake")
    _ = await_result(ann, submit_flat(ann, lake, "Half full", 500))
    (path, body) = each(
      ("{pine}/reservoirs", sample_reservoir("Pond")),
      ("{lake}/copies", copy_body("Copy", :single(1))),
      ("{lake}/backtests", flat_curve("Low", 100)),
    )

    retrying = ann.with_header("idempotency-key", "1")
    Memory.set(full)
    before = stored_rows()
    refused = retrying.post(path, body)
    expect refused.status() == 507 and refused.text_at("error") == "full"
    expect stored_rows() == before

    Memory.set(full - 20_000)
    accepted = retrying.post(path, body)
    expect accepted.status() < 300

    Memory.set(full)
    expect retrying.post(path, body).body == accepted.body
  })
}

test "a full server's 507 comes after a 400 or a 404, and before a limit's 409" {
  with_server(() => {
    (bo, eve) = (sign_up("bo"), sign_up("eve"))
    pine = found_utility(bo, "Pine PUD")
    lake = add_site(bo, pine, longest_pine_lake())
    for i in 1..100 { _ = add_reservoir(bo, pine, "Pond {i}") }
    valid_copy = copy_body("Copy", :single(1))
    expect bo.post("{lake}/copies", valid_copy).status() == 409

    Memory.set(full)
    for refused in [
      bo.post("{lake}/copies", valid_copy),
      bo.post("{pine}/reservoirs", reservoir_body("Lake", longest_pine_lake())),
    ] {
      expect refused.status() == 507 and refused.text_at("error") == "full"
    }

    too_low = bo.post("{lake}/backtests", flat_curve("Too low", 99))
    expect too_low.status() == 400 and too_low.text_at("field") == "targets"
    short_table = table_of([(101, 1), (1_000, 2)])
    too_short = bo.post("{lake}/copies", copy_body("Copy", :by_storage(short_table)))
    expect too_short.status() == 400 and too_short.text_at("field") == "energy_table"

    expect eve.post("{lake}/backtests", flat_curve("Half full", 500)).status() == 404
    expect eve.post("{lake}/copies", valid_copy).status() == 404
  })
}

test "uploads that arrive together don't each get the same room" {
  with_server(() => {
    ann = sign_up("ann")
    pine = found_utility(ann, "Pine PUD")
    Memory.set(full - 40_000)  // Each takes 11,579 bytes.
    set_disk_fault(:slow(1s))
    statuses =
      tasks.map_index(10, i => ann.post("{pine}/reservoirs", sample_reservoir("{i}")).status())
    expect statuses.sorted() == [201, 201, 201, 507, 507, 507, 507, 507, 507, 507]
  })
}

test "a queued curve keeps room for its result, by the length of its record"
    with Simulator = SlowSimulator {} {
  // A result takes 110 bytes for one year, and 200 for ten.
  (day_count, fitting) = each((365, 9), (3_653, 5))
  with_server(() => {
    ann = sign_up("ann")
    site = pine_lake(List<AcreFeet>.filled(day_count, 60))
    lake = add_site(ann, found_utility(ann, "Pine PUD"), site)
    Memory.set(full - curve_bytes - 1_000)
    backtests = List.filled_by(fitting, i => submit_flat(ann, lake, "{i}", 500))
    expect ann.post("{lake}/backtests", flat_curve("one more", 500)).status() == 507

    // From now on, the result would be part of what's in use.
    _ = await_result(ann, backtests[0])
    _ = submit_flat(ann, lake, "one more", 500)
  })
}

test "a server that's full of lakes still takes accounts, utilities and people" {
  with_server(() => {
    Memory.set(overfull)
    ann = sign_up("ann")
    _ = add_person(ann, found_utility(ann, "Pine PUD"), "bo", "planner")
  })
}

test "however full the server is, people sign in, download, change roles and delete" {
  with_server(() => {
    ann = sign_up("ann")
    pine = found_utility(ann, "Pine PUD")
    lake = add_reservoir(ann, pine, "Pine Lake")
    bo = add_person(ann, pine, "bo", "admin")
    backtest = submit_flat(ann, lake, "Half full", 500)
    Memory.set(limit)

    _ = await_result(log_in("ann"), backtest)
    expect ann.get("{backtest}/trace.csv").status() == 200
    expect bo.post("/password", password_change("bo password", "a long password")).status() == 200
    expect ann.put("{pine}/people/bo", `{"role":"planner"}`).status() == 200
    for at, path in [backtest, lake, "{pine}/people/bo"] {
      expect ann.with_header("idempotency-key", "{at}").delete(path).status() == 204
    }
  })
}

// Every table but that of the sign-ins, of which an account has at most 20.
fn count_rows() -> Int {
  stored_rows().count(row => not row.table.starts_with("kit_member_sessions"))
}

test "past 65%, no route adds a row, even an idempotency key" {
  set_time_limit(2m)
  with_server(() => {
    // The admin isn't ann, since one of the bodies would change her password.
    (cy, _) = (sign_up("cy"), sign_up("bo"))
    ids = set_up_pine(cy, person: each("cy", "bo"))
    Memory.set(overfull + 1)

    (before, bodies) = (count_rows(), every_body())
    for at, (method, route) in served_routes() {
      if method is "GET" | "DELETE" { continue }
      (client, path) = (log_in("cy"), path_of(route, ids))
      for i, body in bodies {
        _ = client.with_header("idempotency-key", "{at}-{i}").call(method, path, body)
        _ = client.call(method, path, body)
      }

      expect (route, count_rows()) == (route, before)
    }
  })
}
