// Runs the built server on the longest record, with the largest numbers. A sweep is cut off by a
// kill, and has to finish afterward. Then the winner's trace is checked against the spec, row by
// row. Last come a table, with the most energy that a record can give, and the largest minimum.
import csv
import exec
import json { Json }
import random
import settings
import tasks
import time { Date }
import unix
import web

type Kwh = Decimal(2)

data Joined is Json { token: Text }
data Saved is Json { id: Text }
data Ranked is Json { id: Text, firm_energy_kwh: Kwh, average_energy_kwh: Kwh, spill_days: Int }
data Point is Json { storage: Int, kwh_per_acre_foot: Kwh }
data Ranking is Json { items: List<Ranked> }

data Row is csv.Csv {
  date: Date,
  starting_storage: Int,
  inflow: Int,
  release: Int,
  spill: Int,
  ending_storage: Int,
  energy_kwh: Kwh,
}

const day_count = 73_049  // from 1801 through 2000
const dead_pool = 100_000_000
const top = 1_000_000_000
const capacity = 600_000_000
const sweep_size = 200

// Starts the server, and waits until it says that it's ready.
fn start() -> exec.Child {
  program = settings.program("PROGRAM") else panic("PROGRAM isn't set")
  options = exec.Start { output: :pipe, overrides: exec.any_environment() }
  :started(server) = exec.start(program, options) else panic("the server didn't start")
  if Exec.stream(server, :output)?.next() is none { panic("the server didn't start") }
  server
}

fn reservoir_body(inflows: List<Int>) -> Text {
  json.object()
    .put("name", "Largest")
    .put("dead_pool", dead_pool)
    .put("flood_pool_top", top)
    .put("turbine_capacity", capacity)
    .put("kwh_per_acre_foot", 10_000)
    .put("initial_storage", top)
    .put("first_day", "1801-01-01")
    .put("inflows", inflows)
    .finish()
}

fn curve_body(number: Int) -> Text {
  targets = List.filled_by(366, day => dead_pool + number * 4_000_000 + day * 100_000)
  json.object().put("name", "curve {number}").put("targets", targets).finish()
}

fn await_ranking(api: web.Client, reservoir: Url, size: Int) -> List<Ranked> {
  for _ in 0..600 {
    ranked = api.get_json<Ranking>("{reservoir}/ranking?limit=200").items
    if ranked.size == size { return ranked }
    _ = tasks.sleep(100ms)
  }

  panic("the sweep didn't finish")
}

fn check_trace(rows: [Row], inflows: [Int], reported: Ranked) {
  if rows.map(row => row.inflow) != inflows { panic("the trace isn't of the record") }

  var storage = top, energy = Map<Int, Kwh>()
  for row in rows {
    excess = storage + row.inflow - capacity - top
    is_right = row.starting_storage == storage
      and row.ending_storage == storage + row.inflow - row.release - row.spill
      and row.spill == max(excess, 0)
      and (row.spill == 0 or row.release == capacity)
      and row.ending_storage >= dead_pool
    if not is_right { panic("{row.date} breaks a rule") }
    storage = row.ending_storage
    energy.get_or_insert(row.date.year, 0) += row.energy_kwh
  }

  if energy.values().min() != reported.firm_energy_kwh { panic("the firm energy is wrong") }
  if rows.count(row => row.spill > 0) != reported.spill_days { panic("the spill days are wrong") }
}

// The years of this record add up to more than 64 bits hold.
fn check_largest_table(api: web.Client, utility: Str) {
  points = [
    Point { storage: 0, kwh_per_acre_foot: 0.01 },
    Point { storage: top, kwh_per_acre_foot: 10_000 },
  ]
  body = json.object()
    .put("name", "Largest table")
    .put("dead_pool", 0)
    .put("flood_pool_top", top)
    .put("turbine_capacity", top)
    .put("energy_table", points)
    .put("initial_storage", top - 1)
    .put("first_day", "1801-01-01")
    .put("inflows", List.filled(day_count, top))
  id = api.post_json<Saved>("/utilities/{utility}/reservoirs", body.finish()).id
  reservoir: Url = "/utilities/{utility}/reservoirs/{id}"
  curve = json.object().put("name", "Full").put("targets", List.filled(365, top - 1))
  _ = api.post_json<Saved>("{reservoir}/backtests", curve.finish())

  done = await_ranking(api, reservoir, 1)[0]
  if done.firm_energy_kwh != 3_649_996_350_000_000 { panic("the firm energy is wrong") }
  if done.average_energy_kwh != 3_652_446_347_550_000 { panic("the average energy is wrong") }

  trace = api.get("{reservoir}/backtests/{done.id}/trace.csv")
  rated = trace.text().lines().count(line => line.ends_with(",9999990000000.00,9999.99"))
  if rated != day_count { panic("a day's rate is wrong") }
}

// The pool never nears its curve, so the minimum sets every day's release.
fn check_largest_minimum(api: web.Client, utility: Str) {
  body = json.object()
    .put("name", "Largest minimum")
    .put("dead_pool", 0)
    .put("flood_pool_top", top)
    .put("turbine_capacity", top)
    .put("minimum_release", top)
    .put("kwh_per_acre_foot", 10_000)
    .put("initial_storage", 500_000_000)
    .put("first_day", "1801-01-01")
    .put("inflows", List.filled(day_count, top))
  id = api.post_json<Saved>("/utilities/{utility}/reservoirs", body.finish()).id
  reservoir: Url = "/utilities/{utility}/reservoirs/{id}"
  curve = json.object().put("name", "Full").put("targets", List.filled(365, top))
  _ = api.post_json<Saved>("{reservoir}/backtests", curve.finish())

  done = await_ranking(api, reservoir, 1)[0]
  if done.firm_energy_kwh != 3_650_000_000_000_000 { panic("the firm energy is wrong") }

  trace = api.get("{reservoir}/backtests/{done.id}/trace.csv")
  level = csv.decode<Row>(trace.text(), ',').count(row => row.ending_storage == 500_000_000)
  if level != day_count { panic("a day's storage is wrong") }
}

fn main() {
  url = settings.url("URL") else panic("URL isn't set")
  var api = web.Client { site: web.site(url) }, server = start(), rng = random.new(1)
  token = api.post_json<Joined>("/join", `{"name":"ann","password":"a long password"}`).token
  api.auth = web.bearer_from_secret(copy token, url)

  utility = api.post_json<Saved>("/utilities", `{"name":"Pine PUD"}`).id
  inflows = List.filled_by(day_count, _ => 100_000_000 + rng.below(900_000_001))
  id = api.post_json<Saved>("/utilities/{utility}/reservoirs", reservoir_body(inflows)).id
  reservoir: Url = "/utilities/{utility}/reservoirs/{id}"
  tasks.each_index(sweep_size, max_tasks: 20, number => {
    _ = api.post_json<Saved>("{reservoir}/backtests", curve_body(number))
  })

  _ = exec.stop(server, :kill, 0s)
  server = start()
  ranked = await_ranking(api, reservoir, sweep_size)
  if not ranked.map(it => (-it.firm_energy_kwh.units, it.spill_days)).is_sorted() {
    panic("the ranking is out of order")
  }

  trace = api.get("{reservoir}/backtests/{ranked[0].id}/trace.csv")
  check_trace(csv.decode<Row>(trace.text(), ','), inflows, ranked[0])
  check_largest_table(api, utility)
  check_largest_minimum(api, utility)

  // On Windows, :term is a kill.
  stopped = exec.stop(server, :term, 10s)
  if stopped is not :exited(0) and Process.system() is not :windows {
    panic("the server didn't stop cleanly")
  }
}
