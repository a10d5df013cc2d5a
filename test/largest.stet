// Runs the built server on the longest record, with the largest numbers. A sweep is cut off by a
// kill, and has to finish afterward. Then the winner's trace is checked against the spec, row by
// row. Last come a table, with the most energy that a record can give, and the largest minimum.
import csv
import exec
import json { Json }
import random
import tasks
import time { Date }
import unix
import web
import ./support/bodies {
  by_table, curve_body, flat_curve, Kwh, Lake, max_volume, single_rate, table_of,
}
import ./support/clients { await_results, found_utility, sign_up, store }
import ./support/program

data Ranked is Json { id: Text, firm_energy_kwh: Kwh, average_energy_kwh: Kwh, spill_days: Int }
data Ranking is Json { items: List<Ranked> }

data Row is csv.Csv {
  date: Date,
  starting_storage: Int,
  inflow: Int,
  release: Int,
  spill: Int,
  ending_storage: Int,
  energy_kwh: Kwh,
}

const day_count = 73_049  // from 1801 through 2000
const dead_pool = 100_000_000
const top = max_volume
const capacity = 600_000_000
const sweep_size = 200

fn swept_lake(inflows: List<Int>) -> Lake {
  Lake {
    name: "Largest",
    dead_pool,
    flood_pool_top: top,
    turbine_capacity: capacity,
    rating: single_rate(10_000),
    initial_storage: top,
    inflows,
  }
}

fn rising_curve(number: Int) -> Text {
  targets = List.filled_by(366, day => dead_pool + number * 4_000_000 + day * 100_000)
  curve_body("curve {number}", targets)
}

fn finished_ranking(api: web.Client, reservoir: Url, size: Int) -> List<Ranked> {
  await_results(api, reservoir, size, limit: 1m)
  ranked = api.get_json<Ranking>("{reservoir}/ranking?limit=200").items
  if ranked.size != size { panic("the ranking lacks some results") }
  ranked
}

fn check_trace(rows: [Row], inflows: [Int], reported: Ranked) {
  if rows.map(row => row.inflow) != inflows { panic("the trace isn't of the record") }

  var storage = top, energy = Map<Int, Kwh>()
  for row in rows {
    excess = storage + row.inflow - capacity - top
    is_right = row.starting_storage == storage
      and row.ending_storage == storage + row.inflow - row.release - row.spill
      and row.spill == max(excess, 0)
      and (row.spill == 0 or row.release == capacity)
      and row.ending_storage >= dead_pool
    if not is_right { panic("{row.date} breaks a rule") }
    storage = row.ending_storage
    energy.get_or_insert(row.date.year, 0) += row.energy_kwh
  }

  if energy.values().min() != reported.firm_energy_kwh { panic("the firm energy is wrong") }
  if rows.count(row => row.spill > 0) != reported.spill_days { panic("the spill days are wrong") }
}

// The years of this record add up to more than 64 bits hold.
fn check_largest_table(api: web.Client, utility: Url) {
  lake = Lake {
    name: "Largest table",
    dead_pool: 0,
    flood_pool_top: top,
    turbine_capacity: top,
    rating: by_table(table_of([(0, 0.01), (top, 10_000)])),
    initial_storage: top - 1,
    inflows: List.filled(day_count, top),
  }

  reservoir = store(api, "{utility}/reservoirs", lake.body())
  _ = store(api, "{reservoir}/backtests", flat_curve(top - 1, "Full"))

  done = finished_ranking(api, reservoir, 1)[0]
  if done.firm_energy_kwh != 3_649_996_350_000_000 { panic("the firm energy is wrong") }
  if done.average_energy_kwh != 3_652_446_347_550_000 { panic("the average energy is wrong") }

  trace = api.get("{reservoir}/backtests/{done.id}/trace.csv")
  rated = trace.text().lines().count(line => line.ends_with(",9999990000000.00,9999.99"))
  if rated != day_count { panic("a day's rate is wrong") }
}

// The pool never nears its curve, so the minimum sets every day's release.
fn check_largest_minimum(api: web.Client, utility: Url) {
  lake = Lake {
    name: "Largest minimum",
    dead_pool: 0,
    flood_pool_top: top,
    turbine_capacity: top,
    minimum_release: top,
    rating: single_rate(10_000),
    initial_storage: 500_000_000,
    inflows: List.filled(day_count, top),
  }

  reservoir = store(api, "{utility}/reservoirs", lake.body())
  _ = store(api, "{reservoir}/backtests", flat_curve(top, "Full"))

  done = finished_ranking(api, reservoir, 1)[0]
  if done.firm_energy_kwh != 3_650_000_000_000_000 { panic("the firm energy is wrong") }

  trace = api.get("{reservoir}/backtests/{done.id}/trace.csv")
  level = csv.decode<Row>(trace.text(), ',').count(row => row.ending_storage == 500_000_000)
  if level != day_count { panic("a day's storage is wrong") }
}

fn main() {
  var server = program.start(), rng = random.new(1)
  api = sign_up("ann")
  utility = found_utility(api)
  inflows = List.filled_by(day_count, _ => 100_000_000 + rng.below(900_000_001))
  reservoir = store(api, "{utility}/reservoirs", swept_lake(inflows).body())
  tasks.each_index(sweep_size, max_tasks: 20, number => {
    _ = store(api, "{reservoir}/backtests", rising_curve(number))
  })

  server = program.restart(server)
  ranked = finished_ranking(api, reservoir, sweep_size)
  if not ranked.map(it => (-it.firm_energy_kwh.units, it.spill_days)).is_sorted() {
    panic("the ranking is out of order")
  }

  trace = api.get("{reservoir}/backtests/{ranked[0].id}/trace.csv")
  check_trace(csv.decode<Row>(trace.text(), ','), inflows, ranked[0])
  check_largest_table(api, utility)
  check_largest_minimum(api, utility)

  // On Windows, :term is a kill.
  stopped = exec.stop(server, :term, 10s)
  if stopped is not :exited(0) and Process.system() is not :windows {
    panic("the server didn't stop cleanly")
  }
}
