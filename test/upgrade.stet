// Runs the built server on data that earlier releases wrote, and expects what they sent. Each
// folder in old_data/ is named for what its release was the last to lack. In each, ann has
// README.md's Pine Lake and its "Half full" result.
// - before_tables/ has nothing else.
// - before_minimums/ also has a copy with a table.
// - before_short_days/ has a minimum of 7 on its lake.
import codec
import io
import json
import sha256
import tasks
import web
import ./support/bodies { copy_body, table_of }
import ./support/clients { await_results, copy_if_room, log_in, Page }
import ./support/program

const before_tables = embed "old_data/before_tables/"
const before_minimums = embed "old_data/before_minimums/"
const before_short_days = embed "old_data/before_short_days/"

// A stored reservoir with one result. `shown` and `ranked` are how its two replies end.
data OldLake { utility: Text, id: Text, shown: Text, ranked: Text, trace_digest: Text }

// The first two releases never sent a minimum.
const pine_dam = `"dead_pool":100,"flood_pool_top":1000,"turbine_capacity":50,"minimum_release":0,`
const pine_record = `"initial_storage":500,"first_day":"1963-01-01","years":2}`

const by_head_result =
  `"firm_energy_kwh":1248.00,"average_energy_kwh":26187.50,"spill_days":315,"short_days":0}`

// The release without tables sent no average.
fn pine_lake(utility: Str, id: Str, submitted_at: Str) -> OldLake {
  OldLake {
    utility,
    id,
    shown: `"name":"Pine Lake",` + pine_dam + `"kwh_per_acre_foot":2.50,` + pine_record,
    ranked: "\"submitted_at\":\"{submitted_at}\","
      + `"status":"done","firm_energy_kwh":1250.00,"average_energy_kwh":23437.50,"spill_days":315,`
      + `"short_days":0}`,
    trace_digest: "bc8266b7007aab940856e6c18e7e3f3753c656af34b659aa4405f0f5a8d005d0",
  }
}

fn copy_by_head(utility: Str, id: Str, submitted_at: Str) -> OldLake {
  points = `"energy_table":[{"storage":0,"kwh_per_acre_foot":1.00},`
    + `{"storage":400,"kwh_per_acre_foot":2.00},{"storage":1100,"kwh_per_acre_foot":3.00}],`
  OldLake {
    utility,
    id,
    shown: `"name":"Pine Lake by head",` + pine_dam + points + pine_record,
    ranked: "\"submitted_at\":\"{submitted_at}\"," + `"status":"done",` + by_head_result,
    trace_digest: "5afb8f49b522e5d7917b47fd78379a4c44b5b55b058b2df2295c62547bcc8624",
  }
}

fn OldLake.path(self) -> Url { "/utilities/{@utility}/reservoirs/{@id}" }

// The count may be null for a moment after the upgrade.
fn counted_ranking(api: web.Client, lake: OldLake) -> Text {
  for _ in 0..100 {
    ranking = api.get("{lake.path()}/ranking")
    if not ranking.text().contains(`"short_days":null`) { return ranking.text() }
    _ = tasks.sleep(100ms)
  }

  panic("the result didn't get its short days")
}

fn check_unchanged(api: web.Client, lake: OldLake) {
  if api.get(lake.path()).text() != "\{\"id\":\"{lake.id}\",{lake.shown}" {
    panic("the reservoir has changed")
  }

  ranking = counted_ranking(api, lake)
  if not ranking.contains(`"name":"Half full","submitted_by":"ann",` + lake.ranked) {
    panic("the result has changed")
  }

  backtest = json.decode<Page>(ranking).items[0].id
  trace = api.get("{lake.path()}/backtests/{backtest}/trace.csv")
  if codec.hex(sha256.sha256(trace.text())) != lake.trace_digest { panic("the trace has changed") }
}

fn check_copy(api: web.Client, lake: OldLake, wanted: Str) {
  body = copy_body("By head", table_of([(0, 1), (400, 2), (1_100, 3)]))
  copied = copy_if_room(api, "/utilities/{lake.utility}", lake.path(), body)
    else panic("the copy was refused")
  await_results(api, copied, 1, limit: 1m)
  if not api.get("{copied}/ranking").text().contains(wanted) { panic("the copy's result is wrong") }
}

// Serves these files, which hold these lakes. `copied` is how a new copy's result ends.
fn check_upgrade(files: [(Str, [u8])], lakes: [OldLake], copied: Str = by_head_result) {
  io.make_folders("data")
  for (name, contents) in files { io.save("data/{name}", contents) }

  var server = program.start()
  api = log_in("ann", "ann password")
  for lake in lakes {
    check_unchanged(api, lake)
    check_copy(api, lake, copied)
  }

  server = program.restart(server)
  for lake in lakes { check_unchanged(api, lake) }
  program.discard(server)
}

fn check_before_tables() {
  utility = "06647ae92f64e8bc64f4c61a72feaf2d"
  check_upgrade(before_tables, [
    pine_lake(utility, "06647ae92f6cb8ea082cf38c96d648c1", "2027-01-07T13:35:21.252Z"),
  ])
}

fn check_before_minimums() {
  utility = "06647be5136728e7b64b2065f81c9aef"
  check_upgrade(before_minimums, [
    pine_lake(utility, "06647be5136ef817c2b8d5393fbecddb", "2027-01-07T14:45:47.279Z"),
    copy_by_head(utility, "06647be522cc90ce4d1803e7adf04447", "2027-01-07T14:45:48.282Z"),
  ])
}

fn check_before_short_days() {
  lake = OldLake {
    utility: "06647e2fba6ab885deba774ca1c2405f",
    id: "06647e2fba6ea01689ed16f0e0eecf55",
    shown: `"name":"Pine Lake",`
      + pine_dam.replace(`"minimum_release":0`, `"minimum_release":7`)
      + `"kwh_per_acre_foot":2.50,`
      + pine_record,
    ranked: `"submitted_at":"2027-01-07T17:29:49.670Z","status":"done","firm_energy_kwh":2250.00,`
      + `"average_energy_kwh":23937.50,"spill_days":315,"short_days":299}`,
    trace_digest: "c3b7b61d95b7370bfb8b5d579bee1c6aa1953015c44f5c42ad4574fcef9a3492",
  }

  check_upgrade(before_short_days, [lake], copied: `"spill_days":315,"short_days":299}`)
}

fn main() {
  check_before_tables()
  check_before_minimums()
  check_before_short_days()
}
