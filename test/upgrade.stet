// Runs the built server on data that earlier releases wrote, and expects what they sent. In each
// folder, ann has README.md's Pine Lake and its "Half full" result.
// - old_data/ is from the last release without energy tables.
// - old_table_data/ is from the last without a minimum release, and also has a copy with a table.
// - old_minimum_data/ is from the last without `short_days`, and its lake has a minimum of 7.
import codec
import exec
import io
import json { Json }
import settings
import sha256
import tasks
import web

data Joined is Json { token: Text }
data Saved is Json { id: Text }
data Ranking is Json { items: List<Saved> }

const old_files = embed "old_data/"
const old_table_files = embed "old_table_data/"
const old_minimum_files = embed "old_minimum_data/"

// A stored reservoir with one result. `shown` and `ranked` are how its two replies end.
data Lake { utility: Text, id: Text, shown: Text, ranked: Text, trace_digest: Text }

// The first two releases never sent a minimum.
const pine_dam = `"dead_pool":100,"flood_pool_top":1000,"turbine_capacity":50,"minimum_release":0,`
const pine_record = `"initial_storage":500,"first_day":"1963-01-01","years":2}`

const by_head_result =
  `"firm_energy_kwh":1248.00,"average_energy_kwh":26187.50,"spill_days":315,"short_days":0}`

// The release without tables sent no average.
fn pine_lake(utility: Str, id: Str, submitted_at: Str) -> Lake {
  Lake {
    utility,
    id,
    shown: `"name":"Pine Lake",` + pine_dam + `"kwh_per_acre_foot":2.50,` + pine_record,
    ranked: "\"submitted_at\":\"{submitted_at}\","
      + `"status":"done","firm_energy_kwh":1250.00,"average_energy_kwh":23437.50,"spill_days":315,`
      + `"short_days":0}`,
    trace_digest: "bc8266b7007aab940856e6c18e7e3f3753c656af34b659aa4405f0f5a8d005d0",
  }
}

fn copy_by_head(utility: Str, id: Str, submitted_at: Str) -> Lake {
  points = `"energy_table":[{"storage":0,"kwh_per_acre_foot":1.00},`
    + `{"storage":400,"kwh_per_acre_foot":2.00},{"storage":1100,"kwh_per_acre_foot":3.00}],`
  Lake {
    utility,
    id,
    shown: `"name":"Pine Lake by head",` + pine_dam + points + pine_record,
    ranked: "\"submitted_at\":\"{submitted_at}\"," + `"status":"done",` + by_head_result,
    trace_digest: "5afb8f49b522e5d7917b47fd78379a4c44b5b55b058b2df2295c62547bcc8624",
  }
}

fn Lake.path(self) -> Url { "/utilities/{@utility}/reservoirs/{@id}" }

// Starts the server, and waits until it says that it's ready.
fn start() -> exec.Child {
  program = settings.program("PROGRAM") else panic("PROGRAM isn't set")
  options = exec.Start { output: :pipe, overrides: exec.any_environment() }
  :started(server) = exec.start(program, options) else panic("the server didn't start")
  if Exec.stream(server, :output)?.next() is none { panic("the server didn't start") }
  server
}

// The count may be null for a moment after the upgrade.
fn counted_ranking(api: web.Client, lake: Lake) -> Text {
  for _ in 0..100 {
    ranking = api.get("{lake.path()}/ranking")
    if not ranking.text().contains(`"short_days":null`) { return ranking.text() }
    _ = tasks.sleep(100ms)
  }

  panic("the result didn't get its short days")
}

fn check_unchanged(api: web.Client, lake: Lake) {
  if api.get(lake.path()).text() != "\{\"id\":\"{lake.id}\",{lake.shown}" {
    panic("the reservoir has changed")
  }

  ranking = counted_ranking(api, lake)
  if not ranking.contains(`"name":"Half full","submitted_by":"ann",` + lake.ranked) {
    panic("the result has changed")
  }

  backtest = json.decode<Ranking>(ranking).items[0].id
  trace = api.get("{lake.path()}/backtests/{backtest}/trace.csv")
  if codec.hex(sha256.sha256(trace.text())) != lake.trace_digest { panic("the trace has changed") }
}

fn check_copy(api: web.Client, lake: Lake, wanted: Str) {
  body: Text = `{"name":"By head","energy_table":[{"storage":0,"kwh_per_acre_foot":1},`
    + `{"storage":400,"kwh_per_acre_foot":2},{"storage":1100,"kwh_per_acre_foot":3}]}`
  id = api.post_json<Saved>("{lake.path()}/copies", body).id
  ranking: Url = "/utilities/{lake.utility}/reservoirs/{id}/ranking"
  for _ in 0..600 {
    if api.get(ranking).text().contains(wanted) { return }
    _ = tasks.sleep(100ms)
  }

  panic("the copy didn't get its result")
}

// Serves what's in data/, and then removes it. `copied` is how a new copy's result ends.
fn check_upgrade(lakes: [Lake], copied: Str = by_head_result) {
  url = settings.url("URL") else panic("URL isn't set")
  var api = web.Client { site: web.site(url) }, server = start()
  token = api.post_json<Joined>("/login", `{"name":"ann","password":"ann password"}`).token
  api.auth = web.bearer_from_secret(copy token, url)

  for lake in lakes {
    check_unchanged(api, lake)
    check_copy(api, lake, copied)
  }

  _ = exec.stop(server, :kill, 0s)
  server = start()
  for lake in lakes { check_unchanged(api, lake) }
  _ = exec.stop(server, :kill, 0s)
  io.remove_tree("data")
}

fn check_before_tables() {
  io.make_folders("data")
  for (name, contents) in old_files { io.save("data/{name}", contents) }

  utility = "06647ae92f64e8bc64f4c61a72feaf2d"
  check_upgrade([
    pine_lake(utility, "06647ae92f6cb8ea082cf38c96d648c1", "2027-01-07T13:35:21.252Z"),
  ])
}

fn check_before_minimums() {
  io.make_folders("data")
  for (name, contents) in old_table_files { io.save("data/{name}", contents) }

  utility = "06647be5136728e7b64b2065f81c9aef"
  check_upgrade([
    pine_lake(utility, "06647be5136ef817c2b8d5393fbecddb", "2027-01-07T14:45:47.279Z"),
    copy_by_head(utility, "06647be522cc90ce4d1803e7adf04447", "2027-01-07T14:45:48.282Z"),
  ])
}

fn check_before_short_days() {
  io.make_folders("data")
  for (name, contents) in old_minimum_files { io.save("data/{name}", contents) }

  lake = Lake {
    utility: "06647e2fba6ab885deba774ca1c2405f",
    id: "06647e2fba6ea01689ed16f0e0eecf55",
    shown: `"name":"Pine Lake",`
      + pine_dam.replace(`"minimum_release":0`, `"minimum_release":7`)
      + `"kwh_per_acre_foot":2.50,`
      + pine_record,
    ranked: `"submitted_at":"2027-01-07T17:29:49.670Z","status":"done","firm_energy_kwh":2250.00,`
      + `"average_energy_kwh":23937.50,"spill_days":315,"short_days":299}`,
    trace_digest: "c3b7b61d95b7370bfb8b5d579bee1c6aa1953015c44f5c42ad4574fcef9a3492",
  }

  check_upgrade([lake], copied: `"spill_days":315,"short_days":299}`)
}

fn main() {
  check_before_tables()
  check_before_minimums()
  check_before_short_days()
}
