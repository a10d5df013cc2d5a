// Runs the built server on old_data/, which the last release without energy tables wrote. In it,
// ann has README.md's Pine Lake and its "Half full" result. What's expected is what that release
// sent.
import codec
import exec
import io
import json { Json }
import settings
import sha256
import tasks
import web

data Joined is Json { token: Text }
data Saved is Json { id: Text }

const old_files = embed "old_data/"
const utility = "06647ae92f64e8bc64f4c61a72feaf2d"
const reservoir = "06647ae92f6cb8ea082cf38c96d648c1"
const backtest = "06647ae92f70a076bcfec4654c8aeec3"

// Starts the server, and waits until it says that it's ready.
fn start() -> exec.Child {
  program = settings.program("PROGRAM") else panic("PROGRAM isn't set")
  options = exec.Start { output: :pipe, overrides: exec.any_environment() }
  :started(server) = exec.start(program, options) else panic("the server didn't start")
  if Exec.stream(server, :output)?.next() is none { panic("the server didn't start") }
  server
}

fn check_unchanged(api: web.Client, lake: Url) {
  shown = `{"id":"06647ae92f6cb8ea082cf38c96d648c1","name":"Pine Lake","dead_pool":100,`
    + `"flood_pool_top":1000,"turbine_capacity":50,"kwh_per_acre_foot":2.50,`
    + `"initial_storage":500,"first_day":"1963-01-01","years":2}`
  if api.get(lake).text() != shown { panic("the reservoir has changed") }

  // Only the average is new.
  summary = `"name":"Half full","submitted_by":"ann","submitted_at":"2027-01-07T13:35:21.252Z",`
    + `"status":"done","firm_energy_kwh":1250.00,"average_energy_kwh":23437.50,"spill_days":315}`
  if not api.get("{lake}/ranking").text().contains(summary) { panic("the result has changed") }

  trace = api.get("{lake}/backtests/{backtest}/trace.csv")
  digest = "bc8266b7007aab940856e6c18e7e3f3753c656af34b659aa4405f0f5a8d005d0"
  if codec.hex(sha256.sha256(trace.text())) != digest { panic("the trace has changed") }
}

fn check_copy(api: web.Client, lake: Url) {
  body: Text = `{"name":"By head","energy_table":[{"storage":0,"kwh_per_acre_foot":1},`
    + `{"storage":400,"kwh_per_acre_foot":2},{"storage":1100,"kwh_per_acre_foot":3}]}`
  id = api.post_json<Saved>("{lake}/copies", body).id
  wanted = `"firm_energy_kwh":1248.00,"average_energy_kwh":26187.50,"spill_days":315}`
  for _ in 0..600 {
    if api.get("/utilities/{utility}/reservoirs/{id}/ranking").text().contains(wanted) { return }
    _ = tasks.sleep(100ms)
  }

  panic("the copy didn't get its result")
}

fn main() {
  io.make_folders("data")
  for (name, contents) in old_files { io.save("data/{name}", contents) }

  url = settings.url("URL") else panic("URL isn't set")
  var api = web.Client { site: web.site(url) }, server = start()
  token = api.post_json<Joined>("/login", `{"name":"ann","password":"ann password"}`).token
  api.auth = web.bearer_from_secret(copy token, url)

  lake: Url = "/utilities/{utility}/reservoirs/{reservoir}"
  check_unchanged(api, lake)
  check_copy(api, lake)

  _ = exec.stop(server, :kill, 0s)
  server = start()
  check_unchanged(api, lake)
  _ = exec.stop(server, :kill, 0s)
}
