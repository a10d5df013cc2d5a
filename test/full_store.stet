// Runs the built server with little memory, fills it, and starts it again under the same limit.
// Whatever it accepted has to fit when it's read back.
import exec
import json { Json }
import settings
import time { Date }
import web

data Joined is Json { token: Text }
data Saved is Json { id: Text }

// Starts the server, and waits until it says that it's ready.
fn start() -> exec.Child {
  program = settings.program("PROGRAM") else panic("PROGRAM isn't set")
  options = exec.Start {
    output: :pipe,
    settings: [exec.EnvVar { name: "STET_MEMORY", value: "256M" }],
    overrides: exec.any_environment(),
  }

  :started(server) = exec.start(program, options) else panic("the server didn't start")
  if Exec.stream(server, :output)?.next() is none { panic("the server didn't start") }
  server
}

fn reservoir_body(years: Int) -> Text {
  first_day = Date { year: 1801, month: 1, day: 1 }
  end = first_day.plus_months(12 * years) else panic("a record ends on a date")
  json.object()
    .put("name", "Lake")
    .put("dead_pool", 100)
    .put("flood_pool_top", 1_000)
    .put("turbine_capacity", 50)
    .put("kwh_per_acre_foot", 1)
    .put("initial_storage", 500)
    .put("first_day", first_day)
    .put("inflows", List.filled(time.days_between(first_day, end), 60))
    .finish()
}

fn main() {
  url = settings.url("URL") else panic("URL isn't set")
  var api = web.Client { site: web.site(url) }, server = start()
  token = api.post_json<Joined>("/join", `{"name":"ann","password":"a long password"}`).token
  api.auth = web.bearer_from_secret(copy token, url)

  // These take about 150 MB.
  var saved = List<Url>()
  body = reservoir_body(180)
  for _ in 0..3 {
    utility = api.post_json<Saved>("/utilities", `{"name":"Pine PUD"}`).id
    for _ in 0..80 {
      id = api.post_json<Saved>("/utilities/{utility}/reservoirs", body).id
      saved.push("/utilities/{utility}/reservoirs/{id}")
    }
  }

  _ = exec.stop(server, :kill, 0s)
  server = start()
  for path in saved { _ = api.get(path) }
  _ = exec.stop(server, :kill, 0s)
}
