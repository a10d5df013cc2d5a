// Runs the built server with little memory, fills it until it refuses more, and starts it again
// under the same limit. Whatever it accepted has to fit when it's read back.
import error
import exec
import io
import json { Json }
import settings
import tasks
import time { Date }
import web

data Joined is Json { token: Text }
data Saved is Json { id: Text }

// Starts the server, and waits until it says that it's ready.
fn start() -> exec.Child {
  program = settings.program("PROGRAM") else panic("PROGRAM isn't set")
  options = exec.Start {
    output: :pipe,
    settings: [exec.EnvVar { name: "STET_MEMORY", value: "64M" }],
    overrides: exec.any_environment(),
  }

  :started(server) = exec.start(program, options) else panic("the server didn't start")
  if Exec.stream(server, :output)?.next() is none { panic("the server didn't start") }
  server
}

fn reservoir_body(years: Int) -> Text {
  first_day = Date { year: 1801, month: 1, day: 1 }
  end = first_day.plus_months(12 * years) else panic("a record ends on a date")
  json.object()
    .put("name", "Lake")
    .put("dead_pool", 100)
    .put("flood_pool_top", 1_000)
    .put("turbine_capacity", 50)
    .put("kwh_per_acre_foot", 1)
    .put("initial_storage", 500)
    .put("first_day", first_day)
    .put("inflows", List.filled(time.days_between(first_day, end), 60))
    .finish()
}

// What each utility stores.
data Filling { years: Int, reservoirs: Int, curves_each: Int = 0 }

// A list that grows by doubling has the most spare room just past a power of two, as 12, 45 and 180
// years' days are.
const fillings: List<Filling> = [
  Filling { years: 12, reservoirs: 100 },
  Filling { years: 45, reservoirs: 20 },
  Filling { years: 60, reservoirs: 20 },
  Filling { years: 180, reservoirs: 5 },
  Filling { years: 200, reservoirs: 5 },
  Filling { years: 130, reservoirs: 1, curves_each: 1_000 },
]

// Something that the server accepted, and a client who may read it.
data Kept { api: web.Client, path: Url }

fn fill_utility(url: Url, planner: Str, filling: Filling, edit kept: List<Kept>) {
  var api = web.Client { site: web.site(url) }
  login = json.object().put("name", planner).put("password", "a long password").finish()
  api.auth = web.bearer_from_secret(api.post_json<Joined>("/join", login).token, url)
  utility = api.post_json<Saved>("/utilities", `{"name":"Pine PUD"}`).id

  lake = reservoir_body(filling.years)
  curve = json.object().put("name", "Flat").put("targets", List.filled(366, 500)).finish()
  for _ in 0..filling.reservoirs {
    id = api.post_json<Saved>("/utilities/{utility}/reservoirs", lake).id
    path: Url = "/utilities/{utility}/reservoirs/{id}"
    kept.push(Kept { api: copy api, path: copy path })
    tasks.each_index(filling.curves_each, max_tasks: 32, _ => {
      _ = api.post_json<Saved>("{path}/backtests", curve)
    })
  }
}

fn fill_until_refused(url: Url, filling: Filling) -> List<Kept> {
  var kept = List<Kept>()
  for number in 0..100 {
    fill_utility(url, "planner{number}", filling, edit kept) catch error.Error(e) {
      if number < 3 { panic("the server refused more before it was full: {e}") }
      return kept
    }
  }

  panic("the server never filled up")
}

fn main() {
  url = settings.url("URL") else panic("URL isn't set")
  for filling in fillings {
    Log.line("filling the store with {filling}")
    var server = start()
    kept = fill_until_refused(url, filling)
    _ = exec.stop(server, :kill, 0s)

    server = start()
    for Kept { api, path } in kept { _ = api.get(path) }
    _ = exec.stop(server, :kill, 0s)
    io.remove_tree("data")
  }
}
