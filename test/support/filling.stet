// Steps for the scripts that fill the built server's memory.
import exec
import io
import json { Json }
import settings
import tasks
import time { Date }
import web

type Kwh = Decimal(2)

data Joined is Json { token: Text }
data Saved is Json { id: Text }
data Listed is Json { status: Text }
data Page is Json { items: List<Listed>, next: Text? }

// Starts the server with this STET_MEMORY, and waits until it says that it's ready.
pub fn start(memory: Setting) -> exec.Child {
  program = settings.program("PROGRAM") else panic("PROGRAM isn't set")
  options = exec.Start {
    output: :pipe,
    settings: [exec.EnvVar { name: "STET_MEMORY", value: memory }],
    overrides: exec.any_environment(),
  }

  :started(server) = exec.start(program, options) else panic("the server didn't start")
  if Exec.stream(server, :output)?.next() is none { panic("the server didn't start") }
  server
}

pub fn restart(take server: exec.Child, memory: Setting) -> exec.Child {
  _ = exec.stop(server, :kill, 0s)
  start(memory)
}

// Stops the server, and removes its data.
pub fn discard(take server: exec.Child) {
  _ = exec.stop(server, :kill, 0s)
  io.remove_tree("data")
}

pub fn stranger() -> web.Client {
  web.Client { site: web.site(settings.url("URL") else panic("URL isn't set")) }
}

// `path` is /join or /login.
pub fn enter(path: Url, name: Str) -> web.Client {
  var api = stranger()
  login = json.object().put("name", name).put("password", "a long password").finish()
  url = settings.url("URL") else panic("URL isn't set")
  api.auth = web.bearer_from_secret(api.post_json<Joined>(path, login).token, url)
  api
}

// Returns the new utility's path.
pub fn found_utility(api: web.Client) -> Url {
  store(api, "/utilities", `{"name":"Pine PUD"}`) else panic("a utility was refused")
}

// Returns the id of what was stored, or none if the server has no room for it.
pub fn try_post(api: web.Client, path: Url, body: Text) -> Text? {
  match api.send(path, web.Request { method: "POST", body: :json(body) }) {
    :response(reply) if reply.status is 201 | 202 => json.decode<Saved>(reply.text()).id
    :response(reply) if reply.status is 503 | 507 => none
    other => panic("a request got {other}")
  }
}

// The same, but it returns the path of what was stored.
pub fn store(api: web.Client, path: Url, body: Text) -> Url? {
  id = try try_post(api, path, body)
  stored: Url = "{path}/{id}"
  stored
}

// How many days a record from 1 January 1801 has.
pub fn days_in(years: Int) -> Int {
  first_day = Date { year: 1801, month: 1, day: 1 }
  time.days_between(first_day, Date { ..first_day, year: 1801 + years })
}

// README.md's Pine Lake, with a longer record.
pub fn pine_lake(years: Int, inflow_on: fn(Int) -> Int) -> Text {
  json.object()
    .put("name", "Pine Lake")
    .put("dead_pool", 100)
    .put("flood_pool_top", 1_000)
    .put("turbine_capacity", 50)
    .put("kwh_per_acre_foot", Kwh.units(250))
    .put("initial_storage", 500)
    .put("first_day", "1801-01-01")
    .put("inflows", List.filled_by(days_in(years), inflow_on))
    .finish()
}

pub fn flat_curve(target: Int, name: Str = "Flat") -> Text {
  json.object().put("name", name).put("targets", List.filled(365, target)).finish()
}

// Stores 60-year lakes until one is refused, and returns the others.
pub fn upload_until_refused(api: web.Client) -> List<Url> {
  var lakes = List<Url>()
  body = pine_lake(60, _ => 60)
  loop {
    utility = found_utility(api)
    for _ in 0..100 {
      lakes.push(store(api, "{utility}/reservoirs", body) else return lakes)
    }
  }
}

fn count_done(api: web.Client, lake: Url) -> Int {
  var done = 0, from = ""
  loop {
    page = api.get_json<Page>("{lake}/backtests?limit=200&from={from}")
    done += page.items.count(item => item.status == "done")
    from = page.next else return done
  }
}

// Panics if 30 s pass in which the lake gets no nearer to having this many results.
pub fn await_results(api: web.Client, lake: Url, wanted: Int) {
  var done = 0, deadline = Clock.monotonic() + 30s
  loop {
    now_done = count_done(api, lake)
    if now_done == wanted { return }
    if now_done > done { (done, deadline) = (now_done, Clock.monotonic() + 30s) }
    if Clock.monotonic() > deadline { panic("{wanted - done} of a lake's curves stayed queued") }
    _ = tasks.sleep(200ms)
  }
}

// The person has to be able to log in, and download the whole trace of a 200-year record.
pub fn check_can_download(name: Str, backtest: Url) {
  trace = enter("/login", name).get("{backtest}/trace.csv")
  if trace.text().lines().size != 1 + 73_049 { panic("the trace lacks some days") }
}
