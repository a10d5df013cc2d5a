// Runs the built server on a copy of nearly as many curves as a utility has room for. It mustn't
// hold up a single run, and has to finish after a kill.
import exec
import json { Json }
import settings
import tasks
import web

data Joined is Json { token: Text }
data Saved is Json { id: Text }
data Listed is Json { id: Text, status: Text = "" }
data Page is Json { items: List<Listed>, next: Text? }

const day_count = 21_915  // from 1961 through 2020
const copy_body = """
  \{"name": "By head", "energy_table": [
    \{"storage": 0, "kwh_per_acre_foot": 1}, \{"storage": 1000, "kwh_per_acre_foot": 3}]}
  """

// Starts the server, and waits until it says that it's ready.
fn start() -> exec.Child {
  program = settings.program("PROGRAM") else panic("PROGRAM isn't set")
  options = exec.Start { output: :pipe, overrides: exec.any_environment() }
  :started(server) = exec.start(program, options) else panic("the server didn't start")
  if Exec.stream(server, :output)?.next() is none { panic("the server didn't start") }
  server
}

fn sign_up(url: Url, name: Str) -> web.Client {
  var api = web.Client { site: web.site(url) }
  login = json.object().put("name", name).put("password", "a long password").finish()
  api.auth = web.bearer_from_secret(api.post_json<Joined>("/join", login).token, url)
  api
}

fn reservoir_body() -> Text {
  json.object()
    .put("name", "Lake")
    .put("dead_pool", 100)
    .put("flood_pool_top", 1_000)
    .put("turbine_capacity", 50)
    .put("kwh_per_acre_foot", 2)
    .put("initial_storage", 500)
    .put("first_day", "1961-01-01")
    .put("inflows", List.filled_by(day_count, day => day % 70))
    .finish()
}

fn submit(api: web.Client, lake: Url, target: Int) -> Url {
  curve = json.object().put("name", "Flat").put("targets", List.filled(366, target)).finish()
  "{lake}/backtests/{api.post_json<Saved>("{lake}/backtests", curve).id}"
}

fn count_done(api: web.Client, lake: Url) -> Int {
  var done = 0, from = ""
  loop {
    page = api.get_json<Page>("{lake}/backtests?limit=200&from={from}")
    done += page.items.count(item => item.status == "done")
    from = page.next else return done
  }
}

fn await_results(api: web.Client, lake: Url, wanted: Int) {
  for _ in 0..600 {
    newest = api.get_json<Page>("{lake}/backtests?limit=1").items[0]
    if newest.status == "done" and count_done(api, lake) == wanted { return }
    _ = tasks.sleep(500ms)
  }

  panic("the sweep didn't finish")
}

fn main() {
  url = settings.url("URL") else panic("URL isn't set")
  var server = start()
  (ann, bo) = (sign_up(url, "ann"), sign_up(url, "bo"))
  utility: Url = "/utilities/{ann.post_json<Saved>("/utilities", `{"name":"Pine PUD"}`).id}"
  _ = ann.request("{utility}/people/bo", web.Request {
    method: "PUT",
    body: :json(`{"role":"planner"}`),
  })

  lake: Url =
    "{utility}/reservoirs/{ann.post_json<Saved>("{utility}/reservoirs", reservoir_body()).id}"
  backtests = tasks.map_index(5_001, max_tasks: 20, number => {
    submit(if number % 2 == 0 { ann } else { bo }, lake, 100 + number % 900)
  })

  await_results(ann, lake, 5_001)

  refused = bo.send("{lake}/copies", web.Request { method: "POST", body: :json(copy_body) })
  if refused.status() != some(409) { panic("a copy past the limit didn't get 409") }
  if ann.get_json<Page>("{utility}/reservoirs").items.size != 1 { panic("a refused copy was kept") }

  for backtest in backtests[..2] { _ = ann.request(backtest, web.Request { method: "DELETE" }) }
  copied: Url = "{utility}/reservoirs/{bo.post_json<Saved>("{lake}/copies", copy_body).id}"
  single = submit(ann, lake, 500)
  for _ in 0..6_000 {
    if ann.get_json<Listed>(single).status == "done" { break }
    _ = tasks.sleep(10ms)
  }

  if ann.get_json<Listed>(single).status != "done" or count_done(bo, copied) >= 2_500 {
    panic("the copy held up a single run")
  }

  _ = exec.stop(server, :kill, 0s)
  server = start()
  await_results(bo, copied, 4_999)
  _ = exec.stop(server, :kill, 0s)
}
