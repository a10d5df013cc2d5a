// What a planner does with the built server: signing in, storing things and waiting for results.
import json { Json }
import settings
import tasks
import web

data Joined is Json { token: Text }
data Saved is Json { id: Text }
pub data Listed is Json { id: Text, status: Text = "" }
pub data Page is Json { items: List<Listed>, next: Text? }

const usual_password = "a long password"

pub fn sign_up(name: Str) -> web.Client { enter("/join", name, usual_password) }

pub fn log_in(name: Str, password: Str = usual_password) -> web.Client {
  enter("/login", name, password)
}

fn enter(path: Url, name: Str, password: Str) -> web.Client {
  url = settings.url("URL") else panic("URL isn't set")
  var api = web.Client { site: web.site(url) }
  login = json.object().put("name", name).put("password", password).finish()
  api.auth = web.bearer_from_secret(api.post_json<Joined>(path, login).token, url)
  api
}

// Returns the new utility's path.
pub fn found_utility(api: web.Client) -> Url { store(api, "/utilities", `{"name":"Pine PUD"}`) }

pub fn add_planner(admin: web.Client, utility: Url, name: Str) {
  new_role = web.Request { method: "PUT", body: :json(`{"role":"planner"}`) }
  _ = admin.request("{utility}/people/{name}", new_role)
}

pub fn post(api: web.Client, path: Url, body: Text) -> web.SendResult {
  api.send(path, web.Request { method: "POST", body: :json(body) })
}

// Returns the path of what was stored, and fails if it's refused.
pub fn store(api: web.Client, collection: Url, body: Text) -> Url {
  "{collection}/{api.post_json<Saved>(collection, body).id}"
}

// Returns the path of what was stored, or none if the server has no room for it.
pub fn store_if_room(api: web.Client, collection: Url, body: Text) -> Url? {
  stored: Url = "{collection}/{try id_if_room(post(api, collection, body))}"
  stored
}

// Returns the copy's path, or none if the server has no room for it.
pub fn copy_if_room(api: web.Client, utility: Url, lake: Url, body: Text) -> Url? {
  copied: Url = "{utility}/reservoirs/{try id_if_room(post(api, "{lake}/copies", body))}"
  copied
}

fn id_if_room(sent: web.SendResult) -> Text? {
  match sent {
    :response(reply) if reply.status is 201 | 202 => json.decode<Saved>(reply.text()).id
    :response(reply) if reply.status is 503 | 507 => none
    other => panic("a request got {other}")
  }
}

pub fn delete(api: web.Client, path: Url) {
  _ = api.request(path, web.Request { method: "DELETE" })
}

pub fn count_done(api: web.Client, lake: Url) -> Int {
  var done = 0, from = ""
  loop {
    page = api.get_json<Page>("{lake}/backtests?limit=200&from={from}")
    done += page.items.count(item => item.status == "done")
    from = page.next else return done
  }
}

// Panics if the lake doesn't have this many results within `limit`, or gets no new one for 30 s.
pub fn await_results(api: web.Client, lake: Url, wanted: Int, limit: Duration = forever) {
  began = Clock.monotonic()
  var done = 0, last_progress = began
  loop {
    (now_done, now) = (count_done(api, lake), Clock.monotonic())
    if now_done == wanted { return }
    if now_done > done { (done, last_progress) = (now_done, now) }
    if now - last_progress > 30s or now - began > limit {
      panic("{wanted - done} of a lake's curves stayed queued")
    }

    _ = tasks.sleep(200ms)
  }
}
