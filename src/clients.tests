// Steps that the scenes share. They run the real server on a simulated network, disk and clock.
import json
import server/scenarios { Reply, TestClient, anonymous, as_user, becomes_true }
import ./energy { Rating }
import ./main
import ./samples { pine_lake, wet_then_dry }
import ./site { Site }

pub fn with_server(scene: fn()) { scenarios.run(main.main, scene) }

pub fn sign_up(name: Str) -> TestClient {
  as_user(name).with_login(anonymous().post("/join", "name={name}&password={name}+password", :form))
}

pub fn log_in(name: Str) -> TestClient {
  as_user(name)
    .with_login(anonymous().post("/login", "name={name}&password={name}+password", :form))
}

// The body for POST /password.
pub fn password_change(from: Str, to: Str) -> Text {
  json.object().put("old_password", from).put("new_password", to).finish()
}

// Returns the new utility's path.
pub fn found_utility(founder: TestClient, name: Str) -> Text {
  reply = founder.post("/utilities", json.object().put("name", name).finish())
  expect reply.status() == 201
  "/utilities/{reply.text_at("id")}"
}

// Signs someone up, and has the admin give them a role.
pub fn add_person(admin: TestClient, utility: Str, name: Str, role: Str) -> TestClient {
  person = sign_up(name)
  expect admin.put("{utility}/people/{name}", json.object().put("role", role).finish()).status()
    == 200
  person
}

// The body for README.md's Pine Lake under this name. As there, it leaves the minimum out.
pub fn sample_reservoir(name: Str) -> Text {
  reservoir_body(name, pine_lake(wet_then_dry())).replace(`"minimum_release":0,`, "")
}

// Returns the new reservoir's path.
pub fn add_reservoir(planner: TestClient, utility: Str, name: Str) -> Text {
  reply = planner.post("{utility}/reservoirs", sample_reservoir(name))
  expect reply.status() == 201
  "{utility}/reservoirs/{reply.text_at("id")}"
}

// The start of a body for a reservoir or a copy.
fn name_and_rating(name: Str, rating: Rating) -> json.Writer {
  named = json.object().put("name", name)
  match rating {
    :single(rate) => named.put("kwh_per_acre_foot", rate)
    :by_storage(points) => named.put("energy_table", points)
  }
}

pub fn reservoir_body(name: Str, site: Site) -> Text {
  name_and_rating(name, site.rating)
    .put("dead_pool", site.dam.dead_pool)
    .put("flood_pool_top", site.dam.flood_pool_top)
    .put("turbine_capacity", site.dam.turbine_capacity)
    .put("minimum_release", site.dam.minimum_release)
    .put("initial_storage", site.initial_storage)
    .put("first_day", site.record.first_day)
    .put("inflows", site.record.inflows)
    .finish()
}

// Stores the site as a reservoir, and returns its path.
pub fn add_site(planner: TestClient, utility: Str, site: Site, name: Str = "Pine Lake") -> Text {
  stored = planner.post("{utility}/reservoirs", reservoir_body(name, site))
  expect stored.text_at("first_day") == "{site.record.first_day}"
  "{utility}/reservoirs/{stored.text_at("id")}"
}

pub fn copy_body(name: Str, rating: Rating) -> Text { name_and_rating(name, rating).finish() }

// Returns the copy's path.
pub fn add_copy(planner: TestClient, original: Str, name: Str, rating: Rating) -> Text {
  reply = planner.post("{original}/copies", copy_body(name, rating))
  expect reply.status() == 201
  "{original.cut_last('/').0}/{reply.text_at("id")}"
}

pub fn curve_body(name: Str, targets: List<Int>) -> Text {
  json.object().put("name", name).put("targets", targets).finish()
}

// The body for a curve that has one target all year.
pub fn flat_curve(name: Str, target: Int) -> Text { curve_body(name, List.filled(365, target)) }

// Returns the new backtest's path.
pub fn submit_curve(planner: TestClient, reservoir: Str, name: Str, targets: List<Int>) -> Text {
  reply = planner.post("{reservoir}/backtests", curve_body(name, targets))
  expect reply.status() == 202
  "{reservoir}/backtests/{reply.text_at("id")}"
}

pub fn submit_flat(planner: TestClient, reservoir: Str, name: Str, target: Int) -> Text {
  submit_curve(planner, reservoir, name, List.filled(365, target))
}

pub fn await_result(planner: TestClient, backtest: Str) -> Reply {
  expect becomes_true(2m, () => planner.get(backtest).text_at("status") == "done")
  planner.get(backtest)
}

// One field of each item in a list.
pub fn column(page: Reply, field: Str) -> List<Text> {
  List.filled_by(page.int_at("items.size"), i => page.text_at("items.{i}.{field}"))
}
