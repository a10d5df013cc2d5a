// Paths and bodies for the scenes that send every route. A new route needs no other change to them
// than a row here, if it takes a body or a new kind of id.
import server/scenarios { TestClient }
import ./clients {
  add_reservoir, await_result, copy_body, flat_curve, found_utility, password_change,
  sample_reservoir, submit_flat,
}
import ./samples { table_of }

// What goes in a route's path.
pub data Ids { utility: Text, reservoir: Text, backtest: Text, person: Text }

pub fn id_of(path: Str) -> Str { path.cut_last('/').1 else panic("a path has a slash") }

// Gives the admin a "Pine PUD" with a "Pine Lake" and one result. Paths will name `person`.
pub fn set_up_pine(admin: TestClient, person: Str) -> Ids {
  pine = found_utility(admin, "Pine PUD")
  lake = add_reservoir(admin, pine, "Pine Lake")
  backtest = submit_flat(admin, lake, "Half full", 500)
  _ = await_result(admin, backtest)
  Ids { utility: id_of(pine), reservoir: id_of(lake), backtest: id_of(backtest), person }
}

// Returns the route's paths with each mix of these ids. The first path has only the first one's.
pub fn paths_of(route: Str, choices: [Ids]) -> List<Text> {
  var paths: List<Text> = [route]
  for (part, values) in [
    (":utility", choices.map(ids => ids.utility)),
    (":reservoir", choices.map(ids => ids.reservoir)),
    (":backtest", choices.map(ids => ids.backtest)),
    (":name", choices.map(ids => ids.person)),
  ] {
    if route.contains(part) {
      paths = paths.flat_map(path => values.map(value => path.replace(part, value)))
    }
  }

  expect not paths[0].contains(":")  // A route with a new kind of id needs a row above.
  paths
}

pub fn path_of(route: Str, ids: Ids) -> Text { paths_of(route, [ids])[0] }

// The bodies for each route that reads one, by how the route ends. It accepts the first from ann,
// as an admin. The others have names that are taken or new, or are refused after they're read.
fn bodies_by_route() -> List<(Text, List<Text>)> {
  too_short = table_of([(0, 1), (1, 1)])
  [
    ("/join", [`{"name":"newcomer","password":"a long password"}`]),
    ("/password", [password_change("ann password", "a thief's own password")]),
    (
      "/utilities",
      [
        `{"name":"Secret"}`,
        `{"name":"Pine PUD"}`,
        `{"name":"Oak PUD"}`,
        `{"name":"Pine PUD","code":"a guess at the code"}`,
      ],
    ),
    ("/people/:name", [`{"role":"planner"}`, `{"role":"admin"}`]),
    (
      "/reservoirs",
      [sample_reservoir("Secret"), sample_reservoir("Lake"), sample_reservoir("Pond")],
    ),
    (
      "/copies",
      [
        copy_body("Secret", :single(1)),
        copy_body("Copy", :single(1)),
        copy_body("Copy", :by_storage(too_short)),
      ],
    ),
    (
      "/backtests",
      [flat_curve("Secret", 500), flat_curve("a", 500), flat_curve("Low", 100), flat_curve("a", 0)],
    ),
  ]
}

// A body that the route accepts. Those that need none ignore it.
pub fn accepted_body(method: Str, route: Str) -> Text {
  for (ending, bodies) in bodies_by_route() {
    if method is "POST" | "PUT" and route.ends_with(ending) { return bodies[0] }
  }

  `{}`
}

// Every route's bodies, after two empty ones.
pub fn every_body() -> List<Text> {
  empty: List<Text> = ["", `{}`]
  empty + bodies_by_route().flat_map(((_, bodies)) => bodies)
}
