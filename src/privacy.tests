// Tests that no reply to an outsider depends on a utility's data, by sending the same requests
// before and after that data is stored. `two_worlds` does this with every word of a scene in every
// part of a path, which is too many requests for paths with three ids.
import server/scenarios { Reply, TestClient, anonymous, served_routes }
import ./clients {
  add_person, add_reservoir, await_result, flat_curve, found_utility, sample_reservoir, sign_up,
  submit_flat, with_server,
}
import ./every_route { accepted_body, every_body, id_of, Ids, path_of, paths_of, set_up_pine }

with scenarios

// The ids of one utility's things, and the cursors of its lists.
data Known { ids: Ids, cursors: List<Text> }

// Gives a utility two of everything, so that each list has a second page.
fn fill(admin: TestClient, utility: Str, planner: TestClient, targets: [Int]) -> Known {
  expect admin.put("{utility}/people/{planner.name}", `{"role":"planner"}`).status() == 200
  _ = add_reservoir(planner, utility, "Pond")
  lake = add_reservoir(planner, utility, "Lake")
  backtests = targets.map(target => submit_flat(planner, lake, "{target}", target))
  for backtest in backtests { _ = await_result(admin, backtest) }

  lists = ["{utility}/people", "{utility}/reservoirs", "{lake}/backtests", "{lake}/ranking"]
  ids = Ids {
    utility: id_of(utility),
    reservoir: id_of(lake),
    backtest: id_of(backtests[0]),
    person: admin.name,
  }

  Known { ids, cursors: lists.map(list => admin.get("{list}?limit=1").text_at("next")) }
}

fn shown(reply: Reply) -> Text {
  headers = reply.header_text.lines().filter(line => not line.starts_with("date:"))
  "{reply.status()} {headers.join("; ")} {reply.body}"
}

// Sends every route with every mix of ids and cursors, and returns the replies. It leaves out the
// writes that could succeed, since they would change the client's own data.
fn ask_everything(client: TestClient, own: Known, other: Known) -> List<Text> {
  queries = ["", "?limit=1"] + (own.cursors + other.cursors).map(from => "?limit=1&from={from}")
  bodies = every_body()
  var replies = List<Text>()
  for (method, route) in served_routes() {
    for at, path in paths_of(route, [own.ids, other.ids]) {
      if method == "GET" {
        for query in queries { replies.push("{route}: {shown(client.get(path + query))}") }
      } else if at > 0 and not (method == "PUT" and path.contains(own.ids.utility)) {
        for body in bodies {
          replies.push("{method} {route}: {shown(client.call(method, path, body))}")
        }
      }
    }
  }

  replies
}

test "another utility's data changes no rank, count, page or refusal" {
  set_time_limit(5m)
  with_server(() => {
    (ann, bo, cy) = (sign_up("ann"), sign_up("bo"), sign_up("cy"))

    // Oak's keys lie between the others', so a walk that runs past either end meets a secret.
    ash = found_utility(ann, "Ash PUD")
    oak = fill(bo, found_utility(bo, "Oak PUD"), cy, [500, 300, 500])
    outsiders = [bo, cy, anonymous()]
    made_up = Known {
      ids: Ids {
        utility: "0".repeat(32),
        reservoir: "1".repeat(32),
        backtest: "2".repeat(32),
        person: "ann",
      },
      cursors: List<Text>.filled(4, ""),
    }

    without_secret = outsiders.map(client => ask_everything(client, oak, made_up))
    expect without_secret[0].any(reply => reply.contains(`"rank":2`))

    // These curves beat Oak's, tie with them and lose to them. Cy is a consultant who then leaves.
    pine = found_utility(ann, "Pine PUD")
    secrets = [ash, pine].map(utility => fill(ann, utility, cy, [100, 500, 1_000]))
    for utility in [ash, pine] { expect ann.delete("{utility}/people/cy").status() == 204 }

    secret = secrets[each(0, 1)]
    for at, client in outsiders {
      for i, reply in ask_everything(client, oak, secret) { expect reply == without_secret[at][i] }
    }
  })
}

test "another utility's names and idempotency keys don't get in the way of mine" {
  with_server(() => {
    ids = ["ann", "bo"].map(name => {
      client = sign_up(name)
      reservoirs = "{found_utility(client, "Pine PUD")}/reservoirs"
      lake = client.with_header("idempotency-key", "1").post(reservoirs, sample_reservoir("Lake"))
      expect lake.status() == 201 and client.get(reservoirs).int_at("items.size") == 1
      lake.text_at("id")
    })

    expect ids[0] != ids[1]
  })
}

test "a stranger who adds and removes me doesn't spoil my retry in my own utility" {
  with_server(() => {
    (ann, eve) = (sign_up("ann"), sign_up("eve"))
    lake = add_reservoir(ann, found_utility(ann, "Pine PUD"), "Pine Lake")
    retrying = ann.with_header("idempotency-key", "1")
    first = retrying.post("{lake}/backtests", flat_curve("a", 500))

    oak = found_utility(eve, "Oak PUD")
    expect eve.put("{oak}/people/ann", `{"role":"planner"}`).status() == 200
    expect eve.delete("{oak}/people/ann").status() == 204

    again = retrying.post("{lake}/backtests", flat_curve("a", 500))
    expect again.status() == 202 and again.body == first.body
  })
}

test "a repeated write depends on my place in its own utility, and in no other" {
  with_server(() => {
    (ann, bo) = (sign_up("ann"), sign_up("bo"))
    ids = set_up_pine(ann, person: "bo")
    (pine, oak) = ("/utilities/{ids.utility}", found_utility(bo, "Oak PUD"))
    cy = add_person(ann, pine, "cy", "admin")

    // The reservoir that's deleted is a spare one, since the other writes need theirs.
    spare = Ids { ..ids, reservoir: id_of(add_reservoir(ann, pine, "Pond")) }
    writes: List<(Text, Text, Text)> = served_routes()
      .filter(((method, route)) => method != "GET" and route.contains(":utility"))
      .map(((method, route)) => {
        path = path_of(route, if route.ends_with(":reservoir") { spare } else { ids })
        (method, path, if method == "DELETE" { "" } else { accepted_body(method, route) })
      })

    first = send_with_keys(cy, writes)
    expect first.all(((status, _)) => status < 300)
    for (method, body) in [
      ("PUT", `{"role":"admin"}`),
      ("PUT", `{"role":"planner"}`),
      ("DELETE", ""),
    ] {
      expect bo.call(method, "{oak}/people/cy", body).status() < 300
      expect send_with_keys(cy, writes) == first
    }

    expect ann.delete("{pine}/people/cy").status() == 204
    expect send_with_keys(cy, writes) == send_with_keys(sign_up("eve"), writes)
    expect send_with_keys(cy, writes).all(((status, _)) => status == 404)
  })
}

// Sends each method, path and body under a key of its own, and returns each status and body.
fn send_with_keys(client: TestClient, writes: [(Text, Text, Text)]) -> List<(Int, Text)> {
  List.filled_by(writes.size, at => {
    (method, path, body) = writes[at]
    reply = client.with_header("idempotency-key", "{at}").call(method, path, body)
    (Int(reply.status()), copy reply.body)
  })
}
