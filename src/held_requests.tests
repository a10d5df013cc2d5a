// A request is signed in when its headers arrive, and its sender chooses when the rest does.
import server/scenarios { Reply, TestClient, anonymous, as_user, served_routes, write }
import ./clients { add_reservoir, found_utility, log_in, password_change, sign_up, with_server }
import ./every_route { accepted_body, path_of, set_up_pine }

with scenarios

fn new_token(name: Str) -> Text {
  anonymous().post("/login", "name={name}&password={name}+password", :form).text_at("token")
}

// Sends all but the last byte of a request, whose body has to end with "}". Its idempotency key is
// the connection's name.
fn hold(connection: Str, token: Str, method: Str, path: Str, body: Str = `{}`) {
  head = [
    "{method} {path} HTTP/1.1",
    "Host: localhost",
    "Authorization: Bearer {token}",
    "Idempotency-Key: {connection}",
    "Content-Type: application/json",
    "Content-Length: {body.size}",
  ]

  _ = write(connection, "{head.join("\r\n")}\r\n\r\n{body.trim_suffix("}")}", 1ms)
}

fn finish(connection: Str) -> Reply { write(connection, "}", 1s)[0] }

fn change_password(person: TestClient) -> TestClient {
  changed = person.post("/password", password_change("ann password", "a long password"))
  as_user(person.name).with_login(changed)
}

test "a read that's held across a change of password doesn't list what's stored afterward" {
  with_server(() => {
    ann = sign_up("ann")
    pine = found_utility(ann, "Pine PUD")
    hold("thief", new_token("ann"), "GET", "{pine}/reservoirs")
    _ = add_reservoir(change_password(ann), pine, "Secret")

    reply = finish("thief")
    expect not reply.contains("Secret")
    expect reply.status() == 401
  })
}

type Ending = new_password | logout | twenty_more_sign_ins

// Ends the sign-in that has this token, and returns another of ann's.
fn end_sign_in(ending: Ending, ann: TestClient, token: Str) -> TestClient {
  match ending {
    :new_password => return change_password(ann)
    :logout => _ = anonymous().with_header("authorization", "Bearer {token}").post("/logout", "")
    :twenty_more_sign_ins => for _ in 0..20 { _ = log_in("ann") }
  }

  log_in("ann")
}

// The held write is also a repeat of the one that's made meanwhile, so it could get that one's
// reply.
test "on every route, a request whose sign-in ends before it's complete gets only 401" {
  set_time_limit(5m)
  ending = each(Ending.all)
  with_server(() => {
    (ann, _) = (sign_up("ann"), sign_up("bo"))
    ids = set_up_pine(ann, person: "bo")
    routes = served_routes().filter(((_, route)) => route is not "/join" | "/login" | "/healthz")

    token = new_token("ann")
    for at, (method, route) in routes {
      hold("held-{at}", token, method, path_of(route, ids), accepted_body(method, route))
    }

    renewed = end_sign_in(ending, ann, token)
    for at, (method, route) in routes {
      if method is "POST" | "PUT" and route.starts_with("/utilities") {
        keyed = renewed.with_header("idempotency-key", "held-{at}")
        expect keyed.call(method, path_of(route, ids), accepted_body(method, route)).status() < 300
      }
    }

    let_in = List.filled_by(routes.size, at => (routes[at], finish("held-{at}").status()))
    expect let_in.filter(((_, status)) => status != 401) == []
  })
}
