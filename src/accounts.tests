import json
import tasks
import server/scenarios { Reply, TestClient, anonymous, as_user, power_loss, served_routes, start }
import ./clients { add_person, add_reservoir, found_utility, with_server }

with scenarios

const first_password = "a long password"
const second_password = "another long password"

// `path` is /join or /login.
fn enter(path: Str, name: Str, password: Str) -> Reply {
  anonymous().post(path, json.object().put("name", name).put("password", password).finish())
}

fn ann_by(reply: Reply) -> TestClient { as_user("ann").with_login(reply) }

fn change(person: TestClient, from: Str, to: Str) -> Reply {
  person.post("/password", json.object().put("old_password", from).put("new_password", to).finish())
}

test "a leaked password can be changed" {
  with_server(() => {
    ann = ann_by(enter("/join", "ann", first_password))
    pine = found_utility(ann, "Pine PUD")
    bo = add_person(ann, pine, "bo", "admin")
    ranking = "{add_reservoir(bo, pine, "Pine Lake")}/ranking"
    earlier = List.filled_by(2, _ => ann_by(enter("/login", "ann", first_password)))

    expect change(earlier[0], "not my password", second_password).status() == 403
    expect change(earlier[0], first_password, "abc").status() == 400
    expect change(anonymous(), first_password, second_password).status() == 401
    expect earlier.all(session => session.get(ranking).status() == 200)

    changed = change(earlier[0], first_password, second_password)
    expect changed.status() == 200
    if each(false, true) { start([]) }

    expect earlier.all(session => session.get(ranking).status() == 401)
    expect enter("/login", "ann", first_password).status() == 401
    expect ann_by(changed).get(ranking).status() == 200
    expect enter("/login", "ann", second_password).status() == 200
    expect bo.get(ranking).status() == 200
  })
}

// Whether every route that a stranger can't use turns this client away too.
fn is_shut_out(client: TestClient) -> Bool {
  served_routes().all(((method, route)) => {
    route is "/join" | "/login" | "/healthz"
      or client.call(method, route.replace(":", ""), "").status() == 401
  })
}

test "after each change, no earlier password or token gets in, by any route" {
  with_server(() => {
    passwords: List<Text> = [first_password, second_password, "a third long password"]
    var ann = ann_by(enter("/join", "ann", passwords[0])), earlier = List<TestClient>()
    for at in 1..passwords.size {
      earlier.extend([ann, ann_by(enter("/login", "ann", passwords[at - 1]))])
      changed = change(ann, passwords[at - 1], passwords[at])
      expect changed.status() == 200
      ann = ann_by(changed)
      if each(false, true) {
        power_loss()
        start([])
      }

      expect earlier.all(is_shut_out) and ann.get("/utilities").status() == 200
      for leaked in passwords[..at] {
        expect enter("/login", "ann", leaked).status() == 401
        expect change(ann, leaked, "a thief's own password").status() == 403
      }
    }
  })
}

test "a change that would leave the old password working is refused" {
  with_server(() => {
    // These are one password, with its accent typed in two ways.
    (composed, decomposed) = ("caf\u{e9} by the dam", "cafe\u{301} by the dam")
    ann = ann_by(enter("/join", "ann", composed))
    expect enter("/login", "ann", decomposed).status() == 200

    expect change(ann, each(composed, decomposed), each(composed, decomposed)).status() == 400
    expect change(ann, "not my password", "not my password").status() == 403
    expect ann.get("/utilities").status() == 200
  })
}

test "a thief who acts during the change doesn't stay in beside me" {
  set_time_limit(2m)
  with_server(() => {
    ann = ann_by(enter("/join", "ann", first_password))
    thief = ann_by(enter("/login", "ann", first_password))
    is_login = each(true, false)
    (anns, thiefs) = simulate(
      only: [],
      () => tasks.all(
        () => change(ann, first_password, second_password),
        () => if is_login {
          enter("/login", "ann", first_password)
        } else {
          change(thief, first_password, "a thief's own password")
        },
      ),
    )

    // Of two changes, just one is made. A login can't stop one.
    if is_login {
      expect anns.status() == 200
      expect thiefs.status() != 200 or is_shut_out(ann_by(thiefs))
    } else {
      expect (anns.status() == 200) != (thiefs.status() == 200)
      expect (enter("/login", "ann", "a thief's own password").status() == 200)
        == (thiefs.status() == 200)
    }

    expect (enter("/login", "ann", second_password).status() == 200) == (anns.status() == 200)
    expect is_shut_out(ann) and is_shut_out(thief)
  })
}

test "whatever fails, the password and its tokens are replaced together or not at all" {
  set_time_limit(2m)
  with_server(() => {
    ann = ann_by(enter("/join", "ann", first_password))
    reply = simulate(() => change(ann, first_password, second_password))
    start([])

    is_changed = enter("/login", "ann", second_password).status() == 200
    expect is_changed or reply.end is not :status(200)
    expected = if is_changed { 401 } else { 200 }
    expect enter("/login", "ann", first_password).status() == expected
    expect ann.get("/utilities").status() == expected
    expect is_changed or change(ann, first_password, second_password).status() == 200
  })
}
