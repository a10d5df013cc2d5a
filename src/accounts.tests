import json
import server/scenarios { Reply, TestClient, anonymous, as_user, start }
import ./clients { add_person, add_reservoir, found_utility, with_server }

with scenarios

const first_password = "a long password"
const second_password = "another long password"

// `path` is /join or /login.
fn enter(path: Str, name: Str, password: Str) -> Reply {
  anonymous().post(path, json.object().put("name", name).put("password", password).finish())
}

fn ann_by(reply: Reply) -> TestClient { as_user("ann").with_login(reply) }

fn change(person: TestClient, from: Str, to: Str) -> Reply {
  person.post("/password", json.object().put("old_password", from).put("new_password", to).finish())
}

test "a leaked password can be changed" {
  with_server(() => {
    ann = ann_by(enter("/join", "ann", first_password))
    pine = found_utility(ann, "Pine PUD")
    bo = add_person(ann, pine, "bo", "admin")
    ranking = "{add_reservoir(bo, pine, "Pine Lake")}/ranking"
    earlier = List.filled_by(2, _ => ann_by(enter("/login", "ann", first_password)))

    expect change(earlier[0], "not my password", second_password).status() == 403
    expect change(earlier[0], first_password, "abc").status() == 400
    expect change(anonymous(), first_password, second_password).status() == 401
    expect earlier.all(session => session.get(ranking).status() == 200)

    changed = change(earlier[0], first_password, second_password)
    expect changed.status() == 200
    if each(false, true) { start([]) }

    expect earlier.all(session => session.get(ranking).status() == 401)
    expect enter("/login", "ann", first_password).status() == 401
    expect ann_by(changed).get(ranking).status() == 200
    expect enter("/login", "ann", second_password).status() == 200
    expect bo.get(ranking).status() == 200
  })
}
