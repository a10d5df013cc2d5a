import tasks
import server/scenarios { TestClient, anonymous, as_user, start }
import ./clients { add_person, add_reservoir, found_utility, sign_up, with_server }

with scenarios

test "a utility needs a signed-in founder and a name" {
  with_server(() => {
    ann = sign_up("ann")
    expect anonymous().post("/utilities", `{"name":"Pine PUD"}`).status() == 401
    expect ann.post("/utilities", `{"name":" "}`).status() == 400
    expect ann.post("/utilities", `{"name":"Pine PUD"}`).text_at("name") == "Pine PUD"
  })
}

test "a member founds at most 20 utilities" {
  with_server(() => {
    ann = sign_up("ann")
    for i in 0..20 { _ = found_utility(ann, "PUD {i}") }
    expect ann.post("/utilities", `{"name":"One more"}`).status() == 409
    _ = found_utility(sign_up("bo"), "Bo's PUD")
  })
}

test "a utility that its founder has left still counts among their 20" {
  with_server(() => {
    ann = sign_up("ann")
    utilities = List.filled_by(20, i => found_utility(ann, "PUD {i}"))
    expect ann.delete("{utilities[0]}/people/ann").status() == 204
    expect ann.get("/utilities").int_at("items.size") == 19
    expect ann.post("/utilities", `{"name":"One more"}`).status() == 409
  })
}

test "a consultant is in each utility that adds them, until they are removed or leave" {
  with_server(() => {
    (ann, bo) = (sign_up("ann"), sign_up("bo"))
    (pine, oak) = (found_utility(ann, "Pine PUD"), found_utility(bo, "Oak PUD"))
    cy = add_person(ann, pine, "cy", "planner")
    expect cy.get("{oak}/people").status() == 404
    expect bo.put("{oak}/people/cy", `{"role":"planner"}`).status() == 200
    expect bo.put("{oak}/people/nobody", `{"role":"planner"}`).status() == 404

    first_page = cy.get("/utilities?limit=1")
    expect first_page.text_at("items.0.name") == "Pine PUD"
    second_page = cy.get("/utilities?limit=1&from={first_page.text_at("next")}")
    expect second_page.text_at("items.0.name") == "Oak PUD"
    expect second_page.json_at("next") == "null"

    expect cy.get("{pine}/people").int_at("items.size") == 2
    expect cy.put("{pine}/people/cy", `{"role":"admin"}`).status() == 403
    expect ann.delete("{pine}/people/cy").status() == 204
    expect cy.get("{pine}/people").status() == 404
    expect cy.get("/utilities").int_at("items.size") == 1

    expect cy.delete("{oak}/people/bo").status() == 403
    expect cy.delete("{oak}/people/cy").status() == 204
    expect cy.get("/utilities").int_at("items.size") == 0
  })
}

test "when both admins step down at once, one stays" {
  with_server(() => {
    ann = sign_up("ann")
    pine = found_utility(ann, "Pine PUD")
    bo = add_person(ann, pine, "bo", "admin")
    (anns, bos) = simulate(
      only: [],
      () => tasks.all(
        () => ann.delete("{pine}/people/ann").status(),
        () => bo.put("{pine}/people/bo", `{"role":"planner"}`).status(),
      ),
    )
    expect (anns, bos) is (204, 409) | (409, 200)
  })
}

test "a founder whose name is an email address can be demoted and removed" {
  with_server(() => {
    max = sign_up("max@pine.example")
    pine = found_utility(max, "Pine PUD")
    ann = add_person(max, pine, "ann", "admin")
    expect ann.put("{pine}/people/max@pine.example", `{"role":"planner"}`).status() == 200
    expect ann.delete("{pine}/people/max@pine.example").status() == 204
    expect max.get("{pine}/reservoirs").status() == 404
  })
}

test "whatever their name, a person can be demoted, and can be removed or leave" {
  set_time_limit(2m)
  with_server(() => {
    ann = sign_up("ann")
    marks = " !\"#$%&'()*+,-./:;<=>?@[\\]^_`\{|}~éİß".char_list()
    var accepted = 0
    for at, name in marks.flat_map(mark => ["{mark}max", "max{mark}x", "max{mark}x@pine.example"]) {
      login = json.object().put("name", name).put("password", "a long password").finish()
      joined = anonymous().post("/join", login)
      if joined.status() == 400 { continue }
      accepted += 1

      max = as_user("max{at}").with_login(joined)
      pine = found_utility(max, "Pine PUD")
      place = "{pine}/people/{name.percent_encode()}"
      expect max.put("{pine}/people/ann", `{"role":"admin"}`).status() == 200
      expect ann.put(place, `{"role":"planner"}`).status() == 200
      expect max.delete("{pine}/people/ann").status() == 403
      expect (if at % 2 == 0 { max } else { ann }).delete(place).status() == 204
      expect max.get("{pine}/people").status() == 404
    }

    expect accepted >= 100
  })
}

test "an account that's named by an email address isn't let in, and the admin is told why" {
  with_server(() => {
    (ann, max) = (sign_up("ann"), sign_up("max@pine.example"))
    pine = found_utility(ann, "Pine PUD")
    refused = ann.put("{pine}/people/max@pine.example", `{"role":"planner"}`)
    expect refused.status() == 409 and refused.text_at("error") == "unconfirmed_address"
    expect max.get("{pine}/people").status() == 404
  })
}

test "a stranger can't leave me stuck in a utility of theirs" {
  with_server(() => {
    (ann, eve) = (sign_up("ann"), sign_up("eve"))
    fake = found_utility(eve, "Pine PUD")
    expect eve.put("{fake}/people/ann", `{"role":"admin"}`).status() == 200
    expect eve.delete("{fake}/people/eve").status() == 204

    expect ann.delete("{fake}/people/ann").status() == 204
    expect ann.get("/utilities").int_at("items.size") == 0
  })
}

test "whatever a utility's founder does, I can get out, and I strand no person or reservoir" {
  with_server(() => {
    (ann, eve) = (sign_up("ann"), sign_up("eve"))
    pine = found_utility(eve, "Pine PUD")
    (anns_role, eves_role) =
      each(("planner", "admin"), ("admin", "admin"), ("admin", "planner"), ("admin", "gone"))

    var others = List<Text>()
    if each(false, true) { others.push(add_reservoir(eve, pine, "Pine Lake")) }
    if each(false, true) {
      _ = add_person(eve, pine, "bo", "planner")
      others.push("{pine}/people/bo")
    }

    expect eve.put("{pine}/people/ann", json.object().put("role", anns_role).finish()).status()
      == 200
    if eves_role == "gone" { expect eve.delete("{pine}/people/eve").status() == 204 }
    if eves_role == "planner" {
      expect eve.put("{pine}/people/eve", `{"role":"planner"}`).status() == 200
      others.push("{pine}/people/eve")
    }

    // The last admin is refused while anything is left, and can remove all of that alone.
    if eves_role != "admin" {
      for path in others {
        expect ann.delete("{pine}/people/ann").status() == 409
        expect ann.delete(path).status() == 204
      }

      expect ann.put("{pine}/people/ann", `{"role":"planner"}`).status() == 409
    }

    expect ann.delete("{pine}/people/ann").status() == 204
    expect ann.get("/utilities").int_at("items.size") == 0
    expect ann.put("{pine}/people/ann", `{"role":"admin"}`).status() == 404
  })
}

test "a second utility of the same name shows who founded it" {
  with_server(() => {
    ann = sign_up("ann")
    founded = ann.post("/utilities", `{"name":"Pine PUD"}`)
    bo = add_person(ann, "/utilities/{founded.text_at("id")}", "bo", "admin")
    second = found_utility(bo, "Pine PUD")
    expect bo.put("{second}/people/ann", `{"role":"admin"}`).status() == 200
    expect bo.delete("{second}/people/bo").status() == 204

    listed = ann.get("/utilities")
    expect listed.text_at("items.0.founded_by") == "ann"
    expect listed.text_at("items.1.founded_by") == "bo"
    expect founded.text_at("founded_by") == "ann"
  })
}

test "nothing that a founder does changes whose name everyone sees on their utility" {
  with_server(() => {
    (ann, cy) = (sign_up("ann"), sign_up("cy"))
    pine = found_utility(ann, "Pine PUD")
    expect ann.put("{pine}/people/cy", `{"role":"planner"}`).status() == 200

    name = each("eve", "Ann2", "ann@pine.example")
    eve = sign_up(name)
    expect eve.post("/utilities", `{"name":"Pine PUD","founded_by":"ann"}`).status() == 400
    founded = eve.post("/utilities", `{"name":"Pine PUD"}`)
    expect founded.text_at("founded_by") == name

    // The false one ends up with the same people as the real one, in the same roles.
    fake = "/utilities/{founded.text_at("id")}"
    place = "{fake}/people/{name}"
    changes = [
      eve.new_request("PUT", "{fake}/people/cy", `{"role":"planner"}`),
      eve.new_request("PUT", "{fake}/people/ann", `{"role":"admin"}`),
      eve.new_request("PUT", place, `{"role":"planner"}`),
      (if each(false, true) { eve } else { ann }).new_request("DELETE", place, ""),
    ]

    for change in changes {
      expect change.send().status() < 300
      expect founders_listed(cy) == [(pine, "ann"), (fake, name)]
    }

    start([])
    for person in [ann, cy] {
      expect founders_listed(person) == [(pine, "ann"), (fake, name)]
    }
  })
}

// The path of each utility that someone is in, and who founded it.
fn founders_listed(person: TestClient) -> List<(Text, Text)> {
  listed = person.get("/utilities")
  List.filled_by(listed.int_at("items.size"), at => {
    ("/utilities/{listed.text_at("items.{at}.id")}", listed.text_at("items.{at}.founded_by"))
  })
}
