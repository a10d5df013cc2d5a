// Steps that the scenes share. They run the real server on a simulated network, disk and clock.
import json
import server/scenarios { TestClient, anonymous, as_user }
import ./main

pub fn with_server(scene: fn()) { scenarios.run(main.main, scene) }

pub fn sign_up(name: Str) -> TestClient {
  as_user(name).with_login(anonymous().post("/join", "name={name}&password={name}+password", :form))
}

pub fn log_in(name: Str) -> TestClient {
  as_user(name)
    .with_login(anonymous().post("/login", "name={name}&password={name}+password", :form))
}

// Returns the new utility's path.
pub fn found_utility(founder: TestClient, name: Str) -> Text {
  reply = founder.post("/utilities", json.object().put("name", name).finish())
  expect reply.status() == 201
  "/utilities/{reply.text_at("id")}"
}

// Signs someone up, and has the admin give them a role.
pub fn add_person(admin: TestClient, utility: Str, name: Str, role: Str) -> TestClient {
  person = sign_up(name)
  expect admin.put("{utility}/people/{name}", json.object().put("role", role).finish()).status()
    == 200
  person
}
