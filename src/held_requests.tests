// A request is signed in when its headers arrive, and its sender chooses when the rest does.
import server/scenarios { Reply, TestClient, anonymous, as_user, write }
import ./clients { add_reservoir, found_utility, password_change, sign_up, with_server }

with scenarios

fn new_token(name: Str) -> Text {
  anonymous().post("/login", "name={name}&password={name}+password", :form).text_at("token")
}

// Sends all but the last byte of a request, whose body has to end with "}".
fn hold(connection: Str, token: Str, method: Str, path: Str, body: Str = `{}`) {
  head = [
    "{method} {path} HTTP/1.1",
    "Host: localhost",
    "Authorization: Bearer {token}",
    "Content-Type: application/json",
    "Content-Length: {body.size}",
  ]

  _ = write(connection, "{head.join("\r\n")}\r\n\r\n{body.trim_suffix("}")}", 1ms)
}

fn finish(connection: Str) -> Reply { write(connection, "}", 1s)[0] }

fn change_password(person: TestClient) -> TestClient {
  changed = person.post("/password", password_change("ann password", "a long password"))
  as_user(person.name).with_login(changed)
}

test "a read that's held across a change of password doesn't list what's stored afterward" {
  with_server(() => {
    ann = sign_up("ann")
    pine = found_utility(ann, "Pine PUD")
    hold("thief", new_token("ann"), "GET", "{pine}/reservoirs")
    _ = add_reservoir(change_password(ann), pine, "Secret")

    reply = finish("thief")
    expect not reply.contains("Secret")
    expect reply.status() == 401
  })
}
