import server/scenarios { anonymous }
import ./clients { found_utility, sign_up, with_server }

with scenarios

test "a utility needs a signed-in founder and a name" {
  with_server(() => {
    ann = sign_up("ann")
    expect anonymous().post("/utilities", `{"name":"Pine PUD"}`).status() == 401
    expect ann.post("/utilities", `{"name":" "}`).status() == 400
    expect ann.post("/utilities", `{"name":"Pine PUD"}`).text_at("name") == "Pine PUD"
  })
}

test "a member founds at most 20 utilities" {
  with_server(() => {
    ann = sign_up("ann")
    for i in 0..20 { _ = found_utility(ann, "PUD {i}") }
    expect ann.post("/utilities", `{"name":"One more"}`).status() == 409
    _ = found_utility(sign_up("bo"), "Bo's PUD")
  })
}
