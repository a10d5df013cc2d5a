import server/scenarios
import ./clients { sign_up }
import ./main

with scenarios

const code = "pine-valley-2027-river"

fn with_coded_server(scene: fn()) {
  scenarios.run(main.main, settings: ["FOUNDING_CODE={code}"], scene)
}

test "a stranger who has no code can't found a utility to fill" {
  with_coded_server(() => {
    eve = sign_up("eve")
    refused = eve.post("/utilities", `{"name":"Pine PUD"}`)
    expect refused.status() == 403 and refused.text_at("error") == "bad_code"
    expect eve.get("/utilities").int_at("items.size") == 0
  })
}
