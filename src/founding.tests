import json
import server/scenarios {
  Reply, StoredRow, TestClient, anonymous, checkpoint, count_writes_containing, run_command,
  served_routes, start, stored_rows, wait,
}
import ./clients {
  add_person, add_reservoir, await_result, column, found_utility, log_in, sign_up, submit_flat,
  with_server,
}
import ./every_route { every_body, path_of, set_up_pine }
import ./main

with scenarios

const code = "pine-valley-2027-river"

fn with_coded_server(scene: fn()) {
  scenarios.run(main.main, settings: ["FOUNDING_CODE={code}"], scene)
}

test "a stranger who has no code can't found a utility to fill" {
  with_coded_server(() => {
    eve = sign_up("eve")
    refused = eve.post("/utilities", `{"name":"Pine PUD"}`)
    expect refused.status() == 403 and refused.text_at("error") == "bad_code"
    expect eve.get("/utilities").int_at("items.size") == 0
  })
}

// Every table, including the library's, such as those of jobs and idempotency keys.
fn rows_beyond_accounts() -> List<StoredRow> {
  stored_rows().filter(row => {
    not row.table.starts_with("kit_people") and not row.table.starts_with("kit_member_sessions")
  })
}

test "with neither the code nor a place, no request stores more than an account and its sign-ins" {
  set_time_limit(2m)
  with_server(() => {
    (ann, stranger) = (sign_up("ann"), each("eve", "leaver"))
    ids = set_up_pine(ann, person: stranger)
    pine = "/utilities/{ids.utility}"
    _ = add_person(ann, pine, "leaver", "admin")
    expect ann.delete("{pine}/people/leaver").status() == 204
    _ = sign_up("eve")
    start(["FOUNDING_CODE={code}"])

    (before, bodies) = (rows_beyond_accounts(), every_body())
    for at, (method, route) in served_routes() {
      path = path_of(route, ids)
      for client in [log_in(stranger), anonymous()] {
        for i, body in bodies {
          _ = client.with_header("idempotency-key", "{at}-{i}").call(method, path, body)
        }
      }

      expect (route, rows_beyond_accounts()) == (route, before)
    }
  })
}

fn found_with(founder: TestClient, sent: Str) -> Reply {
  founder.post("/utilities", json.object().put("name", "Pine PUD").put("code", sent).finish())
}

// Values of `code` that aren't text.
const odd_codes: List<Text> = [
  "null",
  "1234567890123456",
  "true",
  "[\"{code}\"]",
  "\{}",
  `"\ud800"`,
]

test "only the exact code founds a utility, and a refusal uses up none of the 20" {
  with_coded_server(() => {
    eve = sign_up("eve")
    near_misses: List<Text> = [
      "pine-valley-2027-rive",
      "{code}2",
      "PINE-VALLEY-2027-RIVER",
      "",
      " {code}",
      "{code}\n",
    ]
    refusals = near_misses.map(sent => found_with(eve, sent))
      + odd_codes.map(odd => eve.post("/utilities", "\{\"name\":\"Pine PUD\",\"code\":{odd}}"))
    expect refusals.all(reply => reply.status() == 403 and reply.text_at("error") == "bad_code")
    expect eve.get("/utilities").int_at("items.size") == 0

    for _ in 0..20 { expect found_with(eve, code).status() == 201 }
    expect found_with(eve, code).status() == 409
  })
}

test "someone who's added needs no code, and a new code takes nothing from their utility" {
  with_coded_server(() => {
    ann = sign_up("ann")
    founded = found_with(ann, code)
    expect founded.status() == 201 and founded.text_at("role") == "admin"
    pine = "/utilities/{founded.text_at("id")}"
    bo = add_person(ann, pine, "bo", "admin")
    lake = add_reservoir(bo, pine, "Pine Lake")
    result = await_result(bo, submit_flat(bo, lake, "Half full", 500))
    expect result.json_at("firm_energy_kwh") == "1250.00" and result.int_at("spill_days") == 315
    expect bo.post("/utilities", `{"name":"Oak PUD"}`).status() == 403

    start(["FOUNDING_CODE=a-different-code-2028"])
    _ = await_result(bo, submit_flat(bo, lake, "Again", 500))
    expect found_with(ann, code).status() == 403
    expect found_with(ann, "a-different-code-2028").status() == 201
  })
}

test "a founding that's sent again under its key is made once" {
  with_coded_server(() => {
    ann = sign_up("ann").with_header("idempotency-key", "1")
    (first, again) = (found_with(ann, code), found_with(ann, code))
    expect again.status() == 201 and again.body == first.body
    expect stored_rows("utilities").size == 1
  })
}

test "a founding that's sent again after the code has changed is refused, and its utility is kept" {
  with_coded_server(() => {
    ann = sign_up("ann").with_header("idempotency-key", "1")
    founded = found_with(ann, code)
    expect founded.status() == 201

    start(["FOUNDING_CODE=a-different-code-2028"])
    again = found_with(ann, code)
    expect again.status() == 403 and again.text_at("error") == "bad_code"
    expect column(ann.get("/utilities"), "id") == [founded.text_at("id")]
  })
}

test "no reply, log or file has the code" {
  with_coded_server(() => {
    since = checkpoint()
    start([])
    ann = sign_up("ann")
    replies = [
      found_with(ann.with_header("idempotency-key", "1"), code),
      found_with(ann, "{code}2"),
      found_with(ann, "a guess at the code"),
      found_with(anonymous(), code),
      ann.post("/utilities", json.object().put("name", " ").put("code", code).finish()),
      ann.post("/utilities", "\{\"name\":\"Pine PUD\",\"code\":\"{code}"),
      ann.get("/utilities"),
    ]

    expect replies.map(reply => reply.status()) == [201, 403, 403, 401, 400, 400, 200]
    expect not replies.any(reply => reply.contains(code))
    wait(10s)
    expect since.was_logged("POST /utilities") and since.places_reached(code).is_empty()
    expect not since.output().contains(code)
    expect count_writes_containing("Pine PUD") > 0 and count_writes_containing(code) == 0
  })
}

// test/empty_code.stet has the empty one.
test "a code of under 16 characters stops the server before it touches its data" {
  short = each("only15character", "fünfzehnzeichen")
  scenarios.run(main.main, autostart: false, settings: ["FOUNDING_CODE={short}"], () => {
    refused = run_command("")
    expect refused.exit_code == 2 and refused.stderr.contains("FOUNDING_CODE")
    expect not (refused.stdout + refused.stderr).contains(short)
    expect count_writes_containing("") == 0

    start(["FOUNDING_CODE=exactly16letters"])
    expect found_with(sign_up("ann"), "exactly16letters").status() == 201
    expect count_writes_containing("") > 0
  })
}

test "with no code set, anyone founds a utility, whatever they send as one" {
  with_server(() => {
    eve = sign_up("eve")
    _ = found_utility(eve, "Pine PUD")
    expect found_with(eve, "anything").status() == 201
    for odd in odd_codes {
      expect eve.post("/utilities", "\{\"name\":\"Pine PUD\",\"code\":{odd}}").status() == 201
    }
  })
}
