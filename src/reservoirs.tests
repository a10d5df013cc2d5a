import server/scenarios { TestClient, kill, start, stored_rows }
import ./clients {
  add_person, add_reservoir, await_result, found_utility, sample_reservoir, sign_up, submit_flat,
  with_server,
}

with scenarios

test "a reservoir is kept until an admin deletes it" {
  with_server(() => {
    ann = sign_up("ann")
    pine = found_utility(ann, "Pine PUD")
    bo = add_person(ann, pine, "bo", "planner")
    lake = add_reservoir(bo, pine, "Pine Lake")

    kill()
    start([])
    shown = ann.get(lake)
    expect shown.body.ends_with(
      `"name":"Pine Lake","dead_pool":100,"flood_pool_top":1000,"turbine_capacity":50,`
        + `"minimum_release":0,"kwh_per_acre_foot":2.50,"initial_storage":500,`
        + `"first_day":"1963-01-01","years":2}`
    )
    expect bo.get("{pine}/reservoirs").json_at("items.0") == shown.body

    expect bo.delete(lake).status() == 403
    expect ann.delete(lake).status() == 204
    expect ann.get(lake).status() == 404
    expect ann.delete(lake).status() == 404
  })
}

test "a reservoir that can't be replayed is refused, with the field at fault" {
  with_server(() => {
    ann = sign_up("ann")
    pine = found_utility(ann, "Pine PUD")
    for (good, bad, field) in [
      (`"flood_pool_top":1000`, `"flood_pool_top":99`, "flood_pool_top"),
      (`"initial_storage":500`, `"initial_storage":99`, "initial_storage"),
      (`"initial_storage":500`, `"initial_storage":1001`, "initial_storage"),
      (`"turbine_capacity":50`, `"turbine_capacity":1000000001`, "turbine_capacity"),
      (`"kwh_per_acre_foot":2.50`, `"kwh_per_acre_foot":0`, "kwh_per_acre_foot"),
      ("1963-01-01", "1963-02-30", "first_day"),
      ("1963-01-01", "1961-01-01", "inflows"),  // No leap day falls in those two years.
      ("[60,", "[", "inflows"),
      ("[60,", "[-1,", "inflows[0]"),
      ("[60,", "[0.5,", "inflows[0]"),
    ] {
      reply = ann.post("{pine}/reservoirs", sample_reservoir("Pine Lake").replace(good, bad))
      expect reply.status() == 400 and reply.text_at("field") == field
    }

    expect ann.get("{pine}/reservoirs").int_at("items.size") == 0
  })
}

const pine_rate = `,"kwh_per_acre_foot":2.50`

// A body's `energy_table`, with a comma before it. The rates are text, so that they can be invalid.
fn table_field(points: [(Int, Str)]) -> Text {
  items = points.map(((storage, rate)) => "\{\"storage\":{storage},\"kwh_per_acre_foot\":{rate}}")
  ",\"energy_table\":[{items.join(",")}]"
}

fn table_of_size(size: Size) -> Text {
  table_field(List<(Int, Str)>.filled_by(size, at => (at * 1_000, "2.50")))
}

// Stores Pine Lake with these fields in place of its rate.
fn rate_pine_lake(planner: TestClient, utility: Str, rating: Str) -> scenarios.Reply {
  planner.post("{utility}/reservoirs", sample_reservoir("Pine Lake").replace(pine_rate, rating))
}

fn copy_with(planner: TestClient, lake: Str, rating: Str) -> scenarios.Reply {
  planner.post("{lake}/copies", "\{\"name\":\"Copy\"{rating}}")
}

test "a reservoir is shown with its table, and no rate beside it" {
  with_server(() => {
    ann = sign_up("ann")
    pine = found_utility(ann, "Pine PUD")
    table_a = table_field([(0, "1.00"), (400, "2.00"), (1_100, "3.00")])
    stored = rate_pine_lake(ann, pine, table_a)
    expect stored.status() == 201
    expect stored.body.ends_with(
      `"name":"Pine Lake","dead_pool":100,"flood_pool_top":1000,"turbine_capacity":50,`
        + `"minimum_release":0`
        + table_a
        + `,"initial_storage":500,"first_day":"1963-01-01","years":2}`
    )

    kill()
    start([])
    expect ann.get("{pine}/reservoirs/{stored.text_at("id")}").body == stored.body
    expect ann.get("{pine}/reservoirs").json_at("items.0") == stored.body
  })
}

test "a faulty rating is refused with the field at fault, for a new reservoir or a copy" {
  with_server(() => {
    ann = sign_up("ann")
    pine = found_utility(ann, "Pine PUD")
    faults: List<(Text, Text)> = [
      (pine_rate + table_field([(0, "1"), (400, "2"), (1_100, "3")]), "energy_table"),
      (pine_rate + `,"energy_table":null`, "energy_table"),
      ("", "kwh_per_acre_foot"),
      (`,"kwh_per_acre_foot":null`, "kwh_per_acre_foot"),
      (table_of_size(0), "energy_table"),
      (table_of_size(1), "energy_table"),
      (table_of_size(201), "energy_table"),
      (table_field([(101, "1"), (1_000, "2")]), "energy_table"),
      (table_field([(100, "1"), (999, "2")]), "energy_table"),
      (table_field([(100, "2"), (1_000, "1.99")]), "energy_table"),
      (table_field([(100, "1"), (500, "2"), (500, "2.5"), (1_000, "3")]), "energy_table"),
      (table_field([(100, "1"), (600, "2"), (500, "2"), (1_000, "3")]), "energy_table"),
      (table_field([(100, "0"), (1_000, "2")]), "energy_table[0].kwh_per_acre_foot"),
      (table_field([(100, "1"), (1_000, "2.005")]), "energy_table[1].kwh_per_acre_foot"),
      (table_field([(100, "1"), (1_000, "10000.01")]), "energy_table[1].kwh_per_acre_foot"),
      (table_field([(-1, "1"), (1_000, "2")]), "energy_table[0].storage"),
      (table_field([(100, "1"), (1_000_000_001, "2")]), "energy_table[1].storage"),
      (pine_rate + `,"energy_tables":[]`, "energy_tables"),
    ]

    lake = add_reservoir(ann, pine, "Pine Lake")
    _ = await_result(ann, submit_flat(ann, lake, "Half full", 500))
    before = stored_rows()
    for (rating, field) in faults {
      for reply in [rate_pine_lake(ann, pine, rating), copy_with(ann, lake, rating)] {
        expect (rating, reply.status(), reply.text_at("field")) == (rating, 400, field)
      }
    }

    expect stored_rows() == before
  })
}

test "a missing rating gets the same 400 as any missing field, even from an outsider" {
  with_server(() => {
    (ann, eve) = (sign_up("ann"), sign_up("eve"))
    (pine, sender) = (found_utility(ann, "Pine PUD"), each(ann, eve))
    refused = rate_pine_lake(sender, pine, "")
    expect copy_with(sender, add_reservoir(ann, pine, "Pine Lake"), "").body == refused.body
    expect refused.body
      == `{"error":"bad_request","message":"kwh_per_acre_foot: is needed","field":"kwh_per_acre_foot"}`
  })
}

test "a level table gives what its single rate does" {
  with_server(() => {
    ann = sign_up("ann")
    pine = found_utility(ann, "Pine PUD")
    level = each(table_field([(100, "2.5"), (1_000, "2.5")]), table_of_size(200))
    lake = "{pine}/reservoirs/{rate_pine_lake(ann, pine, level).text_at("id")}"
    done = await_result(ann, submit_flat(ann, lake, "Half full", 500))
    expect done.json_at("firm_energy_kwh") == "1250.00" and done.int_at("spill_days") == 315
  })
}
