import server/scenarios { kill, start }
import ./clients {
  add_person, add_reservoir, found_utility, sample_reservoir, sign_up, with_server,
}

with scenarios

test "a reservoir is kept until an admin deletes it" {
  with_server(() => {
    ann = sign_up("ann")
    pine = found_utility(ann, "Pine PUD")
    bo = add_person(ann, pine, "bo", "planner")
    lake = add_reservoir(bo, pine, "Pine Lake")

    kill()
    start([])
    shown = ann.get(lake)
    expect shown.body.ends_with(
      `"name":"Pine Lake","dead_pool":100,"flood_pool_top":1000,"turbine_capacity":50,`
        + `"kwh_per_acre_foot":2.50,"initial_storage":500,"first_day":"1963-01-01","years":2}`
    )
    expect bo.get("{pine}/reservoirs").json_at("items.0") == shown.body

    expect bo.delete(lake).status() == 403
    expect ann.delete(lake).status() == 204
    expect ann.get(lake).status() == 404
    expect ann.delete(lake).status() == 404
  })
}

test "a reservoir that can't be replayed is refused, with the field at fault" {
  with_server(() => {
    ann = sign_up("ann")
    pine = found_utility(ann, "Pine PUD")
    for (good, bad, field) in [
      (`"flood_pool_top":1000`, `"flood_pool_top":99`, "flood_pool_top"),
      (`"initial_storage":500`, `"initial_storage":99`, "initial_storage"),
      (`"initial_storage":500`, `"initial_storage":1001`, "initial_storage"),
      (`"turbine_capacity":50`, `"turbine_capacity":1000000001`, "turbine_capacity"),
      (`"kwh_per_acre_foot":2.50`, `"kwh_per_acre_foot":0`, "kwh_per_acre_foot"),
      ("1963-01-01", "1963-02-30", "first_day"),
      ("1963-01-01", "1961-01-01", "inflows"),  // No leap day falls in those two years.
      ("[60,", "[", "inflows"),
      ("[60,", "[-1,", "inflows[0]"),
      ("[60,", "[0.5,", "inflows[0]"),
    ] {
      reply = ann.post("{pine}/reservoirs", sample_reservoir("Pine Lake").replace(good, bad))
      expect reply.status() == 400 and reply.text_at("field") == field
    }

    expect ann.get("{pine}/reservoirs").int_at("items.size") == 0
  })
}
