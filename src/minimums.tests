// A reservoir's minimum release, from the request to the trace.
import server/scenarios { Reply, TestClient, stored_rows, wait }
import ./clients {
  add_copy, add_site, await_result, column, flat_curve, found_utility, reservoir_body, sign_up,
  submit_flat, with_server,
}
import ./samples { cedar_lake, pine_lake, table_a, wet_then_dry, with_minimum }
import ./site { Site }
import ./water { AcreFeet }

with scenarios

// Returns the result and the trace's lines for a curve that has one target all year.
fn replay_flat(planner: TestClient, lake: Str, target: Int) -> (Reply, List<Text>) {
  backtest = submit_flat(planner, lake, "Flat", target)
  done = await_result(planner, backtest)
  trace = planner.get("{backtest}/trace.csv")
  (done, trace.body.lines().map(line => copy line))
}

// Stores the site for a new planner, and replays such a curve against it.
fn replay_on(site: Site, target: Int) -> (Reply, List<Text>) {
  ann = sign_up("ann")
  replay_flat(ann, add_site(ann, found_utility(ann, "Pine PUD"), site), target)
}

// Stores Cedar Lake with this text in place of its minimum's field.
fn store_cedar_lake(planner: TestClient, utility: Str, field: Str) -> Reply {
  body = reservoir_body("Cedar Lake", cedar_lake())
  planner.post("{utility}/reservoirs", body.replace(`"minimum_release":0,`, field))
}

test "a minimum is shown with its reservoir, and is released while the pool refills" {
  with_server(() => {
    ann = sign_up("ann")
    pine = found_utility(ann, "Pine PUD")
    stored = store_cedar_lake(ann, pine, `"minimum_release":7,`)
    lake = "{pine}/reservoirs/{stored.text_at("id")}"
    expect stored.status() == 201 and stored.int_at("minimum_release") == 7
    expect ann.get(lake).body == stored.body
    expect ann.get("{pine}/reservoirs").json_at("items.0") == stored.body

    (done, lines) = replay_flat(ann, lake, 900)
    expect done.json_at("years.0.energy_kwh") == "17250.00"
    expect done.json_at("years.1.energy_kwh") == "9150.00"
    expect done.int_at("spill_days") == 0
    expect lines[0] == "date,starting_storage,inflow,release,spill,ending_storage,target,energy_kwh"
    expect lines[1] == "1963-01-01,500,20,7,0,513,900,17.50"
    expect lines[30] == "1963-01-30,877,20,7,0,890,900,17.50"
    expect lines[31] == "1963-01-31,890,20,10,0,900,900,25.00"
    expect lines[32] == "1963-02-01,900,20,20,0,900,900,50.00"
  })
}

test "a minimum takes the place of a smaller release" {
  with_server(() => {
    (_, lines) = replay_on(Site { ..with_minimum(cedar_lake(), 7), initial_storage: 883 }, 900)
    expect lines[1] == "1963-01-01,883,20,7,0,896,900,17.50"
  })
}

test "a minimum that's more than the inflow draws the pool down" {
  with_server(() => {
    (done, lines) = replay_on(with_minimum(cedar_lake(), 11), 900)
    expect lines[366..].all(line => line.split(',').get(3) == "11")
    expect lines[366] == "1964-01-01,900,10,11,0,899,900,27.50"
    expect lines[731] == "1964-12-31,535,10,11,0,534,900,27.50"
    expect done.json_at("years.0.energy_kwh") == "17250.00"
    expect done.json_at("years.1.energy_kwh") == "10065.00"
    expect done.contains(`"firm_energy_kwh":10065.00,"average_energy_kwh":13657.50,`)
  })
}

test "in a drought, a minimum stops at the dead pool" {
  with_server(() => {
    (done, lines) = replay_on(with_minimum(pine_lake(wet_then_dry()), 7), 500)
    expect lines[432] == "1964-03-07,108,0,7,0,101,500,17.50"
    expect lines[433] == "1964-03-08,101,0,1,0,100,500,2.50"
    expect lines[434..].all(line => line.ends_with(",100,0,0,0,100,500,0.00"))
    expect done.json_at("firm_energy_kwh") == "2250.00" and done.int_at("short_days") == 299
  })
}

test "short days are shown wherever spill days are, and don't change the ranking" {
  with_server(() => {
    ann = sign_up("ann")
    site = with_minimum(pine_lake(List<AcreFeet>.filled(300, 20) + List<AcreFeet>.filled(65, 0)), 7)
    lake = add_site(ann, found_utility(ann, "Pine PUD"), site)
    for (target, short_days) in [(100, 65), (900, 0)] {
      accepted = ann.post("{lake}/backtests", flat_curve("{target}", target))
      expect accepted.status() == 202 and accepted.contains(`"short_days":null`)
      done = await_result(ann, "{lake}/backtests/{accepted.text_at("id")}")
      expect done.int_at("short_days") == short_days
    }

    ranking = ann.get("{lake}/ranking")
    expect column(ranking, "name") == ["100", "900"] and column(ranking, "rank") == ["1", "2"]
    expect column(ranking, "firm_energy_kwh") == ["16000.00", "15137.50"]
    expect column(ranking, "short_days") == ["65", "0"]

    copied = add_copy(ann, lake, "By head", :by_storage(table_a()))
    wait(10s)
    for path in [lake, copied] {
      expect column(ann.get("{path}/backtests"), "short_days") == ["0", "65"]
    }
  })
}

test "a day that releases just the minimum isn't short, even if it ends at the dead pool" {
  (minimum, initial_storage, second_day, short_days) = each(
    (7, 114, "107,0,7,0,100", 363),
    (7, 113, "106,0,6,0,100", 364),
    (0, 114, "114,0,0,0,114", 0),
  )
  with_server(() => {
    dry = with_minimum(pine_lake(List<AcreFeet>.filled(365, 0)), minimum)
    (done, lines) = replay_on(Site { ..dry, initial_storage }, 500)
    expect lines[2].starts_with("1963-01-02,{second_day},")
    expect done.int_at("short_days") == short_days
  })
}

test "a minimum may be the whole turbine capacity" {
  (minimum, energy, spill_days) = each((0, "44600.00", 356), (50, "45625.00", 315))
  with_server(() => {
    (done, _) = replay_on(with_minimum(pine_lake(List<AcreFeet>.filled(365, 60)), minimum), 1_000)
    expect done.json_at("firm_energy_kwh") == energy and done.int_at("spill_days") == spill_days
  })
}

test "a minimum that isn't a whole number from 0 to the turbine capacity is refused" {
  with_server(() => {
    ann = sign_up("ann")
    pine = found_utility(ann, "Pine PUD")
    before = stored_rows()
    for bad in ["51", "-1", "2.5", `"7"`, "null", "1000000001"] {
      reply = store_cedar_lake(ann, pine, "\"minimum_release\":{bad},")
      expect (bad, reply.status(), reply.text_at("field")) == (bad, 400, "minimum_release")
    }

    expect stored_rows() == before
  })
}

test "a minimum that's 0 or left out is shown as 0, and releases nothing" {
  with_server(() => {
    ann = sign_up("ann")
    pine = found_utility(ann, "Pine PUD")
    stored = store_cedar_lake(ann, pine, each(`"minimum_release":0,`, ""))
    expect stored.json_at("minimum_release") == "0"

    (_, lines) = replay_flat(ann, "{pine}/reservoirs/{stored.text_at("id")}", 900)
    expect lines[1] == "1963-01-01,500,20,0,0,520,900,0.00"
  })
}
