// Records that don't start on 1 January, from the request to the trace.
import json
import random
import server/scenarios { TestClient }
import ./clients { add_site, await_result, found_utility, sign_up, with_server }
import ./inflow { InflowRecord }
import ./model
import ./samples { date }
import ./simulation { Site }
import ./water { AcreFeet, Dam }

with scenarios

// Stores the site, submits the curve, and returns the backtest's path.
fn submit(planner: TestClient, site: Site, targets: List<AcreFeet>) -> Text {
  backtests = "{add_site(planner, found_utility(planner, "Pine PUD"), site)}/backtests"
  curve = json.object().put("name", "Seasonal").put("targets", targets).finish()
  "{backtests}/{planner.post(backtests, curve).text_at("id")}"
}

test "water years run from 1 October, while the curve still runs from 1 January" {
  with_server(() => {
    site = Site {
      dam: Dam { dead_pool: 100, flood_pool_top: 1_000, turbine_capacity: 50 },
      rating: :single(2.5),
      initial_storage: 500,
      record: InflowRecord {
        first_day: date("1963-10-01"),
        inflows: List<AcreFeet>.filled(366, 10) + List<AcreFeet>.filled(365, 4),
      },
    }

    // The pool is drawn down from October through December, and refills in January. So each water
    // year releases just its own inflow.
    ann = sign_up("ann")
    backtest = submit(ann, site, List<AcreFeet>.filled(273, 500) + List<AcreFeet>.filled(92, 400))
    done = await_result(ann, backtest)
    expect done.json_at("years")
      == `[{"first_day":"1963-10-01","energy_kwh":9150.00},`
        + `{"first_day":"1964-10-01","energy_kwh":3650.00}]`
    expect done.json_at("firm_energy_kwh") == "3650.00"

    trace = ann.get("{backtest}/trace.csv")
    lines = trace.body.lines()
    expect lines[1] == "1963-10-01,500,10,50,0,460,400,125.00"
    expect lines[93] == "1964-01-01,400,10,0,0,410,500,0.00"
    expect lines[366] == "1964-09-30,500,10,10,0,500,500,25.00"
    expect lines[367] == "1964-10-01,500,4,50,0,454,400,125.00"
  })
}

test "the server's result and trace are the slow model's, wherever the record starts" {
  first_day = date(each("1963-10-01", "1964-02-29", "1899-03-31", "1999-12-31"))
  var rng = random.new(u64(first_day.year))
  (drawn, targets) = model.draw(edit rng, first_day, 5, each(365, 366))
  has_table = each(false, true)
  rated = if has_table { model.with_drawn_table(edit rng, drawn) } else { drawn }
  site = if each(false, true) { model.with_drawn_minimum(edit rng, rated) } else { rated }
  expected = model.replay(site, targets)

  with_server(() => {
    ann = sign_up("ann")
    backtest = submit(ann, site, targets)
    done = await_result(ann, backtest)
    expect done.json_at("targets") == json.encode(targets)
    expect done.json_at("firm_energy_kwh") == "{expected.outcome.firm_energy}"
    expect done.json_at("average_energy_kwh")
      == "{expected.outcome.yearly_energy.sum().div(5, :down)}"
    expect done.int_at("spill_days") == expected.outcome.spill_days
    expect some(done.int_at("short_days")) == expected.outcome.short_days
    expect done.int_at("years.size") == 5
    for year, energy in expected.outcome.yearly_energy {
      expect done.text_at("years.{year}.first_day") == "{expected.year_starts[year]}"
      expect done.json_at("years.{year}.energy_kwh") == "{energy}"
    }

    trace = ann.get("{backtest}/trace.csv")
    rows = trace.body.lines()
    expect rows.size == 1 + expected.days.size
    for at, (on, day) in expected.days {
      rate = expected.rates[at]
      expect rows[1 + at]
        == "{on},{day.starting_storage},{day.inflow},{day.release},{day.spill},"
          + "{day.ending_storage},{day.target},{rate * day.release}"
          + if has_table { ",{rate}" } else { "" }
    }
  })
}
