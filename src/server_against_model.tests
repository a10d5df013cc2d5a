// Compares the whole server with the slow model, from the request to the trace.
import json
import random
import server/scenarios
import ./clients { add_site, await_result, found_utility, sign_up, submit_curve, with_server }
import ./model
import ./samples { date }

with scenarios

test "the server's result and trace are the slow model's, with any first day, rating or minimum" {
  first_day = date(each("1963-10-01", "1964-02-29", "1899-03-31", "1999-12-31"))
  var rng = random.new(u64(first_day.year))
  (drawn, targets) = model.draw(edit rng, first_day, 5, each(365, 366))
  has_table = each(false, true)
  rated = if has_table { model.with_drawn_table(edit rng, drawn) } else { drawn }
  site = if each(false, true) { model.with_drawn_minimum(edit rng, rated) } else { rated }
  expected = model.replay(site, targets)

  with_server(() => {
    ann = sign_up("ann")
    lake = add_site(ann, found_utility(ann, "Pine PUD"), site)
    backtest = submit_curve(ann, lake, "Seasonal", targets)
    done = await_result(ann, backtest)
    expect done.json_at("targets") == json.encode(targets)
    expect done.json_at("firm_energy_kwh") == "{expected.outcome.firm_energy}"
    expect done.json_at("average_energy_kwh")
      == "{expected.outcome.yearly_energy.sum().div(5, :down)}"
    expect done.int_at("spill_days") == expected.outcome.spill_days
    expect some(done.int_at("short_days")) == expected.outcome.short_days
    expect done.int_at("years.size") == 5
    for year, energy in expected.outcome.yearly_energy {
      expect done.text_at("years.{year}.first_day") == "{expected.year_starts[year]}"
      expect done.json_at("years.{year}.energy_kwh") == "{energy}"
    }

    trace = ann.get("{backtest}/trace.csv")
    rows = trace.body.lines()
    expect rows.size == 1 + expected.days.size
    for at, (on, day) in expected.days {
      rate = expected.rates[at]
      expect rows[1 + at]
        == "{on},{day.starting_storage},{day.inflow},{day.release},{day.spill},"
          + "{day.ending_storage},{day.target},{rate * day.release}"
          + if has_table { ",{rate}" } else { "" }
    }
  })
}
