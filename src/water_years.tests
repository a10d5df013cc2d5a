// Records that don't start on 1 January, from the request to the trace.
import server/scenarios
import ./clients { add_site, await_result, found_utility, sign_up, submit_curve, with_server }
import ./inflow { InflowRecord }
import ./samples { date, pine_lake }
import ./site { Site }
import ./water { AcreFeet }

with scenarios

test "water years run from 1 October, while the curve still runs from 1 January" {
  with_server(() => {
    inflows = List<AcreFeet>.filled(366, 10) + List<AcreFeet>.filled(365, 4)
    record = InflowRecord { first_day: date("1963-10-01"), inflows }
    site = Site { ..pine_lake(inflows), record }

    // The pool is drawn down from October through December, and refills in January. So each water
    // year releases just its own inflow.
    ann = sign_up("ann")
    lake = add_site(ann, found_utility(ann, "Pine PUD"), site)
    backtest = submit_curve(ann, lake, "Seasonal", List.filled(273, 500) + List.filled(92, 400))
    done = await_result(ann, backtest)
    expect done.json_at("years")
      == `[{"first_day":"1963-10-01","energy_kwh":9150.00},`
        + `{"first_day":"1964-10-01","energy_kwh":3650.00}]`
    expect done.json_at("firm_energy_kwh") == "3650.00"

    trace = ann.get("{backtest}/trace.csv")
    lines = trace.body.lines()
    expect lines[1] == "1963-10-01,500,10,50,0,460,400,125.00"
    expect lines[93] == "1964-01-01,400,10,0,0,410,500,0.00"
    expect lines[366] == "1964-09-30,500,10,10,0,500,500,25.00"
    expect lines[367] == "1964-10-01,500,4,50,0,454,400,125.00"
  })
}
