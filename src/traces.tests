import tasks
import server/scenarios { set_disk_fault }
import ./clients {
  add_reservoir, add_site, await_result, found_utility, sign_up, submit_flat, with_server,
}
import ./samples { pine_lake, table_a, table_of, wet_then_dry, with_minimum }
import ./water { AcreFeet }

with scenarios

test "a trace has a row for each day of the record" {
  with_server(() => {
    ann = sign_up("ann")
    lake = add_reservoir(ann, found_utility(ann, "Pine PUD"), "Pine Lake")
    backtest = submit_flat(ann, lake, "Half full", 500)
    _ = await_result(ann, backtest)

    reply = ann.get("{backtest}/trace.csv")
    expect reply.header("content-type") == "text/csv; charset=utf-8"
    expect reply.header("content-disposition").starts_with("attachment")

    lines = reply.body.lines()
    expect lines.size == 1 + 731
    expect lines[0] == "date,starting_storage,inflow,release,spill,ending_storage,target,energy_kwh"
    expect lines[1] == "1963-01-01,500,60,50,0,510,500,125.00"
    expect lines[50] == "1963-02-19,990,60,50,0,1000,500,125.00"
    expect lines[51] == "1963-02-20,1000,60,50,10,1000,500,125.00"
    expect lines[366] == "1964-01-01,1000,0,50,0,950,500,125.00"
    expect lines[731] == "1964-12-31,500,0,0,0,500,500,0.00"
  })
}

test "with a table, each day is rated by its storage, and the trace shows the rate" {
  with_server(() => {
    ann = sign_up("ann")
    site = Site { ..pine_lake(wet_then_dry()), rating: :by_storage(table_a()) }
    backtest =
      submit_flat(ann, add_site(ann, found_utility(ann, "Pine PUD"), site), "Half full", 500)
    done = await_result(ann, backtest)
    expect done.contains(
      `"firm_energy_kwh":1248.00,"average_energy_kwh":26187.50,"spill_days":315,`
    )
    expect done.json_at("years.0.energy_kwh") == "51127.00"
    expect done.json_at("years.1.energy_kwh") == "1248.00"

    trace = ann.get("{backtest}/trace.csv")
    lines = trace.body.lines()
    expect lines[0]
      == "date,starting_storage,inflow,release,spill,ending_storage,target,energy_kwh,"
        + "kwh_per_acre_foot"
    expect lines[1] == "1963-01-01,500,60,50,0,510,500,107.50,2.15"
    expect lines[51] == "1963-02-20,1000,60,50,10,1000,500,142.50,2.85"
    expect lines[366] == "1964-01-01,1000,0,50,0,950,500,141.00,2.82"
    expect lines[376] == "1964-01-11,500,0,0,0,500,500,0.00,2.14"
  })
}

test "a day's mean storage is rounded down before it's rated" {
  with_server(() => {
    ann = sign_up("ann")
    site = Site {
      ..pine_lake(List<AcreFeet>.filled(365, 51)),
      initial_storage: 406,
      rating: :by_storage(table_of([(100, 1), (1_000, 19)])),
    }

    backtest = submit_flat(ann, add_site(ann, found_utility(ann, "Pine PUD"), site), "Low", 100)
    _ = await_result(ann, backtest)
    expect ann.get("{backtest}/trace.csv").body.lines()[1]
      == "1963-01-01,406,51,50,0,407,100,356.00,7.12"
  })
}

test "a trace that's sent in parts goes on from each part's last day" {
  with_server(() => {
    ann = sign_up("ann")
    inflows = List<AcreFeet>.filled(1_461, 8) + List<AcreFeet>.filled(365, 0)
    lake = add_site(ann, found_utility(ann, "Pine PUD"), with_minimum(pine_lake(inflows), 7))
    backtest = submit_flat(ann, lake, "High", 900)
    done = await_result(ann, backtest)
    expect List.filled_by(done.int_at("years.size"), at => done.json_at("years.{at}.energy_kwh"))
      == ["6387.50", "7232.50", "7300.00", "7300.00", "2000.00"]
    expect done.contains(
      `"firm_energy_kwh":2000.00,"average_energy_kwh":6044.00,"spill_days":0,"short_days":251`
    )

    trace = ann.get("{backtest}/trace.csv")
    lines = trace.body.lines()
    expect lines.size == 1 + 1_826 and lines.count(line => line.starts_with("date,")) == 1
    expect lines[1_500] == "1967-02-08,634,0,7,0,627,900,17.50"
    expect lines[1_501] == "1967-02-09,627,0,7,0,620,900,17.50"
  })
}

test "a backtest that's still queued has no trace, and no rank" {
  with_server(() => {
    ann = sign_up("ann")
    lake = add_reservoir(ann, found_utility(ann, "Pine PUD"), "Pine Lake")
    set_disk_fault(:slow(2s))  // The result takes this long to save.
    backtest = submit_flat(ann, lake, "Half full", 500)

    refused = ann.get("{backtest}/trace.csv")
    expect refused.status() == 409 and refused.text_at("error") == "not_done"
    expect ann.get("{lake}/ranking").int_at("items.size") == 0
    expect ann.get("{lake}/backtests").text_at("items.0.status") == "queued"
  })
}

// The access test knows a leak by a name, and a trace has none.
test "an outsider can't download a trace, by its own path or through their utility's" {
  with_server(() => {
    (ann, bo) = (sign_up("ann"), sign_up("bo"))
    (pine, oak) = (found_utility(ann, "Pine PUD"), found_utility(bo, "Oak PUD"))
    backtest = submit_flat(ann, add_reservoir(ann, pine, "Pine Lake"), "Half full", 500)
    _ = await_result(ann, backtest)

    expect bo.get("{backtest}/trace.csv").status() == 404
    expect bo.get("{backtest.replace(pine, oak)}/trace.csv").status() == 404
  })
}
