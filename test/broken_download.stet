// A long trace breaks off if its backtest is deleted, or its reader loses access, while it's being
// sent. A scene can't test this, since its network doesn't make the server wait for a slow reader.
import web
import ./support/bodies { days_in, flat_curve, Lake, max_volume, single_rate }
import ./support/clients { add_planner, await_results, delete, found_utility, sign_up, store }
import ./support/program

type Meanwhile = nothing | backtest_deleted | reader_removed | reader_logs_out

// Its trace has over 6 MB, which is more than a connection's buffers hold.
fn largest_lake() -> Lake {
  Lake {
    flood_pool_top: max_volume,
    turbine_capacity: max_volume / 2,
    rating: single_rate(10_000),
    initial_storage: max_volume,
    inflows: List.filled(days_in(200), max_volume),
  }
}

// Returns the rest of the body, and whether it ended as a whole one does, with its last chunk.
fn read_on(take download: web.Call) -> (Text, Bool) {
  var rest = "", call = download
  loop {
    piece = call.next_text() catch _ { return (rest, false) }
    rest.add(piece else return (rest, true))
  }
}

fn check_download(meanwhile: Meanwhile) {
  server = program.start()
  (ann, bo) = (sign_up("ann"), sign_up("bo"))
  utility = found_utility(ann)
  add_planner(ann, utility, "bo")
  lake = store(ann, "{utility}/reservoirs", largest_lake().body())
  backtest = store(ann, "{lake}/backtests", flat_curve(max_volume))
  await_results(ann, lake, 1)

  var download = bo.open("{backtest}/trace.csv", web.Request {})
  if download.response.status != 200 { panic("the reply didn't begin with 200") }
  first = download.next_text() else panic("the trace is empty")
  match meanwhile {
    :nothing => {}
    :backtest_deleted => delete(ann, backtest)
    :reader_removed => delete(ann, "{utility}/people/bo")
    :reader_logs_out => _ = bo.request("/logout", web.Request { method: "POST" })
  }

  (rest, has_last_chunk) = read_on(download)
  trace = first + rest
  if meanwhile is :nothing {
    if not has_last_chunk or trace.lines().size != 1 + 73_049 { panic("the trace isn't whole") }
  } else if has_last_chunk or trace.contains("2000-12-31") {
    panic("the trace didn't break off after {meanwhile}")
  }

  program.discard(server)
}

fn main() {
  for meanwhile in Meanwhile.all { check_download(meanwhile) }
}
