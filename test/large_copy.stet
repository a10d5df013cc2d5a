// Runs the built server on a copy of nearly as many curves as a utility has room for. It mustn't
// hold up a single run, and has to finish after a kill.
import tasks
import time { Date }
import web
import ./support/bodies { flat_curve, Lake, pine_copy, single_rate }
import ./support/clients {
  add_planner, await_results, copy_if_room, count_done, delete, found_utility, Listed, Page, post,
  sign_up, store,
}
import ./support/program

const day_count = 21_915  // from 1961 through 2020

fn sixty_year_lake() -> Lake {
  Lake {
    name: "Lake",
    rating: single_rate(2),
    first_day: Date { year: 1961, month: 1, day: 1 },
    inflows: List.filled_by(day_count, day => day % 70),
  }
}

fn submit(api: web.Client, lake: Url, target: Int) -> Url {
  store(api, "{lake}/backtests", flat_curve(target, size: 366))
}

fn main() {
  var server = program.start()
  (ann, bo) = (sign_up("ann"), sign_up("bo"))
  utility = found_utility(ann)
  add_planner(ann, utility, "bo")
  lake = store(ann, "{utility}/reservoirs", sixty_year_lake().body())
  backtests = tasks.map_index(5_001, max_tasks: 20, number => {
    submit(if number % 2 == 0 { ann } else { bo }, lake, 100 + number % 900)
  })

  await_results(ann, lake, 5_001, limit: 5m)

  refused = post(bo, "{lake}/copies", pine_copy())
  if refused.status() != some(409) { panic("a copy past the limit didn't get 409") }
  if ann.get_json<Page>("{utility}/reservoirs").items.size != 1 { panic("a refused copy was kept") }

  for backtest in backtests[..2] { delete(ann, backtest) }
  copied = copy_if_room(bo, utility, lake, pine_copy()) else panic("the copy was refused")
  single = submit(ann, lake, 500)
  for _ in 0..6_000 {
    if ann.get_json<Listed>(single).status == "done" { break }
    _ = tasks.sleep(10ms)
  }

  if ann.get_json<Listed>(single).status != "done" or count_done(bo, copied) >= 2_500 {
    panic("the copy held up a single run")
  }

  server = program.restart(server)
  await_results(bo, copied, 4_999, limit: 5m)
  program.discard(server)
}
