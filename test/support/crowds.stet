// Two ways in which customers fill the server: by sweeps, and by uploads.
import tasks
import web
import ./bodies { days_in, flat_curve, Lake, pine_copy, wet_lake }
import ./clients {
  await_results, copy_if_room, delete, found_utility, log_in, sign_up, store, store_if_room,
}
import ./filling { check_can_download }
import ./program

const sweep_size = 300

// A person whose lakes each have a whole sweep.
data Sweeper { api: web.Client, utility: Url, lakes: List<Url>, refusals: Int = 0 }

fn new_sweeper(name: Str) -> Sweeper {
  api = sign_up(name)
  utility = found_utility(api)
  inflows = List.filled_by(days_in(60), day => day * 7919 % 90)
  lake = store(api, "{utility}/reservoirs", Lake { inflows }.body())
  tasks.each_index(sweep_size, max_tasks: 16, number => {
    _ = store(api, "{lake}/backtests", flat_curve(100 + number))
  })

  Sweeper { api, utility, lakes: [lake] }
}

// People take turns to copy a sweep, until each has been refused five times. At least `least`
// curves have to be accepted, and those of each person's first `lakes_awaited` have to finish.
pub fn check_sweeps(
  memory: Setting,
  people: Int,
  least: Int,
  is_killed: Bool,
  lakes_awaited: Size = 100,
) {
  var server = program.start(memory)
  var sweepers = List.filled_by(people, number => new_sweeper("planner{number}"))
  while sweepers.any(sweeper => sweeper.refusals < 5) {
    for edit sweeper in sweepers {
      match copy_if_room(sweeper.api, sweeper.utility, sweeper.lakes[0], pine_copy()) {
        some(copied) => sweeper.lakes.push(copied)
        none => sweeper.refusals += 1
      }
    }
  }

  accepted = sweepers.sum(sweeper => sweeper.lakes.size) * sweep_size
  Log.line("{accepted} curves were accepted in {memory}")
  if accepted < least { panic("too few curves were accepted") }
  if is_killed { server = program.restart(server, memory) }
  for sweeper in sweepers {
    for lake in sweeper.lakes.first_items(lakes_awaited) {
      await_results(sweeper.api, lake, sweep_size)
    }
  }

  program.discard(server)
}

fn check_firm_energy(api: web.Client, backtest: Url) {
  if not api.get(backtest).text().contains(`"firm_energy_kwh":45625.00,`) {
    panic("the firm energy is wrong")
  }
}

// Ann has to get at least `least` lakes in, and mustn't keep bo from his results.
pub fn check_uploads(memory: Setting, least: Int) {
  var server = program.start(memory)
  (ann, bo) = (sign_up("ann"), sign_up("bo"))
  lake = store(bo, "{found_utility(bo)}/reservoirs", wet_lake(200).body())
  first = store(bo, "{lake}/backtests", flat_curve(500))
  await_results(bo, lake, 1)
  check_firm_energy(bo, first)

  var lakes = filling.upload_until_refused(ann)
  Log.line("{lakes.size} lakes were accepted in {memory}")
  if lakes.size < least { panic("too few lakes were accepted") }
  check_can_download("bo", first)
  _ = log_in("ann")

  var again: Url? = none
  while again is none {
    delete(ann, lakes.pop() else panic("deleting made no room"))
    again = store_if_room(bo, "{lake}/backtests", flat_curve(500))
  }

  await_results(bo, lake, 2)
  check_firm_energy(bo, again else panic("the loop ends with a curve"))

  server = program.restart(server, memory)
  check_can_download("bo", first)
  _ = log_in("ann")
  program.discard(server)
}
