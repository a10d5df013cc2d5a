// Two ways in which customers fill the server: by sweeps, and by uploads.
import tasks
import web
import ./filling {
  await_results, check_can_download, enter, flat_curve, found_utility, pine_lake, store, try_post,
}

const sweep_size = 300
const copy_body = """
  \{"name": "By head", "energy_table": [
    \{"storage": 0, "kwh_per_acre_foot": 1}, \{"storage": 1000, "kwh_per_acre_foot": 3}]}
  """

// A person whose lakes each have a whole sweep.
data Sweeper { api: web.Client, utility: Url, lakes: List<Url>, refusals: Int = 0 }

fn new_sweeper(name: Str) -> Sweeper {
  api = enter("/join", name)
  utility = found_utility(api)
  lake = store(api, "{utility}/reservoirs", pine_lake(60, day => day * 7919 % 90))
    else panic("the first lake was refused")
  tasks.each_index(sweep_size, max_tasks: 16, number => {
    _ = store(api, "{lake}/backtests", flat_curve(100 + number)) else panic("a curve was refused")
  })

  Sweeper { api, utility, lakes: [lake] }
}

// People take turns to copy a sweep, until each has been refused five times. At least `least`
// curves have to be accepted, and those of each person's first `lakes_awaited` have to finish.
pub fn check_sweeps(
  memory: Setting,
  people: Int,
  least: Int,
  is_killed: Bool,
  lakes_awaited: Size = 100,
) {
  var server = filling.start(memory)
  var sweepers = List.filled_by(people, number => new_sweeper("planner{number}"))
  while sweepers.any(sweeper => sweeper.refusals < 5) {
    for edit sweeper in sweepers {
      match try_post(sweeper.api, "{sweeper.lakes[0]}/copies", copy_body) {
        some(id) => sweeper.lakes.push("{sweeper.utility}/reservoirs/{id}")
        none => sweeper.refusals += 1
      }
    }
  }

  accepted = sweepers.sum(sweeper => sweeper.lakes.size) * sweep_size
  Log.line("{accepted} curves were accepted in {memory}")
  if accepted < least { panic("too few curves were accepted") }
  if is_killed { server = filling.restart(server, memory) }
  for sweeper in sweepers {
    for lake in sweeper.lakes.first_items(lakes_awaited) {
      await_results(sweeper.api, lake, sweep_size)
    }
  }

  filling.discard(server)
}

fn check_firm_energy(api: web.Client, backtest: Url) {
  if not api.get(backtest).text().contains(`"firm_energy_kwh":45625.00,`) {
    panic("the firm energy is wrong")
  }
}

// Ann has to get at least `least` lakes in, and mustn't keep bo from his results.
pub fn check_uploads(memory: Setting, least: Int) {
  var server = filling.start(memory)
  (ann, bo) = (enter("/join", "ann"), enter("/join", "bo"))
  lake = store(bo, "{found_utility(bo)}/reservoirs", pine_lake(200, _ => 60))
    else panic("the first lake was refused")
  first = store(bo, "{lake}/backtests", flat_curve(500)) else panic("the first curve was refused")
  await_results(bo, lake, 1)
  check_firm_energy(bo, first)

  var lakes = filling.upload_until_refused(ann)
  Log.line("{lakes.size} lakes were accepted in {memory}")
  if lakes.size < least { panic("too few lakes were accepted") }
  check_can_download("bo", first)
  _ = enter("/login", "ann")

  var again: Url? = none
  while again is none {
    _ = ann.request(lakes.pop() else panic("deleting made no room"), web.Request {
      method: "DELETE",
    })

    again = store(bo, "{lake}/backtests", flat_curve(500))
  }

  await_results(bo, lake, 2)
  check_firm_energy(bo, again else panic("the loop ends with a curve"))

  server = filling.restart(server, memory)
  check_can_download("bo", first)
  _ = enter("/login", "ann")
  filling.discard(server)
}
