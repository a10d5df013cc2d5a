// Runs the built server with little memory, fills it until it refuses more, and starts it again
// under the same limit. Whatever it accepted has to fit when it's read back.
import error
import tasks
import web
import ./support/bodies { flat_curve, Lake, single_rate, wet_lake }
import ./support/clients { found_utility, sign_up, store }
import ./support/program

// What each utility stores.
data Filling { years: Int, reservoirs: Int, curves_each: Int = 0 }

// A list that grows by doubling has the most spare room just past a power of two, as 12, 45 and 180
// years' days are.
const fillings: List<Filling> = [
  Filling { years: 12, reservoirs: 100 },
  Filling { years: 45, reservoirs: 20 },
  Filling { years: 60, reservoirs: 20 },
  Filling { years: 180, reservoirs: 5 },
  Filling { years: 200, reservoirs: 5 },
  Filling { years: 130, reservoirs: 1, curves_each: 1_000 },
]

// Something that the server accepted, and a client who may read it.
data Kept { api: web.Client, path: Url }

fn fill_utility(planner: Str, filling: Filling, edit kept: List<Kept>) {
  api = sign_up(planner)
  utility = found_utility(api)
  lake = Lake { ..wet_lake(filling.years), name: "Lake", rating: single_rate(1) }.body()
  curve = flat_curve(500, size: 366)
  for _ in 0..filling.reservoirs {
    path = store(api, "{utility}/reservoirs", lake)
    kept.push(Kept { api: copy api, path: copy path })
    tasks.each_index(filling.curves_each, max_tasks: 32, _ => {
      _ = store(api, "{path}/backtests", curve)
    })
  }
}

fn fill_until_refused(filling: Filling) -> List<Kept> {
  var kept = List<Kept>()
  for number in 0..100 {
    fill_utility("planner{number}", filling, edit kept) catch error.Error(e) {
      if number < 3 { panic("the server refused more before it was full: {e}") }
      return kept
    }
  }

  panic("the server never filled up")
}

fn main() {
  for filling in fillings {
    Log.line("filling the store with {filling}")
    var server = program.start("64M")
    kept = fill_until_refused(filling)

    server = program.restart(server, "64M")
    for Kept { api, path } in kept { _ = api.get(path) }
    program.discard(server)
  }
}
