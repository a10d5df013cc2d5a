// Customers who store whatever they can, all at once, until the server takes nothing more. It then
// has to keep its promises to them, and to someone who has the largest trace that there can be.
import random
import tasks
import web
import ./bodies { by_table, copy_body, days_in, flat_curve, Lake, max_volume, Point, table_of }
import ./clients { await_results, copy_if_room, found_utility, sign_up, store, store_if_room }
import ./filling { check_can_download, leave_room }
import ./program

// What a customer stores. Large numbers and long names take the most room.
pub data Habit { years: Int, has_large_numbers: Bool, has_long_names: Bool, curves_per_lake: Int }

// 130 years are just past a power of two, where a list that grows by doubling has most spare room.
pub fn draw_habit(edit rng: random.Rng) -> Habit {
  Habit {
    years: rng.choice([1, 12, 60, 130, 200]) else panic("there's a choice"),
    has_large_numbers: rng.below(2) == 0,
    has_long_names: rng.below(2) == 0,
    curves_per_lake: rng.choice([0, 30, 600]) else panic("there's a choice"),
  }
}

fn Habit.name(self) -> Text {
  if @has_long_names { "🌊".repeat(120) } else { "a" }
}

fn Habit.volume(self) -> Int {
  if @has_large_numbers { max_volume } else { 60 }
}

fn high_rates() -> List<Point> { table_of([(0, 9_000), (max_volume, 10_000)]) }

fn Habit.lake(self) -> Text {
  Lake {
    name: @name(),
    dead_pool: 0,
    flood_pool_top: @volume(),
    turbine_capacity: @volume() / 2,
    rating: by_table(high_rates()),
    initial_storage: @volume(),
    inflows: List.filled(days_in(@years), @volume()),
  }.body()
}

// A lake, and how many curves it accepted.
data Owed { api: web.Client, lake: Url, curves: Int }

// Stores a lake and its curves, and copies them until that's refused, or the utility is at its
// limits.
fn sweep(api: web.Client, utility: Url, habit: Habit) -> List<Owed> {
  lake = store_if_room(api, "{utility}/reservoirs", habit.lake()) else return []
  curve = flat_curve(habit.volume(), habit.name())
  curves = tasks
    .map_index(
      habit.curves_per_lake,
      max_tasks: 8,
      _ => store_if_room(api, "{lake}/backtests", curve),
    )
    .count(backtest => backtest is not none)

  var owed: List<Owed> = [Owed { api, lake, curves }]
  while owed.size < 100 and (owed.size + 1) * curves <= 10_000 {
    copied = copy_if_room(api, utility, lake, copy_body(habit.name(), high_rates())) else break
    owed.push(Owed { api, lake: copied, curves })
  }

  owed
}

// Each write stores its idempotency key and its reply, though it changes nobody's role.
fn store_keys_until_refused(api: web.Client, utility: Url, name: Str) {
  tasks.each_index(8, sender => {
    for number in 0..12_000 {
      sent = api.send("{utility}/people/{name}", web.Request {
        method: "PUT",
        headers: [("idempotency-key", "{sender}-{number}")],
        body: :json(`{"role":"admin"}`),
      })

      if sent.status() is some(503 | 507) { return }
      if sent.status() != some(200) { panic("a write got {sent}") }
    }
  })
}

pub fn check_mix(habits: [Habit], room_percent: Int, is_killed: Bool) {
  Log.line("filling {room_percent}% of the server with {habits}")
  var server = program.start("128M")
  bo = sign_up("bo")
  largest = Habit { years: 200, has_large_numbers: true, has_long_names: true, curves_per_lake: 1 }
  lake = store(bo, "{found_utility(bo)}/reservoirs", largest.lake())
  backtest = store(bo, "{lake}/backtests", flat_curve(max_volume))
  await_results(bo, lake, 1)

  customers = List.filled_by(habits.size, number => sign_up("planner{number}"))
  utilities = customers.map(api => found_utility(api))
  leave_room(room_percent)
  owed = tasks.map_index(habits.size, at => sweep(customers[at], utilities[at], habits[at]))
  check_can_download("bo", backtest)

  tasks.each_index(habits.size, at => {
    store_keys_until_refused(customers[at], utilities[at], "planner{at}")
  })

  if is_killed { server = program.restart(server, "128M") }
  for lakes in owed {
    check_can_download("bo", backtest)
    for one in lakes { await_results(one.api, one.lake, one.curves) }
  }

  server = program.restart(server, "128M")
  check_can_download("bo", backtest)
  program.discard(server)
}

// A server that's full of these still has room for an account, and has to after a restart too.
pub fn check_restart_is_no_fuller(habit: Habit) {
  var server = program.start("128M")
  ann = sign_up("ann")
  for _ in 0..3 {
    for one in sweep(ann, found_utility(ann), habit) { await_results(ann, one.lake, one.curves) }
  }

  server = program.restart(server, "128M")
  _ = sign_up("bo")
  program.discard(server)
}
