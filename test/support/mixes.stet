// Customers who store whatever they can, all at once, until the server takes nothing more. It then
// has to keep its promises to them, and to someone who has the largest trace that there can be.
import json { Json }
import random
import tasks
import web
import ./filling {
  await_results, check_can_download, days_in, enter, flat_curve, found_utility, store, try_post,
}

data Point is Json { storage: Int, kwh_per_acre_foot: Int }

const top = 1_000_000_000

// What a customer stores. Large numbers and long names take the most room.
pub data Habit { years: Int, has_large_numbers: Bool, has_long_names: Bool, curves_per_lake: Int }

// 130 years are just past a power of two, where a list that grows by doubling has most spare room.
pub fn draw_habit(edit rng: random.Rng) -> Habit {
  Habit {
    years: rng.choice([1, 12, 60, 130, 200]) else panic("there's a choice"),
    has_large_numbers: rng.below(2) == 0,
    has_long_names: rng.below(2) == 0,
    curves_per_lake: rng.choice([0, 30, 600]) else panic("there's a choice"),
  }
}

fn Habit.name(self) -> Text {
  if @has_long_names { "🌊".repeat(120) } else { "a" }
}

fn Habit.volume(self) -> Int {
  if @has_large_numbers { top } else { 60 }
}

fn Habit.rated(self) -> json.Writer {
  table = [
    Point { storage: 0, kwh_per_acre_foot: 9_000 },
    Point { storage: top, kwh_per_acre_foot: 10_000 },
  ]
  json.object().put("name", @name()).put("energy_table", table)
}

fn Habit.lake(self) -> Text {
  @rated()
    .put("dead_pool", 0)
    .put("flood_pool_top", @volume())
    .put("turbine_capacity", @volume() / 2)
    .put("initial_storage", @volume())
    .put("first_day", "1801-01-01")
    .put("inflows", List.filled(days_in(@years), @volume()))
    .finish()
}

// A lake, and how many curves it accepted.
data Owed { api: web.Client, lake: Url, curves: Int }

// Stores a lake and its curves, and copies them until that's refused, or the utility is at its
// limits.
fn sweep(api: web.Client, utility: Url, habit: Habit) -> List<Owed> {
  lake = store(api, "{utility}/reservoirs", habit.lake()) else return []
  curve = flat_curve(habit.volume(), habit.name())
  curves = tasks
    .map_index(habit.curves_per_lake, max_tasks: 8, _ => try_post(api, "{lake}/backtests", curve))
    .count(id => id is not none)

  var owed: List<Owed> = [Owed { api, lake, curves }]
  while owed.size < 100 and (owed.size + 1) * curves <= 10_000 {
    id = try_post(api, "{lake}/copies", habit.rated().finish()) else break
    owed.push(Owed { api, lake: "{utility}/reservoirs/{id}", curves })
  }

  owed
}

// Each write stores its idempotency key and its reply, though it changes nobody's role.
fn store_keys_until_refused(api: web.Client, utility: Url, name: Str) {
  tasks.each_index(8, sender => {
    for number in 0..12_000 {
      sent = api.send("{utility}/people/{name}", web.Request {
        method: "PUT",
        headers: [("idempotency-key", "{sender}-{number}")],
        body: :json(`{"role":"admin"}`),
      })

      if sent.status() is some(503 | 507) { return }
      if sent.status() != some(200) { panic("a write got {sent}") }
    }
  })
}

// Fills the server with lakes, and then frees this share of them. The less is freed, the fewer
// replays there are to wait for.
pub fn leave_room(percent: Int) {
  ann = enter("/join", "ann")
  lakes = filling.upload_until_refused(ann)
  for lake in lakes[..lakes.size * percent / 100] {
    _ = ann.request(lake, web.Request { method: "DELETE" })
  }
}

pub fn check_mix(habits: [Habit], room_percent: Int, is_killed: Bool) {
  Log.line("filling {room_percent}% of the server with {habits}")
  var server = filling.start("128M")
  bo = enter("/join", "bo")
  largest = Habit { years: 200, has_large_numbers: true, has_long_names: true, curves_per_lake: 1 }
  lake =
    store(bo, "{found_utility(bo)}/reservoirs", largest.lake()) else panic("a lake was refused")
  backtest = store(bo, "{lake}/backtests", flat_curve(top)) else panic("a curve was refused")
  await_results(bo, lake, 1)

  customers = List.filled_by(habits.size, number => enter("/join", "planner{number}"))
  utilities = customers.map(api => found_utility(api))
  leave_room(room_percent)
  owed = tasks.map_index(habits.size, at => sweep(customers[at], utilities[at], habits[at]))
  check_can_download("bo", backtest)

  tasks.each_index(habits.size, at => {
    store_keys_until_refused(customers[at], utilities[at], "planner{at}")
  })

  if is_killed { server = filling.restart(server, "128M") }
  for lakes in owed {
    check_can_download("bo", backtest)
    for one in lakes { await_results(one.api, one.lake, one.curves) }
  }

  server = filling.restart(server, "128M")
  check_can_download("bo", backtest)
  filling.discard(server)
}

// A server that's full of these still has room for an account, and has to after a restart too.
pub fn check_restart_is_no_fuller(habit: Habit) {
  var server = filling.start("128M")
  ann = enter("/join", "ann")
  for _ in 0..3 {
    for one in sweep(ann, found_utility(ann), habit) { await_results(ann, one.lake, one.curves) }
  }

  server = filling.restart(server, "128M")
  _ = enter("/join", "bo")
  filling.discard(server)
}
