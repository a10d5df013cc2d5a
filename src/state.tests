// These tests break each rule in `State.rules` on purpose. The routes never do, so nothing else
// would notice if a rule were weakened.
import ./inflow { InflowRecord }
import ./samples { date }
import ./water { AcreFeet, Dam }

const lake: ReservoirKey = ("pine", "lake")
const done: BacktestKey = ("pine", "lake", "done")
const queued: BacktestKey = ("pine", "lake", "queued")

fn person(role: Role) -> Private<Person> { Private("pine", Person { name: "someone", role }) }

fn reservoir(name: Name) -> Private<Reservoir> {
  site = Site {
    dam: Dam { dead_pool: 0, flood_pool_top: 9, turbine_capacity: 1 },
    rating: :single(1),
    initial_storage: 0,
    record: InflowRecord { first_day: date("1963-01-01"), inflows: List<AcreFeet>.filled(365, 0) },
  }

  Private("pine", Reservoir { name, site })
}

fn backtest(name: Name) -> Private<Backtest> {
  curve = Curve { targets: List<AcreFeet>.filled(365, 0) }
  Private("pine", Backtest {
    name,
    submitter: "bo",
    submitter_name: "bo",
    submitted_at: Moment.epoch(),
    curve,
  })
}

fn outcome(spill_days: Size, short_days: Size? = none) -> Private<Outcome> {
  Private("pine", Outcome { firm_energy: 0, spill_days, yearly_energy: [0], short_days })
}

// A utility where Ann is the admin and Bo is a planner.
fn pine_state() -> State {
  var state = State {}
  state.utilities.put("pine", Private("pine", Utility { name: "Pine PUD", founder: "ann" }))
  state.people.put(("pine", "ann"), person(:admin))
  state.people.put(("pine", "bo"), person(:planner))
  state.reservoirs.put(lake, reservoir("Lake"))
  for key in [done, queued] { state.backtests.put(key, backtest("Curve")) }
  state.outcomes.put(done, outcome(0))
  state
}

fn is_allowed(user_id: Str, make_edit: fn(edit State)) -> Bool {
  is_allowed_from(pine_state(), user_id, make_edit)
}

// Returns whether the rules let `user_id` make this edit. A job's `user_id` is "".
fn is_allowed_from(before: State, user_id: Str, make_edit: fn(edit State)) -> Bool {
  var after = copy before, tx = saved_state.fake_tx(user_id, Moment.epoch())
  make_edit(edit after)
  saved_state.run_rules(before, after, edit tx)
  tx.broken_rule is none
}

test "a utility can't be removed" {
  expect not is_allowed("ann", state => state.utilities.remove("pine"))
}

test "only an admin gives out roles or removes others" {
  user = each("ann", "bo", "cy", "")
  expect is_allowed(user, state => state.people.put(("pine", "cy"), person(:planner)))
    == (user == "ann")
  expect is_allowed(user, state => state.people.put(("pine", "bo"), person(:admin)))
    == (user == "ann")
  expect is_allowed(user, state => state.people.remove(("pine", "bo"))) == (user is "ann" | "bo")
}

test "a reservoir is added by its utility, and never edited" {
  user = each("ann", "bo", "cy", "")
  expect is_allowed(user, state => state.reservoirs.put(("pine", "pond"), reservoir("Pond")))
    == (user is "ann" | "bo")
  expect not is_allowed(user, state => state.reservoirs.put(lake, reservoir("Renamed")))
}

test "a reservoir is removed by an admin, with all that's under it" {
  user = each("ann", "bo")
  expect not is_allowed(user, state => state.reservoirs.remove(lake))
  expect (user == "ann") == is_allowed(user, state => {
    state.reservoirs.remove(lake)
    state.backtests.clear()
    state.outcomes.clear()
  })
}

test "a backtest is added or removed by its utility, and never edited" {
  user = each("bo", "cy", "")
  expect is_allowed(user, state => state.backtests.put(("pine", "lake", "new"), backtest("New")))
    == (user == "bo")
  expect is_allowed(user, state => state.backtests.remove(queued)) == (user == "bo")
  expect not is_allowed(user, state => state.backtests.put(queued, backtest("Renamed")))
  expect not is_allowed(
    user,
    state => state.backtests.put(("pine", "gone", "new"), backtest("New")),
  )
}

test "only a job saves a result, which keeps its figures and lasts as long as its backtest" {
  user = each("ann", "")
  expect is_allowed(user, state => state.outcomes.put(queued, outcome(1))) == (user == "")
  expect not is_allowed(user, state => state.outcomes.put(done, outcome(1)))
  expect not is_allowed(user, state => state.outcomes.remove(done))
  expect not is_allowed(user, state => state.backtests.remove(done))
  expect not is_allowed(user, state => state.outcomes.put(("pine", "lake", "gone"), outcome(1)))
}

test "only a job gives an earlier result its short days, and those never change" {
  user = each("ann", "")
  expect is_allowed(user, state => state.outcomes.put(done, outcome(0, 5))) == (user == "")
  expect not is_allowed(user, state => state.outcomes.put(done, outcome(1, 5)))

  var counted = pine_state()
  counted.outcomes.put(done, outcome(0, 5))
  for other in [outcome(0, 6), outcome(0)] {
    expect not is_allowed_from(counted, user, state => state.outcomes.put(done, other))
  }
}

test "a utility has at most 500 people, 100 reservoirs and 10,000 backtests" {
  extra = each(0, 1)
  (pond, curve) = (reservoir("Pond"), backtest("Curve"))
  verdicts = [
    is_allowed(
      "ann",
      state => for i in 2..500 + extra { state.people.put(("pine", "{i}"), person(:planner)) },
    ),
    is_allowed(
      "ann",
      state => for i in 1..100 + extra { state.reservoirs.put(("pine", "{i}"), pond) },
    ),
    is_allowed(
      "ann",
      state => for i in 2..10_000 + extra { state.backtests.put(("pine", "lake", "{i}"), curve) },
    ),
  ]

  expect verdicts.all(verdict => verdict == (extra == 0))
}

test "a full utility uses up none of another's room" {
  (pond, curve, full) = (reservoir("Pond"), backtest("Curve"), each("ash", "yew"))
  var before = pine_state()
  for i in 0..500 { before.people.put((full, "{i}"), person(:admin)) }
  for i in 0..100 { before.reservoirs.put((full, "{i}"), pond) }
  for i in 0..10_000 { before.backtests.put((full, "0", "{i}"), curve) }

  expect is_allowed_from(before, "ann", state => {
    state.people.put(("pine", "cy"), person(:planner))
    state.reservoirs.put(("pine", "pond"), pond)
    state.backtests.put(("pine", "lake", "new"), curve)
  })

  // Nor do its admins stand in for the other's.
  expect not is_allowed_from(before, "ann", state => state.people.remove(("pine", "ann")))
}
