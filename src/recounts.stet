// Gives `short_days` to the results that an earlier release stored without it.
import tasks
import server/http
import server/private_rows { Private }
import server/rules
import ./access
import ./curve { Curve }
import ./definition { summarize, trace }
import ./outcome { Outcome }
import ./simulation
import ./site { Site }
import ./state { BacktestKey, database, State }
import ./valid

// Other writers wait for a batch, which takes about 20 ms on the longest record.
const batch_size = 10

// This looks at every result once after each start, and begins again if a change fails.
pub fn run_in_background(edit router: http.Router<Text>) { router.background(count_all) }

fn count_all() {
  var last: BacktestKey? = none
  while tasks.yield_now() {
    keys = database.state().outcomes.all().after(last).limit(batch_size).keys()
    last = keys.last() else return
    uncounted = keys.filter(key => is_uncounted(database.state(), key))
    if uncounted.is_empty() { continue }

    database.change(rules.no_caller(), (state, tx) => {
      // An earlier release may have filled the memory, and a count adds just a few bytes.
      tx.allow_when_full()
      count_each(edit state, uncounted)
    })
  }
}

fn is_uncounted(state: State, key: BacktestKey) -> Bool {
  state.outcomes.get(key) is some(stored) and access.lacks_count(stored)
}

fn count_each(edit state: State, keys: [BacktestKey]) {
  claim only_adds_counts(old state, state)
  claim if valid.results_are_replays(old state) { valid.results_are_replays(state) }

  for key in keys { count(edit state, key) }
}

spec fn only_adds_counts(before: State, after: State) -> Bool {
  identical(after, State { ..before, outcomes: after.outcomes }) and every key: BacktestKey {
    identical(after.outcomes.row(key), before.outcomes.row(key))
      or (before.outcomes.row(key) is some(earlier)
        and before.backtests.row(key) is not none
        and after.outcomes.row(key) is some(counted)
        and access.only_gains_count(earlier, counted))
  }
}

// Does nothing if the backtest has been deleted since it was found.
fn count(edit state: State, key: BacktestKey) {
  claim only_adds_counts(old state, state)
  claim if valid.results_are_replays(old state) { valid.results_are_replays(state) }

  if not is_uncounted(state, key) { return }
  stored = state.outcomes.get(key) else panic("an uncounted result is stored")
  (site, curve) = access.replay_inputs(state, key) else panic("a result has its backtest")
  prove if valid.results_are_replays(state) {
    valid.held(stored, key.0) is some(outcome) and valid.is_replay(outcome, site, curve)
  }

  state.outcomes.put(key, with_count(stored, site, curve))
}

fn with_count(stored: Private<Outcome>, site: Site, curve: Curve) -> Private<Outcome> {
  require curve.fits(site.dam)
  proved require access.lacks_count(stored)
  claim access.only_gains_count(stored, result)
  claim if valid.held(stored, stored.owner) is some(outcome)
      and valid.is_replay(outcome, site, curve) {
    valid.held(result, stored.owner) == some(summarize(site, trace(site, curve)))
  }

  access.with_short_days(stored, simulation.short_days_of(site, curve))
}
