// Gives `short_days` to the results that an earlier release stored without it.
import tasks
import server/http
import server/rules
import ./access
import ./simulation
import ./state { BacktestKey, database, State }

// Other writers wait for a batch, which takes about 10 ms on the longest record.
const batch_size = 10

// This looks at every result once after each start, and begins again if a change fails.
pub fn run_in_background(edit router: http.Router<Text>) { router.background(count_all) }

fn count_all() {
  var last: BacktestKey? = none
  while tasks.yield_now() {
    keys = database.state().outcomes.all().after(last).limit(batch_size).keys()
    last = keys.last() else return
    uncounted = keys.filter(key => is_uncounted(database.state(), key))
    if uncounted.is_empty() { continue }

    database.change(rules.no_caller(), (state, tx) => {
      // An earlier release may have filled the memory, and a count adds just a few bytes.
      tx.allow_when_full()
      for key in uncounted { count(edit state, key) }
    })
  }
}

fn is_uncounted(state: State, key: BacktestKey) -> Bool {
  state.outcomes.get(key) is some(stored) and stored == access.with_short_days(stored, none)
}

// Does nothing if the backtest has been deleted since it was found.
fn count(edit state: State, key: BacktestKey) {
  if not is_uncounted(state, key) { return }
  stored = state.outcomes.get(key) else panic("an uncounted result is stored")
  (site, curve) = access.replay_inputs(state, key) else panic("a result has its backtest")
  state.outcomes.put(
    key,
    access.with_short_days(stored, simulation.outcome_of(site, curve).short_days),
  )
}
