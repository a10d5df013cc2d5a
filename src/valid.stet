// What's true of the stored rows after any sequence of changes. `State.rules` has every route and
// job prove that it keeps this. None of it runs.
import server/private_rows { Private }
import ./simulation { Site }
import ./state { BacktestKey, State }

// What a row holds, if it's there and belongs to this utility.
spec fn held<T>(stored: Private<T>?, utility: Str) -> T? {
  (try stored).read(private_rows.read_as(utility))
}

// Every stored curve has its reservoir, and fits that dam, which is all that a replay requires.
pub spec fn curves_fit(state: State) -> Bool {
  every key: BacktestKey {
    if state.backtests.row(key) is not none {
      held(state.backtests.row(key), key.0) is some(backtest)
        and held(state.reservoirs.row((key.0, key.1)), key.0) is some(reservoir)
        and backtest.curve.fits(reservoir.site.dam)
    }
  }
}

pub proof fn new_state_is_valid() { claim curves_fit(State {}) }
