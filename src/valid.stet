// What's true of the stored rows after any sequence of changes. `State.rules` has every route and
// job prove that it keeps this. None of it runs.
import server/private_rows { Private }
import ./curve { Curve }
import ./definition { summarize, trace }
import ./outcome { Outcome }
import ./site { Site }
import ./state { BacktestKey, State }

// What a row holds, if it's there and belongs to this utility.
pub spec fn held<T>(stored: Private<T>?, utility: Str) -> T? {
  (try stored).read(private_rows.read_as(utility))
}

// A backtest's own reservoir and curve, if they're both stored and the curve fits the dam.
pub spec fn inputs(state: State, key: BacktestKey) -> (Site, Curve)? {
  site = (try held(state.reservoirs.row((key.0, key.1)), key.0)).site
  curve = (try held(state.backtests.row(key), key.0)).curve
  if curve.fits(site.dam) { (site, curve) } else { none }
}

// Every stored curve has its reservoir, and fits that dam, which is all that a replay requires.
pub spec fn curves_fit(state: State) -> Bool {
  every key: BacktestKey {
    if state.backtests.row(key) is not none { inputs(state, key) is not none }
  }
}

// An earlier release's result has no `short_days` until it's been counted.
pub spec fn is_replay(outcome: Outcome, site: Site, curve: Curve) -> Bool {
  replayed = summarize(site, trace(site, curve))
  outcome == replayed or outcome == Outcome { ..replayed, short_days: none }
}

// Every stored result is the replay of its own curve against its own reservoir.
pub spec fn results_are_replays(state: State) -> Bool {
  every key: BacktestKey {
    if state.outcomes.row(key) is not none {
      inputs(state, key) is some((site, curve))
        and held(state.outcomes.row(key), key.0) is some(outcome)
        and is_replay(outcome, site, curve)
    }
  }
}

pub proof fn new_state_is_valid() { claim curves_fit(State {}) and results_are_replays(State {}) }

// A planner is never promised more energy than some year gave, or less than every year gave.
pub proof fn firm_energy_is_the_worst_year(state: State, key: BacktestKey) {
  require results_are_replays(state)
  claim if held(state.outcomes.row(key), key.0) is some(outcome) {
    outcome.yearly_energy.has(outcome.firm_energy)
      and every energy in outcome.yearly_energy { outcome.firm_energy <= energy }
  }
}
