// Proves that a utility's rows make no difference to what an outsider is told about one reservoir,
// backtest or trace. Nothing calls this code. A proof can't follow the pages of a list, so
// privacy.tests covers those, and the writes.
import error
import server/http { SignedIn }
import server/private_rows { Private }
import server/store
import ./backtests
import ./curve { Curve }
import ./outcome { Outcome }
import ./reservoirs
import ./site { Site }
import ./state { Backtest, Person, Reservoir, State, Utility }
import ./traces

// A GET, with the ids that follow the utility in its path.
pub type Get = reservoir(Text) | backtest(Text, Text) | trace(Text, Text)

type Answer =
  | reservoir(reservoirs.ReservoirView)
  | backtest(backtests.Details)
  | trace((Site, Curve, Outcome))
  | refused(error.Error)

fn answer(state: State, caller: SignedIn<Text>, utility: Str, get: Get) -> Answer {
  {
    match get {
      :reservoir(id) => Answer.reservoir(reservoirs.shown(state, caller, utility, id))
      :backtest(reservoir, id) => :backtest(backtests.shown(state, caller, utility, reservoir, id))
      :trace(reservoir, id) => :trace(traces.inputs(state, caller, utility, reservoir, id))
    }
  } catch refusal {
    :refused(refusal)
  }
}

// One of a utility's rows, by the rest of its key, and its new value. None removes it.
pub type Edit =
  | utility(Private<Utility>?)
  | person(Text, Private<Person>?)
  | reservoir(Text, Private<Reservoir>?)
  | backtest(Text, Text, Private<Backtest>?)
  | outcome(Text, Text, Private<Outcome>?)

fn apply(edit state: State, utility: Str, change: Edit) {
  // A new table won't compile until it's listed here, and it needs a case.
  State { utilities: _, people: _, reservoirs: _, backtests: _, outcomes: _, bytes_admitted: _ } =
    state

  match change {
    :utility(row) => set(edit state.utilities, utility, row)
    :person(id, row) => set(edit state.people, (utility, id), row)
    :reservoir(id, row) => set(edit state.reservoirs, (utility, id), row)
    :backtest(reservoir, id, row) => set(edit state.backtests, (utility, reservoir, id), row)
    :outcome(reservoir, id, row) => set(edit state.outcomes, (utility, reservoir, id), row)
  }
}

fn set<K: store.SavedKey, V: Copy + Owned + store.Row, By: store.Indexes<K, V>>(
  edit rows: store.Table<K, V, store.InMemory, By>,
  key: K,
  row: V?,
) {
  if row is some(new) { rows.put(key, new) } else { rows.remove(key) }
}

// Adding, changing or removing any of `owner`'s rows changes no answer or refusal, under any
// utility's path, unless the caller is one of `owner`'s people before or after.
pub fn hidden_rows_change_no_answer(
  edit state: State,
  caller: SignedIn<Text>,
  utility: Str,
  get: Get,
  owner: Str,
  change: Edit,
) -> ProofOnly<Bool> fails nothing {
  claim result

  // This doesn't call `is_in`, or a mistake there would change the rule along with the code.
  if state.people.has((owner, caller.id)) { return proof_only(true) }
  before = answer(state, caller, utility, get)
  apply(edit state, owner, change)
  if state.people.has((owner, caller.id)) { return proof_only(true) }
  after = answer(state, caller, utility, get)
  proof_only(identical(before, after))
}
