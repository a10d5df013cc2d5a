// Replays submitted curves in the background.
import cores
import error
import json { Json }
import server/http
import server/jobs
import server/private_rows { Private }
import server/saved_state { Tx }
import ./access
import ./simulation { Outcome }
import ./state { BacktestKey, database, State }

data Replay { utility: Text, reservoir: Text, backtest: Text }
Replay is Json { is_saved = true }

fn Replay.key(self) -> BacktestKey { (@utility, @reservoir, @backtest) }

// These jobs are saved, so they outlast a restart. Each belongs to the person who submitted it.
data Replays {}

Replays is jobs.Queue {
  name = "replays"
  Value = Replay
}

// Call this in the change that saves the backtest.
pub fn add(edit tx: Tx, key: BacktestKey) {
  (utility, reservoir, backtest) = key
  submitter = copy tx.user_id
  Replays {}.add(edit tx, submitter, Replay { utility, reservoir, backtest })
}

pub fn run_in_background(edit router: http.Router<Text>) {
  // Nothing about a saved curve can make its replay fail, so a failure is worth trying again.
  options = jobs.Options { give_up: :not_ever }
  router.background(() => Replays {}.run(database, :exact, job => run(job.value), save, options))
}

// Returns none if the backtest has been deleted.
fn run(replay: Replay) -> Outcome? {
  (site, curve) = try access.replay_inputs(database.state(), replay.key())
  cores.compute(() => simulation.summarize(site, simulation.trace(site, curve)))
    else fail error.new(503, "the replay was canceled")
}

fn save(edit state: State, edit _tx: Tx, replay: Replay, outcome: Outcome?) {
  // The backtest may also have been deleted while it ran.
  if outcome is some(found) and state.backtests.has(replay.key()) {
    state.outcomes.insert(replay.key(), Private(replay.utility, found))
  }
}
