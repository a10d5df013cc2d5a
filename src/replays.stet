// Replays submitted curves in the background, fairly. A replay passes through two queues:
// - `Replays` is saved, so it outlasts a restart. It lets out one replay at a time for each person,
//   so a sweep never has more than one ahead of anybody else, even in the same utility.
// - `Turns` shares the workers between utilities, however many people each has.
import cores
import error
import json { Json }
import runtime
import sha256
import tasks
import server/http
import server/jobs
import server/private_rows { Private }
import server/saved_state { Tx }
import server/work_queue
import ./access
import ./curve { Curve }
import ./definition { summarize, trace }
import ./outcome { Outcome }
import ./simulation { Replayed }
import ./site { Site }
import ./state { BacktestKey, database, State }
import ./valid

pub data Replay { utility: Text, reservoir: Text, backtest: Text }
pub Replay is Json { is_saved = true }

fn Replay.key(self) -> BacktestKey { (@utility, @reservoir, @backtest) }

data Replays {}

Replays is jobs.Queue {
  name = "replays"
  Value = Replay
}

// A result that's waiting to be saved, and the rows that it was replayed from. It shares those with
// the store, since hundreds of results may wait for the disk, and copies of their records wouldn't
// fit.
pub type Finished { rows: Frozen<State>, key: BacktestKey, outcome: Outcome }
  claim valid.inputs(@rows, @key) is some((site, curve))
    and @outcome == summarize(site, trace(site, curve))

pub locked port Turns = work_queue.Queue<Replay, Finished?>

const worker_count = 2
const max_people_at_once = 512
const max_waiting_per_person = 10_000

pub fn new_turns() -> work_queue.Queue<Replay, Finished?> {
  // `Replays` never lets out more than this, so none is refused.
  work_queue.new(max_people_at_once, reserve: 0)
}

// Call this in the change that saves the backtest.
pub fn add(edit tx: Tx, key: BacktestKey) {
  (utility, reservoir, backtest) = key
  submitter = copy tx.user_id

  // A deleted backtest leaves its job behind, so the limit on backtests doesn't limit these.
  if Replays {}.count_for(tx, submitter) >= max_waiting_per_person {
    fail error.new(429, "too many of your curves are waiting", code: "too_many_queued")
  }

  Replays {}.add(edit tx, submitter, Replay { utility, reservoir, backtest })
}

pub fn run_in_background(edit router: http.Router<Text>) {
  // Nothing about a saved curve can make its replay fail, so a failure is worth trying again.
  options = jobs.Options {
    give_up: :not_ever,
    max_concurrent: max_people_at_once,
    max_concurrent_per_owner: 1,
  }

  router.background(
    () => Replays {}.run(database, :exact, job => take_turn(job.value), save, options)
  )
  router.background(() => tasks.each_index(worker_count, _ => work_queue.worker(Turns, run)))
}

// Waits for a worker to run the replay, in its utility's turn.
fn take_turn(replay: Replay) -> Finished? {
  // A saved job has no request to say whose it is. Tenants are numbered from 1.
  digest = sha256.sha256(replay.utility)
  runtime.set_tenant(1 + Int(digest.be32(0) else panic("a digest has 32 bytes")))
  work_queue.call(Turns, replay)
}

// Returns none if the backtest has been deleted.
fn run(replay: Replay) -> Finished? {
  rows = database.state()
  (site, curve) = try access.replay_inputs(rows, replay.key())
  shared_site = Frozen.of(site)
  :done(replayed) =
    Simulator.replay(shared_site, curve) else fail error.new(503, "the replay was canceled")
  if replayed.site != shared_site or replayed.curve != curve { panic("a replay is of its inputs") }
  Finished { rows, key: replay.key(), outcome: replayed.outcome }
}

// Computing takes no simulated time, so the tests of fairness provide a slower one.
pub port Simulator {
  replay(site: Frozen<Site>, curve: Curve) within forever -> done(Replayed) | stopped
}

pub data HelperThread {}

pub HelperThread is Simulator {
  fn replay(self, site: Frozen<Site>, curve: Curve) -> Simulator.replay {
    :done(cores.compute(() => simulation.replay(site, curve)) else return :stopped)
  }
}

default Simulator = HelperThread {}

fn save(edit state: State, edit _tx: Tx, replay: Replay, answer: Finished?) {
  claim if succeeds and answer is not none and state.backtests.row(replay.key()) is not none {
    state.outcomes.row(replay.key()) is not none
  }

  // The backtest may also have been deleted while it ran.
  finished = answer else return
  (site, curve) = access.replay_inputs(state, replay.key()) else return

  // The replay read its rows before this change began, and a proof can't see back that far.
  (old_site, old_curve) =
    access.replay_inputs(finished.rows, finished.key) else panic("a replay had its backtest")
  if site != old_site or curve != old_curve { panic("a replay's inputs never change") }

  prove finished.outcome == summarize(site, trace(site, curve))
  state.outcomes.insert(replay.key(), Private(replay.utility, finished.outcome))
}
