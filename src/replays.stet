// Replays submitted curves in the background, fairly. A replay passes through two queues:
// - `SavedJobs` is saved, so it outlasts a restart. It lets out one replay at a time for each
//   person, so a sweep never has more than one ahead of anybody else, even in the same utility.
// - `Turns` shares the workers between utilities, however many people each has.
import cores
import error
import json { Json }
import runtime
import sha256
import tasks
import server/http
import server/jobs
import server/private_rows { Private }
import server/saved_state { Tx }
import server/work_queue
import ./access
import ./definition { summarize, trace }
import ./outcome { Outcome }
import ./simulation
import ./state { BacktestKey, database, State }
import ./valid

// Which backtest to replay.
pub data Job { utility: Text, reservoir: Text, backtest: Text }
pub Job is Json { is_saved = true }

fn Job.key(self) -> BacktestKey { (@utility, @reservoir, @backtest) }

data SavedJobs {}

SavedJobs is jobs.Queue {
  name = "replays"
  Value = Job
}

// A result that's waiting to be saved, and the rows that it was replayed from. It shares those with
// the store, since hundreds of results may wait for the disk, and copies of their records wouldn't
// fit.
pub type Finished { rows: Frozen<State>, key: BacktestKey, outcome: Outcome }
  claim valid.inputs(@rows, @key) is some((site, curve))
    and @outcome == summarize(site, trace(site, curve))

pub locked port Turns = work_queue.Queue<Job, Finished?>

const worker_count = 2
const max_people_at_once = 512
const max_waiting_per_person = 10_000

pub fn new_turns() -> work_queue.Queue<Job, Finished?> {
  // `SavedJobs` never lets out more than this, so none is refused.
  work_queue.new(max_people_at_once, reserve: 0)
}

// Call this in the change that saves the backtest.
pub fn add(edit tx: Tx, key: BacktestKey) {
  (utility, reservoir, backtest) = key
  submitter = copy tx.user_id

  // A deleted backtest leaves its job behind, so the limit on backtests doesn't limit these.
  if SavedJobs {}.count_for(tx, submitter) >= max_waiting_per_person {
    fail error.new(429, "too many of your curves are waiting", code: "too_many_queued")
  }

  SavedJobs {}.add(edit tx, submitter, Job { utility, reservoir, backtest })
}

pub fn run_in_background(edit router: http.Router<Text>) {
  // Nothing about a saved curve can make its replay fail, so a failure is worth trying again.
  options = jobs.Options {
    give_up: :not_ever,
    max_concurrent: max_people_at_once,
    max_concurrent_per_owner: 1,
  }

  router.background(
    () => SavedJobs {}.run(database, :exact, saved => take_turn(saved.value), save, options)
  )
  router.background(() => tasks.each_index(worker_count, _ => work_queue.worker(Turns, run)))
}

// Waits for a worker to run the replay, in its utility's turn.
fn take_turn(job: Job) -> Finished? {
  // A saved job has no request to say whose it is. Tenants are numbered from 1.
  digest = sha256.sha256(job.utility)
  runtime.set_tenant(1 + Int(digest.be32(0) else panic("a digest has 32 bytes")))
  work_queue.call(Turns, job)
}

// Returns none if the backtest has been deleted.
fn run(job: Job) -> Finished? {
  rows = database.state()
  if not rows.backtests.has(job.key()) { return none }
  :done(finished) =
    Simulator.replay(rows, job.key()) else fail error.new(503, "the replay was canceled")
  finished
}

fn finish(take rows: Frozen<State>, key: BacktestKey) -> Finished {
  (site, curve) = access.replay_inputs(rows, key) else panic("a replay has its backtest")
  outcome = simulation.outcome_of(site, curve)
  Finished { rows, key, outcome }
}

// Computing takes no simulated time, so the tests of fairness provide a slower one.
pub port Simulator {
  replay(rows: Frozen<State>, key: BacktestKey) within forever -> done(Finished) | stopped
}

pub data HelperThread {}

pub HelperThread is Simulator {
  fn replay(self, rows: Frozen<State>, key: BacktestKey) -> Simulator.replay {
    :done(cores.compute(() => finish(rows, key)) else return :stopped)
  }
}

default Simulator = HelperThread {}

fn save(edit state: State, edit _tx: Tx, job: Job, answer: Finished?) {
  claim if succeeds and answer is not none and state.backtests.row(job.key()) is not none {
    state.outcomes.row(job.key()) is not none
  }

  // The backtest may also have been deleted while it ran.
  finished = answer else return
  (site, curve) = access.replay_inputs(state, job.key()) else return

  // The replay read its rows before this change began, and a proof can't see back that far.
  (old_site, old_curve) =
    access.replay_inputs(finished.rows, finished.key) else panic("a replay had its backtest")
  if site != old_site or curve != old_curve { panic("a replay's inputs never change") }

  prove finished.outcome == summarize(site, trace(site, curve))
  state.outcomes.insert(job.key(), Private(job.utility, finished.outcome))
}
