// Refuses new data while there's still memory to save results, sign people in and send traces. The
// store's own limit, at three quarters, would stop those too.
import error
import runtime
import ./access
import ./inflow { InflowRecord, max_years }
import ./state { database, State }

// Reservoirs and curves may bring the memory in use up to this share of its limit.
const full_percent = 60

// Accounts, utilities, people and idempotency keys are small, so they may go on a little longer.
const overfull_percent = 65

// These were measured, and are for the largest numbers and names. A result's is what it takes
// beyond its job, which is removed as it's saved.
const curve_bytes = 5_000

fn reservoir_bytes(record: InflowRecord) -> Int { 5_000 + 9 * record.inflows.size }
fn result_bytes(years: Int) -> Int { 100 + 10 * years }

// `in_use` leaves out what requests hold only while they run.
pub data Usage { limit: Int, in_use: Int }

// A scene has no memory limit, so its tests provide one.
pub port Memory {
  usage() readonly -> Usage?
}

pub data ThisProcess {}

pub ThisProcess is Memory {
  fn usage(self) -> Usage? {
    Usage { limit: try runtime.read(:memory_limit), in_use: try runtime.read(:memory_long_lived) }
  }
}

default Memory = ThisProcess {}

// The memory as it was before a change, which can't look for itself. Other changes may come between
// the two, and `State.bytes_admitted` says how much they've added.
pub type Room { usage: Usage?, bytes_admitted: Int }

pub fn measure() -> Room {
  // This comes first, so that a change between the two is counted twice, and not missed.
  bytes_admitted = database.state().bytes_admitted
  Room { usage: Memory.usage(), bytes_admitted }
}

// Call this before storing a reservoir and this many curves for it.
pub fn Room.admit_reservoir(self, edit state: State, record: InflowRecord, curves: Size = 0) {
  claim identical(state, State { ..old state, bytes_admitted: state.bytes_admitted })

  @admit(
    edit state,
    reservoir_bytes(record) + curves * curve_bytes,
    curves * result_bytes(record.year_count()),
  )
}

// Call this before storing a curve.
pub fn Room.admit_curve(self, edit state: State, record: InflowRecord) {
  claim identical(state, State { ..old state, bytes_admitted: state.bytes_admitted })

  @admit(edit state, curve_bytes, result_bytes(record.year_count()))
}

// Call this before storing anything small that a caller could store without end.
pub fn Room.require_some(self, state: State) { @require_within(overfull_percent, state, 0) }

// The same, for a change that the library makes.
pub fn require_some() { measure().require_some(database.state()) }

fn Room.admit(self, edit state: State, bytes_now: Int, bytes_later: Int) {
  claim identical(state, State { ..old state, bytes_admitted: state.bytes_admitted })

  @require_within(full_percent, state, bytes_now + bytes_later)
  state.bytes_admitted += bytes_now
}

// Fails unless these bytes fit beside all that's stored, and the results of all that's queued.
fn Room.require_within(self, percent: Int, state: State, bytes: Int) {
  Usage { limit, in_use } = @usage else return
  left = limit / 100 * percent - in_use - (state.bytes_admitted - @bytes_admitted) - bytes

  // The exact total goes through every reservoir, so it's only worked out if it matters.
  queued = state.backtests.size() - state.outcomes.size()
  if queued * result_bytes(max_years) <= left { return }
  if left >= 0 and awaited_bytes(state) <= left { return }
  fail error.new(507, "the server is full", code: "full")
}

// What the results of the queued curves will take.
fn awaited_bytes(state: State) -> Int {
  var total = 0
  for row in state.reservoirs.all() {
    queued = state.backtests.count_under(row.key()) - state.outcomes.count_under(row.key())
    if queued > 0 { total += queued * result_bytes(access.years_in(row.value())) }
  }

  total
}
