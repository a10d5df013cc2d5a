// Refuses new data while there's still memory to save results, sign people in and send traces. The
// store's own limit, at three quarters, would stop those too.
import error
import runtime
import ./access
import ./inflow { InflowRecord, max_years }
import ./state { database, State }

// The two lines, as shares of the memory's limit. Reservoirs and curves have to stay below `full`.
// Accounts, utilities, people and idempotency keys are small, so they may go on to `overfull`.
table Line | percent: Int {
  full     | 60
  overfull | 65
}

// These were measured, and are for the largest numbers and names. A result's is what it takes
// beyond its job, which is removed as it's saved.
const curve_bytes = 5_000

fn reservoir_bytes(record: InflowRecord) -> Int { 5_000 + 9 * record.inflows.size }
fn result_bytes(years: Int) -> Int { 100 + 10 * years }

// The bytes that something takes as it's stored, and that its results will take later.
pub type Need { now: Int, later: Int }

// For a reservoir that's stored with this many curves.
pub fn needed_by_reservoir(record: InflowRecord, curves: Size = 0) -> Need {
  Need {
    now: reservoir_bytes(record) + curves * curve_bytes,
    later: curves * result_bytes(record.year_count()),
  }
}

pub fn needed_by_curve(record: InflowRecord) -> Need {
  Need { now: curve_bytes, later: result_bytes(record.year_count()) }
}

// `in_use` leaves out what requests hold only while they run.
pub data Usage { limit: Int, in_use: Int }

// A scene has no memory limit, so its tests provide one.
pub port Memory {
  usage() readonly -> Usage?
}

pub data ThisProcess {}

pub ThisProcess is Memory {
  fn usage(self) -> Usage? {
    Usage { limit: try runtime.read(:memory_limit), in_use: try runtime.read(:memory_long_lived) }
  }
}

default Memory = ThisProcess {}

// The memory as it was before a change, which can't look for itself. Other changes may come between
// the two, and `State.bytes_admitted` says how much they've added.
pub type Measurement { usage: Usage?, bytes_admitted: Int }

pub fn measure() -> Measurement {
  // This comes first, so that a change between the two is counted twice, and not missed.
  bytes_admitted = database.state().bytes_admitted
  Measurement { usage: Memory.usage(), bytes_admitted }
}

// Call this before storing a reservoir or a curve. It fails if that would take the memory past 60%.
pub fn Measurement.reserve_below_full(self, edit state: State, need: Need) {
  claim identical(state, State { ..old state, bytes_admitted: state.bytes_admitted })

  @require_below(:full, state, need.now + need.later)
  state.bytes_admitted += need.now
}

// Call this before storing anything small that a caller could store without end. It fails if the
// memory is past 65%.
pub fn Measurement.require_below_overfull(self, state: State) {
  @require_below(:overfull, state, 0)
}

// The same with a new measurement, for a change that the library makes.
pub fn require_below_overfull_now() { measure().require_below_overfull(database.state()) }

// Fails unless these bytes fit below the line, beside what's stored and the queued curves' results.
fn Measurement.require_below(self, line: Line, state: State, bytes: Int) {
  Usage { limit, in_use } = @usage else return
  left = limit / 100 * line.percent - in_use - (state.bytes_admitted - @bytes_admitted) - bytes

  // The exact total goes through every reservoir, so it's only worked out if it matters.
  queued = state.backtests.size() - state.outcomes.size()
  if queued * result_bytes(max_years) <= left { return }
  if left >= 0 and awaited_bytes(state) <= left { return }
  fail error.new(507, "the server is full", code: "full")
}

// What the results of the queued curves will take.
fn awaited_bytes(state: State) -> Int {
  var total = 0
  for row in state.reservoirs.all() {
    queued = state.backtests.count_under(row.key()) - state.outcomes.count_under(row.key())
    if queued > 0 { total += queued * result_bytes(access.years_in(row.value())) }
  }

  total
}
