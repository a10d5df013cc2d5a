// Who may do what. Handlers look inside rows only through these functions, and don't test the
// caller themselves.
import error
import server/http
import server/marks
import server/private_rows { Private, Reader }
import server/rules
import server/saved_state { Tx }
import ./curve { Curve }
import ./outcome { Outcome }
import ./site { Site }
import ./state { Backtest, BacktestKey, database, Reservoir, Role, State }
import ./valid

// One of a utility's people. The fields are private, so that a handler can't make one up.
pub check Viewer { reader: Reader, member: Text, role: Role }

pub fn viewer_for(state: State, caller: http.SignedIn<Text>, utility: Str) -> Viewer {
  claim if succeeds { state.is_in(result.reader.owner, caller.id) }

  admit(state, utility, caller.id)
}

// The viewer that a change is made for.
pub fn writer_for(state: State, tx: Tx, utility: Str) -> Viewer {
  claim if succeeds { state.is_in(result.reader.owner, tx.user_id) }

  admit(state, utility, tx.user_id)
}

// Runs a route's read of the stored rows.
pub fn read<T: Copy + Owned>(
  request: http.Request,
  caller: http.SignedIn<Text>,
  look: pure fn(State) -> T fails error.Error allowing marks.Rows,
) -> T {
  saved_state.read(request, state_for(caller), look)
}

// The rows as they were at a moment when the caller was still signed in. A request is signed in as
// it begins, and its sender can then hold it back, so that has to be checked again.
fn state_for(caller: http.SignedIn<Text>) -> Frozen<State> {
  state = database.state()

  // This comes second, so the sign-in outlasted all that's in `state`.
  if not database.members().list_sessions(rules.caller(caller)).any(session => session.is_current) {
    fail error.new(401, "the session has ended")
  }

  state
}

// Makes a route's change to a utility. A repeat of a request gets its first reply without running
// `change`, so this also turns away someone who has left since.
pub fn write(
  request: http.Request,
  caller: http.SignedIn<Text>,
  utility: Str,
  change: saved_state.Edit<State, http.Response>,
) -> http.Response {
  _ = viewer_for(state_for(caller), caller, utility)
  database.write(request, caller, change)
}

// An outsider gets 404, as if there were no such utility.
fn admit(state: State, utility: Str, member: Str) -> Viewer {
  stored = error.found(state.people.get((utility, member)))
  reader = private_rows.read_as(utility)
  Viewer { reader, member, role: open_row(reader, stored).role }
}

pub spec fn Viewer.is_of(self, utility: Str) -> Bool { @reader.owner == utility }

// Opens a row that was found under the viewer's utility.
pub fn Viewer.open<T>(self, stored: Private<T>) -> read T {
  claim stored.owner == @reader.owner

  open_row(@reader, stored)
}

pub fn Viewer.reservoir(self, state: State, id: Str) -> Reservoir {
  error.found(state.reservoirs.read((@reader.owner, id), stored => copy @open(stored)))
}

pub fn Viewer.require_reservoir(self, state: State, id: Str) {
  if not state.reservoirs.has((@reader.owner, id)) { fail error.not_found() }
}

pub fn Viewer.backtest(self, state: State, reservoir: Str, id: Str) -> Backtest {
  error.found(state.backtests.read((@reader.owner, reservoir, id), stored => copy @open(stored)))
}

// Returns none until the backtest has been replayed.
pub fn Viewer.outcome(self, state: State, reservoir: Str, id: Str) -> Outcome? {
  state.outcomes.read((@reader.owner, reservoir, id), stored => copy @open(stored))
}

pub fn Viewer.require_admin(self) {
  claim succeeds == (@role is :admin)

  if @role is not :admin {
    fail error.forbidden("only an admin can do that", code: "not_admin")
  }
}

// For removing what is one member's own, such as their place in the utility.
pub fn Viewer.require_admin_or(self, member: Str) {
  claim succeeds == (@role is :admin or @member == member)

  if @member != member { @require_admin() }
}

// What a job needs to replay a backtest, or none if that has been deleted. This asks for no caller,
// so package.stet lets only the jobs use it.
pub fn replay_inputs(state: State, key: BacktestKey) -> (Site, Curve)? {
  claim (result is none) == (state.backtests.row(key) is none)
  claim if valid.curves_fit(state) and result is some((site, curve)) { curve.fits(site.dam) }

  (utility, reservoir, _) = key
  reader = private_rows.read_as(utility)
  backtest = try state.backtests.get(key)
  site = state.reservoirs.read((utility, reservoir), stored => copy open_row(reader, stored).site)
    else panic("a backtest has its reservoir")
  (site, open_row(reader, backtest).curve)
}

// How long a reservoir's record is, which says how much room its results take. This asks for no
// caller, so package.stet lets only src/room use it.
pub fn years_in(stored: Private<Reservoir>) -> Int {
  open_row(private_rows.read_as(stored.owner), stored).site.record.year_count()
}

// The same result with another count. It stays private, so this asks for no caller.
pub fn with_short_days(stored: Private<Outcome>, short_days: Size?) -> Private<Outcome> {
  outcome = open_row(private_rows.read_as(stored.owner), stored)
  Private(stored.owner, Outcome { ..outcome, short_days })
}

// Whether an earlier release stored this result, and its short days are yet to be counted.
pub fn lacks_count(stored: Private<Outcome>) -> Bool {
  claim if valid.held(stored, stored.owner) is some(outcome) {
    result == (outcome.short_days is none)
  }

  stored == without_count(stored)
}

// Whether `earlier` lacks its count, and `later` differs from it in nothing else.
pub fn only_gains_count(earlier: Private<Outcome>, later: Private<Outcome>) -> Bool {
  claim if valid.held(earlier, earlier.owner) is some(was)
      and valid.held(later, later.owner) is some(now) {
    result
      == (later.owner == earlier.owner
        and was.short_days is none
        and now == Outcome { ..was, short_days: now.short_days })
  }

  earlier == without_count(later)
}

// Private rows can be compared without being opened. So the two questions above compare with this,
// and need no exception to main.stet's claim about who opens rows.
fn without_count(stored: Private<Outcome>) -> Private<Outcome> { with_short_days(stored, none) }

fn open_row<T>(reader: Reader, stored: Private<T>) -> read T {
  stored.read(reader) else panic("a row belongs to the utility in its key")
}
