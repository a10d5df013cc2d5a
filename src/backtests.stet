// The routes that submit a curve and show how it did.
import format
import json { Json }
import time { Date }
import server/http { Accepted, Reply, Request, Response, SignedIn }
import server/private_rows { Private }
import server/saved_state { Tx }
import server/verbs { Verbs }
import ./access
import ./curve { Curve, Targets }
import ./energy { Kwh }
import ./fields
import ./outcome { Outcome }
import ./paging { Page, Wanted }
import ./replays
import ./room
import ./state { Backtest, Name, ReservoirKey, standing, State }
import ./valid

pub fn add_routes(edit router: http.Router<Text>) {
  router.write("POST /utilities/:utility/reservoirs/:reservoir/backtests", submit)
  router.read("GET /utilities/:utility/reservoirs/:reservoir/backtests/:backtest", show)
  router.read("GET /utilities/:utility/reservoirs/:reservoir/backtests", list)
  router.read("GET /utilities/:utility/reservoirs/:reservoir/ranking", ranking)
  router.write("DELETE /utilities/:utility/reservoirs/:reservoir/backtests/:backtest", delete)
}

pub type Status = queued | done

pub data Summary is Json {
  id: Text,
  name: Text,
  submitted_by: Text,
  submitted_at: Moment,
  status: Status,
  firm_energy_kwh: Kwh?,
  average_energy_kwh: Kwh?,
  spill_days: Size?,
  short_days: Size??,  // Until it's known this is null, where the others are left out.
}

fn summary_of(id: Str, backtest: Backtest, outcome: Outcome?) -> Summary {
  Summary {
    id,
    name: backtest.name,
    submitted_by: backtest.submitter_name,
    submitted_at: backtest.submitted_at,
    status: if outcome is none { :queued } else { :done },
    firm_energy_kwh: outcome?.firm_energy,
    average_energy_kwh: outcome.map(done => done.average_energy()),
    spill_days: outcome?.spill_days,
    short_days: some(outcome?.short_days),
  }
}

data NewBacktest is Json { name: Name, targets: Targets }

fn submit(
  caller: SignedIn<Text>,
  request: Request,
  utility: Str,
  reservoir: Str,
  new: NewBacktest,
) -> Response {
  measurement = room.measure()
  access.write(request, caller, utility, (state, tx) => {
    viewer = access.writer_for(state, tx, utility)
    curve = Curve { targets: new.targets }
    site = viewer.reservoir(state, reservoir).site
    fields.check("targets", curve.fits(site.dam), "must all be from dead_pool to flood_pool_top")

    measurement.reserve_below_full(edit state, room.needed_by_curve(site.record))
    Accepted(add(edit state, edit tx, (utility, reservoir), new.name, curve)).respond()
  })
}

// Stores a curve as the caller's, and queues its replay.
pub fn add(
  edit state: State,
  edit tx: Tx,
  reservoir: ReservoirKey,
  name: Name,
  curve: Curve,
) -> Summary {
  claim if succeeds {
    added = (reservoir.0, reservoir.1, result.id)
    (old state).backtests.row(added) is none
      and state.backtests.differs_only_at((old state).backtests, added)
      and valid.held(state.backtests.row(added), reservoir.0) is some(stored)
      and stored.name == name
      and stored.curve == curve
  }

  claim if succeeds {
    state.backtests.count_in(:under(reservoir))
      == (old state).backtests.count_in(:under(reservoir)) + 1
  }

  key = (reservoir.0, reservoir.1, tx.new_id())
  submitter = tx.members.get(tx.user_id) else panic("a caller is a member")
  backtest = Backtest {
    name,
    submitter: submitter.id,
    submitter_name: submitter.name,
    submitted_at: tx.now,
    curve,
  }

  state.backtests.insert(key, Private(key.0, backtest))
  replays.add(edit tx, key)
  summary_of(key.2, backtest, none)
}

pub data Year { first_day: Date, energy_kwh: Kwh }
pub data Details is Json { summary: format.Flat<Summary>, years: List<Year>?, targets: Targets }

fn show(
  caller: SignedIn<Text>,
  request: Request,
  utility: Str,
  reservoir: Str,
  backtest: Str,
) -> Details {
  access.read(request, caller, state => shown(state, caller, utility, reservoir, backtest))
}

pub fn shown(
  state: State,
  caller: SignedIn<Text>,
  utility: Str,
  reservoir: Str,
  backtest: Str,
) -> Details {
  viewer = access.viewer_for(state, caller, utility)
  found = viewer.backtest(state, reservoir, backtest)
  outcome = viewer.outcome(state, reservoir, backtest)
  record = viewer.reservoir(state, reservoir).site.record
  years = outcome.map(done => List.filled_by(done.yearly_energy.size, year => {
    Year {
      first_day: record.date_at(record.year_start(year)),
      energy_kwh: done.yearly_energy[year],
    }
  }))

  Details {
    summary: format.Flat(summary_of(backtest, found, outcome)),
    years,
    targets: found.curve.targets,
  }
}

// Lists a reservoir's backtests, with the newest first.
fn list(
  caller: SignedIn<Text>,
  request: Request,
  utility: Str,
  reservoir: Str,
  wanted: Wanted,
) -> Page<Summary> {
  access.read(request, caller, state => {
    viewer = access.viewer_for(state, caller, utility)
    viewer.require_reservoir(state, reservoir)
    rows = state.backtests.all().under((utility, reservoir)).reversed()
    Page(rows.page<Summary>(wanted.from, wanted.limit, ((_, _, id), stored) => {
      summary_of(id, viewer.open(stored), viewer.outcome(state, reservoir, id))
    }))
  })
}

data Ranked is Json { rank: Int, summary: format.Flat<Summary> }

// Lists those that are done, with the best first. Those that tie share a rank.
fn ranking(
  caller: SignedIn<Text>,
  request: Request,
  utility: Str,
  reservoir: Str,
  wanted: Wanted,
) -> Page<Ranked> {
  access.read(request, caller, state => {
    viewer = access.viewer_for(state, caller, utility)
    viewer.require_reservoir(state, reservoir)
    rows = state.outcomes.all_by(it => it.standing).under((utility, reservoir))
    Page(rows.page<Ranked>(wanted.from, wanted.limit, (key, stored) => {
      outcome = viewer.open(stored)
      better = state.outcomes
        .all_by(it => it.standing)
        .under((utility, reservoir))
        .before(standing(key, outcome))
      summary = summary_of(key.2, viewer.backtest(state, reservoir, key.2), outcome)
      Ranked { rank: better.count() + 1, summary: format.Flat(summary) }
    }))
  })
}

// If it's still queued, its job finds nothing to do.
fn delete(
  caller: SignedIn<Text>,
  request: Request,
  utility: Str,
  reservoir: Str,
  backtest: Str,
) -> Response {
  access.write(request, caller, utility, (state, tx) => {
    viewer = access.writer_for(state, tx, utility)
    viewer.require_admin_or(viewer.backtest(state, reservoir, backtest).submitter)
    state.backtests.remove((utility, reservoir, backtest))
    state.outcomes.remove((utility, reservoir, backtest))
    http.empty(204)
  })
}
