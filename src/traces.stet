// The route that downloads a backtest's daily trace. A trace isn't stored, since the curve and the
// reservoir never change, and replaying them is quicker than sending the result.
import csv
import error
import server/http { Request, Response, SignedIn }
import server/sheets
import server/verbs { Verbs }
import ./access
import ./curve { Curve }
import ./simulation { Outcome, Site }
import ./state { State }
import ./water { Day }

pub fn add_routes(edit router: http.Router<Text>) {
  router.read(
    "GET /utilities/:utility/reservoirs/:reservoir/backtests/:backtest/trace.csv",
    download,
  )
}

fn download(
  caller: SignedIn<Text>,
  request: Request,
  utility: Str,
  reservoir: Str,
  backtest: Str,
) -> Response {
  (site, curve, outcome) =
    access.read(request, caller, state => inputs(state, caller, utility, reservoir, backtest))

  sheet = request.compute(() => {
    days = simulation.trace(site, curve)

    // A release that changes the simulation has to replace the saved results too.
    if not outcome.adds_up(site, days) { panic("a trace adds up to its saved result") }
    sheet_of(site, days)
  })

  sheets.download("trace-{backtest}.csv", sheet)
}

// All that a trace is made from.
pub fn inputs(
  state: State,
  caller: SignedIn<Text>,
  utility: Str,
  reservoir: Str,
  backtest: Str,
) -> (Site, Curve, Outcome) {
  viewer = access.viewer_for(state, caller, utility)
  found = viewer.backtest(state, reservoir, backtest)
  done = viewer.outcome(state, reservoir, backtest)
    else fail error.conflict("the backtest hasn't been replayed yet", code: "not_done")
  (viewer.reservoir(state, reservoir).site, found.curve, done)
}

// Every cell is a date or a number, so none needs guarding from a spreadsheet.
fn sheet_of(site: Site, days: [Day]) -> csv.Writer {
  var sheet = csv.Writer.for_programs(',')
  shows_rate = site.rating is :by_storage(_)
  for heading in [
    "date", "starting_storage", "inflow", "release", "spill", "ending_storage", "target",
    "energy_kwh",
  ] {
    sheet.write_cell(heading)
  }

  if shows_rate { sheet.write_cell("kwh_per_acre_foot") }
  sheet.end_row()

  for at, day in days {
    sheet.write_cell("{site.record.date_at(at)}")
    for volume in [
      day.starting_storage,
      day.inflow,
      day.release,
      day.spill,
      day.ending_storage,
      day.target,
    ] {
      sheet.write_cell("{volume}")
    }

    sheet.write_cell("{site.energy_on(day)}")
    if shows_rate { sheet.write_cell("{site.rate_on(day)}") }
    sheet.end_row()
  }

  sheet
}
