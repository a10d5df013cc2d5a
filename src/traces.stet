// The route that downloads a backtest's daily trace. A trace isn't stored, since the curve and the
// reservoir never change, and replaying them is quicker than sending the result.
import csv
import error
import server/http { Request, SignedIn }
import server/sheets
import server/verbs { Verbs }
import ./access
import ./curve { Curve }
import ./outcome { Outcome }
import ./simulation
import ./site { Site }
import ./state { State }
import ./water { AcreFeet, Day }

pub fn add_routes(edit router: http.Router<Text>) {
  router.stream(
    "GET /utilities/:utility/reservoirs/:reservoir/backtests/:backtest/trace.csv",
    download,
  )
}

// A trace has up to 7 MB, which a full server can't spare, so it's sent in parts of this many days.
const part_size = 1_500

// Where the next part begins.
data Place { at: Size, storage: AcreFeet }

// Each part reads the rows again, so that a slow client doesn't hold a copy of the record.
fn download(
  caller: SignedIn<Text>,
  edit out: http.Stream,
  request: Request,
  utility: Str,
  reservoir: Str,
  backtest: Str,
) {
  first = access.read(request, caller, state => {
    (site, curve, outcome) = inputs(state, caller, utility, reservoir, backtest)
    check_adds_up(site, curve, outcome)
    Place { at: 0, storage: site.initial_storage }
  })

  headers = sheets.download("trace-{backtest}.csv", csv.Writer.for_programs(','))
  out.send_with(headers, to => {
    var next: Place? = first
    while next is some(place) {
      (text, following) = access.read(request, caller, state => {
        (site, curve, _) = inputs(state, caller, utility, reservoir, backtest)
        part_from(site, curve, place)
      })

      to.add(text)
      next = following
    }
  })
}

// All that a trace is made from.
pub fn inputs(
  state: State,
  caller: SignedIn<Text>,
  utility: Str,
  reservoir: Str,
  backtest: Str,
) -> (Site, Curve, Outcome) {
  viewer = access.viewer_for(state, caller, utility)
  found = viewer.backtest(state, reservoir, backtest)
  done = viewer.outcome(state, reservoir, backtest)
    else fail error.conflict("the backtest hasn't been replayed yet", code: "not_done")
  (viewer.reservoir(state, reservoir).site, found.curve, done)
}

// A release that changes the simulation has to replace the saved results too.
fn check_adds_up(site: Site, curve: Curve, saved: Outcome) {
  replayed = simulation.outcome_of(site, curve)
  if saved != replayed and saved != Outcome { ..replayed, short_days: none } {
    panic("a trace adds up to its saved result")
  }
}

// Returns a part's CSV, and where the next one begins, if there is one.
fn part_from(site: Site, curve: Curve, place: Place) -> (Text, Place?) {
  end = min(place.at + part_size, site.record.inflows.size)
  days = simulation.trace_between(site, curve, place.at, end, place.storage)

  // Every cell is a date or a number, so none needs guarding from a spreadsheet.
  var sheet = csv.Writer.for_programs(',')
  if place.at == 0 { write_headings(edit sheet, site) }
  for offset, day in days { write_day(edit sheet, site, place.at + offset, day) }

  if end == site.record.inflows.size { return (sheet.take_text(), none) }
  (sheet.take_text(), Place { at: end, storage: days[days.size - 1].ending_storage })
}

fn write_headings(edit sheet: csv.Writer, site: Site) {
  for heading in [
    "date", "starting_storage", "inflow", "release", "spill", "ending_storage", "target",
    "energy_kwh",
  ] {
    sheet.write_cell(heading)
  }

  if site.rating is :by_storage(_) { sheet.write_cell("kwh_per_acre_foot") }
  sheet.end_row()
}

fn write_day(edit sheet: csv.Writer, site: Site, at: Int, day: Day) {
  sheet.write_cell("{site.record.date_at(at)}")
  for volume in [
    day.starting_storage,
    day.inflow,
    day.release,
    day.spill,
    day.ending_storage,
    day.target,
  ] {
    sheet.write_cell("{volume}")
  }

  sheet.write_cell("{site.energy_on(day)}")
  if site.rating is :by_storage(_) { sheet.write_cell("{site.rate_on(day)}") }
  sheet.end_row()
}
