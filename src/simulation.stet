// The replay that the server runs, which holds only some of a record's days at a time. Each
// function is proved to agree with definition.stet, which says what a replay is.
import ./curve { Curve }
import ./definition { summarize, trace }
import ./energy { Kwh }
import ./inflow
import ./outcome { Outcome }
import ./site { Site }
import ./water { AcreFeet, Day }

// Sums up a replay while holding just a year of its days.
pub fn outcome_of(site: Site, curve: Curve) -> Outcome {
  require curve.fits(site.dam)
  claim never panics
  claim terminates
  claim result == summarize(site, trace(site, curve))

  spec whole = trace(site, curve)
  spec summary = summarize(site, whole)
  var yearly_energy = List<Kwh>(), spill_days = 0, short_days = 0, storage = site.initial_storage
  for year in 0..site.record.year_count() {
    invariant storage == storage_before(site, whole, site.record.year_start(year))
    invariant yearly_energy == summary.yearly_energy[..year]
    invariant spill_days == whole[..site.record.year_start(year)].count(day => day.spill > 0)
    invariant short_days
      == whole[..site.record.year_start(year)].count(day => day.release < site.dam.minimum_release)

    proof inflow.years_are_whole(site.record, year)
    days = trace_between(
      site,
      curve,
      site.record.year_start(year),
      site.record.year_start(year + 1),
      storage,
    )
    yearly_energy.push(site.energy_in(days))
    spill_days += days.count(day => day.spill > 0)
    short_days += days.count(day => day.release < site.dam.minimum_release)
    storage = days[days.size - 1].ending_storage
  }

  firm_energy = yearly_energy.min() else panic("a record has at least one year")
  Outcome { firm_energy, spill_days, yearly_energy, short_days }
}

// Without a minimum, this needs no replay.
pub fn short_days_of(site: Site, curve: Curve) -> Size? {
  require curve.fits(site.dam)
  claim result == summarize(site, trace(site, curve)).short_days

  if site.dam.minimum_release == 0 { return 0 }
  outcome_of(site, curve).short_days
}

spec fn storage_before(site: Site, days: [Day], at: Int) -> Int {
  if at == 0 { site.initial_storage } else { days[at - 1].ending_storage }
}

// The part of the trace from `start` up to `end`, given the storage that it begins with.
pub fn trace_between(
  site: Site,
  curve: Curve,
  start: Size,
  end: Size,
  starting_storage: AcreFeet,
) -> List<Day> {
  require start <= end <= site.record.inflows.size
  require curve.fits(site.dam), site.dam.holds(starting_storage)
  claim never panics
  claim terminates
  claim result.size == end - start and result.all(day => day.is_within(site.dam))
  claim if starting_storage == storage_before(site, trace(site, curve), start) {
    result == trace(site, curve)[start..end]
  }

  spec whole = trace(site, curve)
  spec is_on_track = starting_storage == storage_before(site, whole, start)
  var days = List<Day>(), storage = starting_storage
  days.reserve(end - start)
  for at in start..end {
    invariant if is_on_track {
      storage == storage_before(site, whole, at) and days == whole[start..at]
    }

    day = site.dam.run_day(
      storage,
      site.record.inflows[at],
      curve.target_on(site.record.date_at(at)),
    )
    prove if is_on_track { day == whole[at] }
    days.push(day)
    storage = day.ending_storage
  }

  days
}
