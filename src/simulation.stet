// Replays a curve against a reservoir's inflow record, and sums up how it did.
import server/store
import ./curve { Curve }
import ./energy { Kwh, KwhPerAcreFoot, Rating }
import ./inflow { InflowRecord }
import ./water { AcreFeet, Dam, Day }

// All that a replay needs besides the curve.
pub data Site { dam: Dam, rating: Rating, initial_storage: AcreFeet, record: InflowRecord }
  where dam.holds(initial_storage) and rating.covers(dam)

pub Site is store.Row {
  version = 2

  fn upgrade(take old: SiteV1) -> Site {
    Site {
      dam: old.dam,
      rating: :single(old.kwh_per_acre_foot),
      initial_storage: old.initial_storage,
      record: take old.record,
    }
  }
}

// A site as it was stored before there were energy tables.
data SiteV1 {
  dam: Dam,
  kwh_per_acre_foot: KwhPerAcreFoot,
  initial_storage: AcreFeet,
  record: InflowRecord,
} where dam.holds(initial_storage)

pub SiteV1 is store.Row

// A day is rated at its mean storage, rounded down.
pub fn Site.rate_on(self, day: Day) -> KwhPerAcreFoot {
  require day.is_within(@dam)
  claim never panics
  claim every mean: AcreFeet {
    if 0 <= day.starting_storage + day.ending_storage - 2 * mean <= 1 {
      result == @rating.rate_at(mean)
    }
  }

  @rating.rate_at((day.starting_storage + day.ending_storage) / 2)
}

// The most is the largest release at the highest rate.
pub type DayKwh = Kwh where 0 <= it <= 10_000_000_000_000

pub fn Site.energy_on(self, day: Day) -> DayKwh {
  require day.is_within(@dam)
  claim never panics
  claim result.units == day.release * @rate_on(day).units

  @rate_on(day) * day.release
}

fn Site.energy_in(self, year: [Day]) -> Kwh {
  require year.size <= 366, year.all(day => day.is_within(@dam))
  claim never panics
  claim terminates
  claim result.units == year.sum(day => @energy_on(day).units)

  // A single rate needs just one product.
  if @rating is :single(rate) { return rate * year.sum(day => day.release) }
  year.sum(day => @energy_on(day))
}

// Whether the day at this position keeps every rule, and takes up where the one before left off.
spec fn is_right(site: Site, curve: Curve, days: [Day], at: Int) -> Bool {
  day = days[at]
  day.starting_storage == (if at == 0 { site.initial_storage } else { days[at - 1].ending_storage })
    and day.inflow == site.record.inflows[at]
    and day.target == curve.target_on(site.record.date_at(at))
    and day.balances()
    and day.spills_only_excess(site.dam)
    and day.stays_in_pool(site.dam)
    and day.follows_curve(site.dam)
    and day.meets_minimum(site.dam)
}

// Returns one day for each inflow in the record. This and `summarize` say what a replay is. The
// server runs `trace_between` and `outcome_of`, which are proved to give the same in far less
// memory.
pub fn trace(site: Site, curve: Curve) -> List<Day> {
  require curve.fits(site.dam)
  claim never panics
  claim terminates
  claim result.size == site.record.inflows.size
  claim every at in 0..result.size { is_right(site, curve, result, at) }
  claim result.all(day => day.is_within(site.dam))

  // Over the whole record, all the water is either let out or still there.
  claim site.initial_storage + site.record.inflows.sum()
    == result.sum(day => day.release + day.spill) + result[result.size - 1].ending_storage

  var days = List<Day>(), storage = site.initial_storage
  for at, inflow in site.record.inflows {
    invariant storage == if at == 0 { site.initial_storage } else { days[at - 1].ending_storage }
    invariant site.initial_storage + site.record.inflows[..at].sum()
      == days.sum(day => day.release + day.spill) + storage

    day = site.dam.run_day(storage, inflow, curve.target_on(site.record.date_at(at)))
    days.push(day)
    storage = day.ending_storage
  }

  days
}

// How energy is rated never moves any water.
pub proof fn rating_moves_no_water(site: Site, other: Site, curve: Curve) {
  require curve.fits(site.dam)
  require other.dam == site.dam,
    other.initial_storage == site.initial_storage,
    other.record == site.record
  claim trace(other, curve) == trace(site, curve)
}

// `short_days` is none in a result that an earlier release stored.
pub data Outcome {
  firm_energy: Kwh,
  spill_days: Size,
  yearly_energy: List<Kwh>,
  short_days: Size? = none,
}

// The mean of the years, rounded down to a hundredth.
pub fn Outcome.average_energy(self) -> Kwh {
  require not @yearly_energy.is_empty()
  claim never panics
  claim result.units * @yearly_energy.size
    <= @yearly_energy.sum(energy => energy.units)
    < (result.units + 1) * @yearly_energy.size

  // The largest years add up to more than a Kwh holds.
  total = @yearly_energy.sum(energy => i128(energy.units))
  Kwh.units(Int(total.floor_div(@yearly_energy.size)))
}

pub fn summarize(site: Site, days: [Day]) -> Outcome {
  require days.size == site.record.inflows.size
  require days.all(day => day.is_within(site.dam))
  claim never panics
  claim terminates
  claim result.spill_days == days.count(day => day.spill > 0)
  claim result.short_days == some(days.count(day => day.release < site.dam.minimum_release))
  claim result.yearly_energy.size == site.record.year_count()
  claim every year, energy in result.yearly_energy {
    energy.units == days[site.record.year_start(year)..site.record.year_start(year + 1)].sum(
      day => site.energy_on(day).units
    )
  }

  claim every energy in result.yearly_energy { result.firm_energy <= energy }
  claim result.yearly_energy.has(result.firm_energy)

  yearly_energy = List<Kwh>.filled_by(site.record.year_count(), year => {
    proof inflow.years_are_whole(site.record, year)
    in_year = days[site.record.year_start(year)..site.record.year_start(year + 1)]
    site.energy_in(in_year)
  })

  Outcome {
    firm_energy: yearly_energy.min() else panic("a record has at least one year"),
    spill_days: days.count(day => day.spill > 0),
    yearly_energy,
    short_days: days.count(day => day.release < site.dam.minimum_release),
  }
}

// Sums up a replay while holding just a year of its days.
pub fn outcome_of(site: Site, curve: Curve) -> Outcome {
  require curve.fits(site.dam)
  claim never panics
  claim terminates
  claim result == summarize(site, trace(site, curve))

  spec whole = trace(site, curve)
  spec summary = summarize(site, whole)
  var yearly_energy = List<Kwh>(), spill_days = 0, short_days = 0, storage = site.initial_storage
  for year in 0..site.record.year_count() {
    invariant storage == storage_before(site, whole, site.record.year_start(year))
    invariant yearly_energy == summary.yearly_energy[..year]
    invariant spill_days == whole[..site.record.year_start(year)].count(day => day.spill > 0)
    invariant short_days
      == whole[..site.record.year_start(year)].count(day => day.release < site.dam.minimum_release)

    proof inflow.years_are_whole(site.record, year)
    days = trace_between(
      site,
      curve,
      site.record.year_start(year),
      site.record.year_start(year + 1),
      storage,
    )
    yearly_energy.push(site.energy_in(days))
    spill_days += days.count(day => day.spill > 0)
    short_days += days.count(day => day.release < site.dam.minimum_release)
    storage = days[days.size - 1].ending_storage
  }

  firm_energy = yearly_energy.min() else panic("a record has at least one year")
  Outcome { firm_energy, spill_days, yearly_energy, short_days }
}

// Without a minimum, this needs no replay.
pub fn short_days_of(site: Site, curve: Curve) -> Size? {
  require curve.fits(site.dam)
  claim result == summarize(site, trace(site, curve)).short_days

  if site.dam.minimum_release == 0 { return 0 }
  outcome_of(site, curve).short_days
}

spec fn storage_before(site: Site, days: [Day], at: Int) -> Int {
  if at == 0 { site.initial_storage } else { days[at - 1].ending_storage }
}

// The part of the trace from `start` up to `end`, given the storage that it begins with.
pub fn trace_between(
  site: Site,
  curve: Curve,
  start: Size,
  end: Size,
  starting_storage: AcreFeet,
) -> List<Day> {
  require start <= end <= site.record.inflows.size
  require curve.fits(site.dam), site.dam.holds(starting_storage)
  claim never panics
  claim terminates
  claim result.size == end - start and result.all(day => day.is_within(site.dam))
  claim if starting_storage == storage_before(site, trace(site, curve), start) {
    result == trace(site, curve)[start..end]
  }

  spec whole = trace(site, curve)
  spec is_on_track = starting_storage == storage_before(site, whole, start)
  var days = List<Day>(), storage = starting_storage
  days.reserve(end - start)
  for at in start..end {
    invariant if is_on_track {
      storage == storage_before(site, whole, at) and days == whole[start..at]
    }

    day = site.dam.run_day(
      storage,
      site.record.inflows[at],
      curve.target_on(site.record.date_at(at)),
    )
    prove if is_on_track { day == whole[at] }
    days.push(day)
    storage = day.ending_storage
  }

  days
}

// An outcome, with the site and the curve that it came from. The site is large, so copies share it.
pub type Replayed {
  pub readonly site: Frozen<Site>,
  pub readonly curve: Curve,
  pub readonly outcome: Outcome,
}
  claim @curve.fits(@site.dam) and @outcome == summarize(@site, trace(@site, @curve))

pub fn replay(take site: Frozen<Site>, take curve: Curve) -> Replayed {
  require curve.fits(site.dam)
  claim never panics

  outcome = outcome_of(site, curve)
  Replayed { site, curve, outcome }
}
