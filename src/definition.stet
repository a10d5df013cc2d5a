// What a replay is: `trace` gives its days, and `summarize` its outcome. Claims and tests use
// these, but the server never runs them, since they hold a whole record's days at once. It runs
// simulation.stet, which is proved to give the same answers.
import ./curve { Curve }
import ./energy { Kwh }
import ./inflow
import ./outcome { Outcome }
import ./site { Site }
import ./water { Day }

// Whether the day at this position keeps every rule, and takes up where the one before left off.
spec fn is_right(site: Site, curve: Curve, days: [Day], at: Int) -> Bool {
  day = days[at]
  day.starting_storage == (if at == 0 { site.initial_storage } else { days[at - 1].ending_storage })
    and day.inflow == site.record.inflows[at]
    and day.target == curve.target_on(site.record.date_at(at))
    and day.balances()
    and day.spills_only_excess(site.dam)
    and day.stays_in_pool(site.dam)
    and day.follows_curve(site.dam)
    and day.meets_minimum(site.dam)
}

// Returns one day for each inflow in the record.
pub fn trace(site: Site, curve: Curve) -> List<Day> {
  require curve.fits(site.dam)
  claim never panics
  claim terminates
  claim result.size == site.record.inflows.size
  claim every at in 0..result.size { is_right(site, curve, result, at) }
  claim result.all(day => day.is_within(site.dam))

  // Over the whole record, all the water is either let out or still there.
  claim site.initial_storage + site.record.inflows.sum()
    == result.sum(day => day.release + day.spill) + result[result.size - 1].ending_storage

  var days = List<Day>(), storage = site.initial_storage
  for at, inflow in site.record.inflows {
    invariant storage == if at == 0 { site.initial_storage } else { days[at - 1].ending_storage }
    invariant site.initial_storage + site.record.inflows[..at].sum()
      == days.sum(day => day.release + day.spill) + storage

    day = site.dam.run_day(storage, inflow, curve.target_on(site.record.date_at(at)))
    days.push(day)
    storage = day.ending_storage
  }

  days
}

// How energy is rated never moves any water.
pub proof fn rating_moves_no_water(site: Site, other: Site, curve: Curve) {
  require curve.fits(site.dam)
  require other.dam == site.dam,
    other.initial_storage == site.initial_storage,
    other.record == site.record
  claim trace(other, curve) == trace(site, curve)
}

pub fn summarize(site: Site, days: [Day]) -> Outcome {
  require days.size == site.record.inflows.size
  require days.all(day => day.is_within(site.dam))
  claim never panics
  claim terminates
  claim result.spill_days == days.count(day => day.spill > 0)
  claim result.short_days == some(days.count(day => day.release < site.dam.minimum_release))
  claim result.yearly_energy.size == site.record.year_count()
  claim every year, energy in result.yearly_energy {
    energy.units == days[site.record.year_start(year)..site.record.year_start(year + 1)].sum(
      day => site.energy_on(day).units
    )
  }

  claim every energy in result.yearly_energy { result.firm_energy <= energy }
  claim result.yearly_energy.has(result.firm_energy)

  yearly_energy = List<Kwh>.filled_by(site.record.year_count(), year => {
    proof inflow.years_are_whole(site.record, year)
    in_year = days[site.record.year_start(year)..site.record.year_start(year + 1)]
    site.energy_in(in_year)
  })

  Outcome {
    firm_energy: yearly_energy.min() else panic("a record has at least one year"),
    spill_days: days.count(day => day.spill > 0),
    yearly_energy,
    short_days: days.count(day => day.release < site.dam.minimum_release),
  }
}
