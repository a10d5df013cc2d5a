import random
import time { Date }
import ./samples { date }

fn flat(target: AcreFeet) -> Curve { Curve { targets: List<AcreFeet>.filled(365, target) } }

test "a wet year spills, and the dry year after it sets the firm energy" {
  inflows = List<AcreFeet>.filled(365, 60) + List<AcreFeet>.filled(366, 0)
  site = Site {
    dam: Dam { dead_pool: 100, flood_pool_top: 1_000, turbine_capacity: 50 },
    kwh_per_acre_foot: 2.5,
    initial_storage: 500,
    record: InflowRecord { first_day: date("1963-01-01"), inflows },
  }

  // The pool rises 10 a day, and is full after 50 days. The dry year draws it back down to 500.
  expect summarize(site, trace(site, flat(500)))
    == Outcome { firm_energy: 1_250, spill_days: 315, yearly_energy: [45_625, 1_250] }

  // A curve at the top fills the pool in nine days, and never draws on it.
  expect summarize(site, trace(site, flat(1_000)))
    == Outcome { firm_energy: 0, spill_days: 356, yearly_energy: [44_600, 0] }
}

test "the largest numbers don't overflow" {
  most = 1_000_000_000
  site = Site {
    dam: Dam { dead_pool: 0, flood_pool_top: most, turbine_capacity: most },
    kwh_per_acre_foot: 10_000,
    initial_storage: most,
    record: InflowRecord {
      first_day: date("1964-01-01"),
      inflows: List<AcreFeet>.filled(366, most),
    },
  }

  expect summarize(site, trace(site, flat(0))).firm_energy == 3_660_000_000_000_000
}

// A slow model from the spec's words, which shares no code with the simulation. It keeps its own
// calendar, and lets the water out an acre-foot at a time.
fn model(site: Site, targets: [AcreFeet]) -> Outcome {
  Date { year: first_year, month: first_month, day: first_day } = site.record.first_day
  var year: Int = first_year, month: Int = first_month, day: Int = first_day
  var storage: Int = site.initial_storage, spill_days = 0, yearly_energy = List<Kwh>()
  for inflow in site.record.inflows {
    if month == first_month and day == first_day { yearly_energy.push(0) }
    february = if targets.size == 366 { 29 } else { 28 }
    curve_months = [31, february, 31, 30, 31, 30, 31, 31, 30, 31, 30, 31]
    target = targets[curve_months[..month - 1].sum() + min(day, curve_months[month - 1]) - 1]

    storage += inflow
    for _ in 0..site.dam.turbine_capacity {
      if storage <= target { break }
      storage -= 1
      yearly_energy[yearly_energy.size - 1] += site.kwh_per_acre_foot
    }

    if storage > site.dam.flood_pool_top {
      storage = site.dam.flood_pool_top
      spill_days += 1
    }

    is_leap = year % 4 == 0 and (year % 100 != 0 or year % 400 == 0)
    day += 1
    if day > (if month != 2 { curve_months[month - 1] } else if is_leap { 29 } else { 28 }) {
      (day, month) = (1, month + 1)
    }

    if month > 12 { (month, year) = (1, year + 1) }
  }

  Outcome { firm_energy: yearly_energy.sorted()[0], spill_days, yearly_energy }
}

test "a replay agrees with the slow model" (seed: u64) {
  var rng = random.new(seed)
  first_day = Date { year: 1896 + rng.below(110), month: 1 + rng.below(12), day: 1 + rng.below(28) }
  end = Date { ..first_day, year: first_day.year + 1 + rng.below(5) }
  (dead_pool, depth, wettest) = (rng.below(50), 1 + rng.below(200), 1 + rng.below(40))
  site = Site {
    dam: Dam { dead_pool, flood_pool_top: dead_pool + depth - 1, turbine_capacity: rng.below(30) },
    kwh_per_acre_foot: Kwh.units(1 + rng.below(50_000)),
    initial_storage: dead_pool + rng.below(depth),
    record: InflowRecord {
      first_day,
      inflows: List<AcreFeet>.filled_by(time.days_between(first_day, end), _ => rng.below(wettest)),
    },
  }

  targets = List<AcreFeet>.filled_by(365 + rng.below(2), _ => dead_pool + rng.below(depth))
  expect summarize(site, trace(site, Curve { targets })) == model(site, targets)
}
