// A slow model from the spec's words, which shares no code with the simulation. It keeps its own
// calendar, and lets the water out an acre-foot at a time.
import random
import time { Date }
import ./curve { Targets }
import ./energy { EnergyTable, Kwh, Point, Rating }
import ./inflow { InflowRecord }
import ./outcome { Outcome }
import ./samples
import ./site { Site }
import ./water { AcreFeet, Dam, Day }

pub data Expected {
  days: List<(Date, Day)>,
  rates: List<Kwh>,
  year_starts: List<Date>,
  outcome: Outcome,
}

pub fn replay(site: Site, targets: [AcreFeet]) -> Expected {
  var date = site.record.first_day, storage: Int = site.initial_storage, spill_days = 0
  var days = List<(Date, Day)>(), year_starts = List<Date>(), yearly_energy = List<Kwh>()
  var rates = List<Kwh>(), short_days = 0
  for inflow in site.record.inflows {
    if starts_year(date, site.record.first_day) {
      year_starts.push(date)
      yearly_energy.push(0)
    }

    months = month_lengths(targets.size == 366)
    target = targets[months[..date.month - 1].sum() + min(date.day, months[date.month - 1]) - 1]

    starting_storage = storage
    var release = 0, spill = 0
    storage += inflow
    while storage > target and release < site.dam.turbine_capacity {
      (storage, release) = (storage - 1, release + 1)
    }

    while release < site.dam.minimum_release and storage > site.dam.dead_pool {
      (storage, release) = (storage - 1, release + 1)
    }

    while storage > site.dam.flood_pool_top { (storage, spill) = (storage - 1, spill + 1) }
    if spill > 0 { spill_days += 1 }
    if release < site.dam.minimum_release { short_days += 1 }

    rate =
      rate_at(site.rating, min(starting_storage, storage) + (storage - starting_storage).abs() / 2)
    rates.push(rate)
    for _ in 0..release { yearly_energy[yearly_energy.size - 1] += rate }

    day = Day { starting_storage, inflow, target, release, spill, ending_storage: storage }
    days.push((date, day))
    date = day_after(date)
  }

  outcome = Outcome {
    firm_energy: yearly_energy.sorted()[0],
    spill_days,
    yearly_energy,
    short_days,
  }

  Expected { days, rates, year_starts, outcome }
}

// Looks through the points in order, and weighs the two around the storage by how near it they are.
pub fn rate_at(rating: Rating, storage: Int) -> Kwh {
  match rating {
    :single(rate) => rate
    :by_storage(points) => {
      var at = 0
      while storage > points[at + 1].storage { at += 1 }
      (low, high) = (points[at], points[at + 1])
      weighted = low.kwh_per_acre_foot * (high.storage - storage)
        + high.kwh_per_acre_foot * (storage - low.storage)
      weighted.div(high.storage - low.storage, :down)
    }
  }
}

fn month_lengths(has_leap_day: Bool) -> [Int; 12] {
  [31, if has_leap_day { 29 } else { 28 }, 31, 30, 31, 30, 31, 31, 30, 31, 30, 31]
}

fn last_day_of_month(date: Date) -> Int {
  is_leap = date.year % 4 == 0 and (date.year % 100 != 0 or date.year % 400 == 0)
  month_lengths(is_leap)[date.month - 1]
}

fn day_after(date: Date) -> Date {
  if date.day < last_day_of_month(date) { return Date { ..date, day: date.day + 1 } }
  if date.month < 12 {
    return Date { year: date.year, month: date.month + 1, day: 1 }
  }

  Date { year: date.year + 1, month: 1, day: 1 }
}

fn starts_year(date: Date, first_day: Date) -> Bool {
  date.month == first_day.month and date.day == min(first_day.day, last_day_of_month(date))
}

// Draws a small reservoir with this many years of inflow, and a curve that fits it.
pub fn draw(
  edit rng: random.Rng,
  first_day: Date,
  years: Int,
  curve_size: Size,
) -> (Site, Targets) {
  (dead_pool, depth, wettest) = (rng.below(50), 1 + rng.below(200), 1 + rng.below(40))
  var inflows = List<AcreFeet>(), date = first_day
  while not (starts_year(date, first_day) and date.year == first_day.year + years) {
    inflows.push(rng.below(wettest))
    date = day_after(date)
  }

  site = Site {
    dam: Dam { dead_pool, flood_pool_top: dead_pool + depth - 1, turbine_capacity: rng.below(30) },
    rating: :single(Kwh.units(1 + rng.below(50_000))),
    initial_storage: dead_pool + rng.below(depth),
    record: InflowRecord { first_day, inflows },
  }

  (site, List<AcreFeet>.filled_by(curve_size, _ => dead_pool + rng.below(depth)))
}

// Draws a table for a small dam. It may have flat stretches, and may end at either pool or past it.
pub fn draw_table(edit rng: random.Rng, dam: Dam) -> EnergyTable {
  (widest, steepest) = (1 + rng.below(100), 1 + rng.below(2_000))
  var storage = max(dam.dead_pool - rng.below(3), 0), rate = Kwh.units(1 + rng.below(500))
  var points: List<Point> = [Point { storage, kwh_per_acre_foot: rate }]
  while points.size < 2 or storage < dam.flood_pool_top {
    storage += 1 + rng.below(widest)
    if points.size == 199 { storage = max(storage, dam.flood_pool_top) }
    if rng.below(4) > 0 { rate += Kwh.units(rng.below(steepest)) }
    points.push(Point { storage, kwh_per_acre_foot: rate })
  }

  points
}

pub fn with_drawn_table(edit rng: random.Rng, site: Site) -> Site {
  Site { ..site, rating: :by_storage(draw_table(edit rng, site.dam)) }
}

pub fn with_drawn_minimum(edit rng: random.Rng, site: Site) -> Site {
  samples.with_minimum(site, rng.below(site.dam.turbine_capacity + 1))
}
