import random
import time { Date }
import ./curve { Targets }
import ./model
import ./samples { date, pine_lake, wet_then_dry }

fn flat(target: AcreFeet) -> Curve { Curve { targets: List<AcreFeet>.filled(365, target) } }

test "a wet year spills, and the dry year after it sets the firm energy" {
  site = pine_lake(wet_then_dry())

  // The pool rises 10 a day, and is full after 50 days. The dry year draws it back down to 500.
  expect summarize(site, trace(site, flat(500))) == Outcome {
    firm_energy: 1_250,
    spill_days: 315,
    yearly_energy: [45_625, 1_250],
    short_days: 0,
  }

  // A curve at the top fills the pool in nine days, and never draws on it.
  expect summarize(site, trace(site, flat(1_000)))
    == Outcome { firm_energy: 0, spill_days: 356, yearly_energy: [44_600, 0], short_days: 0 }
}

test "the largest numbers don't overflow" {
  most = 1_000_000_000
  site = Site {
    dam: Dam { dead_pool: 0, flood_pool_top: most, turbine_capacity: most },
    rating: :single(10_000),
    initial_storage: most,
    record: InflowRecord {
      first_day: date("1964-01-01"),
      inflows: List<AcreFeet>.filled(366, most),
    },
  }

  expect summarize(site, trace(site, flat(0))).firm_energy == 3_660_000_000_000_000
}

fn average_of(yearly_energy: List<Kwh>) -> Kwh {
  Outcome { firm_energy: 0, spill_days: 0, yearly_energy }.average_energy()
}

expect average_of([0.03, 0]) == 0.01
expect average_of([0.01, 0.01, 0]) == 0
expect average_of(List<Kwh>.filled(200, 3_660_000_000_000_000)) == 3_660_000_000_000_000

fn expect_same_as_model(site: Site, targets: Targets) {
  (days, expected) = (trace(site, Curve { targets }), model.replay(site, targets))
  expect days.size == expected.days.size
  for at, day in days { expect (site.record.date_at(at), day) == expected.days[at] }

  expect summarize(site, days) == expected.outcome
  expect outcome_of(site, Curve { targets }) == expected.outcome
  for year, first_day in expected.year_starts {
    expect site.record.date_at(site.record.year_start(year)) == first_day
  }
}

test "a replay agrees with the slow model on every day" (seed: u64) {
  var rng = random.new(seed)
  (year, month) = (1896 + rng.below(110), 1 + rng.below(12))
  first_day = Date { year, month, day: 1 + rng.below(time.days_in_month(year, month)) }
  (site, targets) = model.draw(edit rng, first_day, 1 + rng.below(5), 365 + rng.below(2))
  expect_same_as_model(site, targets)
  expect_same_as_model(model.with_drawn_table(edit rng, site), targets)

  licensed = model.with_drawn_minimum(edit rng, site)
  expect_same_as_model(licensed, targets)
  expect_same_as_model(model.with_drawn_table(edit rng, licensed), targets)
}

// Five years from 1896 reach 1900, which isn't a leap year, and from 1996 reach 2000, which is.
test "a replay agrees with the slow model from the end of any month" {
  (year, month, curve_size) = (each(1896, 1996, 1999), each(1..=12), each(365, 366))
  var rng = random.new(1)
  for day in 28..=time.days_in_month(year, month) {
    (site, targets) = model.draw(edit rng, Date { year, month, day }, 5, curve_size)
    expect_same_as_model(site, targets)
  }
}
