import ./inflow { InflowRecord }
import ./samples { date, pine_lake, wet_then_dry }
import ./water { AcreFeet, Dam }

fn flat(target: AcreFeet) -> Curve { Curve { targets: List<AcreFeet>.filled(365, target) } }

test "a wet year spills, and the dry year after it sets the firm energy" {
  site = pine_lake(wet_then_dry())

  // The pool rises 10 a day, and is full after 50 days. The dry year draws it back down to 500.
  expect summarize(site, trace(site, flat(500))) == Outcome {
    firm_energy: 1_250,
    spill_days: 315,
    yearly_energy: [45_625, 1_250],
    short_days: 0,
  }

  // A curve at the top fills the pool in nine days, and never draws on it.
  expect summarize(site, trace(site, flat(1_000)))
    == Outcome { firm_energy: 0, spill_days: 356, yearly_energy: [44_600, 0], short_days: 0 }
}

test "the largest numbers don't overflow" {
  most = 1_000_000_000
  site = Site {
    dam: Dam { dead_pool: 0, flood_pool_top: most, turbine_capacity: most },
    rating: :single(10_000),
    initial_storage: most,
    record: InflowRecord {
      first_day: date("1964-01-01"),
      inflows: List<AcreFeet>.filled(366, most),
    },
  }

  expect summarize(site, trace(site, flat(0))).firm_energy == 3_660_000_000_000_000
}
