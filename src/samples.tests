// Values that several files' tests build.
import time { Date }
import ./energy { EnergyTable, Kwh, Point }
import ./inflow { InflowRecord }
import ./site { Site }
import ./water { AcreFeet, Dam }

pub fn date(text: Str) -> Date { Date.read(text) else panic("that isn't a date") }

// README.md's reservoir, with these inflows from 1 January 1963.
pub fn pine_lake(inflows: List<AcreFeet>) -> Site {
  Site {
    dam: Dam { dead_pool: 100, flood_pool_top: 1_000, turbine_capacity: 50 },
    rating: :single(2.5),
    initial_storage: 500,
    record: InflowRecord { first_day: date("1963-01-01"), inflows },
  }
}

// Pine Lake with a milder record, in which it never spills.
pub fn cedar_lake() -> Site {
  pine_lake(List<AcreFeet>.filled(365, 20) + List<AcreFeet>.filled(366, 10))
}

// Pine Lake with the longest record, of 200 wet years.
pub fn longest_pine_lake() -> Site { pine_lake(List<AcreFeet>.filled(73_049, 60)) }

pub fn with_minimum(site: Site, minimum_release: AcreFeet) -> Site {
  Site { ..site, dam: Dam { ..site.dam, minimum_release } }
}

// Makes a table from pairs of a storage and a rate.
pub fn table_of(pairs: [(Int, Kwh)]) -> EnergyTable {
  pairs.map(((storage, kwh_per_acre_foot)) => Point { storage, kwh_per_acre_foot })
}

pub fn table_a() -> EnergyTable { table_of([(0, 1), (400, 2), (1_100, 3)]) }

// README.md's record: a wet year, and then a dry leap year.
pub fn wet_then_dry() -> List<AcreFeet> {
  List<AcreFeet>.filled(365, 60) + List<AcreFeet>.filled(366, 0)
}
