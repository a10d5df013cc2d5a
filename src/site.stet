// A reservoir's dam, rating and record, as they're stored.
part site_energy

import server/store
import ./energy { Kwh, KwhPerAcreFoot, Rating }
import ./inflow { InflowRecord }
import ./water { AcreFeet, Dam, Day }

// All that a replay needs besides the curve.
pub data Site { dam: Dam, rating: Rating, initial_storage: AcreFeet, record: InflowRecord }
  where dam.holds(initial_storage) and rating.covers(dam)

pub Site is store.Row {
  version = 2

  fn upgrade(take old: SiteV1) -> Site {
    Site {
      dam: old.dam,
      rating: :single(old.kwh_per_acre_foot),
      initial_storage: old.initial_storage,
      record: take old.record,
    }
  }
}

// A site as it was stored before there were energy tables.
data SiteV1 {
  dam: Dam,
  kwh_per_acre_foot: KwhPerAcreFoot,
  initial_storage: AcreFeet,
  record: InflowRecord,
} where dam.holds(initial_storage)

pub SiteV1 is store.Row
