// The reservoirs, copies and curves that the scripts send.
import format
import json { Json }
import time { Date }

pub type Kwh = Decimal(2)

// The largest volume that the server takes.
pub const max_volume = 1_000_000_000

pub data Point is Json { storage: Int, kwh_per_acre_foot: Kwh }

const first_of_1801 = Date { year: 1801, month: 1, day: 1 }

// A new reservoir. Unless it says otherwise, it's README.md's Pine Lake with a record from 1801.
pub data Lake is Json {
  name: Text = "Pine Lake",
  dead_pool: Int = 100,
  flood_pool_top: Int = 1_000,
  turbine_capacity: Int = 50,
  minimum_release: Int? = none,
  rating: format.Flat<Rating> = single_rate(2.5),
  initial_storage: Int = 500,
  first_day: Date = first_of_1801,
  inflows: List<Int>,
}

pub fn Lake.body(self) -> Text { json.encode(self) }

pub data Rating is Json { kwh_per_acre_foot: Kwh? = none, energy_table: List<Point>? = none }

pub fn single_rate(rate: Kwh) -> format.Flat<Rating> {
  format.Flat(Rating { kwh_per_acre_foot: rate })
}

pub fn by_table(points: List<Point>) -> format.Flat<Rating> {
  format.Flat(Rating { energy_table: points })
}

// Makes a table from pairs of a storage and a rate.
pub fn table_of(pairs: [(Int, Kwh)]) -> List<Point> {
  pairs.map(((storage, kwh_per_acre_foot)) => Point { storage, kwh_per_acre_foot })
}

// How many days a record from 1801 has.
pub fn days_in(years: Int) -> Int {
  time.days_between(first_of_1801, Date { ..first_of_1801, year: 1801 + years })
}

// Pine Lake with an inflow of 60 on every day.
pub fn wet_lake(years: Int) -> Lake { Lake { inflows: List.filled(days_in(years), 60) } }

pub fn copy_body(name: Str, points: List<Point>) -> Text {
  json.object().put("name", name).put("energy_table", points).finish()
}

// The body for a copy of Pine Lake, with the shortest table.
pub fn pine_copy() -> Text { copy_body("By head", table_of([(0, 1), (1_000, 3)])) }

pub fn curve_body(name: Str, targets: List<Int>) -> Text {
  json.object().put("name", name).put("targets", targets).finish()
}

pub fn flat_curve(target: Int, name: Str = "Flat", size: Size = 365) -> Text {
  curve_body(name, List.filled(size, target))
}
