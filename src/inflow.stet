// A reservoir's record of daily inflow, and how it divides into years.
import time { Date }
import ./water { AcreFeet }

pub const max_years = 200

// Years are counted from `first_day`, so they can be calendar years or water years. The record
// ends where a year does, since a part of one would pass for the worst.
pub data InflowRecord { first_day: Date, inflows: List<AcreFeet> }
  where is_whole_years(first_day, inflows.size)

pub fn is_whole_years(first_day: Date, day_count: Size) -> Bool {
  year_count = day_count / 365  // There are too few leap days to add up to a year.
  if not (1 <= year_count <= max_years) { return false }
  end = first_day.plus_months(12 * year_count) else return false
  time.days_between(first_day, end) == day_count
}

pub fn InflowRecord.year_count(self) -> Int { @inflows.size / 365 }

// Returns the position of a year's first inflow. Years count from 0, and the one after the last
// starts at the record's size.
pub fn InflowRecord.year_start(self, year: Int) -> Int {
  require 0 <= year <= @year_count()

  // So the years leave out none of the record's days.
  claim if year == 0 { result == 0 }
  claim if year == @year_count() { result == @inflows.size }

  start = @first_day.plus_months(12 * year) else panic("a record ends on a date")
  time.days_between(@first_day, start)
}

// Returns the date of the inflow at this position.
pub fn InflowRecord.date_at(self, position: Int) -> Date {
  require 0 <= position < @inflows.size

  @first_day.plus_days(position) else panic("a record ends on a date")
}
