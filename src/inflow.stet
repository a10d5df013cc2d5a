// A reservoir's record of daily inflow, and how it divides into years.
part proofs/inflow

import time { Date }
import ./calendar { is_anniversary, is_day_after }
import ./water { AcreFeet }

pub const max_years = 200

// Years are counted from `first_day`, so they can be calendar years or water years. The record
// ends where a year does, since a part of one would pass for the worst.
pub data InflowRecord { first_day: Date, inflows: List<AcreFeet> }
  where is_whole_years(first_day, inflows.size)

pub data SavedRecord { first_day: Date, inflows: List<AcreFeet> }

// A list is read back with room for up to twice its items, and that counts toward the memory limit.
// So this frees the spare room, or a store that fitted when it was written might not start again.
pub InflowRecord is StandIn {
  fn stand_in(self) -> SavedRecord { SavedRecord { first_day: @first_day, inflows: @inflows } }

  fn from_stand_in(take saved: SavedRecord) -> InflowRecord? {
    if not is_whole_years(saved.first_day, saved.inflows.size) { return none }
    var inflows = take saved.inflows
    inflows.shrink_to_fit()
    InflowRecord { first_day: saved.first_day, inflows }
  }
}

// Whether the day after the last is this anniversary of the first, and from the 1st to the 200th.
spec fn spans_years(first_day: Date, day_count: Size, years: Int) -> Bool {
  1 <= years <= 200
    and first_day.plus_days(day_count) is some(end)
    and is_anniversary(end, first_day, years)
}

pub fn is_whole_years(first_day: Date, day_count: Size) -> Bool {
  claim if result { spans_years(first_day, day_count, day_count / 365) }
  claim every years: Int {
    if spans_years(first_day, day_count, years) { result }
  } by {
    span_in_days(first_day, day_count, years)
  }

  year_count = day_count / 365  // There are too few leap days to add up to a year.
  if not (1 <= year_count <= max_years) { return false }
  end = first_day.plus_months(12 * year_count) else return false
  time.days_between(first_day, end) == day_count
}

pub fn InflowRecord.year_count(self) -> Int { @inflows.size / 365 }

// Returns the position of a year's first inflow. Years count from 0, and the one after the last
// starts at the record's size.
pub fn InflowRecord.year_start(self, year: Int) -> Int {
  require 0 <= year <= @year_count()
  claim never panics
  claim 0 <= result <= @inflows.size
  claim if year < @year_count() {
    result < @inflows.size and is_anniversary(@date_at(result), @first_day, year)
  }

  // So the years leave out none of the record's days.
  claim if year == 0 { result == 0 }
  claim if year == @year_count() { result == @inflows.size }

  start = @first_day.plus_months(12 * year) else panic("a record ends on a date")
  time.days_between(@first_day, start)
}

// Returns the date of the inflow at this position.
pub fn InflowRecord.date_at(self, position: Int) -> Date {
  require 0 <= position < @inflows.size
  claim never panics

  @first_day.plus_days(position) else panic("a record ends on a date")
}

// The inflows are for one day after another, from the first.
pub proof fn dates_are_consecutive(record: InflowRecord, position: Int) {
  require 0 < position < record.inflows.size
  claim record.date_at(0) == record.first_day
  claim is_day_after(record.date_at(position), record.date_at(position - 1))
}

// No year is short, so none can pass for the worst by having fewer days.
pub proof fn years_are_whole(record: InflowRecord, year: Int) {
  require 0 <= year < record.year_count()
  claim 365 <= record.year_start(year + 1) - record.year_start(year) <= 366

  // Without this step, the proof takes a long search.
  year_length(record.first_day, year)
}
