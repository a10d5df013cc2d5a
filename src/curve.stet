// A rule curve: the storage that a planner wants at the end of each day of the year.
import time { Date }
import ./calendar { days_before, days_in }
import ./water { AcreFeet, Dam }

// The targets run from 1 January. With 366, the 60th is for 29 February.
pub type Targets = List<AcreFeet> where 365 <= it.size <= 366, "must have 365 or 366 numbers"

pub data Curve { targets: Targets }

pub data SavedCurve { targets: Targets }

// This frees the spare room that a list is read back with, as `InflowRecord` does.
pub Curve is StandIn {
  fn stand_in(self) -> SavedCurve { SavedCurve { targets: @targets } }

  fn from_stand_in(take saved: SavedCurve) -> Curve? {
    var targets = take saved.targets
    targets.shrink_to_fit()
    Curve { targets }
  }
}

// Whether every target is from the dead pool to the flood-pool top.
pub fn Curve.fits(self, dam: Dam) -> Bool { @targets.all(target => dam.holds(target)) }

// The targets are for the days of the curve's own year, in order, whatever the date's year is.
spec fn Curve.position_of(self, date: Date) -> Int {
  has_leap_day = @targets.size == 366
  days_before(date.month, has_leap_day) + min(date.day, days_in(date.month, has_leap_day)) - 1
}

// A date has the same target in every year. A curve of 365 holds 28 February's for the leap day.
pub fn Curve.target_on(self, date: Date) -> AcreFeet {
  claim never panics
  claim @targets.has(result)
  claim result == @targets[@position_of(date)]

  same_day = if @targets.size == 366 {
    Date { ..date, year: leap_year }
  } else {
    Date {
      year: common_year,
      month: date.month,
      day: if date.month == 2 { min(date.day, 28) } else { date.day },
    }
  }

  @targets[same_day.day_of_year() - 1]
}

const leap_year = 2000
const common_year = 2001
