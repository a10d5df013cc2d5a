// The calendar in plain words, for claims. The code uses `time`, and shares nothing with this.
import time { Date }

pub spec fn is_leap(year: Int) -> Bool { year % 4 == 0 and (year % 100 != 0 or year % 400 == 0) }

pub spec fn days_in(month: Int, has_leap_day: Bool) -> Int {
  match month {
    2 => if has_leap_day { 29 } else { 28 }
    4 | 6 | 9 | 11 => 30
    else => 31
  }
}

// How many of a year's days come before this month.
pub spec fn days_before(month: Int, has_leap_day: Bool) -> Int {
  if month <= 1 {
    0
  } else {
    days_before(month - 1, has_leap_day) + days_in(month - 1, has_leap_day)
  }
}

pub spec fn is_day_after(next: Date, date: Date) -> Bool {
  if date.day < days_in(date.month, is_leap(date.year)) {
    next.year == date.year and next.month == date.month and next.day == date.day + 1
  } else if date.month < 12 {
    next.year == date.year and next.month == date.month + 1 and next.day == 1
  } else {
    next.year == date.year + 1 and next.month == 1 and next.day == 1
  }
}

// 29 February's anniversary in a common year is the 28th.
pub spec fn is_anniversary(date: Date, first: Date, years: Int) -> Bool {
  is_missing = first.month == 2 and first.day == 29 and not is_leap(date.year)
  date.year == first.year + years
    and date.month == first.month
    and date.day == if is_missing { 28 } else { first.day }
}
