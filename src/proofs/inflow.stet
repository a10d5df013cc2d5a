// Why dividing a record's days by 365 gives its years.
part of inflow

spec fn anniversary_number(first_day: Date, years: Int) -> Int {
  (year, month) = (first_day.year + years, first_day.month)
  time.day_number(year, month, min(first_day.day, time.month_length(year, month)))
}

proof fn year_length(first_day: Date, year: Int) {
  require 0 <= year < 200
  claim 365 <= anniversary_number(first_day, year + 1) - anniversary_number(first_day, year) <= 366
}

proof fn days_to_anniversary(first_day: Date, years: Int) {
  require 0 <= years <= 200
  claim 365 * years
    <= anniversary_number(first_day, years) - anniversary_number(first_day, 0)
    <= 366 * years

  if years > 0 {
    days_to_anniversary(first_day, years - 1)
    year_length(first_day, years - 1)
  }
}

proof fn span_in_days(first_day: Date, day_count: Size, years: Int) {
  claim if spans_years(first_day, day_count, years) {
    day_count / 365 == years
      and first_day.plus_months(12 * years) is some(end)
      and time.days_between(first_day, end) == day_count
  }

  if spans_years(first_day, day_count, years) and first_day.plus_days(day_count) is some(end) {
    prove time.days_between(first_day, end) == day_count
    days_to_anniversary(first_day, years)
  }
}
