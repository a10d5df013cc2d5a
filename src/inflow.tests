import ./samples { date }

fn year_starts(first_day: Str, day_count: Size) -> List<Int> {
  record = InflowRecord { first_day: date(first_day), inflows: List<AcreFeet>.filled(day_count, 0) }
  List.filled_by(record.year_count() + 1, year => record.year_start(year))
}

test "a record has to end where a year does" {
  day_count = each(0, 1, 364, 365, 366, 367, 730, 731, 732)
  expect is_whole_years(date("1963-01-01"), day_count) == (day_count is 365 | 731)
  expect is_whole_years(date("1963-10-01"), day_count) == (day_count is 366 | 731)
}

test "a record has at most 200 years, and ends within the calendar" {
  expect is_whole_years(date("1801-01-01"), 73_049)
  expect not is_whole_years(date("1801-01-01"), 73_049 + 365)
  expect is_whole_years(date("9998-01-01"), 365)
  expect not is_whole_years(date("9999-12-31"), 365)
}

test "years begin on the anniversaries of the first day" {
  expect year_starts("1963-01-01", 1_096) == [0, 365, 731, 1_096]
  expect year_starts("1963-10-01", 1_096) == [0, 366, 731, 1_096]
  expect year_starts("1964-02-29", 1_461) == [0, 365, 730, 1_095, 1_461]
}

test "inflows are for one day after another" {
  record = InflowRecord { first_day: date("1963-10-01"), inflows: List<AcreFeet>.filled(366, 0) }
  expect [0, 151, 365].map(at => "{record.date_at(at)}")
    == ["1963-10-01", "1964-02-29", "1964-09-30"]
}
