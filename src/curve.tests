import ./samples { date }

// Each target is its own position.
fn numbered(size: Size) -> Curve { Curve { targets: List<AcreFeet>.filled_by(size, i => i) } }

fn targets_on(curve: Curve, dates: [Str]) -> List<Int> {
  dates.map(text => Int(curve.target_on(date(text))))
}

const leap_dates: [Str] = ["1964-01-01", "1964-02-28", "1964-02-29", "1964-03-01", "1964-12-31"]
const common_dates: [Str] = ["1900-01-01", "1900-02-28", "1900-03-01", "1900-12-31"]

test "a curve of 365 holds 28 February's target for the leap day" {
  expect targets_on(numbered(365), leap_dates) == [0, 58, 58, 59, 364]
  expect targets_on(numbered(365), common_dates) == [0, 58, 59, 364]
}

test "a curve of 366 skips the leap day's target in other years" {
  expect targets_on(numbered(366), leap_dates) == [0, 58, 59, 60, 365]
  expect targets_on(numbered(366), common_dates) == [0, 58, 60, 365]
}

test "a curve fits only if it stays from the dead pool to the flood-pool top" {
  dam = Dam { dead_pool: 0, flood_pool_top: 364, turbine_capacity: 1 }
  expect numbered(365).fits(dam)
  expect not numbered(366).fits(dam)
  expect not numbered(365).fits(Dam { ..dam, dead_pool: 1 })
}
