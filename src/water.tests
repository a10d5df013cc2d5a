const dam = Dam { dead_pool: 100, flood_pool_top: 1_000, turbine_capacity: 50 }

// Returns the release, the spill and the ending storage.
fn outcome(at: Dam, storage: AcreFeet, inflow: AcreFeet, target: AcreFeet) -> (Int, Int, Int) {
  day = at.run_day(storage, inflow, target)
  (day.release, day.spill, day.ending_storage)
}

test "the turbines stay off while the pool is below the curve" {
  expect outcome(dam, 400, 30, 500) == (0, 0, 430)
  expect outcome(dam, 400, 100, 500) == (0, 0, 500)
}

test "the turbines release what is above the curve, up to their capacity" {
  expect outcome(dam, 490, 30, 500) == (20, 0, 500)
  expect outcome(dam, 500, 300, 500) == (50, 0, 750)
}

test "only water above the flood-pool top after full turbine use is spilled" {
  expect outcome(dam, 1_000, 49, 1_000) == (49, 0, 1_000)
  expect outcome(dam, 1_000, 50, 1_000) == (50, 0, 1_000)
  expect outcome(dam, 1_000, 51, 1_000) == (50, 1, 1_000)
  expect outcome(dam, 900, 400, 100) == (50, 250, 1_000)
}

test "a drawdown stops at the dead pool" {
  expect outcome(dam, 120, 5, 100) == (25, 0, 100)
  expect outcome(dam, 100, 0, 100) == (0, 0, 100)
}

test "a dam with no storage and no turbines spills the largest inflow whole" {
  most = 1_000_000_000
  weir = Dam { dead_pool: most, flood_pool_top: most, turbine_capacity: 0 }
  expect outcome(weir, most, most, most) == (0, most, most)
}
