const dam = Dam { dead_pool: 100, flood_pool_top: 1_000, turbine_capacity: 50 }

// Returns the release, the spill and the ending storage.
fn outcome(at: Dam, storage: AcreFeet, inflow: AcreFeet, target: AcreFeet) -> (Int, Int, Int) {
  day = at.run_day(storage, inflow, target)
  (day.release, day.spill, day.ending_storage)
}

test "the turbines stay off while the pool is below the curve" {
  expect outcome(dam, 400, 30, 500) == (0, 0, 430)
  expect outcome(dam, 400, 100, 500) == (0, 0, 500)
}

test "the turbines release what is above the curve, up to their capacity" {
  expect outcome(dam, 490, 30, 500) == (20, 0, 500)
  expect outcome(dam, 500, 300, 500) == (50, 0, 750)
}

test "only water above the flood-pool top after full turbine use is spilled" {
  expect outcome(dam, 1_000, 49, 1_000) == (49, 0, 1_000)
  expect outcome(dam, 1_000, 50, 1_000) == (50, 0, 1_000)
  expect outcome(dam, 1_000, 51, 1_000) == (50, 1, 1_000)
  expect outcome(dam, 900, 400, 100) == (50, 250, 1_000)
}

test "a drawdown stops at the dead pool" {
  expect outcome(dam, 120, 5, 100) == (25, 0, 100)
  expect outcome(dam, 100, 0, 100) == (0, 0, 100)
}

test "a dam with no storage and no turbines spills the largest inflow whole" {
  most = 1_000_000_000
  weir = Dam { dead_pool: most, flood_pool_top: most, turbine_capacity: 0 }
  expect outcome(weir, most, most, most) == (0, most, most)
}

const licensed = Dam { ..dam, minimum_release: 7 }

test "the minimum is released even though the pool then ends below the curve" {
  expect outcome(licensed, 500, 20, 900) == (7, 0, 513)
  expect outcome(licensed, 883, 20, 900) == (7, 0, 896)
  expect outcome(licensed, 900, 0, 900) == (7, 0, 893)
}

test "the minimum isn't added to what the curve releases" {
  expect outcome(licensed, 887, 20, 900) == (7, 0, 900)
  expect outcome(licensed, 890, 20, 900) == (10, 0, 900)
  expect outcome(licensed, 1_000, 51, 1_000) == (50, 1, 1_000)
}

test "the minimum takes nothing from below the dead pool" {
  target = each(100, 101, 900)
  expect outcome(licensed, 105, 2, target) == (7, 0, 100)
  expect outcome(licensed, 104, 2, target) == (6, 0, 100)
  expect outcome(licensed, 100, 2, target) == (2, 0, 100)
  expect outcome(licensed, 100, 0, target) == (0, 0, 100)
}
