// One day at a reservoir: how much water goes through the turbines, and how much is spilled.

// The limit is several times the volume of the largest reservoir on earth.
pub type AcreFeet = Int where 0 <= it <= 1_000_000_000

// `dead_pool` and `flood_pool_top` are storages, and the others are one day's most and least.
pub data Dam {
  dead_pool: AcreFeet,
  flood_pool_top: AcreFeet,
  turbine_capacity: AcreFeet,
  minimum_release: AcreFeet = 0,
} where minimum_release <= turbine_capacity

// Whether the storage is from the dead pool to the flood-pool top.
pub fn Dam.holds(self, storage: Int) -> Bool { @dead_pool <= storage <= @flood_pool_top }

pub data Day {
  starting_storage: AcreFeet,
  inflow: AcreFeet,
  target: AcreFeet,
  release: AcreFeet,
  spill: AcreFeet,
  ending_storage: AcreFeet,
}

// Whether the day starts and ends from the dead pool to the flood-pool top.
pub fn Day.is_within(self, dam: Dam) -> Bool {
  dam.holds(@starting_storage) and dam.holds(@ending_storage)
}

pub spec fn Day.balances(self) -> Bool {
  @ending_storage == @starting_storage + @inflow - @release - @spill
}

// Spill is what full turbines would still leave above the flood-pool top, and nothing else.
pub spec fn Day.spills_only_excess(self, dam: Dam) -> Bool {
  excess = @starting_storage + @inflow - dam.turbine_capacity - dam.flood_pool_top
  if excess > 0 { @release == dam.turbine_capacity and @spill == excess } else { @spill == 0 }
}

pub spec fn Day.stays_in_pool(self, dam: Dam) -> Bool {
  dam.dead_pool <= @ending_storage <= dam.flood_pool_top
}

// A day ends above its target only with the turbines at full capacity, and below it only having
// released no more than the minimum.
pub spec fn Day.follows_curve(self, dam: Dam) -> Bool {
  @release <= dam.turbine_capacity
    and (@ending_storage <= @target or @release == dam.turbine_capacity)
    and (@ending_storage >= @target or @release <= dam.minimum_release)
}

// The river gets less than its minimum only if there's no water left above the dead pool.
pub spec fn Day.meets_minimum(self, dam: Dam) -> Bool {
  @release >= dam.minimum_release or @ending_storage == dam.dead_pool
}

// The day's inflow can be released on the day that it arrives.
pub fn Dam.run_day(self, starting_storage: AcreFeet, inflow: AcreFeet, target: AcreFeet) -> Day {
  require @holds(starting_storage), @holds(target)
  claim result.starting_storage == starting_storage
  claim result.inflow == inflow and result.target == target
  claim result.balances()
  claim result.spills_only_excess(self)
  claim result.stays_in_pool(self)
  claim result.follows_curve(self)
  claim result.meets_minimum(self)

  // Water that's spilled is never water that the curve wanted to keep.
  claim if result.spill > 0 { result.ending_storage == @flood_pool_top }

  available = starting_storage + inflow
  least = min(@minimum_release, available - @dead_pool)
  release = min(max(available - target, least), @turbine_capacity)
  spill = max(available - release - @flood_pool_top, 0)
  Day {
    starting_storage,
    inflow,
    target,
    release,
    spill,
    ending_storage: available - release - spill,
  }
}
