// How much energy an acre-foot gives on its way through the turbines.
part proofs/energy

import json { Json }
import ./water { AcreFeet, Dam }

pub type Kwh = Decimal(2)

// An acre-foot gives about 1 kWh for each foot that it falls, and no plant has a 10,000-foot head.
pub type KwhPerAcreFoot = Kwh where 0 < it <= 10_000

pub data Point is Json { storage: AcreFeet, kwh_per_acre_foot: KwhPerAcreFoot }

pub type EnergyTable = List<Point>
  where 2 <= it.size <= 200 and rises(it),
    "must have 2 to 200 points, whose storages rise and whose rates never fall"

fn rises(points: [Point]) -> Bool {
  every at in 1..points.size {
    points[at - 1].storage < points[at].storage
      and points[at - 1].kwh_per_acre_foot <= points[at].kwh_per_acre_foot
  }
}

pub type Rating = single(KwhPerAcreFoot) | by_storage(EnergyTable)

pub fn Rating.has_rate_at(self, storage: Int) -> Bool {
  match self {
    :single(_) => true
    :by_storage(points) => points[0].storage <= storage <= points[points.size - 1].storage
  }
}

// Whether there's a rate for every storage from the dead pool to the flood-pool top.
pub fn Rating.covers(self, dam: Dam) -> Bool {
  @has_rate_at(dam.dead_pool) and @has_rate_at(dam.flood_pool_top)
}

pub fn Rating.rate_at(self, storage: AcreFeet) -> KwhPerAcreFoot {
  require @has_rate_at(storage)
  claim if self is :single(rate) { result == rate }
  claim if self is :by_storage(points) { is_read_from(points, storage, result) }

  match self {
    :single(rate) => rate
    :by_storage(points) => look_up(points, storage)
  }
}

// A planner never gains by reading the rate at a lower pool.
pub proof fn fuller_is_never_lower(rating: Rating, lower: AcreFeet, higher: AcreFeet) {
  require rating.has_rate_at(lower), rating.has_rate_at(higher), lower <= higher
  claim rating.rate_at(lower) <= rating.rate_at(higher)

  if rating is :by_storage(points) { table_never_falls(points, lower, higher) }
}

// Whether the rate is right for any two neighboring points that the storage lies between.
spec fn is_read_from(points: EnergyTable, storage: Int, rate: Kwh) -> Bool {
  every at in 1..points.size {
    if points[at - 1].storage <= storage <= points[at].storage {
      points[at - 1].kwh_per_acre_foot <= rate <= points[at].kwh_per_acre_foot
        and is_on_line(points[at - 1], points[at], storage, rate)
    }
  }
}

// Whether the straight line through the points is at this rate, or less than a hundredth above it.
spec fn is_on_line(low: Point, high: Point, storage: Int, rate: Kwh) -> Bool {
  width = high.storage - low.storage
  weighted = low.kwh_per_acre_foot.units * (high.storage - storage)
    + high.kwh_per_acre_foot.units * (storage - low.storage)
  rate.units * width <= weighted < (rate.units + 1) * width
}

fn look_up(points: EnergyTable, storage: AcreFeet) -> KwhPerAcreFoot {
  require points[0].storage <= storage <= points[points.size - 1].storage
  claim never panics
  claim terminates
  claim is_read_from(points, storage, result)

  proof storages_are_in_order(points)
  above = points.partition_point(point => point.storage < storage)
  if above == 0 { return points[0].kwh_per_acre_foot }
  interpolate(points[above - 1], points[above], storage)
}

// The rate on the straight line between two points, rounded down to a hundredth.
fn interpolate(low: Point, high: Point, storage: AcreFeet) -> KwhPerAcreFoot {
  require low.storage < storage <= high.storage, low.kwh_per_acre_foot <= high.kwh_per_acre_foot
  claim never panics
  claim low.kwh_per_acre_foot <= result <= high.kwh_per_acre_foot
  claim if storage == high.storage { result == high.kwh_per_acre_foot }
  claim is_on_line(low, high, storage, result)

  rise = high.kwh_per_acre_foot.units - low.kwh_per_acre_foot.units
  low.kwh_per_acre_foot + Kwh.units(rise * (storage - low.storage) / (high.storage - low.storage))
}
