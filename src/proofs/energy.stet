// Why a table whose neighbors are in order gives rates that are in order.
part of energy

proof fn points_are_in_order(points: EnergyTable, earlier: Int, later: Int) {
  require 0 <= earlier <= later < points.size
  claim earlier == later or points[earlier].storage < points[later].storage
  claim points[earlier].kwh_per_acre_foot <= points[later].kwh_per_acre_foot

  if earlier < later { points_are_in_order(points, earlier, later - 1) }
}

proof fn storages_are_in_order(points: EnergyTable) {
  claim every i in 0..points.size {
    every j in i + 1..points.size { points[i].storage < points[j].storage }
  }
}

// A stretch that holds the storage, by the position of its upper point.
spec fn stretch_of(points: EnergyTable, storage: Int) -> Int {
  max(points.partition_point(point => point.storage < storage), 1)
}

proof fn table_never_falls(points: EnergyTable, lower: AcreFeet, higher: AcreFeet) {
  require points[0].storage <= lower <= higher <= points[points.size - 1].storage
  claim look_up(points, lower) <= look_up(points, higher)

  (first, second) = (stretch_of(points, lower), stretch_of(points, higher))
  prove points[first - 1].storage <= lower <= points[first].storage
  if first < second {
    points_are_in_order(points, first, second - 1)
  } else if second < first {
    points_are_in_order(points, second, first - 1)
  }
}
