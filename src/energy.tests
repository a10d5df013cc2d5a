import random
import ./model
import ./samples { table_a, table_of }

fn rates_at(points: EnergyTable, storages: [AcreFeet]) -> List<Kwh> {
  storages.map(storage => Rating.by_storage(points).rate_at(storage))
}

test "a table gives each point its own rate, and rounds down between them" {
  expect rates_at(table_a(), [0, 400, 1_100]) == [1, 2, 3]
  expect rates_at(table_a(), [3, 4, 399, 406, 407, 1_099]) == [1, 1.01, 1.99, 2, 2.01, 2.99]
}

test "the widest and steepest tables don't overflow" {
  most = 1_000_000_000
  expect rates_at(table_of([(0, 0.01), (most, 10_000)]), [0, 1, most - 1, most])
    == [0.01, 0.01, 9_999.99, 10_000]
  expect rates_at(table_of([(most - 1, 0.01), (most, 10_000)]), [most - 1, most]) == [0.01, 10_000]
}

test "every storage gets the slow model's rate, which never falls as the pool fills" (seed: u64) {
  var rng = random.new(seed)
  dead_pool = rng.below(50)
  dam = Dam { dead_pool, flood_pool_top: dead_pool + rng.below(400), turbine_capacity: 0 }
  rating = Rating.by_storage(model.draw_table(edit rng, dam))
  expect rating.covers(dam)

  storages = List.filled_by(dam.flood_pool_top - dead_pool + 1, depth => dead_pool + depth)
  rates = storages.map(storage => rating.rate_at(storage))
  expect rates == storages.map(storage => model.rate_at(rating, storage))
  expect rates.is_sorted()
}
