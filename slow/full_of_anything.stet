// Fills all of the built server's memory with drawn mixes of data, and with the two extremes: the
// results that are largest beside their curves, and the largest curves.
import random
import ../test/support/mixes { Habit }

fn main() {
  for is_large in [false, true] {
    habit = Habit {
      years: 200,
      has_large_numbers: is_large,
      has_long_names: is_large,
      curves_per_lake: 600,
    }

    mixes.check_mix(List.filled(5, habit), room_percent: 100, is_killed: is_large)
  }

  var rng = random.new(2)
  for is_killed in [false, true] {
    habits = List.filled_by(8, _ => mixes.draw_habit(edit rng))
    mixes.check_mix(habits, room_percent: 100, is_killed: is_killed)
  }
}
