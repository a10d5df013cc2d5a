// Fills the last of the built server's memory with drawn mixes of data, and then all of it with
// large curves, which mustn't take more when they're read back.
import random
import ./support/mixes { Habit }

fn main() {
  var rng = random.new(1)
  for is_killed in [false, true] {
    habits = List.filled_by(5, _ => mixes.draw_habit(edit rng))
    mixes.check_mix(habits, room_percent: 15, is_killed: is_killed)
  }

  large = Habit { years: 1, has_large_numbers: true, has_long_names: false, curves_per_lake: 600 }
  mixes.check_restart_is_no_fuller(large)
}
