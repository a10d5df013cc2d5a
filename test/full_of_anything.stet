// Fills the last of the built server's memory with drawn mixes of data.
import random
import ./support/mixes

fn main() {
  var rng = random.new(1)
  for is_killed in [false, true] {
    habits = List.filled_by(5, _ => mixes.draw_habit(edit rng))
    mixes.check_mix(habits, room_percent: 15, is_killed: is_killed)
  }
}
