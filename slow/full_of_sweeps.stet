// The rest of test/full_of_sweeps.stet, which takes too long for the gate.
import ../test/support/crowds

fn main() {
  crowds.check_sweeps("128M", people: 6, least: 18_000, is_killed: true)
  crowds.check_sweeps("256M", people: 12, least: 39_000, is_killed: false)
  crowds.check_sweeps("256M", people: 12, least: 39_000, is_killed: true)
}
