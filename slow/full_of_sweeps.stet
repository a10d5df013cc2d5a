// Fills the built server with sweeps, and waits for every curve that it accepted.
import ../test/support/crowds

fn main() {
  for is_killed in [false, true] {
    crowds.check_sweeps("128M", people: 6, least: 18_000, is_killed: is_killed)
    crowds.check_sweeps("256M", people: 12, least: 39_000, is_killed: is_killed)
  }
}
