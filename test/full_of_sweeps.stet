// Fills the built server with sweeps, under the least memory that README.md allows.
import ./support/crowds

fn main() {
  crowds.check_sweeps("128M", people: 6, least: 18_000, is_killed: false)
}
