// Fills the built server with sweeps, under the least memory that README.md allows. Replaying them
// all takes over a minute, so that's left to slow/full_of_sweeps.stet.
import ./support/crowds

fn main() {
  crowds.check_sweeps("128M", people: 6, least: 18_000, is_killed: false, lakes_awaited: 3)
}
