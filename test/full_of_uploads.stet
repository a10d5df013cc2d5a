// Fills the built server with one customer's lakes, beside another's results.
import ./support/crowds

fn main() {
  crowds.check_uploads("128M", least: 215)
  crowds.check_uploads("256M", least: 450)
  crowds.check_uploads("512M", least: 925)
}
