// How a curve did in a replay, as it's stored.
import ./energy { Kwh }

// `short_days` is none in a result that an earlier release stored.
pub data Outcome {
  firm_energy: Kwh,
  spill_days: Size,
  yearly_energy: List<Kwh>,
  short_days: Size? = none,
}

// The mean of the years, rounded down to a hundredth.
pub fn Outcome.average_energy(self) -> Kwh {
  require not @yearly_energy.is_empty()
  claim never panics
  claim result.units * @yearly_energy.size
    <= @yearly_energy.sum(energy => energy.units)
    < (result.units + 1) * @yearly_energy.size

  // The largest years add up to more than a Kwh holds.
  total = @yearly_energy.sum(energy => i128(energy.units))
  Kwh.units(Int(total.floor_div(@yearly_energy.size)))
}
