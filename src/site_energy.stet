// How much energy a site gets from a day's release, and from a year's.
part of site

// A day is rated at its mean storage, rounded down.
pub fn Site.rate_on(self, day: Day) -> KwhPerAcreFoot {
  require day.is_within(@dam)
  claim never panics
  claim every mean: AcreFeet {
    if 0 <= day.starting_storage + day.ending_storage - 2 * mean <= 1 {
      result == @rating.rate_at(mean)
    }
  }

  @rating.rate_at((day.starting_storage + day.ending_storage) / 2)
}

// The most is the largest release at the highest rate.
pub type DayKwh = Kwh where 0 <= it <= 10_000_000_000_000

pub fn Site.energy_on(self, day: Day) -> DayKwh {
  require day.is_within(@dam)
  claim never panics
  claim result.units == day.release * @rate_on(day).units

  @rate_on(day) * day.release
}

pub fn Site.energy_in(self, year: [Day]) -> Kwh {
  require year.size <= 366, year.all(day => day.is_within(@dam))
  claim never panics
  claim terminates
  claim result.units == year.sum(day => @energy_on(day).units)

  // A single rate needs just one product.
  if @rating is :single(rate) { return rate * year.sum(day => day.release) }
  year.sum(day => @energy_on(day))
}
