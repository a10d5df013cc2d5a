// Compares both the replay that the server runs and its definition with the slow model.
import random
import time { Date }
import ./curve { Targets }
import ./model

fn expect_same_as_model(site: Site, targets: Targets) {
  (days, expected) = (trace(site, Curve { targets }), model.replay(site, targets))
  expect days.size == expected.days.size
  for at, day in days { expect (site.record.date_at(at), day) == expected.days[at] }

  expect summarize(site, days) == expected.outcome
  expect outcome_of(site, Curve { targets }) == expected.outcome
  for year, first_day in expected.year_starts {
    expect site.record.date_at(site.record.year_start(year)) == first_day
  }
}

test "a replay agrees with the slow model on every day" (seed: u64) {
  var rng = random.new(seed)
  (year, month) = (1896 + rng.below(110), 1 + rng.below(12))
  first_day = Date { year, month, day: 1 + rng.below(time.days_in_month(year, month)) }
  (site, targets) = model.draw(edit rng, first_day, 1 + rng.below(5), 365 + rng.below(2))
  expect_same_as_model(site, targets)
  expect_same_as_model(model.with_drawn_table(edit rng, site), targets)

  licensed = model.with_drawn_minimum(edit rng, site)
  expect_same_as_model(licensed, targets)
  expect_same_as_model(model.with_drawn_table(edit rng, licensed), targets)
}

// Five years from 1896 reach 1900, which isn't a leap year, and from 1996 reach 2000, which is.
test "a replay agrees with the slow model from the end of any month" {
  (year, month, curve_size) = (each(1896, 1996, 1999), each(1..=12), each(365, 366))
  var rng = random.new(1)
  for day in 28..=time.days_in_month(year, month) {
    (site, targets) = model.draw(edit rng, Date { year, month, day }, 5, curve_size)
    expect_same_as_model(site, targets)
  }
}
