fn average_of(yearly_energy: List<Kwh>) -> Kwh {
  Outcome { firm_energy: 0, spill_days: 0, yearly_energy }.average_energy()
}

expect average_of([0.03, 0]) == 0.01
expect average_of([0.01, 0.01, 0]) == 0
expect average_of(List<Kwh>.filled(200, 3_660_000_000_000_000)) == 3_660_000_000_000_000
