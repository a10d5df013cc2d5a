import server/scenarios
import ./clients { add_reservoir, await_result, flat_curve, found_utility, sign_up, with_server }

with scenarios

test "a submitted curve gets its firm energy, spill days and each year's energy" {
  with_server(() => {
    ann = sign_up("ann")
    lake = add_reservoir(ann, found_utility(ann, "Pine PUD"), "Pine Lake")
    accepted = ann.post("{lake}/backtests", flat_curve("Half full", 500))
    expect accepted.status() == 202 and accepted.text_at("status") == "queued"
    expect not accepted.contains("firm_energy")

    done = await_result(ann, "{lake}/backtests/{accepted.text_at("id")}")
    expect done.text_at("name") == "Half full" and done.text_at("submitted_by") == "ann"
    expect done.json_at("firm_energy_kwh") == "1250.00" and done.int_at("spill_days") == 315
    expect done.json_at("years.0") == `{"first_day":"1963-01-01","energy_kwh":45625.00}`
    expect done.json_at("years.1") == `{"first_day":"1964-01-01","energy_kwh":1250.00}`
    expect done.int_at("years.size") == 2 and done.int_at("targets.size") == 365
  })
}

test "a curve has to cover the year, and stay from the dead pool to the flood-pool top" {
  with_server(() => {
    ann = sign_up("ann")
    pine = found_utility(ann, "Pine PUD")
    lake = add_reservoir(ann, pine, "Pine Lake")
    for (size, last, status) in [
      (364, 500, 400),
      (367, 500, 400),
      (366, 99, 400),
      (366, 1_001, 400),
      (366, 100, 202),
      (366, 1_000, 202),
    ] {
      body = json.object().put("name", "a").put("targets", List.filled(size - 1, 500) + [last])
      reply = ann.post("{lake}/backtests", body.finish())
      expect reply.status() == status
      if status == 400 { expect reply.text_at("field") == "targets" }
    }

    expect ann.post("{pine}/reservoirs/none/backtests", flat_curve("a", 500)).status() == 404
  })
}
