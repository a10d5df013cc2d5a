import server/scenarios { wait }
import ./clients {
  add_person, add_reservoir, add_site, await_result, column, flat_curve, found_utility, sign_up,
  submit_curve, submit_flat, with_server,
}
import ./samples { pine_lake }
import ./site { Site }
import ./water { AcreFeet }

with scenarios

test "a submitted curve gets its firm energy, spill days and each year's energy" {
  with_server(() => {
    ann = sign_up("ann")
    lake = add_reservoir(ann, found_utility(ann, "Pine PUD"), "Pine Lake")
    accepted = ann.post("{lake}/backtests", flat_curve("Half full", 500))
    expect accepted.status() == 202 and accepted.text_at("status") == "queued"
    expect not accepted.contains("firm_energy") and not accepted.contains("average_energy")

    done = await_result(ann, "{lake}/backtests/{accepted.text_at("id")}")
    expect done.text_at("name") == "Half full" and done.text_at("submitted_by") == "ann"
    expect done.json_at("firm_energy_kwh") == "1250.00" and done.int_at("spill_days") == 315
    expect done.json_at("years.0") == `{"first_day":"1963-01-01","energy_kwh":45625.00}`
    expect done.json_at("years.1") == `{"first_day":"1964-01-01","energy_kwh":1250.00}`
    expect done.int_at("years.size") == 2 and done.int_at("targets.size") == 365
  })
}

test "average energy is shown wherever firm energy is" {
  with_server(() => {
    ann = sign_up("ann")
    lake = add_reservoir(ann, found_utility(ann, "Pine PUD"), "Pine Lake")
    done = await_result(ann, submit_flat(ann, lake, "Half full", 500))
    for reply in [done, ann.get("{lake}/backtests"), ann.get("{lake}/ranking")] {
      expect reply.contains(`"firm_energy_kwh":1250.00,"average_energy_kwh":23437.50,`)
    }
  })
}

test "average energy is rounded down" {
  with_server(() => {
    ann = sign_up("ann")
    site = Site { ..pine_lake([3] + List<AcreFeet>.filled(730, 0)), rating: :single(0.01) }
    lake = add_site(ann, found_utility(ann, "Pine PUD"), site)
    done = await_result(ann, submit_flat(ann, lake, "Half full", 500))
    expect done.json_at("years.0.energy_kwh") == "0.03"
    expect done.json_at("years.1.energy_kwh") == "0.00"
    expect done.json_at("average_energy_kwh") == "0.01"
  })
}

test "a curve has to cover the year, and stay from the dead pool to the flood-pool top" {
  with_server(() => {
    ann = sign_up("ann")
    pine = found_utility(ann, "Pine PUD")
    lake = add_reservoir(ann, pine, "Pine Lake")
    for (size, last, status) in [
      (364, 500, 400),
      (367, 500, 400),
      (366, 99, 400),
      (366, 1_001, 400),
      (366, 100, 202),
      (366, 1_000, 202),
    ] {
      body = json.object().put("name", "a").put("targets", List.filled(size - 1, 500) + [last])
      reply = ann.post("{lake}/backtests", body.finish())
      expect reply.status() == status
      if status == 400 { expect reply.text_at("field") == "targets" }
    }

    expect ann.post("{pine}/reservoirs/none/backtests", flat_curve("a", 500)).status() == 404
  })
}

test "candidates are ranked by firm energy and then by spill days, and ties share a rank" {
  with_server(() => {
    ann = sign_up("ann")
    pine = found_utility(ann, "Pine PUD")
    (lake, pond) = (add_reservoir(ann, pine, "Lake"), add_reservoir(ann, pine, "Pond"))
    _ = await_result(ann, submit_flat(ann, pond, "elsewhere", 100))

    // This gives the same firm energy as "half", but holds water back at first, so it spills more.
    targets = List.filled(5, 1_000) + List.filled(360, 500)
    _ = await_result(ann, submit_curve(ann, lake, "late", targets))
    for (name, target) in [("full", 1_000), ("half", 500), ("low", 100), ("twin", 500)] {
      _ = await_result(ann, submit_flat(ann, lake, name, target))
    }

    first = ann.get("{lake}/ranking?limit=2")
    expect column(first, "name") == ["low", "half"] and column(first, "rank") == ["1", "2"]
    rest = ann.get("{lake}/ranking?from={first.text_at("next")}")
    expect column(rest, "name") == ["twin", "late", "full"]
    expect column(rest, "rank") == ["2", "4", "5"]
    expect column(rest, "firm_energy_kwh") == ["1250.00", "1250.00", "0.00"]
    expect column(rest, "spill_days") == ["315", "340", "356"]

    expect column(ann.get("{lake}/backtests"), "name") == ["twin", "low", "half", "full", "late"]
    expect ann.get("{pine}/reservoirs/none/ranking").status() == 404
  })
}

test "a page has 50 unless it's asked for 1 to 200, and a tie keeps its rank across pages" {
  with_server(() => {
    ann = sign_up("ann")
    lake = add_reservoir(ann, found_utility(ann, "Pine PUD"), "Pine Lake")
    for i in 1..=51 { _ = await_result(ann, submit_flat(ann, lake, "{i}", 500)) }

    first = ann.get("{lake}/ranking")
    expect column(first, "rank") == List<Text>.filled(50, "1")
    second = ann.get("{lake}/ranking?from={first.text_at("next")}")
    expect column(second, "name") == ["51"] and column(second, "rank") == ["1"]
    expect second.json_at("next") == "null"

    for query in [
      "ranking?limit=0", "ranking?limit=201", "backtests?limit=0", "backtests?limit=201",
    ] {
      refused = ann.get("{lake}/{query}")
      expect refused.status() == 400 and refused.text_at("field") == "limit"
    }
  })
}

test "a curve that's repeated under its key is the same backtest for a day, and then a new one" {
  with_server(() => {
    ann = sign_up("ann")
    lake = add_reservoir(ann, found_utility(ann, "Pine PUD"), "Pine Lake")
    retrying = ann.with_header("idempotency-key", "1")
    first = submit_flat(retrying, lake, "Half full", 500)

    wait(23h)
    expect submit_flat(retrying, lake, "Half full", 500) == first
    wait(3h)
    expect submit_flat(retrying, lake, "Half full", 500) != first
    expect ann.get("{lake}/backtests").int_at("items.size") == 2
  })
}

test "a backtest is deleted by its submitter or an admin, and outlasts its submitter's place" {
  with_server(() => {
    ann = sign_up("ann")
    pine = found_utility(ann, "Pine PUD")
    lake = add_reservoir(ann, pine, "Pine Lake")
    (bo, cy) = (add_person(ann, pine, "bo", "planner"), add_person(ann, pine, "cy", "planner"))
    (first, second) = (submit_flat(bo, lake, "first", 100), submit_flat(bo, lake, "second", 500))
    _ = await_result(cy, first)

    expect cy.delete(first).status() == 403
    expect bo.delete(first).status() == 204
    expect bo.get(first).status() == 404

    expect ann.delete("{pine}/people/bo").status() == 204
    expect await_result(ann, second).text_at("submitted_by") == "bo"
    expect column(ann.get("{lake}/ranking"), "rank") == ["1"]
    expect bo.delete(second).status() == 404
    expect ann.delete(second).status() == 204
  })
}
