import random
import tasks
import server/scenarios { TestClient, becomes_true, kill, start, stored_rows, wait }
import ./clients {
  add_copy, add_person, add_reservoir, flat_curve, add_site, await_result, column, copy_body,
  found_utility, sign_up, submit_curve, submit_flat, with_server,
}
import ./energy { Rating }
import ./model
import ./samples { cedar_lake, date, table_a, with_minimum }

with scenarios

fn by_table_a() -> Rating { :by_storage(table_a()) }

// Stores a lake that never spills, with three finished curves that tie at its single rate.
fn add_cedar_lake(planner: TestClient, utility: Str) -> Text {
  lake = add_site(planner, utility, cedar_lake(), "Cedar Lake")
  for (name, target) in [("Low", 100), ("Mid", 500), ("High", 900)] {
    _ = await_result(planner, submit_flat(planner, lake, name, target))
  }

  lake
}

// Waits for every backtest, and returns the rank, name, firm and average energy and spill days of
// each.
fn standings(planner: TestClient, lake: Str) -> List<Text> {
  expect becomes_true(2m, () => not planner.get("{lake}/backtests").contains("queued"))
  page = planner.get("{lake}/ranking")
  shown = ["rank", "name", "firm_energy_kwh", "average_energy_kwh", "spill_days"]
  List.filled_by(
    page.int_at("items.size"),
    at => shown.map(field => page.text_at("items.{at}.{field}")).join(" "),
  )
}

const at_single_rate: List<Text> = [
  "1 Low 9150.00 14200.00 0",
  "1 Mid 9150.00 13700.00 0",
  "1 High 9150.00 13200.00 0",
]

const at_table_a: List<Text> = [
  "1 High 9918.60 14308.80 0",
  "2 Mid 7832.40 11727.20 0",
  "3 Low 4575.00 7260.65 0",
]

// Each backtest's trace, newest first.
fn traces_of(planner: TestClient, lake: Str) -> List<Text> {
  column(planner.get("{lake}/backtests"), "id").map(id => {
    trace = planner.get("{lake}/backtests/{id}/trace.csv")
    expect trace.status() == 200
    copy trace.body
  })
}

// The reservoir, its ranking and its traces.
fn replies_about(planner: TestClient, lake: Str) -> (Text, Text, List<Text>) {
  (planner.get(lake).body, planner.get("{lake}/ranking").body, traces_of(planner, lake))
}

test "a copy has the original's curves as the caller's, and ranks them by its own rating" {
  with_server(() => {
    ann = sign_up("ann")
    pine = found_utility(ann, "Pine PUD")
    bo = add_person(ann, pine, "bo", "planner")
    cedar = add_cedar_lake(ann, pine)
    expect standings(ann, cedar) == at_single_rate
    (originals, traces) = (ann.get("{cedar}/backtests"), traces_of(ann, cedar))

    wait(1h)
    made = bo.post("{cedar}/copies", copy_body("Cedar by head", by_table_a()))
    copied = "{pine}/reservoirs/{made.text_at("id")}"
    expect made.status() == 201 and made.body == ann.get(copied).body
    expect made.body.ends_with(
      `"name":"Cedar by head","dead_pool":100,"flood_pool_top":1000,"turbine_capacity":50,`
        + "\"minimum_release\":0,\"energy_table\":{json.encode(table_a())},"
        + `"initial_storage":500,"first_day":"1963-01-01","years":2}`
    )

    listed = bo.get("{copied}/backtests")
    expect column(listed, "name") == ["High", "Mid", "Low"]
    expect column(listed, "submitted_by") == ["bo", "bo", "bo"]
    expect column(listed, "id").all(id => not originals.contains(id))
    for at in 0..3 { expect listed.is_time_near("items.{at}.submitted_at", 0s) }

    expect standings(bo, copied) == at_table_a
    expect standings(ann, cedar) == at_single_rate
    expect ann.get("{cedar}/backtests").body == originals.body and traces_of(ann, cedar) == traces
  })
}

test "a copy is made once under its key, outlasts its original, and can be copied" {
  with_server(() => {
    ann = sign_up("ann")
    pine = found_utility(ann, "Pine PUD")
    bo = add_person(ann, pine, "bo", "planner").with_header("idempotency-key", "1")
    cedar = add_cedar_lake(ann, pine)
    copied = add_copy(bo, cedar, "Copy", by_table_a())
    expect add_copy(bo, cedar, "Copy", by_table_a()) == copied
    eve = sign_up("eve").with_header("idempotency-key", "1")
    expect eve.post("{cedar}/copies", copy_body("Copy", by_table_a())).status() == 404
    expect stored_rows("reservoirs").size == 2 and stored_rows("backtests").size == 6

    expect standings(ann, copied) == at_table_a
    (cedar_traces, copied_traces) = (traces_of(ann, cedar), traces_of(ann, copied))
    expect ann.delete(cedar).status() == 204
    kill()
    start([])
    expect standings(ann, copied) == at_table_a and traces_of(ann, copied) == copied_traces
    expect ann.post("{cedar}/copies", copy_body("Copy", by_table_a())).status() == 404

    again = add_copy(ann, copied, "Cedar again", :single(2.5))
    expect standings(ann, again) == at_single_rate and traces_of(ann, again) == cedar_traces
    expect cedar_traces.all(trace => trace.lines().all(line => line.count(",") == 7))
  })
}

test "a curve that's added to or deleted from one doesn't touch the other" {
  with_server(() => {
    ann = sign_up("ann")
    cedar = add_cedar_lake(ann, found_utility(ann, "Pine PUD"))
    copied = add_copy(ann, cedar, "Copy", :single(2.5))
    (changed, other) = each((cedar, copied), (copied, cedar))

    newest = ann.get("{changed}/backtests").text_at("items.0.id")
    expect ann.delete("{changed}/backtests/{newest}").status() == 204
    _ = await_result(ann, submit_flat(ann, changed, "Extra", 300))
    expect standings(ann, other) == at_single_rate
    expect ann.delete(changed).status() == 204
    expect standings(ann, other) == at_single_rate
  })
}

// The first seven columns of each row, which are all but the energy and its rate.
fn water_in(trace: Str) -> List<Text> {
  trace.lines().map(line => line.split(',').list()[..7].join(","))
}

test "a curve moves the same water on a copy as on the original" {
  var rng = random.new(u64(each(1, 2, 3)))
  (drawn, targets) = model.draw(edit rng, date("1963-10-01"), 2, 366)
  rating = Rating.by_storage(model.draw_table(edit rng, drawn.dam))
  site = if each(false, true) { model.with_drawn_minimum(edit rng, drawn) } else { drawn }
  with_server(() => {
    ann = sign_up("ann")
    lake = add_site(ann, found_utility(ann, "Pine PUD"), site)
    _ = submit_curve(ann, lake, "Seasonal", targets)
    copied = add_copy(ann, lake, "Copy", rating)

    wait(1s)
    expect water_in(traces_of(ann, copied)[0]) == water_in(traces_of(ann, lake)[0])
  })
}

test "a copy has its original's minimum, and both keep it through a restart" {
  with_server(() => {
    ann = sign_up("ann")
    cedar = add_site(ann, found_utility(ann, "Pine PUD"), with_minimum(cedar_lake(), 11), "Cedar")
    _ = await_result(ann, submit_flat(ann, cedar, "High", 900))
    copied = add_copy(ann, cedar, "Cedar by head", by_table_a())
    expect ann.get(copied).int_at("minimum_release") == 11
    expect standings(ann, copied) == ["1 High 9855.12 14207.04 0"]

    trace = traces_of(ann, copied)[0]
    expect trace.lines()[1] == "1963-01-01,500,20,11,0,509,900,23.54,2.14"
    expect water_in(trace) == water_in(traces_of(ann, cedar)[0])

    before = (replies_about(ann, cedar), replies_about(ann, copied))
    kill()
    start([])
    expect (replies_about(ann, cedar), replies_about(ann, copied)) == before
  })
}

test "a copy can't be sent a minimum, even its original's" {
  with_server(() => {
    ann = sign_up("ann")
    cedar = add_site(ann, found_utility(ann, "Pine PUD"), with_minimum(cedar_lake(), 11), "Cedar")
    body = `{"name":"Copy","kwh_per_acre_foot":2.5,"minimum_release":11}`
    refused = ann.post("{cedar}/copies", body)
    expect refused.status() == 400 and refused.text_at("field") == "minimum_release"

    unknown = ann.post("{cedar}/copies", body.replace("minimum_release", "color"))
    expect refused.body == unknown.body.replace("color", "minimum_release")
    expect stored_rows("reservoirs").size == 1
  })
}

// This runs many times, with a crash, a power loss or a disk fault at each write in turn.
test "whatever fails, a copy has all of its curves or isn't there, and a retry makes no second" {
  set_time_limit(5m)
  with_server(() => {
    ann = sign_up("ann")
    cedar = add_cedar_lake(ann, found_utility(ann, "Pine PUD"))
    (traces, retrying) = (traces_of(ann, cedar), ann.with_header("idempotency-key", "1"))
    reply = simulate(() => {
      sent = retrying.post("{cedar}/copies", copy_body("Copy", by_table_a()))
      wait(1s)  // so that the faults reach the replays too
      sent
    })

    stored = (stored_rows("reservoirs").size, stored_rows("backtests").size)
    expect stored == (2, 6) or (stored == (1, 3) and reply.end is not :status(201))

    expect standings(ann, add_copy(retrying, cedar, "Copy", by_table_a())) == at_table_a
    expect stored_rows("reservoirs").size == 2 and stored_rows("backtests").size == 6
    expect standings(ann, cedar) == at_single_rate and traces_of(ann, cedar) == traces
  })
}

test "a copy has the curves of one moment, while others submit to the original and delete it" {
  with_server(() => {
    ann = sign_up("ann")
    pine = found_utility(ann, "Pine PUD")
    (bo, cy) = (add_person(ann, pine, "bo", "planner"), add_person(ann, pine, "cy", "planner"))
    cedar = add_cedar_lake(ann, pine)
    (made, submitted, deleted) = simulate(
      only: [],
      () => tasks.all(
        () => bo.post("{cedar}/copies", copy_body("Copy", by_table_a())),
        () => cy.post("{cedar}/backtests", flat_curve("Extra", 100)),
        () => ann.delete(cedar),
      ),
    )

    expect deleted.status() == 204
    if made.status() == 404 {
      expect stored_rows("reservoirs").is_empty() and stored_rows("backtests").is_empty()
    } else {
      ranked = standings(bo, "{pine}/reservoirs/{made.text_at("id")}")
      expect ranked == at_table_a
        or (submitted.status() == 202 and ranked == at_table_a + ["3 Extra 4575.00 7260.65 0"])
      expect stored_rows("backtests").size == ranked.size
    }
  })
}

test "of two copies at once, only one gets a utility's last reservoir" {
  with_server(() => {
    ann = sign_up("ann")
    pine = found_utility(ann, "Pine PUD")
    pond = add_reservoir(ann, pine, "Pond")
    for _ in 0..97 { _ = add_copy(ann, pond, "Empty", :single(1)) }
    cedar = add_cedar_lake(ann, pine)

    replies = tasks.map_index(2, _ => ann.post("{cedar}/copies", copy_body("Copy", :single(1))))
    expect replies.map(reply => reply.status()).sorted() == [201, 409]
    expect replies.any(reply => reply.contains("at most 100 reservoirs"))
    expect stored_rows("reservoirs").size == 100 and stored_rows("backtests").size == 6
  })
}
