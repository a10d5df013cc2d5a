import tasks
import server/saved_state
import server/scenarios {
  Reply, TestClient, as_user, becomes_true, checkpoint, day, kill, set_disk_fault, start,
  stored_rows, wait,
}
import ./clients {
  add_copy, add_person, copy_body, submit_flat, add_reservoir, await_result, flat_curve,
  found_utility, password_change, sign_up, with_server,
}
import ./samples { date }
import ./simulators { SlowSimulator }

fn submit_with_key(planner: TestClient, lake: Str, i: Int) -> Reply {
  planner.with_header("idempotency-key", "key-{i}").post("{lake}/backtests", flat_curve("{i}", 500))
}

// This runs many times, with a crash, a power loss or a disk fault at each write in turn.
test "whatever fails, an accepted curve gets its result, and a retry doesn't save it twice"
    with scenarios {
  set_time_limit(5m)
  with_server(() => {
    ann = sign_up("ann")
    lake = add_reservoir(ann, found_utility(ann, "Pine PUD"), "Pine Lake")
    replies = simulate(() => {
      sent = tasks.map_index(2, i => submit_with_key(ann, lake, i))
      wait(1s)  // so that the faults reach the replays too
      sent
    })

    for i, reply in replies {
      if reply.end is :status(202) {
        expect await_result(ann, "{lake}/backtests/{reply.text_at("id")}").int_at("spill_days")
          == 315
      }

      retried = submit_with_key(ann, lake, i).text_at("id")
      expect await_result(ann, "{lake}/backtests/{retried}").int_at("spill_days") == 315
    }

    expect stored_rows("backtests").size == 2
  })
}

test "a consultant's sweep doesn't delay a planner's run, even after a restart" with scenarios {
  set_time_limit(5m)
  with_server(() => {
    (ann, bo) = (sign_up("ann"), sign_up("bo"))
    (pine, oak) = (found_utility(ann, "Pine PUD"), found_utility(bo, "Oak PUD"))
    (pine_lake, oak_lake) = (add_reservoir(ann, pine, "Pine"), add_reservoir(bo, oak, "Oak"))
    consultant = add_person(ann, pine, "cy", "planner")

    // A replay takes no simulated time, so a slow disk is what makes the backlog.
    set_disk_fault(:slow(100ms))
    _ = tasks.map_index(200, i => submit_flat(consultant, pine_lake, "{i}", 100 + i))
    (anns, bos) = tasks.all(
      () => submit_flat(ann, pine_lake, "same utility", 500),
      () => submit_flat(bo, oak_lake, "another utility", 500),
    )

    if each(false, true) {
      kill()
      start([])
    }

    expect becomes_true(
      1s,
      () => [ann.get(anns), bo.get(bos)].all(it => it.text_at("status") == "done"),
    )
    expect stored_rows("outcomes").size < 30

    set_disk_fault(:ok)
    wait(10s)
    expect stored_rows("outcomes").size == 202
  })
}

fn count_done(planner: TestClient, lake: Str) -> Int {
  planner.get("{lake}/ranking").int_at("items.size")
}

test "the server gives a utility its turn, however many of another's people are waiting"
    with scenarios, Simulator = SlowSimulator {} {
  with_server(() => {
    (ann, bo) = (sign_up("ann"), sign_up("bo"))
    (pine, oak) = (found_utility(ann, "Pine PUD"), found_utility(bo, "Oak PUD"))
    (pine_lake, oak_lake) = (add_reservoir(ann, pine, "Pine"), add_reservoir(bo, oak, "Oak"))
    crowd = List.filled_by(8, i => add_person(ann, pine, "planner{i}", "planner"))
    for planner in crowd { _ = submit_flat(planner, pine_lake, "one of many", 500) }
    _ = submit_flat(bo, oak_lake, "alone", 500)

    if each(false, true) {
      kill()
      start([])
    }

    // Two workers finish four replays in two rounds. Oak's is one of them, though it came ninth.
    wait(25s)
    expect (count_done(ann, pine_lake), count_done(bo, oak_lake)) == (3, 1)
    wait(30s)
    expect count_done(ann, pine_lake) == 8
  })
}

// Takes ten seconds over each replay. Until the scene's fifth day, it then fails if the curve
// begins with `unlucky_target`.
data FailingSimulator {}

const unlucky_target = 313

FailingSimulator is Simulator {
  fn replay(self, rows: Frozen<State>, key: BacktestKey) -> Simulator.replay {
    _ = tasks.sleep(10s)
    (_, curve) = access.replay_inputs(rows, key) else panic("a replay has its backtest")
    is_early = Clock.now() < date("2027-03-05").start_of_day() + 12h
    if is_early and curve.targets[0] == unlucky_target { return :stopped }
    Simulator.replay(rows, key)
  }
}

test "a replay that keeps failing lets its submitter's others through, and is never given up"
    with scenarios, Simulator = FailingSimulator {} {
  with_server(() => {
    ann = sign_up("ann")
    lake = add_reservoir(ann, found_utility(ann, "Pine PUD"), "Pine Lake")
    _ = submit_flat(ann, lake, "unlucky", unlucky_target)
    for i in 0..3 { _ = submit_flat(ann, lake, "{i}", 500) }

    // It gets no more than every other turn.
    wait(65s)
    expect count_done(ann, lake) == 3

    // By default, a job is given up after three days.
    wait(day * 4)
    expect count_done(ann, lake) == 3
    wait(4h)
    expect becomes_true(15m, () => count_done(ann, lake) == 4)  // Tries are ten minutes apart.
  })
}

test "someone who changes their password keeps their place, and their queued curves finish"
    with scenarios, Simulator = SlowSimulator {} {
  with_server(() => {
    ann = sign_up("ann")
    pine = found_utility(ann, "Pine PUD")
    lake = add_reservoir(ann, pine, "Pine Lake")
    bo = add_person(ann, pine, "bo", "planner")
    _ = found_utility(bo, "Oak PUD")
    backtests = List.filled_by(3, i => submit_flat(bo, lake, "{i}", 500))
    wait(15s)
    expect count_done(ann, lake) == 1

    seen = ["/utilities", "{pine}/people", "{lake}/backtests"]
    before = seen.map(path => copy bo.get(path).body)
    renewed = as_user("bo")
      .with_login(bo.post("/password", password_change("bo password", "a long password")))
    expect seen.map(path => copy renewed.get(path).body) == before

    wait(20s)
    expect count_done(renewed, lake) == 3
    expect renewed.delete(backtests[0]).status() == 204  // A planner may only delete their own.
  })
}

test "a copy's curves, even queued ones, are a sweep of the caller's that holds up nobody else"
    with scenarios, Simulator = SlowSimulator {} {
  with_server(() => {
    ann = sign_up("ann")
    pine = found_utility(ann, "Pine PUD")
    lake = add_reservoir(ann, pine, "Pine Lake")
    (bo, cy) = (add_person(ann, pine, "bo", "planner"), add_person(ann, pine, "cy", "planner"))
    for i in 0..6 { _ = submit_flat(ann, lake, "{i}", 500) }
    wait(35s)
    expect count_done(ann, lake) == 3
    copied = add_copy(bo, lake, "Copy", :single(1))

    wait(26s)
    expect count_done(ann, lake) == 6
    singles = [submit_flat(ann, lake, "mine", 500), submit_flat(cy, copied, "mine", 500)]
    expect becomes_true(15s, () => singles.all(it => ann.get(it).text_at("status") == "done"))
    expect count_done(bo, copied) < 5
    expect becomes_true(1m, () => count_done(bo, copied) == 7)
  })
}

test "a copy that would pass the limit on backtests or on waiting replays is refused whole"
    with scenarios, Simulator = SlowSimulator {} {
  set_time_limit(5m)
  with_server(() => {
    ann = sign_up("ann")
    pine = found_utility(ann, "Pine PUD")
    lake = add_reservoir(ann, pine, "Pine Lake")
    bo = add_person(ann, pine, "bo", "planner")
    _ = tasks.map_index(200, i => submit_flat(ann, lake, "{i}", 500))
    copies = List.filled_by(49, _ => add_copy(bo, lake, "Copy", :single(1)))
    too_many = bo.post("{lake}/copies", copy_body("Copy", :single(1)))
    expect too_many.status() == 409 and too_many.contains("at most 10,000 backtests")

    // Deleting makes room for backtests, but their replays are still waiting.
    for doomed in copies[47..] { expect ann.delete(doomed).status() == 204 }
    _ = submit_flat(bo, lake, "one more", 500)
    busy = bo.post("{lake}/copies", copy_body("Copy", :single(1)))
    expect busy.status() == 429 and busy.text_at("error") == "too_many_queued"
    expect stored_rows("reservoirs").size == 48 and stored_rows("backtests").size == 9_601
    _ = add_copy(ann, lake, "Copy", :single(1))
  })
}

fn wait_for_turn(utility: Str) -> Duration {
  began = Clock.monotonic()
  _ = take_turn(Job { utility, reservoir: "r", backtest: "b" }) catch e { panic("{e}") }
  Clock.monotonic() - began
}

fn take_a_second(_job: Job) -> Finished? {
  _ = tasks.sleep(1s)
  none
}

test "a utility with many people waiting doesn't hold up one with few" with Turns = new_turns() {
  (crowd, alone) = tasks.cancel_when(
    () => tasks.all(
      () => tasks.map_index(40, _ => wait_for_turn("large")),
      () => {
        _ = tasks.sleep(500ms)
        wait_for_turn("small")
      },
    ),
    () => tasks.each_index(worker_count, _ => work_queue.worker(Turns, take_a_second)),
  )

  expect alone < 3s
  expect crowd.any(waited => waited >= 20s)
}

test "a person can have at most 10,000 replays waiting" {
  var tx = saved_state.fake_tx("ann", Moment.epoch())
  for i in 0..10_000 { add(edit tx, ("u", "r", "{i}")) }
  expect add(edit tx, ("u", "r", "one more")) fails error.Error { status: 429, .. }
}

test "deleting a backtest or its reservoir during the replay leaves nothing behind" with scenarios {
  with_server(() => {
    ann = sign_up("ann")
    lake = add_reservoir(ann, found_utility(ann, "Pine PUD"), "Pine Lake")
    is_whole_reservoir = each(false, true)
    since = checkpoint()
    simulate(only: [], () => {
      backtests = tasks.map_index(3, i => submit_flat(ann, lake, "{i}", 500))
      doomed = if is_whole_reservoir { [lake] } else { backtests }
      expect tasks.map(doomed, path => ann.delete(path).status()).all(status => status == 204)
    })

    wait(10s)
    expect stored_rows("backtests").is_empty() and stored_rows("outcomes").is_empty()
    expect not since.was_logged("replays")  // A job that fails is logged with its queue's name.
  })
}
