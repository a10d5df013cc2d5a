import tasks
import server/scenarios { Reply, TestClient, stored_rows, wait }
import ./clients { add_reservoir, await_result, flat_curve, found_utility, sign_up, with_server }

with scenarios

fn submit_with_key(planner: TestClient, lake: Str, i: Int) -> Reply {
  planner.with_header("idempotency-key", "key-{i}").post("{lake}/backtests", flat_curve("{i}", 500))
}

// This runs many times, with a crash, a power loss or a disk fault at each write in turn.
test "whatever fails, an accepted curve gets its result, and a retry doesn't save it twice" {
  set_time_limit(5m)
  with_server(() => {
    ann = sign_up("ann")
    lake = add_reservoir(ann, found_utility(ann, "Pine PUD"), "Pine Lake")
    replies = simulate(() => {
      sent = tasks.map_index(2, i => submit_with_key(ann, lake, i))
      wait(1s)  // so that the faults reach the replays too
      sent
    })

    for i, reply in replies {
      if reply.end is :status(202) {
        expect await_result(ann, "{lake}/backtests/{reply.text_at("id")}").int_at("spill_days")
          == 315
      }

      retried = submit_with_key(ann, lake, i).text_at("id")
      expect await_result(ann, "{lake}/backtests/{retried}").int_at("spill_days") == 315
    }

    expect stored_rows("backtests").size == 2
  })
}
