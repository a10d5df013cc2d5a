import server/scenarios { anonymous, becomes_true, set_disk_fault, start, stored_rows, wait }
import ./main

// The last release without `short_days` wrote this. It has one result, which has 299 of them.
const old_files = embed "../test/old_data/before_short_days/"

fn with_old_data(scene: fn()) {
  paths = old_files.map(((name, _)) => "data/{name}")
  files = List.filled_by(paths.size, at => (paths[at][..], old_files[at].1))
  scenarios.run(main.main, autostart: false, files: files, scene)
}

fn is_counted() -> Bool {
  stored_rows("outcomes")[0].value.contains(`"short_days":299`)
}

test "whatever fails, an earlier release's result gets its short days" with scenarios {
  set_time_limit(2m)
  with_old_data(() => {
    set_disk_fault(:slow(1s))  // so that the count isn't saved before the faults begin
    start([])
    set_disk_fault(:ok)
    simulate(() => wait(5s))

    // A fault may have kept the server from starting.
    if anonymous().get("/healthz").end is not :status(200) { start([]) }

    expect becomes_true(2m, is_counted)
  })
}
