// Many people's results wait for the disk on a full server. What they hold meanwhile mustn't keep
// them from being saved once there's room. A cap on the size of files stands in for a full disk, so
// this needs Linux's prlimit.
import exec
import tasks
import ../test/support/bodies { flat_curve, wet_lake }
import ../test/support/clients { await_results, found_utility, sign_up, store, store_if_room }
import ../test/support/filling
import ../test/support/program

const people = 70
const curves_each = 20

fn cap_files(server: exec.Child, size: Str) {
  command = exec.any_program("prlimit", ["--pid={Exec.pid(server)}", "--fsize={size}:"])
  _ = exec.run(command, timeout: 10s).output_if_ok()
}

fn main() {
  server = program.start("128M")
  planners = List.filled_by(people, number => sign_up("planner{number}"))
  lakes = planners.map(api => store(api, "{found_utility(api)}/reservoirs", wet_lake(200).body()))

  filling.leave_room(percent: 40)
  accepted = tasks.map_index(people, at => {
    List
      .filled_by(
        curves_each,
        _ => store_if_room(planners[at], "{lakes[at]}/backtests", flat_curve(500)),
      )
      .count(backtest => backtest is not none)
  })

  cap_files(server, "100000")
  _ = tasks.sleep(5s)
  cap_files(server, "unlimited")
  for at, api in planners { await_results(api, lakes[at], accepted[at]) }
  program.discard(server)
}
