// Computing takes no simulated time, so a scene that needs curves to stay queued provides this.
import tasks
import ./replays { Simulator }
import ./state { BacktestKey, State }

// Takes ten seconds over each replay.
pub data SlowSimulator {}

pub SlowSimulator is Simulator {
  fn replay(self, rows: Frozen<State>, key: BacktestKey) -> Simulator.replay {
    _ = tasks.sleep(10s)
    Simulator.replay(rows, key)
  }
}
