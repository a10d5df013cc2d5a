// Computing takes no simulated time, so a scene that needs curves to stay queued provides this.
import tasks
import ./curve { Curve }
import ./replays { Simulator }
import ./site { Site }

// Takes ten seconds over each replay.
pub data SlowSimulator {}

pub SlowSimulator is Simulator {
  fn replay(self, site: Frozen<Site>, curve: Curve) -> Simulator.replay {
    _ = tasks.sleep(10s)
    Simulator.replay(site, curve)
  }
}
