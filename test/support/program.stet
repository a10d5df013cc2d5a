// Starts and stops the built server, which keeps its data in the script's own folder.
import exec
import io
import settings

pub fn command() -> exec.Command { settings.program("PROGRAM") else panic("PROGRAM isn't set") }

// Starts the server, and waits until it says that it's ready. `memory` is its STET_MEMORY.
pub fn start(memory: Setting? = none) -> exec.Child {
  options = exec.Start {
    output: :pipe,
    settings: if memory is some(value) { [exec.EnvVar { name: "STET_MEMORY", value }] } else { [] },
    overrides: exec.any_environment(),
  }

  :started(server) = exec.start(command(), options) else panic("the server didn't start")
  if Exec.stream(server, :output)?.next() is none { panic("the server didn't start") }
  server
}

// Kills the server, and starts another on the same data.
pub fn restart(take server: exec.Child, memory: Setting? = none) -> exec.Child {
  _ = exec.stop(server, :kill, 0s)
  start(memory)
}

// Kills the server, and removes its data.
pub fn discard(take server: exec.Child) {
  _ = exec.stop(server, :kill, 0s)
  io.remove_tree("data")
}
