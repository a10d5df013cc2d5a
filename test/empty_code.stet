// Runs the built server with FOUNDING_CODE set and empty, which has to stop it. A scene can't do
// this, since an empty variable there is an unset one.
import exec
import io
import ./support/program

fn main() {
  options = exec.Start {
    settings: [exec.EnvVar { name: "FOUNDING_CODE", value: "" }],
    overrides: exec.any_environment(),
  }

  ended = exec.run(program.command(), options, timeout: 30s)
  if ended.status is not :exited(2) { panic("the server didn't refuse to start") }
  if not ended.error.contains("FOUNDING_CODE") { panic("the message doesn't name the setting") }
  if io.exists("data") { panic("the server touched its data") }
}
