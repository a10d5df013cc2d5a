// A service that replays rule curves against a reservoir's inflow record. NOTES.md lists what must
// always hold.

import cores
import settings
import system
import server/auth
import server/config
import server/http
import server/members
import server/private_rows
import server/saved_state
import ./access
import ./accounts
import ./backtests
import ./copies
import ./founding
import ./privacy
import ./recounts
import ./replays
import ./reservoirs
import ./state { database }
import ./traces
import ./utilities

// A utility's rows can only be opened for one of its people, or to work out and make room for its
// results. That takes this claim and those in access.stet. It trusts sign-in, and doesn't follow
// what a row held once that's been read.
claim never uses private_rows.read_as except [
  access.viewer_for,
  access.writer_for,
  access.replay_inputs,
  access.with_short_days,
  access.years_in,
]

fn add_routes(edit router: http.Router<Text>) {
  accounts.add_routes(edit router)
  utilities.add_routes(edit router)
  reservoirs.add_routes(edit router)
  backtests.add_routes(edit router)
  copies.add_routes(edit router)
  traces.add_routes(edit router)
  replays.run_in_background(edit router)
  recounts.run_in_background(edit router)
  router.health("/healthz", () => true)
}

fn sign_in(request: http.SignInRequest) -> auth.SignIn<Text> {
  members.identify_caller(request, database.members())
}

// HOSTS lists the names that the server answers to, DATA is the folder for its data, and
// FOUNDING_CODE is what it takes to found a utility.
fn main() {
  system.private_file_modes()  // so that this machine's other users can't read what it saves
  host = settings.host("HOST") else "127.0.0.1"
  port = settings.port("PORT") else 8080
  http_config = http.Config { max_body: 65_536 }

  // Check the settings first, since opening the data may upgrade it, and that can't be undone.
  http_config.validate(host)
  policy = founding.read_policy()
  with saved_state.Store = database.open(),
      replays.Turns = replays.new_turns(),
      settings.Given = settings.give(policy) {
    cores.each(config.core_count(port), _ => {
      http.serve(
        host,
        port,
        http_config,
        sign_in,
        http.coded_errors,
        add_routes,
        store: database.upkeep(),
      )
    })
  }
}
