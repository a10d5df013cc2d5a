stet 55 sha384:26ddffcae810c9e652173bd82c143449b901fbec22662ef3d37be99e9c436ea6b13803723d2f2c6d0cbd96cded67af8a

// All that this program may access. If its code needs more, stet check says what to add.
limits src/main.stet
  may listen on ($HOST or 127.0.0.1):($PORT or 8080)
  may read $BACKUP_SENT
  // `including` lets an operator link a subfolder to another disk, which they name in MORE_DATA.
  may edit ($DATA or data) including $MORE_DATA
  nobody may use saved_state.Tx.skip_proof
  // These only say what a replay is. The server runs src/simulation.
  nobody may use src/definition.trace, src/definition.summarize
  only src/founding may use settings.Secret.expose
  only src/replays, src/recounts may use src/access.replay_inputs
  only src/room may use src/access.years_in
  only src/recounts may use src/access.with_short_days, src/access.lacks_count
  only src/recounts, src/state may use src/access.only_gains_count
  // A route reads through `access.read`, which refuses a sign-in that has ended.
  only src/access may use saved_state.read, saved_state.Database.read
  only src/access, src/replays, src/recounts, src/room may use saved_state.Database.state
