// Steps for the scripts that fill the built server's memory.
import web
import ./bodies { wet_lake }
import ./clients { delete, found_utility, log_in, sign_up, store_if_room }

// Stores 60-year lakes until one is refused, and returns the others.
pub fn upload_until_refused(api: web.Client) -> List<Url> {
  var lakes = List<Url>()
  body = wet_lake(60).body()
  loop {
    utility = found_utility(api)
    for _ in 0..100 {
      lakes.push(store_if_room(api, "{utility}/reservoirs", body) else return lakes)
    }
  }
}

// Fills the server with ann's lakes, and then frees this share of them. The less is freed, the
// fewer replays there are to wait for.
pub fn leave_room(percent: Int) {
  ann = sign_up("ann")
  lakes = upload_until_refused(ann)
  for lake in lakes[..lakes.size * percent / 100] { delete(ann, lake) }
}

// The person has to be able to log in, and download the whole trace of a 200-year record.
pub fn check_can_download(name: Str, backtest: Url) {
  trace = log_in(name).get("{backtest}/trace.csv")
  if trace.text().lines().size != 1 + 73_049 { panic("the trace lacks some days") }
}
