// Once the built server's memory is half used, it doesn't keep a long reply for a repeat of its
// request. The repeat still mustn't store anything.
import web
import ./support/bodies { by_table, Lake, Point, wet_lake }
import ./support/clients { found_utility, Page, sign_up }
import ./support/filling
import ./support/program

fn main() {
  server = program.start("128M")
  bo = sign_up("bo")
  reservoirs: Url = "{found_utility(bo)}/reservoirs"
  filling.leave_room(percent: 5)

  points = List.filled_by(200, at => Point { storage: 10 * at, kwh_per_acre_foot: 1 })
  upload = web.Request {
    method: "POST",
    headers: [("idempotency-key", "1")],
    body: :json(Lake { ..wet_lake(2), rating: by_table(points) }.body()),
  }

  if bo.send(reservoirs, upload).status() != some(201) { panic("the lake didn't get 201") }
  :response(again) = bo.send(reservoirs, upload) else panic("the repeat got no reply")
  if again.status != 409 or again.json().at("error").text() != "already_done" {
    panic("the repeat didn't get 409 already_done")
  }

  if bo.get_json<Page>(reservoirs).items.size != 1 { panic("the lake wasn't stored just once") }
  program.discard(server)
}
