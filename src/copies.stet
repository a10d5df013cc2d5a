// The route that rates a reservoir again, by copying it and submitting its curves to the copy.
import format
import json { Json }
import server/http { Created, Reply, Request, Response, SignedIn }
import server/private_rows { Private }
import server/verbs { Verbs }
import ./access
import ./backtests
import ./reservoirs { RatingFields }
import ./simulation { Site }
import ./state { Name, Reservoir }

pub fn add_routes(edit router: http.Router<Text>) {
  router.write("POST /utilities/:utility/reservoirs/:reservoir/copies", create)
}

data NewCopy is Json { name: Name, rating: format.Flat<RatingFields> }

// This is one change, so a copy is stored with all of its curves or not at all.
fn create(
  caller: SignedIn<Text>,
  request: Request,
  utility: Str,
  reservoir: Str,
  new: NewCopy,
) -> Response {
  rating = new.rating.value.chosen()
  access.write(request, caller, utility, (state, tx) => {
    viewer = access.writer_for(state, tx, utility)
    site = viewer.reservoir(state, reservoir).site
    reservoirs.check_covers(rating, site.dam)

    (id, copied) = (tx.new_id(), Reservoir { name: new.name, site: Site { ..site, rating } })
    view = reservoirs.view_of(id, copied)
    state.reservoirs.insert((utility, id), Private(utility, copied))

    // Ids sort in the order that they were made, so the new ones keep the originals' order.
    for key in state.backtests.all().under((utility, reservoir)).keys() {
      original = viewer.backtest(state, reservoir, key.2)
      _ = backtests.add(edit state, edit tx, (utility, id), original.name, original.curve)
    }

    Created(view).respond()
  })
}
