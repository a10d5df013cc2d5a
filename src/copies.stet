// The route that rates a reservoir again, by copying it and submitting its curves to the copy.
import format
import json { Json }
import server/http { Created, Reply, Request, Response, SignedIn }
import server/private_rows { Private }
import server/saved_state { Tx }
import server/verbs { Verbs }
import ./access { Viewer }
import ./backtests
import ./reservoirs { RatingFields }
import ./room
import ./site { Site }
import ./state { BacktestKey, Name, Reservoir, ReservoirKey, State }
import ./valid { held }

pub fn add_routes(edit router: http.Router<Text>) {
  router.write("POST /utilities/:utility/reservoirs/:reservoir/copies", create)
}

data NewCopy is Json { name: Name, rating: format.Flat<RatingFields> }

// This is one change, so a copy is stored with all of its curves or not at all.
fn create(
  caller: SignedIn<Text>,
  request: Request,
  utility: Str,
  reservoir: Str,
  new: NewCopy,
) -> Response {
  rating = new.rating.value.chosen()
  measurement = room.measure()
  access.write(request, caller, utility, (state, tx) => {
    viewer = access.writer_for(state, tx, utility)
    site = viewer.reservoir(state, reservoir).site
    reservoirs.check_covers(rating, site.dam)
    curves = state.backtests.count_under((utility, reservoir))
    measurement.reserve_below_full(edit state, room.needed_by_reservoir(site.record, curves))

    (id, copied) = (tx.new_id(), Reservoir { name: new.name, site: Site { ..site, rating } })
    view = reservoirs.view_of(id, copied)
    state.reservoirs.insert((utility, id), Private(utility, copied))
    resubmit(edit state, edit tx, viewer, (utility, reservoir), (utility, id))
    Created(view).respond()
  })
}

// Submits each of one reservoir's backtests to another.
fn resubmit(edit state: State, edit tx: Tx, viewer: Viewer, from: ReservoirKey, to: ReservoirKey) {
  proved require viewer.is_of(from.0), to.0 == from.0, to.1 != from.1
  claim if succeeds { only_adds_twins(old state, state, from, to) }
  claim if succeeds {
    every id: Text {
      if (old state).backtests.row((from.0, from.1, id)) is not none {
        any twin: Text {
          are_twins(old state, (from.0, from.1, id), state, (to.0, to.1, twin))
        }
      }
    }
  }

  claim if succeeds {
    state.backtests.count_in(:under(to))
      == (old state).backtests.count_in(:under(to)) + (old state).backtests.count_in(:under(from))
  }

  // Ids sort in the order that they were made, so the new ones keep the originals' order.
  keys = state.backtests.all().under(from).keys()
  spec var twins = List<Text>()
  for done, key in keys {
    invariant twins.size == done
    invariant every at in 0..done {
      are_twins(old state, keys[at], state, (to.0, to.1, twins[at]))
    }

    invariant only_adds_twins(old state, state, from, to)
    invariant state.backtests.count_in(:under(to))
      == (old state).backtests.count_in(:under(to)) + done

    prove key.0 == from.0 and key.1 == from.1
    prove identical(state.backtests.row(key), (old state).backtests.row(key))
    original = viewer.backtest(state, from.1, key.2)
    added = backtests.add(edit state, edit tx, to, original.name, original.curve)
    prove are_twins(old state, (from.0, from.1, key.2), state, (to.0, to.1, added.id))
    spec twins.push(added.id)
  }
}

// Whether both backtests are stored, with the same name and curve.
spec fn are_twins(before: State, key: BacktestKey, after: State, twin_key: BacktestKey) -> Bool {
  held(before.backtests.row(key), key.0) is some(original)
    and held(after.backtests.row(twin_key), twin_key.0) is some(twin)
    and twin.name == original.name
    and twin.curve == original.curve
}

// No backtest is changed or lost, and each new one is `to`'s twin of one of `from`'s.
spec fn only_adds_twins(before: State, after: State, from: ReservoirKey, to: ReservoirKey) -> Bool {
  every key: BacktestKey {
    identical(after.backtests.row(key), before.backtests.row(key))
      or (before.backtests.row(key) is none
        and key.0 == to.0
        and key.1 == to.1
        and any id: Text { are_twins(before, (from.0, from.1, id), after, key) })
  }
}
