// The routes for a utility's reservoirs. A reservoir can't be edited, so that all of its backtests
// can be compared.
import error
import format
import json { Json }
import time { Date }
import server/http { Created, Reply, Request, Response, SignedIn }
import server/private_rows { Private }
import server/verbs { Verbs }
import ./access
import ./energy { EnergyTable, KwhPerAcreFoot, Rating }
import ./fields
import ./inflow { InflowRecord }
import ./paging { Page, Wanted }
import ./room
import ./site { Site }
import ./state { Name, Reservoir, State }
import ./water { AcreFeet, Dam }

pub fn add_routes(edit router: http.Router<Text>) {
  // The longest record of the largest inflows is 0.8 MB, before any whitespace.
  router.with(http.Options { max_body: 2_000_000 }, group => {
    group.write("POST /utilities/:utility/reservoirs", create)
  })

  router.read("GET /utilities/:utility/reservoirs", list)
  router.read("GET /utilities/:utility/reservoirs/:reservoir", show)
  router.write("DELETE /utilities/:utility/reservoirs/:reservoir", delete)
}

// A rating as it's sent and shown, which is just one of these fields.
pub data RatingFields { kwh_per_acre_foot: KwhPerAcreFoot?, energy_table: EnergyTable? }
pub RatingFields is Json { null_is_none = false }

fn RatingFields.new(rating: Rating) -> RatingFields {
  match rating {
    :single(rate) => RatingFields { kwh_per_acre_foot: rate, energy_table: none }
    :by_storage(points) => RatingFields { kwh_per_acre_foot: none, energy_table: points }
  }
}

// Call this before looking for the utility, since a malformed request gets 400 from anyone.
pub fn RatingFields.chosen(self) -> Rating {
  points = @energy_table
    else return :single(error.check_field("kwh_per_acre_foot", @kwh_per_acre_foot, "is needed"))
  fields.check("energy_table", @kwh_per_acre_foot is none, "can't be sent with kwh_per_acre_foot")
  :by_storage(points)
}

pub fn check_covers(rating: Rating, dam: Dam) {
  fields.check("energy_table", rating.covers(dam), "must reach from dead_pool to flood_pool_top")
}

data NewReservoir is Json {
  name: Name,
  dead_pool: AcreFeet,
  flood_pool_top: AcreFeet,
  turbine_capacity: AcreFeet,
  minimum_release: AcreFeet = 0,
  rating: format.Flat<RatingFields>,
  initial_storage: AcreFeet,
  first_day: Date,
  inflows: List<AcreFeet>,
}

fn NewReservoir.checked(self, rating: Rating) -> Reservoir {
  fields.check(
    "minimum_release",
    @minimum_release <= @turbine_capacity,
    "can't be above turbine_capacity",
  )

  dam = Dam {
    dead_pool: @dead_pool,
    flood_pool_top: @flood_pool_top,
    turbine_capacity: @turbine_capacity,
    minimum_release: @minimum_release,
  }

  fields.check("flood_pool_top", @flood_pool_top >= @dead_pool, "can't be below dead_pool")
  fields.check(
    "initial_storage",
    dam.holds(@initial_storage),
    "must be from dead_pool to flood_pool_top",
  )
  fields.check(
    "inflows",
    inflow.is_whole_years(@first_day, @inflows.size),
    "must have a number for each day of 1 to 200 whole years, with their leap days",
  )
  check_covers(rating, dam)

  record = InflowRecord { first_day: @first_day, inflows: @inflows }
  site = Site { dam, rating, initial_storage: @initial_storage, record }

  Reservoir { name: @name, site }
}

pub data ReservoirView is Json {
  id: Text,
  name: Text,
  dead_pool: Int,
  flood_pool_top: Int,
  turbine_capacity: Int,
  minimum_release: Int,
  rating: format.Flat<RatingFields>,
  initial_storage: Int,
  first_day: Date,
  years: Int,
}

pub fn view_of(id: Str, reservoir: Reservoir) -> ReservoirView {
  site = reservoir.site
  ReservoirView {
    id,
    name: reservoir.name,
    dead_pool: site.dam.dead_pool,
    flood_pool_top: site.dam.flood_pool_top,
    turbine_capacity: site.dam.turbine_capacity,
    minimum_release: site.dam.minimum_release,
    rating: format.Flat(RatingFields(site.rating)),
    initial_storage: site.initial_storage,
    first_day: site.record.first_day,
    years: site.record.year_count(),
  }
}

fn create(caller: SignedIn<Text>, request: Request, utility: Str, new: NewReservoir) -> Response {
  rating = new.rating.value.chosen()
  measurement = room.measure()
  access.write(request, caller, utility, (state, tx) => {
    _ = access.writer_for(state, tx, utility)
    (id, reservoir) = (tx.new_id(), new.checked(rating))
    measurement.reserve_below_full(edit state, room.needed_by_reservoir(reservoir.site.record))
    view = view_of(id, reservoir)
    state.reservoirs.insert((utility, id), Private(utility, reservoir))
    Created(view).respond()
  })
}

fn list(
  caller: SignedIn<Text>,
  request: Request,
  utility: Str,
  wanted: Wanted,
) -> Page<ReservoirView> {
  access.read(request, caller, state => {
    viewer = access.viewer_for(state, caller, utility)
    rows = state.reservoirs.all().under(utility)
    Page(
      rows.page<ReservoirView>(
        wanted.from,
        wanted.limit,
        ((_, id), stored) => view_of(id, viewer.open(stored)),
      )
    )
  })
}

fn show(caller: SignedIn<Text>, request: Request, utility: Str, reservoir: Str) -> ReservoirView {
  access.read(request, caller, state => shown(state, caller, utility, reservoir))
}

pub fn shown(state: State, caller: SignedIn<Text>, utility: Str, reservoir: Str) -> ReservoirView {
  viewer = access.viewer_for(state, caller, utility)
  view_of(reservoir, viewer.reservoir(state, reservoir))
}

fn delete(caller: SignedIn<Text>, request: Request, utility: Str, reservoir: Str) -> Response {
  access.write(request, caller, utility, (state, tx) => {
    viewer = access.writer_for(state, tx, utility)
    viewer.require_admin()
    viewer.require_reservoir(state, reservoir)
    state.reservoirs.remove((utility, reservoir))
    _ = state.backtests.remove_range(:under((utility, reservoir)))
    _ = state.outcomes.remove_range(:under((utility, reservoir)))
    http.empty(204)
  })
}
