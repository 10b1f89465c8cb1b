// The requests that describe a district's highway routes.
import json { Json }
import server/http { Request, Response, SignedIn }
import server/verbs { Verbs }
import ./access
import ./footprint
import ./merges
import ./names { Name }
import ./refusals
import ./replies
import ./route { Lanes, PointName, Route }
import ./state { database }
import ./survey { Position }

pub fn add_routes(edit router: http.Router<Text>) {
  router.read("GET /routes", list)
  router.read("GET /routes/:route", show)
  router.write("POST /routes/:route/merge", merge_again)
  router.write("DELETE /routes/:route", delete)

  // A change may have to read the recordings of every run on the route (see legacy_runs.stet).
  router.with(
    http.Options { max_body: 256 << 10, cpu: 10s },
    group => group.write("PUT /routes/:route", define),
  )
}

data Definition is Json {
  start_cm: Position,
  end_cm: Position,
  lanes: Lanes,
  reference_points: Map<PointName, Position>,
}

data RouteList is Json { routes: List<Text> }

fn list(caller: SignedIn<Text>, request: Request) -> RouteList {
  RouteList { routes: database.read(request, state => replies.route_names(state, caller.id)) }
}

fn show(caller: SignedIn<Text>, request: Request, route: Name) -> Definition {
  Route { extent, lanes, reference_points } =
    database.read(request, state => replies.route(state, caller.id, route))
  Definition { start_cm: extent.start, end_cm: extent.end, lanes, reference_points }
}

fn define(caller: SignedIn<Text>, route: Name, given: Definition) -> Response {
  defined = Route(given.start_cm, given.end_cm, given.lanes, given.reference_points)
  pending = database.change(caller, (state, tx) => {
    key = access.district_for(state, tx.user_id).key(route)
    runs = state.runs_on_route(key)
    if runs.any(((name, run)) => not footprint.fits(state, (key.0, name), run, defined)) {
      fail refusals.would_strand_a_run()
    }

    state.put_route(edit tx, key, defined)
  })

  merges.start(pending).response()
}

fn merge_again(caller: SignedIn<Text>, route: Name) -> Response {
  pending = database.change(caller, (state, tx) => {
    district = access.district_for(state, tx.user_id)
    state.put_route(edit tx, district.key(route), district.route(state, route))
  })

  merges.start(pending).response()
}

fn delete(caller: SignedIn<Text>, request: Request, route: Name) -> Response {
  database.write(request, caller, (state, tx) => {
    district = access.district_for(state, tx.user_id)
    _ = district.route(state, route)
    if not state.runs_on_route(district.key(route)).is_empty() { fail refusals.route_has_runs() }

    state.remove_route(district.key(route))
    http.empty(204)
  })
}
