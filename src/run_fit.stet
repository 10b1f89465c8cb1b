// Whether a run fits a route, and how far it goes past the end. run_fit_proofs.stet shows what
// these answers say about the run's readings.
part of run

import ./marks { BadMark }
import ./survey { Reach }

const max_overrun = 50_000  // 500 m

// How far the van could drive before it left the route, which only its last leg can do. It's none
// if the route lacks the point where that begins.
fn Run.room_on(self, route: Route) -> Int? {
  last = @marks.all.last()
  began_at = try route.reference_points.get(last?.point else @details.start)
  (last?.distance else 0) + match @details.direction {
    :forward => route.extent.end - began_at
    :reverse => began_at - route.extent.start
  }
}

// How far the run's readings go outside a route that it fits.
pub fn Run.beyond(self, reach: Reach, route: Route) -> Int {
  room = @room_on(route) else panic("every run fits its route")
  max(reach.far - room, 0)
}

pub type Misfit = unknown_lane | unknown_start | bad_mark(BadMark) | off_route | overruns(Int)

// Vans rarely stop on the line. But a run that misses the route, or goes on far past its end,
// suggests a wrong reference point or direction, which would misplace all of its readings.
pub fn Run.misfit(self, reach: Reach, route: Route) -> Misfit? {
  // A run with a bad mark never fits.
  claim if result is none { @has_good_marks(route) }
  claim if route.lanes.has(@details.lane)
      and route.reference_points.has(@details.start)
      and @has_good_marks(route) {
    any legs: Legs {
      legs.direction == @details.direction
        and are_legs_of(route, @details.start, @marks.all.value, legs)
        and (result is none)
          == (@shows_a_first_reading(reach.near, legs, route.extent)
            and reach.far - room_for(legs, route.extent) <= 50_000)
    }
  }

  if not route.lanes.has(@details.lane) { return :unknown_lane }
  if not route.reference_points.has(@details.start) { return :unknown_start }

  legs = @legs_on(route) catch bad { return :bad_mark(bad) }
  room = @room_on(route) else panic("the route has each of the run's points")

  // If any of a leg is on the route, the start of its first reading is.
  is_on_route = (reach.near < room and not legs.cuts_off(reach.near))
    or @marks.all.any(
      mark => mark.next_reading is some(near) and near < room and not legs.cuts_off(near)
    )

  if not is_on_route { return :off_route }
  if reach.far - room > max_overrun { :overruns(reach.far - room) } else { none }
}
