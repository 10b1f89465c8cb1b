// A run's fit is worked out from its reach and its marks alone. These prove that the answer is the
// one that placing all of its readings would give.
part of run

import ./line { Extent }
import ./marks { are_good, are_legs_of, are_marks_of }
import ./survey {
  Position, Reading, Survey, Trace, is_left_out, is_mapped, is_placed, placed_are_the_kept,
}

spec fn is_on(extent: Extent, reading: Reading) -> Bool {
  extent.start < reading.end and reading.start < extent.end
}

// The run was uploaded with this trace, and these are its legs on the route.
spec fn is_tied(run: Run, route: Route, trace: Trace, legs: Legs) -> Bool {
  not trace.recordings.is_empty()
    and run.details.direction == trace.direction
    and legs.direction == trace.direction
    and are_marks_of(trace, run.marks.all.value)
    and (every mark in run.marks.all.value { trace.has_break_at(mark.distance) })
    and are_legs_of(route, run.details.start, run.marks.all.value, legs)
    and every tie in legs.ties { route.extent.start <= tie.position <= route.extent.end }
}

spec fn Run.has_good_marks(self, route: Route) -> Bool {
  are_good(route, @details.direction, @details.start, @marks.all.value, @marks.all.size)
}

// A run that has its lane and good marks fits just if part of a reading is on the route, and no
// part of any is more than 500 m outside it. What's left out at a mark isn't among those readings.
pub proof fn fits_if_on_route_and_near_it(run: Run, route: Route, trace: Trace, legs: Legs) {
  require is_tied(run, route, trace, legs)
  require route.lanes.has(run.details.lane), run.has_good_marks(route)

  spec readings = trace.place(legs, run.details.date).readings
  claim if run.misfit(trace.reach(), route) returns misfit {
    (misfit is none)
      == ((any reading in readings { is_on(route.extent, reading) }) and every reading in readings {
        route.extent.start - 50_000 <= reading.start and reading.end <= route.extent.end + 50_000
      })
  }

  spec survey = trace.place(legs, run.details.date)
  furthest_outside(run, route, trace, legs, survey)
  first_readings_decide(run, route, trace, legs, survey)
  prove every other: Legs {
    if other.direction == legs.direction
        and are_legs_of(route, run.details.start, run.marks.all.value, other) {
      other == legs
    }
  }
}

spec fn distance_outside(extent: Extent, reading: Reading) -> Int {
  max(0, max(extent.start - reading.start, reading.end - extent.end))
}

// No reading goes further outside the route than `beyond` says, and unless it's 0, one goes just
// that far.
pub proof fn beyond_is_the_furthest_outside(run: Run, route: Route, trace: Trace, legs: Legs) {
  require is_tied(run, route, trace, legs)

  spec readings = trace.place(legs, run.details.date).readings
  spec beyond = run.beyond(trace.reach(), route)
  claim every reading in readings { distance_outside(route.extent, reading) <= beyond }
  claim beyond == 0 or any reading in readings { distance_outside(route.extent, reading) == beyond }

  furthest_outside(run, route, trace, legs, trace.place(legs, run.details.date))
}

// How far the van could drive before it left the route.
spec fn room_for(legs: Legs, extent: Extent) -> Int {
  last = legs.ties[legs.ties.size - 1]
  last.distance
    + if legs.direction is :forward {
      extent.end - last.position
    } else {
      last.position - extent.start
    }
}

proof fn furthest_outside(run: Run, route: Route, trace: Trace, legs: Legs, survey: Survey) {
  require is_tied(run, route, trace, legs), is_placed(trace, legs, survey)

  spec last = trace.recordings[trace.recordings.size - 1]
  spec beyond = max((last.to - trace.origin).abs() - room_for(legs, route.extent), 0)
  claim every reading in survey.readings { distance_outside(route.extent, reading) <= beyond }
  claim beyond == 0
    or any reading in survey.readings { distance_outside(route.extent, reading) == beyond }

  placed_are_the_kept(trace, legs, survey)
}

spec fn shows_at(legs: Legs, extent: Extent, distance: Int) -> Bool {
  distance < room_for(legs, extent) and not legs.is_cut_off(distance)
}

spec fn Run.shows_a_first_reading(self, near: Int, legs: Legs, extent: Extent) -> Bool {
  shows_at(legs, extent, near) or any mark in @marks.all.value {
    mark.next_reading is some(next) and shows_at(legs, extent, next)
  }
}

proof fn first_readings_decide(run: Run, route: Route, trace: Trace, legs: Legs, survey: Survey) {
  require is_tied(run, route, trace, legs), is_placed(trace, legs, survey)

  spec extent = route.extent
  claim (any reading in survey.readings { is_on(extent, reading) })
    == run.shows_a_first_reading(trace.distance_to(trace.recordings[0]), legs, extent)

  placed_are_the_kept(trace, legs, survey)
  prove every each in trace.recordings, reading in survey.readings {
    if not is_left_out(trace, legs, each) and is_mapped(trace, legs, each, reading) {
      is_on(extent, reading) == shows_at(legs, extent, trace.distance_to(each))
    }
  }

  prove every each in trace.recordings, leg in 0..legs.ties.size {
    if shows_at(legs, extent, trace.distance_to(each))
        and legs.is_on_leg(leg, trace.distance_to(each)) {
      if leg == 0 {
        shows_at(legs, extent, trace.distance_to(trace.recordings[0]))
      } else {
        run.marks.all[leg - 1].next_reading is some(next) and shows_at(legs, extent, next)
      }
    }
  }
}

// Earlier versions, which read no marks, accepted a run just if each of its readings was partly on
// the route.
pub proof fn fits_if_every_reading_is_on_route(
  run: Run,
  route: Route,
  trace: Trace,
  began_at: Position,
) {
  require not trace.recordings.is_empty(), run.details.direction == trace.direction
  require run.marks.all.is_empty(),
    route.lanes.has(run.details.lane),
    route.reference_points.get(run.details.start) == began_at
  require every reading in trace.place(Legs(trace.direction, began_at), run.details.date).readings {
    is_on(route.extent, reading)
  }

  claim run.misfit(trace.reach(), route) is none
}
