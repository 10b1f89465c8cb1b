// The reference points that a van marked as it passed them, and which of those marks are believed.
import json { Json }
import ./legs { Legs, Tie }
import ./route { Route }
import ./survey { Direction, Distance, Position, Trace, driven, is_next_reading }

const base_drift = 2_000  // 20 m

// A row with a name in its `reference_point`, which hasn't yet been checked against a route.
pub data MarkedRow { point: Text, distance: Distance, line: Int }

// The van was at `point` once it had driven `distance`. With `next_reading`, a run can be checked
// against a route without loading its recordings.
pub data Mark { point: Text, distance: Distance, next_reading: Distance? }

// A run's marks, in the order that they were driven. Copies of the run share them.
pub data Marks { all: Frozen<List<Mark>> = Frozen.of([]) }

// They're trimmed as they're read back, for the same reason as a `SavedPiece`.
pub Marks is StandIn {
  fn stand_in(self) -> List<Mark> { @all.value }

  fn from_stand_in(take all: List<Mark>) -> Marks? {
    all.shrink_to_fit()
    Marks { all: Frozen.of(all) }
  }
}

pub proof fn marks_read_back(saved: Marks) {
  claim Marks.from_stand_in(saved.stand_in()) == some(saved)
}

pub spec fn are_marks_of(trace: Trace, marks: [Mark]) -> Bool {
  every mark in marks { is_next_reading(trace, mark.distance, mark.next_reading) }
}

pub fn Marks.of(trace: Trace, rows: [MarkedRow]) -> Marks {
  claim are_marks_of(trace, result.all.value) and result.all.size == rows.size
  claim every number, row in rows {
    result.all[number].point == row.point and result.all[number].distance == row.distance
  }

  all = rows.map(row => Mark {
    point: row.point,
    distance: row.distance,
    next_reading: trace.next_reading(row.distance),
  })

  Marks { all: Frozen.of(all) }
}

pub type Fault = unknown_point | not_further | drifts

// `number` is the mark's place among its run's marks.
pub data BadMark { number: Int, fault: Fault }

// Whether the mark only says where the run begins.
fn ends_run_up(number: Int, mark: Mark, start: Str) -> Bool { number == 0 and mark.point == start }

fn drift(direction: Direction, from: Tie, to: Tie) -> Int {
  to.distance - from.distance - driven(direction, from.position, to.position)
}

// A mark that's further out than an odometer could be probably names the wrong point.
fn fault_in_leg(direction: Direction, from: Tie, to: Tie) -> Fault? {
  length = driven(direction, from.position, to.position)
  if length <= 0 { return :not_further }
  if drift(direction, from, to).abs() > base_drift + length / 100 { :drifts } else { none }
}

// The first leg begins at the run's start, and another at each mark, where the route has its point.
pub spec fn are_legs_of(route: Route, start: Str, marks: [Mark], legs: Legs) -> Bool {
  legs.ties.size == marks.size + 1
    and route.reference_points.get(start) == legs.ties[0].position
    and every number, mark in marks {
      route.reference_points.get(mark.point) == legs.ties[number + 1].position
        and mark.distance == legs.ties[number + 1].distance
    }
}

// The leg that the mark with this number ends: how far it was driven, and how far its second point
// is beyond its first, in the direction of travel. It's none if the route lacks either point.
spec data Ended { driven: Int, between: Int }

spec fn leg_ended_by(
  route: Route,
  direction: Direction,
  start: Str,
  marks: [Mark],
  number: Int,
) -> Ended? {
  mark = try marks.get(number)
  earlier = marks.get(number - 1)
  from = try route.reference_points.get(earlier?.point else start)
  to = try route.reference_points.get(mark.point)
  Ended {
    driven: mark.distance - (earlier?.distance else 0),
    between: if direction is :forward { to - from } else { from - to },
  }
}

spec fn fault_of(
  route: Route,
  direction: Direction,
  start: Str,
  marks: [Mark],
  number: Int,
) -> Fault? {
  leg = leg_ended_by(route, direction, start, marks, number) else return :unknown_point
  if number == 0 and marks.get(0)?.point == start { return none }
  if leg.between <= 0 { return :not_further }
  if 100 * (leg.driven - leg.between).abs() > 100 * 2_000 + leg.between { :drifts } else { none }
}

// None of the first `count` marks is bad.
pub spec fn are_good(
  route: Route,
  direction: Direction,
  start: Str,
  marks: [Mark],
  count: Int,
) -> Bool {
  every number in 0..count { fault_of(route, direction, start, marks, number) is none }
}

// Ties a run to a route that has its `start`. Fails with the first bad mark.
pub fn legs_on(route: Route, direction: Direction, start: Str, marks: [Mark]) -> Legs {
  claim if succeeds {
    result.direction == direction and are_legs_of(route, start, marks, result)
  }

  claim succeeds == are_good(route, direction, start, marks, marks.size)
  claim if fails BadMark { number, fault } {
    0 <= number < marks.size
      and are_good(route, direction, start, marks, number)
      and fault_of(route, direction, start, marks, number) == fault
  }

  began_at = route.reference_points.get(start) else panic("the caller found this point")
  var legs = Legs(direction, began_at)
  for number, mark in marks {
    invariant legs.direction == direction and are_legs_of(route, start, marks[..number], legs)
    invariant are_good(route, direction, start, marks, number)

    position = route.reference_points.get(mark.point)
      else fail BadMark { number, fault: :unknown_point }
    tie = Tie { distance: mark.distance, position }
    if not ends_run_up(number, mark, start)
        and fault_in_leg(direction, legs.last_tie(), tie) is some(fault) {
      fail BadMark { number, fault }
    }

    legs.add(tie)
  }

  legs
}

pub data MarkView is Json { point: Text, position_cm: Int, drift_cm: Int }

// Each mark is shown where the route has its point, with the drift of the leg that it ends.
pub spec fn are_views_of(
  route: Route,
  direction: Direction,
  start: Str,
  marks: [Mark],
  views: [MarkView],
) -> Bool {
  views.size == marks.size and every number, view in views {
    view.point == marks[number].point
      and route.reference_points.get(view.point) is some(position)
      and view.position_cm == position
      and leg_ended_by(route, direction, start, marks, number) is some(leg)
      and view.drift_cm
        == if number == 0 and view.point == start { 0 } else { leg.driven - leg.between }
  }
}

pub fn views_on(route: Route, direction: Direction, start: Str, marks: [Mark]) -> List<MarkView> {
  claim are_views_of(route, direction, start, marks, result)

  legs = legs_on(route, direction, start, marks) catch _ { panic("every run fits its route") }
  List.filled_by(marks.size, number => {
    (mark, from, to) = (marks[number], legs.ties[number], legs.ties[number + 1])
    drift_cm = if ends_run_up(number, mark, start) { 0 } else { drift(legs.direction, from, to) }
    MarkView { point: mark.point, position_cm: to.position, drift_cm }
  })
}
