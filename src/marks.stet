// The reference points that a van marked as it passed them, and which of those marks are believed.
import error
import json { Json }
import ./legs { Legs, Tie }
import ./route { Route }
import ./survey { Direction, Distance, Position, Trace, driven }

pub const max_marks_on_lane = 50_000
const base_drift = 2_000  // 20 m

// A row with a name in its `reference_point`, which hasn't yet been checked against a route.
pub data MarkedRow { point: Text, distance: Distance, line: Int }

// The van was at `point` once it had driven `distance`. With `next_reading`, a run can be checked
// against a route without loading its recordings.
pub data Mark { point: Text, distance: Distance, next_reading: Distance? }

// A run's marks, in the order that they were driven. Copies of the run share them.
pub data Marks { all: Frozen<List<Mark>> = Frozen.of([]) }

// They're trimmed as they're read back, for the same reason as a `SavedPiece`.
pub Marks is StandIn {
  fn stand_in(self) -> List<Mark> { @all.value }

  fn from_stand_in(take all: List<Mark>) -> Marks? {
    all.shrink_to_fit()
    Marks { all: Frozen.of(all) }
  }
}

pub fn Marks.of(trace: Trace, rows: [MarkedRow]) -> Marks {
  all = rows.map(row => Mark {
    point: row.point,
    distance: row.distance,
    next_reading: trace.next_reading(row.distance),
  })

  Marks { all: Frozen.of(all) }
}

pub type Fault = unknown_point | not_further | drifts

// `number` is the mark's place among its run's marks.
pub data BadMark { number: Int, fault: Fault }

// Whether the mark only says where the run begins.
fn ends_run_up(number: Int, mark: Mark, start: Str) -> Bool { number == 0 and mark.point == start }

fn drift(direction: Direction, from: Tie, to: Tie) -> Int {
  to.distance - from.distance - driven(direction, from.position, to.position)
}

// A mark that's further out than an odometer could be probably names the wrong point.
fn fault_in_leg(direction: Direction, from: Tie, to: Tie) -> Fault? {
  length = driven(direction, from.position, to.position)
  if length <= 0 { return :not_further }
  if drift(direction, from, to).abs() > base_drift + length / 100 { :drifts } else { none }
}

// The first leg begins at the run's start, and another at each mark, where the route has its point.
pub spec fn are_legs_of(route: Route, start: Str, marks: [Mark], legs: Legs) -> Bool {
  legs.ties.size == marks.size + 1
    and route.reference_points.get(start) == legs.ties[0].position
    and every number, mark in marks {
      route.reference_points.get(mark.point) == legs.ties[number + 1].position
        and mark.distance == legs.ties[number + 1].distance
    }
}

// Ties a run to a route that has its `start`. Fails with the first bad mark.
pub fn legs_on(route: Route, direction: Direction, start: Str, marks: [Mark]) -> Legs {
  claim if succeeds {
    result.direction == direction and are_legs_of(route, start, marks, result)
  }

  began_at = route.reference_points.get(start) else panic("the caller found this point")
  var legs = Legs(direction, began_at)
  for number, mark in marks {
    position = route.reference_points.get(mark.point)
      else fail BadMark { number, fault: :unknown_point }
    tie = Tie { distance: mark.distance, position }
    if not ends_run_up(number, mark, start)
        and fault_in_leg(direction, legs.last_tie(), tie) is some(fault) {
      fail BadMark { number, fault }
    }

    legs.add(tie)
  }

  legs
}

pub data MarkView is Json { point: Text, position_cm: Int, drift_cm: Int }

// `legs` is what `legs_on` made of these marks.
pub fn views_of(start: Str, marks: [Mark], legs: Legs) -> List<MarkView> {
  List.filled_by(marks.size, number => {
    (mark, from, to) = (marks[number], legs.ties[number], legs.ties[number + 1])
    drift_cm = if ends_run_up(number, mark, start) { 0 } else { drift(legs.direction, from, to) }
    MarkView { point: mark.point, position_cm: to.position, drift_cm }
  })
}

pub fn Fault.reason(self) -> error.Sentence {
  match self {
    :unknown_point => "a mark names no reference point of the route"
    :not_further => "a mark's point isn't further along than the one where its leg began"
    :drifts => "a mark drifts by more than 20 m plus 1% of the distance between its leg's points"
  }
}
