// The reference points that a van marked as it passed them, and which of those marks are believed.
import error
import ./legs { Legs, Tie }
import ./route { Route }
import ./survey { Direction, Distance, Position, driven }

pub const max_marks_on_lane = 50_000
const base_drift = 2_000  // 20 m

// The van was at `point` once it had driven `distance`.
pub data Mark { point: Text, distance: Distance }

pub type Fault = unknown_point | not_further | drifts

// `number` is the mark's place among its run's marks.
pub data BadMark { number: Int, fault: Fault }

// Whether the mark only says where the run begins.
fn ends_run_up(number: Int, mark: Mark, start: Str) -> Bool { number == 0 and mark.point == start }

fn drift(direction: Direction, from: Tie, to: Tie) -> Int {
  to.distance - from.distance - driven(direction, from.position, to.position)
}

// A mark that's further out than an odometer could be probably names the wrong point.
fn fault_in_leg(direction: Direction, from: Tie, to: Tie) -> Fault? {
  length = driven(direction, from.position, to.position)
  if length <= 0 { return :not_further }
  if drift(direction, from, to).abs() > base_drift + length / 100 { :drifts } else { none }
}

// Ties a run to a route that has its `start`. Fails with the first bad mark.
pub fn legs_on(route: Route, direction: Direction, start: Str, marks: [Mark]) -> Legs {
  began_at = route.reference_points.get(start) else panic("the caller found this point")
  var legs = Legs(direction, began_at)
  for number, mark in marks {
    position = route.reference_points.get(mark.point)
      else fail BadMark { number, fault: :unknown_point }
    tie = Tie { distance: mark.distance, position }
    if not ends_run_up(number, mark, start)
        and fault_in_leg(direction, legs.last_tie(), tie) is some(fault) {
      fail BadMark { number, fault }
    }

    legs.add(tie)
  }

  legs
}

pub fn Fault.reason(self) -> error.Sentence {
  match self {
    :unknown_point => "a mark names no reference point of the route"
    :not_further => "a mark's point isn't further along than the one where its leg began"
    :drifts => "a mark drifts by more than 20 m plus 1% of the distance between its leg's points"
  }
}
