// How the distance that a van drove is tied to positions on a route.
import ./survey { Condition, Direction, Distance, Position, Reading, driven }

// The van was at `position` once it had driven `distance`.
pub data Tie { distance: Distance, position: Position }

// A leg begins at each tie, and goes on to the next tie or the end of the run. A run-up is a leg
// whose two ties have the same position, so all of it is cut off.
pub type Legs { pub readonly direction: Direction, pub readonly ties: List<Tie> }
  claim @ties.size >= 1 and @ties[0].distance == 0
  claim every later in 0..@ties.size {
    every earlier in 0..later {
      @ties[earlier].distance <= @ties[later].distance
        and driven(@direction, @ties[earlier].position, @ties[later].position) >= 0
    }
  }

pub fn Legs.new(direction: Direction, began_at: Position) -> Legs {
  Legs { direction, ties: [Tie { distance: 0, position: began_at }] }
}

pub fn Legs.last_tie(self) -> Tie { @ties[@ties.size - 1] }

// Ends the last leg, and begins another.
pub fn Legs.add(edit self, tie: Tie) {
  require @last_tie().distance <= tie.distance
  require driven(@direction, @last_tie().position, tie.position) >= 0

  @ties.push(tie)
}

// Whether the van was on this leg as it drove on from `distance`.
pub spec fn Legs.is_on_leg(self, leg: Int, distance: Int) -> Bool {
  0 <= leg < @ties.size
    and (leg == 0 or @ties[leg].distance <= distance)
    and (leg == @ties.size - 1 or distance < @ties[leg + 1].distance)
}

fn Legs.leg_at(self, distance: Int) -> Int {
  claim @is_on_leg(result, distance)

  @ties[1..].partition_point(tie => tie.distance <= distance)
}

// Whether the van had reached the point that ends its leg, by its own count, at `distance`.
pub fn Legs.cuts_off(self, distance: Int) -> Bool {
  leg = @leg_at(distance)
  @ties.get(leg + 1) is some(next)
    and distance - @ties[leg].distance >= driven(@direction, @ties[leg].position, next.position)
}

// Places what was measured over `length`, once the van had driven `distance`. Returns none if all
// of it lies past the point that ends its leg.
pub fn Legs.place(self, distance: Int, length: Int, condition: Condition) -> Reading? {
  leg = @leg_at(distance)
  began_at = @ties[leg].position
  near = distance - @ties[leg].distance
  var far = near + length
  if @ties.get(leg + 1) is some(next) {
    far = min(far, driven(@direction, began_at, next.position))
  }

  if far <= near { return none }

  match @direction {
    :forward => Reading { start: began_at + near, end: began_at + far, condition }
    :reverse => Reading { start: began_at - far, end: began_at - near, condition }
  }
}
