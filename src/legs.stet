// How the distance that a van drove is tied to positions on a route.
import ./survey { Condition, Direction, Distance, Position, Reading, driven }

// The van was at `position` once it had driven `distance`.
pub data Tie { distance: Distance, position: Position }

// A leg begins at each tie, and goes on to the next tie or the end of the run. A run-up is a leg
// whose two ties have the same position, so all of it is cut off.
pub type Legs { pub readonly direction: Direction, pub readonly ties: List<Tie> }
  claim @ties.size >= 1 and @ties[0].distance == 0
  claim every later in 0..@ties.size {
    every earlier in 0..later {
      @ties[earlier].distance <= @ties[later].distance
        and driven(@direction, @ties[earlier].position, @ties[later].position) >= 0
    }
  }

pub fn Legs.new(direction: Direction, began_at: Position) -> Legs {
  Legs { direction, ties: [Tie { distance: 0, position: began_at }] }
}

pub fn Legs.last_tie(self) -> Tie { @ties[@ties.size - 1] }

// Ends the last leg, and begins another.
pub fn Legs.add(edit self, tie: Tie) {
  require @last_tie().distance <= tie.distance
  require driven(@direction, @last_tie().position, tie.position) >= 0

  @ties.push(tie)
}

// Whether the van was on this leg as it drove on from `distance`.
pub spec fn Legs.is_on_leg(self, leg: Int, distance: Int) -> Bool {
  0 <= leg < @ties.size
    and (leg == 0 or @ties[leg].distance <= distance)
    and (leg == @ties.size - 1 or distance < @ties[leg + 1].distance)
}

fn Legs.leg_at(self, distance: Int) -> Int {
  claim @is_on_leg(result, distance)

  @ties[1..].partition_point(tie => tie.distance <= distance)
}

// Whether the van had reached the point that ends its leg, by its own count, at `distance`.
pub spec fn Legs.is_cut_off(self, distance: Int) -> Bool {
  any leg in 0..@ties.size - 1 {
    (tie, next) = (@ties[leg], @ties[leg + 1])
    @is_on_leg(leg, distance) and distance - tie.distance >= (next.position - tie.position).abs()
  }
}

pub fn Legs.cuts_off(self, distance: Int) -> Bool {
  claim result == @is_cut_off(distance)

  leg = @leg_at(distance)
  @ties.get(leg + 1) is some(next)
    and distance - @ties[leg].distance >= driven(@direction, @ties[leg].position, next.position)
}

// Places what was measured over `length`, once the van had driven `distance`. Returns none if all
// of it lies past the point that ends its leg.
pub fn Legs.place(self, distance: Int, length: Int, condition: Condition) -> Reading? {
  // It never shows outside its leg's points, and is never stretched. It's shorter than it was
  // measured only if it stops at the point that ends its leg.
  claim every leg, tie in @ties {
    if @is_on_leg(leg, distance) and distance >= 0 and result is some(reading) {
      cut = @ties.get(leg + 1)?.position
      0 < reading.end - reading.start <= length and match @direction {
        :forward => tie.position <= reading.start
          and reading.end <= (cut else reading.end)
          and (reading.end - reading.start == length or cut == reading.end)
        :reverse => reading.end <= tie.position
          and (cut else reading.start) <= reading.start
          and (reading.end - reading.start == length or cut == reading.start)
      }
    }
  }

  leg = @leg_at(distance)
  began_at = @ties[leg].position
  near = distance - @ties[leg].distance
  var far = near + length
  if @ties.get(leg + 1) is some(next) {
    far = min(far, driven(@direction, began_at, next.position))
  }

  if far <= near { return none }

  match @direction {
    :forward => Reading { start: began_at + near, end: began_at + far, condition }
    :reverse => Reading { start: began_at - far, end: began_at - near, condition }
  }
}

// Drift never carries past a mark. Where a reading lands depends on its leg's points and on how far
// the van has driven `since` the first, and not on what the odometer counted before that.
pub proof fn drift_stops_at_a_mark(
  one: Legs,
  other: Legs,
  leg: Size,
  since: Size,
  length: Size,
  condition: Condition,
) {
  require one.direction == other.direction, leg < one.ties.size, leg < other.ties.size
  require one.ties[leg].position == other.ties[leg].position,
    one.ties.get(leg + 1)?.position == other.ties.get(leg + 1)?.position
  require one.is_on_leg(leg, one.ties[leg].distance + since),
    other.is_on_leg(leg, other.ties[leg].distance + since)
  claim one.place(one.ties[leg].distance + since, length, condition)
    == other.place(other.ties[leg].distance + since, length, condition)
}
