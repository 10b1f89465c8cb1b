import ./legs { Tie }

const smooth = Condition { roughness: 1.2, rutting: 3 }
const rough = Condition { roughness: 4.75, rutting: 18.5 }

fn placed(trace: Trace, began_at: Position, ties: [Tie] = []) -> List<Reading> {
  var legs = Legs(trace.direction, began_at)
  for tie in ties { legs.add(tie) }
  trace.place(legs, time.date(Moment.epoch())).readings
}

test "a forward run goes up from its reference point" {
  var trace = Trace(:forward, 50_000)
  trace.add(50_000, 51_000, smooth)
  trace.add(51_000, 51_425, rough)
  expect placed(trace, 7_000) == [
    Reading { start: 7_000, end: 8_000, condition: smooth },
    Reading { start: 8_000, end: 8_425, condition: rough },
  ]
}

test "a reverse run goes down from its reference point, even once its chainage is negative" {
  var trace = Trace(:reverse, 1_000)
  trace.add(1_000, 0, smooth)
  trace.add(0, -425, rough)
  expect placed(trace, 7_000) == [
    Reading { start: 5_575, end: 6_000, condition: rough },
    Reading { start: 6_000, end: 7_000, condition: smooth },
  ]
}

test "an interval that wasn't measured doesn't move the later ones" {
  var trace = Trace(:forward, 0)
  trace.add(0, 1_000, none)
  trace.add(3_000, 4_000, rough)
  expect placed(trace, 500) == [Reading { start: 3_500, end: 4_500, condition: rough }]
}

test "an interval has to follow the last, count the right way, and be 10 m at most" {
  (direction, sign) = each((Direction.forward, 1), (Direction.reverse, -1))
  var trace = Trace(direction, 0)
  trace.add(0, sign * 1_000, each(some(smooth), none))
  expect trace.add(sign * 2_000, sign * 1_000, smooth) fails :wrong_way
  expect trace.add(sign * 1_000, sign * 1_000, smooth) fails :wrong_way
  expect trace.add(sign * 1_000, sign * 2_001, smooth) fails :too_long
  expect trace.add(sign * 999, sign * 1_999, smooth) fails :overlaps
}

// Readings of 10 m each, which begin once the van has driven these distances.
fn trace_with(direction: Direction, distances: [Int]) -> Trace {
  sign = if direction is :forward { 1 } else { -1 }
  var trace = Trace(direction, 70)
  for each in distances {
    trace.add(70 + sign * each, 70 + sign * (each + 1_000), smooth)
  }

  trace
}

fn extents(readings: [Reading]) -> List<(Int, Int)> { readings.map(each => (each.start, each.end)) }

test "a leg that read long is cut at its point, and the next begins there" {
  distances = [0, 4_500, 5_500, 6_500]
  forward = placed(trace_with(:forward, distances), 0, [Tie { distance: 6_500, position: 5_000 }])
  expect extents(forward) == [(0, 1_000), (4_500, 5_000), (5_000, 6_000)]

  ties = [Tie { distance: 6_500, position: 4_000 }]
  expect extents(placed(trace_with(:reverse, distances), 9_000, ties))
    == [(3_000, 4_000), (4_000, 4_500), (8_000, 9_000)]
}

test "a leg that read short isn't stretched to its point" {
  ties = [Tie { distance: 4_700, position: 5_000 }]
  expect extents(placed(trace_with(:forward, [3_700, 4_700]), 0, ties))
    == [(3_700, 4_700), (5_000, 6_000)]
  expect extents(placed(trace_with(:reverse, [3_700, 4_700]), 10_000, ties))
    == [(4_000, 5_000), (5_300, 6_300)]
}

test "a reading that begins at its leg's last point is left out, and so is a run-up" {
  ties = [Tie { distance: 2_000, position: 0 }, Tie { distance: 8_000, position: 5_000 }]
  expect extents(placed(trace_with(:forward, [0, 1_000, 6_000, 7_000]), 0, ties))
    == [(4_000, 5_000)]
}
