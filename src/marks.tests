// The two points in the middle are at the same place.
fn example_route() -> Route {
  points = [("west", 0), ("bridge", 10_099), ("river", 10_099), ("east", 20_198)]
  Route(0, 20_198, ["1"], Map.of_pairs(points.map(((name, at)) => ("{name}", at))))
}

fn first_point(direction: Direction) -> Str {
  if direction is :forward { "west" } else { "east" }
}

// Each mark is its point and the distance driven.
fn tie(direction: Direction, start: Str, marks: [(Str, Distance)]) -> Legs {
  given = marks.map(((point, distance)) => Mark { point, distance, next_reading: none })
  legs_on(example_route(), direction, start, given)
}

test "a mark may drift either way by 20 m plus 1% of its leg, which isn't rounded up" {
  (direction, sign) = (each(Direction.all), each(1, -1))
  start = first_point(direction)
  expect tie(direction, start, [("bridge", 10_099 + sign * 2_100)]).ties.size == 2
  expect tie(direction, start, [("bridge", 10_099 + sign * 2_101)]) fails BadMark {
    number: 0,
    fault: :drifts,
  }
}

test "drift is measured from the mark before, and doesn't add up" {
  expect tie(:forward, "west", [("bridge", 12_199), ("east", 24_398)]).last_tie()
    == Tie { distance: 24_398, position: 20_198 }
  expect tie(:forward, "west", [("bridge", 12_199), ("east", 20_197)]) fails BadMark {
    number: 1,
    fault: :drifts,
  }
}

test "a mark has to be further along than the last, and not just have another name" {
  direction = each(Direction.all)
  start = first_point(direction)
  expect tie(direction, start, [
    ("bridge", 10_000),
    (each("bridge", "river", start), 10_001),
  ]) fails BadMark { number: 1, fault: :not_further }
  expect tie(direction, "bridge", [("river", 0)]) fails BadMark { number: 0, fault: :not_further }
}

test "only a first mark may name the start, after a run-up of any length" {
  direction = each(Direction.all)
  expect tie(direction, "bridge", [("bridge", each(0, 900_000))]).last_tie().position == 10_099
  expect tie(direction, "bridge", [("bridge", 0), ("bridge", 1)]) fails BadMark {
    number: 1,
    fault: :not_further,
  }
}

test "the first bad mark is the one that's reported" {
  expect tie(:forward, "west", [("Bridge", 10_000), ("east", 90_000)]) fails BadMark {
    number: 0,
    fault: :unknown_point,
  }

  expect tie(:forward, "west", [("bridge", 90_000), ("East", 100_000)]) fails BadMark {
    number: 0,
    fault: :drifts,
  }
}
