const smooth = Condition { roughness: 1.2, rutting: 3 }
const rough = Condition { roughness: 4.75, rutting: 18.5 }

fn placed(trace: Trace, began_at: Position) -> List<Reading> {
  trace.place(began_at, time.date(Moment.epoch())).readings
}

test "a forward run goes up from its reference point" {
  var trace = Trace(:forward, 50_000)
  trace.add(50_000, 51_000, smooth)
  trace.add(51_000, 51_425, rough)
  expect placed(trace, 7_000) == [
    Reading { start: 7_000, end: 8_000, condition: smooth },
    Reading { start: 8_000, end: 8_425, condition: rough },
  ]
}

test "a reverse run goes down from its reference point, even once its chainage is negative" {
  var trace = Trace(:reverse, 1_000)
  trace.add(1_000, 0, smooth)
  trace.add(0, -425, rough)
  expect placed(trace, 7_000) == [
    Reading { start: 5_575, end: 6_000, condition: rough },
    Reading { start: 6_000, end: 7_000, condition: smooth },
  ]
}

test "an interval that wasn't measured doesn't move the later ones" {
  var trace = Trace(:forward, 0)
  trace.add(0, 1_000, none)
  trace.add(3_000, 4_000, rough)
  expect placed(trace, 500) == [Reading { start: 3_500, end: 4_500, condition: rough }]
}

test "an interval has to follow the last, count the right way, and be 10 m at most" {
  (direction, sign) = each((Direction.forward, 1), (Direction.reverse, -1))
  var trace = Trace(direction, 0)
  trace.add(0, sign * 1_000, each(some(smooth), none))
  expect trace.add(sign * 2_000, sign * 1_000, smooth) fails :wrong_way
  expect trace.add(sign * 1_000, sign * 1_000, smooth) fails :wrong_way
  expect trace.add(sign * 1_000, sign * 2_001, smooth) fails :too_long
  expect trace.add(sign * 999, sign * 1_999, smooth) fails :overlaps
}
