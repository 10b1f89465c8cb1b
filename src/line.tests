import time { Date }
import ./legs { Legs }
import ./survey { Direction, Trace }

fn condition(roughness: Int) -> Condition {
  Condition { roughness: survey.Roughness.units(roughness), rutting: 0 }
}

// A forward run on a day in March. Each reading's roughness says where it starts.
fn survey_of(day: Int, intervals: [(Int, Int)]) -> Survey {
  var trace = Trace(:forward, 0)
  for (from, to) in intervals { trace.add(from, to, condition(from)) }
  trace.place(Legs(trace.direction, 0), Date.of(2026, 3, day) else panic("that's a date"))
}

fn outline(line: Line) -> Text {
  spans = line.spans.map(span => match span.measured {
    none => "{span.start}-{span.end} gap"
    some(measured) => "{span.start}-{span.end} #{measured.survey}"
  })

  spans.join(", ")
}

const road = Extent { start: 100, end: 900 }

expect outline(merge(road, [])) == "100-900 gap"

test "the later date wins, whichever is listed first" {
  (older, newer) = (survey_of(1, [(200, 700)]), survey_of(2, [(300, 400)]))
  expect outline(merge(road, [newer, older]))
    == "100-200 gap, 200-300 #1, 300-400 #0, 400-700 #1, 700-900 gap"
  expect outline(merge(road, [older, newer]))
    == "100-200 gap, 200-300 #0, 300-400 #1, 400-700 #0, 700-900 gap"
}

test "on the same date, the one that's listed last wins" {
  expect outline(merge(road, [survey_of(1, [(100, 600)]), survey_of(1, [(500, 900)])]))
    == "100-500 #0, 500-900 #1"
}

test "a gap of one centimeter is flagged, and readings are cut at the route's ends" {
  expect outline(merge(road, [survey_of(1, [(0, 50), (50, 500), (501, 950), (950, 990)])]))
    == "100-500 #0, 500-501 gap, 501-900 #0"
}

type Short = Int where 0 <= it <= 6
type Day = Int where 1 <= it <= 3
data DrawnRun { day: Day, steps: List<(Short, Short)> }

fn DrawnRun.intervals(self) -> List<(Int, Int)> {
  var intervals = List<(Int, Int)>(), at = 0
  for (skipped, length) in @steps {
    intervals.push((at + skipped, at + skipped + length + 1))
    at += skipped + length + 1
  }

  intervals
}

// The spec, one centimeter at a time.
fn newest_at(runs: [DrawnRun], position: Int) -> Measured? {
  var newest: Measured? = none, newest_day = 0
  for number, run in runs {
    for (from, to) in run.intervals() {
      if from <= position < to and run.day >= newest_day {
        newest = Measured { survey: number, condition: condition(from) }
        newest_day = run.day
      }
    }
  }

  newest
}

test "a merge agrees with a model, and splits no section or gap needlessly" (
  runs: List<DrawnRun>,
  start: Short,
) {
  var expected = List<Span>()
  for position in start..40 {
    measured = newest_at(runs, position)
    if expected.last() is some(last) and last.measured == measured {
      expected[expected.size - 1].end += 1
    } else {
      expected.push(Span { start: position, end: position + 1, measured })
    }
  }

  surveys = runs.map(run => survey_of(run.day, run.intervals()))
  expect merge(Extent { start, end: 40 }, surveys).spans == expected
}
