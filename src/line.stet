// A lane's condition line, and the merge that makes it from the lane's surveys.
import ./survey { Condition, Position, Reading, Survey }

// The stretch of the linear reference that a route covers, which stops just short of `end`.
pub data Extent { start: Position, end: Position } where start < end, "must end after it starts"

// `survey` is the number of the survey that measured it, in the list that was merged.
pub data Measured { survey: Int, condition: Condition }

// A measured section, or else a gap.
pub data Span { start: Int, end: Int, measured: Measured? }

// The spans follow one another with no space between them, from `start` to `end`.
pub spec fn tiles(spans: [Span], start: Int, end: Int) -> Bool {
  (if spans.size == 0 {
    start == end
  } else {
    spans[0].start == start and spans[spans.size - 1].end == end
  })
    and (every span in spans { start <= span.start < span.end <= end })
    and every at in 1..spans.size { spans[at - 1].end == spans[at].start }
}

pub spec fn is_in_order(spans: [Span]) -> Bool {
  (every span in spans { span.start < span.end }) and every later in 0..spans.size {
    every earlier in 0..later { spans[earlier].end <= spans[later].start }
  }
}

// Every Line tiles its route, so its sections and gaps are sorted and never overlap.
pub proof fn tiles_are_in_order(spans: [Span], start: Int, end: Int) {
  require tiles(spans, start, end)
  claim is_in_order(spans)

  if spans.last() is some(last) {
    tiles_are_in_order(spans[..spans.size - 1], start, last.start)
  }
}

pub type Line { pub readonly extent: Extent, pub readonly spans: List<Span> }
  claim tiles(@spans, @extent.start, @extent.end)

pub proof fn no_position_is_left_out(line: Line, position: Int) {
  require line.extent.start <= position < line.extent.end
  claim any span in line.spans { span.start <= position < span.end }
}

pub spec fn overlaps(survey: Survey, span: Span) -> Bool {
  any reading in survey.readings { reading.start < span.end and span.start < reading.end }
}

// One of the survey's readings covers all of the span, and has this condition.
spec fn reports(survey: Survey, span: Span, condition: Condition) -> Bool {
  any reading in survey.readings {
    reading.start <= span.start and span.end <= reading.end and reading.condition == condition
  }
}

// Of two surveys with the same date, the one that's listed later counts as newer.
spec fn is_newer(surveys: [Survey], this: Int, that: Int) -> Bool {
  0 <= this < surveys.size
    and 0 <= that < surveys.size
    and (surveys[this].date > surveys[that].date
      or (surveys[this].date == surveys[that].date and this > that))
}

// What the spec asks of a span, once the surveys with these numbers have been merged: none of them
// touches a gap, and a section has the value of the newest that touches it.
spec fn is_right(surveys: [Survey], merged: [Int], span: Span) -> Bool {
  match span.measured {
    none => every number, other in surveys {
      if merged.has(number) { not overlaps(other, span) }
    }
    some(measured) => 0 <= measured.survey < surveys.size
      and merged.has(measured.survey)
      and reports(surveys[measured.survey], span, measured.condition)
      and every number, other in surveys {
        if merged.has(number) and is_newer(surveys, number, measured.survey) {
          not overlaps(other, span)
        }
      }
  }
}

// Merges a lane's surveys. Whatever they measured outside `extent` is left out.
pub fn merge(extent: Extent, surveys: [Survey]) -> Line {
  claim result.extent == extent

  // A section has the value of a reading that covers all of it.
  claim every span in result.spans {
    if span.measured is some(measured) {
      0 <= measured.survey < surveys.size
        and reports(surveys[measured.survey], span, measured.condition)
    }
  }

  // Nothing that was measured is shown as a gap, or with the value of an older survey.
  claim every span in result.spans {
    every number, other in surveys {
      if overlaps(other, span) {
        span.measured is some(measured)
          and other.date <= surveys[measured.survey].date
          and not is_newer(surveys, number, measured.survey)
      }
    }
  }

  merge_in_order(extent, surveys, oldest_first(surveys))
}

spec fn has_section_at(spans: [Span], position: Int) -> Bool {
  any span in spans {
    span.start <= position < span.end and span.measured is not none
  }
}

spec fn measures(survey: Survey, position: Int) -> Bool {
  any reading in survey.readings { reading.start <= position < reading.end }
}

// So the surveys' order and dates have no say in which positions are gaps.
pub proof fn measured_just_where_surveyed(extent: Extent, surveys: [Survey], position: Int) {
  require extent.start <= position < extent.end
  claim has_section_at(merge(extent, surveys).spans, position)
    == any survey in surveys { measures(survey, position) }
}

// Returns the surveys' numbers.
fn oldest_first(surveys: [Survey]) -> List<Int> {
  claim every number in 0..surveys.size { result.has(number) }
  claim every number in result { 0 <= number < surveys.size }
  claim every later in 0..result.size {
    every earlier in 0..later { not is_newer(surveys, result[earlier], result[later]) }
  }

  List.filled_by(surveys.size, number => number).sorted_by(number => (surveys[number].date, number))
}

// Merging by halves copies each span about ten times for a thousand surveys. Laying them down one
// after another would copy it up to a thousand times.
// allow(deep-input): each level halves the list.
fn merge_in_order(extent: Extent, surveys: [Survey], order: [Int]) -> Line {
  proved require every number in order { 0 <= number < surveys.size }
  proved require every later in 0..order.size {
    every earlier in 0..later { not is_newer(surveys, order[earlier], order[later]) }
  }

  claim result.extent == extent
  claim every span in result.spans { is_right(surveys, order, span) }
  claim terminates

  match order {
    [] => Line { extent, spans: [Span { start: extent.start, end: extent.end, measured: none }] }
    [only] => line_of(extent, surveys, only)
    else => {
      (older, newer) = (order[..order.size / 2], order[order.size / 2..])
      under = merge_in_order(extent, surveys, older)
      over = merge_in_order(extent, surveys, newer)
      overlay(under, over)
    }
  }
}

// The line that one survey makes by itself.
fn line_of(extent: Extent, surveys: [Survey], number: Int) -> Line {
  proved require 0 <= number < surveys.size
  claim result.extent == extent
  claim every span in result.spans { is_right(surveys, [number], span) }

  readings = surveys[number].readings
  var spans = List<Span>(), at: Int = extent.start, next: Size = 0
  while at < extent.end {
    // The line is finished as far as `at`.
    invariant tiles(spans, extent.start, at) and at <= extent.end
    invariant next <= readings.size and every i in 0..next { readings[i].end <= at }
    decreases (extent.end - at) + (readings.size - next)

    var span = Span { start: at, end: extent.end, measured: none }
    if readings.get(next) is some(reading) {
      if reading.end <= at {
        next += 1
        continue
      }

      if reading.start <= at {
        span.end = min(reading.end, extent.end)
        span.measured = Measured { survey: number, condition: reading.condition }
      } else {
        span.end = min(reading.start, extent.end)
      }
    }

    spans.push(span)
    at = span.end
  }

  Line { extent, spans }
}

spec fn contains(outer: Span, inner: Span) -> Bool {
  outer.start <= inner.start and inner.end <= outer.end
}

// The span is part of a section of `over`, or else of what `under` has in one of its gaps.
spec fn shows_through(under: Line, over: Line, span: Span) -> Bool {
  any top in over.spans {
    contains(top, span)
      and if top.measured is none {
        any bottom in under.spans { contains(bottom, span) and span.measured == bottom.measured }
      } else {
        span.measured == top.measured
      }
  }
}

// Lays one line over another, which then shows only in its gaps.
fn overlay(under: Line, over: Line) -> Line {
  proved require under.extent == over.extent
  claim result.extent == over.extent
  claim every span in result.spans { shows_through(under, over, span) }

  extent = over.extent
  var spans = List<Span>(), at: Int = extent.start, next_under: Size = 0, next_over: Size = 0
  while at < extent.end {
    // The line is finished as far as `at`.
    invariant tiles(spans, extent.start, at) and at <= extent.end
    invariant next_under < under.spans.size and under.spans[next_under].start <= at
    invariant next_over < over.spans.size and over.spans[next_over].start <= at
    decreases (extent.end - at) + (under.spans.size - next_under) + (over.spans.size - next_over)

    (bottom, top) = (under.spans[next_under], over.spans[next_over])
    if bottom.end <= at {
      next_under += 1
    } else if top.end <= at {
      next_over += 1
    } else {
      span = if top.measured is none {
        Span { start: at, end: min(top.end, bottom.end), measured: bottom.measured }
      } else {
        Span { ..top, start: at }
      }

      spans.push(span)
      at = span.end
    }
  }

  Line { extent, spans }
}
