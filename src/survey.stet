// What a van recorded, and where that lies on a route. All distances are in centimeters.
import time { Date }
import ./legs { Legs }

pub const reading_interval = 1_000
pub const max_chainage = 1_000_000_000  // 10,000 km

pub type Direction = forward | reverse

// The van's own count of distance. It can start anywhere, and counts down in reverse.
pub type Chainage = Int where -max_chainage <= it <= max_chainage

// How far a van has driven since the first row of its file.
pub type Distance = Int where 0 <= it <= 2 * max_chainage

// A place on a route's linear reference.
pub type Position = Int where 0 <= it <= max_chainage

pub type Hundredths = Decimal(2)  // As meters, its units are centimeters.
pub type Thousandths = Decimal(3)
pub type Roughness = Thousandths where 0 <= it <= 100  // IRI, in meters per kilometer
pub type Rutting = Thousandths where 0 <= it <= 1_000  // in millimeters
pub data Condition { roughness: Roughness, rutting: Rutting }

// What was measured while the van's chainage went from `from` to `to`.
pub data Recording { from: Chainage, to: Chainage, condition: Condition }

// A recording that's been mapped onto a route. It covers `start`, and stops just short of `end`.
pub data Reading { start: Int, end: Int, condition: Condition }

// How far a van drives while its chainage goes from `from` to `to`. It's negative if the chainage
// counts the wrong way.
pub fn driven(direction: Direction, from: Chainage, to: Chainage) -> Int {
  match direction {
    :forward => to - from
    :reverse => from - to
  }
}

// One run's recordings, in the order that they were driven. `origin` is the chainage at its first
// row, and `reached` is the latest.
pub type Trace {
  pub readonly direction: Direction,
  pub readonly origin: Chainage,
  pub readonly reached: Chainage,
  pub readonly recordings: List<Recording> = [],
}
  claim driven(@direction, @origin, @reached) >= 0
  claim every each in @recordings {
    driven(@direction, @origin, each.from) >= 0
      and 0 < driven(@direction, each.from, each.to) <= reading_interval
      and driven(@direction, each.to, @reached) >= 0
  }
  claim every later in 0..@recordings.size {
    every earlier in 0..later {
      driven(@direction, @recordings[earlier].to, @recordings[later].from) >= 0
    }
  }

pub type BadInterval = wrong_way | too_long | overlaps

pub fn Trace.new(direction: Direction, origin: Chainage) -> Trace {
  Trace { direction, origin, reached: origin }
}

// Adds the next interval that the van drove. With no `condition`, it measured nothing there.
pub fn Trace.add(edit self, from: Chainage, to: Chainage, condition: Condition?) {
  // Any interval of up to 10 m that follows the last is accepted, and kept as it was given.
  claim succeeds == match @direction {
    :forward => old @reached <= from < to <= from + 1_000
    :reverse => old @reached >= from > to >= from - 1_000
  }

  claim if fails {
    self == old self
  } else {
    @direction == old @direction
      and @origin == old @origin
      and @reached == to
      and @recordings
        == old @recordings
          + if condition is some(measured) {
            [Recording { from, to, condition: measured }]
          } else {
            []
          }
  }

  interval = driven(@direction, from, to)
  if interval <= 0 { fail BadInterval.wrong_way }
  if interval > reading_interval { fail BadInterval.too_long }
  if driven(@direction, @reached, from) < 0 { fail BadInterval.overlaps }

  @reached = to
  if condition is some(measured) {
    @recordings.push(Recording { from, to, condition: measured })
  }
}

// How far the van had driven from its first row when its first reading began, and when its last one
// ended.
pub data Reach { near: Int, far: Int }

pub fn Reach.of(
  direction: Direction,
  origin: Chainage,
  first: Recording,
  last: Recording,
) -> Reach {
  Reach { near: driven(direction, origin, first.from), far: driven(direction, origin, last.to) }
}

pub fn Trace.reach(self) -> Reach {
  require not @recordings.is_empty()

  Reach.of(@direction, @origin, @recordings[0], @recordings[@recordings.size - 1])
}

pub spec fn Trace.distance_to(self, recording: Recording) -> Int {
  (recording.from - @origin).abs()
}

// No recording begins before `distance` and ends after it.
pub spec fn Trace.has_break_at(self, distance: Int) -> Bool {
  every each in @recordings {
    distance <= @distance_to(each) or (each.to - @origin).abs() <= distance
  }
}

// `next` is where the first recording at or after `distance` begins, or none if none does.
pub spec fn is_next_reading(trace: Trace, distance: Int, next: Distance?) -> Bool {
  (every each in trace.recordings {
    if distance <= trace.distance_to(each) {
      next is some(first) and first <= trace.distance_to(each)
    }
  })
    and if next is some(first) {
      distance <= first and any each in trace.recordings { trace.distance_to(each) == first }
    }
}

// How far the van had driven when it began its first reading at or after `distance`.
pub fn Trace.next_reading(self, distance: Int) -> Distance? {
  claim is_next_reading(self, distance, result)

  earlier = @recordings.partition_point(each => driven(@direction, @origin, each.from) < distance)
  next = try @recordings.get(earlier)
  driven(@direction, @origin, next.from)
}

// One run's readings on a route, from the lowest position to the highest.
pub type Survey { pub readonly date: Date, pub readonly readings: List<Reading> }
  claim every reading in @readings { reading.start < reading.end }
  claim every later in 0..@readings.size {
    every earlier in 0..later { @readings[earlier].end <= @readings[later].start }
  }

pub spec fn is_left_out(trace: Trace, legs: Legs, recording: Recording) -> Bool {
  legs.is_cut_off(trace.distance_to(recording))
}

// Whether `reading` has the recorded values, and is entered as far from the point that begins its
// leg as the van had driven since, on the side that it drove toward. It's as long as the recorded
// interval, unless that would take it past the point that ends its leg, where it's cut.
pub spec fn is_mapped(trace: Trace, legs: Legs, recording: Recording, reading: Reading) -> Bool {
  distance = trace.distance_to(recording)
  length = (recording.to - recording.from).abs()
  reading.condition == recording.condition and any leg, tie in legs.ties {
    since = distance - tie.distance
    cut = legs.ties.get(leg + 1)?.position
    legs.is_on_leg(leg, distance) and match trace.direction {
      :forward => reading.start == tie.position + since
        and reading.end == min(reading.start + length, cut else reading.start + length)
      :reverse => reading.end == tie.position - since
        and reading.start == max(reading.end - length, cut else reading.end - length)
    }
  }
}

// The survey has one reading for each of the trace's recordings that isn't left out, and no others.
pub spec fn is_placed(trace: Trace, legs: Legs, survey: Survey) -> Bool {
  kept = trace.recordings.filter(each => not is_left_out(trace, legs, each))
  survey.readings.size == kept.size and every at, recording in kept {
    in_order = if trace.direction is :forward { at } else { kept.size - 1 - at }
    is_mapped(trace, legs, recording, survey.readings[in_order])
  }
}

fn Trace.reading_of(self, legs: Legs, recording: Recording) -> Reading? {
  proved require legs.direction == @direction and driven(@direction, @origin, recording.from) >= 0
  proved require driven(@direction, recording.from, recording.to) > 0
  claim (result is none) == is_left_out(self, legs, recording)
  claim if result is some(reading) { is_mapped(self, legs, recording, reading) }

  legs.place(
    driven(@direction, @origin, recording.from),
    driven(@direction, recording.from, recording.to),
    recording.condition,
  )
}

pub fn Trace.place(self, legs: Legs, date: Date) -> Survey {
  require legs.direction == @direction
  claim result.date == date and is_placed(self, legs, result)

  readings = @recordings.filter_map(each => @reading_of(legs, each))
  spec kept = @recordings.filter(each => not is_left_out(self, legs, each))
  prove readings.size == kept.size
    and every at, each in kept { is_mapped(self, legs, each, readings[at]) }

  // The kept recordings don't overlap,
  prove every later in 0..kept.size {
    every earlier in 0..later {
      @distance_to(kept[earlier]) + (kept[earlier].to - kept[earlier].from).abs()
        <= @distance_to(kept[later])
    }
  }

  // so neither do their readings, even across a mark, since a leg ends where the next begins.
  prove every later in 0..kept.size {
    every earlier in 0..later {
      if @direction is :forward {
        readings[earlier].end <= readings[later].start
      } else {
        readings[later].end <= readings[earlier].start
      }
    }
  }

  Survey { date, readings: if @direction is :forward { readings } else { readings.reversed() } }
}

pub proof fn placed_are_the_kept(trace: Trace, legs: Legs, survey: Survey) {
  require is_placed(trace, legs, survey)
  claim every reading in survey.readings {
    any each in trace.recordings {
      not is_left_out(trace, legs, each) and is_mapped(trace, legs, each, reading)
    }
  }

  claim every each in trace.recordings {
    is_left_out(trace, legs, each)
      or any reading in survey.readings { is_mapped(trace, legs, each, reading) }
  }

  spec kept = trace.recordings.filter(each => not is_left_out(trace, legs, each))

  prove every at, reading in survey.readings {
    is_mapped(
      trace,
      legs,
      kept[if trace.direction is :forward { at } else { kept.size - 1 - at }],
      reading,
    )
  }
}

// Without marks nothing is cut or left out, and each reading is placed from the run's start.
pub proof fn one_leg_is_placed_whole(trace: Trace, legs: Legs, survey: Survey) {
  require legs.ties.size == 1, is_placed(trace, legs, survey)
  claim survey.readings.size == trace.recordings.size
  claim every at, recording in trace.recordings {
    reading =
      survey.readings[if trace.direction is :forward { at } else { trace.recordings.size - 1 - at }]
    reading.condition == recording.condition
      and reading.end - reading.start == (recording.to - recording.from).abs()
      and match trace.direction {
        :forward => reading.start == legs.ties[0].position + trace.distance_to(recording)
        :reverse => reading.end == legs.ties[0].position - trace.distance_to(recording)
      }
  }
}

// Recordings that are added to a run don't move or change its earlier readings. If they all begin
// at least `room` after its last mark, they add none that comes nearer to that point than `room`.
pub proof fn driving_on_changes_nothing_behind(
  short: Trace,
  long: Trace,
  legs: Legs,
  date: Date,
  room: Int,
) {
  require long.direction == short.direction, long.origin == short.origin
  require legs.direction == long.direction, room >= 0
  require short.recordings.size <= long.recordings.size,
    long.recordings[..short.recordings.size] == short.recordings
  require every added in long.recordings[short.recordings.size..] {
    long.distance_to(added) >= legs.last_tie().distance + room
  }

  spec began_at = legs.last_tie().position
  spec before = short.place(legs, date).readings
  spec after = long.place(legs, date).readings
  claim match long.direction {
    :forward => after[..before.size] == before
      and every added in after[before.size..] { added.start >= began_at + room }
    :reverse => after[after.size - before.size..] == before
      and every added in after[..after.size - before.size] { added.end <= began_at - room }
  }

  spec more = long.recordings[short.recordings.size..]
  spec kept = short.recordings.filter(each => not is_left_out(short, legs, each))
  filter_all(more, each => not is_left_out(long, legs, each))
  spec before_in_order = if long.direction is :forward { before } else { before.reversed() }
  spec after_in_order = if long.direction is :forward { after } else { after.reversed() }
  prove before.size == kept.size and after.size == kept.size + more.size
  prove every at, each in kept + more { is_mapped(long, legs, each, after_in_order[at]) }
  prove every at in 0..kept.size { after_in_order[at] == before_in_order[at] }
}
