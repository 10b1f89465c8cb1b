// A legacy run is one that was stored before runs had a `beyond_cm`, and hasn't been uploaded again
// since. Its footprint has no `reach`. It has `lowest_end` and `highest_start` instead, from which
// the reach can be estimated. The exact one has to be read from the disk, so that's done only where
// the estimate leaves the answer open.
import time { Date }
import ./footprint { Footprint }
import ./legs { Legs }
import ./recordings { recordings_per_batch }
import ./route { Route }
import ./run { Run }
import ./state { Key, State }
import ./survey { Reach, Recording, Trace, reading_interval }

const shortest_reading = 1  // cm

pub fn fits(state: State, key: Key, run: Run, route: Route) -> Bool {
  run.misfit(most_reach(run), route) is none
    or run.misfit(load_reach(state, key, run), route) is none
}

pub fn beyond(state: State, key: Key, run: Run, route: Route) -> Int {
  if run.beyond(most_reach(run), route) == 0 { return 0 }

  run.beyond(load_reach(state, key, run), route)
}

// The footprint says how far the van had driven when its first reading ended, and when its last one
// began, but not how long either was. Taking the first as the shortest that a reading can be, and
// the last as the longest, gives two distances that are no less than the run's own.
fn most_reach(run: Run) -> Reach {
  Footprint { lowest_end, highest_start, .. } = run.footprint
  (first_ended, last_began) = match run.details.direction {
    :forward => (lowest_end, highest_start)
    :reverse => (-highest_start, -lowest_end)
  }

  Reach { near: first_ended - shortest_reading, far: last_began + reading_interval }
}

// Reads only the first batch of the run's recordings, and the last.
pub fn load_reach(state: State, key: Key, run: Run) -> Reach {
  last = run.footprint.readings - 1
  (direction, last_number) = (run.details.direction, last / recordings_per_batch)
  first_batch = load_batch(state, key, 0)
  if last_number == 0 {
    return Reach.of(direction, run.origin, first_batch[0], first_batch[last])
  }

  last_batch = load_batch(state, key, last_number)
  Reach.of(direction, run.origin, first_batch[0], last_batch[last % recordings_per_batch])
}

fn load_batch(state: State, key: Key, number: Int) -> List<Recording> {
  state.recordings.get((key.0, key.1, number)) else panic("a run is saved with all its recordings")
}

// What was saved for a legacy run. Its two positions are from placing the run's first row at 0.
// Only the proof below and the tests call this.
pub fn footprint_as_saved(trace: Trace, date: Date) -> Footprint {
  require not trace.recordings.is_empty()

  readings = trace.place(Legs(trace.direction, 0), date).readings
  Footprint {
    readings: readings.size,
    lowest_end: readings[0].end,
    highest_start: readings[readings.size - 1].start,
  }
}

// So `fits` and `beyond` needn't read a run that's well clear of the limits.
pub proof fn most_reach_errs_on_the_safe_side(run: Run, route: Route, trace: Trace) {
  require not trace.recordings.is_empty(), run.details.direction == trace.direction
  require run.footprint == footprint_as_saved(trace, run.details.date)
  require route.reference_points.has(run.details.start), run.marks.all.is_empty()
  claim if run.misfit(most_reach(run), route) is none { run.misfit(trace.reach(), route) is none }
  claim run.beyond(trace.reach(), route) <= run.beyond(most_reach(run), route)
}
