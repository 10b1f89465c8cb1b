// An uploaded survey run. Its recordings are stored apart from it, in `State.recordings`.
part run_fit, run_fit_proofs

import time { Date }
import server/attachments
import ./legs { Legs }
import ./marks { Marks }
import ./names { Name }
import ./route { PointName, Route }
import ./survey { Chainage, Direction, Reach, Trace, reading_interval }

// What the engineer says about a run. `start` is the reference point where it began.
pub data Details {
  route: Name,
  lane: Name,
  direction: Direction,
  date: Date,
  start: PointName,
  is_preferred: Bool = false,
}

// Enough about a run's readings to check it against a route without loading them. The two
// positions are measured from the run's first row. Older runs were saved without `reach`, so
// ask `State.reach` for that.
pub data Footprint { readings: Int, lowest_end: Int, highest_start: Int, reach: Reach? = none }

pub fn Footprint.of(trace: Trace, date: Date) -> Footprint {
  require not trace.recordings.is_empty()
  claim result.reach == some(trace.reach())

  readings = trace.place(Legs(trace.direction, 0), date).readings
  Footprint {
    readings: readings.size,
    lowest_end: readings[0].end,
    highest_start: readings[readings.size - 1].start,
    reach: trace.reach(),
  }
}

// `origin` is the van's chainage at its first row. A later upload has a larger `upload_id`.
pub data Run {
  details: Details,
  origin: Chainage,
  footprint: Footprint,
  file: attachments.File,
  upload_id: Text,
  marks: Marks = Marks {},
}

// Neither distance is less than the run's own, and both are exact unless it's an older run.
pub fn Run.most_reach(self) -> Reach {
  Footprint { lowest_end, highest_start, reach, .. } = @footprint
  reach else match @details.direction {
    :forward => Reach { near: lowest_end - 1, far: highest_start + reading_interval }
    :reverse => Reach { near: -highest_start - 1, far: reading_interval - lowest_end }
  }
}

// The route has to have the run's start. Fails with the first bad mark.
pub fn Run.legs_on(self, route: Route) -> Legs {
  marks.legs_on(route, @details.direction, @details.start, @marks.all.value)
}
