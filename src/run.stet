// An uploaded survey run. Its recordings are stored apart from it, in `State.recordings`.
part run_fit, run_fit_proofs

import time { Date }
import server/attachments
import ./footprint { Footprint }
import ./legs { Legs }
import ./marks { Marks }
import ./names { Name }
import ./route { PointName, Route }
import ./survey { Chainage, Direction }

// What the engineer says about a run. `start` is the reference point where it began.
pub data Details {
  route: Name,
  lane: Name,
  direction: Direction,
  date: Date,
  start: PointName,
  is_preferred: Bool = false,
}

// `origin` is the van's chainage at its first row. A later upload has a larger `upload_id`.
pub data Run {
  details: Details,
  origin: Chainage,
  footprint: Footprint,
  file: attachments.File,
  upload_id: Text,
  marks: Marks = Marks {},
}

// The route has to have the run's start. Fails with the first bad mark.
pub fn Run.legs_on(self, route: Route) -> Legs {
  marks.legs_on(route, @details.direction, @details.start, @marks.all.value)
}
