// An uploaded survey run. Its recordings are stored apart from it, in `State.recordings`.
import error
import time { Date }
import server/attachments
import ./names { Name }
import ./route { PointName, Route }
import ./survey { Chainage, Direction, Position, Reach, Trace }

// What the engineer says about a run. `start` is the reference point where it began.
pub data Details { route: Name, lane: Name, direction: Direction, date: Date, start: PointName }

// Enough about a run's readings to check it against a route without loading them. The two
// positions are measured from the run's reference point. Older runs were saved without `reach`, so
// ask `State.reach` for that.
pub data Footprint { readings: Int, lowest_end: Int, highest_start: Int, reach: Reach? = none }

pub fn Footprint.of(trace: Trace, date: Date) -> Footprint {
  require not trace.recordings.is_empty()

  readings = trace.place(0, date).readings
  Footprint {
    readings: readings.size,
    lowest_end: readings[0].end,
    highest_start: readings[readings.size - 1].start,
    reach: trace.reach(),
  }
}

// `origin` is the van's chainage at the reference point. A later upload has a larger `upload_id`.
pub data Run {
  details: Details,
  origin: Chainage,
  footprint: Footprint,
  file: attachments.File,
  upload_id: Text,
}

pub table Misfit | field: Str | problem: error.Sentence {
  unknown_lane   | "lane"     | "isn't one of the route's lanes"
  unknown_start  | "start"    | "isn't one of the route's reference points"
  off_route      | "file"     | "has readings beyond the route's ends"
}

// A reading may straddle an end of the route, since routes aren't multiples of 10 m. One that's
// wholly outside suggests a wrong reference point or direction, which would misplace all the rest.
pub fn Run.misfit(self, route: Route) -> Misfit? {
  if not route.lanes.has(@details.lane) { return :unknown_lane }

  began_at = route.reference_points.get(@details.start) else return :unknown_start
  is_on_route = began_at + @footprint.lowest_end > route.extent.start
    and began_at + @footprint.highest_start < route.extent.end
  if is_on_route { none } else { :off_route }
}

// A run that has its lane and its start fits just if each of its readings is partly on the route.
pub proof fn fits_if_every_reading_is_on_route(
  run: Run,
  route: Route,
  trace: Trace,
  began_at: Position,
) {
  require not trace.recordings.is_empty(), run.footprint == Footprint.of(trace, run.details.date)
  require route.lanes.has(run.details.lane),
    route.reference_points.get(run.details.start) == began_at
  claim (run.misfit(route) is none)
    == every reading in trace.place(began_at, run.details.date).readings {
      route.extent.start < reading.end and reading.start < route.extent.end
    }
}

// A date in the future would beat every real survey until then. The first time zone to reach a
// date is 14 hours ahead of UTC.
pub fn is_in_future(date: Date, now: Moment) -> Bool { date > time.date(now + 14h) }

// A mistyped year, as in 0026-06-01, would lose to every real survey.
pub fn is_too_early(date: Date) -> Bool { date < time.date(Moment.epoch()) }
