// What's kept of a run's readings so that it can be checked against a route without loading them.
import ./legacy_runs
import ./route { Route }
import ./run { Run }
import ./state { Key, State }
import ./survey { Reach, Trace }

pub data Footprint {
  readings: Int,

  // Only legacy_runs.stet reads these two, and only for a run that has no `reach`.
  lowest_end: Int = 0,
  highest_start: Int = 0,

  reach: Reach? = none,
}

pub fn Footprint.of(trace: Trace) -> Footprint {
  require not trace.recordings.is_empty()
  claim result.reach == some(trace.reach())

  Footprint { readings: trace.recordings.size, reach: trace.reach() }
}

// Whether the run that's stored under `key` fits this route.
pub fn fits(state: State, key: Key, run: Run, route: Route) -> Bool {
  claim if run.footprint.reach is some(reach) { result == (run.misfit(reach, route) is none) }

  reach = run.footprint.reach else return legacy_runs.fits(state, key, run, route)
  run.misfit(reach, route) is none
}

// How far the run that's stored under `key` goes outside a route that it fits.
pub fn beyond(state: State, key: Key, run: Run, route: Route) -> Int {
  claim if run.footprint.reach is some(reach) { result == run.beyond(reach, route) }

  reach = run.footprint.reach else return legacy_runs.beyond(state, key, run, route)
  run.beyond(reach, route)
}
