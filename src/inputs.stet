// What a merge reads from the stored data, and the line that it makes of that.
import ./line { Extent, overlaps }
import ./marks { are_legs_of }
import ./merged { Heading, Merged, Source, joined }
import ./route { Route }
import ./run { Run }
import ./state { LaneKey, PendingMerge, State }
import ./survey { Survey, Trace, is_placed }
import ./legs { Legs }

// `heading.sources` has the run that each of the surveys came from.
pub data Inputs { heading: Heading, extent: Extent, surveys: List<Survey> }

// The survey has the date and the stored recordings of the district's run, mapped from the
// reference points where that began and that it marked.
spec fn is_survey_of(state: State, district: Str, route: Route, name: Str, survey: Survey) -> Bool {
  state.runs.row((district, name)) is some(run)
    and survey.date == run.details.date
    and any trace: Trace, legs: Legs {
      state.is_trace_of((district, name), trace)
        and are_legs_of(route, run.details.start, run.marks.all.value, legs)
        and is_placed(trace, legs, survey)
    }
}

fn survey_of(state: State, district: Str, route: Route, name: Str) -> Survey {
  claim is_survey_of(state, district, route, name, result)

  run = state.runs.get((district, name)) else panic("the caller found this run in the same state")
  legs = run.legs_on(route) catch _ { panic("every run fits its route") }
  state.trace((district, name)).place(legs, run.details.date)
}

// A run that's preferred comes after one that isn't. Any other two are in the order of their
// uploads.
spec fn may_precede(state: State, district: Str, earlier: Source, later: Source) -> Bool {
  state.runs.row((district, earlier.run)) is some(first)
    and state.runs.row((district, later.run)) is some(second)
    and if first.details.is_preferred == second.details.is_preferred {
      first.upload_id <= second.upload_id
    } else {
      second.details.is_preferred
    }
}

// The sources are all of the lane's runs and no others, in that order.
spec fn lists_runs(state: State, lane: LaneKey, sources: [Source]) -> Bool {
  (every source in sources {
    state.is_on_lane(lane, source.run)
      and state.runs.row((lane.0, source.run))?.details.date == source.date
  })
    and (every name: Text {
      if state.is_on_lane(lane, name) {
        any source in sources { source.run == name }
      }
    })
    and every later in 0..sources.size {
      every earlier in 0..later { may_precede(state, lane.0, sources[earlier], sources[later]) }
    }
}

// Of two runs with the same date, a merge shows the one that's listed later. So this order settles
// ties, and never lets a preferred run hide a later survey.
fn sources_of(state: State, lane: LaneKey) -> List<Source> {
  claim lists_runs(state, lane, result)

  runs =
    state.runs_on_lane(lane).sorted_by(((_, run)) => (run.details.is_preferred, run.upload_id[..]))
  runs.map(((name, run)) => Source { run: name, date: run.details.date })
}

spec fn are_inputs_of(state: State, merge: PendingMerge, inputs: Inputs) -> Bool {
  (district, route_name, _) = merge.lane
  inputs.heading.revision == merge.revision
    and lists_runs(state, merge.lane, inputs.heading.sources)
    and state.routes.row((district, route_name)) is some(route)
    and inputs.extent == route.extent
    and inputs.surveys.size == inputs.heading.sources.size
    and every at, source in inputs.heading.sources {
      is_survey_of(state, district, route, source.run, inputs.surveys[at])
    }
}

// Returns none if the lane has been merged already, or has changed again.
pub fn inputs_of(state: State, merge: PendingMerge) -> Frozen<Inputs>? {
  claim (result is not none) == (state.pending.row(merge.lane) == some(merge.revision))
  claim if result is some(inputs) { are_inputs_of(state, merge, inputs) }

  if not state.is_waiting_for(merge) { return none }

  (district, route_name, _) = merge.lane
  route = state.routes.get((district, route_name)) else panic("a pending lane has a route")
  sources = sources_of(state, merge.lane)
  surveys = sources.map(source => survey_of(state, district, route, source.run))
  heading = Heading { revision: merge.revision, sources }
  Frozen.of(Inputs { heading, extent: route.extent, surveys })
}

pub fn Inputs.merge(self) -> Merged {
  claim result.heading == @heading and joined(result.pieces) == line.merge(@extent, @surveys).spans
  claim result.covers(@extent)

  Merged(@heading, line.merge(@extent, @surveys))
}

// No run that measured any part of a section has a better right to it than the run that's shown: a
// later date, or else being preferred, or else a later upload.
pub proof fn the_best_run_shows(state: State, merge: PendingMerge, inputs: Inputs) {
  require are_inputs_of(state, merge, inputs)

  spec sources = inputs.heading.sources
  claim every span in line.merge(inputs.extent, inputs.surveys).spans {
    every number, survey in inputs.surveys {
      if overlaps(survey, span) {
        span.measured is some(measured)
          and state.runs.row((merge.lane.0, sources[measured.survey].run)) is some(shown)
          and state.runs.row((merge.lane.0, sources[number].run)) is some(other)
          and if other.details.date != shown.details.date {
            other.details.date < shown.details.date
          } else if other.details.is_preferred != shown.details.is_preferred {
            shown.details.is_preferred
          } else {
            other.upload_id <= shown.upload_id
          }
      }
    }
  }
}
