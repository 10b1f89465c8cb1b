// Merges a lane again from its runs' files, after anything about it has changed.
import codec
import error
import sha256
import server/blobs
import server/rules
import ./line
import ./route { Route }
import ./run { Run }
import ./state { database, Merged, PendingMerge, Source }
import ./survey { Survey }
import ./survey_file

// Call this once the change that made these pending has been saved.
pub fn start(pending: [PendingMerge]) {
  for merge in pending { carry_out(merge) }
}

// Does nothing if the lane has been merged already, or has changed again and so has a later merge.
fn carry_out(merge: PendingMerge) {
  (route, runs) = inputs_of(merge) else return
  surveys = runs.map(((_, run)) => read_survey(route, run))
  sources = runs.map(((name, run)) => Source { run: name, date: run.details.date })
  merged =
    Frozen.of(Merged { revision: merge.revision, line: line.merge(route.extent, surveys), sources })
  database.change(rules.no_caller(), (state, _) => state.finish_merge(merge.lane, merged))
}

// The runs are in the order that they were uploaded, which settles a tie between their dates.
fn inputs_of(merge: PendingMerge) -> (Route, List<(Text, Run)>)? {
  state = database.state()
  if not state.is_waiting_for(merge) { return none }

  route = state.routes.get((merge.lane.0, merge.lane.1)) else panic("a pending lane has a route")
  (route, state.runs_on_lane(merge.lane).sorted_by(((_, run)) => run.upload_id[..]))
}

fn read_survey(route: Route, run: Run) -> Survey {
  var contents = List<u8>()
  blob = run.file.blob
  blobs.read(database.upload_folder(), blob, 0, blob.size, chunk => contents.extend(chunk))
  if codec.hex(sha256.sha256(contents)) != run.file.sha256 {
    fail error.other("a run's stored file is damaged")
  }

  began_at = route.reference_points.get(run.details.start) else panic("every run fits its route")
  survey_file.read_trace(contents, run.details.direction).place(began_at, run.details.date)
}
