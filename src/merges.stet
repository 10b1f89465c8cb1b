// Merges a lane again from all of its runs, after anything about it has changed.
//
// The queue is only in memory. What makes a merge certain is its row in `State.pending`, which is
// saved with the change that calls for it, and removed with the one that saves the line.
import cores
import error
import logging
import tasks
import server/http
import server/rules
import server/store
import server/work_queue
import ./inputs { Inputs, inputs_of }
import ./state { database, PendingMerge, State }

// A merge reads all of its lane's runs, so it's their size that counts, and not just the upload's.
const max_readings_to_wait_for = 10_000  // 100 km of survey

const worker_count = 2
const retry_interval = 30s
pub const queue_capacity = 10_000

// Districts take turns, since `sign_in` makes the district each request's tenant.
pub locked port Merges = work_queue.Queue<PendingMerge, ()>

pub fn add_workers(edit router: http.Router<Text>) {
  router.background(() => tasks.each_index(worker_count, _ => work_queue.worker(Merges, carry_out)))
  router.background(() => retry_overdue())
}

pub type Progress = merged | merging

pub fn Progress.response(self) -> http.Response {
  http.empty(if self is :merged { 204 } else { 202 })
}

// Does these merges now if they're small, and otherwise queues them. The caller's change has been
// saved by now, so a merge that goes wrong is left for later, and doesn't fail the request.
pub fn start(pending: [PendingMerge]) -> Progress {
  is_small =
    pending.sum(merge => database.state().readings_on(merge.lane)) <= max_readings_to_wait_for
  for merge in pending {
    (if is_small { carry_out(merge) } else { work_queue.add(Merges, merge) }) catch e {
      log_failure(merge, e)
    }
  }

  if pending.any(merge => database.state().pending.has(merge.lane)) { :merging } else { :merged }
}

// Picks up the merges that a restart, a full queue or a failure left undone. After the first round,
// it takes only those that have been pending for a whole interval.
fn retry_overdue() {
  var overdue = database.state().pending_by_district()
  loop {
    // Each district has one of these in the queue at a time, so they take turns here too.
    tasks.each_index(overdue.size, district => {
      for merge in overdue[district] {
        work_queue.call(Merges, merge) catch e { log_failure(merge, e) }
      }
    })

    overdue = database.state().pending_by_district()
    if tasks.sleep(retry_interval) is not :woke { return }
  }
}

fn log_failure(merge: PendingMerge, failure: error.Error) {
  (district, route, lane) = merge.lane
  logging.warn("a merge failed, and will be tried again", [
    ("district", "{district}"),
    ("route", "{route}"),
    ("lane", "{lane}"),
    ("error", "{failure.detail()}"),
  ])
}

// Does nothing if the lane has been merged already, or has changed again and so has a later merge.
fn carry_out(merge: PendingMerge) {
  // What's saved is the merge of what was read for this lane.
  claim before inputs_of(_, asked) { asked == merge }
  claim before Inputs.merge(given) {
    any inputs_of returned some(inputs) { identical(given, inputs.value) }
  }

  claim before State.finish_merge(_, lane, saved) {
    lane == merge.lane and any Inputs.merge returned made { saved == made }
  }

  inputs = store.read_state(database.state(), state => inputs_of(state, merge)) else return
  merged =
    cores.compute(() => inputs.merge()) else fail error.unavailable("the merge was interrupted")
  database.change(rules.no_caller(), (state, _) => state.finish_merge(merge.lane, merged))
}
