// The rules that every change to the stored data has to follow. Each is a function of the data
// before the change and after it, and looks only at the rows that changed.
part of state

import ./footprint
import ./limits {
  max_marks_on_lane, max_readings_on_lane, max_routes_in_district, max_runs_on_lane,
}

pub State is saved_state.Stored {
  keeps_members = true
  keeps_files = true

  // A change is refused for the first of these that it breaks.
  fn rules(before: State, after: State, edit tx: Tx) {
    // A new table won't compile until it's listed here, so that someone decides on its rules.
    State { engineers: _, routes: _, runs: _, recordings: _, pending: _, lines: _, pieces: _ } =
      after

    kept_by_admin = tx.keeps_rule(
      "only an admin changes who is in a district",
      only_admin_changes_engineers(before, after, tx.role),
    )
    proved require kept_by_admin

    kept_own_surveys = tx.keeps_rule(
      "an engineer changes only their own district's surveys",
      changes_only_own_surveys(before, after, tx.user_id),
    )
    proved require kept_own_surveys

    kept_routes =
      tx.keeps_rule("a run stays on its route", runs_stay_on_their_routes(before, after))
    proved require kept_routes

    tx.guard_rule("every run fits its route", runs_fit_their_routes(before, after))
    tx.guard_rule("no line is out of date", lines_are_up_to_date(before, after))
    tx.guard_rule("each lane is merged or waiting to be", lanes_are_accounted_for(before, after))
    tx.guard_rule("a line is saved or removed whole", lines_are_whole(before, after))

    kept_own_lines = tx.keeps_rule(
      "an engineer changes only their own district's lines",
      changes_only_own_lines(before, after, tx.user_id),
    )
    proved require kept_own_lines

    tx.guard_rule(
      "routes are limited",
      districts_are_within_limits(before, after),
      message: "A district can have 10,000 routes.",
    )

    tx.guard_rule(
      "lanes are limited",
      lanes_are_within_limits(before, after),
      message: "A lane can have 1,000 runs, 2,000,000 readings and 50,000 marks. Withdraw an old run.",
    )

    // These don't use the rules above, so a hole in one of those doesn't hide a route's mistake.
    // Only the tests that break a rule on purpose skip the proof.
    if not tx.skips_proof {
      proved require leaves_no_stale_line(before, after)
      proved require if before.forgets_no_lane() { after.forgets_no_lane() }
    }
  }
}

fn only_admin_changes_engineers(before: State, after: State, role: Int) -> Bool {
  after.engineers.all_changes(before.engineers, (_, _, _) => role >= admin_role)
}

fn changes_only_own_surveys(before: State, after: State, user_id: Str) -> Bool {
  district = before.district_of(user_id)
  after.routes.all_changes(before.routes, ((owner, _), _, _) => district == owner)
    and after.runs.all_changes(before.runs, ((owner, _), _, _) => district == owner)
    and after.recordings.all_changes(before.recordings, ((owner, _, _), _, _) => district == owner)
}

// Otherwise a change to one route could take a survey from another.
fn runs_stay_on_their_routes(before: State, after: State) -> Bool {
  after.runs.all_changes(before.runs, (_, earlier, saved) => {
    earlier is none or saved is none or earlier?.details.route == saved?.details.route
  })
}

// Saving a run could break this, and so could changing or removing its route.
fn runs_fit_their_routes(before: State, after: State) -> Bool {
  after.runs.all_changes(before.runs, (key, _, saved) => {
    saved is not some(run) or after.has_place_for(key, run)
  })
    and after.routes.all_changes(before.routes, (key, _, _) => {
      after.runs_on_route(key).all(((name, run)) => after.has_place_for((key.0, name), run))
    })
}

fn State.has_place_for(self, key: Key, run: Run) -> Bool {
  @routes.get((key.0, run.details.route)) is some(route) and footprint.fits(self, key, run, route)
}

fn lines_are_up_to_date(before: State, after: State) -> Bool {
  changed_runs_outdate_their_lanes(before, after)
    and changed_recordings_outdate_their_lanes(before, after)
    and changed_routes_outdate_their_lanes(before, after)
    and saved_lines_were_awaited(before, after)
}

// A run that moves outdates both the lane that it left and the one that it joined.
fn changed_runs_outdate_their_lanes(before: State, after: State) -> Bool {
  after.runs.all_changes(before.runs, (key, earlier, saved) => {
    [earlier, saved].all(
      each => each is not some(run) or after.starts_afresh(before, lane_of(key, run))
    )
  })
}

// If the run itself changed, the function above covers the lane that it was on before.
fn changed_recordings_outdate_their_lanes(before: State, after: State) -> Bool {
  after.recordings.all_changes(before.recordings, ((owner, name, _), _, _) => {
    after.runs.get((owner, name)) is not some(run)
      or after.starts_afresh(before, lane_of((owner, name), run))
  })
}

// This covers the lanes that a route had, and those that it has now.
fn changed_routes_outdate_their_lanes(before: State, after: State) -> Bool {
  after.routes.all_changes(before.routes, ((owner, name), earlier, saved) => {
    lanes = [earlier, saved].flat_map(each => if each is some(route) {
      route.lanes
    } else {
      List<Name>()
    })

    lanes.all(
      lane => after.starts_afresh(before, (owner, name, lane))
        and after.accounts_for((owner, name, lane))
    )
  })
}

// A line is saved only with the revision that its lane was waiting for.
fn saved_lines_were_awaited(before: State, after: State) -> Bool {
  after.lines.all_changes(before.lines, (lane, _, saved) => {
    saved is not some(heading) or before.pending.get(lane) == heading.revision
  })
}

// Whether neither the lane's old line nor a merge that was under way can be shown now.
fn State.starts_afresh(self, before: State, lane: LaneKey) -> Bool {
  not @lines.has(lane)
    and (not @pending.has(lane) or @pending.get(lane) != before.pending.get(lane))
}

fn lanes_are_accounted_for(before: State, after: State) -> Bool {
  after.pending.all_changes(before.pending, (lane, _, _) => after.accounts_for(lane))
    and after.lines.all_changes(before.lines, (lane, _, _) => after.accounts_for(lane))
}

// Whether a lane that a route has is either pending or merged, and any other is neither.
fn State.accounts_for(self, lane: LaneKey) -> Bool {
  exists = @routes.get((lane.0, lane.1)) is some(route) and route.lanes.any(name => name == lane.2)
  (is_pending, is_merged) = (@pending.has(lane), @lines.has(lane))
  if exists { is_pending != is_merged } else { not is_pending and not is_merged }
}

// A piece changes only along with its line's revision, so checking the lines covers every piece.
fn lines_are_whole(before: State, after: State) -> Bool {
  after.lines.all_changes(before.lines, (lane, _, _) => after.has_whole_line(lane))
    and after.pieces.all_changes(before.pieces, ((owner, route, lane, _), _, _) => {
      after.lines.get((owner, route, lane))?.revision
        != before.lines.get((owner, route, lane))?.revision
    })
}

// Whether the lane's pieces cover its route if it has a line, and there are none if it hasn't.
fn State.has_whole_line(self, lane: LaneKey) -> Bool {
  merged = @line(lane) else return @pieces.count_under(lane) == 0
  @pieces.count_under(lane) == merged.pieces.size
    and @routes.get((lane.0, lane.1)) is some(route)
    and merged.covers(route.extent)
}

fn changes_only_own_lines(before: State, after: State, user_id: Str) -> Bool {
  after.pending.all_changes(before.pending, (lane, _, _) => {
    may_change_lane(before, after, user_id, lane)
  })
    and after.lines.all_changes(before.lines, (lane, _, _) => {
      may_change_lane(before, after, user_id, lane)
    })
    and after.pieces.all_changes(before.pieces, ((owner, route, lane, _), _, _) => {
      may_change_lane(before, after, user_id, (owner, route, lane))
    })
}

// A merge is saved for no user. Any code can make such a change, so all that it may do is give a
// pending lane its line.
fn may_change_lane(before: State, after: State, user_id: Str, lane: LaneKey) -> Bool {
  before.district_of(user_id) == lane.0
    or (user_id == "" and before.pending.has(lane) and after.lines.has(lane))
}

fn districts_are_within_limits(before: State, after: State) -> Bool {
  after.routes.all_changes(before.routes, ((owner, _), _, _) => {
    after.routes.count_under(owner) <= max_routes_in_district
  })
}

fn lanes_are_within_limits(before: State, after: State) -> Bool {
  after.runs.all_changes(before.runs, (key, _, saved) => {
    lane = lane_of(key, saved else return true)
    after.runs.count_by(it => it.lane, lane) <= max_runs_on_lane
      and after.readings_on(lane) <= max_readings_on_lane
      and after.marks_on(lane) <= max_marks_on_lane
  })
}

// A lane still has a line only if nothing that it was merged from has changed.
spec fn leaves_no_stale_line(before: State, after: State) -> Bool {
  every lane: LaneKey {
    after.lines.row(lane) is none or has_same_inputs(before, after, lane)
  }
}

// The lane's route, its runs and their recordings are the same in both states.
spec fn has_same_inputs(before: State, after: State, lane: LaneKey) -> Bool {
  identical(after.routes.row((lane.0, lane.1)), before.routes.row((lane.0, lane.1)))
    and every name: Text {
      if before.is_on_lane(lane, name) or after.is_on_lane(lane, name) {
        identical(after.runs.row((lane.0, name)), before.runs.row((lane.0, name)))
          and every number: Int {
            after.recordings.row((lane.0, name, number))
              == before.recordings.row((lane.0, name, number))
          }
      }
    }
}

// Each lane of each route has a line, or is down to be merged.
spec fn State.forgets_no_lane(self) -> Bool {
  every lane: LaneKey {
    if @routes.row((lane.0, lane.1)) is some(route) and route.lanes.any(name => name == lane.2) {
      @pending.row(lane) is not none or @lines.row(lane) is not none
    }
  }
}

pub proof fn new_state_forgets_no_lane() { claim State {}.forgets_no_lane() }
