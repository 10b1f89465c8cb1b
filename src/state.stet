// The stored data, and the rules that every change to it has to follow.
import server/saved_state { Tx }
import server/store
import ./names { Name }
import ./route { Route }
import ./run { Run }

pub const admin_role = 1

pub data Engineer { district: Name }

// A district, and the name of one of its routes or runs.
pub type Key = (Text, Text)

// A district, a route and a lane.
pub type LaneKey = (Text, Text, Text)

pub data RunIndexes { lane: store.Index<LaneKey> }

pub RunIndexes is store.Indexes<Key, Run> {
  fn add_keys(edit self, key: Key, run: Run) { @lane.add(lane_of(key, run)) }
}

fn lane_of(key: Key, run: Run) -> LaneKey { (key.0, run.details.route, run.details.lane) }

pub type State {
  pub engineers: store.Table<Text, Engineer> = store.Table(),  // by member id
  pub routes: store.Table<Key, Route> = store.Table(),
  pub runs: store.Table<Key, Run, store.InMemory, RunIndexes> = store.Table(),
}

pub State is store.Tables

pub const database = saved_state.Database<State>.new()

pub fn State.district_of(self, member_id: Str) -> Text? { @engineers.get(member_id)?.district }

// Returns each run with its name.
pub fn State.runs_on_route(self, route: Key) -> List<(Text, Run)> {
  @runs.all_by(it => it.lane).under(route).to_list().map(((key, run)) => (key.1, run))
}

pub fn State.runs_on_lane(self, lane: LaneKey) -> List<(Text, Run)> {
  @runs.all_with_key(it => it.lane, lane).to_list().map(((key, run)) => (key.1, run))
}

pub fn State.readings_on(self, lane: LaneKey) -> Int {
  @runs_on_lane(lane).sum(((_, run)) => run.footprint.readings)
}

fn State.has_place_for(self, district: Str, run: Run) -> Bool {
  @routes.get((district, run.details.route)) is some(route) and run.misfit(route) is none
}

pub State is saved_state.Stored {
  keeps_members = true
  keeps_files = true

  fn rules(before: State, after: State, edit tx: Tx) {
    // A new table won't compile until it's listed here.
    State { engineers, routes, runs } = after

    by_admin = engineers.all_changes(before.engineers, (_, _, _) => tx.role >= admin_role)
    tx.guard_rule("only an admin changes who is in a district", by_admin)

    district = before.district_of(tx.user_id)
    own_rows = routes.all_changes(before.routes, ((owner, _), _, _) => district == owner)
      and runs.all_changes(before.runs, ((owner, _), _, _) => district == owner)
    tx.guard_rule("an engineer changes only their own district's surveys", own_rows)

    new_runs_fit = runs.all_changes(before.runs, ((owner, _), _, saved) => {
      saved is not some(run) or after.has_place_for(owner, run)
    })

    old_runs_fit = routes.all_changes(before.routes, (key, _, _) => {
      after.runs_on_route(key).all(((_, run)) => after.has_place_for(key.0, run))
    })

    tx.guard_rule("every run fits its route", new_runs_fit and old_runs_fit)

    few_routes =
      routes.all_changes(before.routes, ((owner, _), _, _) => routes.count_under(owner) <= 10_000)
    tx.guard_rule("routes are limited", few_routes, message: "A district can have 10,000 routes.")

    // This bounds the time and the memory that one merge takes.
    small_lanes = runs.all_changes(before.runs, (key, _, saved) => {
      lane = lane_of(key, saved else return true)
      runs.count_by(it => it.lane, lane) <= 1_000 and after.readings_on(lane) <= 2_000_000
    })

    tx.guard_rule(
      "lanes are limited",
      small_lanes,
      message: "A lane can have 1,000 runs and 2,000,000 readings. Withdraw an old run.",
    )
  }
}
