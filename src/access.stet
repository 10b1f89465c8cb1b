// Who may do what. An engineer may do anything with their own district's rows, and can't name any
// other: each key begins with a district, which handlers get only from here.
import error
import ./merged { Merged }
import ./refusals
import ./route { Route }
import ./run { Run }
import ./state { State }

pub check District { pub readonly name: Text }

// An admin is in no district, and gets 403.
pub fn district_for(state: State, member_id: Str) -> District {
  claim if succeeds { state.district_of(member_id) == some(result.name) }

  District { name: state.district_of(member_id) else fail refusals.no_district() }
}

// The key of one of the district's routes or runs.
pub fn District.key(self, name: Str) -> (Text, Text) { (@name, name) }

pub fn District.route(self, state: State, name: Str) -> Route {
  error.found(state.routes.get(@key(name)))
}

pub fn District.run(self, state: State, name: Str) -> Run {
  error.found(state.runs.get(@key(name)))
}

// A lane that's being merged has no line, so nobody is shown one that's out of date.
pub fn District.line(self, state: State, route: Str, lane: Str) -> Merged {
  key = (@name, route, lane)
  if state.pending.has(key) { fail refusals.still_merging() }

  error.found(state.line(key))
}
