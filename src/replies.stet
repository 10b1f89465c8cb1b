// What each request that reads a district's surveys is shown, given the stored data and who asks.
// The proofs here and in privacy.stet don't see handlers, so a new request's reading belongs here.
import json { Json }
import ./access
import ./footprint
import ./line { is_in_order }
import ./marks { MarkView, are_views_of, views_on }
import ./merged { Merged, joined }
import ./merges { Progress }
import ./refusals
import ./route { Route }
import ./run { Run }
import ./state { LaneKey, State }
import ./views { LaneLine, LinePage, Wanted, is_page_of, length_of, page_of, total_length }

pub fn route_names(state: State, member_id: Str) -> List<Text> {
  claim succeeds == (state.engineers.row(member_id) is not none)
  claim if succeeds and state.engineers.row(member_id) is some(engineer) {
    every name: Text {
      result.has(name) == (state.routes.row((engineer.district, name)) is not none)
    }
  }

  district = access.district_for(state, member_id)
  state.routes.all().under(district.name).keys().map(((_, name)) => name)
}

// The route with this name in the member's district.
spec fn own_route(state: State, member_id: Str, name: Str) -> Route? {
  if state.engineers.row(member_id) is some(engineer) {
    state.routes.row((engineer.district, name))
  } else {
    none
  }
}

pub fn route(state: State, member_id: Str, name: Str) -> Route {
  claim identical(own_route(state, member_id, name), if succeeds { some(result) } else { none })

  access.district_for(state, member_id).route(state, name)
}

// Returns each run with its name, and how far it goes outside the route.
pub fn runs(state: State, member_id: Str, route_name: Str) -> List<(Text, Run, Int)> {
  claim succeeds == (own_route(state, member_id, route_name) is not none)
  claim if succeeds and state.engineers.row(member_id) is some(engineer) {
    (every (name, run, _) in result {
      identical(state.runs.row((engineer.district, name)), some(run))
        and run.details.route == route_name
    })
      and every name: Text {
        if state.runs.row((engineer.district, name))?.details.route == route_name {
          any (listed, _, _) in result { listed == name }
        }
      }
  }

  claim if succeeds and own_route(state, member_id, route_name) is some(shown) {
    every (_, run, beyond) in result {
      if run.footprint.reach is some(reach) { beyond == run.beyond(reach, shown) }
    }
  }

  district = access.district_for(state, member_id)
  described = district.route(state, route_name)
  found = state.runs_on_route(district.key(route_name))
  listed = found.map(
    ((name, run)) => (name, run, footprint.beyond(state, district.key(name), run, described))
  )
  prove every at, (name, run) in found { listed[at].0 == name and identical(listed[at].1, run) }
  listed
}

pub fn run(state: State, member_id: Str, name: Str) -> Run {
  claim if state.engineers.row(member_id) is some(engineer) {
    identical(state.runs.row((engineer.district, name)), if succeeds { some(result) } else { none })
  } else {
    fails
  }

  access.district_for(state, member_id).run(state, name)
}

pub fn marks(state: State, member_id: Str, name: Str) -> List<MarkView> {
  claim if state.engineers.row(member_id) is some(engineer)
      and state.runs.row((engineer.district, name)) is some(own) {
    succeeds
      and state.routes.row((engineer.district, own.details.route)) is some(shown)
      and are_views_of(shown, own.details.direction, own.details.start, own.marks.all.value, result)
  } else {
    fails
  }

  district = access.district_for(state, member_id)
  marked = district.run(state, name)
  described =
    state.routes.get(district.key(marked.details.route)) else panic("every run fits its route")
  views_on(described, marked.details.direction, marked.details.start, marked.marks.all.value)
}

pub data LaneView is Json {
  lane: Text,
  status: Progress,
  measured_cm: Int? = none,
  gap_cm: Int? = none,
}

pub fn lanes(state: State, member_id: Str, route_name: Str) -> List<LaneView> {
  claim succeeds == (own_route(state, member_id, route_name) is not none)
  claim if succeeds and state.engineers.row(member_id) is some(engineer) {
    own_route(state, member_id, route_name) is some(shown)
      and result.size == shown.lanes.size
      and every at, lane in shown.lanes {
        is_view_of(state, (engineer.district, route_name, lane), result[at])
      }
  }

  district = access.district_for(state, member_id)
  district.route(state, route_name).lanes
    .map(lane => LaneView.of(state, (district.name, route_name, lane)))
}

// A lane that's being merged has no lengths, and any other has those of its stored line.
spec fn is_view_of(state: State, key: LaneKey, view: LaneView) -> Bool {
  view.lane == key.2
    and (view.status is :merging) == (state.pending.row(key) is not none)
    and if view.status is :merging {
      view.measured_cm is none and view.gap_cm is none
    } else {
      every merged: Merged {
        if state.stores(key, merged) {
          view.measured_cm == total_length(joined(merged.pieces), :measured)
            and view.gap_cm == total_length(joined(merged.pieces), :gap)
        }
      }
    }
}

fn LaneView.of(state: State, key: LaneKey) -> LaneView {
  claim is_view_of(state, key, result)

  lane = key.2
  if state.pending.has(key) { return LaneView { lane, status: :merging } }

  merged = state.line(key) else panic("each lane is merged or waiting to be")
  LaneView {
    lane,
    status: :merged,
    measured_cm: length_of(merged, :measured),
    gap_cm: length_of(merged, :gap),
  }
}

pub fn page(state: State, member_id: Str, route_name: Str, lane: Str, wanted: Wanted) -> LinePage {
  claim if state.engineers.row(member_id) is some(engineer) {
    key = (engineer.district, route_name, lane)
    succeeds == (state.pending.row(key) is none and state.lines.row(key) is not none)
      and every merged: Merged {
        if succeeds and state.stores(key, merged) and is_in_order(joined(merged.pieces)) {
          is_page_of(result, merged.heading, joined(merged.pieces), wanted)
        }
      }
  } else {
    fails
  }

  page_of(access.district_for(state, member_id).line(state, route_name, lane), wanted)
}

pub fn lines(state: State, member_id: Str, route_name: Str) -> List<LaneLine> {
  // The district's own route is refused only while one of its lanes is being merged.
  claim if fails
      and state.engineers.row(member_id) is some(engineer)
      and own_route(state, member_id, route_name) is some(shown) {
    any lane in shown.lanes {
      state.pending.row((engineer.district, route_name, lane)) is not none
    }
  }

  claim if succeeds {
    state.engineers.row(member_id) is some(engineer)
      and state.routes.row((engineer.district, route_name)) is some(shown)
      and result.size == shown.lanes.size
      and every at, (lane, merged) in result {
        lane == shown.lanes[at]
          and state.stores((engineer.district, route_name, lane), merged)
          and state.pending.row((engineer.district, route_name, lane)) is none
      }
  }

  district = access.district_for(state, member_id)
  names = district.route(state, route_name).lanes
  if names.any(lane => state.pending.has((district.name, route_name, lane))) {
    fail refusals.still_merging()
  }

  var found = List<LaneLine>()
  for lane in names {
    merged = state.line((district.name, route_name, lane))
      else panic("each lane is merged or waiting to be")
    found.push((lane, merged))
  }

  found
}
