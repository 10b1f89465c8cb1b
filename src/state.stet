// The stored data, and the ways to change it. state_rules.stet has the rules that every change has
// to follow.
part state_rules

import json { Json }
import server/saved_state { Tx }
import server/store
import ./merged { Heading, Merged, Piece, SavedPiece }
import ./names { Name }
import ./recordings { has_recorded, load_trace, save_recordings }
import ./route { Route }
import ./run { Run }
import ./survey { Recording, Trace }

pub const admin_role = 1

pub data Engineer { district: Name }

// A district, and the name of one of its routes or runs.
pub type Key = (Text, Text)

// A district, a route and a lane.
pub type LaneKey = (Text, Text, Text)

pub data RunIndexes { lane: store.Index<LaneKey> }

pub RunIndexes is store.Indexes<Key, Run> {
  fn add_keys(edit self, key: Key, run: Run) { @lane.add(lane_of(key, run)) }
}

fn lane_of(key: Key, run: Run) -> LaneKey { (key.0, run.details.route, run.details.lane) }

// A lane gets a new revision whenever its runs or its route change.
pub data PendingMerge { lane: LaneKey, revision: Text }

// The store keeps this JSON with a withdrawal's key, so later versions have to read it too.
pub PendingMerge is Json

pub type State {
  pub engineers: store.Table<Text, Engineer> = store.Table(),  // by member id
  pub readonly routes: store.Table<Key, Route> = store.Table(),
  pub readonly runs: store.Table<Key, Run, store.InMemory, RunIndexes> = store.Table(),

  // What was read from each run's file, by the run's key and then the batch's number. It grows
  // with every survey, and is kept on disk since merges are nearly all that read it.
  pub readonly recordings: store.Table<(Text, Text, Int), List<Recording>, store.OnDisk> =
    store.Table(),

  // Each lane of a route is in just one of these. `pending` has the revision that it waits for.
  pub readonly pending: store.Table<LaneKey, Text> = store.Table(),
  pub readonly lines: store.Table<LaneKey, Heading> = store.Table(),

  // The spans of each line in `lines`, by its lane and then the piece's number.
  pub readonly pieces: store.Table<(Text, Text, Text, Int), SavedPiece> = store.Table(),
}

pub State is store.Tables

pub const database = saved_state.Database<State>.new()

pub fn State.district_of(self, member_id: Str) -> Text? { @engineers.get(member_id)?.district }

// Returns each run with its name.
pub fn State.runs_on_route(self, route: Key) -> List<(Text, Run)> {
  claim every (name, run) in result {
    identical(@runs.row((route.0, name)), some(run)) and run.details.route == route.1
  }

  claim every name: Text {
    if @runs.row((route.0, name))?.details.route == route.1 {
      any (listed, _) in result { listed == name }
    }
  }

  @runs.all_by(it => it.lane).under(route).to_list().map(((key, run)) => (key.1, run))
}

pub spec fn State.is_on_lane(self, lane: LaneKey, name: Str) -> Bool {
  @runs.row((lane.0, name)) is some(run)
    and run.details.route == lane.1
    and run.details.lane == lane.2
}

pub fn State.runs_on_lane(self, lane: LaneKey) -> List<(Text, Run)> {
  claim every (name, run) in result {
    @is_on_lane(lane, name) and identical(@runs.row((lane.0, name)), some(run))
  }

  claim every name: Text {
    if @is_on_lane(lane, name) {
      any (listed, _) in result { listed == name }
    }
  }

  @runs.all_with_key(it => it.lane, lane).to_list().map(((key, run)) => (key.1, run))
}

pub fn State.readings_on(self, lane: LaneKey) -> Int {
  @runs_on_lane(lane).sum(((_, run)) => run.footprint.readings)
}

fn State.marks_on(self, lane: LaneKey) -> Int {
  @runs_on_lane(lane).sum(((_, run)) => run.marks.all.size)
}

// The trace has the run's direction and origin, and the recordings that are stored for it.
pub spec fn State.is_trace_of(self, key: Key, trace: Trace) -> Bool {
  @runs.row(key) is some(run)
    and trace.direction == run.details.direction
    and trace.origin == run.origin
    and has_recorded(@recordings, key, trace.recordings)
}

// Returns the trace that a run was uploaded with.
pub fn State.trace(self, key: Key) -> Trace {
  claim @is_trace_of(key, result)

  run = @runs.get(key) else panic("the caller found this run in the same state")
  trace = load_trace(@recordings, key, run.details.direction, run.origin)
  if trace.recordings.size != run.footprint.readings {
    panic("a run is saved with all its recordings")
  }

  trace
}

pub spec fn State.piece(self, lane: LaneKey, number: Int) -> Piece? {
  @pieces.row((lane.0, lane.1, lane.2, number))?.piece
}

// The lane's rows have this heading and these pieces, and no piece follows them.
pub spec fn State.stores(self, lane: LaneKey, merged: Merged) -> Bool {
  @lines.row(lane) == some(merged.heading)
    and (every number, piece in merged.pieces { @piece(lane, number) == some(piece) })
    and @piece(lane, merged.pieces.size) is none
}

pub fn State.line(self, lane: LaneKey) -> Merged? {
  claim if result is some(merged) { @stores(lane, merged) } else { @lines.row(lane) is none }

  heading = try @lines.get(lane)
  var pieces = List<Piece>()
  while @pieces.get((lane.0, lane.1, lane.2, pieces.size)) is some(row) { pieces.push(row.piece) }
  Merged { heading, pieces }
}

// Returns the merges that this makes necessary, as do the next two.
pub fn State.put_route(edit self, edit tx: Tx, key: Key, route: Route) -> List<PendingMerge> {
  claim identical(@routes.row(key), some(route))
  claim if (old self).forgets_no_lane() { @forgets_no_lane() }

  @remove_route(key)
  @routes.put(key, route)
  var merges = List<PendingMerge>()
  for done, lane in route.lanes {
    invariant every earlier in route.lanes[..done] {
      @pending.row((key.0, key.1, earlier)) is not none
    }

    invariant every other: LaneKey {
      (other.0, other.1) == key
        or (@pending.row(other) == (old self).pending.row(other)
          and @lines.row(other) == (old self).lines.row(other))
    }

    merges.push(@outdate(edit tx, (key.0, key.1, lane)))
  }

  merges
}

pub fn State.put_run(
  edit self,
  edit tx: Tx,
  key: Key,
  run: Run,
  recordings: [Recording],
) -> List<PendingMerge> {
  // Nothing is left of a run that it replaces.
  claim identical(@runs.row(key), some(run)) and has_recorded(@recordings, key, recordings)

  // Every other run is left as it was.
  claim @runs.differs_only_at(old @runs, key)
  claim every batch: (Text, Text, Int) {
    (batch.0, batch.1) == key or @recordings.row(batch) == (old self).recordings.row(batch)
  }

  var lanes: List<LaneKey> = [lane_of(key, run)]
  if @runs.get(key) is some(earlier) { lanes.push_unique(lane_of(key, earlier)) }
  @runs.put(key, run)
  save_recordings(edit @recordings, key, recordings)
  lanes.map(lane => @outdate(edit tx, lane))
}

pub fn State.remove_run(edit self, edit tx: Tx, key: Key) -> List<PendingMerge> {
  run = @runs.get(key) else return []
  @runs.remove(key)
  _ = @recordings.remove_range(:under(key))
  [@outdate(edit tx, lane_of(key, run))]
}

pub fn State.remove_route(edit self, key: Key) {
  @routes.remove(key)
  _ = @pending.remove_range(:under(key))
  _ = @lines.remove_range(:under(key))
  _ = @pieces.remove_range(:under(key))
}

fn State.outdate(edit self, edit tx: Tx, lane: LaneKey) -> PendingMerge {
  revision = tx.new_id()
  @lines.remove(lane)
  _ = @pieces.remove_range(:under(lane))
  @pending.put(lane, revision)
  PendingMerge { lane, revision }
}

pub fn State.is_waiting_for(self, merge: PendingMerge) -> Bool {
  @pending.get(merge.lane) == merge.revision
}

pub fn State.pending_by_district(self) -> List<List<PendingMerge>> {
  merges = @pending.all().to_list().map(((lane, revision)) => PendingMerge { lane, revision })
  merges.group_by(merge => copy merge.lane.0).values()
}

// Drops the line if the lane changed while it was being merged.
pub fn State.finish_merge(edit self, lane: LaneKey, merged: Merged) {
  claim if (old self).pending.row(lane) == some(merged.heading.revision) {
    @stores(lane, merged) and @pending.row(lane) is none
  } else {
    identical(self, old self)
  }

  if not @is_waiting_for(PendingMerge { lane, revision: merged.heading.revision }) { return }
  @pending.remove(lane)
  _ = @pieces.remove_range(:under(lane))
  @lines.put(lane, merged.heading)
  for number, piece in merged.pieces {
    invariant every other: Int { @piece(lane, other) == merged.pieces[..number].get(other) }

    @pieces.insert((lane.0, lane.1, lane.2, number), SavedPiece { piece })
  }
}

// A lane's rows hold just one line, so the one that's read is the one that was saved.
pub proof fn line_reads_back(state: State, lane: LaneKey, saved: Merged) {
  require state.stores(lane, saved)
  claim state.line(lane) == some(saved)
}
