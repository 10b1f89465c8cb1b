// These tests break each rule in `State.rules` on purpose. The routes never do, so nothing else
// would notice if a rule were weakened or removed.
import time
import server/attachments
import ./footprint { Footprint }
import ./legacy_runs
import ./line
import ./recordings { recordings_per_batch }
import ./run { Details }
import ./survey { Reach }
import ./marks

fn example_run(readings: Int = 1) -> Run {
  date = time.date(Moment.epoch())
  Run {
    details: Details { route: "A1", lane: "1", direction: :forward, date, start: "km0" },
    origin: 0,
    footprint: Footprint { readings, reach: Reach { near: 0, far: 1_000 } },
    file: attachments.fake_file(),
    upload_id: "1",
  }
}

fn example_recordings(count: Size = 1, roughness: survey.Roughness = 1) -> List<Recording> {
  condition = survey.Condition { roughness, rutting: 2 }
  List.filled_by(count, at => Recording { from: at, to: at + 1, condition })
}

fn example_route() -> Route { Route(0, 5_000, ["1"], Map.of_pairs([("km0", 0)])) }

const lane: LaneKey = ("north", "A1", "1")

fn empty_line(revision: Str) -> Merged {
  Merged(Heading { revision, sources: [] }, line.merge(example_route().extent, []))
}

// Ann works in the north, and Bo in the south. The north's lane waits for the revision "old".
fn unmerged_state() -> State {
  var state = State {}
  state.engineers.put("ann", Engineer { district: "north" })
  state.engineers.put("bo", Engineer { district: "south" })
  state.routes.put(("north", "A1"), example_route())
  state.runs.put(("north", "first"), example_run())
  state.recordings.put(("north", "first", 0), example_recordings())
  state.pending.put(lane, "old")
  state
}

fn example_state() -> State {
  var state = unmerged_state()
  state.finish_merge(lane, empty_line("old"))
  state
}

// Returns the rule that stops `user_id` from making this edit to the example, if any does.
fn broken_rule(user_id: Str, make_edit: fn(edit State, edit Tx)) -> Text? {
  broken_rule_in(example_state(), user_id, make_edit)
}

fn broken_rule_in(before: State, user_id: Str, make_edit: fn(edit State, edit Tx)) -> Text? {
  var after = copy before, tx = saved_state.fake_tx(user_id, Moment.epoch())
  make_edit(edit after, edit tx)
  saved_state.run_rules(before, after, edit tx)
  tx.broken_rule.map(failure => "{failure.text()}")
}

test "an engineer can't move to another district" {
  expect broken_rule("bo", (state, _) => state.engineers.put("bo", Engineer { district: "north" }))
    == "only an admin changes who is in a district"
}

test "an engineer changes only their own district's routes" {
  expect broken_rule(
    "ann",
    (state, tx) => _ = state.put_route(edit tx, ("north", "A2"), example_route()),
  ) is none
  expect broken_rule(
    each("bo", ""),
    (state, tx) => _ = state.put_route(edit tx, ("north", "A2"), example_route()),
  ) == "an engineer changes only their own district's surveys"
}

test "a district has at most 10,000 routes" {
  added = each(9_999, 10_000)
  broken = broken_rule("ann", (state, tx) => {
    for number in 0..added {
      _ = state.put_route(edit tx, ("north", "{number}"), example_route())
    }
  })

  expect (broken is none) == (added == 9_999)
}

test "an engineer can't withdraw another district's run" {
  expect broken_rule("bo", (state, _) => state.runs.remove(("north", "first")))
    == "an engineer changes only their own district's surveys"
}

test "an engineer can't change another district's recordings" {
  expect broken_rule("bo", (state, _) => state.recordings.remove(("north", "first", 0)))
    == "an engineer changes only their own district's surveys"
}

const own_lines_only = "an engineer changes only their own district's lines"

test "only its district can take a line off show, or put off its merge" {
  before = if each(true, false) { example_state() } else { unmerged_state() }
  user_id = each("ann", "bo", "admin", "")
  broken = broken_rule_in(before, user_id, (state, tx) => _ = state.outdate(edit tx, lane))
  expect broken == if user_id == "ann" { none } else { some(own_lines_only) }
}

test "a worker can give a pending lane its line, and another district's engineer can't" {
  user_id = each("", "bo")
  broken = broken_rule_in(
    unmerged_state(),
    user_id,
    (state, _) => state.finish_merge(lane, empty_line("old")),
  )
  expect broken == if user_id == "" { none } else { some(own_lines_only) }
}

test "a run can be replaced only by one on the same route" {
  var before = example_state(), run = example_run()
  before.routes.put(("north", "A2"), example_route())
  before.pending.put(("north", "A2", "1"), "old")
  run.details.route = each("A1", "A2")
  broken = broken_rule_in(
    before,
    "ann",
    (state, tx) => _ = state.put_run(edit tx, ("north", "first"), run, example_recordings()),
  )

  expect broken == if run.details.route == "A1" { none } else { some("a run stays on its route") }
}

test "every run fits its route" {
  expect broken_rule("bo", (state, _) => state.runs.put(("south", "first"), example_run()))
    == "every run fits its route"
  expect broken_rule("ann", (state, _) => state.routes.remove(("north", "A1")))
    == "every run fits its route"
}

test "a lane has at most 1,000 runs and 2,000,000 readings" {
  (added, readings, is_allowed) =
    each((999, 1, true), (1_000, 1, false), (1, 1_999_999, true), (1, 2_000_000, false))
  broken = broken_rule("ann", (state, tx) => {
    for number in 0..added {
      _ = state.put_run(edit tx, ("north", "{number}"), example_run(readings), [])
    }
  })

  expect (broken is none) == is_allowed
}

test "no line is out of date" {
  broken = [
    broken_rule("ann", (state, _) => state.runs.remove(("north", "first"))),
    broken_rule("ann", (state, _) => state.runs.put(("north", "second"), example_run())),
    broken_rule(
      "ann",
      (state, _) => _ = state.routes.update(("north", "A1"), route => route.extent.end = 6_000),
    ),
    broken_rule("", (state, _) => state.lines.put(lane, empty_line("unasked").heading)),
  ]

  expect broken.all(rule => rule == "no line is out of date")
}

test "a run that moves to another lane has to outdate the one that it left" {
  var before = example_state()
  before.routes.put(("north", "A1"), Route { ..example_route(), lanes: ["1", "2"] })
  before.pending.put(("north", "A1", "2"), "old")
  outdates_both = each(true, false)
  broken = broken_rule_in(before, "ann", (state, tx) => {
    _ = state.runs.update(("north", "first"), run => run.details.lane = "2")
    _ = state.outdate(edit tx, ("north", "A1", "2"))
    if outdates_both { _ = state.outdate(edit tx, lane) }
  })

  expect broken == if outdates_both { none } else { some("no line is out of date") }
}

test "a route can't drop a lane and keep its line, or gain one that nobody will merge" {
  var before = example_state()
  before.runs.remove(("north", "first"))
  keeps_first = each(true, false)
  lanes: route.Lanes = if keeps_first { ["1", "2"] } else { ["2"] }
  outdated = if keeps_first { "1" } else { "2" }
  broken = broken_rule_in(before, "ann", (state, tx) => {
    state.routes.put(("north", "A1"), Route { ..example_route(), lanes })
    _ = state.outdate(edit tx, ("north", "A1", outdated))
  })

  expect broken == "no line is out of date"
}

type RecordingsEdit = replace | append | remove

test "a change to a run's recordings alone has to outdate its lane" {
  // A merge that's under way has read the old recordings, so it's as stale as a line.
  before = if each(true, false) { example_state() } else { unmerged_state() }
  (change, outdates) = (each(RecordingsEdit.all), each(true, false))
  broken = broken_rule_in(before, "ann", (state, tx) => {
    match change {
      :replace => state.recordings.put(("north", "first", 0), example_recordings(roughness: 9))
      :append => state.recordings.put(("north", "first", 1), example_recordings())
      :remove => state.recordings.remove(("north", "first", 0))
    }

    if outdates { _ = state.outdate(edit tx, lane) }
  })

  expect broken == if outdates { none } else { some("no line is out of date") }
}

test "each lane is merged or waiting to be" {
  broken = [
    broken_rule("", (state, _) => state.lines.remove(lane)),
    broken_rule("", (state, _) => state.pending.put(lane, "both")),
    broken_rule("", (state, _) => state.pending.put(("north", "A1", "2"), "no such lane")),
  ]

  expect broken.all(rule => rule == "each lane is merged or waiting to be")
}

test "a line is saved or removed whole" {
  broken = [
    broken_rule("", (state, _) => state.pieces.remove(("north", "A1", "1", 0))),
    broken_rule("", (state, _) => {
      state.lines.remove(lane)
      state.pending.put(lane, "new")
    }),
  ]

  expect broken.all(rule => rule == "a line is saved or removed whole")
  expect not empty_line("short")
    .covers(each(line.Extent { start: 0, end: 5_001 }, line.Extent { start: 1, end: 5_000 }))
}

test "a line with a hole in it isn't saved" {
  resumes_at = each(10, 4_000)
  spans: List<line.Span> = [
    line.Span { start: 0, end: 10, measured: none },
    line.Span { start: resumes_at, end: 5_000, measured: none },
  ]

  merged = Merged { ..empty_line("old"), pieces: [Frozen.of(spans)] }
  broken = broken_rule_in(unmerged_state(), "", (state, _) => state.finish_merge(lane, merged))
  expect broken == if resumes_at == 10 { none } else { some("a line is saved or removed whole") }
}

test "a line isn't saved with a piece that can't be reached" {
  broken = broken_rule_in(unmerged_state(), "", (state, _) => {
    state.finish_merge(lane, empty_line("old"))
    stray = SavedPiece { piece: empty_line("old").pieces[0] }
    state.pieces.put(("north", "A1", "1", each(-1, 2)), stray)
  })

  expect broken == "a line is saved or removed whole"
}

test "a merge that was overtaken by a change isn't saved" {
  var state = example_state(), tx = saved_state.fake_tx("ann", Moment.epoch())
  overtaken = state.put_run(edit tx, ("north", "second"), example_run(), [])[0]
  latest = state.remove_run(edit tx, ("north", "first"))[0]
  state.finish_merge(lane, empty_line(overtaken.revision))
  expect not state.lines.has(lane) and state.is_waiting_for(latest)
}

test "a run's recordings are read back, and go when it's corrected or withdrawn" {
  var state = example_state(), tx = saved_state.fake_tx("ann", Moment.epoch())
  key: Key = ("north", "first")
  for count in [recordings_per_batch + 1, 2] {
    recordings = example_recordings(count)
    _ = state.put_run(edit tx, key, example_run(count), recordings)
    expect state.trace(key).recordings == recordings
  }

  _ = state.remove_run(edit tx, key)
  expect state.recordings.size() == 0
}

// The van starts measuring after 3 m, and takes `count` readings of `length` cm each.
fn example_trace(direction: survey.Direction, count: Size, length: Int = 7) -> Trace {
  sign = if direction is :forward { 1 } else { -1 }
  var trace = Trace(direction, 25)
  for at in 0..count {
    from = 25 + sign * (300 + at * length)
    trace.add(from, from + sign * length, survey.Condition { roughness: 1, rutting: 2 })
  }

  trace
}

// If `is_legacy`, it's as the versions from before `beyond_cm` saved it.
fn State.add_example(edit self, key: Key, trace: Trace, is_legacy: Bool) -> Run {
  var run = example_run(), tx = saved_state.fake_tx("ann", Moment.epoch())
  run.details.direction = trace.direction
  run.origin = trace.origin
  run.footprint = if is_legacy {
    legacy_runs.footprint_as_saved(trace, run.details.date)
  } else {
    Footprint.of(trace)
  }

  _ = @put_run(edit tx, key, run, trace.recordings)
  @pending.put(lane, "old")  // since every fake Tx makes the same ids
  run
}

test "a run's reach is the same whether it was saved, or is read from its recordings" {
  count = each(1, 2, recordings_per_batch, recordings_per_batch + 1, 3 * recordings_per_batch)
  trace = example_trace(each(survey.Direction.all), count)
  var state = example_state()
  run = state.add_example(("north", "first"), trace, is_legacy: true)
  reach = Reach { near: 300, far: 300 + 7 * count }
  expect Footprint.of(trace).reach == reach
  expect legacy_runs.load_reach(state, ("north", "first"), run) == reach
}

// A run from "km0" can drive `room` cm on it.
fn route_with(room: survey.Position, direction: survey.Direction) -> Route {
  Route(0, room, ["1"], Map.of_pairs([("km0", if direction is :forward { 0 } else { room })]))
}

test "a route has to keep a reading of each run, legacy or not, and end within 500 m of the rest" {
  (direction, length) = (each(survey.Direction.all), each(1, 400, 1_000))
  (count, room, fits) = each(
    (1, 301, true),
    (1, 300, false),
    (52_000 / length, 2_300, true),
    (52_000 / length, 2_299, false),
  )

  var before = example_state()
  _ = before.add_example(
    ("north", "first"),
    example_trace(direction, count, length),
    each(true, false),
  )
  broken = broken_rule_in(
    before,
    "ann",
    (state, tx) => _ = state.put_route(edit tx, ("north", "A1"), route_with(room, direction)),
  )

  expect broken == if fits { none } else { some("every run fits its route") }
}

test "how far a run goes past the end is exact, legacy or not" {
  (direction, length) = (each(survey.Direction.all), each(1, 400, 1_000))
  var state = example_state()
  key: Key = ("north", "first")
  run = state.add_example(key, example_trace(direction, 2_000 / length, length), each(true, false))
  for (room, beyond) in [(301, 1_999), (2_299, 1), (2_300, 0), (2_301, 0), (9_000, 0)] {
    expect footprint.beyond(state, key, run, route_with(room, direction)) == beyond
  }
}

test "a route has to keep each point that a run marks, near where it was marked" {
  var before = example_state()
  mark = marks.Mark { point: "bridge", distance: 1_000, next_reading: none }
  _ = before.runs.update(("north", "first"), run => run.marks.all = Frozen.of([mark]))
  (point, position, fits) =
    each(("bridge", 3_030, true), ("bridge", 3_031, false), ("river", 1_000, false))
  var changed = example_route()
  changed.reference_points[point] = position
  broken = broken_rule_in(
    before,
    "ann",
    (state, tx) => _ = state.put_route(edit tx, ("north", "A1"), changed),
  )

  expect broken == if fits { none } else { some("every run fits its route") }
}
