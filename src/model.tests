// Compares the running server with a plain model of SPEC.md and NOTES.md, which works out each lane
// one centimeter at a time. It shares no code with the server, and has to stay that way.
import server/scenarios { TestClient, move_clock, power_loss, start }
import ./scenes { Upload, engineer, file_of, marked_file, upload, with_server }

// There are few of each, and both districts use the same names, so that actions often collide.
type District = north | south
type RouteName = a1 | a2
type LaneName = left | right
type RunName = red | green | blue
type Key = k1 | k2
type Point = low | middle | high
type Short = Int where 0 <= it <= 5
type Stray = Int where 5 <= it <= 20
type Day = Int where 1 <= it <= 3

// A route of about 30 cm. Runs start at `middle`, which the other two points may reach or pass.
data Layout {
  start: Short = 0,
  past_25: Short = 5,
  past_12: Short = 3,
  drops_right: Bool = false,
  past_8: Short? = 1,
  past_16: Short? = 5,
}

fn Layout.end(self) -> Int { 25 + @past_25 }

fn Layout.position(self, point: Point) -> Int? {
  match point {
    :low => 8 + try @past_8
    :middle => 12 + @past_12
    :high => 16 + try @past_16
  }
}

fn Layout.lanes(self) -> List<LaneName> {
  if @drops_right { [:left] } else { [:left, :right] }
}

// `ahead` is the point that the van drives toward, and `behind` is the other one.
type Marked = start | ahead | behind

// The van drives `skipped` cm without measuring, and then measures for `extra` + 1 cm.
data Step { skipped: Short, extra: Short, mark: Marked? = none }

// The van drives three times `idle` cm before its first step. With `late_mark`, it then marks the
// point ahead on a blank row, 20 m and twice that many cm after its last mark. With `stray`, it
// takes a last reading that ends that many cm more than 500 m after its last mark. So each of those
// is either just too far out or not quite. With no mark before them, they count from the first row.
data DrawnRun {
  route: RouteName,
  lane: LaneName,
  is_reverse: Bool,
  day: Day,
  first_chainage: i8,
  first: Step,
  second: Step? = none,
  third: Step? = none,
  idle: Short = 0,
  late_mark: Short? = none,
  stray: Stray? = none,
  preferred: Bool? = none,
}

type Action =
  | upload(District, RunName, DrawnRun)
  | withdraw(District, RunName, Key?)
  | describe(District, RouteName, Layout)
  | restart_an_hour_earlier
  | let_two_days_pass

type Actions = List<Action> where it.size <= 12

// `from` and `to` are the distances that the van had driven.
data Row { from: Int, to: Int, is_measured: Bool, mark: Point? = none }

fn DrawnRun.point(self, marked: Marked) -> Point {
  if marked is :start { :middle } else if (marked is :ahead) == @is_reverse { :low } else { :high }
}

fn DrawnRun.is_preferred(self) -> Bool { @preferred else false }

fn last_marked_at(rows: [Row]) -> Int { rows.last_where(row => row.mark is not none)?.from else 0 }

fn DrawnRun.rows(self) -> List<Row> {
  var rows = List<Row>(), driven = 3 * @idle
  for step in [some(@first), @second, @third].filter_map(step => step) {
    from = driven + step.skipped
    driven = from + step.extra + 1
    rows.push(Row {
      from,
      to: driven,
      is_measured: true,
      mark: step.mark.map(each => @point(each)),
    })
  }

  if rows[0].from > 0 {
    rows.insert(0, Row { from: 0, to: rows[0].from, is_measured: false })
  }

  if @late_mark is some(cm) {
    from = last_marked_at(rows) + 2_000 + 2 * cm
    rows.push(Row { from, to: from + 1, is_measured: false, mark: @point(:ahead) })
  }

  if @stray is some(cm) {
    to = last_marked_at(rows) + 50_000 + cm
    rows.push(Row { from: to - 2, to, is_measured: true })
  }

  rows
}

// A centimeter that begins at `position`, and the number of the row that measured it.
data Spot { position: Int, row: Int }

// What a run comes to on a route. Each mark is its point, its position and its drift.
data Replay { spots: List<Spot> = [], marks: List<(Point, Int, Int)> = [], bad_row: Int? = none }

// Follows the van row by row. At each mark it takes back whatever had gone past the point.
fn DrawnRun.replay(self, layout: Layout) -> Replay {
  sign = if @is_reverse { -1 } else { 1 }
  var replay = Replay {}, leg_point = 12 + layout.past_12, leg_from = 0
  for number, row in @rows() {
    if row.mark is some(point) {
      position = layout.position(point) else return Replay { bad_row: number }
      if point is :middle and replay.marks.is_empty() {
        replay = Replay { marks: [(point, position, 0)] }
      } else {
        between = sign * (position - leg_point)
        drift = row.from - leg_from - between
        if between <= 0 or 100 * drift.abs() > 200_000 + between {
          return Replay { bad_row: number }
        }

        replay.spots.retain(spot => (spot.position < position) != @is_reverse)
        replay.marks.push((point, position, drift))
      }

      (leg_point, leg_from) = (position, row.from)
    }

    if not row.is_measured { continue }
    for since in row.from - leg_from..row.to - leg_from {
      position = if @is_reverse { leg_point - since - 1 } else { leg_point + since }
      replay.spots.push(Spot { position, row: number })
    }
  }

  replay
}

// For each centimeter that isn't left out, how far that reaches outside the route, or 0.
fn DrawnRun.distances_outside(self, layout: Layout) -> List<Int> {
  @replay(layout).spots
    .map(spot => max(0, max(layout.start - spot.position, spot.position + 1 - layout.end())))
}

fn DrawnRun.beyond(self, layout: Layout) -> Int {
  @distances_outside(layout).max() else panic("every run has a reading")
}

// A run with a bad mark has no spots.
fn DrawnRun.fits(self, layout: Layout) -> Bool {
  distances = @distances_outside(layout)
  layout.lanes().has(@lane) and distances.has(0) and distances.all(cm => cm <= 50_000)
}

fn DrawnRun.chainage_m(self, driven: Int) -> Text {
  cm = Int(@first_chainage) + if @is_reverse { -driven } else { driven }
  "{if cm < 0 { "-" } else { "" }}{cm.abs() / 100}.{(cm.abs() % 100).zero_pad(2)}"
}

// A reading's roughness is its row's number, and its rutting is `serial`, which no other upload
// has.
fn DrawnRun.as_upload(self, serial: Int) -> Upload {
  has_marks = @rows().any(row => row.mark is not none)
  var rows = List<Text>()
  for number, row in @rows() {
    values = if row.is_measured { "{number},{serial}" } else { "," }
    mark = if has_marks { ",{row.mark?.name else ""}" } else { "" }
    rows.push("{@chainage_m(row.from)},{@chainage_m(row.to)},{values}{mark}")
  }

  cells = rows.map(row => row[..])
  Upload {
    route: @route.name,
    lane: @lane.name,
    direction: if @is_reverse { "reverse" } else { "forward" },
    date: "2026-06-0{@day}",
    start: "middle",
    preferred: @preferred.map(value => "{value}"),
    file: if has_marks { marked_file(cells) } else { file_of(cells) },
  }
}

data KeptRun { name: RunName, drawn: DrawnRun, serial: Int }

// One district's routes in the order of `RouteName.all`, and its runs in the order of their
// uploads. `withdrawn` has the name that each key has withdrawn.
data Model {
  layouts: List<Layout> = [Layout {}, Layout {}],
  runs: List<KeptRun> = [],
  withdrawn: Map<Key, RunName> = Map(),
}

// Returns the reply's status. A key withdraws one run at most.
fn Model.withdraw(edit self, name: RunName, key: Key?) -> Int {
  if key is some(sent) and @withdrawn.get(sent) is some(earlier) {
    return if earlier == name { 204 } else { 409 }
  }

  if not @runs.any(run => run.name == name) { return 404 }
  @runs.retain(run => run.name != name)
  if key is some(sent) { @withdrawn[sent] = name }
  204
}

// `values` is the download's last five columns.
data Stretch { start: Int, end: Int, values: Text }

const gap = "gap,,,,"

fn Model.values_at(self, route: RouteName, lane: LaneName, position: Int) -> Text {
  var values: Text = gap, newest_day = 0, shows_preferred = false
  for KeptRun { name, drawn, serial } in @runs {
    if drawn.route != route or drawn.lane != lane or drawn.day < newest_day { continue }
    if drawn.day == newest_day and shows_preferred and not drawn.is_preferred() { continue }

    spots = drawn.replay(@layouts[Int(route)]).spots
    number = spots.first_where(spot => spot.position == position)?.row else continue
    values = "measured,{number}.000,{serial}.000,2026-06-0{drawn.day},{name.name}"
    newest_day = drawn.day
    shows_preferred = drawn.is_preferred()
  }

  values
}

fn Model.stretches(self, route: RouteName, lane: LaneName) -> List<Stretch> {
  layout = @layouts[Int(route)]
  var stretches = List<Stretch>()
  for position in layout.start..layout.end() {
    values = @values_at(route, lane, position)
    if stretches.last()?.values == values {
      stretches[stretches.size - 1].end += 1
    } else {
      stretches.push(Stretch { start: position, end: position + 1, values })
    }
  }

  stretches
}

fn describe(client: TestClient, route: RouteName, layout: Layout) -> Int {
  lanes = layout.lanes().map(lane => "\"{lane.name}\"").join(",")
  extent = "\"start_cm\":{layout.start},\"end_cm\":{layout.end()}"
  named = Point.all.filter_map(point => layout.position(point).map(at => "\"{point.name}\":{at}"))
  points = "\"reference_points\":\{{named.join(",")}}"
  client.put("/routes/{route.name}", "\{{extent},\"lanes\":[{lanes}],{points}}").status()
}

// Follows `next_cm` from the first page to the last.
fn paged_stretches(client: TestClient, route: RouteName, lane: LaneName) -> List<Stretch> {
  var stretches = List<Stretch>(), from_cm = 0
  loop {
    page = client.get("/routes/{route.name}/lanes/{lane.name}?limit=3&from_cm={from_cm}")
    for at in 0..page.int_at("spans.size") {
      span = "spans.{at}"
      values = if page.text_at("{span}.status") == "gap" {
        gap
      } else {
        numbers = "{page.json_at("{span}.roughness_iri")},{page.json_at("{span}.rutting_mm")}"
        "measured,{numbers},{page.text_at("{span}.survey_date")},{page.text_at("{span}.run")}"
      }

      (start, end) = (page.int_at("{span}.start_cm"), page.int_at("{span}.end_cm"))
      stretches.push(Stretch { start, end, values })
    }

    if not page.contains("next_cm") { return stretches }
    from_cm = page.int_at("next_cm")
  }
}

fn expect_to_show(client: TestClient, model: Model, route: RouteName) {
  layout = model.layouts[Int(route)]
  listed = client.get("/routes/{route.name}/lanes")
  var rows = List<Text>()
  for at, lane in layout.lanes() {
    stretches = model.stretches(route, lane)
    expect paged_stretches(client, route, lane) == stretches

    gap_cm = stretches.sum(each => if each.values == gap { each.end - each.start } else { 0 })
    expect listed.int_at("lanes.{at}.gap_cm") == gap_cm
    expect listed.int_at("lanes.{at}.measured_cm") == layout.end() - layout.start - gap_cm
    rows += stretches.map(each => "{route.name},{lane.name},{each.start},{each.end},{each.values}")
  }

  expect client.get("/routes/{route.name}/condition.csv").body.lines()[1..].join("\n")
    == rows.join("\n")

  runs = client.get("/routes/{route.name}/runs")
  counts = List.filled_by(
    runs.int_at("runs.size"),
    at => (
      runs.text_at("runs.{at}.name"),
      runs.int_at("runs.{at}.marks"),
      runs.int_at("runs.{at}.beyond_cm"),
      runs.json_at("runs.{at}.preferred") == "true",
    ),
  )

  kept = model.runs.filter(run => run.drawn.route == route)
  expected = kept.map(
    run => (
      "{run.name.name}",
      run.drawn.replay(layout).marks.size,
      run.drawn.beyond(layout),
      run.drawn.is_preferred(),
    )
  )

  expect counts.sorted() == expected.sorted()

  for run in kept {
    marks = run.drawn.replay(layout).marks.map(((point, position, drift)) => {
      "\{\"point\":\"{point.name}\",\"position_cm\":{position},\"drift_cm\":{drift}}"
    })

    expect client.get("/runs/{run.name.name}/marks").json_at("marks") == "[{marks.join(",")}]"
  }
}

fn compare_after_each(actions: [Action]) {
  with_server(() => {
    clients = [engineer("ann", "north"), engineer("bo", "south")]
    var models = [Model {}, Model {}]
    for client in clients {
      for route in RouteName.all { expect describe(client, route, Layout {}) == 204 }
    }

    for serial, action in actions {
      match action {
        :upload(district, name, drawn) => {
          edit model = models[Int(district)]
          layout = model.layouts[Int(drawn.route)]
          fits = drawn.fits(layout)
          elsewhere = model.runs.first_where(
            run => run.name == name and run.drawn.route != drawn.route
          )?.drawn.route
          reply = upload(clients[Int(district)], name.name, drawn.as_upload(serial))
          expect reply.status()
            == if not fits { 400 } else if elsewhere is none { 200 } else { 409 }
          if layout.lanes().has(drawn.lane) and drawn.replay(layout).bad_row is some(row) {
            expect reply.text_at("message").ends_with("on line {row + 2}")
          }

          if fits and elsewhere is some(route) {
            expect reply.text_at("error") == "name_in_use"
            expect reply.text_at("message").contains(route.name)
          } else if fits {
            expect reply.int_at("run.beyond_cm") == drawn.beyond(layout)
            expect reply.json_at("run.preferred") == "{drawn.is_preferred()}"
            model.runs.retain(run => run.name != name)
            model.runs.push(KeptRun { name, drawn, serial })
          }
        }
        :withdraw(district, name, key) => {
          var client = clients[Int(district)]
          if key is some(sent) { client = client.with_header("Idempotency-Key", sent.name) }
          expect client.delete("/runs/{name.name}").status()
            == models[Int(district)].withdraw(name, key)
        }
        :describe(district, route, layout) => {
          edit model = models[Int(district)]
          fits = model.runs.all(run => run.drawn.route != route or run.drawn.fits(layout))
          expect describe(clients[Int(district)], route, layout) == if fits { 204 } else { 409 }
          if fits { model.layouts[Int(route)] = layout }
        }
        :restart_an_hour_earlier => {
          power_loss()
          move_clock(-1h)
          start([])
        }
        :let_two_days_pass => move_clock(48h)
      }

      for at, client in clients {
        for route in RouteName.all { expect_to_show(client, models[at], route) }
      }
    }
  })
}

test "every page, length and download agrees with a model" (actions: Actions) with scenarios {
  set_time_limit(2m)
  compare_after_each(actions)
}

test "they agree when runs overlap, tie and are corrected, and the clock goes back" with scenarios {
  (first, second) = (Step { skipped: 1, extra: 3 }, Step { skipped: 0, extra: 5 })
  run = DrawnRun {
    route: :a1,
    lane: :left,
    is_reverse: false,
    day: 2,
    first_chainage: -3,
    first,
    second,
  }

  shorter = DrawnRun { ..run, first: Step { skipped: 3, extra: 4 }, second: none }
  moved = DrawnRun { ..shorter, route: :a2, lane: :right, is_reverse: true }
  compare_after_each([
    :upload(:north, :red, run),
    :upload(:south, :red, DrawnRun { ..run, is_reverse: true, day: 3 }),
    :restart_an_hour_earlier,
    :upload(:north, :green, shorter),
    :upload(:north, :blue, DrawnRun { ..run, day: 1, first: second, second: first }),
    :describe(:north, :a1, Layout { past_25: 0, past_12: 5 }),
    :upload(:north, :red, moved),
    :upload(:north, :red, DrawnRun { ..moved, route: :a1 }),
    :withdraw(:north, :red, none),
    :upload(:north, :red, moved),
    :describe(:north, :a2, Layout { drops_right: true }),
    :withdraw(:north, :green, none),
  ])
}

test "they agree when vans drive past either end, and the route changes under them" with scenarios {
  step = Step { skipped: 0, extra: 5 }
  late = DrawnRun {
    route: :a1,
    lane: :left,
    is_reverse: each(false, true),
    day: 2,
    first_chainage: 7,
    first: step,
    second: step,
    third: step,
    idle: 4,
    stray: 15,
  }

  compare_after_each([
    :upload(:north, :red, late),
    :upload(:north, :red, DrawnRun { ..late, stray: 16 }),
    :upload(:north, :green, DrawnRun { ..late, idle: 5, stray: none }),
    :describe(:north, :a1, Layout { start: 1, past_25: 4 }),
    :upload(:north, :red, DrawnRun { ..late, stray: none }),
    :describe(:north, :a1, Layout { start: 2, past_25: 3 }),
    :describe(:north, :a1, Layout { start: 3, past_25: 2 }),
    :restart_an_hour_earlier,
    :describe(:north, :a1, Layout { past_12: if late.is_reverse { 5 } else { 0 } }),
  ])
}

// Most runs that are drawn freely have a bad mark, so this one's marks are in a good order.
test "they agree on a marked run over an older one, as its points move" (
  drawn: DrawnRun,
  has_run_up: Bool,
  later: Step,
  moved: Layout,
  moved_again: Layout,
) with scenarios {
  set_time_limit(2m)
  var marked = DrawnRun { ..drawn, route: :a1, lane: :left, day: 2, late_mark: none }
  marked.first.mark = none
  marked.second = Step { ..(drawn.second else later), mark: if has_run_up { :start } else { none } }
  marked.third = Step { ..later, mark: :ahead }
  step = Step { skipped: 0, extra: 5 }
  older = DrawnRun {
    ..marked,
    day: 1,
    first: step,
    second: step,
    third: step,
    idle: 0,
    stray: none,
  }

  compare_after_each([
    :upload(:north, :green, older),
    :upload(:north, :red, marked),
    :describe(:north, :a1, moved),
    :restart_an_hour_earlier,
    :describe(:north, :a1, moved_again),
  ])
}

test "they agree when a mark drifts as far as it may, and its points move" with scenarios {
  late = DrawnRun {
    route: :a1,
    lane: :left,
    is_reverse: each(false, true),
    day: 2,
    first_chainage: 7,
    first: Step { skipped: 2, extra: 5, mark: each(none, some(Marked.start)) },
    late_mark: 3,
    stray: 9,
  }

  compare_after_each([
    :upload(:north, :red, late),
    :upload(:north, :red, DrawnRun { ..late, late_mark: 4 }),
    :upload(:north, :red, DrawnRun { ..late, stray: 10 }),
    :describe(:north, :a1, Layout { past_8: 2, past_16: 4 }),
    :describe(:north, :a1, Layout { past_8: none, past_16: none }),
    :describe(:north, :a1, Layout { past_12: if late.is_reverse { 4 } else { 2 } }),
  ])
}

// Runs that are drawn freely seldom share a lane and a date, and only then does preference count.
// So these three overlap, and are tried with each choice of which are preferred.
test "they agree on overlapping passes, whichever are preferred" with scenarios {
  set_time_limit(2m)
  first = DrawnRun {
    route: :a1,
    lane: :left,
    is_reverse: false,
    day: 2,
    first_chainage: 0,
    first: Step { skipped: 0, extra: 3 },
    second: Step { skipped: 3, extra: 3 },
    preferred: each(none, some(true)),
  }

  second = DrawnRun { ..first, first: Step { skipped: 2, extra: 3 }, preferred: each(false, true) }
  third = DrawnRun { ..first, idle: 1, day: each(1, 2, 3), preferred: each(false, true) }
  compare_after_each([
    :upload(:north, :red, first),
    :upload(:north, :green, second),
    :upload(:north, :blue, third),
    :upload(:north, :red, DrawnRun { ..first, preferred: none }),
    :describe(:north, :a1, Layout { past_12: 0 }),
    :withdraw(:north, :green, none),
  ])
}

type Between = upload(RouteName) | withdraw(District, RunName, Key?) | restart | two_days
type Betweens = List<Between> where it.size <= 5

// Actions that are drawn freely seldom repeat a withdrawal once its name is in use again.
test "they agree on a repeated withdrawal, whatever came between" (
  between: Betweens,
  route: RouteName,
) with scenarios {
  set_time_limit(2m)
  run = DrawnRun {
    route: :a1,
    lane: :left,
    is_reverse: false,
    day: 2,
    first_chainage: 0,
    first: Step { skipped: 0, extra: 3 },
  }

  withdrawal = Action.withdraw(:north, :red, :k1)
  var actions: List<Action> = [:upload(:north, :red, run), :upload(:south, :red, run), withdrawal]
  for step in between {
    actions.push(match step {
      :upload(onto) => :upload(:north, :red, DrawnRun { ..run, route: onto })
      :withdraw(district, name, key) => :withdraw(district, name, key)
      :restart => :restart_an_hour_earlier
      :two_days => :let_two_days_pass
    })
  }

  actions.push(:upload(:north, :red, DrawnRun { ..run, route }))
  actions.push(withdrawal)
  compare_after_each(actions)
}
