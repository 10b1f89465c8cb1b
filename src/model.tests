// Compares the running server with a plain model of SPEC.md and NOTES.md, which works out each lane
// one centimeter at a time. It shares no code with the server, and has to stay that way.
import server/scenarios { TestClient, move_clock, power_loss, start }
import ./main
import ./scenes { Upload, engineer, file_of, upload }

// There are few of each, and both districts use the same names, so that actions often collide.
type District = north | south
type RouteName = a1 | a2
type LaneName = left | right
type RunName = red | green | blue
type Short = Int where 0 <= it <= 5
type Stray = Int where 5 <= it <= 20
type Day = Int where 1 <= it <= 3

// A route of about 30 cm, with one reference point near its middle.
data Layout { start: Short = 0, past_25: Short = 5, past_12: Short = 3, drops_right: Bool = false }

fn Layout.end(self) -> Int { 25 + @past_25 }

fn Layout.point(self) -> Int { 12 + @past_12 }

fn Layout.lanes(self) -> List<LaneName> {
  if @drops_right { [:left] } else { [:left, :right] }
}

// The van drives `skipped` cm without measuring, and then measures for `extra` + 1 cm.
data Step { skipped: Short, extra: Short }

// The van drives three times `idle` cm before its first step. With `stray`, it takes a last reading
// that ends that many cm more than 500 m from its start, so either just too far out or not quite.
data DrawnRun {
  route: RouteName,
  lane: LaneName,
  is_reverse: Bool,
  day: Day,
  first_chainage: i8,
  first: Step,
  second: Step? = none,
  third: Step? = none,
  idle: Short = 0,
  stray: Stray? = none,
}

type Action =
  | upload(District, RunName, DrawnRun)
  | withdraw(District, RunName)
  | describe(District, RouteName, Layout)
  | restart_an_hour_earlier

type Actions = List<Action> where it.size <= 12

// Each reading as the distances that the van had driven at its two ends. The first begins at the
// reference point, or after a blank row.
fn DrawnRun.intervals(self) -> List<(Int, Int)> {
  var intervals = List<(Int, Int)>(), driven = 3 * @idle
  for step in [some(@first), @second, @third].filter_map(step => step) {
    intervals.push((driven + step.skipped, driven + step.skipped + step.extra + 1))
    driven += step.skipped + step.extra + 1
  }

  if @stray is some(cm) { intervals.push((50_000 + cm - 2, 50_000 + cm)) }
  intervals
}

// The number of the reading that measured the centimeter which begins at `position`.
fn DrawnRun.reading_at(self, layout: Layout, position: Int) -> Int? {
  driven = if @is_reverse { layout.point() - position - 1 } else { position - layout.point() }
  @intervals().find_where(((from, to)) => from <= driven < to)
}

// For each centimeter that it measured, how far that reaches outside the route, or 0.
fn DrawnRun.distances_outside(self, layout: Layout) -> List<Int> {
  var distances = List<Int>()
  for (from, to) in @intervals() {
    for driven in from..to {
      position = if @is_reverse { layout.point() - driven - 1 } else { layout.point() + driven }
      distances.push(max(0, max(layout.start - position, position + 1 - layout.end())))
    }
  }

  distances
}

fn DrawnRun.beyond(self, layout: Layout) -> Int {
  @distances_outside(layout).max() else panic("every run has a reading")
}

fn DrawnRun.fits(self, layout: Layout) -> Bool {
  distances = @distances_outside(layout)
  layout.lanes().has(@lane) and distances.has(0) and distances.all(cm => cm <= 50_000)
}

fn DrawnRun.chainage_m(self, driven: Int) -> Text {
  cm = Int(@first_chainage) + if @is_reverse { -driven } else { driven }
  "{if cm < 0 { "-" } else { "" }}{cm.abs() / 100}.{(cm.abs() % 100).zero_pad(2)}"
}

// A reading's roughness is its number, and its rutting is `serial`, which no other upload has.
fn DrawnRun.as_upload(self, serial: Int) -> Upload {
  var rows = List<Text>()
  unmeasured = @intervals()[0].0
  if unmeasured > 0 { rows.push("{@chainage_m(0)},{@chainage_m(unmeasured)},,") }

  for number, (from, to) in @intervals() {
    rows.push("{@chainage_m(from)},{@chainage_m(to)},{number},{serial}")
  }

  Upload {
    route: @route.name,
    lane: @lane.name,
    direction: if @is_reverse { "reverse" } else { "forward" },
    date: "2026-06-0{@day}",
    start: "middle",
    file: file_of(rows.map(row => row[..])),
  }
}

data KeptRun { name: RunName, drawn: DrawnRun, serial: Int }

// One district's routes in the order of `RouteName.all`, and its runs in the order of their
// uploads.
data Model { layouts: List<Layout> = [Layout {}, Layout {}], runs: List<KeptRun> = [] }

// `values` is the download's last five columns.
data Stretch { start: Int, end: Int, values: Text }

const gap = "gap,,,,"

fn Model.values_at(self, route: RouteName, lane: LaneName, position: Int) -> Text {
  var values: Text = gap, newest_day = 0
  for KeptRun { name, drawn, serial } in @runs {
    if drawn.route != route or drawn.lane != lane or drawn.day < newest_day { continue }
    number = drawn.reading_at(@layouts[Int(route)], position) else continue
    values = "measured,{number}.000,{serial}.000,2026-06-0{drawn.day},{name.name}"
    newest_day = drawn.day
  }

  values
}

fn Model.stretches(self, route: RouteName, lane: LaneName) -> List<Stretch> {
  layout = @layouts[Int(route)]
  var stretches = List<Stretch>()
  for position in layout.start..layout.end() {
    values = @values_at(route, lane, position)
    if stretches.last()?.values == values {
      stretches[stretches.size - 1].end += 1
    } else {
      stretches.push(Stretch { start: position, end: position + 1, values })
    }
  }

  stretches
}

fn describe(client: TestClient, route: RouteName, layout: Layout) -> Int {
  lanes = layout.lanes().map(lane => "\"{lane.name}\"").join(",")
  extent = "\"start_cm\":{layout.start},\"end_cm\":{layout.end()}"
  points = "\"reference_points\":\{\"middle\":{layout.point()}}"
  client.put("/routes/{route.name}", "\{{extent},\"lanes\":[{lanes}],{points}}").status()
}

// Follows `next_cm` from the first page to the last.
fn paged_stretches(client: TestClient, route: RouteName, lane: LaneName) -> List<Stretch> {
  var stretches = List<Stretch>(), from_cm = 0
  loop {
    page = client.get("/routes/{route.name}/lanes/{lane.name}?limit=3&from_cm={from_cm}")
    for at in 0..page.int_at("spans.size") {
      span = "spans.{at}"
      values = if page.text_at("{span}.status") == "gap" {
        gap
      } else {
        numbers = "{page.json_at("{span}.roughness_iri")},{page.json_at("{span}.rutting_mm")}"
        "measured,{numbers},{page.text_at("{span}.survey_date")},{page.text_at("{span}.run")}"
      }

      (start, end) = (page.int_at("{span}.start_cm"), page.int_at("{span}.end_cm"))
      stretches.push(Stretch { start, end, values })
    }

    if not page.contains("next_cm") { return stretches }
    from_cm = page.int_at("next_cm")
  }
}

fn expect_to_show(client: TestClient, model: Model, route: RouteName) {
  layout = model.layouts[Int(route)]
  listed = client.get("/routes/{route.name}/lanes")
  var rows = List<Text>()
  for at, lane in layout.lanes() {
    stretches = model.stretches(route, lane)
    expect paged_stretches(client, route, lane) == stretches

    gap_cm = stretches.sum(each => if each.values == gap { each.end - each.start } else { 0 })
    expect listed.int_at("lanes.{at}.gap_cm") == gap_cm
    expect listed.int_at("lanes.{at}.measured_cm") == layout.end() - layout.start - gap_cm
    rows += stretches.map(each => "{route.name},{lane.name},{each.start},{each.end},{each.values}")
  }

  expect client.get("/routes/{route.name}/condition.csv").body.lines()[1..].join("\n")
    == rows.join("\n")

  runs = client.get("/routes/{route.name}/runs")
  beyond = List.filled_by(
    runs.int_at("runs.size"),
    at => (runs.text_at("runs.{at}.name"), runs.int_at("runs.{at}.beyond_cm")),
  )

  kept = model.runs.filter(run => run.drawn.route == route)
  expect beyond.sorted() == kept.map(run => ("{run.name.name}", run.drawn.beyond(layout))).sorted()
}

fn compare_after_each(actions: [Action]) {
  scenarios.run(main.main, settings: scenes.server_settings, () => {
    clients = [engineer("ann", "north"), engineer("bo", "south")]
    var models = [Model {}, Model {}]
    for client in clients {
      for route in RouteName.all { expect describe(client, route, Layout {}) == 204 }
    }

    for serial, action in actions {
      match action {
        :upload(district, name, drawn) => {
          edit model = models[Int(district)]
          fits = drawn.fits(model.layouts[Int(drawn.route)])
          reply = upload(clients[Int(district)], name.name, drawn.as_upload(serial))
          expect reply.status() == if fits { 200 } else { 400 }
          if fits {
            expect reply.int_at("run.beyond_cm") == drawn.beyond(model.layouts[Int(drawn.route)])
            model.runs.retain(run => run.name != name)
            model.runs.push(KeptRun { name, drawn, serial })
          }
        }
        :withdraw(district, name) => {
          edit model = models[Int(district)]
          exists = model.runs.any(run => run.name == name)
          reply = clients[Int(district)].delete("/runs/{name.name}")
          expect reply.status() == if exists { 204 } else { 404 }
          model.runs.retain(run => run.name != name)
        }
        :describe(district, route, layout) => {
          edit model = models[Int(district)]
          fits = model.runs.all(run => run.drawn.route != route or run.drawn.fits(layout))
          expect describe(clients[Int(district)], route, layout) == if fits { 204 } else { 409 }
          if fits { model.layouts[Int(route)] = layout }
        }
        :restart_an_hour_earlier => {
          power_loss()
          move_clock(-1h)
          start([])
        }
      }

      for at, client in clients {
        for route in RouteName.all { expect_to_show(client, models[at], route) }
      }
    }
  })
}

test "every page, length and download agrees with a model" (actions: Actions) with scenarios {
  set_time_limit(2m)
  compare_after_each(actions)
}

test "they agree when runs overlap, tie and are corrected, and the clock goes back" with scenarios {
  (first, second) = (Step { skipped: 1, extra: 3 }, Step { skipped: 0, extra: 5 })
  run = DrawnRun {
    route: :a1,
    lane: :left,
    is_reverse: false,
    day: 2,
    first_chainage: -3,
    first,
    second,
  }

  shorter = DrawnRun { ..run, first: Step { skipped: 3, extra: 4 }, second: none }
  compare_after_each([
    :upload(:north, :red, run),
    :upload(:south, :red, DrawnRun { ..run, is_reverse: true, day: 3 }),
    :restart_an_hour_earlier,
    :upload(:north, :green, shorter),
    :upload(:north, :blue, DrawnRun { ..run, day: 1, first: second, second: first }),
    :describe(:north, :a1, Layout { past_25: 0, past_12: 5 }),
    :upload(:north, :red, DrawnRun { ..shorter, route: :a2, lane: :right, is_reverse: true }),
    :describe(:north, :a2, Layout { drops_right: true }),
    :withdraw(:north, :green),
  ])
}

test "they agree when vans drive past either end, and the route changes under them" with scenarios {
  step = Step { skipped: 0, extra: 5 }
  late = DrawnRun {
    route: :a1,
    lane: :left,
    is_reverse: each(false, true),
    day: 2,
    first_chainage: 7,
    first: step,
    second: step,
    third: step,
    idle: 4,
    stray: 15,
  }

  compare_after_each([
    :upload(:north, :red, late),
    :upload(:north, :red, DrawnRun { ..late, stray: 16 }),
    :upload(:north, :green, DrawnRun { ..late, idle: 5, stray: none }),
    :describe(:north, :a1, Layout { start: 1, past_25: 4 }),
    :upload(:north, :red, DrawnRun { ..late, stray: none }),
    :describe(:north, :a1, Layout { start: 2, past_25: 3 }),
    :describe(:north, :a1, Layout { start: 3, past_25: 2 }),
    :restart_an_hour_earlier,
    :describe(:north, :a1, Layout { past_12: if late.is_reverse { 5 } else { 0 } }),
  ])
}
