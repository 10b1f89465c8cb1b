// Surveys the longest route in both directions through the built server, kills it, and checks each
// row of the download. slow/limits.py tries the other limits.
import exec
import json { Json }
import multipart
import settings
import tasks
import web

const password = "a long secret"
const route_m = 2_000_000

data Session is Json { token: Text }
data Lane is Json { status: Text }
data Lanes is Json { lanes: List<Lane> }

// Starts the server, and waits until it says that it's ready.
fn start() -> exec.Child {
  program = settings.program("PROGRAM") else panic("PROGRAM isn't set")
  admin_settings: List<exec.EnvVar> = [
    exec.EnvVar { name: "ADMIN_NAME", value: "admin" },
    exec.EnvVar { name: "ADMIN_PASSWORD", value: password },
  ]

  options = exec.Start {
    output: :pipe,
    error: :inherit,
    settings: admin_settings,
    overrides: exec.any_environment(),
  }

  :started(server) = exec.start(program, options) else panic("the server didn't start")
  if Exec.stream(server, :output)?.next() is none { panic("the server didn't start") }
  server
}

fn log_in(url: Url, name: Str) -> web.Client {
  var api = web.Client { site: web.site(url) }
  login = json.object().put("name", name).put("password", password).finish()
  api.auth = web.bearer_from_secret(api.post_json<Session>("/login", login).token, url)
  api
}

// The run that's named after `direction` has a reading for every 10 m of `driven_m`. A column that
// isn't read pads the longest run's file to within 2% of the largest upload, which is 32 MiB.
fn upload(api: web.Client, direction: Str, date: Str, start_point: Str, driven_m: Int) {
  step = if direction == "forward" { 10 } else { -10 }
  var file = "from_m,to_m,roughness_iri,rutting_mm,notes\n"
  notes = "x".repeat(142)
  for row in 0..driven_m / 10 {
    file.add("{row * step},{(row + 1) * step},1.5,{row % 100},{notes}\n")
  }

  form = multipart.encode([
    :field("route", "A1"),
    :field("lane", "1"),
    :field("direction", direction),
    :field("date", date),
    :field("start", start_point),
    :file("file", "run.csv", "text/csv", file),
  ])

  put = web.Request { method: "PUT", body: :bytes(form.content_type, form.body) }
  if api.request("/runs/{direction}", put).status != 202 { panic("the upload waited to be merged") }
}

fn wait_for_merge(api: web.Client) {
  for _ in 0..600 {
    if api.get_json<Lanes>("/routes/A1/lanes").lanes[0].status == "merged" { return }
    _ = tasks.sleep(100ms)
  }

  panic("the lane was never merged")
}

// The forward run is older, and stops 10 m short of the end. The reverse run covers the 1,000 km
// before that.
fn expected_row(number: Int) -> Text {
  values = if number == 199_999 {
    "gap,,,,"
  } else if number >= 99_999 {
    "measured,1.500,{(199_998 - number) % 100}.000,2020-07-01,reverse"
  } else {
    "measured,1.500,{number % 100}.000,2020-06-01,forward"
  }

  "A1,1,{number * 1_000},{(number + 1) * 1_000},{values}"
}

fn main() {
  url = settings.url("URL") else panic("URL isn't set")
  var server = start()
  ann = json.object().put("name", "ann").put("password", password).put("district", "north").finish()
  _ = log_in(url, "admin").request("/engineers", web.Request { method: "POST", body: :json(ann) })

  api = log_in(url, "ann")
  route =
    `{"start_cm":0,"end_cm":200000000,"lanes":["1"],"reference_points":{"west":0,"east":199999000}}`
  _ = api.request("/routes/A1", web.Request { method: "PUT", body: :json(route) })
  upload(api, "reverse", "2020-07-01", "east", route_m / 2)
  upload(api, "forward", "2020-06-01", "west", route_m - 10)

  _ = exec.stop(server, :kill, 0s)
  server = start()
  wait_for_merge(api)

  sheet = api.request("/routes/A1/condition.csv", web.Request { max_body: 64 << 20 })
  rows = sheet.text().lines()
  if rows.size != 1 + route_m / 10 { panic("the download has {rows.size} rows") }
  for number, row in rows[1..] {
    if row != expected_row(number) { panic("row {number} is {row}") }
  }

  if exec.stop(server, :term, 10s) is not :exited(0) { panic("the server didn't stop cleanly") }
}
