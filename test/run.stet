// Surveys the longest route in both directions through the built server, kills it, and checks each
// row of the download. slow/limits.py tries the other limits.
import exec
import web
import ./built

const route_m = 2_000_000

// The run that's named after `direction` has a reading for every 10 m of `driven_m`. A column that
// isn't read pads the longest run's file to within 2% of the largest upload, which is 32 MiB.
fn upload(api: web.Client, direction: Str, date: Str, start_point: Str, driven_m: Int) {
  step = if direction == "forward" { 10 } else { -10 }
  var file = "from_m,to_m,roughness_iri,rutting_mm,notes\n"
  notes = "x".repeat(142)
  for row in 0..driven_m / 10 {
    file.add("{row * step},{(row + 1) * step},1.5,{row % 100},{notes}\n")
  }

  run = built.Upload { route: "A1", direction, date, start: start_point, file }
  if built.upload(api, direction, run) != 202 { panic("the upload didn't get 202") }
}

// The forward run is older, and stops 10 m short of the end. The reverse run covers the 1,000 km
// before that.
fn expected_row(number: Int) -> Text {
  values = if number == 199_999 {
    "gap,,,,"
  } else if number >= 99_999 {
    "measured,1.500,{(199_998 - number) % 100}.000,2020-07-01,reverse"
  } else {
    "measured,1.500,{number % 100}.000,2020-06-01,forward"
  }

  "A1,1,{number * 1_000},{(number + 1) * 1_000},{values}"
}

fn main() {
  var server = built.start()
  api = built.engineer()
  route =
    `{"start_cm":0,"end_cm":200000000,"lanes":["1"],"reference_points":{"west":0,"east":199999000}}`
  _ = api.request("/routes/A1", web.Request { method: "PUT", body: :json(route) })
  upload(api, "reverse", "2020-07-01", "east", route_m / 2)
  upload(api, "forward", "2020-06-01", "west", route_m - 10)

  _ = exec.stop(server, :kill, 0s)
  server = built.start()
  built.wait_for_merge(api, "A1")

  sheet = api.request("/routes/A1/condition.csv", web.Request { max_body: 64 << 20 })
  rows = sheet.text().lines()
  if rows.size != 1 + route_m / 10 { panic("the download has {rows.size} rows") }
  for number, row in rows[1..] {
    if row != expected_row(number) { panic("row {number} is {row}") }
  }

  built.stop(server)
}
