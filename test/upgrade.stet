// Starts the built server on data from the version before runs had a `beyond_cm`.
//
// That version wrote older_data/. Its route A1 is 100 m long, and has one run, which is dated
// 0026-06-01, and goes forward from `bridge` with the rows 0,10,1,2 and 45,55,3,4.
import exec
import io
import web
import ./built

const older_data = embed "older_data/"

fn expect_to_show(api: web.Client, beyond_cm: Int, last_rows: Str) {
  runs = api.request("/routes/A1/runs", web.Request {}).text()
  listed = `{"runs":[{"name":"typo","route":"A1","lane":"1","direction":"forward","date":"0026-06-01","start":"bridge","readings":2,"marks":0,"beyond_cm":BEYOND}]}`
  if runs != listed.replace("BEYOND", "{beyond_cm}") { panic("the runs are {runs}") }

  sheet = api.request("/routes/A1/condition.csv", web.Request {}).text()
  rows = """
    A1,1,0,5000,gap,,,,
    A1,1,5000,6000,measured,1.000,2.000,0026-06-01,typo
    A1,1,6000,9500,gap,,,,
    {last_rows}
    """
  if sheet.lines()[1..].join("\n") != rows { panic("the download is {sheet}") }
}

fn change_route(api: web.Client, bridge: Int, end_cm: Int, expected_status: Int) {
  points = "\"reference_points\":\{\"west\":0,\"bridge\":{bridge}}"
  route: Text = "\{\"start_cm\":0,\"end_cm\":{end_cm},\"lanes\":[\"1\"],{points}}"
  status = built.put(api, "/routes/A1", :json(route))
  if status != expected_status { panic("{route} got {status}") }
}

fn main() {
  io.make_folders("data/blobs")
  io.make_folders("data/store")
  folder: Path = "data"
  for (name, bytes) in older_data {
    io.save(folder.inside(name) else panic("{name} isn't a file's name"), bytes)
  }

  server = built.start([exec.EnvVar { name: "DATA", value: "data" }])
  api = built.log_in("ann")
  expect_to_show(api, 500, "A1,1,9500,10000,measured,3.000,4.000,0026-06-01,typo")

  change_route(api, 10_000, 10_000, 409)
  change_route(api, 9_999, 10_000, 204)
  change_route(api, 5_000, 12_000, 204)
  expect_to_show(
    api,
    0,
    "A1,1,9500,10500,measured,3.000,4.000,0026-06-01,typo\nA1,1,10500,12000,gap,,,,",
  )

  built.stop(server)
}
