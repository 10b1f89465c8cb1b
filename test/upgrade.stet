// Starts the built server on data that earlier versions wrote.
import exec
import io
import web
import ./built

// This is from before runs had a `beyond_cm`. Its route A1 is 100 m long, and has one run, which is
// dated 0026-06-01, and goes forward from `bridge` with the rows 0,10,1,2 and 45,55,3,4.
const older_data = embed "older_data/"

// This is from before marks were read. Its route A1 is 200 m long, with `west`, `bridge` and `east`
// 100 m apart. Its one run goes forward from `west`, and its file marks the other two at 103 m and
// 206 m.
const data_before_marks = embed "data_before_marks/"

// This is from before runs could be preferred. Its route A1 is 40 m long. The run `out` goes
// forward from `west`, and `back`, which has the same date and was uploaded later, goes in reverse
// from `east`.
const data_before_preferred = embed "data_before_preferred/"

// Returns the server, once it's running on a new folder with these files.
fn start_on(name: Setting, files: [(Str, [u8])]) -> exec.Child {
  folder: Path = "{name}"
  io.make_folders("{folder}/blobs")
  io.make_folders("{folder}/store")
  for (file, bytes) in files {
    io.save(folder.inside(file) else panic("{file} isn't a file's name"), bytes)
  }

  built.start([exec.EnvVar { name: "DATA", value: name }])
}

fn expect_to_show(api: web.Client, beyond_cm: Int, last_rows: Str) {
  runs = api.request("/routes/A1/runs", web.Request {}).text()
  listed = `{"runs":[{"name":"typo","route":"A1","lane":"1","direction":"forward","date":"0026-06-01","start":"bridge","readings":2,"marks":0,"beyond_cm":BEYOND,"preferred":false}]}`
  if runs != listed.replace("BEYOND", "{beyond_cm}") { panic("the runs are {runs}") }

  sheet = api.request("/routes/A1/condition.csv", web.Request {}).text()
  rows = """
    A1,1,0,5000,gap,,,,
    A1,1,5000,6000,measured,1.000,2.000,0026-06-01,typo
    A1,1,6000,9500,gap,,,,
    {last_rows}
    """
  if sheet.lines()[1..].join("\n") != rows { panic("the download is {sheet}") }
}

fn change_route(api: web.Client, bridge: Int, end_cm: Int, expected_status: Int) {
  points = "\"reference_points\":\{\"west\":0,\"bridge\":{bridge}}"
  route: Text = "\{\"start_cm\":0,\"end_cm\":{end_cm},\"lanes\":[\"1\"],{points}}"
  status = built.put(api, "/routes/A1", :json(route))
  if status != expected_status { panic("{route} got {status}") }
}

fn open_older_data() {
  server = start_on("older", older_data)
  api = built.log_in("ann")
  expect_to_show(api, 500, "A1,1,9500,10000,measured,3.000,4.000,0026-06-01,typo")

  change_route(api, 10_000, 10_000, 409)
  change_route(api, 9_999, 10_000, 204)
  change_route(api, 5_000, 12_000, 204)
  expect_to_show(
    api,
    0,
    "A1,1,9500,10500,measured,3.000,4.000,0026-06-01,typo\nA1,1,10500,12000,gap,,,,",
  )

  built.stop(server)
}

// `sections` has each one's start and end.
fn expect_june(api: web.Client, counts: Str, marks: Str, sections: Str) {
  runs = api.request("/routes/A1/runs", web.Request {}).text()
  if not runs.contains(counts) { panic("the runs are {runs}") }

  listed = api.request("/runs/june/marks", web.Request {}).text()
  if listed != "\{\"marks\":[{marks}]}" { panic("the marks are {listed}") }

  sheet = api.request("/routes/A1/condition.csv?status=measured", web.Request {}).text()
  var rows = List<Text>()
  for extent in sections.words() {
    value = rows.size + 1
    rows.push("A1,1,{extent},measured,{value}.000,{value}.000,2026-06-01,june")
  }

  if sheet.lines()[1..].join("\n") != rows.join("\n") { panic("the download is {sheet}") }
}

fn open_data_before_marks() {
  server = start_on("before-marks", data_before_marks)
  api = built.log_in("ann")
  unmarked = `"readings":4,"marks":0,"beyond_cm":600,"preferred":false}`
  drifted = "0,1000 9300,10300 10300,11300 19600,20000"
  expect_june(api, unmarked, "", drifted)
  _ = api.request("/routes/A1/merge", web.Request { method: "POST" })
  expect_june(api, unmarked, "", drifted)

  file = api.request("/runs/june/file", web.Request {}).text()
  status = built.upload(api, "june", built.Upload { route: "A1", date: "2026-06-01", file })
  if status != 200 { panic("the same file got {status}") }

  expect_june(
    api,
    `"readings":4,"marks":2,"beyond_cm":0,"preferred":false}`,
    `{"point":"bridge","position_cm":10000,"drift_cm":300},{"point":"east","position_cm":20000,"drift_cm":300}`,
    "0,1000 9300,10000 10000,11000 19300,20000",
  )

  built.stop(server)
}

// Each of `sections` is a start, an end and the section's value.
fn expect_out_and_back(api: web.Client, is_out_preferred: Bool, sections: Str) {
  runs = api.request("/routes/A1/runs", web.Request {}).text()
  listed = `{"runs":[{"name":"back","route":"A1","lane":"1","direction":"reverse","date":"2026-06-01","start":"east","readings":4,"marks":0,"beyond_cm":0,"preferred":false},{"name":"out","route":"A1","lane":"1","direction":"forward","date":"2026-06-01","start":"west","readings":2,"marks":0,"beyond_cm":0,"preferred":PREFERRED}]}`
  if runs != listed.replace("PREFERRED", "{is_out_preferred}") { panic("the runs are {runs}") }

  sheet = api.request("/routes/A1/condition.csv", web.Request {}).text()
  rows = sheet.lines()[1..].map(row => row.split(',').list())
  shown = rows.map(cells => "{cells[2]},{cells[3]},{cells[5].trim_suffix(".000")}")
  if shown.join(" ") != sections { panic("the download is {sheet}") }
}

fn upload_again(api: web.Client, name: Str, direction: Str, start: Str, preferred: Str?) {
  file = api.request("/runs/{name}/file", web.Request {}).text()
  run = built.Upload { route: "A1", direction, date: "2026-06-01", start, preferred, file }
  status = built.upload(api, name, run)
  if status != 200 { panic("{name} got {status}") }
}

fn open_data_before_preferred() {
  server = start_on("before-preferred", data_before_preferred)
  api = built.log_in("ann")
  back_on_top = "0,500,1 500,1500,8 1500,2500,7 2500,3500,6 3500,4000,5"
  expect_out_and_back(api, false, back_on_top)
  _ = api.request("/routes/A1/merge", web.Request { method: "POST" })
  expect_out_and_back(api, false, back_on_top)

  upload_again(api, "out", "forward", "west", "true")
  upload_again(api, "back", "reverse", "east", none)
  expect_out_and_back(
    api,
    true,
    "0,1000,1 1000,1500,8 1500,2000,7 2000,3000,3 3000,3500,6 3500,4000,5",
  )
  built.stop(server)
}

fn main() {
  open_older_data()
  open_data_before_marks()
  open_data_before_preferred()
}
