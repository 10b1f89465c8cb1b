// Starts the built server on data that earlier versions wrote.
import exec
import io
import json { Json }
import web
import ./built

// This is from before runs had a `beyond_cm`. Its route A1 is 100 m long, and has one run, which is
// dated 0026-06-01, and goes forward from `bridge` with the rows 0,10,1,2 and 45,55,3,4.
const data_before_beyond_cm = embed "data_before_beyond_cm/"

// This is from before marks were read. Its route A1 is 200 m long, with `west`, `bridge` and `east`
// 100 m apart. Its one run goes forward from `west`, and its file marks the other two at 103 m and
// 206 m.
const data_before_marks = embed "data_before_marks/"

// This is from before runs could be preferred. Its route A1 is 40 m long. The run `out` goes
// forward from `west`, and `back`, which has the same date and was uploaded later, goes in reverse
// from `east`.
const data_before_preferred = embed "data_before_preferred/"

// Returns the server, once it's running on a new folder with these files.
fn start_on(name: Setting, files: [(Str, [u8])]) -> exec.Child {
  folder: Path = "{name}"
  io.make_folders("{folder}/blobs")
  io.make_folders("{folder}/store")
  for (file, bytes) in files {
    io.save(folder.inside(file) else panic("{file} isn't a file's name"), bytes)
  }

  built.start([exec.EnvVar { name: "DATA", value: name }])
}

// A run on lane 1 of A1, as the list of runs gives it.
data Listed is Json {
  name: Text,
  route: Text = "A1",
  lane: Text = "1",
  direction: Text = "forward",
  date: Text = "2026-06-01",
  start: Text = "west",
  readings: Int,
  marks: Int = 0,
  beyond_cm: Int = 0,
  preferred: Bool = false,
}

// Expects A1 to have just these runs, and these rows in its download.
fn expect_to_show(api: web.Client, runs: List<Listed>, rows: Str) {
  built.expect_reply(api, "/routes/A1/runs", json.object().put("runs", runs).finish())
  built.expect_rows(api, rows)
}

// Uploads the run's stored file again, with these details.
fn upload_again(api: web.Client, run: Listed) {
  Listed { name, route, direction, date, start, .. } = run
  preferred: Str? = if run.preferred { "true" } else { none }
  file = built.get(api, "/runs/{name}/file")
  status = built.upload(api, name, built.Upload { route, direction, date, start, preferred, file })
  if status != 200 { panic("{name} got {status}") }
}

fn change_route(api: web.Client, bridge: Int, end_cm: Int, expected_status: Int) {
  points = "\"reference_points\":\{\"west\":0,\"bridge\":{bridge}}"
  route: Text = "\{\"start_cm\":0,\"end_cm\":{end_cm},\"lanes\":[\"1\"],{points}}"
  status = built.put(api, "/routes/A1", :json(route))
  if status != expected_status { panic("{route} got {status}") }
}

fn open_data_before_beyond_cm() {
  server = start_on("before-beyond-cm", data_before_beyond_cm)
  api = built.log_in("ann")
  typo = Listed { name: "typo", date: "0026-06-01", start: "bridge", readings: 2 }
  cut_short = """
    A1,1,0,5000,gap,,,,
    A1,1,5000,6000,measured,1.000,2.000,0026-06-01,typo
    A1,1,6000,9500,gap,,,,
    A1,1,9500,10000,measured,3.000,4.000,0026-06-01,typo
    """
  expect_to_show(api, [Listed { ..typo, beyond_cm: 500 }], cut_short)

  change_route(api, 10_000, 10_000, 409)
  change_route(api, 9_999, 10_000, 204)
  change_route(api, 5_000, 12_000, 204)
  whole = """
    A1,1,0,5000,gap,,,,
    A1,1,5000,6000,measured,1.000,2.000,0026-06-01,typo
    A1,1,6000,9500,gap,,,,
    A1,1,9500,10500,measured,3.000,4.000,0026-06-01,typo
    A1,1,10500,12000,gap,,,,
    """
  expect_to_show(api, [typo], whole)
  built.stop(server)
}

fn expect_june_unmarked(api: web.Client) {
  drifted = """
    A1,1,0,1000,measured,1.000,1.000,2026-06-01,june
    A1,1,1000,9300,gap,,,,
    A1,1,9300,10300,measured,2.000,2.000,2026-06-01,june
    A1,1,10300,11300,measured,3.000,3.000,2026-06-01,june
    A1,1,11300,19600,gap,,,,
    A1,1,19600,20000,measured,4.000,4.000,2026-06-01,june
    """
  expect_to_show(api, [Listed { name: "june", readings: 4, beyond_cm: 600 }], drifted)
  built.expect_reply(api, "/runs/june/marks", `{"marks":[]}`)
}

fn open_data_before_marks() {
  server = start_on("before-marks", data_before_marks)
  api = built.log_in("ann")
  expect_june_unmarked(api)
  built.merge_again(api)
  expect_june_unmarked(api)

  june = Listed { name: "june", readings: 4, marks: 2 }
  upload_again(api, june)
  set_right = """
    A1,1,0,1000,measured,1.000,1.000,2026-06-01,june
    A1,1,1000,9300,gap,,,,
    A1,1,9300,10000,measured,2.000,2.000,2026-06-01,june
    A1,1,10000,11000,measured,3.000,3.000,2026-06-01,june
    A1,1,11000,19300,gap,,,,
    A1,1,19300,20000,measured,4.000,4.000,2026-06-01,june
    """
  expect_to_show(api, [june], set_right)
  marks = `{"marks":[{"point":"bridge","position_cm":10000,"drift_cm":300},{"point":"east","position_cm":20000,"drift_cm":300}]}`
  built.expect_reply(api, "/runs/june/marks", marks)
  built.stop(server)
}

fn open_data_before_preferred() {
  server = start_on("before-preferred", data_before_preferred)
  api = built.log_in("ann")
  out = Listed { name: "out", readings: 2 }
  back = Listed { name: "back", direction: "reverse", start: "east", readings: 4 }
  back_on_top = """
    A1,1,0,500,measured,1.000,1.000,2026-06-01,out
    A1,1,500,1500,measured,8.000,8.000,2026-06-01,back
    A1,1,1500,2500,measured,7.000,7.000,2026-06-01,back
    A1,1,2500,3500,measured,6.000,6.000,2026-06-01,back
    A1,1,3500,4000,measured,5.000,5.000,2026-06-01,back
    """
  expect_to_show(api, [back, out], back_on_top)
  built.merge_again(api)
  expect_to_show(api, [back, out], back_on_top)

  preferred_out = Listed { ..out, preferred: true }
  upload_again(api, preferred_out)
  upload_again(api, back)
  out_on_top = """
    A1,1,0,1000,measured,1.000,1.000,2026-06-01,out
    A1,1,1000,1500,measured,8.000,8.000,2026-06-01,back
    A1,1,1500,2000,measured,7.000,7.000,2026-06-01,back
    A1,1,2000,3000,measured,3.000,3.000,2026-06-01,out
    A1,1,3000,3500,measured,6.000,6.000,2026-06-01,back
    A1,1,3500,4000,measured,5.000,5.000,2026-06-01,back
    """
  expect_to_show(api, [back, preferred_out], out_on_top)
  built.stop(server)
}

fn main() {
  open_data_before_beyond_cm()
  open_data_before_marks()
  open_data_before_preferred()
}
