// The requests that upload, correct, list and withdraw survey runs.
import error
import json { Json }
import multipart
import streams
import time { Date }
import server/attachments
import server/http { Request, Response, SignedIn }
import server/saved_state { Tx }
import server/verbs { Verbs }
import ./access { District }
import ./footprint { Footprint }
import ./marks { MarkView, Marks }
import ./merges
import ./names { Name }
import ./refusals
import ./replies
import ./route { Route }
import ./run { Details, Run }
import ./run_form { Upload }
import ./state { database, Key, PendingMerge, State }
import ./survey { Direction }
import ./survey_file { SurveyFile }

// The longest route's run takes about 7 MB, so this leaves room for columns that aren't read.
const max_upload_bytes = 32 << 20

pub fn add_routes(edit router: http.Router<Text>) {
  router.read("GET /routes/:route/runs", list)
  router.read("GET /runs/:name/marks", list_marks)
  router.stream("GET /runs/:name/file", download)
  router.write("DELETE /runs/:name", withdraw)
  router.with(http.Options { max_body: max_upload_bytes, cpu: 5s, time_limit: 10m }, group => {
    group.write("PUT /runs/:name", upload)
  })
}

data RunView is Json {
  name: Text,
  route: Text,
  lane: Text,
  direction: Direction,
  date: Date,
  start: Text,
  readings: Int,
  marks: Int,
  beyond_cm: Int,
  preferred: Bool,
}

fn RunView.of(name: Str, run: Run, beyond_cm: Int) -> RunView {
  Details { route, lane, direction, date, start, is_preferred } = run.details
  (readings, marks) = (run.footprint.readings, run.marks.all.size)
  RunView {
    name,
    route,
    lane,
    direction,
    date,
    start,
    readings,
    marks,
    beyond_cm,
    preferred: is_preferred,
  }
}

data RunList is Json { runs: List<RunView> }

fn list(caller: SignedIn<Text>, request: Request, route: Name) -> RunList {
  database.read(request, state => {
    runs = replies.runs(state, caller.id, route)
    RunList { runs: runs.map(((name, run, beyond)) => RunView.of(name, run, beyond)) }
  })
}

data MarkList is Json { marks: List<MarkView> }

fn list_marks(caller: SignedIn<Text>, request: Request, name: Name) -> MarkList {
  MarkList { marks: database.read(request, state => replies.marks(state, caller.id, name)) }
}

data Uploaded is Json { run: RunView, replaced: Bool }

// The whole file is checked before anything is saved, so a bad correction can't replace a good run.
fn upload(caller: SignedIn<Text>, request: Request, name: Name, form: multipart.Form) -> Response {
  // The file counts against the uploader's own district.
  claim before attachments.create(_, charged, _, _, _, _, _) {
    any access.district_for(_, member_id) returned district {
      member_id == caller.id and charged == district.name
    }
  }

  // An upload withdraws nothing.
  claim State.remove_run never called

  // The run is saved with the details that were read from the form, and with its own file's trace
  // and marks.
  claim before State.put_run(_, _, key, saved, recordings) {
    key.1 == name
      and (any run_form.read_details returned given { saved.details == given })
      and any survey_file.read_run(_, direction) returned parsed {
        direction == saved.details.direction
          and saved.origin == parsed.trace.origin
          and recordings == parsed.trace.recordings
          and (any Footprint.of(measured) returned made {
            measured == parsed.trace and saved.footprint == made
          })
          and any Marks.of(measured, rows) returned made {
            measured == parsed.trace and rows == parsed.marks and saved.marks == made
          }
      }
  }

  owner = access.district_for(database.state(), caller.id).name
  sent = run_form.read(request, form)
  saved = save_with_file(caller, owner, name, sent)
  status: u16 = if merges.start(saved.pending) is :merged { 200 } else { 202 }
  view = RunView.of(name, saved.run, saved.beyond_cm)
  http.json_of(status, Uploaded { run: view, replaced: saved.replaced })
}

data Saved { run: Run, beyond_cm: Int, replaced: Bool, pending: List<PendingMerge> }

// The file is kept only if the run is, and counts against the district `owner`.
fn save_with_file(caller: SignedIn<Text>, owner: Str, name: Str, sent: Upload) -> Saved {
  var at: Size = 0
  attachments.create(
    caller,
    owner,
    database.upload_folder(),
    max_upload_bytes,
    () => streams.next_from(sent.contents, edit at),
    database,
    (state, tx, file) => save_run(edit state, edit tx, name, sent, file),
  ) catch failure {
    fail refusals.as_district_limit(failure)
  }
}

fn save_run(
  edit state: State,
  edit tx: Tx,
  name: Str,
  sent: Upload,
  file: attachments.File,
) -> Saved {
  district = access.district_for(state, tx.user_id)
  Upload { details, surveyed, footprint, marks, .. } = sent
  (key, trace) = (district.key(name), surveyed.trace)
  run = Run { details, origin: trace.origin, footprint, file, upload_id: tx.new_id(), marks }

  route = fitting_route(state, district, run, surveyed)
  check_name(state, key, details.route)

  replaced = state.runs.has(key)
  pending = state.put_run(edit tx, key, run, trace.recordings)
  Saved { run, beyond_cm: run.beyond(trace.reach(), route), replaced, pending }
}

// Fails with a 400 unless the district has the run's route, and the run fits it.
fn fitting_route(state: State, district: District, run: Run, surveyed: SurveyFile) -> Route {
  found = state.routes.get(district.key(run.details.route))
  route = error.check_field("route", found, "isn't one of your district's routes")
  if run.misfit(surveyed.trace.reach(), route) is some(misfit) {
    fail refusals.misfit(misfit, surveyed.marks)
  }

  route
}

// Fails with a 409 if a run on any other route has this name.
fn check_name(state: State, key: Key, route: Str) {
  if state.runs.get(key)?.details.route is some(other) and other != route {
    fail refusals.name_in_use(other)
  }
}

fn download(caller: SignedIn<Text>, edit out: http.Stream, request: Request, name: Name) {
  run = database.read(request, state => replies.run(state, caller.id, name))
  attachments.send(request, database.upload_folder(), run.file, "text/csv", "{name}.csv", edit out)
}

// A `write` can return only a response, so that carries the merges out of it. It's stored for a
// repeat, which gets the same merges, and finds that they're done or still waiting.
fn withdraw(caller: SignedIn<Text>, request: Request, name: Name) -> Response {
  saved = database.write(request, caller, (state, tx) => {
    district = access.district_for(state, tx.user_id)
    _ = district.run(state, name)
    http.json_of(200, state.remove_run(edit tx, district.key(name)))
  })

  body = saved.bytes() else panic("the response has no secret")
  pending = json.decode<List<PendingMerge>>(body) catch _ { panic("it was written as that type") }
  merges.start(pending).response()
}
