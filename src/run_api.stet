// The requests that upload, correct, list and withdraw survey runs.
import error
import json { Json }
import multipart
import streams
import time { Date }
import server/attachments
import server/http { Request, Response, SignedIn }
import server/verbs { Verbs }
import ./access
import ./footprint { Footprint }
import ./marks { MarkView, Marks }
import ./merges
import ./names { Name }
import ./refusals
import ./replies
import ./route { PointName }
import ./run { Details, Run }
import ./state { database, PendingMerge, State }
import ./survey { Direction }
import ./survey_date
import ./survey_file

// The longest route's run takes about 7 MB, so this leaves room for columns that aren't read.
const max_upload_bytes = 32 << 20

pub fn add_routes(edit router: http.Router<Text>) {
  router.read("GET /routes/:route/runs", list)
  router.read("GET /runs/:name/marks", list_marks)
  router.stream("GET /runs/:name/file", download)
  router.write("DELETE /runs/:name", withdraw)
  router.with(http.Options { max_body: max_upload_bytes, cpu: 5s, time_limit: 10m }, group => {
    group.write("PUT /runs/:name", upload)
  })
}

data RunView is Json {
  name: Text,
  route: Text,
  lane: Text,
  direction: Direction,
  date: Date,
  start: Text,
  readings: Int,
  marks: Int,
  beyond_cm: Int,
  preferred: Bool,
}

fn RunView.of(name: Str, run: Run, beyond_cm: Int) -> RunView {
  Details { route, lane, direction, date, start, is_preferred } = run.details
  (readings, marks) = (run.footprint.readings, run.marks.all.size)
  RunView {
    name,
    route,
    lane,
    direction,
    date,
    start,
    readings,
    marks,
    beyond_cm,
    preferred: is_preferred,
  }
}

data RunList is Json { runs: List<RunView> }

fn list(caller: SignedIn<Text>, request: Request, route: Name) -> RunList {
  database.read(request, state => {
    runs = replies.runs(state, caller.id, route)
    RunList { runs: runs.map(((name, run, beyond)) => RunView.of(name, run, beyond)) }
  })
}

data MarkList is Json { marks: List<MarkView> }

fn list_marks(caller: SignedIn<Text>, request: Request, name: Name) -> MarkList {
  MarkList { marks: database.read(request, state => replies.marks(state, caller.id, name)) }
}

data Uploaded is Json { run: RunView, replaced: Bool }

// The whole file is checked before anything is saved, so a bad correction can't replace a good run.
fn upload(caller: SignedIn<Text>, request: Request, name: Name, form: multipart.Form) -> Response {
  // The file counts against the uploader's own district.
  claim before attachments.create(_, charged, _, _, _, _, _) {
    any access.district_for(_, member_id) returned district {
      member_id == caller.id and charged == district.name
    }
  }

  // An upload withdraws nothing.
  claim State.remove_run never called

  // The run is saved with the details that were read from the form, and with its own file's trace
  // and marks.
  claim before State.put_run(_, _, key, saved, recordings) {
    key.1 == name
      and (any read_details returned given { saved.details == given })
      and any survey_file.read_run(_, direction) returned parsed {
        direction == saved.details.direction
          and saved.origin == parsed.trace.origin
          and recordings == parsed.trace.recordings
          and (any Footprint.of(measured) returned made {
            measured == parsed.trace and saved.footprint == made
          })
          and any Marks.of(measured, rows) returned made {
            measured == parsed.trace and rows == parsed.marks and saved.marks == made
          }
      }
  }

  owner = access.district_for(database.state(), caller.id).name
  details = read_details(form, Clock.now())
  contents = error.check_field("file", form.file("file"), "is needed").content
  surveyed = request.compute(() => Frozen.of(survey_file.read_run(contents, details.direction)))
  trace = surveyed.trace
  footprint = Footprint.of(trace)
  marks = request.compute(() => Marks.of(trace, surveyed.marks))

  var at: Size = 0
  (uploaded, pending) = attachments.create(
    caller,
    owner,
    database.upload_folder(),
    max_upload_bytes,
    () => streams.next_from(contents, edit at),
    database,
    (state, tx, file) => {
      district = access.district_for(state, tx.user_id)
      run = Run { details, origin: trace.origin, footprint, file, upload_id: tx.new_id(), marks }
      route = error.check_field(
        "route",
        state.routes.get(district.key(details.route)),
        "isn't one of your district's routes",
      )
      if run.misfit(trace.reach(), route) is some(misfit) {
        fail refusals.misfit(misfit, surveyed.marks)
      }

      earlier_route = state.runs.get(district.key(name))?.details.route
      if earlier_route is some(other) and other != details.route {
        fail refusals.name_in_use(other)
      }

      replaced = earlier_route is not none
      (
        Uploaded { run: RunView.of(name, run, run.beyond(trace.reach(), route)), replaced },
        state.put_run(edit tx, district.key(name), run, trace.recordings),
      )
    },
  ) catch failure {
    fail refusals.as_district_limit(failure)
  }

  http.json_of(if merges.start(pending) is :merged { 200 } else { 202 }, uploaded)
}

fn read_details(form: multipart.Form, now: Moment) -> Details {
  fields = form.fields
  date = error.check_field("date", Date.parse(needed(fields, "date")), "must be like 2027-03-01")
  if survey_date.is_in_future(date, now) { fail refusals.invalid("date", "can't be in the future") }
  if survey_date.is_too_early(date) { fail refusals.invalid("date", "can't be before 1970-01-01") }

  direction = Direction.from_name(needed(fields, "direction"))
  Details {
    route: error.check_field("route", Name.of(needed(fields, "route")), "isn't a name"),
    lane: error.check_field("lane", Name.of(needed(fields, "lane")), "isn't a name"),
    direction: error.check_field("direction", direction, "must be forward or reverse"),
    date,
    start: error.check_field("start", PointName.of(needed(fields, "start")), "isn't a name"),
    is_preferred: error.check_field("preferred", preference_in(form), "must be true or false"),
  }
}

// Returns none unless the form leaves `preferred` out, or has it once, as `true` or `false`.
fn preference_in(form: multipart.Form) -> Bool? {
  if form.files.any(file => file.header.field_name == "preferred") { return none }

  match form.fields.get_all("preferred") {
    [] | ["false"] => false
    ["true"] => true
    else => none
  }
}

fn needed(fields: multipart.Fields, name: Str) -> Text {
  error.check_field(name, fields.get(name), "is needed")
}

fn download(caller: SignedIn<Text>, edit out: http.Stream, request: Request, name: Name) {
  run = database.read(request, state => replies.run(state, caller.id, name))
  attachments.send(request, database.upload_folder(), run.file, "text/csv", "{name}.csv", edit out)
}

// A `write` can return only a response, so that carries the merges out of it. It's stored for a
// repeat, which gets the same merges, and finds that they're done or still waiting.
fn withdraw(caller: SignedIn<Text>, request: Request, name: Name) -> Response {
  saved = database.write(request, caller, (state, tx) => {
    district = access.district_for(state, tx.user_id)
    _ = district.run(state, name)
    http.json_of(200, state.remove_run(edit tx, district.key(name)))
  })

  body = saved.bytes() else panic("the response has no secret")
  pending = json.decode<List<PendingMerge>>(body) catch _ { panic("it was written as that type") }
  merges.start(pending).response()
}
