// Reads the form that a run is uploaded with. Nothing here looks at the stored data.
import error
import multipart
import time { Date }
import server/http { Request }
import ./footprint { Footprint }
import ./marks { Marks }
import ./names { Name }
import ./refusals
import ./route { PointName }
import ./run { Details }
import ./survey { Direction }
import ./survey_date
import ./survey_file { SurveyFile }

// A run as it was sent, which hasn't yet been checked against its route. `contents` is its file.
pub data Upload {
  details: Details,
  contents: [u8],
  surveyed: Frozen<SurveyFile>,
  footprint: Footprint,
  marks: Marks,
}

// Fails with a 400 unless the fields and the whole file are valid.
pub fn read(request: Request, form: multipart.Form) -> Upload {
  details = read_details(form, Clock.now())
  contents = error.check_field("file", form.file("file"), "is needed").content
  surveyed = request.compute(() => Frozen.of(survey_file.read_run(contents, details.direction)))
  footprint = Footprint.of(surveyed.trace)
  marks = request.compute(() => Marks.of(surveyed.trace, surveyed.marks))
  Upload { details, contents, surveyed, footprint, marks }
}

fn read_details(form: multipart.Form, now: Moment) -> Details {
  fields = form.fields
  date = error.check_field("date", Date.parse(needed(fields, "date")), "must be like 2027-03-01")
  if survey_date.is_in_future(date, now) { fail refusals.invalid("date", "can't be in the future") }
  if survey_date.is_too_early(date) { fail refusals.invalid("date", "can't be before 1970-01-01") }

  direction = Direction.from_name(needed(fields, "direction"))
  Details {
    route: error.check_field("route", Name.of(needed(fields, "route")), "isn't a name"),
    lane: error.check_field("lane", Name.of(needed(fields, "lane")), "isn't a name"),
    direction: error.check_field("direction", direction, "must be forward or reverse"),
    date,
    start: error.check_field("start", PointName.of(needed(fields, "start")), "isn't a name"),
    is_preferred: error.check_field("preferred", preference_in(form), "must be true or false"),
  }
}

// Returns none unless the form leaves `preferred` out, or has it once, as `true` or `false`.
fn preference_in(form: multipart.Form) -> Bool? {
  if form.files.any(file => file.header.field_name == "preferred") { return none }

  match form.fields.get_all("preferred") {
    [] | ["false"] => false
    ["true"] => true
    else => none
  }
}

fn needed(fields: multipart.Fields, name: Str) -> Text {
  error.check_field(name, fields.get(name), "is needed")
}
