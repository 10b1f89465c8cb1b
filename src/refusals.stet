// Each way that the program refuses a request, and how a refusal is sent. A type's `where`, a call
// of `error.check_field` and a limit in `State.rules` give their own words.
import error
import json
import server/http
import ./marks { Fault, MarkedRow }
import ./run { Misfit }
import ./survey { BadInterval, Hundredths }

pub fn invalid(field: Str, take reason: error.Sentence) -> error.Error {
  error.with_field(error.bad_request(reason), field)
}

pub fn not_text() -> error.Error { error.bad_request("the file isn't UTF-8 text") }

pub fn one_value_only(line: Int) -> error.Error {
  error.bad_request("give both roughness_iri and rutting_mm, or neither, on line {line}")
}

pub fn bad_interval(reason: BadInterval, line: Int) -> error.Error {
  match reason {
    :wrong_way => error.bad_request(
      "chainage must count up in a forward run, and down in reverse, on line {line}"
    )
    :too_long => error.bad_request("an interval can't be longer than 10 m, on line {line}")
    :overlaps => error.bad_request("a row begins before the one above it ends, on line {line}")
  }
}

pub fn no_readings() -> error.Error { error.bad_request("the file has no readings") }

// `marked` has the rows of the file that the run's marks came from.
pub fn misfit(reason: Misfit, marked: [MarkedRow]) -> error.Error {
  match reason {
    :unknown_lane => invalid("lane", "isn't one of the route's lanes")
    :unknown_start => invalid("start", "isn't one of the route's reference points")
    :bad_mark(bad) => invalid("file", "{words_for(bad.fault)}, on line {marked[bad.number].line}")
    :off_route => invalid("file", "no reading is on the route")
    :overruns(cm) =>
      invalid("file", "the run goes {Hundredths.units(cm)} m past the end of the route")
  }
}

fn words_for(fault: Fault) -> error.Sentence {
  match fault {
    :unknown_point => "a mark names no reference point of the route"
    :not_further => "a mark's point isn't further along than the one where its leg began"
    :drifts => "a mark drifts by more than 20 m plus 1% of the distance between its leg's points"
  }
}

pub fn no_district() -> error.Error { error.forbidden(code: "no_district") }

// The library has only a code for each limit on a district's files, and reports the one on their
// number as if the server were full.
pub fn as_district_limit(take failure: error.Error) -> error.Error {
  if failure.client_code() is not "over_quota" | "too_many_files" { return failure }

  error.forbidden(
    "Your district has no room for this file. Withdraw an old run.",
    code: "over_quota",
  )
}

pub fn still_merging() -> error.Error {
  error.conflict("A lane is being merged. Try again shortly.", code: "merging")
}

pub fn would_strand_a_run() -> error.Error {
  error.conflict(
    "A run would lose its lane or its start, have a bad mark, or be off the route.",
    code: "has_runs",
  )
}

pub fn route_has_runs() -> error.Error {
  error.conflict("Withdraw the route's runs first.", code: "has_runs")
}

// An error's reason is logged, so it can't have a name that an engineer chose. The route goes with
// a sentence instead, and `respond` fills it in.
pub fn name_in_use(route: Str) -> error.Error {
  error.with_sentence(
    error.conflict(code: "name_in_use"),
    `A run on the route {route} has this name. Choose another, or withdraw that run first.`,
    [("route", route)],
  )
}

pub fn respond(request: http.Request, failure: error.Error) -> http.Response {
  code = failure.client_code()
  if code == "name_in_use" and failure.sentence() is some((sentence, [(_, route)])) {
    body = json.object().put("error", code).put("message", sentence.replace(`{route}`, route))
    return http.json(failure.status, body.finish())
  }

  http.coded_errors(request, failure)
}
