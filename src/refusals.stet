// How a refusal is sent.
import error
import json
import server/http

// An error's reason is logged, so it can't have a name that an engineer chose. The route goes with
// a sentence instead, and `respond` fills it in.
pub fn name_in_use(route: Str) -> error.Error {
  error.with_sentence(
    error.conflict(code: "name_in_use"),
    `A run on the route {route} has this name. Choose another, or withdraw that run first.`,
    [("route", route)],
  )
}

pub fn respond(request: http.Request, failure: error.Error) -> http.Response {
  code = failure.client_code()
  if code == "name_in_use" and failure.sentence() is some((sentence, [(_, route)])) {
    body = json.object().put("error", code).put("message", sentence.replace(`{route}`, route))
    return http.json(failure.status, body.finish())
  }

  http.coded_errors(request, failure)
}
