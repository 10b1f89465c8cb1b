// How a refusal is sent.
import error
import json
import server/http

// An error's reason is logged, so it can't have a name that an engineer chose. A message that needs
// one is given by `error.with_sentence`, and is filled in here.
pub fn respond(request: http.Request, failure: error.Error) -> http.Response {
  (sentence, values) = failure.sentence() else return http.coded_errors(request, failure)
  var message = sentence
  for (name, value) in values { message = message.replace("\{{name}}", value) }
  body = json.object().put("error", failure.client_code()).put("message", message)
  http.json(failure.status, body.finish())
}
