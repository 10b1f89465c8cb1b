// What the scripts that run the built server share.
import exec
import json { Json }
import multipart
import settings
import tasks
import web

const password = "a long secret"

data Session is Json { token: Text }
data Lane is Json { status: Text }
data Lanes is Json { lanes: List<Lane> }

// Starts the server with these settings too, and waits until it says that it's ready.
pub fn start(take server_settings: List<exec.EnvVar> = []) -> exec.Child {
  program = settings.program("PROGRAM") else panic("PROGRAM isn't set")
  server_settings.push(exec.EnvVar { name: "ADMIN_NAME", value: "admin" })
  server_settings.push(exec.EnvVar { name: "ADMIN_PASSWORD", value: password })
  options = exec.Start {
    output: :pipe,
    error: :inherit,
    settings: server_settings,
    overrides: exec.any_environment(),
  }

  :started(server) = exec.start(program, options) else panic("the server didn't start")
  if Exec.stream(server, :output)?.next() is none { panic("the server didn't start") }
  server
}

pub fn stop(server: exec.Child) {
  if exec.stop(server, :term, 10s) is not :exited(0) { panic("the server didn't stop cleanly") }
}

pub fn log_in(name: Str) -> web.Client {
  url = settings.url("URL") else panic("URL isn't set")
  var api = web.Client { site: web.site(url) }
  login = json.object().put("name", name).put("password", password).finish()
  api.auth = web.bearer_from_secret(api.post_json<Session>("/login", login).token, url)
  api
}

// Returns a new engineer, who is logged in.
pub fn engineer() -> web.Client {
  ann = json.object().put("name", "ann").put("password", password).put("district", "north").finish()
  _ = log_in("admin").request("/engineers", web.Request { method: "POST", body: :json(ann) })
  log_in("ann")
}

pub fn get(api: web.Client, path: Url) -> Text { api.request(path, web.Request {}).text() }

pub fn expect_reply(api: web.Client, path: Url, expected: Str) {
  reply = get(api, path)
  if reply != expected { panic("got {reply} in place of {expected}") }
}

// Expects A1's download to have these rows below its header.
pub fn expect_rows(api: web.Client, rows: Str) {
  sheet = get(api, "/routes/A1/condition.csv")
  if sheet.lines()[1..] != rows.lines() { panic("the download is {sheet}") }
}

pub fn merge_again(api: web.Client) {
  status = api.request("/routes/A1/merge", web.Request { method: "POST" }).status
  if status != 204 { panic("merging again got {status}") }
}

// Returns the reply's status.
pub fn put(api: web.Client, path: Url, body: web.Body) -> Int {
  :response(response) = api.send(path, web.Request { method: "PUT", body }) else panic("no reply")
  response.status
}

// A run on lane 1.
pub data Upload {
  route: Str,
  direction: Str = "forward",
  date: Str = "2020-06-01",
  start: Str = "west",
  preferred: Str? = none,
  file: Str,
}

// Returns the reply's status.
pub fn upload(api: web.Client, name: Str, run: Upload) -> Int {
  var parts: List<multipart.Part> = [
    :field("route", run.route),
    :field("lane", "1"),
    :field("direction", run.direction),
    :field("date", run.date),
    :field("start", run.start),
    :file("file", "run.csv", "text/csv", run.file),
  ]

  if run.preferred is some(value) { parts.push(:field("preferred", value)) }
  form = multipart.encode(parts)
  put(api, "/runs/{name}", :bytes(form.content_type, form.body))
}

pub fn wait_for_merge(api: web.Client, route: Str) {
  for _ in 0..600 {
    if api.get_json<Lanes>("/routes/{route}/lanes").lanes[0].status == "merged" { return }
    _ = tasks.sleep(100ms)
  }

  panic("the lane was never merged")
}
