// What the tests of the running server share.
import json
import multipart
import server/scenarios { Reply, TestClient, anonymous, as_user, becomes_true }
import ./main

pub const server_settings: List<Text> = ["ADMIN_NAME=admin", "ADMIN_PASSWORD=admin password"]

pub fn with_server(scene: fn()) { scenarios.run(main.main, settings: server_settings, scene) }

pub fn try_log_in(name: Str, password: Str) -> Reply {
  anonymous().post("/login", json.object().put("name", name).put("password", password).finish())
}

pub fn log_in(name: Str) -> TestClient {
  as_user(name).with_login(try_log_in(name, "{name} password"))
}

pub fn add_engineer(by: TestClient, name: Str, district: Str) -> Reply {
  account = json.object().put("name", name).put("password", "{name} password")
  by.post("/engineers", account.put("district", district).finish())
}

// Returns a new engineer, who is logged in.
pub fn engineer(name: Str, district: Str = "north") -> TestClient {
  expect add_engineer(log_in("admin"), name, district).status() == 201
  log_in(name)
}

// It's 100 m long, and has a reference point at each end and in the middle.
pub const short_route = `{"start_cm":0,"end_cm":10000,"lanes":["1","2"],"reference_points":{"west":0,"bridge":5000,"east":10000}}`

// It's 40 m long, and has one lane.
pub const tiny_route =
  `{"start_cm":0,"end_cm":4000,"lanes":["1"],"reference_points":{"west":0,"bridge":2000}}`

// A survey file whose rows are from_m, to_m, roughness and rutting.
pub fn file_of(rows: [Str]) -> Text { "from_m,to_m,roughness_iri,rutting_mm\n{rows.join("\n")}\n" }

// The same, with a fifth column.
pub fn file_with_column(heading: Str, rows: [Str]) -> Text {
  file_of(rows).replace("rutting_mm", "rutting_mm,{heading}")
}

pub fn marked_file(rows: [Str]) -> Text { file_with_column("reference_point", rows) }

pub data Upload {
  route: Text = "A1",
  lane: Text = "1",
  direction: Text = "forward",
  date: Text = "2026-06-01",
  start: Text = "west",
  preferred: Text? = none,
  file: Text = file_of(["0,10,1,1", "10,20,2,2"]),
}

// `extra` is added to the end of the form.
pub fn upload(by: TestClient, name: Str, run: Upload, extra: [multipart.Part] = []) -> Reply {
  var parts: List<multipart.Part> = [
    :field("route", run.route),
    :field("lane", run.lane),
    :field("direction", run.direction),
    :field("date", run.date),
    :field("start", run.start),
    :file("file", "run.csv", "text/csv", run.file),
  ]

  if run.preferred is some(value) { parts.push(:field("preferred", value)) }
  parts.extend(extra)
  form = multipart.encode(parts)
  by.with_header("content-type", form.content_type)
    .call_with_bytes("PUT", "/runs/{name}", form.body)
}

// Returns an engineer whose district has this route as A1.
pub fn engineer_with_route(route: Str = short_route) -> TestClient {
  ann = engineer("ann")
  expect ann.put("/routes/A1", route).status() == 204
  ann
}

// A lane's spans in a few words each, such as "0-1000 june" for a section from the run "june".
pub fn outline(client: TestClient, path: Str = "/routes/A1/lanes/1") -> Text {
  page = client.get(path)
  spans = List.filled_by(page.int_at("spans.size"), at => {
    source = if page.text_at("spans.{at}.status") == "gap" { "status" } else { "run" }
    "{page.int_at("spans.{at}.start_cm")}-{page.int_at("spans.{at}.end_cm")} {page.text_at("spans.{at}.{source}")}"
  })

  spans.join(", ")
}

// The sections in A1's download, such as "2/5 at 9300-10000" for one whose roughness is 2 and whose
// rutting is 5. If both values are 2, it's "2 at 9300-10000".
pub fn line(client: TestClient) -> Text {
  rows = client.get("/routes/A1/condition.csv?status=measured").body
  sections = rows.lines()[1..].map(row => {
    cells = row.split(',').list()
    values = cells[5..7].map(cell => cell.strip_suffix(".000") else panic("{cell} isn't whole"))
    "{if values[0] == values[1] { values[0] } else { values.join("/") }} at {cells[2]}-{cells[3]}"
  })

  sections.join(", ")
}

// It's 200 km long.
pub const long_route =
  `{"start_cm":0,"end_cm":20000000,"lanes":["1"],"reference_points":{"west":0}}`

// By default it's the smallest run that's merged in the background, and measures 100.01 km.
pub fn large_file(readings: Size = 10_001) -> Text {
  rows = List.filled_by(readings, at => "{at * 10},{at * 10 + 10},1,1")
  file_of(rows.map(row => row[..]))
}

pub fn is_merged_soon(client: TestClient, route: Str = "A1") -> Bool {
  becomes_true(2m, () => client.get("/routes/{route}/lanes/1?limit=1").status() == 200)
}
