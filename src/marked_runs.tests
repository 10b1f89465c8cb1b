// Runs that mark the reference points which they pass, through the running server.
import json
import tasks
import server/scenarios { Reply, TestClient, kill, start }
import ./scenes {
  Upload, engineer, engineer_with_route, file_of, line, marked_file, upload, with_server,
}

const route = `{"start_cm":0,"end_cm":20000,"lanes":["1"],"reference_points":{"west":0,"bridge":10000,"east":20000}}`

fn forward(from: Str, rows: [Str]) -> Upload { Upload { start: from, file: marked_file(rows) } }

fn backward(from: Str, rows: [Str]) -> Upload {
  Upload { ..forward(from, rows), direction: "reverse" }
}

// The `readings`, `marks` and `beyond_cm` of the run at `path` in the reply.
fn counts(reply: Reply, path: Str = "run") -> List<Int> {
  ["readings", "marks", "beyond_cm"].map(field => reply.int_at("{path}.{field}"))
}

fn listed_counts(client: TestClient) -> List<Int> {
  counts(client.get("/routes/A1/runs"), "runs.0")
}

// The marks of the run "june", such as "bridge 10000 300" for one at 10,000 with a drift of 300.
fn marks(client: TestClient) -> Text {
  reply = client.get("/runs/june/marks")
  listed = List.filled_by(reply.int_at("marks.size"), at => {
    numbers = ["position_cm", "drift_cm"].map(field => "{reply.int_at("marks.{at}.{field}")}")
    "{reply.text_at("marks.{at}.point")} {numbers.join(" ")}"
  })

  listed.join(", ")
}

fn refusal(client: TestClient, run: Upload) -> Text {
  reply = upload(client, "june", run)
  expect reply.status() == 400
  reply.text_at("message")
}

fn long_run() -> Upload {
  forward("west", [
    "0,10,1,1,", "93,103,2,2,", "103,113,3,3,bridge", "196,206,4,4,", "206,216,,,east",
  ])
}

const long_line = "1 at 0-1000, 2 at 9300-10000, 3 at 10000-11000, 4 at 19300-20000"

test "an odometer that reads long is set right at each mark, also after a restart" with scenarios {
  with_server(() => {
    ann = engineer_with_route(route)
    expect counts(upload(ann, "june", long_run())) == [4, 2, 0] and line(ann) == long_line
    long_marks = `{"marks":[{"point":"bridge","position_cm":10000,"drift_cm":300},{"point":"east","position_cm":20000,"drift_cm":300}]}`
    expect ann.get("/runs/june/marks").body == long_marks

    kill()
    start([])
    expect ann.get("/runs/june/marks").body == long_marks
    expect listed_counts(ann) == [4, 2, 0] and line(ann) == long_line
    expect ann.post("/routes/A1/merge", "").status() == 204 and line(ann) == long_line
  })
}

test "an older survey shows where an odometer read short" with scenarios {
  with_server(() => {
    ann = engineer_with_route(route)
    older = Upload { ..forward("bridge", ["0,10,9,9,"]), date: "2025-06-01" }
    expect upload(ann, "older", older).status() == 200
    run = backward("east", ["500,490,1,1,", "413,403,2,2,", "403,393,3,3,bridge"])
    expect counts(upload(ann, "june", run)) == [3, 1, 0] and marks(ann) == "bridge 10000 -300"
    expect line(ann) == "3 at 9000-10000, 9 at 10000-10300, 2 at 10300-11300, 1 at 19000-20000"
  })
}

test "what's past a mark's point is left out, even where the next leg measured nothing"
    with scenarios {
  with_server(() => {
    ann = engineer_with_route(route)
    rows = ["0,10,1,1,", "95,105,2,2,", "105,115,3,3,", "115,125,,,bridge", "125,135,4,4,"]
    expect counts(upload(ann, "june", forward("west", rows))) == [4, 1, 0]
    expect marks(ann) == "bridge 10000 1500"
    expect line(ann) == "1 at 0-1000, 2 at 9500-10000, 4 at 11000-12000"
    expect refusal(ann, forward("west", ["0,10,,,", "105,115,3,3,", "115,125,,,bridge"]))
      == "file: no reading is on the route"
  })
}

test "a bad mark refuses the upload with its reason and line, and the earlier run stays"
    with scenarios {
  with_server(() => {
    ann = engineer_with_route(route)
    for (row, drift) in [("121,131,2,2,bridge", 2_100), ("79,89,2,2,bridge", -2_100)] {
      expect counts(upload(ann, "june", forward("west", ["0,10,1,1,", row]))) == [2, 1, 0]
      expect marks(ann) == "bridge 10000 {drift}"
    }

    for (run, reason, line_number) in [
      (forward("west", ["0,10,1,1,", "121.01,131,2,2,bridge"]), "drifts", 3),
      (forward("west", ["0,10,1,1,", "78.99,88,2,2,bridge"]), "drifts", 3),
      (forward("west", ["0,10,1,1,", "100,110,2,2,Bridge"]), "no reference point", 3),
      (backward("bridge", ["200,190,1,1,", "100,90,2,2,east"]), "further along", 3),
      (forward("west", ["0,10,1,1,", "100,110,2,2,bridge", "110,120,3,3,bridge"]), "further", 4),
      (forward("west", ["0,10,1,1,{"x".repeat(65)}"]), "no reference point", 2),
      (forward("west", ["0,10,1,1,bridge", "10,20,1,1,{"x".repeat(65)}"]), "drifts", 2),
    ] {
      message = refusal(ann, run)
      expect message.contains(reason) and message.ends_with("on line {line_number}")
    }

    expect listed_counts(ann) == [2, 1, 0] and line(ann) == "1 at 0-1000, 2 at 10000-11000"
    expect marks(ann) == "bridge 10000 -2100"
  })
}

test "a run begins at a first mark that names its start, and its run-up isn't shown"
    with scenarios {
  with_server(() => {
    ann = engineer_with_route(route)
    rows = ["0,10,1,1,", "10,20,2,2,", "20,30,3,3, bridge ", "122,132,4,4,east"]
    expect counts(upload(ann, "june", forward("bridge", rows))) == [4, 2, 1_000]
    expect listed_counts(ann) == [4, 2, 1_000] and line(ann) == "3 at 10000-11000"
    expect marks(ann) == "bridge 10000 0, east 20000 200"

    expect refusal(ann, forward("bridge", ["0,10,1,1,", "10,20,,,bridge"]))
      == "file: no reading is on the route"
    expect refusal(ann, forward("bridge", ["0,11,1,1,", "20,30,3,3,bridge"])).ends_with("line 2")
  })
}

test "the 500 m are counted from the last mark, and a run-up may be longer" with scenarios {
  with_server(() => {
    ann = engineer_with_route(route)
    run = backward("east", [
      "9000,8990,1,1,", "1000,990,2,2,east", "790,780,,,west", "300,290,3,3,",
    ])
    expect counts(upload(ann, "june", run)) == [3, 2, 50_000] and line(ann) == "2 at 19000-20000"
    expect refusal(ann, Upload { ..run, file: run.file.replace("300,290", "299.99,289.99") })
      == "file: the run goes 500.01 m past the end of the route"
  })
}

const without_bridge = route.replace(`"bridge":10000,`, "")

test "moving a point moves its leg and the cut before it, unless a mark would become bad"
    with scenarios {
  with_server(() => {
    ann = engineer_with_route(route)
    expect upload(ann, "june", long_run()).status() == 200
    moved = route.replace(`"end_cm":20000`, `"end_cm":25000`).replace("10000", "10200")
    moved_line = "1 at 0-1000, 2 at 9300-10200, 3 at 10200-11200, 4 at 19500-20000"
    expect ann.put("/routes/A1", moved).status() == 204 and line(ann) == moved_line
    expect marks(ann) == "bridge 10200 100, east 20000 500"

    for refused in [moved.replace(`"bridge":10200,`, ""), moved.replace("10200", "13000")] {
      expect ann.put("/routes/A1", refused).status() == 409
      expect ann.get("/routes/A1").body == moved and line(ann) == moved_line
      expect marks(ann) == "bridge 10200 100, east 20000 500"
    }
  })
}

test "a point can't move so far that a run's last reading is cut off" with scenarios {
  with_server(() => {
    ann = engineer_with_route(route)
    run = forward("west", ["0,10,,,", "95,100,1,1,", "100,110,,,bridge"])
    expect upload(ann, "june", run).status() == 200
    expect ann.put("/routes/A1", route.replace("10000", "9500")).status() == 409
    expect ann.put("/routes/A1", route.replace("10000", "9501")).status() == 204
    expect line(ann) == "1 at 9500-9501"
  })
}

test "a correction without marks leaves none of the earlier ones" with scenarios {
  with_server(() => {
    ann = engineer_with_route(route)
    expect upload(ann, "june", long_run()).status() == 200
    expect ann.put("/routes/A1", without_bridge).status() == 409

    file = file_of(["0,10,1,1", "93,103,2,2", "103,113,3,3", "196,206,4,4", "206,216,,"])
    expect counts(upload(ann, "june", Upload { file })) == [4, 0, 600]
    expect ann.get("/runs/june/marks").body == `{"marks":[]}`
    expect line(ann) == "1 at 0-1000, 2 at 9300-10300, 3 at 10300-11300, 4 at 19600-20000"
    expect ann.put("/routes/A1", without_bridge).status() == 204
  })
}

test "nobody finds the marks of an unknown run, or of another district's" with scenarios {
  with_server(() => {
    ann = engineer_with_route(route)
    bo = engineer("bo", "south")
    expect bo.put("/routes/A1", route).status() == 204
    expect upload(ann, "june", long_run()).status() == 200
    expect bo.get("/runs/june/marks").status() == 404
    expect ann.get("/runs/july/marks").status() == 404
    expect ann.delete("/runs/june").status() == 204 and ann.get("/runs/june/marks").status() == 404
  })
}

// It has one reading, and marks a point every meter.
fn run_with_marks(count: Size, lane: Str = "1") -> Upload {
  rows = List.filled_by(count, at => "{at},{at + 1},{if at == 0 { "1,1" } else { "," }},{at}")
  Upload { ..forward("0", rows.map(row => row[..])), lane }
}

test "a lane's runs may have 50,000 marks in all, not counting a run that's replaced"
    with scenarios {
  set_time_limit(2m)
  with_server(() => {
    ann = engineer_with_route(route)
    points = json.encode(Map.of_pairs(List.filled_by(5_000, at => ("{at}", at * 100))))
    dense = `{"start_cm":0,"end_cm":500000,"lanes":["1","2"],"reference_points":POINTS}`
    expect ann.put("/routes/A1", dense.replace("POINTS", points)).status() == 204
    for number in 0..10 {
      expect upload(ann, "{number}", run_with_marks(5_000)).status() == 200
    }

    refused = upload(ann, "june", run_with_marks(1))
    expect refused.status() == 409 and refused.text_at("message").contains("50,000 marks")
    expect ann.get("/runs/june/marks").status() == 404
    expect upload(ann, "other-lane", run_with_marks(1, lane: "2")).status() == 200
    expect upload(ann, "unmarked", Upload { start: "0" }).status() == 200

    expect upload(ann, "0", run_with_marks(4_999)).status() == 200
    expect upload(ann, "june", run_with_marks(1)).status() == 200
  })
}

test "a point can't be removed just as a run that marks it is uploaded" with scenarios {
  with_server(() => {
    ann = engineer_with_route(route)
    cy = engineer("cy")
    statuses = simulate(only: [], () => tasks.map_index(2, at => match at {
      0 => upload(ann, "june", long_run()).status()
      else => cy.put("/routes/A1", without_bridge).status()
    }))

    expect (statuses == [200, 409] and line(ann) == long_line)
      or (statuses == [400, 204] and line(ann) == "")
  })
}
