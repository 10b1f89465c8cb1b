// How names are written in the download, through the running server.
import csv
import json
import server/scenarios { TestClient }
import ./main
import ./scenes { Upload, engineer, file_of, outline, upload }

fn with_engineer(scene: fn(TestClient)) {
  scenarios.run(main.main, settings: scenes.server_settings, () => scene(engineer("ann")))
}

// Describes a route of 10 m with one lane, and uploads a run that covers it.
fn survey(client: TestClient, route: Str, lane: Str, run: Str) {
  layout = `{"start_cm":0,"end_cm":1000,"lanes":[LANE],"reference_points":{"west":0}}`
  expect client.put("/routes/{route}", layout.replace("LANE", json.quote(lane))).status() == 204
  expect upload(client, run, Upload { route, lane, file: file_of(["0,10,1,1"]) }).status() == 200
}

// The cells of the download's one row, with a comma between them.
fn only_row(client: TestClient, route: Str) -> Text {
  rows = csv.rows(client.get("/routes/{route}/condition.csv").body.trim_prefix("\u{feff}"), ',')
  expect rows.size == 2
  rows[1].join(",")
}

// Gives the name to a route, a lane and a run in turn, and expects this cell for it.
fn expect_cell(client: TestClient, name: Str, cell: Str) {
  for place in 0..3 {
    var names: List<Text> = ["road", "left", "pass"], cells = copy names
    names[place] = name
    cells[place] = cell
    survey(client, names[0], names[1], names[2])
    expect only_row(client, names[0])
      == "{cells[0]},{cells[1]},0,1000,measured,1.000,1.000,2026-06-01,{cells[2]}"
    expect client.delete("/runs/{names[2]}").status() == 204
  }
}

test "a name with a month and a number has a ' in the download, and nowhere else" with scenarios {
  with_engineer(ann => {
    survey(ann, "MAR12", "1-Jun", "june-2026")
    expect only_row(ann, "MAR12")
      == "'MAR12,'1-Jun,0,1000,measured,1.000,1.000,2026-06-01,'june-2026"
    expect outline(ann, "/routes/MAR12/lanes/1-Jun") == "0-1000 june-2026"
    expect ann.get("/routes").text_at("routes.0") == "MAR12"
    expect ann.get("/routes/MAR12/lanes").text_at("lanes.0.lane") == "1-Jun"
    expect ann.get("/routes/MAR12/runs").text_at("runs.0.name") == "june-2026"

    expect ann.delete("/runs/june-2026").status() == 204
    expect only_row(ann, "MAR12") == "'MAR12,'1-Jun,0,1000,gap,,,,"
  })
}

test "a route, a lane or a run has one ' just if it looks like a date or a number" with scenarios {
  with_engineer(ann => {
    for name in [
      "Jan-26", "sept-1", "12mar", "1-jun-2026", "May.2026", "DECEMBER_3", "007", "1-2",
    ] {
      expect_cell(ann, name, "'{name}")
    }

    for name in ["june", "A1", "M25", "1", "A1-june", "march-pass-2", "mars12"] {
      expect_cell(ann, name, name)
    }
  })
}
