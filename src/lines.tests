// A route's pages, lengths and download, through the running server.
import server/scenarios
import ./scenes {
  Upload, engineer_with_route, file_of, is_merged_soon, large_file, long_route, outline, tiny_route,
  upload, with_server,
}

test "a line comes in pages, and can be narrowed to its gaps" with scenarios {
  with_server(() => {
    (ann, path) = (engineer_with_route(), "/routes/A1/lanes/1")
    expect upload(ann, "june", Upload { start: "bridge" }).status() == 200
    expect outline(ann, "{path}?limit=2") == "0-5000 gap, 5000-6000 june"
    expect ann.get("{path}?limit=2").int_at("next_cm") == 6_000
    expect outline(ann, "{path}?limit=2&from_cm=6000") == "6000-7000 june, 7000-10000 gap"
    expect not ann.get("{path}?limit=2&from_cm=6000").contains("next_cm")
    expect outline(ann, "{path}?status=gap") == "0-5000 gap, 7000-10000 gap"
  })
}

test "a page's query is checked, and may start at the very end of the line" with scenarios {
  with_server(() => {
    (ann, path) = (engineer_with_route(tiny_route), "/routes/A1/lanes/1")
    expect upload(ann, "june", Upload { file: file_of(["0,10,1,1"]) }).status() == 200
    expect upload(ann, "June", Upload { start: "bridge", file: file_of(["0,10,2,2"]) }).status()
      == 200
    expect outline(ann, "{path}?limit=10000")
      == "0-1000 june, 1000-2000 gap, 2000-3000 June, 3000-4000 gap"
    for (field, value) in [("limit", "0"), ("limit", "10001"), ("status", "Gap")] {
      refused = ann.get("{path}?{field}={value}")
      expect refused.status() == 400 and refused.text_at("field") == field
    }

    expect outline(ann, "{path}?from_cm=3999") == "3000-4000 gap"
    past_the_end = ann.get("{path}?from_cm=4000")
    expect past_the_end.status() == 200 and past_the_end.int_at("spans.size") == 0
    expect not past_the_end.contains("next_cm")
  })
}

test "a route's lanes are listed with how much of each is measured" with scenarios {
  with_server(() => {
    ann = engineer_with_route()
    expect upload(ann, "june", Upload {}).status() == 200
    listed = ann.get("/routes/A1/lanes")
    expect listed.json_at("lanes.0")
      == `{"lane":"1","status":"merged","measured_cm":2000,"gap_cm":8000}`
    expect listed.json_at("lanes.1")
      == `{"lane":"2","status":"merged","measured_cm":0,"gap_cm":10000}`
  })
}

test "a long lane's lengths add up all the pieces of its line" with scenarios {
  with_server(() => {
    ann = engineer_with_route(long_route)
    expect upload(ann, "june", Upload { file: large_file() }).status() == 202
    expect is_merged_soon(ann)
    expect ann.get("/routes/A1/lanes").json_at("lanes.0")
      == `{"lane":"1","status":"merged","measured_cm":10001000,"gap_cm":9999000}`
  })
}

test "a route's sections and gaps are downloaded as CSV" with scenarios {
  with_server(() => {
    ann = engineer_with_route()
    expect upload(ann, "june", Upload { start: "bridge", file: file_of(["0,10,1.25,7"]) }).status()
      == 200
    header = "route,lane,start_cm,end_cm,status,roughness_iri,rutting_mm,survey_date,run"
    rows = [
      "A1,1,0,5000,gap,,,,",
      "A1,1,5000,6000,measured,1.250,7.000,2026-06-01,june",
      "A1,1,6000,10000,gap,,,,",
      "A1,2,0,10000,gap,,,,",
    ]

    whole = ann.get("/routes/A1/condition.csv")
    expect whole.header("content-disposition").contains("A1.csv")
    expect whole.body.starts_with("\u{feff}")  // for Excel, though `lines` drops it
    expect whole.body.lines() == [header, rows[0], rows[1], rows[2], rows[3]]
    expect ann.get("/routes/A1/condition.csv?status=gap").body.lines()
      == [header, rows[0], rows[2], rows[3]]
    expect ann.get("/routes/A1/condition.csv?status=measured").body.lines() == [header, rows[1]]
  })
}
