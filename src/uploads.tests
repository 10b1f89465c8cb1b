// Uploading and correcting a run, through the running server.
import server/scenarios { kill, move_clock, start }
import ./scenes {
  Upload, engineer_with_route, file_of, file_with_column, line, marked_file, outline, tiny_route,
  upload, with_server,
}

test "a run is listed as it was uploaded" with scenarios {
  with_server(() => {
    ann = engineer_with_route()
    file = file_of(["30,20,1,1", "20,10,,", "10,0,2,2"])
    expect upload(ann, "june", Upload { direction: "reverse", start: "east", file }).status() == 200
    expect ann.get("/routes/A1/runs").json_at("runs")
      == `[{"name":"june","route":"A1","lane":"1","direction":"reverse","date":"2026-06-01","start":"east","readings":2,"marks":0,"beyond_cm":0,"preferred":false}]`
  })
}

test "a run's file is kept as it was sent, until it's corrected or withdrawn" with scenarios {
  with_server(() => {
    ann = engineer_with_route()
    expect upload(ann, "june", Upload {}).json_at("replaced") == "false"
    expect ann.get("/runs/june/file").body == Upload {}.file

    corrected = Upload { lane: "2", file: file_of(["0,10,3,3"]) }
    expect upload(ann, "june", corrected).json_at("replaced") == "true"
    kill()
    start([])
    expect ann.get("/runs/june/file").body == corrected.file
    expect ann.get("/routes/A1/runs").json_at("runs")
      == `[{"name":"june","route":"A1","lane":"2","direction":"forward","date":"2026-06-01","start":"west","readings":1,"marks":0,"beyond_cm":0,"preferred":false}]`

    expect ann.delete("/runs/june").status() == 204
    expect ann.get("/runs/june/file").status() == 404
  })
}

test "a bad correction is refused, and leaves the earlier run alone" with scenarios {
  with_server(() => {
    ann = engineer_with_route()
    expect upload(ann, "june", Upload { date: "2027-03-01" }).status() == 200
    mistakes = [
      (Upload { route: "A2" }, "route"),
      (Upload { lane: "3" }, "lane"),
      (Upload { direction: "up" }, "direction"),
      (Upload { date: "2026-02-30" }, "date"),
      (Upload { date: "2027-03-02" }, "future"),
      (Upload { start: "north" }, "start"),
      (Upload { start: "east", file: file_of(["0,10,1,1"]) }, "no reading is on the route"),
      (Upload { direction: "reverse", file: file_of(["10,0,1,1"]) }, "no reading is on the route"),
      (Upload { direction: "reverse", start: "east" }, "line 2"),
      (Upload { file: "" }, "no readings"),
    ]

    for (run, problem) in mistakes {
      reply = upload(ann, "june", run)
      expect reply.status() == 400 and reply.text_at("message").contains(problem)
    }

    expect ann.get("/routes/A1/runs").text_at("runs.0.date") == "2027-03-01"
  })
}

test "a survey's date is accepted from when it begins in the first time zone" with scenarios {
  with_server(() => {
    ann = engineer_with_route()
    tomorrow = Upload { date: "2027-03-02" }

    // The scene starts just after 09:00 UTC on March 1, and March 2 begins at 10:00 UTC.
    move_clock(59m)
    expect upload(ann, "june", tomorrow).text_at("field") == "date"
    move_clock(1m)
    expect upload(ann, "june", tomorrow).status() == 200
    expect upload(ann, "june", Upload { date: "9999-12-31" }).text_at("field") == "date"
  })
}

test "a survey can't be dated before 1970" with scenarios {
  with_server(() => {
    (ann, file) = (engineer_with_route(), file_of(["0,10,1,2"]))
    expect upload(ann, "old", Upload { date: "1970-01-01", file }).status() == 200
    for date in ["1969-12-31", "0026-06-01"] {
      refused = upload(ann, "old", Upload { date, file })
      expect refused.status() == 400 and refused.text_at("field") == "date"
    }

    expect ann.get("/routes/A1/runs").text_at("runs.0.date") == "1970-01-01"
    expect outline(ann) == "0-1000 old, 1000-10000 gap"
  })
}

test "two ditto marks make one cell of the rows between them" with scenarios {
  with_server(() => {
    ann = engineer_with_route(tiny_route)
    file =
      file_with_column("notes", ["0,10,1,1,wet", `10,20,2,2,"`, `20,30,3,3,"`, "30,40,4,4,dry"])
    reply = upload(ann, "june", Upload { file })
    expect reply.status() == 200 and reply.int_at("run.readings") == 3
    expect line(ann) == "1 at 0-1000, 2 at 1000-2000, 4 at 3000-4000"
    expect outline(ann, "/routes/A1/lanes/1?status=gap") == "2000-3000 gap"
  })
}

test "a misspelled column or field is ignored" with scenarios {
  with_server(() => {
    ann = engineer_with_route(tiny_route)
    file = file_with_column("reference point", ["0,10,1,1,", "21,31,2,2,bridge"])
    reply = upload(ann, "june", Upload { file }, [:field("prefered", "true")])
    expect reply.status() == 200 and reply.int_at("run.marks") == 0
    expect reply.json_at("run.preferred") == "false"
    expect line(ann) == "1 at 0-1000, 2 at 2100-3100"
  })
}

test "a bad row is reported before a bad mark, and that before a run that doesn't fit"
    with scenarios {
  with_server(() => {
    ann = engineer_with_route(tiny_route)
    for (mark, row, message) in [
      ("nowhere", "10,21,2,2,", "an interval can't be longer than 10 m, on line 3"),
      ("nowhere", "900,910,2,2,", "file: a mark names no reference point of the route, on line 2"),
      ("", "900,910,2,2,", "file: the run goes 870.00 m past the end of the route"),
    ] {
      refused = upload(ann, "june", Upload { file: marked_file(["0,10,1,1,{mark}", row]) })
      expect refused.status() == 400 and refused.text_at("message") == message
    }
  })
}
