// Uploading and correcting a run, through the running server.
import server/scenarios { kill, move_clock, start }
import ./scenes { Upload, engineer_with_route, file_of, outline, upload, with_server }

test "a run is listed as it was uploaded" with scenarios {
  with_server(() => {
    ann = engineer_with_route()
    file = file_of(["30,20,1,1", "20,10,,", "10,0,2,2"])
    expect upload(ann, "june", Upload { direction: "reverse", start: "east", file }).status() == 200
    expect ann.get("/routes/A1/runs").json_at("runs")
      == `[{"name":"june","route":"A1","lane":"1","direction":"reverse","date":"2026-06-01","start":"east","readings":2,"marks":0,"beyond_cm":0,"preferred":false}]`
  })
}

test "a run's file is kept as it was sent, until it's corrected or withdrawn" with scenarios {
  with_server(() => {
    ann = engineer_with_route()
    expect upload(ann, "june", Upload {}).json_at("replaced") == "false"
    expect ann.get("/runs/june/file").body == Upload {}.file

    corrected = Upload { lane: "2", file: file_of(["0,10,3,3"]) }
    expect upload(ann, "june", corrected).json_at("replaced") == "true"
    kill()
    start([])
    expect ann.get("/runs/june/file").body == corrected.file
    expect ann.get("/routes/A1/runs").json_at("runs")
      == `[{"name":"june","route":"A1","lane":"2","direction":"forward","date":"2026-06-01","start":"west","readings":1,"marks":0,"beyond_cm":0,"preferred":false}]`

    expect ann.delete("/runs/june").status() == 204
    expect ann.get("/runs/june/file").status() == 404
  })
}

test "a bad correction is refused, and leaves the earlier run alone" with scenarios {
  with_server(() => {
    ann = engineer_with_route()
    expect upload(ann, "june", Upload { date: "2027-03-01" }).status() == 200
    mistakes = [
      (Upload { route: "A2" }, "route"),
      (Upload { lane: "3" }, "lane"),
      (Upload { direction: "up" }, "direction"),
      (Upload { date: "2026-02-30" }, "date"),
      (Upload { date: "2027-03-02" }, "future"),
      (Upload { start: "north" }, "start"),
      (Upload { start: "east", file: file_of(["0,10,1,1"]) }, "no reading is on the route"),
      (Upload { direction: "reverse", file: file_of(["10,0,1,1"]) }, "no reading is on the route"),
      (Upload { direction: "reverse", start: "east" }, "line 2"),
      (Upload { file: "" }, "no readings"),
    ]

    for (run, problem) in mistakes {
      reply = upload(ann, "june", run)
      expect reply.status() == 400 and reply.text_at("message").contains(problem)
    }

    expect ann.get("/routes/A1/runs").text_at("runs.0.date") == "2027-03-01"
  })
}

test "a survey's date is accepted from when it begins in the first time zone" with scenarios {
  with_server(() => {
    ann = engineer_with_route()
    tomorrow = Upload { date: "2027-03-02" }

    // The scene starts just after 09:00 UTC on March 1, and March 2 begins at 10:00 UTC.
    move_clock(59m)
    expect upload(ann, "june", tomorrow).text_at("field") == "date"
    move_clock(1m)
    expect upload(ann, "june", tomorrow).status() == 200
    expect upload(ann, "june", Upload { date: "9999-12-31" }).text_at("field") == "date"
  })
}

test "a survey can't be dated before 1970" with scenarios {
  with_server(() => {
    (ann, file) = (engineer_with_route(), file_of(["0,10,1,2"]))
    expect upload(ann, "old", Upload { date: "1970-01-01", file }).status() == 200
    for date in ["1969-12-31", "0026-06-01"] {
      refused = upload(ann, "old", Upload { date, file })
      expect refused.status() == 400 and refused.text_at("field") == "date"
    }

    expect ann.get("/routes/A1/runs").text_at("runs.0.date") == "1970-01-01"
    expect outline(ann) == "0-1000 old, 1000-10000 gap"
  })
}
