// Runs that go on past the end of their route, through the running server.
import server/scenarios { TestClient }
import ./scenes {
  Upload, engineer, engineer_with_route, file_of, line, outline, short_route, upload, with_server,
}

fn listed_beyond(client: TestClient, route: Str = "A1") -> Int {
  client.get("/routes/{route}/runs").int_at("runs.0.beyond_cm")
}

fn end_route_at(client: TestClient, end_cm: Int) -> Int {
  client.put("/routes/A1", short_route.replace(`"end_cm":10000`, "\"end_cm\":{end_cm}")).status()
}

test "what a van measured past the end is kept, and shows only while the route is longer"
    with scenarios {
  with_server(() => {
    (ann, file) = (engineer_with_route(), file_of(["0,10,1,2", "45,55,3,4", "55,65,5,6"]))
    reply = upload(ann, "late", Upload { start: "bridge", file })
    expect reply.status() == 200 and reply.int_at("run.readings") == 3
    expect reply.int_at("run.beyond_cm") == 1_500 and listed_beyond(ann) == 1_500
    cut = "0-5000 gap, 5000-6000 late, 6000-9500 gap, 9500-10000 late"
    expect outline(ann) == cut
    expect line(ann) == "1/2 at 5000-6000, 3/4 at 9500-10000"
    expect ann.get("/routes/A1/lanes").int_at("lanes.0.measured_cm") == 1_500
    expect ann.get("/runs/late/file").body == file

    expect end_route_at(ann, 12_000) == 204 and listed_beyond(ann) == 0
    expect outline(ann).ends_with("9500-10500 late, 10500-11500 late, 11500-12000 gap")
    expect line(ann) == "1/2 at 5000-6000, 3/4 at 9500-10500, 5/6 at 10500-11500"

    expect end_route_at(ann, 10_000) == 204 and listed_beyond(ann) == 1_500
    expect outline(ann) == cut
    expect line(ann) == "1/2 at 5000-6000, 3/4 at 9500-10000"
  })
}

test "a run's readings may reach 500 m past the end, and its blank rows further" with scenarios {
  with_server(() => {
    ann = engineer_with_route()
    file = file_of(["1000,990,1,2", "460,450,3,4", "100,90,,"])
    run = Upload { direction: "reverse", start: "bridge", file }
    reply = upload(ann, "late", run)
    expect reply.status() == 200 and reply.int_at("run.readings") == 2
    expect reply.int_at("run.beyond_cm") == 50_000

    refused = upload(ann, "late", Upload { ..run, file: file.replace("460,450", "459.99,449.99") })
    expect refused.status() == 400 and refused.text_at("field") == "file"
    expect refused.text_at("message") == "file: the run goes 500.01 m past the end of the route"
    expect outline(ann) == "0-4000 gap, 4000-5000 late, 5000-10000 gap"
    expect ann.get("/runs/late/file").body == file

    far = upload(ann, "far", Upload { file: file_of(["0,10,1,2", "1330,1340,3,4"]) })
    expect far.text_at("message").contains(" 1240.00 m ")
  })
}

test "a run with no reading on the route is told so, however far it goes" with scenarios {
  with_server(() => {
    ann = engineer_with_route()
    for run in [
      Upload { direction: "reverse", file: file_of(["10,0,1,2"]) },
      Upload { start: "bridge", file: file_of(["0,10,,", "50,60,1,2"]) },
      Upload { start: "bridge", file: file_of(["0,10,,", "900,910,1,2"]) },
    ] {
      refused = upload(ann, "lost", run)
      expect refused.status() == 400
        and refused.text_at("message").contains("no reading is on the route")
    }
  })
}

test "a route can be shortened until a run goes 500 m past its end" with scenarios {
  with_server(() => {
    ann = engineer("ann")
    route = `{"start_cm":0,"end_cm":END,"lanes":["1"],"reference_points":{"west":0}}`
    expect ann.put("/routes/B", route.replace("END", "100000")).status() == 204
    run = Upload { route: "B", file: file_of(["0,10,1,2", "990,1000,3,4"]) }
    expect upload(ann, "june", run).int_at("run.beyond_cm") == 0

    expect ann.put("/routes/B", route.replace("END", "50000")).status() == 204
    expect ann.put("/routes/B", route.replace("END", "49999")).status() == 409
    expect ann.get("/routes/B").body == route.replace("END", "50000")
    expect listed_beyond(ann, "B") == 50_000
    expect outline(ann, "/routes/B/lanes/1") == "0-1000 june, 1000-50000 gap"
  })
}
