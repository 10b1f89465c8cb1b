// Which run a merge shows, and when the merge is done, through the running server.
import tasks
import server/scenarios {
  becomes_true, checkpoint, consistently, power_loss, set_disk_fault, start, wait,
}
import ./scenes {
  Upload, engineer, engineer_with_route, file_of, is_merged_soon, large_file, long_route, outline,
  upload, with_server,
}

test "runs in both directions are merged, and the later date wins" with scenarios {
  with_server(() => {
    ann = engineer_with_route()
    expect outline(ann) == "0-10000 gap"

    file = file_of(["905,895,3.5,12", "895,885,,", "885,880,4,13"])
    july = Upload { direction: "reverse", date: "2026-07-01", start: "bridge", file }
    expect upload(ann, "july", july).status() == 200
    file_in_june = file_of(["0,10,,", "22,32,1,1", "32,42,2,2"])
    expect upload(ann, "june", Upload { file: file_in_june }).status() == 200

    expect outline(ann)
      == "0-2200 gap, 2200-2500 june, 2500-3000 july, 3000-3200 june, 3200-4000 june, 4000-5000 july, 5000-10000 gap"
    expect outline(ann, "/routes/A1/lanes/2") == "0-10000 gap"

    page = ann.get("/routes/A1/lanes/1?from_cm=4999")
    expect page.json_at("spans.0")
      == `{"start_cm":4000,"end_cm":5000,"status":"measured","roughness_iri":3.500,"rutting_mm":12.000,"survey_date":"2026-07-01","run":"july"}`
    expect page.json_at("spans.1") == `{"start_cm":5000,"end_cm":10000,"status":"gap"}`
    expect ann.get("/routes/A1/lanes/3").status() == 404
  })
}

test "nothing is left of a run once it's corrected, moved or withdrawn" with scenarios {
  with_server(() => {
    ann = engineer_with_route()
    expect upload(ann, "old", Upload { date: "2025-06-01" }).status() == 200
    expect upload(ann, "new", Upload {}).status() == 200
    expect upload(ann, "new", Upload { file: file_of(["0,5,1,1"]) }).status() == 200
    expect outline(ann) == "0-500 new, 500-1000 old, 1000-2000 old, 2000-10000 gap"

    expect upload(ann, "new", Upload { lane: "2" }).status() == 200
    expect outline(ann) == "0-1000 old, 1000-2000 old, 2000-10000 gap"
    expect outline(ann, "/routes/A1/lanes/2") == "0-1000 new, 1000-2000 new, 2000-10000 gap"

    expect ann.delete("/runs/old").status() == 204
    expect outline(ann) == "0-10000 gap"
  })
}

test "on the same date, the latest upload wins" with scenarios {
  with_server(() => {
    ann = engineer_with_route()
    for name in ["b", "a", "c", "b"] {
      expect upload(ann, name, Upload {}).status() == 200
      expect outline(ann) == "0-1000 {name}, 1000-2000 {name}, 2000-10000 gap"
    }
  })
}

test "a large upload returns before it's merged, and no line is shown meanwhile" with scenarios {
  with_server(() => {
    ann = engineer_with_route(long_route)

    set_disk_fault(:slow(1s))
    expect upload(ann, "june", Upload { file: large_file() }).status() == 202
    waiting = ann.get("/routes/A1/lanes/1")
    expect waiting.status() == 409 and waiting.text_at("error") == "merging"
    expect ann.get("/routes/A1/lanes").json_at("lanes.0") == `{"lane":"1","status":"merging"}`
    expect ann.get("/routes/A1/condition.csv").status() == 409
    expect becomes_true(5s, () => ann.get("/routes/A1/lanes/1?limit=1").status() == 200)
    expect outline(ann, "/routes/A1/lanes/1?status=gap") == "10001000-20000000 gap"

    // This page crosses from one stored piece of the line to the next.
    expect outline(ann, "/routes/A1/lanes/1?from_cm=4999000&limit=2")
      == "4999000-5000000 june, 5000000-5001000 june"
    expect ann.get("/routes/A1/condition.csv").body.lines().size == 1 + 10_002

    expect ann.post("/routes/A1/merge", "").status() == 202
    expect is_merged_soon(ann)
    expect outline(ann, "/routes/A1/lanes/1?status=gap") == "10001000-20000000 gap"
  })
}

test "a change is merged in the background once its lanes have over 10,000 readings in all"
    with scenarios {
  with_server(() => {
    ann = engineer("ann")
    route = long_route.replace(`["1"]`, `["1","2"]`)
    expect ann.put("/routes/A1", route).status() == 204
    for lane in ["1", "2"] {
      expect upload(ann, "on{lane}", Upload { lane, file: large_file(5_000) }).status() == 200
    }

    set_disk_fault(:slow(1s))  // so that no worker finishes before the reply
    expect ann.post("/routes/A1/merge", "").status() == 204
    expect upload(ann, "one-more", Upload { file: large_file(1) }).status() == 200
    expect ann.post("/routes/A1/merge", "").status() == 202
    expect ann.put("/routes/A1", route).status() == 202

    // A correction that moves a run changes both lanes.
    expect upload(ann, "one-more", Upload { lane: "2", file: large_file(1) }).status() == 202
  })
}

test "a merge that a power failure cut short is done after the restart" with scenarios {
  with_server(() => {
    ann = engineer_with_route(long_route)
    set_disk_fault(:slow(1s))
    expect upload(ann, "june", Upload { file: large_file() }).status() == 202
    power_loss()
    set_disk_fault(:ok)
    start([])
    expect is_merged_soon(ann)
    expect outline(ann, "/routes/A1/lanes/1?status=gap") == "10001000-20000000 gap"
  })
}

test "a restart resumes every district's merges" with scenarios {
  with_server(() => {
    clients = [engineer("ann"), engineer("bo", "south")]
    for client in clients {
      expect client.put("/routes/A1", long_route.replace(`["1"]`, `["1","2","3","4"]`)).status()
        == 204
      expect upload(client, "june", Upload { lane: "4", file: large_file() }).status() == 202
    }

    wait(1s)
    set_disk_fault(:slow(1s))
    _ = tasks.map_index(2, at => clients[at].post("/routes/A1/merge", ""))
    for client in clients { expect client.get("/routes/A1/lanes/4").status() == 409 }
    power_loss()
    set_disk_fault(:ok)
    start([])
    wait(5s)  // which is well before the first retry
    for client in clients {
      expect outline(client, "/routes/A1/lanes/4?status=gap") == "10001000-20000000 gap"
    }
  })
}

test "one district's backlog doesn't hold up another's merge" with scenarios {
  with_server(() => {
    (north, south) = (List.filled_by(4, at => engineer("north{at}")), engineer("bo", "south"))
    run = Upload { file: large_file() }
    expect south.put("/routes/A1", long_route).status() == 204
    expect upload(south, "june", run).status() == 202
    for at in 0..12 {
      expect north[0].put("/routes/A{at}", long_route).status() == 204
      expect upload(north[0], "run{at}", Upload { ..run, route: "A{at}" }).status() == 202
    }

    wait(1s)
    set_disk_fault(:slow(1s))
    _ = tasks.map_index(12, at => north[at % 4].post("/routes/A{at}/merge", ""))
    expect south.post("/routes/A1/merge", "").status() == 202
    expect is_merged_soon(south)
    statuses = List.filled_by(12, at => north[0].get("/routes/A{at}/lanes/1?limit=1").status())
    expect statuses.count(status => status == 409) >= 4
  })
}

test "engineers who change a lane at once end up with one line that has it all" with scenarios {
  with_server(() => {
    (ann, cy) = (engineer_with_route(), engineer("cy"))
    expect upload(ann, "stale", Upload { start: "bridge" }).status() == 200
    statuses = simulate(only: [], () => tasks.map_index(3, at => match at {
      0 => upload(ann, "june", Upload {}).status()
      1 => upload(cy, "july", Upload { date: "2026-07-01", file: file_of(["0,10,3,3"]) }).status()
      else => cy.delete("/runs/stale").status()
    }))

    expect statuses.all(status => status is 200 | 202 | 204)
    expect outline(ann) == "0-1000 july, 1000-2000 june, 2000-10000 gap"
  })
}

test "whatever fails, a correction that was accepted is merged, and none is half applied"
    with scenarios {
  with_server(() => {
    ann = engineer_with_route()
    expect upload(ann, "june", Upload {}).status() == 200
    corrected = Upload { lane: "2", file: file_of(["0,5,3,3"]) }
    reply = simulate(() => upload(ann, "june", corrected))

    wait(2m)
    is_corrected = ann.get("/runs/june/file").body == corrected.file
    if reply.end is :status(200 | 202) { expect is_corrected }
    lanes = (outline(ann), outline(ann, "/routes/A1/lanes/2"))
    if is_corrected {
      expect lanes == ("0-10000 gap", "0-500 june, 500-10000 gap")
    } else {
      expect lanes == ("0-1000 june, 1000-2000 june, 2000-10000 gap", "0-10000 gap")
    }
  })
}

fn failed_merges(since: scenarios.Checkpoint, lane: Str) -> Int {
  since.log_lines()
    .count(line => line.contains("a merge failed") and line.contains("lane=\"{lane}\""))
}

test "a merge that a full disk refused is tried again every 30 s, with no restart" with scenarios {
  with_server(() => {
    ann = engineer("ann")
    lanes = `["1","2","3","4","5","6"]`
    expect ann.put("/routes/A1", long_route.replace(`["1"]`, lanes)).status() == 204
    expect upload(ann, "june", Upload { lane: "6", file: large_file() }).status() == 202
    wait(1s)

    set_disk_fault(:slow(1s))
    expect ann.post("/routes/A1/merge", "").status() == 202
    set_disk_fault(:full)
    wait(1m)
    expect ann.get("/routes/A1/lanes/6").status() == 409

    since = checkpoint()
    expect becomes_true(31s, () => failed_merges(since, "6") == 1)
    expect consistently(28s, () => failed_merges(since, "6") == 1)
    expect becomes_true(4s, () => failed_merges(since, "6") == 2)

    set_disk_fault(:ok)
    wait(1m)
    expect outline(ann, "/routes/A1/lanes/6?status=gap") == "10001000-20000000 gap"
  })
}
