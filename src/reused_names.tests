// What happens when a district uses a run's name again, through the running server.
import tasks
import server/scenarios { TestClient, kill, move_clock, set_disk_fault, start, wait }
import ./scenes {
  Upload, engineer, engineer_with_route, file_of, is_merged_soon, large_file, line, log_in,
  long_route, outline, tiny_route, upload, with_server,
}

const route = `{"start_cm":0,"end_cm":2000,"lanes":["1","2"],"reference_points":{"west":0}}`

// A run with one reading, whose two values are `value`.
fn run_on(route_name: Str, value: Int) -> Upload {
  Upload { route: route_name, file: file_of(["0,10,{value},{value}"]) }
}

fn describe_routes(client: TestClient) {
  for name in ["A1", "B2"] { expect client.put("/routes/{name}", route).status() == 204 }
}

// Returns Ann and Bob, whose district has the routes A1 and B2, and no runs.
fn colleagues() -> (TestClient, TestClient) {
  (ann, bob) = (engineer("ann"), engineer("bob"))
  describe_routes(ann)
  (ann, bob)
}

fn run_count(client: TestClient, route_name: Str) -> Int {
  client.get("/routes/{route_name}/runs").int_at("runs.size")
}

// A1 shows the run `june`, and its file downloads.
fn expect_june_with(client: TestClient, value: Int) {
  expect line(client) == "{value} at 0-1000"
  expect client.get("/runs/june/file").body == run_on("A1", value).file
}

test "a name that's in use on another route is refused, and nothing changes" with scenarios {
  with_server(() => {
    (ann, bob) = colleagues()
    expect upload(ann, "june", run_on("A1", 1)).status() == 200
    refused = upload(bob, "june", run_on("B2", 2))
    expect refused.status() == 409 and refused.text_at("error") == "name_in_use"
    expect refused.text_at("message")
      == "A run on the route A1 has this name. Choose another, or withdraw that run first."
    expect_june_with(ann, 1)
    expect run_count(ann, "B2") == 0 and outline(ann, "/routes/B2/lanes/1") == "0-2000 gap"

    outsider = engineer("cy", "south")
    describe_routes(outsider)
    expect upload(outsider, "june", run_on("B2", 2)).status() == 200
  })
}

test "names that differ only in case are different runs" with scenarios {
  with_server(() => {
    ann = engineer_with_route(tiny_route)
    expect upload(ann, "june", run_on("A1", 1)).status() == 200
    second = upload(ann, "June", Upload { ..run_on("A1", 2), start: "bridge" })
    expect second.json_at("replaced") == "false" and line(ann) == "1 at 0-1000, 2 at 2000-3000"
  })
}

test "a bad upload gets 400, even if its name is in use on another route" with scenarios {
  with_server(() => {
    (ann, bob) = colleagues()
    expect upload(ann, "june", run_on("A1", 1)).status() == 200
    for run in [
      Upload { ..run_on("B2", 2), date: "1969-12-31" },
      Upload { ..run_on("B2", 2), lane: "3" },
      Upload { ..run_on("B2", 2), start: "east" },
      Upload { route: "B2", file: "" },
      Upload { route: "B2", file: file_of(["0,10,1,1", "900,910,1,1"]) },
      run_on("C3", 2),
    ] {
      expect upload(bob, "june", run).status() == 400
    }
  })
}

test "a run moves to another lane by a correction, and to another route once it's withdrawn"
    with scenarios {
  with_server(() => {
    (ann, bob) = colleagues()
    expect upload(ann, "june", run_on("A1", 1)).status() == 200
    corrected = upload(bob, "june", Upload { ..run_on("A1", 2), lane: "2" })
    expect corrected.status() == 200 and corrected.json_at("replaced") == "true"
    expect outline(ann) == "0-2000 gap" and line(ann) == "2 at 0-1000"
    expect outline(ann, "/routes/A1/lanes/2") == "0-1000 june, 1000-2000 gap"

    expect bob.delete("/runs/june").status() == 204
    moved = upload(bob, "june", run_on("B2", 2))
    expect moved.status() == 200 and moved.json_at("replaced") == "false"
  })
}

test "of two uploads of one name to different routes at once, just one is kept" with scenarios {
  with_server(() => {
    (ann, bob) = colleagues()
    (clients, routes) = ([ann, bob], ["A1", "B2"])
    statuses = simulate(only: [], () => {
      tasks.map_index(2, at => upload(clients[at], "july", run_on(routes[at], 1)).status())
    })

    expect statuses.sorted() == [200, 409]
    for at, status in statuses {
      expect run_count(ann, routes[at]) == if status == 200 { 1 } else { 0 }
    }
  })
}

fn withdraw_june(client: TestClient, key: Str) -> Int {
  client.with_header("Idempotency-Key", key).delete("/runs/june").status()
}

test "a repeated withdrawal leaves a newer run of that name alone" with scenarios {
  (restarts, last_key) = (each(false, true), each(some("k2"), none))
  with_server(() => {
    (ann, bob) = colleagues()
    expect upload(ann, "june", run_on("A1", 1)).status() == 200
    expect withdraw_june(ann, "k1") == 204 and outline(ann) == "0-2000 gap"
    expect upload(bob, "june", run_on("A1", 3)).status() == 200
    if restarts {
      kill()
      start([])
    }

    expect withdraw_june(ann, "k1") == 204
    expect_june_with(ann, 3)

    sender = if last_key is some(key) { ann.with_header("Idempotency-Key", key) } else { ann }
    expect sender.delete("/runs/june").status() == 204
    expect outline(ann) == "0-2000 gap" and ann.get("/runs/june/file").status() == 404
  })
}

test "a key belongs to the account that sent it" with scenarios {
  with_server(() => {
    (ann, bob) = (engineer_with_route(tiny_route), engineer("bob"))
    expect upload(ann, "june", run_on("A1", 1)).status() == 200 and withdraw_june(ann, "k1") == 204
    expect upload(ann, "june", run_on("A1", 2)).status() == 200 and withdraw_june(ann, "k1") == 204
    expect_june_with(ann, 2)
    expect withdraw_june(bob, "k1") == 204 and outline(ann) == "0-4000 gap"
  })
}

test "a withdrawal's key is still honored ten years later" with scenarios {
  with_server(() => {
    (ann, bob) = colleagues()
    expect upload(ann, "june", run_on("A1", 1)).status() == 200 and withdraw_june(ann, "k1") == 204
    expect upload(bob, "june", run_on("A1", 3)).status() == 200
    move_clock(24h * 3_653)
    wait(48h)  // so that the store's upkeep has run

    again = log_in("ann")
    expect withdraw_june(again, "k1") == 204
    expect_june_with(again, 3)
  })
}

test "whatever fails, a withdrawal that's retried removes one run, and its lane is merged"
    with scenarios {
  with_server(() => {
    (ann, bob) = colleagues()
    expect upload(ann, "june", run_on("A1", 1)).status() == 200
    _ = simulate(() => ann.with_header("Idempotency-Key", "k1").delete("/runs/june"))

    wait(2m)
    expect withdraw_june(ann, "k1") == 204 and outline(ann) == "0-2000 gap"
    expect upload(bob, "june", run_on("A1", 3)).status() == 200
    expect withdraw_june(ann, "k1") == 204
    expect_june_with(ann, 3)
  })
}

test "two copies of a withdrawal that race an upload remove one run" with scenarios {
  delay = each(0s, 1s)  // An upload has more to do, so it needs a head start to come first.
  with_server(() => {
    (ann, bob) = colleagues()
    expect upload(ann, "june", run_on("A1", 1)).status() == 200
    replies = simulate(only: [], () => tasks.map_index(3, at => {
      if at == 1 { return upload(bob, "june", run_on("A1", 3)) }

      _ = tasks.sleep(delay)
      ann.with_header("Idempotency-Key", "k1").delete("/runs/june")
    }))

    expect replies.all(reply => reply.status() is 200 | 202 | 204)
    if replies[1].json_at("replaced") == "true" {
      expect outline(ann) == "0-2000 gap"
    } else {
      expect_june_with(ann, 3)
    }
  })
}

test "a withdrawal from a large lane gets 202, as does its repeat until the lane is merged"
    with scenarios {
  with_server(() => {
    (ann, _) = colleagues()
    expect ann.put("/routes/A1", long_route).status() == 204
    expect upload(ann, "june", run_on("A1", 1)).status() == 200
    expect upload(ann, "may", Upload { date: "2026-05-01", file: large_file() }).status() == 202
    expect is_merged_soon(ann)

    set_disk_fault(:slow(1s))
    expect tasks.map_index(2, _ => withdraw_june(ann, "k1")) == [202, 202]
    wait(5s)  // which is well before the first retry
    expect outline(ann, "/routes/A1/lanes/1?limit=1") == "0-1000 may"
    expect withdraw_june(ann, "k1") == 204
  })
}

test "deleting a route, and adding or removing an engineer, honor the key too" with scenarios {
  with_server(() => {
    (ann, _) = colleagues()
    (keyed, admin) = (ann.with_header("Idempotency-Key", "k1"), log_in("admin"))
    expect keyed.delete("/routes/A1").status() == 204
    describe_routes(ann)
    expect keyed.delete("/routes/A1").status() == 204 and ann.get("/routes/A1").status() == 200
    expect keyed.delete("/runs/june").text_at("error") == "key_reused"

    adder = admin.with_header("Idempotency-Key", "k1")
    path = "/engineers/{scenes.add_engineer(adder, "cy", "north").text_at("id")}"
    expect scenes.add_engineer(adder, "cy", "north").text_at("error") == "already_done"
    for _ in 0..2 {
      expect admin.with_header("Idempotency-Key", "k2").delete(path).status() == 204
    }
  })
}

test "a late retry of an upload is a correction, even with a key" with scenarios {
  with_server(() => {
    (ann, bob) = colleagues()
    keyed = ann.with_header("Idempotency-Key", "k1")
    expect upload(keyed, "june", run_on("A1", 1)).status() == 200
    expect upload(bob, "june", run_on("A1", 3)).status() == 200
    expect upload(keyed, "june", run_on("A1", 1)).json_at("replaced") == "true"
    expect_june_with(ann, 1)
  })
}
