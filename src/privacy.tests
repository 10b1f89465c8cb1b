// What one district can learn of another, through the running server.
import json
import server/scenarios { Reply, TestClient, anonymous }
import server/two_worlds
import ./scenes { Upload, engineer, engineer_with_route, log_in, short_route, upload, with_server }

test "a route is shared within its district, and hidden from the others" with scenarios {
  with_server(() => {
    (ann, cy, bo) = (engineer("ann"), engineer("cy"), engineer("bo", "south"))
    expect ann.put("/routes/A1", short_route).status() == 204
    expect cy.get("/routes/A1").body == short_route
      and cy.get("/routes").body == `{"routes":["A1"]}`
    expect bo.get("/routes/A1").status() == 404 and bo.delete("/routes/A1").status() == 404
    expect log_in("admin").get("/routes").status() == 403
    expect cy.delete("/routes/A1").status() == 204 and ann.get("/routes/A1").status() == 404
  })
}

// This gives two_worlds a request to copy. It ends the client's session, so it returns a new one.
fn after_new_password(name: Str, client: TestClient) -> TestClient {
  same = json.object().put("password", "{name} password").put("new_password", "{name} password")
  expect client.post("/password", same.finish()).status() == 200
  log_in(name)
}

// Runs one scene with Ann's change and without it. Bo is in another district, which uses the same
// names for its route and its run.
fn expect_to_hide(change: concurrent fn(TestClient) -> Reply) {
  two_worlds.run(with_server, worlds => {
    ann = engineer_with_route()
    bo = after_new_password("bo", engineer("bo", "south"))
    admin = after_new_password("admin", log_in("admin"))
    expect upload(ann, "may", Upload { start: "bridge" }).status() == 200
    _ = worlds.secretly(owner: ann, outsiders: [bo, admin, anonymous()], () => change(ann))

    expect bo.put("/routes/A1", short_route).status() == 204
    expect upload(bo, "june", Upload { date: "2025-06-01" }).status() == 200
    worlds.also_get(["/routes/A1/lanes/1?limit=1", "/routes/A1/condition.csv?status=gap"])
  })
}

test "nobody outside a district can tell that it uploaded a run" with scenarios {
  expect_to_hide(ann => upload(ann, "june", Upload {}))
}

test "nobody outside a district can tell that it described a route" with scenarios {
  expect_to_hide(ann => ann.put("/routes/A2", short_route))
}
