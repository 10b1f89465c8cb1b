// These tests run the real server on a simulated network, disk and clock.
import server/access_test { Customer }
import server/request_search
import server/scenarios { kill, start }
import ./scenes { add_engineer, engineer, log_in, short_route, try_log_in }

fn with_server(scene: fn()) { scenarios.run(main, settings: scenes.server_settings, scene) }

test "only an admin adds and removes engineers" with scenarios {
  with_server(() => {
    (admin, ann) = (log_in("admin"), engineer("ann"))
    expect add_engineer(ann, "bo", "north").status() == 403
    expect add_engineer(admin, "ann", "south").status() == 409
    expect add_engineer(admin, "bo", "no/such").status() == 400

    kill()
    start([])
    listed = admin.get("/engineers")
    expect listed.int_at("engineers.size") == 1
      and listed.text_at("engineers.0.district") == "north"

    path = "/engineers/{listed.text_at("engineers.0.id")}"
    expect ann.delete(path).status() == 403
    expect admin.delete(path).status() == 204
    expect admin.delete(path).status() == 404
    expect ann.post("/logout", "").status() == 401
  })
}

test "an engineer replaces the password that the admin chose" with scenarios {
  with_server(() => {
    change = `{"password":"ann password","new_password":"only ann knows"}`
    expect engineer("ann").post("/password", change).status() == 200
    expect try_log_in("ann", "ann password").status() == 401
    expect try_log_in("ann", "only ann knows").status() == 200
  })
}

test "a route is shared within its district, and hidden from the others" with scenarios {
  with_server(() => {
    (ann, cy, bo) = (engineer("ann"), engineer("cy"), engineer("bo", "south"))
    expect ann.put("/routes/A1", short_route).status() == 204
    expect cy.get("/routes/A1").body == short_route
      and cy.get("/routes").body == `{"routes":["A1"]}`
    expect bo.get("/routes/A1").status() == 404 and bo.delete("/routes/A1").status() == 404
    expect log_in("admin").get("/routes").status() == 403
    expect cy.delete("/routes/A1").status() == 204 and ann.get("/routes/A1").status() == 404
  })
}

test "a route that makes no sense is refused" with scenarios {
  with_server(() => {
    ann = engineer("ann")
    mistakes = [
      (`"start_cm":0`, `"start_cm":-1`, "start_cm"),
      (`"end_cm":10000`, `"end_cm":0`, "end_cm"),
      (`"end_cm":10000`, `"end_cm":200000001`, "end_cm"),
      (`["1","2"]`, `[]`, "lanes"),
      (`["1","2"]`, `["1","1"]`, "lanes"),
      (`"east":10000`, `"east":10001`, "reference_points"),
      (`"east"`, `"west"`, "reference_points"),
    ]

    for (right, wrong, field) in mistakes {
      reply = ann.put("/routes/A1", short_route.replace(right, wrong))
      expect reply.status() == 400 and reply.text_at("field").starts_with(field)
    }
  })
}

// The next two tests find each route by themselves, and copy the requests that are sent here.
fn set_up_district(name: Str) -> Customer {
  admin = log_in("admin")
  owner = engineer(name, district: name)
  spare_id = add_engineer(admin, "{name}-spare", name).text_at("id")
  expect owner.put("/routes/{name}-road", short_route).status() == 204
  Customer {
    people: [owner],
    staff: [admin],
    staff_only: ["/engineers/*"],
    leavers: [(log_in("{name}-spare"), admin.new_request("DELETE", "/engineers/{spare_id}", ""))],
  }
}

test "each route keeps districts apart" with scenarios {
  set_time_limit(5m)
  access_test.run(with_server, set_up_district)
}

test "no sequence of requests breaks a rule" (seed: request_search.Seed) with scenarios {
  request_search.run(with_server, seed, set_up_district)
}
