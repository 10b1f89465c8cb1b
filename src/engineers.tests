// Adding and removing engineers, and their passwords, through the running server.
import server/scenarios { checkpoint, kill, start }
import ./scenes {
  Upload, add_engineer, engineer, engineer_with_route, log_in, outline, try_log_in, upload,
  with_server,
}

test "only an admin adds and removes engineers" with scenarios {
  with_server(() => {
    (admin, ann) = (log_in("admin"), engineer("ann"))
    expect add_engineer(ann, "bo", "north").status() == 403
    expect add_engineer(admin, "ann", "south").status() == 409
    expect add_engineer(admin, "bo", "no/such").status() == 400

    kill()
    start([])
    listed = admin.get("/engineers")
    expect listed.int_at("engineers.size") == 1
      and listed.text_at("engineers.0.district") == "north"

    path = "/engineers/{listed.text_at("engineers.0.id")}"
    expect ann.delete(path).status() == 403
    expect admin.delete(path).status() == 204
    expect admin.delete(path).status() == 404
    expect ann.post("/logout", "").status() == 401
  })
}

test "a removed engineer's runs stay with the district" with scenarios {
  with_server(() => {
    (admin, ann, cy) = (log_in("admin"), engineer_with_route(), engineer("cy"))
    expect upload(ann, "june", Upload {}).status() == 200
    path = "/engineers/{admin.get("/engineers").text_at("engineers.0.id")}"
    expect admin.delete(path).status() == 204 and ann.get("/runs/june/file").status() == 401
    expect cy.get("/runs/june/file").body == Upload {}.file
    expect outline(cy) == "0-1000 june, 1000-2000 june, 2000-10000 gap"
  })
}

// So that a removal can be done again after a backup is restored.
test "the audit log says which run, route or engineer was removed" with scenarios {
  with_server(() => {
    (admin, ann) = (log_in("admin"), engineer_with_route())
    expect upload(ann, "june", Upload {}).status() == 200
    id = admin.get("/engineers").text_at("engineers.0.id")
    for (client, kind, name) in [
      (ann, "runs", "june"),
      (ann, "routes", "A1"),
      (admin, "engineers", id[..]),
    ] {
      since = checkpoint()
      expect client.delete("/{kind}/{name}").status() == 204
      expect since.log_lines()
        .any(line => line.contains("DELETE /{kind}") and line.ends_with(" on {name}"))
    }
  })
}

test "an engineer replaces the password that the admin chose" with scenarios {
  with_server(() => {
    change = `{"password":"ann password","new_password":"only ann knows"}`
    expect engineer("ann").post("/password", change).status() == 200
    expect try_log_in("ann", "ann password").status() == 401
    expect try_log_in("ann", "only ann knows").status() == 200
  })
}

test "a password that's too short is refused in the library's words" with scenarios {
  with_server(() => {
    refused = engineer("ann").post("/password", `{"password":"ann password","new_password":"x"}`)
    expect refused.text_at("message") == "the password is too short. It needs at least 8 characters"
  })
}
