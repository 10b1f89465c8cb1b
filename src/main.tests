// The tests that try every route of the running server. They find each route by themselves.
import server/access_test { Customer }
import server/request_search
import server/scenarios
import ./scenes { Upload, add_engineer, engineer, log_in, short_route, upload, with_server }

// Both tests copy the requests that are sent here.
fn set_up_district(name: Str) -> Customer {
  admin = log_in("admin")
  owner = engineer(name, district: name)
  spare_id = add_engineer(admin, "{name}-spare", name).text_at("id")
  expect owner.put("/routes/{name}-road", short_route.replace("bridge", name)).status() == 204
  file = "from_m,to_m,roughness_iri,rutting_mm,driver,reference_point\n0,10,1,1,{name},\n50,60,,,{name},{name}\n"
  expect upload(owner, "{name}-run", Upload { route: "{name}-road", file }).status() == 200
  Customer {
    people: [owner],
    staff: [admin],
    staff_only: ["/engineers/*"],
    leavers: [(log_in("{name}-spare"), admin.new_request("DELETE", "/engineers/{spare_id}", ""))],
  }
}

test "each route keeps districts apart" with scenarios {
  set_time_limit(5m)
  access_test.run(with_server, set_up_district)
}

test "no sequence of requests breaks a rule" (seed: request_search.Seed) with scenarios {
  set_time_limit(2m)
  request_search.run(with_server, seed, set_up_district)
}
