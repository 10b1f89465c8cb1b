// These tests run the real server on a simulated network, disk and clock.
import server/access_test { Customer }
import server/request_search
import server/scenarios
import ./scenes {
  Upload, add_engineer, engineer, engineer_with_route, file_of, log_in, short_route, upload,
  with_server,
}

// slow/limits.py fills this much, which is too much for a scene.
expect room_for_files.max_bytes_per_owner == 1_073_741_824
  and room_for_files.max_files_per_owner == 100_000

fn serve_with_room_for_two_files() -> u8 {
  serve(attachments.Options { max_bytes_per_owner: 2 * Upload {}.file.size }) catch _ { return 1 }
  0
}

test "a district's engineers share its room for files, and use none of another's" with scenarios {
  scenarios.run(serve_with_room_for_two_files, settings: scenes.server_settings, () => {
    (ann, cy, bo) = (engineer_with_route(), engineer("cy"), engineer("bo", "south"))
    expect upload(ann, "june", Upload {}).status() == 200
    expect upload(cy, "july", Upload {}).status() == 200
    refused = upload(cy, "august", Upload {})
    expect refused.status() == 403 and refused.text_at("error") == "over_quota"

    expect bo.put("/routes/A1", short_route).status() == 204
    for name in ["june", "july"] { expect upload(bo, name, Upload {}).status() == 200 }

    // A full district can still correct a run, and makes room by withdrawing one.
    expect upload(ann, "june", Upload { file: file_of(["0,10,3,3", "10,20,4,4"]) }).status() == 200
    expect ann.delete("/runs/july").status() == 204
    expect upload(cy, "august", Upload {}).status() == 200
  })
}

fn serve_with_little_room() -> u8 {
  serve(attachments.Options { max_bytes_per_owner: 500, max_files_per_owner: 3 }) catch _ {
    return 1
  }

  0
}

test "a district that has all the files that it may is told so" with scenarios {
  scenarios.run(serve_with_little_room, settings: scenes.server_settings, () => {
    (ann, bo) = (engineer_with_route(), engineer("bo", "south"))
    for name in ["may", "june", "july"] { expect upload(ann, name, Upload {}).status() == 200 }
    refused = upload(ann, "august", Upload {})
    expect refused.status() == 403 and refused.text_at("error") == "over_quota"
    expect refused.text_at("message")
      == "Your district has no room for this file. Withdraw an old run."

    expect upload(ann, "june", Upload {}).json_at("replaced") == "true"
    expect bo.put("/routes/A1", short_route).status() == 204
    expect upload(bo, "august", Upload {}).status() == 200
    expect ann.delete("/runs/may").status() == 204
    expect upload(ann, "august", Upload {}).status() == 200
  })
}

type RunNumber = Int where 0 <= it <= 4
type FileBytes = Int where 60 <= it <= 510
type FileStep = upload(RunNumber, FileBytes) | withdraw(RunNumber)

// The district starts with all three of its files, so that the steps meet both limits.
test "an upload is refused, in plain words, just if its district would have too much" (
  steps: [FileStep; 12],
) with scenarios {
  scenarios.run(serve_with_little_room, settings: scenes.server_settings, () => {
    ann = engineer_with_route()
    var sizes = Map<Int, Int>()
    for step in List.filled_by(3, number => FileStep.upload(number, 100)) + steps {
      match step {
        :upload(number, size) => {
          file = "from_m,to_m,roughness_iri,rutting_mm,notes\n0,10,1,1,".pad_end(size, 'x')
          reply = upload(ann, "run{number}", Upload { file })
          var after = copy sizes
          after[number] = size
          if after.size <= 3 and after.values().sum() <= 500 {
            expect reply.status() == 200
            sizes = after
          } else {
            expect reply.status() == 403 and reply.text_at("error") == "over_quota"
            expect reply.text_at("message").contains("Withdraw an old run")
          }
        }
        :withdraw(number) => {
          expected = if sizes.swap_remove(number) is none { 404 } else { 204 }
          expect ann.delete("/runs/run{number}").status() == expected
        }
      }
    }
  })
}

// The next two tests find each route by themselves, and copy the requests that are sent here.
fn set_up_district(name: Str) -> Customer {
  admin = log_in("admin")
  owner = engineer(name, district: name)
  spare_id = add_engineer(admin, "{name}-spare", name).text_at("id")
  expect owner.put("/routes/{name}-road", short_route.replace("bridge", name)).status() == 204
  file = "from_m,to_m,roughness_iri,rutting_mm,driver,reference_point\n0,10,1,1,{name},\n50,60,,,{name},{name}\n"
  expect upload(owner, "{name}-run", Upload { route: "{name}-road", file }).status() == 200
  Customer {
    people: [owner],
    staff: [admin],
    staff_only: ["/engineers/*"],
    leavers: [(log_in("{name}-spare"), admin.new_request("DELETE", "/engineers/{spare_id}", ""))],
  }
}

test "each route keeps districts apart" with scenarios {
  set_time_limit(5m)
  access_test.run(with_server, set_up_district)
}

test "no sequence of requests breaks a rule" (seed: request_search.Seed) with scenarios {
  set_time_limit(2m)
  request_search.run(with_server, seed, set_up_district)
}
