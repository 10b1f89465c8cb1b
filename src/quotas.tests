// A district's room for files, through a running server that gives it very little.
import server/attachments
import server/scenarios
import ./main
import ./scenes { Upload, engineer, engineer_with_route, short_route, upload }

// slow/limits.py fills this much, which is too much for a scene.
expect main.room_for_files.max_bytes_per_owner == 1_073_741_824
  and main.room_for_files.max_files_per_owner == 100_000

fn serve_with_little_room() -> u8 {
  main.serve(attachments.Options { max_bytes_per_owner: 500, max_files_per_owner: 3 }) catch _ {
    return 1
  }

  0
}

fn with_little_room(scene: fn()) {
  scenarios.run(serve_with_little_room, settings: scenes.server_settings, scene)
}

// A run with one reading, whose file a note pads to `size` bytes.
fn run_of_size(size: Size, value: Int = 1) -> Upload {
  start = "from_m,to_m,roughness_iri,rutting_mm,notes\n0,10,{value},{value},"
  Upload { file: start.pad_end(size, 'x') }
}

test "a district's engineers share its room for files, and use none of another's" with scenarios {
  // Two large files use all of its bytes, and three small ones are all that it may have.
  (count, size) = each((2, 250), (3, 100))
  with_little_room(() => {
    (ann, cy, bo) = (engineer_with_route(), engineer("cy"), engineer("bo", "south"))
    run = run_of_size(size)
    expect upload(cy, "run0", run).status() == 200
    for number in 1..count { expect upload(ann, "run{number}", run).status() == 200 }
    for client in [ann, cy] {
      refused = upload(client, "extra", run)
      expect refused.status() == 403 and refused.text_at("error") == "over_quota"
      expect refused.text_at("message")
        == "Your district has no room for this file. Withdraw an old run."
    }

    expect bo.put("/routes/A1", short_route).status() == 204
    for number in 0..count { expect upload(bo, "run{number}", run).status() == 200 }

    // A full district can still correct a run, and makes room by withdrawing one.
    corrected = upload(ann, "run1", run_of_size(size, value: 3))
    expect corrected.status() == 200 and corrected.json_at("replaced") == "true"
    expect ann.delete("/runs/run0").status() == 204
    expect upload(cy, "extra", run).status() == 200
  })
}

type RunNumber = Int where 0 <= it <= 4
type FileBytes = Int where 60 <= it <= 510
type FileStep = upload(RunNumber, FileBytes) | withdraw(RunNumber)

// The district starts with all three of its files, so that the steps meet both limits.
test "an upload is refused, in plain words, just if its district would have too much" (
  steps: [FileStep; 12],
) with scenarios {
  with_little_room(() => {
    ann = engineer_with_route()
    var sizes = Map<Int, Int>()
    for step in List.filled_by(3, number => FileStep.upload(number, 100)) + steps {
      match step {
        :upload(number, size) => {
          reply = upload(ann, "run{number}", run_of_size(size))
          var after = copy sizes
          after[number] = size
          if after.size <= 3 and after.values().sum() <= 500 {
            expect reply.status() == 200
            sizes = after
          } else {
            expect reply.status() == 403 and reply.text_at("error") == "over_quota"
            expect reply.text_at("message").contains("Withdraw an old run")
          }
        }
        :withdraw(number) => {
          expected = if sizes.swap_remove(number) is none { 404 } else { 204 }
          expect ann.delete("/runs/run{number}").status() == expected
        }
      }
    }
  })
}
