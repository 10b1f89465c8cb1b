// Whatever the built server had the memory to save, it has the memory to read back. This fills it
// with each kind of data, kills it, and starts it again with the same limit.
import exec
import json
import web
import ./built

// What's added over and over: a route with this many reference points, and a run on it. A list
// that grows as it's read wastes the most if its size is just over a power of two.
data Filling { folder: Setting, points: Size, readings: Size, marks: Size = 0 }

fn Filling.start(self) -> exec.Child {
  built.start([
    exec.EnvVar { name: "DATA", value: @folder },
    exec.EnvVar { name: "STET_MEMORY", value: "96M" },
  ])
}

// Adds routes and runs until there's no more room, and returns how many runs were accepted.
fn Filling.fill(self, api: web.Client) -> Int {
  points = json.encode(Map.of_pairs(List.filled_by(@points, at => ("km {at}", at * 1_000))))
  route = `{"start_cm":0,"end_cm":200000000,"lanes":["1"],"reference_points":POINTS}`.replace(
    "POINTS",
    points,
  )
  var file = "from_m,to_m,roughness_iri,rutting_mm,reference_point\n"
  for row in 0..max(@readings, @marks) {
    values = if row < @readings { "1,1" } else { "," }
    file.add("{row * 10},{row * 10 + 10},{values},{if row < @marks { "km {row}" } else { "" }}\n")
  }

  var count = 0
  loop {
    var status = built.put(api, "/routes/A{count}", :json(route))
    if status == 204 {
      status =
        built.upload(api, "run{count}", built.Upload { route: "A{count}", start: "km 0", file })
      if status == 202 { return count + 1 }  // There was room for the run, but not for its line.
    }

    match status {
      200 => count += 1
      202 | 507 => return count
      else => panic("filling the server got {status}")
    }
  }
}

fn Filling.restart_when_full(self) {
  var server = @start()
  api = built.engineer()
  count = @fill(api)
  if count < 100 { panic("there was room for only {count} runs") }

  _ = exec.stop(server, :kill, 0s)
  server = @start()

  // Once there's room, the last upload is merged too. The restart saves waiting for a retry.
  for number in 0..count / 4 {
    // Every other withdrawal has a key, which has to be stored though memory is full.
    key = "k{number}"
    headers: List<(Str, Str)> = if number % 2 == 0 { [("idempotency-key", key)] } else { [] }
    _ = api.request("/runs/run{number}", web.Request { method: "DELETE", headers })
    _ = api.request("/routes/A{number}", web.Request { method: "DELETE" })
  }

  built.stop(server)
  server = @start()
  for number in count / 4..count { built.wait_for_merge(api, "A{number}") }
  built.stop(server)
}

fn main() {
  Filling { folder: "points", points: 1_025, readings: 1 }.restart_when_full()
  Filling { folder: "marks", points: 1_025, readings: 1, marks: 1_025 }.restart_when_full()
  Filling { folder: "short-lines", points: 1, readings: 1_025 }.restart_when_full()
  Filling { folder: "lines", points: 1, readings: 2_100 }.restart_when_full()
  Filling { folder: "long-lines", points: 1, readings: 9_100 }.restart_when_full()
}
