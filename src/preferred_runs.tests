// Runs that an engineer prefers, through the running server.
import tasks
import server/scenarios { Reply, TestClient, kill, start }
import ./scenes {
  Upload, engineer, engineer_with_route, file_of, line, outline, upload, with_server,
}

const route = `{"start_cm":0,"end_cm":4000,"lanes":["1"],"reference_points":{"west":0,"east":4000}}`

fn out(preferred: Text? = none) -> Upload {
  Upload { preferred, file: file_of(["0,10,1,1", "10,20,,", "20,30,3,3"]) }
}

fn back(preferred: Text? = none) -> Upload {
  file = file_of(["100,95,5,5", "95,85,6,6", "85,75,7,7", "75,65,8,8"])
  Upload { direction: "reverse", start: "east", preferred, file }
}

// Uploads the run, and returns whether the reply says that it's preferred.
fn accepted(client: TestClient, name: Str, run: Upload) -> Text {
  reply = upload(client, name, run)
  expect reply.status() == 200
  reply.json_at("run.preferred")
}

// Returns an engineer who has uploaded `out` as preferred, and then `back`.
fn engineer_who_prefers_out() -> TestClient {
  ann = engineer_with_route(route)
  expect accepted(ann, "out", out("true")) == "true" and accepted(ann, "back", back()) == "false"
  ann
}

// Each run's name, and whether it's preferred.
fn listed(client: TestClient) -> Text {
  reply = client.get("/routes/A1/runs")
  runs = List.filled_by(
    reply.int_at("runs.size"),
    at => "{reply.text_at("runs.{at}.name")} {reply.json_at("runs.{at}.preferred")}",
  )

  runs.sorted().join(", ")
}

test "a run is listed as preferred just if its latest upload said so" with scenarios {
  with_server(() => {
    ann = engineer_who_prefers_out()
    expect listed(ann) == "back false, out true"
    kill()
    start([])
    expect listed(ann) == "back false, out true"

    expect accepted(ann, "back", back("true")) == "true" and listed(ann) == "back true, out true"
    expect accepted(ann, "out", out()) == "false" and listed(ann) == "back true, out false"
    expect accepted(ann, "back", back("false")) == "false"
    expect listed(ann) == "back false, out false"
  })
}

const out_on_top =
  "1 at 0-1000, 8 at 1000-1500, 7 at 1500-2000, 3 at 2000-3000, 6 at 3000-3500, 5 at 3500-4000"

const back_alone = "8 at 500-1500, 7 at 1500-2500, 6 at 2500-3500, 5 at 3500-4000"
const back_on_top = "1 at 0-500, 8 at 500-1500, 7 at 1500-2500, 6 at 2500-3500, 5 at 3500-4000"

test "a preferred run shows over a later upload, except where it measured nothing" with scenarios {
  with_server(() => {
    ann = engineer_who_prefers_out()
    expect line(ann) == out_on_top
    kill()
    start([])
    expect line(ann) == out_on_top
    expect ann.post("/routes/A1/merge", "").status() == 204 and line(ann) == out_on_top
  })
}

test "correcting the other run doesn't hide the preferred one" with scenarios {
  with_server(() => {
    ann = engineer_who_prefers_out()
    corrected = Upload { ..back("false"), file: back().file.replace("8,8", "9,9") }
    expect accepted(ann, "back", corrected) == "false"
    expect line(ann) == out_on_top.replace("8 at", "9 at")
  })
}

test "between two preferred runs, the last upload wins" with scenarios {
  with_server(() => {
    ann = engineer_who_prefers_out()
    expect accepted(ann, "back", back("true")) == "true" and line(ann) == back_on_top
    expect accepted(ann, "out", out("true")) == "true" and line(ann) == out_on_top
  })
}

test "a correction that doesn't say it's preferred is an ordinary upload" with scenarios {
  with_server(() => {
    ann = engineer_who_prefers_out()
    expect accepted(ann, "out", out()) == "false" and line(ann) == out_on_top
    expect accepted(ann, "back", back()) == "false" and line(ann) == back_on_top
  })
}

test "nothing is left of a preferred run once it's withdrawn" with scenarios {
  with_server(() => {
    ann = engineer_who_prefers_out()
    expect ann.delete("/runs/out").status() == 204 and line(ann) == back_alone
    expect outline(ann, "/routes/A1/lanes/1?status=gap") == "0-500 gap"
  })
}

// This is rule 3 in NOTES.md.
test "a later date wins, whichever run is preferred" with scenarios {
  with_server(() => {
    ann = engineer_who_prefers_out()
    for preferred in ["false", "true"] {
      expect accepted(ann, "back", Upload { ..back(preferred), date: "2026-06-02" }) == preferred
      expect accepted(ann, "out", out("true")) == "true" and line(ann) == back_on_top
    }

    expect accepted(ann, "out", out()) == "false"
    expect accepted(ann, "back", Upload { ..back("true"), date: "2026-05-31" }) == "true"
    expect line(ann) == out_on_top
  })
}

test "when engineers correct both runs at once, the one that's now preferred shows" with scenarios {
  with_server(() => {
    ann = engineer_who_prefers_out()
    cy = engineer("cy")
    statuses = simulate(only: [], () => tasks.map_index(2, at => match at {
      0 => upload(ann, "back", back("true")).status()
      else => upload(cy, "out", out()).status()
    }))

    expect statuses.all(status => status is 200 | 202)
    expect listed(ann) == "back true, out false" and line(ann) == back_on_top
  })
}

// A page has its line's revision, so this also shows a merge that made the same line.
fn all_shown(client: TestClient) -> List<Text> {
  ["/routes/A1/runs", "/routes/A1/lanes/1"].map(path => client.get(path).body)
}

fn expect_refusal(reply: Reply) {
  expect reply.status() == 400 and reply.text_at("field") == "preferred"
}

test "`preferred` is exactly true or false, and anything else changes nothing" with scenarios {
  with_server(() => {
    ann = engineer_who_prefers_out()
    before = all_shown(ann)
    for value in ["yes", "True", "", "FALSE", "1", " true", "true\n"] {
      expect_refusal(upload(ann, "back", back(value)))
    }

    expect_refusal(upload(ann, "back", back("true"), [:field("preferred", "true")]))
    expect_refusal(upload(ann, "back", back(), [:file("preferred", "a", "text/plain", "true")]))
    expect all_shown(ann) == before and line(ann) == out_on_top
  })
}
