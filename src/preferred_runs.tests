// Runs that an engineer prefers, through the running server.
import server/scenarios { Reply, TestClient, kill, start }
import ./main
import ./scenes { Upload, engineer, file_of, upload }

const route = `{"start_cm":0,"end_cm":4000,"lanes":["1"],"reference_points":{"west":0,"east":4000}}`

fn out(preferred: Text? = none) -> Upload {
  Upload { preferred, file: file_of(["0,10,1,1", "10,20,,", "20,30,3,3"]) }
}

fn back(preferred: Text? = none) -> Upload {
  file = file_of(["100,95,5,5", "95,85,6,6", "85,75,7,7", "75,65,8,8"])
  Upload { direction: "reverse", start: "east", preferred, file }
}

// Uploads the run, and returns whether the reply says that it's preferred.
fn accepted(client: TestClient, name: Str, run: Upload) -> Text {
  reply = upload(client, name, run)
  expect reply.status() == 200
  reply.json_at("run.preferred")
}

// The scene is given an engineer who has uploaded `out` as preferred, and then `back`.
fn with_out_preferred(scene: fn(TestClient)) {
  scenarios.run(main.main, settings: scenes.server_settings, () => {
    ann = engineer("ann")
    expect ann.put("/routes/A1", route).status() == 204
    expect accepted(ann, "out", out("true")) == "true" and accepted(ann, "back", back()) == "false"
    scene(ann)
  })
}

// Each run's name, and whether it's preferred.
fn listed(client: TestClient) -> Text {
  reply = client.get("/routes/A1/runs")
  runs = List.filled_by(
    reply.int_at("runs.size"),
    at => "{reply.text_at("runs.{at}.name")} {reply.json_at("runs.{at}.preferred")}",
  )

  runs.sorted().join(", ")
}

test "a run is listed as preferred just if its latest upload said so" with scenarios {
  with_out_preferred(ann => {
    expect listed(ann) == "back false, out true"
    kill()
    start([])
    expect listed(ann) == "back false, out true"

    expect accepted(ann, "back", back("true")) == "true" and listed(ann) == "back true, out true"
    expect accepted(ann, "out", out()) == "false" and listed(ann) == "back true, out false"
    expect accepted(ann, "back", back("false")) == "false"
    expect listed(ann) == "back false, out false"
  })
}

// A page has its line's revision, so this also shows a merge that made the same line.
fn all_shown(client: TestClient) -> List<Text> {
  ["/routes/A1/runs", "/routes/A1/lanes/1"].map(path => client.get(path).body)
}

fn expect_refusal(reply: Reply) {
  expect reply.status() == 400 and reply.text_at("field") == "preferred"
}

test "`preferred` is exactly true or false, and anything else changes nothing" with scenarios {
  with_out_preferred(ann => {
    before = all_shown(ann)
    for value in ["yes", "True", "", "FALSE", "1", " true", "true\n"] {
      expect_refusal(upload(ann, "back", back(value)))
    }

    expect_refusal(upload(ann, "back", back("true"), [:field("preferred", "true")]))
    expect_refusal(upload(ann, "back", back(), [:file("preferred", "a", "text/plain", "true")]))
    expect all_shown(ann) == before
  })
}
