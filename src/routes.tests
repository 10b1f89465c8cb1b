// Describing and changing a route, through the running server.
import json
import server/scenarios
import ./scenes {
  Upload, engineer, engineer_with_route, outline, short_route, tiny_route, upload, with_server,
}

test "a route that makes no sense is refused" with scenarios {
  with_server(() => {
    ann = engineer("ann")
    mistakes = [
      (`"start_cm":0`, `"start_cm":-1`, "start_cm"),
      (`"end_cm":10000`, `"end_cm":0`, "end_cm"),
      (`"end_cm":10000`, `"end_cm":200000001`, "end_cm"),
      (`["1","2"]`, `[]`, "lanes"),
      (`["1","2"]`, `["1","1"]`, "lanes"),
      (`"east":10000`, `"east":10001`, "reference_points"),
      (`"start_cm":0`, `"start_cm":1`, "reference_points"),
      (`"east"`, `"west"`, "reference_points"),
    ]

    for (right, wrong, field) in mistakes {
      reply = ann.put("/routes/A1", short_route.replace(right, wrong))
      expect reply.status() == 400 and reply.text_at("field").starts_with(field)
    }
  })
}

test "the longest and widest route is shown and downloaded whole, and no wider one" with scenarios {
  with_server(() => {
    ann = engineer("ann")
    lanes = List.filled_by(33, at => "{at}")
    template = `{"start_cm":7,"end_cm":200000007,"lanes":LANES,"reference_points":{"west":7}}`
    refused = ann.put("/routes/A1", template.replace("LANES", json.encode(lanes)))
    expect refused.text_at("field") == "lanes"

    widest = template.replace("LANES", json.encode(copy lanes[..32]))
    expect ann.put("/routes/A1", widest).status() == 204 and ann.get("/routes/A1").body == widest
    expect ann.get("/routes/A1/condition.csv").body.lines()[1..].join("\n")
      == lanes[..32].map(lane => "A1,{lane},7,200000007,gap,,,,").join("\n")
  })
}

test "a route can't change so as to strand a run" with scenarios {
  with_server(() => {
    ann = engineer_with_route()
    expect upload(ann, "june", Upload {}).status() == 200
    for (before, after) in [(`"1"`, `"3"`), (`"west"`, `"w"`), (`"west":0`, `"west":10000`)] {
      expect ann.put("/routes/A1", short_route.replace(before, after)).status() == 409
    }

    expect ann.delete("/routes/A1").status() == 409
    expect ann.put("/routes/A1", short_route.replace(`"west":0`, `"west":9999`)).status() == 204
  })
}

test "a change to a route merges it again" with scenarios {
  with_server(() => {
    ann = engineer_with_route()
    expect upload(ann, "june", Upload {}).status() == 200
    changed = `{"start_cm":100,"end_cm":1500,"lanes":["1"],"reference_points":{"west":250}}`
    expect ann.put("/routes/A1", changed).status() == 204
    expect outline(ann) == "100-250 gap, 250-1250 june, 1250-1500 june"
    expect ann.get("/routes/A1/lanes/2").status() == 404
  })
}

test "a late retry describes the route again, even with a key" with scenarios {
  with_server(() => {
    (ann, bob) = (engineer("ann"), engineer("bob"))
    keyed = ann.with_header("Idempotency-Key", "k2")
    expect keyed.put("/routes/A1", tiny_route).status() == 204
    expect bob.put("/routes/A1", tiny_route.replace("4000", "5000")).status() == 204
    expect keyed.put("/routes/A1", tiny_route).status() == 204 and outline(ann) == "0-4000 gap"
  })
}
