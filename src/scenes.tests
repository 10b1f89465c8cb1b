// What the tests of the running server share.
import json
import server/scenarios { Reply, TestClient, anonymous, as_user }

pub const server_settings: List<Text> = ["ADMIN_NAME=admin", "ADMIN_PASSWORD=admin password"]

pub fn try_log_in(name: Str, password: Str) -> Reply {
  anonymous().post("/login", json.object().put("name", name).put("password", password).finish())
}

pub fn log_in(name: Str) -> TestClient {
  as_user(name).with_login(try_log_in(name, "{name} password"))
}

pub fn add_engineer(by: TestClient, name: Str, district: Str) -> Reply {
  account = json.object().put("name", name).put("password", "{name} password")
  by.post("/engineers", account.put("district", district).finish())
}

// Returns a new engineer, who is logged in.
pub fn engineer(name: Str, district: Str = "north") -> TestClient {
  expect add_engineer(log_in("admin"), name, district).status() == 201
  log_in(name)
}

// It's 100 m long, and has a reference point at each end and in the middle.
pub const short_route = `{"start_cm":0,"end_cm":10000,"lanes":["1","2"],"reference_points":{"west":0,"bridge":5000,"east":10000}}`
