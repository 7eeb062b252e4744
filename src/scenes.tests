// Helpers for the tests that run the real server on a simulated network, disk and clock.
import json
import server/scenarios { Reply, TestClient, anonymous, as_user }
import ./main

// The clock starts on 2027-03-01, just after 09:00 UTC.
pub fn with_server(scene: fn()) {
  scenarios.run(main.main, settings: ["ADMIN_NAME=root", "ADMIN_PASSWORD=root password"], scene)
}

pub fn sign_up(name: Str) -> TestClient {
  as_user(name).with_login(anonymous().post("/join", "name={name}&password={name}+password", :form))
}

pub fn log_in(name: Str) -> TestClient {
  as_user(name)
    .with_login(anonymous().post("/login", "name={name}&password={name}+password", :form))
}

pub fn set_supply(client: TestClient, machines: Int, licenses: Int) -> Reply {
  client.put("/supply", json.object().put("machines", machines).put("licenses", licenses).finish())
}

// Gives the farm its size, and returns its administrator.
pub fn open_farm(machines: Int, licenses: Int) -> TestClient {
  admin = log_in("root")
  expect set_supply(admin, machines, licenses).status() == 200
  admin
}
