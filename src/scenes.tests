// Helpers for the tests that run the real server on a simulated network, disk and clock.
import json
import server/scenarios { Reply, TestClient, anonymous, as_user, set_disk_fault }
import ./main

const admin_name = "ADMIN_NAME=root"
const admin_password = "ADMIN_PASSWORD=root password"

// The clock starts on 2027-03-01, just after 09:00 UTC.
pub fn with_server(scene: fn()) {
  scenarios.run(main.main, settings: [admin_name, admin_password], scene)
}

pub fn with_turns_of(ms: Int, scene: fn()) {
  scenarios.run(main.main, settings: [admin_name, admin_password, "TURN_MS={ms}"], scene)
}

// The data folder begins with these files, each a name and its contents.
pub fn with_saved_data(files: [(Str, [u8])], scene: fn()) {
  scenarios.run(main.main, autostart: false, settings: [admin_name, admin_password], () => {
    for (name, contents) in files { scenarios.write_file("data/{name}", contents) }
    scenarios.start([])
    scene()
  })
}

pub fn sign_up(name: Str) -> TestClient {
  as_user(name).with_login(anonymous().post("/join", "name={name}&password={name}+password", :form))
}

pub fn log_in(name: Str) -> TestClient {
  as_user(name)
    .with_login(anonymous().post("/login", "name={name}&password={name}+password", :form))
}

// Begins a request's body. `tools` is JSON, and is left out if it's empty.
fn counts(machines: Int, licenses: Int, tools: Str) -> json.Writer {
  body = json.object().put("machines", machines).put("licenses", licenses)
  if tools.is_empty() {
    body
  } else {
    body.put("tools", json.RawJson.read_json(tools) else panic("it's JSON"))
  }
}

pub fn set_supply(client: TestClient, machines: Int, licenses: Int, tools: Str = "") -> Reply {
  client.put("/supply", counts(machines, licenses, tools).finish())
}

// Gives the farm its size, and returns its administrator.
pub fn open_farm(machines: Int, licenses: Int, tools: Str = "") -> TestClient {
  admin = log_in("root")
  expect set_supply(admin, machines, licenses, tools).status() == 200
  admin
}

pub data Farm { machines: Int, licenses: Int, tools: Text }

// Plays a scene on a fresh farm of this size. It's given the administrator and an engineer.
pub fn on_farm(farm: Farm, scene: fn(TestClient, TestClient)) {
  with_server(() => scene(open_farm(farm.machines, farm.licenses, farm.tools), sign_up("ann")))
}

pub type Disk = working | slow | full | failing

pub fn Disk.takes_writes(self) -> Bool { self is :working | :slow }

// The scene fails if no write meets the fault, unless it's `optional`.
pub fn set_disk(disk: Disk, optional: Bool = false) {
  fault: scenarios.DiskFault = match disk {
    :working => :ok
    :slow => :slow(200ms)
    :full => :full
    :failing => :error
  }

  set_disk_fault(fault, optional)
}

// A time of day on the first day, such as "09:30", as the service writes it.
pub fn at(time: Str) -> Text { "2027-03-01T{time}:00Z" }

pub fn submit(
  client: TestClient,
  machines: Int,
  minutes: Int,
  licenses: Int = 0,
  not_before: Str = "2000-01-01T00:00:00Z",
  tools: Str = "",
) -> Reply {
  body = counts(machines, licenses, tools)
    .put("name", "tests")
    .put("minutes", minutes)
    .put("not_before", not_before)
  client.post("/runs", body.finish())
}

// The path of the run that this reply accepted.
pub fn path_of(accepted: Reply) -> Text { "/runs/{accepted.text_at("id")}" }

// Submits a run, checks its promise, and returns its path. The times are as `at` takes them.
pub fn book(
  client: TestClient,
  machines: Int,
  minutes: Int,
  promised: Str,
  not_before: Str = "09:00",
  tools: Str = "",
) -> Text {
  reply = submit(client, machines, minutes, not_before: at(not_before), tools: tools)
  expect reply.status() == 201 and reply.text_at("promised_start") == at(promised)
  path_of(reply)
}

pub fn after(delay: Duration, call: fn() -> Reply) -> Reply {
  scenarios.wait(delay)
  call()
}

pub fn is_refused(reply: Reply, status: Int, code: Str) -> Bool {
  reply.status() == status and reply.text_at("error") == code
}

pub fn extend_by(client: TestClient, run: Str, minutes: Int) -> Reply {
  client.post("{run}/extend", json.object().put("minutes", minutes).finish())
}

pub fn reschedule(client: TestClient, run: Str, not_before: Str) -> Reply {
  client.post("{run}/reschedule", json.object().put("not_before", not_before).finish())
}

pub fn block(
  client: TestClient,
  machines: Int,
  start: Str,
  end: Str,
  licenses: Int = 0,
  tools: Str = "",
) -> Reply {
  body = counts(machines, licenses, tools).put("reason", "repairs")
  client.post("/maintenance", body.put("start", start).put("end", end).finish())
}
