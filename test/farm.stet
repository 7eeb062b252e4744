// What the scripts share: starting the built server, and calling it.
import exec
import json { Json }
import settings
import tasks
import web

data Login is Json { name: Text, password: Text }
data Session is Json { token: Text }

pub type Tools = Map<Text, Int>

pub data NewRun {
  name: Text,
  machines: Int,
  licenses: Int,
  tools: Tools = Map(),
  minutes: Int,
  not_before: Moment,
}

pub data NewMaintenance {
  reason: Text,
  machines: Int,
  licenses: Int,
  tools: Tools = Map(),
  start: Moment,
  end: Moment,
}

pub data Run { id: Text, machines: Int, promised_start: Moment, start: Moment }
pub data Plan { is_offering: Bool, runs: List<Run> }
pub NewRun is Json
pub NewMaintenance is Json
pub Run is Json
pub Plan is Json

pub fn of_each(names: [Text], count: Int) -> Tools { Map.of(names, name => (name, count)) }

// A running server and its users. There are enough engineers to fill the calendar.
pub data Farm {
  server: exec.Child,
  admin: web.Client,
  engineers: List<web.Client>,
  tonight: Moment,  // Nothing that's booked from then on starts while a script runs.
}

// Starts the server on a new data folder.
pub fn Farm.open(data: Setting = "data") -> Farm {
  server = start_server(data)
  Farm {
    server,
    admin: signed_in("root"),
    engineers: [signed_in("ann"), signed_in("bo"), signed_in("cy"), signed_in("di")],
    tonight: Clock.now().round_up(1h) + 6h,
  }
}

// The engineers take turns, so that none reaches their quota first.
pub fn Farm.engineer(self, turn: Int) -> read web.Client { @engineers[turn % @engineers.size] }

pub fn on_fresh_farm<E>(data: Setting = "data", play: fn(Farm) fails E) {
  var farm = Farm.open(data)
  play(farm)
  _ = exec.stop(farm.server, :term, 10s)
}

// Starts the server on this data folder, and waits until it says that it's ready.
pub fn start_server(data: Setting = "data") -> exec.Child {
  program = settings.program("PROGRAM") else panic("PROGRAM isn't set")
  options = exec.Start {
    output: :pipe,
    overrides: exec.any_environment(),
    settings: [
      exec.EnvVar { name: "DATA", value: data },
      exec.EnvVar { name: "ADMIN_NAME", value: "root" },
      exec.EnvVar { name: "ADMIN_PASSWORD", value: "a long password" },
    ],
  }

  :started(server) = exec.start(program, options) else panic("the server didn't start")
  if Exec.stream(server, :output)?.next() is none { panic("the server didn't start") }
  server
}

fn signed_in(name: Str) -> web.Client {
  url = settings.url("URL") else panic("URL isn't set")
  var api = web.Client { site: web.site(url) }
  login = json.encode(Login { name, password: "a long password" })
  session = api.post_json<Session>(if name == "root" { "/login" } else { "/join" }, login)
  api.auth = web.bearer_from_secret(session.token, url)
  api
}

pub fn timed<E>(what: Str, action: fn() fails E) {
  began = Clock.monotonic()
  action()
  Console.print("{what}: {Clock.monotonic() - began}")
}

pub fn set_supply(admin: web.Client, machines: Int, licenses: Int, tools: Tools = Map()) {
  body =
    json.object().put("machines", machines).put("licenses", licenses).put("tools", tools).finish()
  _ = admin.request("/supply", web.Request { method: "PUT", body: :json(body) })
}

pub fn book_run(
  api: web.Client,
  machines: Int,
  licenses: Int,
  minutes: Int,
  not_before: Moment,
  tools: Tools = Map(),
) -> Run {
  new = NewRun { name: "tests", machines, licenses, tools, minutes, not_before }
  api.post_json<Run>("/runs", json.encode(new))
}

pub fn cancel(api: web.Client, id: Str) { _ = api.post("/runs/{id}/cancel", :empty) }

pub data Refusal is Json { error: Text }

pub fn ask_to_reschedule(api: web.Client, id: Str, not_before: Moment) -> web.Response {
  body = json.object().put("not_before", not_before).finish()
  request = web.Request { method: "POST", body: :json(body) }
  :response(response) = api.send("/runs/{id}/reschedule", request) else panic("there was no reply")
  response
}

// Returns none if the run would start after its promise.
pub fn reschedule(api: web.Client, id: Str, not_before: Moment) -> Run? {
  response = ask_to_reschedule(api, id, not_before)
  if response.status == 200 { return json.decode<Run>(response.body) }
  if json.decode<Refusal>(response.body).error != "past_promise" { panic("it was turned away") }
  none
}

// The plan's runs, once freed capacity has been offered to them all.
pub fn settled_runs(api: web.Client) -> List<Run> {
  for _ in 0..300 {
    plan = api.get_json<Plan>("/plan")
    if not plan.is_offering { return plan.runs }
    _ = tasks.sleep(200ms)
  }

  panic("the offering doesn't end")
}
