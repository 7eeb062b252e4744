// Runs the built server with as many entries as its limits allow, on real sockets and files.
import exec
import json { Json }
import random
import settings
import unix
import web

data Login is Json { name: Text, password: Text }
data Session is Json { token: Text }
data Refusal is Json { error: Text }
data NewRun is Json { name: Text, machines: Int, licenses: Int, minutes: Int, not_before: Moment }

data NewMaintenance is Json {
  reason: Text,
  machines: Int,
  licenses: Int,
  start: Moment,
  end: Moment,
}

data Run is Json { id: Text, machines: Int, promised_start: Moment, start: Moment }
data Plan is Json { runs: List<Run> }

// Starts the server, and waits until it says that it's ready.
fn start() -> exec.Child {
  program = settings.program("PROGRAM") else panic("PROGRAM isn't set")
  options = exec.Start {
    output: :pipe,
    overrides: exec.any_environment(),
    settings: [
      exec.EnvVar { name: "ADMIN_NAME", value: "root" },
      exec.EnvVar { name: "ADMIN_PASSWORD", value: "a long password" },
    ],
  }

  :started(server) = exec.start(program, options) else panic("the server didn't start")
  if Exec.stream(server, :output)?.next() is none { panic("the server didn't start") }
  server
}

fn signed_in(name: Str) -> web.Client {
  url = settings.url("URL") else panic("URL isn't set")
  var api = web.Client { site: web.site(url) }
  login = json.encode(Login { name, password: "a long password" })
  session = api.post_json<Session>(if name == "root" { "/login" } else { "/join" }, login)
  api.auth = web.bearer_from_secret(session.token, url)
  api
}

fn expect_refusal(api: web.Client, path: Url, body: json.Whole, code: Str) {
  :response(response) = api.send(path, web.Request { method: "POST", body: :json(body) })
    else panic("there was no reply")
  if json.decode<Refusal>(response.body).error != code { panic("it wasn't refused with {code}") }
}

// One run in ten is large. Each has the longest name.
fn any_run(edit rng: random.Rng, not_before: Moment) -> NewRun {
  scale = if rng.below(10) == 0 { 20 } else { 1 }
  NewRun {
    name: "🧪".repeat(200),
    machines: 1 + rng.below(50 * scale),
    licenses: rng.below(15 * scale),
    minutes: 1 + rng.below(60 * scale),
    not_before,
  }
}

fn fill_calendar(admin: web.Client) {
  var rng = random.new(1)
  tonight = Clock.now().round_up(1h) + 6h
  for i in 0..=250 {
    from = tonight + 2h * i
    work = json.encode(NewMaintenance {
      reason: "fans",
      machines: 5,
      licenses: 0,
      start: from,
      end: from + 20m,
    })

    if i == 250 {
      expect_refusal(admin, "/maintenance", work, "calendar_full")
    } else {
      _ = admin.post("/maintenance", :json(work))
    }
  }

  for name in ["ann", "bo", "cy", "di"] {
    engineer = signed_in(name)
    for _ in 0..250 {
      _ = engineer.post_json<Run>("/runs", json.encode(any_run(edit rng, tonight)))
    }

    code = if name == "di" { "calendar_full" } else { "too_many_runs" }
    expect_refusal(engineer, "/runs", json.encode(any_run(edit rng, tonight)), code)
  }
}

fn timed<E>(what: Str, action: fn() fails E) {
  began = Clock.monotonic()
  action()
  Console.print("{what}: {Clock.monotonic() - began}")
}

fn set_supply(admin: web.Client, machines: Int, licenses: Int) {
  body = json.object().put("machines", machines).put("licenses", licenses).finish()
  _ = admin.request("/supply", web.Request { method: "PUT", body: :json(body) })
}

fn main() {
  var server = start()
  admin = signed_in("root")
  set_supply(admin, 1_000, 300)
  timed("1,250 bookings", () => fill_calendar(admin))

  // Each of these changes moves much of the calendar.
  for run in admin.get_json<Plan>("/plan").runs.filter(run => run.machines > 500).first_items(5) {
    timed("a cancellation", () => { _ = admin.post("/runs/{run.id}/cancel", :empty) })
  }

  timed("a larger supply", () => set_supply(admin, 1_100, 330))
  timed("a much larger supply", () => set_supply(admin, 2_000, 600))
  timed("the plan", () => { _ = admin.get("/plan") })

  runs = admin.get_json<Plan>("/plan").runs
  if runs.size != 995 { panic("a run is lost") }
  if runs.any(run => run.start > run.promised_start) { panic("a promise is broken") }
  if runs.count(run => run.start < run.promised_start) < 500 { panic("few runs have moved up") }

  _ = exec.stop(server, :kill, 0s)
  server = start()
  if admin.get_json<Plan>("/plan").runs != runs { panic("the plan changed in a crash") }

  // On Windows, :term is a kill.
  stopped = exec.stop(server, :term, 10s)
  if stopped is not :exited(0) and Process.system() is not :windows {
    panic("the server didn't stop cleanly")
  }
}
