// Runs the built server with as many entries as its limits allow, on real sockets and files.
import exec
import json
import random
import unix
import web
import ./farm {
  Farm, NewMaintenance, NewRun, Refusal, Run, reschedule, set_supply, settled_runs, start_server,
  timed,
}

fn expect_refusal(api: web.Client, path: Url, body: json.Whole, code: Str) {
  :response(response) = api.send(path, web.Request { method: "POST", body: :json(body) })
    else panic("there was no reply")
  if json.decode<Refusal>(response.body).error != code { panic("it wasn't refused with {code}") }
}

// One run in ten is large. Each has the longest name.
fn any_run(edit rng: random.Rng, not_before: Moment) -> NewRun {
  scale = if rng.below(10) == 0 { 20 } else { 1 }
  NewRun {
    name: "🧪".repeat(200),
    machines: 1 + rng.below(50 * scale),
    licenses: rng.below(15 * scale),
    minutes: 1 + rng.below(60 * scale),
    not_before,
  }
}

fn fill_calendar(farm: Farm) {
  Farm { admin, tonight, .. } = farm
  var rng = random.new(1)
  for i in 0..=250 {
    from = tonight + 2h * i
    work = json.encode(NewMaintenance {
      reason: "fans",
      machines: 5,
      licenses: 0,
      start: from,
      end: from + 20m,
    })

    if i == 250 {
      expect_refusal(admin, "/maintenance", work, "calendar_full")
    } else {
      _ = admin.post("/maintenance", :json(work))
    }
  }

  for i, engineer in farm.engineers {
    for _ in 0..250 {
      _ = engineer.post_json<Run>("/runs", json.encode(any_run(edit rng, tonight)))
    }

    code = if i == 3 { "calendar_full" } else { "too_many_runs" }
    expect_refusal(engineer, "/runs", json.encode(any_run(edit rng, tonight)), code)
  }
}

// Asks for a run to go halfway back to its promise. Returns whether it did.
fn put_off(admin: web.Client, id: Str) -> Bool {
  before = settled_runs(admin)
  run = before.first_where(each => each.id == id) else panic("a run is lost")
  not_before = run.start + (run.promised_start - run.start) / 2
  began = Clock.monotonic()
  moved = reschedule(admin, id, not_before)
  Console.print("a rescheduling: {Clock.monotonic() - began}")
  after = settled_runs(admin)
  if moved is none and after != before { panic("a refusal changed the plan") }
  if moved is some(reply) and (reply.start < not_before or not after.has(reply)) {
    panic("a run isn't where it was asked to be")
  }

  starts = Map.of(before, each => (each.id, each.start))
  if after.any(
    each => each.id != id and each.start > (starts.get(each.id) else panic("it's new"))
  ) {
    panic("another run was delayed")
  }

  moved is not none
}

fn main() {
  var farm = Farm.open()
  admin = farm.admin
  set_supply(admin, 1_000, 300)
  timed("1,250 bookings", () => fill_calendar(farm))

  // Each of these changes moves much of the calendar.
  for run in settled_runs(admin).filter(run => run.machines > 500).first_items(5) {
    timed("a cancellation", () => { _ = admin.post("/runs/{run.id}/cancel", :empty) })
  }

  _ = settled_runs(admin)
  timed("a larger supply", () => set_supply(admin, 1_100, 330))
  _ = settled_runs(admin)
  timed("a much larger supply", () => set_supply(admin, 2_000, 600))
  timed("the plan", () => { _ = admin.get("/plan") })

  var put_off_count = 0
  for run in settled_runs(admin).filter(run => run.machines > 500).first_items(10) {
    if put_off(admin, run.id) { put_off_count += 1 }
  }

  if put_off_count == 0 { panic("no run could be rescheduled") }

  runs = settled_runs(admin)
  if runs.size != 995 { panic("a run is lost") }
  if runs.any(run => run.start > run.promised_start) { panic("a promise is broken") }
  if runs.count(run => run.start < run.promised_start) < 500 { panic("few runs have moved up") }

  _ = exec.stop(farm.server, :kill, 0s)
  farm.server = start_server()
  if settled_runs(admin) != runs { panic("the plan changed in a crash") }

  // On Windows, :term is a kill.
  stopped = exec.stop(farm.server, :term, 10s)
  if stopped is not :exited(0) and Process.system() is not :windows {
    panic("the server didn't stop cleanly")
  }
}
