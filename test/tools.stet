// Runs the built server with 32 tools of the longest names, and as many runs as its limits allow.
import exec
import json
import random
import web
import ./farm {
  NewMaintenance, NewRun, Run, Tools, cancel, reschedule, set_supply, settled_runs, signed_in,
  start, timed,
}

const tool_names = List.filled_by(32, i => i.zero_pad(40))

fn of_each_tool(count: Int) -> Tools { Map.of(tool_names, name => (name, count)) }

fn book(api: web.Client, tools: Tools, minutes: Int, not_before: Moment) -> Run {
  new = NewRun { name: "tests", machines: 1, licenses: 0, tools, minutes, not_before }
  api.post_json<Run>("/runs", json.encode(new))
}

fn within_a_second<E>(what: Str, action: fn() fails E) {
  began = Clock.monotonic()
  timed(what, action)
  if Clock.monotonic() - began >= 1s { panic("{what} took a second or more") }
}

fn few_tools(edit rng: random.Rng) -> Tools {
  Map.of_pairs(List.filled_by(4, _ => (tool_names[rng.below(32)], 1 + rng.below(8))))
}

// A cancellation stands in for a finish, which does the same work but needs a run to have started.
fn play_ordinary_night(admin: web.Client, engineers: [web.Client], tonight: Moment) {
  var rng = random.new(1)
  set_supply(admin, 1_000, 0, of_each_tool(8))
  for i in 0..999 {
    _ = book(engineers[i % 4], few_tools(edit rng), 5 + rng.below(240), tonight)
  }

  within_a_second("a booking", () => { _ = book(engineers[3], few_tools(edit rng), 60, tonight) })
  within_a_second("the plan", () => { _ = admin.get("/plan") })
  within_a_second("one tool's plan", () => { _ = admin.get("/plan?tool={tool_names[0]}") })
  for run in settled_runs(admin).first_items(5) {
    within_a_second("a cancellation", () => cancel(admin, run.id))
  }

  runs = settled_runs(admin)
  if runs.size != 995 { panic("a run is lost") }
  if runs.any(run => run.start > run.promised_start) { panic("a promise is broken") }
  if runs.count(run => run.start < run.promised_start) < 100 { panic("few runs have moved up") }
  for run in reverse runs { cancel(admin, run.id) }
}

// In each of 625 minutes a different tool is all taken, in the opposite order to the one in which a
// search tries them. Then 625 runs that need every tool each have to search past all of those.
fn play_worst_night(admin: web.Client, engineers: [web.Client], tonight: Moment) {
  set_supply(admin, 1_000, 0, of_each_tool(1_000))
  for i in 0..625 {
    var tools = of_each_tool(1 + i % 2)
    tools[tool_names[31 - i % 32]] = 1_000
    from = tonight + 1m * i
    if i < 250 {
      work = NewMaintenance {
        reason: "fans",
        machines: 0,
        licenses: 0,
        tools,
        start: from,
        end: from + 1m,
      }

      _ = admin.post("/maintenance", :json(json.encode(work)))
    } else {
      _ = book(engineers[i % 4], tools, 1, from)
    }
  }

  waiting = List.filled_by(625, i => book(engineers[(625 + i) % 4], of_each_tool(1), 1, tonight))
  if waiting.any(run => run.start != tonight + 625m) { panic("a run isn't right behind the rest") }
  timed("the largest plan", () => { _ = admin.get("/plan") })
  timed("a cancellation behind every tool", () => cancel(admin, waiting[0].id))
  timed("two reschedulings behind every tool", () => {
    moved = reschedule(admin, waiting[1].id, tonight - 1m) else panic("it was refused")
    if moved.start != tonight - 1m { panic("a run isn't at its new time") }
    back = reschedule(admin, moved.id, tonight) else panic("it was refused")
    if back.start != tonight + 625m { panic("a run isn't back behind the rest") }
  })

  timed("a larger supply", () => set_supply(admin, 1_000, 0, of_each_tool(2_000)))
  if settled_runs(admin).count(run => run.start == tonight) != 624 {
    panic("a run is left waiting")
  }
}

fn main() {
  var server = start()
  admin = signed_in("root")
  engineers = [signed_in("ann"), signed_in("bo"), signed_in("cy"), signed_in("di")]
  tonight = Clock.now().round_up(1h) + 6h
  play_ordinary_night(admin, engineers, tonight)
  play_worst_night(admin, engineers, tonight)
  _ = exec.stop(server, :term, 10s)
}
