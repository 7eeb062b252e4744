// Runs the built server with 32 tools of the longest names, and as many runs as its limits allow.
import json
import random
import ./farm {
  Farm, NewMaintenance, Tools, book_run, cancel, of_each, on_fresh_farm, reschedule, set_supply,
  settled_runs, timed,
}

const tool_names = List.filled_by(32, i => i.zero_pad(40))

fn within_a_second<E>(what: Str, action: fn() fails E) {
  began = Clock.monotonic()
  timed(what, action)
  if Clock.monotonic() - began >= 1s { panic("{what} took a second or more") }
}

fn few_tools(edit rng: random.Rng) -> Tools {
  Map.of_pairs(List.filled_by(4, _ => (tool_names[rng.below(32)], 1 + rng.below(8))))
}

// A cancellation stands in for a finish, which does the same work but needs a run to have started.
fn play_ordinary_night(farm: Farm) {
  Farm { admin, tonight, .. } = farm
  var rng = random.new(1)
  set_supply(admin, 1_000, 0, of_each(tool_names, 8))
  for i in 0..999 {
    tools = few_tools(edit rng)
    _ = book_run(farm.engineer(i), 1, 0, 5 + rng.below(240), tonight, tools)
  }

  within_a_second("a booking", () => {
    _ = book_run(farm.engineer(999), 1, 0, 60, tonight, few_tools(edit rng))
  })

  within_a_second("the plan", () => { _ = admin.get("/plan") })
  within_a_second("one tool's plan", () => { _ = admin.get("/plan?tool={tool_names[0]}") })
  for run in settled_runs(admin).first_items(5) {
    within_a_second("a cancellation", () => cancel(admin, run.id))
  }

  runs = settled_runs(admin)
  if runs.size != 995 { panic("a run is lost") }
  if runs.any(run => run.start > run.promised_start) { panic("a promise is broken") }
  if runs.count(run => run.start < run.promised_start) < 100 { panic("few runs have moved up") }
  for run in reverse runs { cancel(admin, run.id) }
}

// In each of 625 minutes a different tool is all taken, in the opposite order to the one in which a
// search tries them. Then 625 runs that need every tool each have to search past all of those.
fn play_worst_night(farm: Farm) {
  Farm { admin, tonight, .. } = farm
  set_supply(admin, 1_000, 0, of_each(tool_names, 1_000))
  for i in 0..625 {
    var tools = of_each(tool_names, 1 + i % 2)
    tools[tool_names[31 - i % 32]] = 1_000
    from = tonight + 1m * i
    if i < 250 {
      work = NewMaintenance {
        reason: "fans",
        machines: 0,
        licenses: 0,
        tools,
        start: from,
        end: from + 1m,
      }

      _ = admin.post("/maintenance", :json(json.encode(work)))
    } else {
      _ = book_run(farm.engineer(i), 1, 0, 1, from, tools)
    }
  }

  waiting = List.filled_by(
    625,
    i => book_run(farm.engineer(625 + i), 1, 0, 1, tonight, of_each(tool_names, 1)),
  )
  if waiting.any(run => run.start != tonight + 625m) { panic("a run isn't right behind the rest") }
  timed("the largest plan", () => { _ = admin.get("/plan") })
  timed("a cancellation behind every tool", () => cancel(admin, waiting[0].id))
  timed("two reschedulings behind every tool", () => {
    moved = reschedule(admin, waiting[1].id, tonight - 1m) else panic("it was refused")
    if moved.start != tonight - 1m { panic("a run isn't at its new time") }
    back = reschedule(admin, moved.id, tonight) else panic("it was refused")
    if back.start != tonight + 625m { panic("a run isn't back behind the rest") }
  })

  timed("a larger supply", () => set_supply(admin, 1_000, 0, of_each(tool_names, 2_000)))
  if settled_runs(admin).count(run => run.start == tonight) != 624 {
    panic("a run is left waiting")
  }
}

fn main() {
  on_fresh_farm(play: farm => {
    play_ordinary_night(farm)
    play_worst_night(farm)
  })
}
