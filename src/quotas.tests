// What counts toward the calendar's limits.
import server/scenarios { TestClient, move_clock }
import ./amount { Amount }
import ./calendar { Booking }
import ./entry { Person }
import ./scenes { at, block, is_refused, open_farm, path_of, sign_up, submit, with_server }

with scenarios

fn submit_many(engineer: TestClient, count: Int) -> List<Text> {
  List.filled_by(count, _ => path_of(submit(engineer, machines: 1, minutes: 60)))
}

test "finished runs stop counting toward the limits at once, though they stay in the plan" {
  set_time_limit(120s)
  with_server(() => {
    (_, ann, bo) = (open_farm(2_000, 0), sign_up("ann"), sign_up("bo"))
    runs = submit_many(ann, 250)
    move_clock(5m)
    for run in runs { expect ann.post("{run}/finish", "").status() == 200 }
    expect submit(ann, machines: 1, minutes: 60).status() == 201
    for name in ["cy", "di", "ed"] { _ = submit_many(sign_up(name), 250) }
    _ = submit_many(bo, 249)
    expect is_refused(submit(bo, machines: 1, minutes: 60), 409, "calendar_full")

    plan = ann.get("/plan")
    expect plan.text_at("now") == at("09:05") and plan.int_at("runs.size") == 1_250
    expect plan.int_at("booked.0.machines") == 250
    move_clock(1m)
    expect ann.get("/plan").int_at("runs.size") == 1_000
  })
}

test "maintenance that has been ended stops counting toward the limit at once" {
  with_server(() => {
    admin = open_farm(2_000, 0)
    work = List.filled_by(250, _ => block(admin, 1, at("09:01"), at("10:00")).text_at("id"))
    move_clock(5m)
    expect admin.delete("/maintenance/{work[0]}").status() == 204
    expect block(admin, 1, at("09:06"), at("10:00")).status() == 201
    expect is_refused(block(admin, 1, at("09:06"), at("10:00")), 409, "calendar_full")
  })
}

test "an engineer has at most 100,000 runs on record" {
  var state = State {}
  ended = Entry {
    number: 1,
    purpose: :run,
    title: "tests",
    owner: Person { id: "ann", name: "ann" },
    promised_start: 0,
    booking: Booking { need: Amount { machines: 1 }, not_before: 0, start: 0, end: 0 },
  }

  schedule = Schedule.load(state, Clock.now())
  for i in 1..100_000 { state.entries.insert("{i}", ended) }
  expect check_run(state, schedule, "ann") succeeds
  state.entries.insert("last", ended)
  expect check_run(state, schedule, "ann") fails error.Error { status: 409, .. }
  expect check_run(state, schedule, "bo") succeeds
}
