// Which refusal a request gets when it deserves several, and which of them wait for a reshuffle.
import server/scenarios { Reply, checkpoint, move_clock, set_disk_fault }
import ./scenes {
  at, block, extend_by, is_refused, open_farm, path_of, reschedule, sign_up, submit, with_server,
  with_turns_of,
}

with scenarios

const sim = `{"sim":4}`
const lint = `{"lint":1}`  // The farm doesn't have it.
const far = "2028-06-01T09:00:00Z"

test "a run is refused for its need, its time, a quota, a tool and its size, in that order" {
  with_server(() => {
    (_, ann) = (open_farm(10, 0, sim), sign_up("ann"))
    expect is_refused(submit(ann, 0, 5, not_before: far), 400, "needs_nothing")
    expect is_refused(submit(ann, 11, 5, not_before: far, tools: lint), 400, "too_far_ahead")
    expect is_refused(submit(ann, 11, 5, tools: lint), 409, "unknown_tool")
    for _ in 0..250 { expect submit(ann, 1, 5).status() == 201 }
    expect is_refused(submit(ann, 11, 5, not_before: far, tools: lint), 400, "too_far_ahead")
    expect is_refused(submit(ann, 11, 5, tools: lint), 409, "too_many_runs")
  })
}

test "maintenance is refused for its need, its times, the limit, a tool and its size, in that order" {
  with_server(() => {
    admin = open_farm(10, 0, sim)
    expect is_refused(block(admin, 0, at("09:00"), at("08:00")), 400, "needs_nothing")
    expect is_refused(block(admin, 11, at("09:00"), at("08:00"), tools: lint), 400, "too_soon")
    farther = "2028-07-01T09:00:00Z"
    expect is_refused(block(admin, 11, farther, far, tools: lint), 400, "ends_too_soon")
    (ten, eleven) = (at("10:00"), at("11:00"))
    expect is_refused(block(admin, 11, ten, far, tools: lint), 400, "too_far_ahead")
    expect is_refused(block(admin, 11, ten, eleven, tools: lint), 409, "unknown_tool")

    for i in 0..250 {
      time = "{12 + i / 60}:{(i % 60).zero_pad(2)}"
      expect block(admin, 1, at(time), "2027-03-01T{time}:30Z").status() == 201
    }

    expect is_refused(block(admin, 11, ten, far, tools: lint), 400, "too_far_ahead")
    expect is_refused(block(admin, 11, ten, eleven, tools: lint), 409, "calendar_full")
  })
}

fn time_to_refuse(status: Int, code: Str, request: fn() -> Reply) -> Duration {
  began = checkpoint().at
  expect is_refused(request(), status, code)
  1ms * (checkpoint().at - began)
}

test "a refusal that a reshuffle can't change doesn't wait for it" {
  with_turns_of(0, () => {
    (admin, ann, bo) = (open_farm(10, 0, sim), sign_up("ann"), sign_up("bo"))
    run = path_of(submit(ann, 0, minutes: 60, tools: sim))
    row = List.filled_by(200, _ => path_of(submit(bo, 10, minutes: 1, not_before: at("10:00"))))
    move_clock(1m)
    set_disk_fault(:slow(300ms))  // So the 199 turns take a minute.
    expect bo.post("{row[0]}/cancel", "").status() == 200

    expect time_to_refuse(403, "not_yours", () => extend_by(bo, run, 5)) < 1s
    expect time_to_refuse(400, "too_long", () => extend_by(ann, run, 43_200)) < 1s
    expect time_to_refuse(409, "already_started", () => reschedule(ann, run, at("09:30"))) < 1s
    expect time_to_refuse(400, "too_far_ahead", () => reschedule(bo, row[199], far)) < 1s
    expect time_to_refuse(400, "needs_nothing", () => submit(ann, 0, 5)) < 1s

    // Every other refusal of a new run or new maintenance comes after the wait.
    for waited in [
      time_to_refuse(503, "still_offering", () => submit(ann, 1, 5, tools: lint)),
      time_to_refuse(503, "still_offering", () => submit(ann, 1, 5, not_before: far)),
      time_to_refuse(503, "still_offering", () => block(admin, 0, at("10:00"), at("11:00"))),
    ] {
      expect 5s <= waited < 6s
    }

    expect ann.get("/plan").json_at("is_offering") == "true"
  })
}
