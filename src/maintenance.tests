import server/scenarios { day, move_clock, wait }
import ./scenes { at, block, is_refused, log_in, open_farm, path_of, sign_up, submit, with_server }

with scenarios

test "runs are planned around maintenance, which never moves" {
  with_server(() => {
    (admin, ann) = (open_farm(10, 4), sign_up("ann"))
    first = path_of(submit(ann, machines: 10, minutes: 59))
    expect block(admin, machines: 6, start: at("10:00"), end: at("11:00")).status() == 201
    large = path_of(submit(ann, machines: 5, minutes: 60))
    expect submit(ann, machines: 4, minutes: 60).text_at("start") == at("10:00")
    _ = ann.post("{first}/cancel", "")
    expect ann.get(large).text_at("start") == at("11:00")
  })
}

test "maintenance can't take what's promised, and is told when it would fit" {
  with_server(() => {
    (admin, ann) = (open_farm(10, 4), sign_up("ann"))
    _ = submit(ann, machines: 5, minutes: 60, not_before: at("22:00"))
    refused = block(admin, machines: 6, start: at("21:00"), end: at("22:01"))
    expect is_refused(refused, 409, "capacity_promised")
    expect refused.text_at("earliest_start") == at("23:00")
    expect block(admin, machines: 6, start: at("21:00"), end: at("22:00")).status() == 201
  })
}

test "maintenance that's called off gives its capacity to the waiting runs" {
  with_server(() => {
    (admin, ann) = (open_farm(10, 4), sign_up("ann"))
    work = admin.post(
      "/maintenance",
      `{"reason":"fans","machines":0,"licenses":4,"end":"2027-03-01T11:59:30Z"}`,
    )
    expect work.text_at("start") == at("09:01") and work.text_at("end") == at("12:00")
    run = path_of(submit(ann, machines: 1, minutes: 60, licenses: 1))
    expect ann.get(run).text_at("start") == at("12:00")
    move_clock(30m)
    path = "/maintenance/{work.text_at("id")}"
    expect ann.delete(path).status() == 403
    expect admin.delete(path).status() == 204
    expect ann.get(run).text_at("start") == at("09:31")
    expect is_refused(admin.delete(path), 409, "already_ended")
  })
}

test "maintenance and runs aren't found by each other's routes" {
  with_server(() => {
    admin = open_farm(10, 4)
    work = block(admin, machines: 1, start: at("10:00"), end: at("11:00"))
    expect admin.get(path_of(work)).status() == 404
    expect admin.post("{path_of(work)}/cancel", "").status() == 404
    expect admin.delete("/maintenance/{submit(admin, 1, minutes: 5).text_at("id")}").status() == 404
  })
}

test "maintenance is forgotten 30 days after it ends or is called off" {
  with_server(() => {
    admin = open_farm(10, 0)
    work = List
      .filled_by(2, _ => block(admin, 1, at("10:00"), at("11:00")))
      .map(accepted => "/maintenance/{accepted.text_at("id")}")
    expect admin.delete(work[0]).status() == 204
    for (time, statuses) in [(day * 30 - 1h, [409, 409]), (2h, [404, 409]), (2h, [404, 404])] {
      move_clock(time)
      wait(5s)
      replies = work.map(path => log_in("root").delete(path))
      expect replies.map(reply => reply.status()) == statuses
      expect replies.all(reply => reply.status() == 404 or is_refused(reply, 409, "already_ended"))
    }
  })
}

test "maintenance that makes no sense is refused" {
  with_server(() => {
    admin = open_farm(10, 4)
    expect block(sign_up("ann"), 1, at("10:00"), at("11:00")).status() == 403
    expect is_refused(block(admin, 0, at("10:00"), at("11:00")), 400, "needs_nothing")
    expect is_refused(block(admin, 11, at("10:00"), at("11:00")), 409, "exceeds_supply")
    expect is_refused(block(admin, 1, at("09:00"), at("11:00")), 400, "too_soon")
    expect is_refused(block(admin, 1, at("10:00"), at("10:00")), 400, "ends_too_soon")
    expect is_refused(block(admin, 1, at("10:00"), "9999-12-31T23:59:59Z"), 400, "too_far_ahead")
  })
}

test "maintenance can't end before it starts, even within one minute" {
  with_server(() => {
    reply = block(open_farm(10, 4), 1, "2027-03-01T10:00:40Z", "2027-03-01T10:00:20Z")
    expect is_refused(reply, 400, "ends_too_soon")
  })
}

type Second = Int where 0 <= it <= 240

test "maintenance is any span from the next minute on, and holds just the minutes that it touches" (
  from: Second,
  until: Second,
) {
  (start, end) = (Timestamp.of(Moment.from_seconds(from)), Timestamp.of(Moment.from_seconds(until)))
  asked = NewMaintenance { reason: "fans", machines: 1, licenses: 0, start, end }
  if 60 <= from < until {
    booking = asked.booking(now: 0)
    expect booking.start == from / 60 and booking.end - 1 == (until - 1) / 60
  } else {
    expect asked.booking(now: 0) fails error.Error { status: 400, .. }
  }
}
