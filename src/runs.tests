import tasks
import server/scenarios { day, move_clock, wait }
import ./scenes {
  at, extend_by, is_refused, log_in, open_farm, path_of, sign_up, submit, with_server,
}

with scenarios

test "a run is promised a start, which every member can see" {
  with_server(() => {
    _ = open_farm(10, 4)
    (ann, bo) = (sign_up("ann"), sign_up("bo"))
    first = ann.post("/runs", `{"name":"lint","machines":6,"licenses":0,"minutes":60}`)
    expect first.status() == 201 and first.text_at("promised_start") == at("09:01")
    large = bo.get(path_of(submit(ann, machines: 10, minutes: 120)))
    expect large.text_at("owner") == "ann" and large.text_at("status") == "waiting"
    expect large.text_at("promised_start") == at("10:01") and large.text_at("end") == at("12:01")
    expect submit(bo, machines: 4, minutes: 60).text_at("promised_start") == at("09:01")
    expect bo.get("/runs/none").status() == 404
  })
}

test "a run starts and expires by the clock" {
  with_server(() => {
    _ = open_farm(10, 4)
    ann = sign_up("ann")
    run = path_of(submit(ann, machines: 1, minutes: 2))
    for status in ["waiting", "running", "running", "expired"] {
      expect ann.get(run).text_at("status") == status
      move_clock(1m)
    }
  })
}

test "not_before may be in any zone, and is rounded up to a minute" {
  with_server(() => {
    _ = open_farm(10, 4)
    run = submit(sign_up("ann"), 1, minutes: 5, not_before: "2027-03-01T22:00:01+02:00")
    expect run.text_at("start") == at("20:01")
  })
}

test "a run that makes no sense is refused" {
  with_server(() => {
    _ = open_farm(10, 4)
    ann = sign_up("ann")
    expect is_refused(submit(ann, machines: 11, minutes: 5), 409, "exceeds_supply")
    expect is_refused(submit(ann, machines: 0, minutes: 5), 400, "needs_nothing")
    expect submit(ann, machines: 1, minutes: 0).status() == 400
    expect submit(ann, machines: 1, minutes: 43_201).status() == 400
    last_second = "9999-12-31T23:59:59Z"
    expect is_refused(submit(ann, 1, 5, not_before: last_second), 400, "too_far_ahead")
  })
}

test "engineers who ask at the same time get different slots" {
  with_server(() => {
    _ = open_farm(10, 4)
    engineers = [sign_up("ann"), sign_up("bo"), sign_up("cy")]
    replies =
      simulate(only: [], () => tasks.map_index(3, i => submit(engineers[i], 6, minutes: 10)))
    starts = replies.sorted_by(reply => reply.int_at("number")).map(reply => reply.text_at("start"))
    expect starts == [at("09:01"), at("09:11"), at("09:21")]
  })
}

test "an early finish pulls the next run forward, and its promise stays as it was" {
  with_server(() => {
    _ = open_farm(10, 4)
    (ann, bo) = (sign_up("ann"), sign_up("bo"))
    first = path_of(submit(ann, machines: 10, minutes: 60))
    second = path_of(submit(bo, machines: 10, minutes: 60))
    move_clock(20m)
    finished = ann.post("{first}/finish", "")
    expect finished.text_at("status") == "finished" and finished.text_at("end") == at("09:21")
    expect bo.get(second).text_at("start") == at("09:21")
    expect bo.get(second).text_at("promised_start") == at("10:01")
  })
}

test "only a running run can finish, and only once" {
  with_server(() => {
    _ = open_farm(10, 4)
    ann = sign_up("ann")
    (long, short) = (path_of(submit(ann, 1, minutes: 60)), path_of(submit(ann, 1, minutes: 1)))
    expect is_refused(ann.post("{long}/finish", ""), 409, "not_started")
    move_clock(2m)
    expect is_refused(ann.post("{short}/finish", ""), 409, "already_ended")
    expect ann.post("{long}/finish", "").status() == 200
    expect is_refused(ann.post("{long}/{each("finish", "cancel")}", ""), 409, "already_ended")
  })
}

test "a run is canceled by its owner or an administrator, and by nobody else" {
  with_server(() => {
    admin = open_farm(10, 4)
    (ann, bo) = (sign_up("ann"), sign_up("bo"))
    runs = [ann, ann, bo].map(owner => path_of(submit(owner, machines: 10, minutes: 60)))
    move_clock(5m)
    expect is_refused(bo.post("{runs[0]}/cancel", ""), 403, "not_yours")
    expect is_refused(bo.post("{runs[0]}/finish", ""), 403, "not_yours")
    expect ann.post("{runs[1]}/cancel", "").text_at("status") == "canceled"
    expect bo.get(runs[2]).text_at("start") == at("10:01")
    expect admin.post("{runs[0]}/cancel", "").text_at("canceled_by") == "root"
    expect bo.get(runs[2]).text_at("start") == at("09:06")
  })
}

test "an extension gets only what nobody has booked, and a refusal says how much that is" {
  with_server(() => {
    _ = open_farm(10, 4)
    (ann, bo) = (sign_up("ann"), sign_up("bo"))
    run = path_of(submit(ann, machines: 1, minutes: 30, licenses: 3))
    next = path_of(submit(bo, machines: 1, minutes: 30, licenses: 2, not_before: at("09:45")))
    move_clock(20m)
    refused = extend_by(ann, run, 15)
    expect is_refused(refused, 409, "capacity_promised")
      and refused.int_at("available_minutes") == 14
    expect ann.get(run).text_at("end") == at("09:31")
    expect extend_by(ann, run, 14).text_at("end") == at("09:45")
    expect bo.get(next).text_at("start") == at("09:45")
  })
}

test "a run is extended by its owner or an administrator, while it runs, and to 30 days at most" {
  with_server(() => {
    (admin, ann) = (open_farm(10, 4), sign_up("ann"))
    (long, short) = (path_of(submit(ann, 1, minutes: 60)), path_of(submit(ann, 1, minutes: 1)))
    expect is_refused(extend_by(ann, long, 5), 409, "not_started")
    move_clock(2m)
    expect is_refused(extend_by(ann, short, 5), 409, "already_ended")
    expect is_refused(extend_by(sign_up("bo"), long, 5), 403, "not_yours")
    expect is_refused(extend_by(ann, long, 43_141), 400, "too_long")
    expect extend_by(each(ann, admin), long, 43_140).status() == 200
  })
}

test "when an extension and a new run want the same minutes, only one gets them" {
  with_server(() => {
    _ = open_farm(10, 4)
    (ann, bo) = (sign_up("ann"), sign_up("bo"))
    run = path_of(submit(ann, machines: 10, minutes: 30))
    move_clock(5m)
    (extension, new) = simulate(
      only: [],
      () => tasks.all(() => extend_by(ann, run, 10), () => submit(bo, 10, minutes: 10)),
    )
    outcome = (extension.status(), new.text_at("start"))
    expect outcome == (200, at("09:41")) or outcome == (409, at("09:31"))
    expect ann.get(run).text_at("end") == new.text_at("start")
  })
}

test "a run is forgotten 30 days after it ends or is canceled" {
  with_server(() => {
    _ = open_farm(10, 4)
    ann = sign_up("ann")
    expired = path_of(submit(ann, machines: 1, minutes: 120))
    canceled = path_of(submit(ann, machines: 1, minutes: 5, not_before: "2028-01-01T00:00:00Z"))
    _ = ann.post("{canceled}/cancel", "")
    for (time, statuses) in [(day * 30 - 1h, [200, 200]), (2h, [200, 404]), (2h, [404, 404])] {
      move_clock(time)
      wait(5s)
      reader = log_in("ann")
      expect [expired, canceled].map(run => Int(reader.get(run).status())) == statuses
    }
  })
}
