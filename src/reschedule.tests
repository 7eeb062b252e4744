// Rescheduling a waiting run, from the outside.
import tasks
import server/scenarios { Reply, TestClient, kill, move_clock, start, wait }
import ./scenes {
  Farm, at, block, book, is_refused, on_farm, open_farm, path_of, reschedule, sign_up, submit,
}

with scenarios

const farm = Farm { machines: 10, licenses: 0, tools: `{"sim":4}` }

fn finish_at_ten_past(client: TestClient, run: Str) {
  move_clock(10m)
  expect client.post("{run}/finish", "").status() == 200
}

fn starts_at(client: TestClient, run: Str, time: Str) -> Bool {
  client.get(run).text_at("start") == at(time)
}

fn is_waiting(reply: Reply, until: Str, reason: Str) -> Bool {
  reply.status() == 200
    and reply.text_at("start") == at(until)
    and reply.text_at("waiting_for.reason") == reason
}

test "a run whose build is ready early is rescheduled sooner, and keeps its id and its promise" {
  on_farm(farm, (_, ann) => {
    a = book(ann, 10, 30, promised: "11:00", not_before: "11:00")
    sooner = reschedule(ann, a, at("09:30"))
    expect is_waiting(sooner, "09:30", "not_before") and sooner.text_at("end") == at("10:00")
    soonest = reschedule(ann, a, at("08:00"))
    expect is_waiting(soonest, "09:01", "next_minute")
    expect path_of(soonest) == a and soonest.int_at("number") == 1
    expect soonest.text_at("promised_start") == at("11:00")
  })
}

test "a run whose build is late is rescheduled later, and stays there after a crash" {
  on_farm(farm, (_, ann) => {
    (a, b) = (book(ann, 10, 60, promised: "09:01"), book(ann, 10, 20, promised: "10:01"))
    finish_at_ten_past(ann, a)
    expect starts_at(ann, b, "09:11")
    reply = reschedule(ann, b, "2027-03-01T09:20:30Z")
    expect is_waiting(reply, "09:21", "not_before") and reply.text_at("end") == at("09:41")
    kill()
    start([])
    move_clock(10m)
    expect ann.get(b).text_at("status") == "waiting"
    move_clock(1m)
    expect ann.get(b).text_at("status") == "running"
  })
}

test "what a rescheduled run leaves is passed on before the reply, however many turns that takes" {
  scenes.with_turns_of(each(0, 250), () => {
    (_, ann) = (open_farm(10, 0, `{"sim":4}`), sign_up("ann"))
    (a, b) = (book(ann, 10, 120, promised: "09:01"), book(ann, 10, 20, promised: "11:01"))
    (c, d) = (book(ann, 10, 10, promised: "11:21"), book(ann, 10, 15, promised: "11:31"))
    finish_at_ten_past(ann, a)
    expect starts_at(ann, b, "09:11") and starts_at(ann, c, "09:31") and starts_at(ann, d, "09:41")
    reply = reschedule(ann, b, at("09:35"))
    expect is_waiting(reply, "09:36", "machines")
    expect "/runs/{reply.text_at("waiting_for.behind.0.id")}" == d
    expect starts_at(ann, c, "09:11") and starts_at(ann, d, "09:21")
  })
}

test "a rescheduled run keeps its place in the queue" {
  on_farm(farm, (_, ann) => {
    a = path_of(submit(ann, 1, 60, tools: `{"sim":4}`))
    b = path_of(submit(ann, 1, 30, not_before: at("12:00"), tools: `{"sim":4}`))
    c = path_of(submit(ann, 1, 30, tools: `{"sim":4}`))
    expect starts_at(ann, a, "09:01") and starts_at(ann, b, "12:00") and starts_at(ann, c, "10:01")
    expect is_waiting(reschedule(ann, b, at("09:00")), "10:31", "licenses")
    expect starts_at(ann, c, "10:01")
    finish_at_ten_past(ann, a)
    expect starts_at(ann, b, "09:11") and starts_at(ann, c, "09:41")
  })
}

test "a rescheduled run isn't pulled ahead of its new time" {
  on_farm(farm, (admin, ann) => {
    (a, b) = (book(ann, 10, 60, promised: "09:01"), book(ann, 10, 30, promised: "10:01"))
    reply = reschedule(admin, b, at("09:30"))
    expect is_waiting(reply, "10:01", "machines")
    expect "/runs/{reply.text_at("waiting_for.behind.0.id")}" == a
    finish_at_ten_past(ann, a)
    expect starts_at(ann, b, "09:30")
  })
}

test "a refusal to reschedule changes nothing" {
  on_farm(farm, (admin, ann) => {
    (a, b) = (book(ann, 10, 60, promised: "09:01"), book(ann, 10, 30, promised: "10:01"))
    c = book(ann, 10, 30, promised: "10:31")
    expect ann.post("{c}/cancel", "").status() == 200
    work = path_of(block(admin, 1, at("20:00"), at("21:00")))
    bo = sign_up("bo")
    move_clock(5m)
    plan = ann.get("/plan").body

    // A time that's too far ahead is the last thing to be looked at.
    too_far = "2028-03-02T09:05:00Z"
    for time in [at("09:30"), too_far] {
      expect is_refused(reschedule(ann, a, time), 409, "already_started")
      expect is_refused(reschedule(ann, c, time), 409, "already_ended")
      expect reschedule(ann, work, time).status() == 404
      for run in [a, b, c] {
        expect is_refused(reschedule(bo, run, time), 403, "not_yours")
      }
    }

    for body in [`{}`, `{"not_before":null}`, `{"not_before":"22:00"}`] {
      expect ann.post("{b}/reschedule", body).status() == 400
    }

    for time in [too_far, "2028-03-01T09:05:01Z", "9999-12-31T23:59:59Z"] {
      expect is_refused(reschedule(ann, b, time), 400, "too_far_ahead")
    }

    expect ann.get("/plan").body == plan
  })
}

test "a run can be rescheduled to any time from the distant past to 366 days ahead" {
  on_farm(farm, (_, ann) => {
    last_minute = "2028-03-01T09:00:00Z"
    run = path_of(submit(ann, 10, 30, not_before: last_minute))
    expect is_waiting(reschedule(ann, run, "0001-01-01T00:00:00Z"), "09:01", "next_minute")
    expect reschedule(ann, run, last_minute).text_at("start") == last_minute
  })
}

test "nobody can reschedule a run to after its promise" {
  on_farm(farm, (admin, ann) => {
    (a, b) = (book(ann, 10, 60, promised: "09:01"), book(ann, 10, 30, promised: "10:01"))
    for client in [ann, admin] {
      expect is_refused(reschedule(client, b, "2027-03-01T10:01:01Z"), 409, "past_promise")
    }

    finish_at_ten_past(ann, a)
    expect starts_at(ann, b, "09:11")
    expect is_waiting(reschedule(ann, b, at("10:01")), "10:01", "not_before")
  })
}

test "a run isn't rescheduled if others leave it no room until after its promise" {
  on_farm(farm, (admin, ann) => {
    (a, b) = (book(ann, 10, 60, promised: "09:01"), book(ann, 10, 30, promised: "10:01"))
    _ = book(ann, 10, 60, promised: "10:31")
    finish_at_ten_past(ann, a)
    plan = ann.get("/plan").body
    for client in [ann, admin] {
      expect is_refused(reschedule(client, b, at("09:20")), 409, "past_promise")
    }

    expect ann.get("/plan").body == plan
  })
}

// B's first opening is at 10:11, behind D. It takes three moves to bring it back.
test "a first opening that's past the promise doesn't matter if the run is then pulled forward" {
  scenes.with_turns_of(each(0, 250), () => {
    (_, ann) = (open_farm(10, 0), sign_up("ann"))
    (a, b) = (book(ann, 10, 60, promised: "09:01"), book(ann, 10, 30, promised: "10:01"))
    (c, d) = (book(ann, 10, 15, promised: "10:31"), book(ann, 10, 15, promised: "10:46"))
    finish_at_ten_past(ann, a)
    expect is_waiting(reschedule(ann, b, at("09:45")), "09:45", "not_before")
    expect starts_at(ann, c, "09:11") and starts_at(ann, d, "09:26")
  })
}

test "a repeat doesn't undo a later rescheduling" {
  on_farm(farm, (_, ann) => {
    run = book(ann, 10, 30, promised: "11:00", not_before: "11:00")
    once = ann.with_header("idempotency-key", "once")
    first = reschedule(once, run, at("09:30"))
    expect reschedule(ann, run, at("10:00")).status() == 200
    expect reschedule(once, run, at("09:30")).body == first.body
    expect starts_at(ann, run, "10:00")
  })
}

test "when two runs are rescheduled to the same minutes at once, one goes behind the other" {
  on_farm(farm, (_, ann) => {
    clients = [ann, sign_up("bo")]
    runs = [book(clients[0], 10, 30, "11:00", "11:00"), book(clients[1], 10, 30, "12:00", "12:00")]
    replies = simulate(
      only: [],
      () => tasks.map_index(2, i => reschedule(clients[i], runs[i], at("09:30"))),
    )

    expect replies.map(reply => reply.text_at("start")).sorted() == [at("09:30"), at("10:00")]
    for reply in replies { expect ann.get(path_of(reply)).body == reply.body }
  })
}

test "whatever fails, a new time that was confirmed is kept, and what it leaves is passed on" {
  set_time_limit(120s)
  scenes.with_turns_of(0, () => {
    (_, ann) = (open_farm(10, 0), sign_up("ann"))
    run = book(ann, 10, 30, promised: "12:00", not_before: "12:00")
    expect reschedule(ann, run, at("10:00")).status() == 200
    (b, c) = (book(ann, 10, 30, "10:30", "10:00"), book(ann, 10, 30, "11:00", "10:00"))
    reply = simulate(() => reschedule(ann, run, at("10:45")))
    wait(2m)
    starts = [run, b, c].map(each_run => ann.get(each_run).text_at("start"))
    is_saved = starts == [at("11:00"), at("10:00"), at("10:30")]
    is_undone = starts == [at("10:00"), at("10:30"), at("11:00")]
    expect is_saved or (is_undone and reply.end is not :status(200))
  })
}
