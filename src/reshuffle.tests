// With TURN_MS=0 each turn makes one move, so a few runs are enough to need many turns.
import server/scenarios { Reply, TestClient, kill, move_clock, set_disk_fault, start, wait }
import ./scenes {
  after, at, block, extend_by, is_refused, open_farm, path_of, reschedule, set_supply, sign_up,
  submit,
}

with scenarios

fn with_short_turns(scene: fn()) { scenes.with_turns_of(0, scene) }

// Five runs that each take the whole farm for an hour, from 10:00 on.
fn book_row(ann: TestClient) -> List<Text> {
  List.filled_by(5, _ => path_of(submit(ann, 10, minutes: 60, not_before: at("10:00"))))
}

fn starts_of(ann: TestClient, runs: [Text]) -> List<Text> {
  runs.map(run => ann.get(run).text_at("start"))
}

fn hours(from: Int, until: Int) -> List<Text> {
  List.filled_by(until - from, i => at("{from + i}:00"))
}

test "a cancellation is answered once all of its turns are done" {
  with_short_turns(() => {
    _ = open_farm(10, 4)
    ann = sign_up("ann")
    row = book_row(ann)
    expect ann.post("{row[0]}/cancel", "").status() == 200
    expect ann.get("/plan").json_at("is_offering") == "false"
    expect starts_of(ann, row[1..]) == hours(10, 14)
  })
}

test "a new run that comes between turns doesn't jump the queue" {
  with_short_turns(() => {
    _ = open_farm(10, 4)
    (ann, bo) = (sign_up("ann"), sign_up("bo"))
    row = book_row(ann)
    (_, new) = simulate(
      only: [],
      () => tasks.all(
        () => ann.post("{row[0]}/cancel", ""),
        () => submit(bo, 10, minutes: 60, not_before: at("10:00")),
      ),
    )

    expect starts_of(ann, row[1..]) == hours(10, 14)
    expect new.status() == 201 and bo.get(path_of(new)).text_at("start") == at("14:00")
  })
}

test "a new run that comes while a cancellation is being saved waits for its turns" {
  with_short_turns(() => {
    _ = open_farm(10, 4)
    (ann, bo) = (sign_up("ann"), sign_up("bo"))
    row = book_row(ann)
    set_disk_fault(:slow(100ms))
    (_, new) = tasks.all(
      () => ann.post("{row[0]}/cancel", ""),
      () => after(10ms, () => submit(bo, 10, minutes: 60, not_before: at("10:00"))),
    )

    expect new.status() == 201 and new.text_at("start") == at("14:00")
  })
}

type Taking = run | extension | maintenance | supply | new_time

fn ask_for(taking: Taking, admin: TestClient, running: Str, waiting: Str) -> Reply {
  match taking {
    :run => submit(admin, machines: 1, minutes: 1)
    :extension => extend_by(admin, running, 1)
    :maintenance => block(admin, machines: 1, start: at("20:00"), end: at("21:00"))
    :supply => set_supply(admin, 10, 3)
    :new_time => reschedule(admin, waiting, at("10:30"))
  }
}

type Tick = Int where 0 <= it <= 20

test "however requests overlap, none is turned away if the turns end in time" (
  taking: Taking,
  asks_at: Tick,
  cancels_at: Tick,
) {
  with_short_turns(() => {
    (admin, ann) = (open_farm(10, 4), sign_up("ann"))
    running = path_of(submit(ann, machines: 0, minutes: 600, licenses: 1))
    row = book_row(ann)
    move_clock(1m)

    set_disk_fault(:slow(100ms))  // So all the turns take about a second.
    asker = admin.with_header("idempotency-key", "once")
    (_, _, reply) = tasks.all(
      () => ann.post("{row[0]}/cancel", ""),
      () => after(30ms * cancels_at, () => ann.post("{row[1]}/cancel", "")),
      () => after(30ms * asks_at, () => ask_for(taking, asker, running, row[4])),
    )

    expect reply.status() == if taking is :run | :maintenance { 201 } else { 200 }
    expect ask_for(taking, asker, running, row[4]).body == reply.body
    expect starts_of(ann, row[2..]) == hours(10, 13)
  })
}

test "between turns, capacity can be given back but not taken" {
  with_short_turns(() => {
    (admin, ann) = (open_farm(10, 4), sign_up("ann"))
    running = path_of(submit(ann, machines: 0, minutes: 600, licenses: 1))
    row = List.filled_by(60, _ => path_of(submit(ann, 10, minutes: 1, not_before: at("10:00"))))
    move_clock(1m)

    set_disk_fault(:slow(1s))  // So the 59 turns take a minute.
    expect ann.post("{row[0]}/cancel", "").status() == 200
    plan = ann.get("/plan")
    expect plan.json_at("is_offering") == "true" and plan.contains(`"reason":"moving_up"`)
    for taking in Taking.all {
      reply = ask_for(taking, admin, running, row[59])
      expect is_refused(reply, 503, "still_offering") and reply.header("retry-after") == "1"
    }

    expect ann.post("{running}/finish", "").status() == 200
    expect ann.get("/plan").json_at("is_offering") == "true"

    set_disk_fault(:ok)
    kill()
    start([])
    expect submit(ann, 10, minutes: 1, not_before: at("10:00")).text_at("start") == at("10:59")
  })
}

test "a rescheduling whose turns outlast the wait is answered with the run as it is so far" {
  with_short_turns(() => {
    _ = open_farm(10, 4)
    ann = sign_up("ann")
    run = path_of(submit(ann, 10, minutes: 1, not_before: at("12:00")))
    _ = reschedule(ann, run, at("10:00"))
    for _ in 0..59 { _ = submit(ann, 10, minutes: 1, not_before: at("10:00")) }

    set_disk_fault(:slow(1s))
    once = ann.with_header("idempotency-key", "once")
    reply = reschedule(once, run, at("10:30"))
    expect reply.status() == 200 and reply.text_at("start") == at("11:00")
    set_disk_fault(:ok)
    expect reschedule(once, run, at("10:30")).text_at("start") == at("10:30")
  })
}

test "whatever fails, the turns that are left are taken" {
  set_time_limit(120s)
  with_short_turns(() => {
    _ = open_farm(10, 4)
    ann = sign_up("ann")
    row = book_row(ann)
    reply = simulate(() => ann.post("{row[0]}/cancel", ""))
    wait(2m)
    is_canceled = ann.get(row[0]).text_at("status") == "canceled"
    expect is_canceled or reply.end is not :status(200)
    expect starts_of(ann, row[1..]) == if is_canceled { hours(10, 14) } else { hours(11, 15) }
  })
}
