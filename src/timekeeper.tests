// What launchers are shown as a minute begins, while it can't be saved, and if the clock is set
// back.
import tasks
import server/scenarios { Reply, TestClient, checkpoint, move_clock, set_disk_fault, wait }
import ./scenes {
  Disk, after, at, block, extend_by, is_refused, open_farm, path_of, reschedule, set_disk, sign_up,
  submit, with_server,
}

with scenarios

fn time_to_next_minute() -> Duration { 1ms * (60_000 - checkpoint().at % 60_000) }

// B has the whole farm from 09:01, though it's promised 12:21, and C waits behind it.
fn book_b_and_c(ann: TestClient) -> (Text, Text) {
  b = path_of(submit(ann, 10, minutes: 30, not_before: at("12:21")))
  expect reschedule(ann, b, at("09:01")).text_at("start") == at("09:01")
  c = submit(sign_up("bo"), 10, minutes: 30, not_before: at("09:01"))
  expect c.text_at("promised_start") == at("09:31")
  (b, path_of(c))
}

// Sends a request just before or after the next minute begins, and polls a run eight times as it
// does. Work takes no time in a scene, so a slow disk stands in for a calendar with 900 other runs.
fn race(launcher: TestClient, run: Str, request: fn() -> Reply) -> (Reply, List<Text>) {
  delay = each(0ms, 60ms, 300ms)
  wait(time_to_next_minute() - 50ms)
  set_disk_fault(:slow(200ms))
  tasks.all(
    () => after(delay, request),
    () => tasks.map_index(8, _ => after(50ms, () => launcher.get(run)).text_at("status")),
  )
}

test "a run isn't both shown as running and rescheduled" {
  with_server(() => {
    (_, ann) = (open_farm(10, 0), sign_up("ann"))
    (b, c) = book_b_and_c(ann)
    (reply, polls) = race(ann, b, () => reschedule(ann, b, at("11:01")))
    if reply.status() == 200 {
      expect not polls.has("running")
    } else {
      expect is_refused(reply, 409, "already_started")
      expect ann.get(c).text_at("start") == at("09:31")
    }
  })
}

test "a run that's canceled after it was shown as running keeps that minute" {
  with_server(() => {
    (_, ann) = (open_farm(10, 0), sign_up("ann"))
    (b, c) = book_b_and_c(ann)
    (reply, polls) = race(ann, b, () => ann.post("{b}/cancel", ""))
    expect reply.status() == 200
    if polls.has("running") {
      expect ann.get(b).text_at("end") == at("09:02") and ann.get(c).text_at("start") == at("09:02")
    }
  })
}

test "a run isn't both shown as expired and extended" {
  with_server(() => {
    (_, ann) = (open_farm(10, 0), sign_up("ann"))
    run = path_of(submit(ann, 10, minutes: 1))
    wait(1m)
    (reply, polls) = race(ann, run, () => extend_by(ann, run, 5))
    expect is_refused(reply, 409, "already_ended")
      or (reply.status() == 200 and not polls.has("expired"))
  })
}

// A reply's word that a run has started, or that it has ended.
data Shown { run: Text, has_ended: Bool }

fn shown_by(run: Str, reply: Reply) -> List<Shown> {
  if reply.status() >= 500 { return [] }
  match reply.text_at(if reply.status() == 200 { "status" } else { "error" }) {
    "waiting" | "not_started" | "past_promise" => []
    "running" | "already_started" | "capacity_promised" => [Shown { run, has_ended: false }]
    else => [Shown { run, has_ended: true }]
  }
}

// Whatever isn't in the plan has ended.
fn shown_in_plan(runs: [Text], plan: Reply) -> List<Shown> {
  statuses = Map.of_pairs(List.filled_by(plan.int_at("runs.size"), i => {
    ("/runs/{plan.text_at("runs.{i}.id")}", plan.text_at("runs.{i}.status"))
  }))

  runs
    .filter(run => statuses.get(run) != "waiting")
    .map(run => Shown { run, has_ended: statuses.get(run) != "running" })
}

type Ask = poll | plan | reschedule | cancel | finish | extend
type Place = Int where 0 <= it <= 2
type Offset = Int where -5 <= it <= 5

// It's sent so many tens of milliseconds into the minute.
data Step { ask: Ask, place: Place, offset: Offset }

fn Step.send(self, ann: TestClient, runs: [Text]) -> List<Shown> {
  wait(50ms + 10ms * @offset)
  run = runs[@place]
  shown_by(run, match @ask {
    :poll => ann.get(run)
    :plan => return shown_in_plan(runs, ann.get("/plan"))
    :reschedule => reschedule(ann, run, at("09:20"))
    :cancel => ann.post("{run}/cancel", "")
    :finish => ann.post("{run}/finish", "")
    :extend => extend_by(ann, run, 5)
  })
}

test "nothing contradicts a reply that showed a run as started or ended" (
  steps: [Step; 6],
  disk: Disk,
  is_clock_set_back: Bool,
) {
  set_time_limit(120s)
  with_server(() => {
    (_, ann) = (open_farm(10, 1), sign_up("ann"))

    // At 09:02 the first run ends, and the second starts. The third waits behind it.
    runs = [
      path_of(submit(ann, 0, minutes: 1, licenses: 1)),
      path_of(submit(ann, 10, minutes: 5, not_before: at("12:00"))),
      path_of(submit(ann, 10, minutes: 5, not_before: at("13:00"))),
    ]

    for run in runs[1..] { expect reschedule(ann, run, at("09:02")).status() == 200 }
    wait(1m)
    wait(time_to_next_minute() - 50ms)
    set_disk(disk, optional: true)
    all_shown = tasks.map(steps, step => step.send(ann, runs))
    if is_clock_set_back { move_clock(-5m) }
    scenarios.kill()
    set_disk_fault(:ok)
    scenarios.start([])

    for shown in all_shown.flat_map(each => each) {
      run = ann.get(shown.run)
      expect run.text_at("status") != "waiting"
      if shown.has_ended {
        expect run.text_at("status") != "running"
      } else {
        expect run.text_at("start") <= at("09:02") and run.text_at("start") < run.text_at("end")
      }
    }
  })
}

fn status_of(client: TestClient, run: Str) -> Text { client.get(run).text_at("status") }

test "a minute is shown as soon as it begins, however the clock got there" {
  with_server(() => {
    (_, ann) = (open_farm(10, 0), sign_up("ann"))
    run = path_of(submit(ann, 10, minutes: 1))
    wait(time_to_next_minute())
    expect status_of(ann, run) == "running"
    move_clock(1h)
    expect ann.get("/plan").text_at("now") == at("10:01") and status_of(ann, run) == "expired"
    expect checkpoint().at % 60_000 < 100
  })
}

test "while nothing can be saved the calendar is shown standing still, and then it catches up" {
  with_server(() => {
    (_, ann) = (open_farm(10, 0), sign_up("ann"))
    run = path_of(submit(ann, 10, minutes: 30))
    set_disk_fault(each(:full, :error))
    wait(3m)
    expect ann.get("/plan").text_at("now") == at("09:00") and status_of(ann, run) == "waiting"
    set_disk_fault(:ok)
    wait(2s)
    expect ann.get("/plan").text_at("now") == at("09:03") and status_of(ann, run) == "running"
  })
}

test "a write that's the first in its minute is done once, and its repeat gets the same reply" {
  with_server(() => {
    _ = open_farm(10, 0)
    once = sign_up("ann").with_header("idempotency-key", "once")
    move_clock(5m)
    first = submit(once, 10, minutes: 30)
    expect first.status() == 201 and first.text_at("start") == at("09:06")
    expect submit(once, 10, minutes: 30).body == first.body
  })
}

test "a write isn't judged in a minute that can't be saved" {
  with_server(() => {
    (_, ann) = (open_farm(10, 0), sign_up("ann"))
    run = path_of(submit(ann, 10, minutes: 30))
    set_disk_fault(:error)
    wait(3m)
    expect is_refused(ann.post("{run}/finish", ""), 503, "unavailable")
    expect is_refused(reschedule(ann, run, at("09:00")), 503, "unavailable")
    expect status_of(ann, run) == "waiting"
    set_disk_fault(:ok)
    wait(2s)
    finished = ann.post("{run}/finish", "")
    expect finished.status() == 200
    expect finished.text_at("start") == at("09:01") and finished.text_at("end") == at("09:04")
  })
}

test "a clock that's set back doesn't free a running job's machines" {
  with_server(() => {
    _ = open_farm(10, 4)
    ann = sign_up("ann")
    run = path_of(submit(ann, machines: 10, minutes: 30))
    move_clock(10m)
    _ = submit(ann, machines: 0, minutes: 5, licenses: 1)
    move_clock(-2h)
    expect submit(ann, machines: 10, minutes: 5).text_at("start") == at("09:31")
    expect ann.get(run).text_at("status") == "running"
  })
}

test "a clock that's set back frees no machines, even if nothing has changed since the job started" {
  with_server(() => {
    _ = open_farm(10, 4)
    ann = sign_up("ann")
    run = path_of(submit(ann, machines: 10, minutes: 30, not_before: at("09:10")))
    wait(12m)
    expect ann.get(run).text_at("status") == "running"
    move_clock(-5m)
    expect submit(ann, machines: 10, minutes: 2).text_at("start") == at("09:40")
    expect ann.get(run).text_at("status") == "running"
  })
}

type Seconds = Int where 0 <= it <= 600

test "whenever the clock is set back, the plan stays as it was last seen" (
  passed: Seconds,
  set_back: Seconds,
  restarts: Bool,
) {
  with_server(() => {
    (admin, ann) = (open_farm(10, 4), sign_up("ann"))
    _ = block(admin, machines: 10, start: at("09:03"), end: at("09:05"))
    for _ in 0..2 { _ = submit(ann, machines: 10, minutes: 2) }
    wait(1s * passed)
    seen = ann.get("/plan").body

    move_clock(-1m - 1s * set_back)
    if restarts {
      scenarios.kill()
      scenarios.start([])
    }

    expect ann.get("/plan").body == seen
  })
}
