// What launchers are shown as a minute begins, while other requests are being saved.
import tasks
import server/scenarios { Reply, TestClient, checkpoint, move_clock, set_disk_fault, wait }
import ./scenes {
  after, at, extend_by, is_refused, open_farm, path_of, reschedule, sign_up, submit, with_server,
}

with scenarios

fn time_to_next_minute() -> Duration { 1ms * (60_000 - checkpoint().at % 60_000) }

// B has the whole farm from 09:01, though it's promised 12:21, and C waits behind it.
fn book_b_and_c(ann: TestClient) -> (Text, Text) {
  b = path_of(submit(ann, 10, minutes: 30, not_before: at("12:21")))
  expect reschedule(ann, b, at("09:01")).text_at("start") == at("09:01")
  c = submit(sign_up("bo"), 10, minutes: 30, not_before: at("09:01"))
  expect c.text_at("promised_start") == at("09:31")
  (b, path_of(c))
}

// Sends a request just before the next minute, and polls a run eight times as that begins. Work
// takes no time in a scene, so a slow disk stands in for a calendar with 900 other runs.
fn race(launcher: TestClient, run: Str, request: fn() -> Reply) -> (Reply, List<Text>) {
  wait(time_to_next_minute() - 50ms)
  set_disk_fault(:slow(200ms))
  tasks.all(
    request,
    () => tasks.map_index(8, _ => after(50ms, () => launcher.get(run)).text_at("status")),
  )
}

test "a run isn't both shown as running and rescheduled" {
  with_server(() => {
    (_, ann) = (open_farm(10, 0), sign_up("ann"))
    (b, c) = book_b_and_c(ann)
    (reply, polls) = race(ann, b, () => reschedule(ann, b, at("11:01")))
    if reply.status() == 200 {
      expect not polls.has("running")
    } else {
      expect is_refused(reply, 409, "already_started")
      expect ann.get(c).text_at("start") == at("09:31")
    }
  })
}

test "a run that's canceled after it was shown as running keeps that minute" {
  with_server(() => {
    (_, ann) = (open_farm(10, 0), sign_up("ann"))
    (b, c) = book_b_and_c(ann)
    (reply, polls) = race(ann, b, () => ann.post("{b}/cancel", ""))
    expect reply.status() == 200
    if polls.has("running") {
      expect ann.get(b).text_at("end") == at("09:02") and ann.get(c).text_at("start") == at("09:02")
    }
  })
}

test "a run isn't both shown as expired and extended" {
  with_server(() => {
    (_, ann) = (open_farm(10, 0), sign_up("ann"))
    run = path_of(submit(ann, 10, minutes: 1))
    wait(1m)
    (reply, polls) = race(ann, run, () => extend_by(ann, run, 5))
    expect is_refused(reply, 409, "already_ended")
      or (reply.status() == 200 and not polls.has("expired"))
  })
}
