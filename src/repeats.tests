// What a write gets when it's sent again with its idempotency key.
import server/scenarios { TestClient, kill, move_clock, start }
import ./scenes {
  at, block, extend_by, is_refused, log_in, open_farm, path_of, reschedule, sign_up, submit,
  with_server,
}

with scenarios

fn with_key(client: TestClient, key: Str) -> TestClient {
  client.with_header("idempotency-key", key)
}

test "a refusal doesn't use up a key, and a reply outlasts a crash" {
  with_server(() => {
    (admin, ann, bo) = (open_farm(10, 0, `{"sim":4}`), sign_up("ann"), sign_up("bo"))
    [a, b, c] = [ann, bo, bo].map(owner => path_of(submit(owner, 10, minutes: 30)))
      else panic("there are three")
    move_clock(1m)
    (extender, blocker) = (with_key(ann, "extend"), with_key(admin, "block"))
    no_time = extend_by(extender, a, 5)
    expect is_refused(no_time, 409, "capacity_promised")
    expect no_time.int_at("available_minutes") == 0
    no_room = block(blocker, 10, at("10:01"), at("10:11"))
    expect is_refused(no_room, 409, "capacity_promised")
    expect no_room.text_at("earliest_start") == at("10:31")

    for run in [c, b] { expect bo.post("{run}/cancel", "").status() == 200 }
    extensions = List.filled_by(2, _ => extend_by(extender, a, 5))
    expect extensions.all(reply => reply.status() == 200 and reply.body == extensions[0].body)
    expect ann.get(a).text_at("end") == at("09:36")
    blocks = List.filled_by(2, _ => block(blocker, 10, at("10:01"), at("10:11")))
    expect blocks.all(reply => reply.status() == 201 and reply.body == blocks[0].body)

    work = "/maintenance/{blocks[0].text_at("id")}"
    finished = with_key(ann, "finish").post("{a}/finish", "")
    expect finished.status() == 200 and with_key(admin, "call-off").delete(work).status() == 204
    kill()
    start([])
    repeat = with_key(ann, "finish").post("{a}/finish", "")
    expect repeat.status() == 200 and repeat.body == finished.body
    expect with_key(admin, "call-off").delete(work).status() == 204
    expect is_refused(ann.post("{a}/finish", ""), 409, "already_ended")
    expect is_refused(admin.delete(work), 409, "already_ended")
  })
}

// An earlier release saved these files in a scene, with turns of one move. Ann booked this run for
// 12:00, moved it to 10:00, booked two more behind it, and moved it to 10:45, which left turns to
// take. The zeros at the end of state.1 are left off.
const old_files: [(Str, [u8])] = embed "saved_keys/"
const old_run = "/runs/0668a13e099e28c04d5b17b4f3219fda"

test "keys that an earlier release saved still get their replies" {
  scenes.with_saved_data(old_files, () => {
    ann = log_in("ann")
    booked = submit(with_key(ann, "book"), 10, 30, not_before: at("12:00"))
    expect booked.status() == 201 and path_of(booked) == old_run
    expect reschedule(ann, old_run, at("11:30")).status() == 200

    // The first rescheduling's reply was stored. The second's wasn't known until after its turns.
    stored = reschedule(with_key(ann, "no-turns"), old_run, at("10:00"))
    expect stored.status() == 200 and stored.text_at("start") == at("10:00")
    fresh = reschedule(with_key(ann, "turns"), old_run, at("10:45"))
    expect fresh.status() == 200 and fresh.text_at("start") == at("11:30")
    expect fresh.body == ann.get(old_run).body
  })
}
