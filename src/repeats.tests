// What a write gets when it's sent again with its idempotency key.
import server/scenarios { TestClient, kill, move_clock, start }
import ./scenes {
  at, block, extend_by, is_refused, open_farm, path_of, sign_up, submit, with_server,
}

with scenarios

fn with_key(client: TestClient, key: Str) -> TestClient {
  client.with_header("idempotency-key", key)
}

test "a refusal doesn't use up a key, and a reply outlasts a crash" {
  with_server(() => {
    (admin, ann, bo) = (open_farm(10, 0, `{"sim":4}`), sign_up("ann"), sign_up("bo"))
    [a, b, c] = [ann, bo, bo].map(owner => path_of(submit(owner, 10, minutes: 30)))
      else panic("there are three")
    move_clock(1m)
    (extender, blocker) = (with_key(ann, "extend"), with_key(admin, "block"))
    no_time = extend_by(extender, a, 5)
    expect is_refused(no_time, 409, "capacity_promised")
    expect no_time.int_at("available_minutes") == 0
    no_room = block(blocker, 10, at("10:01"), at("10:11"))
    expect is_refused(no_room, 409, "capacity_promised")
    expect no_room.text_at("earliest_start") == at("10:31")

    for run in [c, b] { expect bo.post("{run}/cancel", "").status() == 200 }
    extensions = List.filled_by(2, _ => extend_by(extender, a, 5))
    expect extensions.all(reply => reply.status() == 200 and reply.body == extensions[0].body)
    expect ann.get(a).text_at("end") == at("09:36")
    blocks = List.filled_by(2, _ => block(blocker, 10, at("10:01"), at("10:11")))
    expect blocks.all(reply => reply.status() == 201 and reply.body == blocks[0].body)

    work = "/maintenance/{blocks[0].text_at("id")}"
    finished = with_key(ann, "finish").post("{a}/finish", "")
    expect finished.status() == 200 and with_key(admin, "call-off").delete(work).status() == 204
    kill()
    start([])
    repeat = with_key(ann, "finish").post("{a}/finish", "")
    expect repeat.status() == 200 and repeat.body == finished.body
    expect with_key(admin, "call-off").delete(work).status() == 204
    expect is_refused(ann.post("{a}/finish", ""), 409, "already_ended")
    expect is_refused(admin.delete(work), 409, "already_ended")
  })
}
