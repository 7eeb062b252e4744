// Tests of the server as a whole.
import tasks
import server/access_test { Customer }
import server/request_search
import server/scenarios { Reply, TestClient, move_clock }
import ./scenes {
  at, block, extend_by, log_in, open_farm, path_of, reschedule, sign_up, submit, with_server,
}

with scenarios

const farm_tools = `{"sim":1000,"formal":1000}`
const two_tools = `{"sim":1,"formal":1}`

fn set_up_engineer(name: Str, farm_licenses: Int) -> Customer {
  admin = open_farm(1_000, farm_licenses, farm_tools)
  (engineer, spare) = (sign_up(name), log_in(name))
  runs = [1, 1, 3, 4].map(
    licenses => path_of(submit(engineer, 1, minutes: 30, licenses, tools: two_tools))
  )
  move_clock(1m)
  _ = extend_by(engineer, runs[0], 1)
  _ = engineer.post("{runs[0]}/finish", "")
  _ = engineer.post("{runs[2]}/cancel", "")
  later = path_of(submit(engineer, 1, minutes: 30, not_before: at("12:00")))
  _ = reschedule(engineer, later, at("11:00"))
  _ = block(admin, machines: 1, start: at("10:00"), end: at("10:30"), tools: two_tools)
  Customer {
    people: [engineer],
    staff: [admin],
    staff_only: ["PUT /supply", "/maintenance/*"],
    leavers: [(spare, spare.new_request("POST", "/logout", ""))],
  }
}

// This replays one engineer's set-up as another, and pairs up the ids in their replies. A run
// that's behind others has their ids in its reply too, so here the farm has room for all.
test "no engineer can change what's another's, or an administrator's" {
  set_time_limit(5m)
  access_test.run(with_server, name => set_up_engineer(name, farm_licenses: 1_000), [
    :shared("GET /runs/:id"),
    :shared("GET /plan"),
  ])
}

// An administrator's run has all the licenses from 22:00, so that even the first engineer waits.
fn with_queue(scene: fn()) {
  with_server(() => {
    _ = submit(
      open_farm(1_000, 6, farm_tools),
      1,
      minutes: 30,
      licenses: 6,
      not_before: at("22:00"),
    )
    scene()
  })
}

// Each of these runs is behind exactly one other, so both engineers' replies have as many ids. The
// second engineer's first run is behind the first engineer's last.
fn set_up_waiting_engineer(name: Str) -> Customer {
  (admin, engineer) = (open_farm(1_000, 6, farm_tools), sign_up(name))
  running =
    [1, 2].map(machines => path_of(submit(engineer, machines, minutes: 30, tools: two_tools)))
  waiting = [1, 2, 3].map(machines => submit(engineer, machines, 30, 6, not_before: at("22:00")))
  expect waiting.all(run => run.int_at("waiting_for.behind_count") == 1)
  move_clock(1m)
  _ = extend_by(engineer, running[0], 1)
  _ = engineer.post("{running[0]}/finish", "")
  _ = engineer.post("{path_of(waiting[0])}/cancel", "")
  _ = reschedule(engineer, path_of(waiting[2]), at("22:10"))
  _ = block(admin, machines: 1, start: at("10:00"), end: at("10:30"), tools: two_tools)
  Customer { people: [engineer], staff: [admin], staff_only: ["PUT /supply", "/maintenance/*"] }
}

test "an engineer who is waiting behind another can't change what's theirs, or an administrator's" {
  set_time_limit(5m)
  access_test.run(with_queue, set_up_waiting_engineer, [
    :shared_reply("POST /runs"),  // It names the runs that the new one is behind, as the plan does.
    :shared("GET /runs/:id"),
    :shared("GET /plan"),
  ])
}

// The access test can't try this, since the only reads that take an id are shared.
test "a session that has logged out can't see or change its owner's run" {
  with_server(() => {
    _ = open_farm(10, 4)
    (ann, gone) = (sign_up("ann"), log_in("ann"))
    run = path_of(submit(gone, machines: 1, minutes: 30))
    move_clock(1m)
    before = gone.get(run).body
    _ = gone.post("/logout", "")
    for reply in [
      gone.get(run),
      gone.get("/plan"),
      gone.post("{run}/finish", ""),
      gone.post("{run}/cancel", ""),
      extend_by(gone, run, 1),
      reschedule(gone, run, at("09:00")),
      submit(gone, machines: 1, minutes: 30),
    ] {
      expect reply.status() == 401
    }

    expect ann.get(run).body == before
  })
}

// This sends thousands of generated requests, and fails if one breaks a rule in rules.stet, causes
// a panic or gets a 500.
test "no sequence of requests breaks a rule" (seed: request_search.Seed) {
  request_search.run(with_server, seed, name => set_up_engineer(name, farm_licenses: 6))
}

fn submit_once(client: TestClient, i: Int) -> Reply {
  submit(
    client.with_header("idempotency-key", "key-{i}"),
    machines: 10,
    minutes: 60,
    not_before: at("22:00"),
  )
}

// These two run many times, with a crash, a power loss or a bad disk at each write in turn.
test "whatever fails, a promise that was given is kept, and a retry doesn't book twice" {
  with_server(() => {
    _ = open_farm(10, 4)
    ann = sign_up("ann")
    replies = simulate(() => tasks.map_index(3, i => submit_once(ann, i)))
    for reply in replies {
      if reply.end is :status(201) {
        expect ann.get(path_of(reply)).text_at("start") == reply.text_at("promised_start")
      }
    }

    starts = tasks.map_index(3, i => submit_once(ann, i)).map(reply => reply.text_at("start"))
    expect starts.sorted() == [at("22:00"), at("23:00"), "2027-03-02T00:00:00Z"]
    expect ann.get("/plan").int_at("runs.size") == 3
  })
}

test "whatever fails, a cancellation and the moves that follow it are saved together" {
  with_server(() => {
    _ = open_farm(10, 4)
    ann = sign_up("ann")
    (first, second) = (path_of(submit_once(ann, 0)), path_of(submit_once(ann, 1)))
    reply = simulate(() => ann.post("{first}/cancel", ""))
    is_canceled = ann.get(first).text_at("status") == "canceled"
    expect is_canceled or reply.end is not :status(200)
    expect ann.get(second).text_at("start") == at(if is_canceled { "22:00" } else { "23:00" })
  })
}
