// How many sessions an account keeps, and for how long.
import server/scenarios { TestClient, day, kill, move_clock, start }
import ./scenes { sign_up, with_server }

with scenarios

fn signed_in_count(launchers: [TestClient]) -> Int {
  launchers.count(launcher => launcher.get("/supply").status() == 200)
}

fn launchers_of(name: Str, count: Int) -> List<TestClient> {
  List.filled_by(count, i => if i == 0 { sign_up(name) } else { scenes.log_in(name) })
}

test "an account keeps 300 sessions, even after a restart, and logging out ends only one" {
  with_server(() => {
    launchers = launchers_of("ann", 300)
    expect signed_in_count(launchers) == 300
    kill()
    start([])
    expect signed_in_count(launchers) == 300
    _ = launchers[7].post("/logout", "")
    expect launchers[7].get("/supply").status() == 401 and signed_in_count(launchers) == 299
  })
}

test "one more login ends an older session" {
  with_server(() => {
    launchers = launchers_of("ann", 301)
    expect signed_in_count(launchers[..300]) == 299 and signed_in_count(launchers[300..]) == 1
  })
}

test "a session that was just used outlasts the idle ones among the 32 oldest" {
  with_server(() => {
    launchers = launchers_of("ann", 300)
    move_clock(2m)
    expect signed_in_count(launchers[..1]) == 1
    _ = scenes.log_in("ann")
    expect signed_in_count(launchers[..1]) == 1 and signed_in_count(launchers[1..32]) == 30
    expect signed_in_count(launchers[32..]) == 268
  })
}

test "the session that ends is one of the 32 oldest, even if newer ones are idle" {
  with_server(() => {
    launchers = launchers_of("ann", 300)
    move_clock(2m)
    expect signed_in_count(launchers[..32]) == 32
    _ = scenes.log_in("ann")
    expect launchers[0].get("/supply").status() == 401 and signed_in_count(launchers[1..]) == 299
  })
}

test "a token lasts 30 days" {
  with_server(() => {
    ann = sign_up("ann")
    move_clock(day * 30 - 1m)
    expect ann.get("/supply").status() == 200
    move_clock(2m)
    expect ann.get("/supply").status() == 401
  })
}
