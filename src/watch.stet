// Waits for the saved state to change.
import ./state { database, State }

// Returns false if the saved state doesn't pass `test` in time.
pub fn until(timeout: Duration, test: pure fn(State) -> Bool) -> Bool {
  deadline = Clock.monotonic() + timeout
  while not test(database.state()) {
    news = database.watch(state => test(state))
    if not news.key.wait_until(deadline - Clock.monotonic(), () => news.is_due()) { return false }
  }

  true
}
