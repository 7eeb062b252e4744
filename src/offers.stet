// Freed capacity is offered to the waiting runs in the change that frees it. If that would take too
// long for one change, it goes on in turns, and nobody else may take any until it's done.
import error
import settings
import tasks
import server/http { Response }
import server/rules
import server/saved_state { Tx }
import server/slots
import ./schedule { Turn }
import ./state { database, State }

// The store refuses a change that takes about a second, so a turn has to be well short of that.
pub fn turn_from_settings() -> Turn {
  Turn { length: 1ms * (settings.int("TURN_MS", min: 0, max: 500) else 250) }
}

// Takes the turns that are left, even after a restart. Runs until the server stops.
pub fn take_turns() {
  while not tasks.is_canceled() {
    if wait_for(is_offering: true, forever) {
      database.change(rules.no_caller(), (state, tx) => schedule.offer_more(edit state, tx))
    }
  }
}

// The longest that a request waits for the last turn.
const max_wait = 5s

// Holds a request until there are no turns left, or it has waited long enough.
pub fn wait_for_last_turn() {
  _ = wait_for(is_offering: false, max_wait) catch _ { false }
}

fn wait_for(is_offering: Bool, timeout: Duration) -> Bool {
  state.wait_until(timeout, saved => saved.is_offering == is_offering)
}

// Makes a write that takes capacity, and tries it again each time that the turns end. Waiting first
// wouldn't do, since someone may free more between the wait and the write.
pub fn when_done(write: fn() -> Response fails error.Error) -> Response {
  deadline = Clock.monotonic() + max_wait
  loop {
    return write() catch e {
      time_left = deadline - Clock.monotonic()
      if e.code != "still_offering" or time_left <= 0s { fail e }
      if not wait_for(is_offering: false, time_left) { fail e }
      continue
    }
  }
}

// The longest that a rescheduling waits for the others.
const max_wait_in_line = 20s

// Makes a write that may take a long turn. Those wait here, where accounts take turns, and not for
// the store, where every finish and cancellation would wait behind them all.
pub fn one_at_a_time(write: fn() -> Response fails error.Error) -> Response {
  slots.run_when_free("long turn", () => 1, max_wait_in_line, () => write())
    else fail schedule.too_busy()
}

// Call this in any change that takes capacity, since the waiting runs have the first right to it.
// Make that change inside `when_done`.
pub fn check_is_done(state: State, edit tx: Tx) {
  if not state.is_offering { return }
  tx.rollback()  // This lets the request write again.
  busy = error.unavailable("freed capacity is still being offered", code: "still_offering")
  fail error.with_client_message(
    error.with_retry_after(busy, 1s),
    "Freed capacity is still being offered to the waiting runs. Try again.",
  )
}
