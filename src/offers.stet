// Freed capacity is offered to the waiting runs in the change that frees it. If that would take too
// long for one change, it goes on in turns, and nobody else may take any until it's done.
import settings
import tasks
import server/rules
import ./schedule { Turn }
import ./state { database, State }

// The store refuses a change that takes about a second, so a turn has to be well short of that.
pub fn turn_from_settings() -> Turn {
  Turn { length: 1ms * (settings.int("TURN_MS", min: 0, max: 500) else 250) }
}

// Takes the turns that are left, even after a restart. Runs until the server stops.
pub fn take_turns() {
  while not tasks.is_canceled() {
    if state.wait_until(forever, saved => saved.is_offering) {
      database.change(rules.no_caller(), (state, tx) => schedule.offer_more(edit state, tx))
    }
  }
}

// The longest that a request waits for the last turn.
pub const max_wait = 5s

// Holds a request until there are no turns left, or it has waited long enough.
pub fn wait_for_last_turn() {
  _ = ends_within(max_wait) catch _ { false }
}

// Returns false if there are still turns left after this long.
pub fn ends_within(timeout: Duration) -> Bool {
  state.wait_until(timeout, saved => not saved.is_offering)
}
