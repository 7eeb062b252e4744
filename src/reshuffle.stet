// A reshuffle offers freed capacity to the waiting runs. It begins in the change that frees it. If
// it would take too long for one change, it goes on in turns, and `State.is_offering` is true until
// the last.
import settings
import tasks
import server/rules { no_caller }
import server/saved_state { Tx }
import ./access
import ./calendar { Calendar }
import ./queue
import ./schedule { Schedule }
import ./state { database, State }
import ./watch

// How long one change may spend on pulling runs forward.
pub data Turn { length: Duration }

// The store refuses a change that takes about a second, so a turn has to be well short of that.
pub fn turn_from_settings() -> Turn {
  Turn { length: 1ms * (settings.int("TURN_MS", min: 0, max: 500) else 250) }
}

// A request leaves any longer work to the background task.
const max_request_turn = 5ms
const long_turn = 500ms

// Pulls runs forward for one turn. Returns false if they need another.
pub fn take_turn(edit calendar: Calendar, tx: Tx) -> Bool {
  // Changes are made one at a time, and 512 requests may each be waiting up to 30 s to make theirs.
  claim before Calendar.pull_forward(_, until) {
    access.is_background(tx) or (last Clock.monotonic() returned time and until <= time + 5ms)
  }

  turn = settings.Given<Turn>.get().length
  length = if access.is_background(tx) { turn } else { min(turn, max_request_turn) }
  calendar.pull_forward(Clock.monotonic() + length)
}

// The same, for a rescheduling that can't be answered without the moves. Other changes wait behind
// only one of these (see `writes.one_at_a_time`).
pub fn take_long_turn(edit calendar: Calendar) -> Bool {
  claim before Calendar.pull_forward(_, until) {
    last Clock.monotonic() returned time and until == time + 500ms
  }

  calendar.pull_forward(Clock.monotonic() + long_turn)
}

// Stores where a turn has left the runs, and whether they need another.
pub fn save_turn(schedule: Schedule, edit state: State, is_settled: Bool) {
  proved require queue.is_queue(state.entries, schedule.entries, schedule.calendar.now)
  proved require schedule.calendar.bookings.size == schedule.entries.size

  state.is_offering = not is_settled
  schedule.save(edit state)
}

// Offers what's free to the waiting runs for one turn, and stores the outcome.
pub fn offer_and_save(edit schedule: Schedule, edit state: State, tx: Tx) {
  proved require queue.is_queue(state.entries, schedule.entries, schedule.calendar.now)
  proved require queue.has_same_starts(schedule.entries, schedule.calendar.bookings)
  claim queue.is_in_order((old state).entries, state.entries, state.supply, schedule.calendar.now)
  claim state.is_offering
    == not queue.is_settled(state.entries, state.supply, schedule.calendar.now)

  is_settled = take_turn(edit schedule.calendar, tx)
  save_turn(schedule, edit state, is_settled)
}

// Finishes each reshuffle that a request has left, even after a restart. Runs until the server
// stops.
pub fn finish_in_background() {
  while not tasks.is_canceled() {
    if watch.until(forever, saved => saved.is_offering) {
      database.change(no_caller(), (state, tx) => {
        var schedule = Schedule.load(state, tx.now)
        offer_and_save(edit schedule, edit state, tx)
      })
    }
  }
}

// Returns false if there are still turns left after this long.
pub fn ends_within(timeout: Duration) -> Bool {
  watch.until(timeout, saved => not saved.is_offering)
}
