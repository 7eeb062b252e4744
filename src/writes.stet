// The ways in which a route changes the calendar. Each is judged in a minute that has been saved.
// They differ in what they wait for, since the waiting runs have the first right to freed capacity.
import error
import server/http { Request, Response }
import server/saved_state { Author, Edit, Tx }
import server/slots
import ./reshuffle
import ./state { database, State }
import ./timekeeper

// Fails with a refusal that no reshuffle could change, so that it's given without waiting for one.
type Check = pure fn(State, Tx) fails error.Error

// Makes a change that only gives capacity back, even during a reshuffle. The reply waits a while
// for the moves that follow.
pub fn free_capacity(
  request: Request,
  caller: any Author,
  change: Edit<State, Response>,
) -> Response {
  reply = timekeeper.write(request, caller, change)
  wait_for_reshuffle()
  reply
}

// Makes a change that takes capacity, once no reshuffle is under way.
pub fn take_capacity(
  request: Request,
  caller: any Author,
  check: Check = no_check,
  change: Edit<State, Response>,
) -> Response {
  retry_after_reshuffles(() => write_unless_offering(request, caller, check, change))
}

pub fn no_check(_: State, _: Tx) {}

// Makes a change that may both take capacity and give some back.
pub fn take_and_free_capacity(
  request: Request,
  caller: any Author,
  change: Edit<State, Response>,
) -> Response {
  reply = take_capacity(request, caller, change: change)
  wait_for_reshuffle()
  reply
}

// The same, for a change that moves a run, and so may take a long turn. The reply is what `show`
// makes of the state after the moves that follow.
pub fn move_run(
  request: Request,
  caller: any Author,
  check: Check,
  change: Edit<State>,
  show: pure fn(State) -> Response fails error.Error,
) -> Response {
  reply = take_capacity_in_line(request, caller, check, (state, tx) => {
    change(edit state, edit tx)
    if state.is_offering { http.empty(reply_comes_later) } else { show(state) }
  })

  if reply.status != reply_comes_later { return reply }
  wait_for_reshuffle()
  timekeeper.wait_for_minute()
  show(database.state())
}

// A repeat of a request learns of the first only from the reply that was stored with its key. So
// this status, which is never sent, is stored where the real reply has to wait for more turns. Keys
// that earlier releases saved have it too, so it can't change.
const reply_comes_later = 202

fn take_capacity_in_line(
  request: Request,
  caller: any Author,
  check: Check,
  change: Edit<State, Response>,
) -> Response {
  retry_after_reshuffles(() => {
    one_at_a_time(() => write_unless_offering(request, caller, check, change))
  })
}

// The longest that a rescheduling waits for the others.
const max_wait_in_line = 20s

// Writes that may take a long turn wait here, where accounts take turns, and not for the store,
// where every finish and cancellation would wait behind them all.
pub fn one_at_a_time(write: fn() -> Response fails error.Error) -> Response {
  slots.run_when_free("long turn", () => 1, max_wait_in_line, () => write()) else fail too_busy()
}

pub fn too_busy() -> error.Error {
  error.with_client_message(
    error.unavailable("a rescheduling would take too long", code: "too_busy"),
    "It would take too long to work out where the run goes. Nothing has changed.",
  )
}

fn write_unless_offering(
  request: Request,
  caller: any Author,
  check: Check,
  change: Edit<State, Response>,
) -> Response {
  timekeeper.write(request, caller, (state, tx) => {
    check(state, tx)
    if state.is_offering {
      tx.rollback()  // This lets the request write again.
      fail still_offering()
    }

    change(edit state, edit tx)
  })
}

// The longest that a request waits for a reshuffle's last turn, before its write or after it.
const max_wait_for_reshuffle = 5s

fn wait_for_reshuffle() {
  _ = reshuffle.ends_within(max_wait_for_reshuffle) catch _ { false }
}

// Tries a write again each time that a reshuffle ends. Waiting first wouldn't do, since someone may
// free more between the wait and the write.
fn retry_after_reshuffles(write: fn() -> Response fails error.Error) -> Response {
  deadline = Clock.monotonic() + max_wait_for_reshuffle
  loop {
    return write() catch e {
      time_left = deadline - Clock.monotonic()
      if e.code != still_offering().code or time_left <= 0s { fail e }
      if not reshuffle.ends_within(time_left) { fail e }
      continue
    }
  }
}

fn still_offering() -> error.Error {
  busy = error.unavailable("freed capacity is still being offered", code: "still_offering")
  error.with_client_message(
    error.with_retry_after(busy, 1s),
    "Freed capacity is still being offered to the waiting runs. Try again.",
  )
}
