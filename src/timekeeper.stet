// Saves each minute as it begins, and keeps replies from showing one that hasn't been saved.
//
// The clock can't say what's running, since a change that was judged in the minute before may still
// be on its way to the disk, and the clock may be set back. Changes are saved in order, so once a
// minute has been saved, every later one is judged in that minute at least.
import error
import tasks
import server/http { Request, Response }
import server/rules { no_caller }
import server/saved_state
import ./minutes
import ./state { database, State }
import ./watch

// A reader can't save, so it wakes this when it finds that the clock has jumped ahead.
const minute_wanted = tasks.Notify.new()

// Runs start and expire without any other change. Runs until the server stops.
pub fn keep_time() {
  while not tasks.is_canceled() {
    time_left = minutes.start_of(database.state().last_change + 1) - Clock.now()
    if not minute_wanted.wait_until(min(time_left, 1m), is_behind) { continue }

    // The store logs why it failed. No run starts until it works, so this doesn't back off.
    save_minute() catch _ { _ = tasks.sleep(1s) }
  }
}

fn is_behind() -> Bool {
  database.state().last_change < minutes.containing(Clock.now())
}

fn save_minute() {
  database.change(no_caller(), (state, tx) => {
    tx.allow_when_full()
    state.last_change = state.now(tx.now)
  })
}

// Holds a read until the clock's minute has been saved. After a second it goes ahead, and shows the
// last minute that was.
pub fn wait_for_minute() {
  minute = minutes.containing(Clock.now())
  if database.state().last_change >= minute { return }
  minute_wanted.wake_all()
  _ = watch.until(1s, saved => saved.last_change >= minute)
}

// Makes a route's change, in a minute that has been saved. A refusal saves nothing, so otherwise it
// could say that a run has started in a minute that's then lost.
pub fn write(
  request: Request,
  caller: any saved_state.Author,
  change: saved_state.Edit<State, Response>,
) -> Response {
  loop {
    return database.write(request, caller, (state, tx) => {
      if state.last_change < state.now(tx.now) {
        tx.rollback()  // This lets the request write again.
        fail error.unavailable("the minute hasn't been saved", code: "new_minute")
      }

      change(edit state, edit tx)
    }) catch e {
      if e.code != "new_minute" { fail e }
      save_minute()
      continue
    }
  }
}
