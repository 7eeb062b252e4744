// Forgets the entries that ended long ago.
import server/jobs
import server/saved_state { Tx }
import ./queue
import ./state { database, State }

// Removes each entry once it has been kept for long enough. Runs until the server stops.
pub fn forget_old_entries() {
  jobs.when_due(database, state => state.entries.times(it => it.forget), forget)
}

// If the clock has just been set back, the entry isn't due after all, and is tried again later.
fn forget(edit state: State, edit tx: Tx, id: Str) {
  entry = state.entries.get(id) else return
  now = state.now(tx.now)
  if now < entry.kept_until() { return }
  if entry.booking.length() > 0 and now < entry.booking.end { panic("an old entry holds nothing") }
  state.entries.remove(id)
  proof queue.frees_nothing((old state).entries, state.entries, id, now)
}
