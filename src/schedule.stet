// Turns the stored entries into a Calendar, and stores what it decides.
import server/saved_state { Tx }
import ./access
import ./calendar { Calendar }
import ./entry { Entry, Purpose, Title }
import ./minutes { Minute }
import ./queue
import ./reshuffle
import ./state { State }

// The live entries, in the order that they were accepted. They line up with the calendar's
// bookings.
pub type Schedule { pub readonly entries: List<(Text, Entry)>, pub calendar: Calendar }

// Whether the stored entries fit in the calendar's supply, and are settled just if it is.
pub spec fn Schedule.is_stored_in(self, entries: queue.Entries) -> Bool {
  queue.fit_from(entries, @calendar.supply, @calendar.now)
    and queue.is_settled(entries, @calendar.supply, @calendar.now) == @calendar.is_settled()
}

pub fn Schedule.load(state: State, clock: Moment) -> Schedule {
  claim result.calendar.now == state.now(clock) and result.calendar.supply == state.supply
  claim queue.is_queue(state.entries, result.entries, result.calendar.now)
  claim result.calendar.bookings == queue.bookings_of(result.entries)
  claim result.calendar.is_settled()
    == queue.is_settled(state.entries, state.supply, state.now(clock))

  now = state.now(clock)
  var entries = state.live_entries(now)
  entries.sort_by_int(((_, entry)) => entry.number)
  for i in 1..entries.size {
    invariant every a in 0..min(i, entries.size), b in 0..min(i, entries.size) {
      if a < b { entries[a].1.number < entries[b].1.number }
    }

    if entries[i - 1].1.number == entries[i].1.number { panic("each entry has its own number") }
  }

  bookings = entries.map(((_, entry)) => entry.booking)
  proof queue.lines_up_with(state.entries, entries, bookings, now)
  proof queue.fit_before_now(bookings, state.supply, now)
  calendar = Calendar.of(now, state.supply, bookings) else overbooked(state, now)
  proof queue.stands_for(calendar, entries, state.entries)
  Schedule { entries, calendar }
}

// The schedule in the last minute that was saved, which is the one to show.
pub fn Schedule.load_saved(state: State) -> Schedule {
  claim result.calendar.now == state.last_change

  Schedule.load(state, minutes.start_of(state.last_change))
}

// Loading gives up only if the stored bookings really don't fit in the supply.
fn overbooked(state: State, now: Minute) -> never {
  proved require not queue.fit_from(state.entries, state.supply, now)

  panic("the stored bookings fit in the supply")
}

// Stores the booking that the calendar has just accepted from the caller, and returns its id.
pub fn Schedule.add(self, edit state: State, edit tx: Tx, purpose: Purpose, title: Title) -> Text {
  require @calendar.bookings.size == @entries.size + 1
  proved require queue.is_queue(state.entries, @entries, @calendar.now)
  proved require @calendar.bookings[..@entries.size] == queue.bookings_of(@entries)
  claim @is_stored_in(state.entries)
  claim state.accepted == old state.accepted + 1
  claim (old state).entries.row(result) is none
  claim state.entries.differs_only_at((old state).entries, result)
  claim state.entries.row(result) is some(new)
    and new.number == state.accepted
    and new.purpose == purpose
    and new.title == title
    and new.owner.id == tx.user_id
    and new.booking == @calendar.bookings[@entries.size]
    and new.promised_start == new.booking.start
    and new.ending is none

  booking = @calendar.bookings[@entries.size]
  id = tx.new_id()
  state.accepted += 1
  state.entries.insert(id, Entry {
    number: state.accepted,
    purpose,
    title,
    owner: access.caller(tx),
    promised_start: booking.start,
    booking,
  })

  spec rows = @entries + [(id, state.entries.row(id) else never)]
  proof queue.stands_for(@calendar, rows, state.entries)
  id
}

// Where an entry is in the calendar's bookings, if it's live.
pub fn Schedule.find(self, id: Str) -> Int? { @entries.find_where(((each, _)) => each == id) }

pub fn Schedule.index_of(self, id: Str) -> Int { @find(id) else panic("the entry is live") }

// Stores the supply, and each loaded booking that the calendar has changed.
pub fn Schedule.save(self, edit state: State) {
  proved require queue.is_queue(state.entries, @entries, @calendar.now)
  proved require @calendar.bookings.size == @entries.size
  claim state.supply == @calendar.supply and @is_stored_in(state.entries)
  claim queue.is_rebooked((old state).entries, state.entries, @entries, @calendar.bookings)

  state.supply = @calendar.supply
  for index, (id, entry) in @entries {
    invariant every other: Text {
      if queue.place_of(@entries, other) is some(i) and i < index {
        state.entries.row(other) is some(saved)
          and saved.booking == @calendar.bookings[i]
          and queue.is_same_but_for_booking(saved, @entries[i].1)
      } else {
        state.entries.row(other) == (old state).entries.row(other)
      }
    }

    booking = @calendar.bookings[index]
    if booking != entry.booking { state.entries.put(id, Entry { ..entry, booking }) }
  }

  proof queue.stands_for(@calendar, @entries, state.entries)
}
