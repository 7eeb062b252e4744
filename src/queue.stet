// The terms in which claims describe the stored entries. Nothing here runs.
part proofs/totals

import server/store
import ./amount { Amount, Pool }
import ./calendar { Booking, Calendar, booked, fit_at, is_rescheduled, moved_in_order }
import ./entry { Entry }
import ./minutes { Minute }
import ./state { EntryIndexes }

pub type Entries = store.Table<Text, Entry, store.InMemory, EntryIndexes>

// Every stored booking, whether or not the calendar loads it.
pub spec fn all_bookings(entries: Entries) -> [Booking] {
  entries.entries().map(row => row.1.booking)
}

// Whether they fit in the supply in this minute and every later one.
pub spec fn fit_from(entries: Entries, supply: Amount, now: Minute) -> Bool {
  every minute: Minute {
    if minute >= now { fit_at(all_bookings(entries), supply, minute) }
  }
}

// Whether no stored run could start sooner without moving another.
pub spec fn is_settled(entries: Entries, supply: Amount, now: Minute) -> Bool {
  every id: Text, start: Minute {
    if entries.row(id) is some(entry) {
      not entry.booking.could_move_to(start, all_bookings(entries), supply, now)
    }
  }
}

// Whether each entry has a number of its own, and `accepted + 1` is later than all of them.
pub spec fn is_numbered(entries: Entries, accepted: Int) -> Bool {
  (every id: Text {
    if entries.row(id) is some(entry) { entry.number <= accepted }
  })
    and every id: Text, other: Text {
      if entries.row(id) is some(a) and entries.row(other) is some(b) and a.number == b.number {
        id == other
      }
    }
}

// Whether it holds part of the farm in this minute or a later one.
pub spec fn is_live(booking: Booking, now: Minute) -> Bool {
  booking.start < booking.end and now < booking.end
}

pub spec fn place_of(rows: [(Text, Entry)], id: Text) -> Int? {
  rows.find_where(row => row.0 == id)
}

// Whether `rows` has the live entries, just as they're stored, and nothing else.
pub spec fn lists_live(entries: Entries, rows: [(Text, Entry)], now: Minute) -> Bool {
  (every row in rows {
    entries.row(row.0) == some(row.1) and is_live(row.1.booking, now)
  })
    and every id: Text {
      if entries.row(id) is some(entry) and is_live(entry.booking, now) {
        place_of(rows, id) is not none
      }
    }
}

// The same, once each and in order of acceptance.
pub spec fn is_queue(entries: Entries, rows: [(Text, Entry)], now: Minute) -> Bool {
  lists_live(entries, rows, now) and every i in 0..rows.size, j in 0..rows.size {
    if i < j { rows[i].1.number < rows[j].1.number }
  }
}

pub spec fn bookings_of(rows: [(Text, Entry)]) -> [Booking] { rows.map(row => row.1.booking) }

// Whether `after` is `before`, but with `bookings` in place of those that `rows` had.
pub spec fn is_rebooked(
  before: Entries,
  after: Entries,
  rows: [(Text, Entry)],
  bookings: [Booking],
) -> Bool {
  every id: Text {
    match place_of(rows, id) {
      none => after.row(id) == before.row(id)
      some(i) => after.row(id) is some(entry)
        and bookings.get(i) == some(entry.booking)
        and is_same_but_for_booking(entry, rows[i].1)
    }
  }
}

pub spec fn is_same_but_for_booking(a: Entry, b: Entry) -> Bool {
  // A new field won't compile until it's listed here.
  Entry { number, purpose, title, owner, promised_start, ending, booking: _ } = a
  number == b.number
    and purpose == b.purpose
    and title == b.title
    and owner == b.owner
    and promised_start == b.promised_start
    and ending == b.ending
}

// Whether the starts in `after` are those that offering capacity in order of acceptance gives.
// `offered` is the queue as it was, but for the time that was just given back, or the one run that
// was just rescheduled.
pub spec fn is_in_order(before: Entries, after: Entries, supply: Amount, now: Minute) -> Bool {
  opaque
  any rows: List<(Text, Entry)>, offered: List<Booking>, placed: List<Booking> {
    is_queue(before, rows, now)
      and (has_same_starts(rows, offered) or has_one_rescheduled(rows, offered, supply, now))
      and moved_in_order(offered, placed, supply, now)
      and lines_up(after, rows, placed, now)
  }
}

pub spec fn has_same_starts(rows: [(Text, Entry)], bookings: [Booking]) -> Bool {
  bookings.size == rows.size
    and every i in 0..rows.size { bookings[i].start == rows[i].1.booking.start }
}

pub spec fn has_one_rescheduled(
  rows: [(Text, Entry)],
  bookings: [Booking],
  supply: Amount,
  now: Minute,
) -> Bool {
  any i in 0..rows.size {
    is_rescheduled(bookings_of(rows), bookings, i, supply, now)
      and bookings[i].not_before != rows[i].1.booking.not_before
  }
}

// Whether a run that's given this `not_before` would start after its promise once all the moves are
// made.
pub spec fn misses_promise(
  entries: Entries,
  id: Text,
  not_before: Minute,
  supply: Amount,
  now: Minute,
) -> Bool {
  opaque
  run = entries.row(id) else return false
  not_before > run.promised_start
    or any rows: List<(Text, Entry)>, offered: List<Booking>, placed: List<Booking> {
      is_queue(entries, rows, now)
        and place_of(rows, id) is some(i)
        and is_rescheduled(bookings_of(rows), offered, i, supply, now)
        and offered[i].not_before == not_before
        and moved_in_order(offered, placed, supply, now)
        and placed.get(i) is some(moved)
        and moved.start > run.promised_start
        and every booking in placed, start: Minute {
          not booking.could_move_to(start, placed, supply, now)
        }
    }
}
