// Shows that a calendar's bookings add up to as much as all of the stored ones do.
part of queue

spec fn has_each_once(rows: [(Text, Entry)]) -> Bool {
  every i in 0..rows.size, j in 0..rows.size {
    if i != j { rows[i].0 != rows[j].0 }
  }
}

// Whether `bookings` are what's stored under the ids in `rows`, and no other entry is live.
pub spec fn lines_up(
  entries: Entries,
  rows: [(Text, Entry)],
  bookings: [Booking],
  now: Minute,
) -> Bool {
  rows.size == bookings.size
    and has_each_once(rows)
    and (every i in 0..rows.size { entries.row(rows[i].0)?.booking == some(bookings[i]) })
    and every id: Text {
      if entries.row(id) is some(entry) and is_live(entry.booking, now) {
        place_of(rows, id) is not none
      }
    }
}

pub spec fn add_up_alike(a: [Booking], b: [Booking], now: Minute) -> Bool {
  every pool: Pool, minute: Minute {
    if minute >= now { booked(a, pool, minute) == booked(b, pool, minute) }
  }
}

pub proof fn lines_up_with(
  entries: Entries,
  rows: [(Text, Entry)],
  bookings: [Booking],
  now: Minute,
) {
  require lines_up(entries, rows, bookings, now)
  claim add_up_alike(all_bookings(entries), bookings, now)

  all = entries.entries()

  prove every pool: Pool, minute: Minute {
    if minute >= now {
      booked(all_bookings(entries), pool, minute) == booked(bookings, pool, minute)
    }
  } by {
    same_totals(all, rows, bookings, now, pool, minute)
  }
}

proof fn same_totals(
  all: [(Text, Entry)],
  rows: [(Text, Entry)],
  bookings: [Booking],
  now: Minute,
  pool: Pool,
  minute: Minute,
) {
  require rows.size == bookings.size, has_each_once(all), has_each_once(rows), minute >= now
  require every i in 0..rows.size { place_of(all, rows[i].0) is not none }
  require every i in 0..rows.size, j in 0..all.size {
    if all[j].0 == rows[i].0 { all[j].1.booking == bookings[i] }
  }

  require every j in 0..all.size {
    if is_live(all[j].1.booking, now) { place_of(rows, all[j].0) is not none }
  }

  claim booked(all.map(row => row.1.booking), pool, minute) == booked(bookings, pool, minute)
  decreases all.size

  if all.last() is some(last) {
    rest = all[..all.size - 1]
    if place_of(rows, last.0) is some(i) {
      same_totals(rest, rows.without(i), bookings.without(i), now, pool, minute)
    } else {
      same_totals(rest, rows, bookings, now, pool, minute)
    }
  }
}

// A live booking that covers a past minute covers this one too, so the past is no fuller.
pub proof fn fit_before_now(bookings: [Booking], supply: Amount, now: Minute) {
  require every booking in bookings { is_live(booking, now) }
  claim every minute: Minute {
    if minute < now and fit_at(bookings, supply, now) { fit_at(bookings, supply, minute) }
  }
}

// What's true of a calendar is true of the entries that it lines up with.
pub proof fn stands_for(calendar: Calendar, rows: [(Text, Entry)], entries: Entries) {
  require lines_up(entries, rows, calendar.bookings, calendar.now)
  claim fit_from(entries, calendar.supply, calendar.now)
  claim is_settled(entries, calendar.supply, calendar.now) == calendar.is_settled()

  lines_up_with(entries, rows, calendar.bookings, calendar.now)
}

// Removing an entry that isn't live frees nothing.
pub proof fn frees_nothing(before: Entries, after: Entries, id: Text, now: Minute) {
  require after.differs_only_at(before, id) and after.row(id) is none
  require before.row(id) is some(entry) and not is_live(entry.booking, now)
  claim add_up_alike(all_bookings(before), all_bookings(after), now)
}
