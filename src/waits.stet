// Explains why a waiting run doesn't start sooner.
import ./amount { Amount, Pool }
import ./calendar { Booking, Calendar, booked }
import ./minutes

pub type Wait = next_minute | not_before | moving_up | capacity(Shortage)

// What a run lacks in the minute before its start, and the indexes of the bookings that give some
// of that back as it starts.
pub data Shortage { amount: Amount, behind: List<Int> }

// Returns none if the booking isn't waiting.
pub fn wait_of(calendar: Calendar, index: Int) -> Wait? {
  require 0 <= index < calendar.bookings.size
  spec run = calendar.bookings[index]
  claim (result is not none) == (calendar.now < run.start < run.end)
  claim if result is some(:next_minute) { run.start == calendar.now + 1 }
  claim if result is some(:not_before) { run.start == run.not_before }
  claim if result is some(:moving_up) { calendar.could_start_at(index, run.start - 1) }
  claim if result is some(:capacity(Shortage { amount, .. })) {
    (every pool: Pool {
      amount.count(pool) == max(
        0,
        booked(calendar.bookings, pool, run.start - 1)
          + run.need.count(pool)
          - calendar.supply.count(pool),
      )
    }) and amount != Amount {}
  }

  // It's never said to be short of something that it didn't ask for, or of more than it asked for.
  claim if result is some(:capacity(Shortage { amount, .. })) {
    every pool: Pool { amount.count(pool) <= run.need.count(pool) }
  }

  // It's behind just those that end as it starts and hold something that it lacks, each once.
  claim if result is some(:capacity(Shortage { amount, behind })) {
    behind == range_list(0, calendar.bookings.size).filter(i => {
      calendar.bookings.get(i) is some(other)
        and other.start < other.end
        and other.end == run.start
        and any pool: Pool { amount.count(pool) > 0 and other.need.count(pool) > 0 }
    })
  }

  // And there's always someone.
  claim if result is some(:capacity(Shortage { behind, .. })) { behind.size > 0 }

  booking = calendar.bookings[index]
  if booking.start <= calendar.now or booking.length() == 0 { return none }
  if booking.start == calendar.now + 1 { return :next_minute }
  if booking.start == booking.not_before { return :not_before }
  amount = booking.need.recounted(pool => {
    used = calendar.usage.timeline(pool).used(booking.start - 1)
    max(0, used + booking.need.count(pool) - calendar.supply.count(pool))
  })

  if amount == Amount {} { return :moving_up }
  var behind = List<Int>()
  for other_index, other in calendar.bookings {
    if other.end == booking.start and holds_some_of(other, amount) { behind.push(other_index) }
  }

  proof someone_gives_back(calendar, index, amount)
  :capacity(Shortage { amount, behind })
}

fn holds_some_of(booking: Booking, amount: Amount) -> Bool {
  claim result
    == (booking.start < booking.end
      and any pool: Pool { amount.count(pool) > 0 and booking.need.count(pool) > 0 })

  booking.length() > 0 and amount.overlaps(booking.need)
}

// The rest shows that a run that's short of something is always behind someone.

// The run has room at its start, so what it lacks a minute earlier has to be given back by then.
proof fn someone_gives_back(calendar: Calendar, index: Int, lacking: Amount) {
  require 0 <= index < calendar.bookings.size

  spec run = calendar.bookings[index]

  require minutes.earliest < run.start < run.end and lacking != Amount {}
  require every pool: Pool {
    lacking.count(pool) == max(
      0,
      booked(calendar.bookings, pool, run.start - 1)
        + run.need.count(pool)
        - calendar.supply.count(pool),
    )
  }

  claim any other in calendar.bookings, pool: Pool {
    other.start < other.end
      and other.end == run.start
      and lacking.count(pool) > 0
      and other.need.count(pool) > 0
  }

  has_some_pool(lacking)
  prove every pool: Pool {
    if lacking.count(pool) > 0 {
      any other in calendar.bookings {
        other.start < other.end and other.end == run.start and other.need.count(pool) > 0
      }
    }
  } by {
    nothing_given_back(calendar.bookings, index, pool)
  }
}

proof fn has_some_pool(amount: Amount) {
  require amount != Amount {} and amount.count(:machines) >= 0 and amount.count(:licenses) >= 0
  claim any pool: Pool { amount.count(pool) > 0 }

  if amount.tools.list.first() is some(tool) { prove amount.count(:tool(tool.name)) > 0 }
}

// If nobody gives any back as a run starts, what's booked goes up by at least the run's need.
proof fn nothing_given_back(bookings: [Booking], index: Int, pool: Pool) {
  require 0 <= index < bookings.size and bookings[index].start < bookings[index].end
  require bookings[index].start > minutes.earliest

  spec run = bookings[index]
  claim if every other in bookings {
    not (other.start < other.end and other.end == run.start and other.need.count(pool) > 0)
  } {
    booked(bookings, pool, run.start - 1) + run.need.count(pool)
      <= booked(bookings, pool, run.start)
  }
}
