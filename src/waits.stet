// Explains why a waiting run doesn't start sooner.
import ./amount { Amount }
import ./calendar { Booking, Calendar, licenses_booked, machines_booked }
import ./minutes

pub type Wait = next_minute | not_before | moving_up | capacity(Shortage)

// What a run lacks in the minute before its start, and the indexes of the bookings that give some
// of that back as it starts.
pub data Shortage { amount: Amount, behind: List<Int> }

// Returns none if the booking isn't waiting.
pub fn wait_of(calendar: Calendar, index: Int) -> Wait? {
  require 0 <= index < calendar.bookings.size
  spec run = calendar.bookings[index]
  claim (result is not none) == (calendar.now < run.start < run.end)
  claim if result is some(:next_minute) { run.start == calendar.now + 1 }
  claim if result is some(:not_before) { run.start == run.not_before }
  claim if result is some(:moving_up) { calendar.could_start_at(index, run.start - 1) }
  claim if result is some(:capacity(Shortage { amount, .. })) {
    amount.machines == max(
      0,
      machines_booked(calendar.bookings, run.start - 1)
        + run.need.machines
        - calendar.supply.machines,
    )
      and amount.licenses == max(
        0,
        licenses_booked(calendar.bookings, run.start - 1)
          + run.need.licenses
          - calendar.supply.licenses,
      )
      and amount != Amount {}
  }

  // It's behind just those that end as it starts and hold something that it lacks, each once.
  claim if result is some(:capacity(Shortage { amount, behind })) {
    behind == range_list(0, calendar.bookings.size).filter(i => {
      calendar.bookings.get(i) is some(other)
        and other.start < other.end
        and other.end == run.start
        and ((amount.machines > 0 and other.need.machines > 0)
          or (amount.licenses > 0 and other.need.licenses > 0))
    })
  }

  // And there's always someone.
  claim if result is some(:capacity(Shortage { behind, .. })) { behind.size > 0 }

  booking = calendar.bookings[index]
  if booking.start <= calendar.now or booking.length() == 0 { return none }
  if booking.start == calendar.now + 1 { return :next_minute }
  if booking.start == booking.not_before { return :not_before }
  excess = calendar.usage.used(booking.start - 1).plus(booking.need).minus(calendar.supply)
  amount = Amount { machines: max(excess.machines, 0), licenses: max(excess.licenses, 0) }
  if amount == Amount {} { return :moving_up }
  var behind = List<Int>()
  for other_index, other in calendar.bookings {
    if other.end == booking.start and holds_some_of(other, amount) { behind.push(other_index) }
  }

  prove if behind.size == 0 {
    every other in calendar.bookings {
      not (other.end == booking.start and holds_some_of(other, amount))
    }
  }

  prove if behind.size == 0 and amount.machines > 0 {
    machines_booked(calendar.bookings, run.start - 1) + run.need.machines
      <= machines_booked(calendar.bookings, run.start)
  } by {
    nothing_given_back(calendar.bookings, index)
  }

  prove if behind.size == 0 and amount.licenses > 0 {
    licenses_booked(calendar.bookings, run.start - 1) + run.need.licenses
      <= licenses_booked(calendar.bookings, run.start)
  } by {
    nothing_given_back(calendar.bookings, index)
  }

  :capacity(Shortage { amount, behind })
}

// If nobody gives any back as a run starts, what's booked goes up by at least the run's need.
proof fn nothing_given_back(bookings: [Booking], index: Int) {
  require 0 <= index < bookings.size and bookings[index].start < bookings[index].end
  require bookings[index].start > minutes.earliest

  spec run = bookings[index]
  claim if every other in bookings {
    not (other.start < other.end and other.end == run.start and other.need.machines > 0)
  } {
    machines_booked(bookings, run.start - 1) + run.need.machines
      <= machines_booked(bookings, run.start)
  }

  claim if every other in bookings {
    not (other.start < other.end and other.end == run.start and other.need.licenses > 0)
  } {
    licenses_booked(bookings, run.start - 1) + run.need.licenses
      <= licenses_booked(bookings, run.start)
  }
}

fn holds_some_of(booking: Booking, amount: Amount) -> Bool {
  holds_machines = amount.machines > 0 and booking.need.machines > 0
  holds_licenses = amount.licenses > 0 and booking.need.licenses > 0
  booking.length() > 0 and (holds_machines or holds_licenses)
}
