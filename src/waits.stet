// Explains why a waiting run doesn't start sooner.
import ./amount { Amount }
import ./calendar { Booking, Calendar, licenses_booked, machines_booked }

pub type Wait = next_minute | not_before | moving_up | capacity(Shortage)

// What a run lacks in the minute before its start, and the indexes of the bookings that give some
// of that back as it starts.
pub data Shortage { amount: Amount, behind: List<Int> }

// Returns none if the booking isn't waiting.
pub fn wait_of(calendar: Calendar, index: Int) -> Wait? {
  require 0 <= index < calendar.bookings.size
  spec run = calendar.bookings[index]
  claim (result is not none) == (calendar.now < run.start < run.end)
  claim if result is some(:next_minute) { run.start == calendar.now + 1 }
  claim if result is some(:not_before) { run.start == run.not_before }
  claim if result is some(:moving_up) { calendar.could_start_at(index, run.start - 1) }
  claim if result is some(:capacity(Shortage { amount, .. })) {
    amount.machines == max(
      0,
      machines_booked(calendar.bookings, run.start - 1)
        + run.need.machines
        - calendar.supply.machines,
    )
      and amount.licenses == max(
        0,
        licenses_booked(calendar.bookings, run.start - 1)
          + run.need.licenses
          - calendar.supply.licenses,
      )
      and amount != Amount {}
  }

  booking = calendar.bookings[index]
  if booking.start <= calendar.now or booking.length() == 0 { return none }
  if booking.start == calendar.now + 1 { return :next_minute }
  if booking.start == booking.not_before { return :not_before }
  excess = calendar.usage.used(booking.start - 1).plus(booking.need).minus(calendar.supply)
  amount = Amount { machines: max(excess.machines, 0), licenses: max(excess.licenses, 0) }
  if amount == Amount {} { return :moving_up }
  var behind = List<Int>()
  for other_index, other in calendar.bookings {
    if other.end == booking.start and holds_some_of(other, amount) { behind.push(other_index) }
  }

  :capacity(Shortage { amount, behind })
}

fn holds_some_of(booking: Booking, amount: Amount) -> Bool {
  holds_machines = amount.machines > 0 and booking.need.machines > 0
  holds_licenses = amount.licenses > 0 and booking.need.licenses > 0
  booking.length() > 0 and (holds_machines or holds_licenses)
}
