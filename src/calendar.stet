// The calendar: who holds how much of the farm, and when. It knows nothing of users or storage.
//
// The minute that's under way is never rearranged. Whatever is booked, moved or given back takes
// effect from the next one, so a run gets every one of its minutes in full.
part pull_forward

import ./amount { Amount }
import ./minutes { Minute }
import ./usage { Gap, Usage }

// `need` is held for the minutes `start..end`, and `start` may be moved as early as `not_before`.
pub data Booking { need: Amount, not_before: Minute, start: Minute, end: Minute }
  where not_before <= start <= end and need.machines >= 0 and need.licenses >= 0

spec fn Booking.covers(self, minute: Minute) -> Bool { @start <= minute < @end }

pub fn Booking.length(self) -> Int { @end - @start }

pub type Calendar {
  pub readonly now: Minute,
  pub readonly supply: Amount,
  pub readonly bookings: List<Booking>,  // In the order that they were accepted.
  pub readonly usage: Usage,
}
  // Booked machines and licenses never exceed the supply at any minute.
  claim every minute: Minute {
    machines_booked(@bookings, minute) <= @supply.machines
      and licenses_booked(@bookings, minute) <= @supply.licenses
  }
  claim every minute: Minute {
    @usage.at(minute).machines == machines_booked(@bookings, minute)
      and @usage.at(minute).licenses == licenses_booked(@bookings, minute)
  }
  // Whatever is asked of the calendar, no booking is lost or starts later than it would have.
  claim every method {
    @bookings.size >= old @bookings.size
      and every i in 0..old @bookings.size { @bookings[i].start <= old @bookings[i].start }
  }
  // Nor is one moved once it has started.
  claim every method {
    every i in 0..min(@bookings.size, old @bookings.size) {
      if old @bookings[i].start <= old @now { @bookings[i].start == old @bookings[i].start }
    }
  }

pub spec fn machines_booked(bookings: [Booking], minute: Minute) -> Int {
  bookings.sum(each => if each.start <= minute < each.end { each.need.machines } else { 0 })
}

pub spec fn licenses_booked(bookings: [Booking], minute: Minute) -> Int {
  bookings.sum(each => if each.start <= minute < each.end { each.need.licenses } else { 0 })
}

pub spec fn fit_at(bookings: [Booking], supply: Amount, minute: Minute) -> Bool {
  machines_booked(bookings, minute) <= supply.machines
    and licenses_booked(bookings, minute) <= supply.licenses
}

// Whether these bookings leave `need` free at every minute of `from..until`.
pub spec fn leave_room(
  bookings: [Booking],
  supply: Amount,
  need: Amount,
  from: Minute,
  until: Int,
) -> Bool {
  every minute: Minute {
    if from <= minute < until {
      machines_booked(bookings, minute) + need.machines <= supply.machines
        and licenses_booked(bookings, minute) + need.licenses <= supply.licenses
    }
  }
}

pub spec fn Calendar.has_room(self, need: Amount, from: Minute, until: Int) -> Bool {
  leave_room(@bookings, @supply, need, from, until)
}

// Returns none if the bookings don't fit in the supply.
pub fn Calendar.of(now: Minute, supply: Amount, bookings: [Booking]) -> Calendar? {
  require supply.machines >= 0 and supply.licenses >= 0
  claim (result is not none) == every minute: Minute { fit_at(bookings, supply, minute) }
  claim if result is some(calendar) {
    calendar.now == now and calendar.supply == supply and calendar.bookings == bookings
  }

  var calendar = Calendar { now, supply, bookings: [], usage: Usage() }
  for i, booking in bookings {
    invariant calendar.bookings == bookings[..i]

    if not calendar.hold(booking) {
      prove every minute: Minute {
        if booking.covers(minute) {
          machines_booked(calendar.bookings, minute) + booking.need.machines
              <= machines_booked(bookings, minute)
            and licenses_booked(calendar.bookings, minute) + booking.need.licenses
              <= licenses_booked(bookings, minute)
        }
      }

      return none
    }
  }

  calendar
}

// Adds a booking just where it is. Returns false if there's no room for it there.
pub fn Calendar.hold(edit self, booking: Booking) -> Bool {
  claim result == (old self).has_room(booking.need, booking.start, booking.end)
  claim @bookings == if result { old @bookings + [booking] } else { old @bookings }
  claim @now == old @now and @supply == old @supply
  claim if (old self).is_settled() and booking.not_before == booking.start { @is_settled() }

  limit = @supply.minus(booking.need)
  if @usage.first_over(limit, booking.start, booking.end) is not none { return false }
  @usage.add(booking.need, booking.start, booking.end)
  @bookings.push(booking)
  true
}

// Returns the first future minute, from `not_before` on, at which there's room for `need` for
// `length` minutes. Returns none if it's more than the whole farm.
pub fn Calendar.first_opening(self, need: Amount, length: Int, not_before: Minute) -> Minute? {
  require length > 0
  claim (result is none) == (need.machines > @supply.machines or need.licenses > @supply.licenses)
  claim if result is some(start) {
    start > @now and start >= not_before and @has_room(need, start, start + length)
  }

  claim if result is some(start) {
    every sooner in not_before..start {
      sooner <= @now or not @has_room(need, sooner, sooner + length)
    }
  }

  if not need.fits_in(@supply) { return none }
  gap = Gap { limit: @supply.minus(need), length }
  @usage.first_gap(gap, max(not_before, @now + 1), minutes.end_of_time)
    else panic("the farm is idle after its last booking")
}

// Books a run at its first opening, which may be a hole ahead of others. Nobody else moves.
pub fn Calendar.book(edit self, need: Amount, length: Int, not_before: Minute) -> Booking? {
  require length > 0, need.machines >= 0 and need.licenses >= 0
  claim result?.start == (old self).first_opening(need, length, not_before)
  claim if result is some(new) {
    @bookings == old @bookings + [new]
      and new.need == need
      and new.end - new.start == length
      and new.not_before == not_before
  } else {
    @bookings == old @bookings
  }

  claim @now == old @now and @supply == old @supply
  claim if (old self).is_settled() { @is_settled() }

  start = try @first_opening(need, length, not_before)
  booking = Booking { need, not_before, start, end: start + length }
  if not @hold(booking) { panic("an opening has room") }
  booking
}

// Returns false, and changes nothing, if more than `supply` is booked at some minute.
pub fn Calendar.set_supply(edit self, supply: Amount) -> Bool {
  require supply.machines >= 0 and supply.licenses >= 0
  claim result == every minute: Minute {
    machines_booked(old @bookings, minute) <= supply.machines
      and licenses_booked(old @bookings, minute) <= supply.licenses
  }

  claim @supply == if result { supply } else { old @supply }
  claim @now == old @now and @bookings == old @bookings

  if @usage.first_over(supply, minutes.earliest, minutes.end_of_time) is not none { return false }
  @supply = supply
  true
}

// Gives back all of a booking's future minutes, for `pull_forward` to offer. One that hasn't
// started is left with no minutes at all.
pub fn Calendar.release(edit self, index: Int) {
  require 0 <= index < @bookings.size
  claim @now == old @now and @supply == old @supply
  claim @bookings == (old @bookings).with_item_at(index, (old @bookings[index]).cut_short(@now))

  was = @bookings[index]
  kept = was.cut_short(@now)
  @usage.add(Amount {}.minus(was.need), kept.end, was.end)
  @bookings[index] = kept
}

fn Booking.cut_short(self, now: Minute) -> Booking {
  claim result.start == @start and result.need == @need
  claim every minute: Minute { result.covers(minute) == (@covers(minute) and minute <= now) }

  Booking { ..self, end: (now + 1).clamp(@start, @end) }
}

// Returns how many more minutes a booking could have, up to `wanted`, from what nobody has booked.
pub fn Calendar.spare_minutes(self, index: Int, wanted: Int) -> Int {
  require 0 <= index < @bookings.size, wanted > 0
  spec booking = @bookings[index]
  claim 0 <= result <= wanted and @has_room(booking.need, booking.end, booking.end + result)
  claim result == wanted or not @has_room(booking.need, booking.end, booking.end + result + 1)

  Booking { need, end, .. } = @bookings[index]
  crowded = @usage.first_over(@supply.minus(need), end, end + wanted) else return wanted
  crowded - end
}

// Gives a booking all of these extra minutes, or none of them. Nobody else is affected.
pub fn Calendar.extend(edit self, index: Int, extra: Int) -> Bool {
  require 0 <= index < @bookings.size, extra > 0
  spec before = (old @bookings)[index]
  claim result == (old self).has_room(before.need, before.end, before.end + extra)
  claim @bookings == (old @bookings).with_item_at(index, @bookings[index])
  claim @bookings[index].start == before.start and @bookings[index].need == before.need
  claim @bookings[index].end == before.end + if result { extra } else { 0 }
  claim @now == old @now and @supply == old @supply
  claim if (old self).is_settled() and before.start <= @now { @is_settled() }

  if @spare_minutes(index, extra) < extra { return false }
  was = @bookings[index]
  @usage.add(was.need, was.end, was.end + extra)
  @bookings[index].end += extra
  true
}
