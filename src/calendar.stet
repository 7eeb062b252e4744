// The calendar: who holds how much of the farm, and when. It knows nothing of users or storage.
//
// The minute that's under way is never rearranged. Whatever is booked, moved or given back takes
// effect from the next one, so a run gets every one of its minutes in full.
part pull_forward

import ./amount { Amount, Pool }
import ./minutes { Minute }
import ./usage { Search, Usage }

// `need` is held for the minutes `start..end`, and `start` may be moved as early as `not_before`.
pub data Booking { need: Amount, not_before: Minute, start: Minute, end: Minute }
  where not_before <= start <= end and need.machines >= 0 and need.licenses >= 0

spec fn Booking.covers(self, minute: Minute) -> Bool { @start <= minute < @end }

pub fn Booking.length(self) -> Int { @end - @start }

pub type Calendar {
  pub readonly now: Minute,
  pub readonly supply: Amount,
  pub readonly bookings: List<Booking>,  // In the order that they were accepted.
  pub readonly usage: Usage,
}
  // What's booked of a pool never exceeds the supply of it at any minute.
  claim every pool: Pool, minute: Minute { booked(@bookings, pool, minute) <= @supply.count(pool) }
  claim every pool: Pool, minute: Minute {
    @usage.at(pool, minute) == booked(@bookings, pool, minute)
  }
  // Whatever is asked of the calendar, no booking is lost. None starts later than it would have,
  // unless its own new `not_before` rules that start out.
  claim every method {
    @bookings.size >= old @bookings.size and every i in 0..old @bookings.size {
      @bookings[i].start <= old @bookings[i].start
        or old @bookings[i].start < @bookings[i].not_before
    }
  }
  // Nor is one moved once it has started.
  claim every method {
    every i in 0..min(@bookings.size, old @bookings.size) {
      if old @bookings[i].start <= old @now { @bookings[i].start == old @bookings[i].start }
    }
  }

pub spec fn booked(bookings: [Booking], pool: Pool, minute: Minute) -> Int {
  bookings.sum(each => if each.start <= minute < each.end { each.need.count(pool) } else { 0 })
}

pub spec fn fit_at(bookings: [Booking], supply: Amount, minute: Minute) -> Bool {
  every pool: Pool { booked(bookings, pool, minute) <= supply.count(pool) }
}

// Whether these bookings leave `need` free at every minute of `from..until`.
pub spec fn leave_room(
  bookings: [Booking],
  supply: Amount,
  need: Amount,
  from: Minute,
  until: Int,
) -> Bool {
  every pool: Pool, minute: Minute {
    if from <= minute < until {
      booked(bookings, pool, minute) + need.count(pool) <= supply.count(pool)
    }
  }
}

pub spec fn Calendar.has_room(self, need: Amount, from: Minute, until: Int) -> Bool {
  leave_room(@bookings, @supply, need, from, until)
}

// No run waits for a tool that it didn't ask for, however much of that is booked.
pub proof fn only_needed_pools_matter(
  calendar: Calendar,
  need: Amount,
  from: Minute,
  until: Minute,
) {
  claim calendar.has_room(need, from, until) == every pool: Pool, minute: Minute {
    if from <= minute < until and need.count(pool) > 0 {
      booked(calendar.bookings, pool, minute) + need.count(pool) <= calendar.supply.count(pool)
    }
  }
}

// Returns none if the bookings don't fit in the supply.
pub fn Calendar.of(now: Minute, supply: Amount, bookings: [Booking]) -> Calendar? {
  require supply.machines >= 0 and supply.licenses >= 0
  claim (result is not none) == every minute: Minute { fit_at(bookings, supply, minute) }
  claim if result is some(calendar) {
    calendar.now == now and calendar.supply == supply and calendar.bookings == bookings
  }

  var calendar = Calendar { now, supply, bookings: [], usage: Usage() }
  for i, booking in bookings {
    invariant calendar.bookings == bookings[..i]

    if not calendar.hold(booking) {
      prove every pool: Pool, minute: Minute {
        if booking.covers(minute) {
          booked(calendar.bookings, pool, minute) + booking.need.count(pool)
            <= booked(bookings, pool, minute)
        }
      }

      return none
    }
  }

  calendar
}

// Adds a booking just where it is. Returns false if there's no room for it there.
pub fn Calendar.hold(edit self, booking: Booking) -> Bool {
  claim result == (old self).has_room(booking.need, booking.start, booking.end)
  claim @bookings == if result { old @bookings + [booking] } else { old @bookings }
  claim @now == old @now and @supply == old @supply
  claim if (old self).is_settled() and booking.not_before == booking.start { @is_settled() }

  if @usage.first_short(booking.need, @supply, booking.start, booking.end) is not none {
    return false
  }

  @usage.add(booking.need, booking.start, booking.end)
  @bookings.push(booking)
  true
}

// Returns the first future minute, from `not_before` on, at which there's room for `need` for
// `length` minutes. Returns none if it's more than the whole farm.
pub fn Calendar.first_opening(self, need: Amount, length: Int, not_before: Minute) -> Minute? {
  require length > 0
  claim (result is none) == any pool: Pool { need.count(pool) > @supply.count(pool) }
  claim if result is some(start) {
    start > @now and start >= not_before and @has_room(need, start, start + length)
  }

  claim if result is some(start) {
    every sooner in not_before..start {
      sooner <= @now or not @has_room(need, sooner, sooner + length)
    }
  }

  if not need.fits_in(@supply) { return none }
  search = Search { need, supply: @supply, length }
  @usage.first_gap(search, max(not_before, @now + 1), minutes.end_of_time)
    else panic("the farm is idle after its last booking")
}

// Books a run at its first opening, which may be a hole ahead of others. Nobody else moves.
pub fn Calendar.book(edit self, need: Amount, length: Int, not_before: Minute) -> Booking? {
  require length > 0, need.machines >= 0 and need.licenses >= 0
  claim result?.start == (old self).first_opening(need, length, not_before)
  claim if result is some(new) {
    @bookings == old @bookings + [new]
      and new.need == need
      and new.end - new.start == length
      and new.not_before == not_before
  } else {
    @bookings == old @bookings
  }

  claim @now == old @now and @supply == old @supply
  claim if (old self).is_settled() { @is_settled() }

  start = try @first_opening(need, length, not_before)
  booking = Booking { need, not_before, start, end: start + length }
  if not @hold(booking) { panic("an opening has room") }
  booking
}

// Whether `after` is `before`, but with the waiting booking at `index` at the first future minute
// from its new `not_before` on at which the others leave room for it.
pub spec fn is_rescheduled(
  before: [Booking],
  after: [Booking],
  index: Int,
  supply: Amount,
  now: Minute,
) -> Bool {
  was = before.get(index) else return false
  moved = after.get(index) else return false
  length = was.end - was.start
  after == before.with_item_at(index, moved)
    and moved.need == was.need
    and moved.end - moved.start == length
    and now < min(was.start, moved.start)
    and every sooner in moved.not_before..moved.start {
      sooner <= now
        or not leave_room(before.without(index), supply, was.need, sooner, sooner + length)
    }
}

// Gives a waiting booking a new `not_before`, and moves it to its first opening. Nobody else moves,
// so what it leaves is for `pull_forward` to offer.
pub fn Calendar.reschedule(edit self, index: Int, not_before: Minute) {
  require 0 <= index < @bookings.size, @now < @bookings[index].start < @bookings[index].end
  claim is_rescheduled(old @bookings, @bookings, index, @supply, @now)
  claim @bookings[index].not_before == not_before
  claim @now == old @now and @supply == old @supply

  was = @bookings[index]
  @release(index)
  prove @has_room(was.need, was.start, was.end)  // So it goes back only if `not_before` says to.
  start = @first_opening(was.need, was.length(), not_before) else panic("it fitted where it was")
  moved = Booking { ..was, not_before, start, end: start + was.length() }
  @usage.add(moved.need, moved.start, moved.end)
  @bookings[index] = moved
}

// Returns false, and changes nothing, if more than `supply` is booked at some minute.
pub fn Calendar.set_supply(edit self, supply: Amount) -> Bool {
  require supply.machines >= 0 and supply.licenses >= 0
  claim result == every minute: Minute { fit_at(old @bookings, supply, minute) }
  claim @supply == if result { supply } else { old @supply }
  claim @now == old @now and @bookings == old @bookings

  for index in 0..@supply.pool_count() {
    invariant every pool: Pool, minute: Minute {
      if @supply.index_of(pool) < index { booked(@bookings, pool, minute) <= supply.count(pool) }
    }

    (pool, _) = @supply.part(index)
    over =
      @usage.timeline(pool).first_over(supply.count(pool), minutes.earliest, minutes.end_of_time)
    if over is not none { return false }
  }

  @supply = supply
  true
}

// Gives back all of a booking's future minutes, for `pull_forward` to offer. One that hasn't
// started is left with no minutes at all.
pub fn Calendar.release(edit self, index: Int) {
  require 0 <= index < @bookings.size
  claim @now == old @now and @supply == old @supply
  claim @bookings == (old @bookings).with_item_at(index, (old @bookings[index]).cut_short(@now))

  was = @bookings[index]
  kept = was.cut_short(@now)
  @usage.subtract(was.need, kept.end, was.end)
  @bookings[index] = kept
}

fn Booking.cut_short(self, now: Minute) -> Booking {
  claim result.start == @start and result.need == @need
  claim every minute: Minute { result.covers(minute) == (@covers(minute) and minute <= now) }

  Booking { ..self, end: (now + 1).clamp(@start, @end) }
}

// Returns how many more minutes a booking could have, up to `wanted`, from what nobody has booked.
pub fn Calendar.spare_minutes(self, index: Int, wanted: Int) -> Int {
  require 0 <= index < @bookings.size, wanted > 0
  spec booking = @bookings[index]
  claim 0 <= result <= wanted and @has_room(booking.need, booking.end, booking.end + result)
  claim result == wanted or not @has_room(booking.need, booking.end, booking.end + result + 1)

  Booking { need, end, .. } = @bookings[index]
  crowded = @usage.first_short(need, @supply, end, end + wanted) else return wanted
  crowded - end
}

// Gives a booking all of these extra minutes, or none of them. Nobody else is affected.
pub fn Calendar.extend(edit self, index: Int, extra: Int) -> Bool {
  require 0 <= index < @bookings.size, extra > 0
  spec before = (old @bookings)[index]
  claim result == (old self).has_room(before.need, before.end, before.end + extra)
  claim @bookings == (old @bookings).with_item_at(index, @bookings[index])
  claim @bookings[index].start == before.start and @bookings[index].need == before.need
  claim @bookings[index].end == before.end + if result { extra } else { 0 }
  claim @now == old @now and @supply == old @supply
  claim if (old self).is_settled() and before.start <= @now { @is_settled() }

  if @spare_minutes(index, extra) < extra { return false }
  was = @bookings[index]
  @usage.add(was.need, was.end, was.end + extra)
  @bookings[index].end += extra
  true
}
