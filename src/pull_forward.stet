// Offers free capacity to the waiting runs, in the order that they were accepted.
part of calendar

// Whether this booking could move up to `start` without moving any other. It holds the minutes
// from its present start on already, so it only needs room for those before that.
pub spec fn Booking.could_move_to(
  self,
  start: Minute,
  among: [Booking],
  supply: Amount,
  now: Minute,
) -> Bool {
  now < start
    and @not_before <= start < @start < @end
    and leave_room(among, supply, @need, start, min(start + @end - @start, @start))
}

pub spec fn Calendar.could_start_at(self, index: Int, start: Minute) -> Bool {
  booking = @bookings.get(index) else return false
  booking.could_move_to(start, @bookings, @supply, @now)
}

// No run is left waiting when there's room for it sooner.
pub spec fn Calendar.is_settled(self) -> Bool {
  every index in 0..@bookings.size, start: Minute { not @could_start_at(index, start) }
}

// Every booking keeps its size and its length. It stays where it was, or else moves from one future
// minute to an earlier one.
pub spec fn only_moved_up(before: [Booking], after: [Booking], now: Minute) -> Bool {
  after.size == before.size and every i in 0..before.size {
    after[i].need == before[i].need
      and after[i].not_before == before[i].not_before
      and after[i].end - after[i].start == before[i].end - before[i].start
      and (after[i].start == before[i].start or now < after[i].start < before[i].start)
  }
}

// Whether `after` is `before` once the booking at `index` has had its turn. It's the first in order
// of acceptance that can move, it goes to the first minute that it can, and nothing else changes.
pub spec fn is_next_move(
  before: [Booking],
  after: [Booking],
  index: Int,
  supply: Amount,
  now: Minute,
) -> Bool {
  0 <= index < before.size
    and only_moved_up(before, after, now)
    and after == before.with_item_at(index, after[index])
    and before[index].could_move_to(after[index].start, before, supply, now)
    and every i in 0..=index, start: Minute {
      if before[i].could_move_to(start, before, supply, now) {
        i == index and start >= after[index].start
      }
    }
}

// Whether some number of such moves, and nothing else, leads from `before` to `after`.
pub spec fn moved_in_order(
  before: [Booking],
  after: [Booking],
  supply: Amount,
  now: Minute,
) -> Bool {
  opaque
  any moves: Moves { takes_moves(moves.count, before, after, supply, now) }
}

// An `any` over a plain Int covers only 64 bits, and nothing bounds the number of moves. A number
// in a `spec data` has no limit.
pub spec data Moves { count: Int }

pub spec fn takes_moves(
  count: Int,
  before: [Booking],
  after: [Booking],
  supply: Amount,
  now: Minute,
) -> Bool {
  if count <= 0 { return after == before }
  any between: List<Booking>, index: Int {
    is_next_move(between, after, index, supply, now)
      and takes_moves(count - 1, before, between, supply, now)
  }
}

proof fn counted_moves(
  moves: Moves,
  before: [Booking],
  after: [Booking],
  supply: Amount,
  now: Minute,
) {
  require takes_moves(moves.count, before, after, supply, now)
  claim moved_in_order(before, after, supply, now)
}

// The minutes `from..until`.
data Span { from: Minute, until: Minute }

const no_minutes = Span { from: minutes.end_of_time, until: minutes.earliest }
const all_minutes = Span { from: minutes.earliest, until: minutes.end_of_time }

// The minutes that a run has moved out of. None of them has more than this to spare.
//
// It may ignore tools because it only spares the runs that can't gain from being searched again. A
// run that lacks only a tool is searched for nothing, and the search looks at every pool.
data Freed { from: Minute, until: Minute, machines: Int, licenses: Int }

fn Freed.may_have_room(self, need: Amount) -> Bool {
  need.machines <= @machines and need.licenses <= @licenses
}

// A run that moves frees its old minutes in turn, and those have to be offered in order too. So
// after each move this goes back to the first run that may gain. To keep that cheap, it remembers
// for each run which starts it has yet to try.
//
// Each run may move many times, so there can be millions of moves. This makes at least one, and
// returns false if there are more to make at the deadline. Another call then carries on.
pub fn Calendar.pull_forward(edit self, deadline: MonotonicTime) -> Bool {
  claim result == @is_settled() and only_moved_up(old @bookings, @bookings, @now)
  claim moved_in_order(old @bookings, @bookings, @supply, @now)
  claim @now == old @now and @supply == old @supply

  // It stops short only at the deadline, and after it has got somewhere.
  claim result or (last Clock.monotonic() returned time and time >= deadline)
  claim result or any i in 0..@bookings.size { @bookings[i].start < old @bookings[i].start }

  // It looks at the clock before each move but the first, and makes none once it's too late. For
  // each move it searches about once for each booking at most.
  claim before Calendar.move_up(_, _, _) {
    Calendar.move_up.calls.size <= Clock.monotonic.calls.size
      and every Clock.monotonic() returned time { time < deadline }
  }

  claim before Calendar.sooner_start(_, _, _) {
    Calendar.sooner_start.calls.size < (Calendar.move_up.calls.size + 1) * (old @bookings.size + 1)
  }

  var untried = List.filled(@bookings.size, all_minutes), index = 0, has_moved = false
  spec var moves = 0
  while index < @bookings.size {
    invariant moves >= 0 and takes_moves(moves, old @bookings, @bookings, @supply, @now)
    invariant moves == Calendar.move_up.calls.size and has_moved == (moves > 0)
    invariant Clock.monotonic.calls.size == max(0, moves - 1)
    invariant Calendar.sooner_start.calls.size <= moves * (@bookings.size + 1) + index
    invariant every i in 0..index { untried[i] == no_minutes }
    invariant every i in 0..@bookings.size, start: Minute {
      if @could_start_at(i, start) { untried[i].from <= start < untried[i].until }
    }

    sooner = @sooner_start(index, among: untried[index])
    untried[index] = no_minutes
    if sooner is some(start) {
      if has_moved and Clock.monotonic() >= deadline { return false }
      freed = @move_up(index, start)
      has_moved = true
      spec moves += 1
      proof counted_moves(Moves { count: moves }, old @bookings, @bookings, @supply, @now)
      index = min(index, mark_untried(edit untried, @bookings, freed))
    } else {
      index += 1
    }
  }

  true
}

// Returns the first of these minutes that the booking could move up to.
fn Calendar.sooner_start(self, index: Int, among: Span) -> Minute? {
  require 0 <= index < @bookings.size
  claim if result is some(start) { @could_start_at(index, start) }
  claim every start in among.from..(result else among.until) { not @could_start_at(index, start) }

  booking = @bookings[index]
  from = max(among.from, max(@now + 1, booking.not_before))
  before = min(among.until, booking.start)
  if from >= before or booking.length() == 0 { return none }
  search = Search {
    need: booking.need,
    supply: @supply,
    length: booking.length(),
    held_from: booking.start,
  }

  @usage.first_gap(search, from, before)
}

// Moves a booking, and returns the minutes that it has left. Nothing else changes a start.
fn Calendar.move_up(edit self, index: Int, start: Minute) -> Freed {
  // A run moves only when no run that was accepted before it can, and then as far as it can.
  proved require @could_start_at(index, start)
  proved require every ahead in 0..index, other: Minute { not @could_start_at(ahead, other) }
  proved require every other: Minute {
    if other < start { not @could_start_at(index, other) }
  }

  claim @now == old @now and @supply == old @supply
  claim only_moved_up(old @bookings, @bookings, @now)
  claim is_next_move(old @bookings, @bookings, index, @supply, @now)

  // Whoever can move now either could before, or would use one of those minutes.
  claim every i in 0..@bookings.size, other: Minute {
    if @could_start_at(i, other) {
      (i != index and (old self).could_start_at(i, other)) or would_use(@bookings[i], other, result)
    }
  }

  was = @bookings[index]
  moved = Booking { ..was, start, end: start + was.length() }
  @usage.subtract(was.need, was.start, was.end)
  @usage.add(was.need, moved.start, moved.end)
  @bookings[index] = moved
  from = max(was.start, moved.end)
  Freed {
    from,
    until: was.end,
    machines: @supply.machines - @usage.timeline(:machines).least(from, was.end),
    licenses: @supply.licenses - @usage.timeline(:licenses).least(from, was.end),
  }
}

// Whether a booking might newly take one of the freed minutes if it moved up to `start`.
spec fn would_use(booking: Booking, start: Minute, freed: Freed) -> Bool {
  freed.from < booking.start
    and freed.may_have_room(booking.need)
    and freed.from - (booking.end - booking.start) < start < freed.until
}

// Adds the starts that the freed minutes may have opened up, and returns the first index with any.
fn mark_untried(edit untried: List<Span>, bookings: [Booking], freed: Freed) -> Int {
  require untried.size == bookings.size
  claim untried.size == bookings.size and 0 <= result <= bookings.size
  claim every i in 0..result { untried[i] == old untried[i] }
  claim every i in 0..bookings.size, start: Minute {
    if old untried[i].from <= start < old untried[i].until or would_use(bookings[i], start, freed) {
      untried[i].from <= start < untried[i].until
    }
  }

  var first = bookings.size
  for i, booking in bookings {
    if booking.start <= freed.from or not freed.may_have_room(booking.need) { continue }
    first = min(first, i)
    untried[i] = Span {
      from: min(untried[i].from, freed.from - booking.length() + 1),
      until: max(untried[i].until, freed.until),
    }
  }

  first
}
