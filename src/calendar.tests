import ./tools { Tools }

// An empty farm at minute 0, so the first minute that can be booked is 1.
fn farm(machines: Int, licenses: Int = 0) -> Calendar {
  Calendar.of(0, Amount { machines, licenses }, []) else panic("nothing is booked")
}

// Books a run, and returns its start.
fn Calendar.ask(
  edit self,
  machines: Int,
  length: Int,
  licenses: Int = 0,
  not_before: Minute = 0,
) -> Minute? {
  @book(Amount { machines, licenses }, length, not_before)?.start
}

test "a small run slips into the hole ahead of a large one, but only if it ends in time" {
  var calendar = farm(10)
  expect calendar.ask(6, length: 60) == 1
  expect calendar.ask(10, length: 100) == 61
  expect calendar.ask(4, length: 61) == 161
  expect calendar.ask(4, length: 60) == 1
}

test "a run waits for licenses while machines are idle" {
  var calendar = farm(10, licenses: 2)
  expect calendar.ask(1, length: 30, licenses: 2) == 1
  expect calendar.ask(1, length: 30, licenses: 1) == 31
  expect calendar.ask(1, length: 30) == 1
}

test "a run starts no sooner than it asks to, and never in the past" {
  var calendar = farm(10)
  expect calendar.ask(1, length: 5, not_before: 600) == 600
  expect calendar.ask(1, length: 5, not_before: -600) == 1
}

test "a run may take the whole farm, and no more" {
  var calendar = farm(10, licenses: 2)
  expect calendar.ask(11, length: 5) is none
  expect calendar.ask(1, length: 5, licenses: 3) is none
  expect calendar.ask(10, length: 5, licenses: 2) == 1
}

test "bookings that don't fit in the supply make no calendar" {
  booking = Booking { need: Amount { machines: 2 }, not_before: 1, start: 1, end: 9 }
  expect Calendar.of(0, Amount { machines: 4 }, [booking, booking]) is not none
  expect Calendar.of(0, Amount { machines: 3 }, [booking, booking]) is none
}

fn Calendar.starts(self) -> List<Minute> { @bookings.map(booking => booking.start) }

fn Calendar.at_minute(self, now: Minute) -> Calendar {
  Calendar.of(now, @supply, @bookings) else panic("they fitted before")
}

fn Calendar.settle(edit self) { expect @pull_forward(MonotonicTime.distant_future()) }

fn Calendar.end_early(edit self, index: Int) {
  @release(index)
  @settle()
}

test "an early finish pulls the waiting runs forward, from the next minute" {
  var calendar = farm(10)
  for _ in 0..3 { _ = calendar.ask(10, length: 60) }
  calendar = calendar.at_minute(20)
  calendar.end_early(0)
  expect calendar.starts() == [1, 21, 81] and calendar.bookings[0].end == 21
}

test "freed capacity goes to the run that was accepted first, and not the next to start" {
  var calendar = farm(10)
  _ = calendar.ask(10, length: 30)
  _ = calendar.ask(10, length: 60, not_before: 41)
  expect calendar.ask(10, length: 20) == 101
  expect calendar.ask(10, length: 10) == 31
  calendar = calendar.at_minute(5)
  calendar.end_early(0)
  expect calendar.starts() == [1, 41, 6, 26]
}

test "what a later run frees by moving is offered to the earlier runs first" {
  var calendar = farm(10)
  _ = calendar.ask(10, length: 10)
  _ = calendar.ask(5, length: 30)
  expect calendar.ask(10, length: 40) == 41
  expect calendar.ask(5, length: 30) == 11
  calendar.end_early(1)
  expect calendar.ask(10, length: 10) == 81

  // The last run would fit in the ten minutes that the one at 11 leaves, but it isn't next in line.
  calendar.end_early(0)
  expect calendar.starts()[2..] == [31, 1, 71]
}

// Four runs in a row wait for three later ones, which wait for the first run's licenses. As each
// of the three moves up, the whole row gains a minute.
fn staircase() -> Calendar {
  var calendar = farm(3, licenses: 3)
  _ = calendar.ask(0, length: 10, licenses: 3)
  _ = calendar.ask(1, length: 20)
  for _ in 0..4 { _ = calendar.ask(3, length: 30) }
  for length in [10, 9, 8] { _ = calendar.ask(1, length, licenses: 1) }
  calendar
}

test "runs end up in the same places if the deadline passes after every move" {
  var calendar = staircase()
  calendar.end_early(1)
  calendar.release(0)
  var hurried = copy calendar, turns = 1
  calendar.settle()
  while not hurried.pull_forward(MonotonicTime.distant_past()) { turns += 1 }
  expect calendar.starts()[2..] == [11, 41, 71, 101, 1, 1, 1]
  expect hurried.bookings == calendar.bookings and turns == 3 + 3 * 4
}

test "a run isn't pulled ahead of its not_before" {
  var calendar = farm(10)
  _ = calendar.ask(10, length: 60)
  _ = calendar.ask(10, length: 60, not_before: 45)
  calendar.end_early(0)
  expect calendar.bookings[1].start == 45
}

test "a rescheduled run may overlap its own old minutes, and moves nobody" {
  var calendar = farm(10)
  _ = calendar.ask(10, length: 30, not_before: 50)
  _ = calendar.ask(10, length: 30, not_before: 90)
  for (not_before, start) in [(60, 60), (61, 120), (119, 120), (40, 40), (-600, 1)] {
    calendar.reschedule(0, not_before)
    expect calendar.starts() == [start, 90] and calendar.bookings[0].length() == 30
  }
}

test "what a rescheduled run leaves is offered to the others, and then to itself" {
  var calendar = farm(10)
  for length in [20, 10, 15] { _ = calendar.ask(10, length) }
  calendar.reschedule(0, 25)
  expect calendar.starts() == [46, 21, 31]
  calendar.settle()
  expect calendar.starts() == [26, 1, 11]
}

test "new machines are offered to the waiting runs" {
  var calendar = farm(10)
  for _ in 0..3 { _ = calendar.ask(10, length: 60) }
  expect calendar.set_supply(Amount { machines: 20 })
  calendar.settle()
  expect calendar.starts() == [1, 1, 61]
}

test "an extension stops where someone else's booking needs the room" {
  var calendar = farm(10)
  _ = calendar.ask(6, length: 30)
  _ = calendar.ask(4, length: 60)
  expect calendar.ask(10, length: 60) == 61
  expect calendar.spare_minutes(0, wanted: 99) == 30
  expect not calendar.extend(0, 31) and calendar.bookings[0].end == 31
  expect calendar.extend(0, 30) and calendar.bookings[0].end == 61
  expect calendar.starts() == [1, 1, 61]
}

fn licenses_of(sim: Int = 0, formal: Int = 0) -> Amount {
  Amount { tools: Tools.of(Map.of_pairs([("sim", sim), ("formal", formal)])) }
}

fn farm_with_tools() -> Calendar {
  supply = Amount { ..licenses_of(sim: 4, formal: 2), licenses: 9 }
  Calendar.of(0, supply, []) else panic("nothing is booked")
}

test "a run waits for its own tools, and no pool stands in for another" {
  var calendar = farm_with_tools()
  expect calendar.book(licenses_of(sim: 4), 60, 0)?.start == 1
  expect calendar.book(licenses_of(formal: 2), 30, 0)?.start == 1
  expect calendar.book(licenses_of(formal: 1), 10, 0)?.start == 31
  expect calendar.book(licenses_of(sim: 1, formal: 1), 10, 0)?.start == 61
  expect calendar.book(licenses_of(formal: 3), 10, 0) is none
  expect calendar.ask(0, length: 10, licenses: 9) == 1
}

test "a tool can't be lowered or removed while it's booked" {
  var calendar = farm_with_tools()
  _ = calendar.book(licenses_of(sim: 3), 60, 600)
  expect not calendar.set_supply(licenses_of(sim: each(0, 2), formal: 9))
  expect calendar.set_supply(licenses_of(sim: 3))
}
