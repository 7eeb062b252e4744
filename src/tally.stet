// A second opinion on whether the stored bookings fit in the supply. It checks the calendar, so it
// mustn't share any of its counting.
import ./calendar { Booking }
import ./minutes { Minute }
import ./state { State }

pub fn is_within_supply(state: State, now: Minute) -> Bool {
  var machines = Tally {}, licenses = Tally {}, by_tool = Map<Text, Tally>()
  for (_, entry) in state.live_entries(now) {
    booking = entry.booking
    machines.add(booking, booking.need.machines)
    licenses.add(booking, booking.need.licenses)
    for tool in booking.need.tools.list {
      by_tool.get_or_insert(tool.name, Tally {}).add(booking, tool.count)
    }
  }

  machines.peak() <= state.supply.machines
    and licenses.peak() <= state.supply.licenses
    and by_tool.all((name, tally) => tally.peak() <= state.supply.tools.count(name))
}

// When each count of one pool is taken and given back.
data Tally { changes: List<(Minute, Int)> = [] }

fn Tally.add(edit self, booking: Booking, count: Int) {
  @changes.push((booking.start, count))
  @changes.push((booking.end, -count))
}

fn Tally.peak(self) -> Int {
  var total = 0, peak = 0

  // Within a minute, what's given back comes before what's taken.
  for (_, change) in @changes.sorted() {
    total += change
    peak = max(peak, total)
  }

  peak
}
