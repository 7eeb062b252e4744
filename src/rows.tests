// Helpers for the tests that build the stored data by hand.
import ./amount { Amount }
import ./calendar { Booking }
import ./entry { Entry, Person }
import ./minutes { Minute }
import ./state { State }
import ./tools { Tools }

pub fn run_of(owner: Str, machines: Int, start: Minute, end: Minute) -> Entry {
  Entry {
    number: 1,
    purpose: :run,
    title: "tests",
    owner: Person { id: owner, name: owner },
    promised_start: start,
    booking: Booking { need: Amount { machines, licenses: 1 }, not_before: 0, start, end },
  }
}

pub fn only(tool: Str, count: Int) -> Tools { Tools.of(Map.of_pairs([(tool, count)])) }

pub fn with_tool(take run: Entry, tool: Str, count: Int) -> Entry {
  run.booking.need.tools = only(tool, count)
  run
}

// Ann has all four machines, one of two licenses and two of three of sim for minutes 10 to 19.
pub fn busy_farm() -> State {
  var state = State {
    supply: Amount { machines: 4, licenses: 2, tools: only("sim", 3) },
    accepted: 1,
  }

  state.entries.insert("a", with_tool(run_of("ann", 4, 10, 20), "sim", 2))
  state
}
