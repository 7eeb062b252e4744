// These tests break each rule in `State.rules` on purpose. The routes never do, so nothing else
// would notice if a rule were weakened or removed.

import ./rows { busy_farm, only, run_of, with_tool }

fn accept(edit state: State, entry: Entry) {
  state.accepted += 1
  state.entries.insert("b", Entry { ..entry, number: state.accepted })
}

fn may_edit_run(user_id: Str, make_edit: fn(edit Entry), now: Minute = 0) -> Bool {
  is_allowed(user_id, state => { _ = state.entries.update("a", run => make_edit(edit run)) }, now)
}

// Returns whether the rules let this user make the edit. Only "root" is an administrator.
fn is_allowed(
  user_id: Str,
  make_edit: fn(edit State),
  now: Minute = 0,
  is_offering: Bool = false,
) -> Bool {
  before = State { ..busy_farm(), is_offering }
  role = if user_id == "root" { access.admin_role } else { 0 }
  var after = copy before, tx = saved_state.fake_tx(user_id, Moment.from_seconds(now * 60), role)
  make_edit(edit after)
  saved_state.run_rules(before, after, edit tx)
  tx.broken_rule is none
}

test "only an administrator changes the supply" {
  expect is_allowed("root", state => state.supply.machines += 1)
  expect not is_allowed("ann", state => state.supply.machines += 1)
  expect not is_allowed("ann", state => state.supply.tools = only("sim", 4))
}

test "bookings never exceed the supply" {
  expect is_allowed("bo", state => accept(edit state, run_of("bo", 4, 20, 30)))
  expect not is_allowed("bo", state => accept(edit state, run_of("bo", 1, 19, 30)))
  expect is_allowed("root", state => state.supply.licenses = 1)
  expect not is_allowed("root", state => state.supply.licenses = 0)
}

test "bookings never exceed the supply of any tool" {
  beside = run_of("bo", 0, 19, 30)
  expect is_allowed("bo", state => accept(edit state, with_tool(beside, "sim", 1)))
  expect not is_allowed("bo", state => accept(edit state, with_tool(beside, "sim", 2)))
  expect not is_allowed("bo", state => accept(edit state, with_tool(beside, "lint", 1)))
  expect is_allowed("bo", state => accept(edit state, with_tool(run_of("bo", 0, 20, 30), "sim", 3)))
  expect is_allowed("root", state => state.supply.tools = only("sim", 2))
  expect not is_allowed("root", state => state.supply.tools = each(only("sim", 1), only("lint", 9)))
}

test "a promise is kept" {
  expect not may_edit_run("root", run => run.booking.need.tools = only("sim", 1))
  expect not may_edit_run("root", run => run.promised_start += 1)
  expect not may_edit_run("root", run => run.booking.need.machines -= 1)
  expect not may_edit_run("root", run => run.number += 1)
  expect not may_edit_run("bo", run => run.owner.id = "bo")
  expect not is_allowed("root", state => state.entries.remove("a"))
  expect is_allowed("", state => state.entries.remove("a"), now: 20 + 30 * 24 * 60)
}

fn move_to(edit run: Entry, start: Minute) {
  run.booking = Booking { ..run.booking, start, end: start + run.booking.length() }
}

test "a run that was pulled forward isn't pushed back, even within its promise" {
  was = run_of("ann", 4, 10, 20)
  var pulled = copy was
  move_to(edit pulled, 5)
  expect is_as_promised(was, pulled) and not is_as_promised(pulled, was)
}

test "a run may be pushed back just if its new not_before rules its old start out" {
  var pulled = run_of("ann", 4, 10, 20)
  move_to(edit pulled, 5)
  var later = copy pulled
  move_to(edit later, 10)
  later.booking.not_before = each(5, 6)
  expect is_as_promised(pulled, later) == (later.booking.not_before == 6)
}

fn set_not_before(edit state: State, id: Str, not_before: Minute) {
  _ = state.entries.update(id, entry => entry.booking.not_before = not_before)
}

test "only a waiting run is rescheduled, and not by others" {
  not_before = each(-1, 1)
  expect is_allowed(each("ann", "root"), state => set_not_before(edit state, "a", not_before), 9)
  expect not is_allowed(each("bo", ""), state => set_not_before(edit state, "a", not_before), 9)
  expect not is_allowed("root", state => set_not_before(edit state, "a", not_before), each(10, 20))
}

test "a new entry joins the back of the queue" {
  run = run_of("bo", 4, 20, 30)
  expect is_allowed("bo", state => accept(edit state, run))
  expect not is_allowed("bo", state => state.entries.insert("b", run))
  expect not is_allowed("bo", state => state.entries.insert("b", Entry { ..run, number: 2 }))
  expect not is_allowed("root", state => state.accepted -= 1)
  expect not is_allowed("bo", state => {
    state.accepted += 1
    state.entries.insert("b", Entry { ..run, number: each(0, 1, 3) })
  })
}

fn set_end(edit state: State, end: Minute) {
  _ = state.entries.update("a", run => run.booking.end = end)
}

fn finish_at(edit run: Entry, end: Minute) {
  run.booking.end = end
  run.ending = :finished
}

test "nobody takes capacity that's still being offered" {
  is_offering = each(false, true)
  run = run_of("bo", 4, 20, 30)
  expect is_allowed("bo", state => accept(edit state, run), 0, is_offering) != is_offering
  expect is_allowed("ann", state => set_end(edit state, 21), 0, is_offering) != is_offering
  expect is_allowed("ann", state => set_not_before(edit state, "a", 1), 0, is_offering)
    != is_offering
  expect is_allowed("root", state => state.supply.licenses = 1, 0, is_offering) != is_offering
  expect is_allowed("root", state => state.supply.tools = only("sim", 2), 0, is_offering)
    != is_offering
  expect is_allowed("ann", state => {
    _ = state.entries.update("a", it => finish_at(edit it, 19))
  }, 18, is_offering)
}

test "a new entry or an extension moves nobody" {
  expect not may_edit_run("ann", run => run.booking.start = 9)
  expect not is_allowed("bo", state => {
    _ = state.entries.update("a", run => move_to(edit run, 5))
    accept(edit state, run_of("bo", 4, 20, 30))
  })
}

test "only future minutes change" {
  expect may_edit_run("bo", run => move_to(edit run, 5), now: 4)
  expect not may_edit_run("bo", run => move_to(edit run, 5), now: 5)
  expect may_edit_run("ann", run => finish_at(edit run, 15), now: 14)
  expect not may_edit_run("ann", run => finish_at(edit run, 15), now: 15)
  expect not is_allowed("bo", state => accept(edit state, run_of("bo", 1, 0, 5)))
}

test "others can only move a run" {
  expect may_edit_run(each("ann", "root"), run => finish_at(edit run, 15), now: 14)
  expect not may_edit_run("bo", run => finish_at(edit run, 15), now: 14)
  expect not may_edit_run("bo", run => run.ending = :finished, now: 19)
  expect not may_edit_run("bo", run => run.booking.end = 21)
  expect not is_allowed("bo", state => accept(edit state, run_of("ann", 1, 30, 35)))
}

test "an entry is cut short just when it's ended, even by an administrator" {
  expect may_edit_run("root", run => finish_at(edit run, 15), now: 14)
  expect not may_edit_run("root", run => finish_at(edit run, each(16, 20)), now: 14)
  expect not may_edit_run("root", run => run.booking.end = each(10, 15))
}

test "an entry that has been ended stays as it is" {
  var ended = run_of("ann", 4, 10, 20)
  finish_at(edit ended, 15)
  expect ends_properly(ended, ended, 14)
  expect not ends_properly(ended, Entry { ..ended, ending: none }, 14)
  expect not ends_properly(
    ended,
    Entry { ..ended, booking: Booking { ..ended.booking, end: 16 } },
    14,
  )
}

fn add_maintenance(edit state: State, owner: Str) {
  run = run_of(owner, 1, 30, 35)
  booking = Booking { ..run.booking, not_before: 30 }
  accept(edit state, Entry { ..run, purpose: :maintenance, booking })
}

test "only an administrator books maintenance" {
  expect is_allowed("root", state => add_maintenance(edit state, "root"))
  expect not is_allowed("bo", state => add_maintenance(edit state, "bo"))
}
