// The rules that every change to the stored data has to pass. The numbers are those of NOTES.md.
part of state

pub State is saved_state.Stored {
  keeps_members = true

  fn add_to_change(before: State, edit after: State, edit tx: Tx) {
    after.last_change = before.now(tx.now)
  }

  fn rules(before: State, after: State, edit tx: Tx) {
    // A new field won't compile until it's listed here.
    State { supply: _, entries: _, accepted: _, last_change: _, is_offering: _, probes: _ } = after
    change = Change { before, after, now: before.now(tx.now) }

    // These run on every change, and refuse one that breaks them. They're proved too.
    check_promises(change, edit tx)             // Rule 1
    check_within_supply(change, edit tx)        // Rule 2
    check_joins_at_back(change, edit tx)        // Rule 3
    check_waits_for_reshuffle(change, edit tx)  // Rule 3
    check_taking_moves_nobody(change, edit tx)  // Rule 4
    check_who_reschedules(change, edit tx)      // Rule 4
    check_past_is_left_alone(change, edit tx)   // Rule 5
    check_who_resizes(change, edit tx)          // Rule 5
    check_endings(change, edit tx)              // Rule 5
    check_who_sets_supply(change, edit tx)
    check_who_books_maintenance(change, edit tx)

    // These are only proved, and never run.
    moves_nobody = change.moves_nobody()
    if not tx.skips_proof {
      proved require if before.is_valid() { after.is_valid() }  // Rules 2 and 3
      proved require moves_nobody or change.moves_in_order()    // Rule 3
      proved require change.delays_no_other_run()               // Rule 4
      proved require change.saves_its_minute()                  // Rule 5
      proved require change.statuses_go_forward()               // Rule 5
      proved require change.removes_nothing_live()              // Rule 5
    }
  }
}

data Change { before: read State, after: read State, now: Minute }

// Tests each entry that was added, edited or removed. It's none where it doesn't exist.
fn Change.all_entries(self, test: pure fn(Entry?, Entry?) -> Bool) -> Bool {
  @after.entries.all_changes(@before.entries, (_, was, becomes) => test(was, becomes))
}

// Rule 1: promises.

fn check_promises(change: Change, edit tx: Tx) {
  holds = change.all_entries((old_entry, new_entry) => {
    was = old_entry else return true
    becomes = new_entry else return change.now >= was.kept_until()
    is_as_promised(was, becomes)
  })

  kept = tx.keeps_rule("a promise is kept", holds)
  proved require kept
}

// A run goes back only if it has a new `not_before` that rules its old start out.
fn is_as_promised(was: Entry, becomes: Entry) -> Bool {
  becomes.promised_start == was.promised_start
    and becomes.booking.start <= was.promised_start
    and (becomes.booking.start <= was.booking.start
      or was.booking.start < becomes.booking.not_before)
    and becomes.booking.need == was.booking.need
    and becomes.number == was.number
    and becomes.purpose == was.purpose
    and becomes.owner == was.owner
}

// Rule 2: the supply.

// Its proof is that `is_valid` stays true.
fn check_within_supply(change: Change, edit tx: Tx) {
  holds = tally.is_within_supply(change.after, change.now)
  tx.guard_rule("bookings never exceed the supply", holds)
}

// What's true of all of the stored data, after any number of changes.
spec fn State.is_valid(self) -> Bool {
  @supply.machines >= 0
    and @supply.licenses >= 0
    and queue.fit_from(@entries, @supply, @last_change)
    and (@is_offering or queue.is_settled(@entries, @supply, @last_change))
    and queue.is_numbered(@entries, @accepted)
}

pub proof fn new_state_is_valid() { claim State {}.is_valid() }

// Rule 3: the order in which capacity is offered.

fn check_joins_at_back(change: Change, edit tx: Tx) {
  (old_count, new_count) = (change.before.accepted, change.after.accepted)
  holds = new_count >= old_count and change.all_entries((was, becomes) => {
    was is not none or (becomes?.number == new_count and new_count > old_count)
  })

  kept = tx.keeps_rule("a new entry joins the back of the queue", holds)
  proved require kept
}

fn check_waits_for_reshuffle(change: Change, edit tx: Tx) {
  holds = not change.before.is_offering
    or (change.takes_nothing()
      and change.all_entries((was, becomes) => not reschedules(was, becomes))
      and change.before.supply.fits_in(change.after.supply))

  kept = tx.keeps_rule("nobody takes capacity that's still being offered", holds)
  proved require kept
}

// No entry is added or lengthened.
fn Change.takes_nothing(self) -> Bool {
  @all_entries((old_entry, new_entry) => {
    becomes = new_entry else return true
    was = old_entry else return false
    becomes.booking.length() <= was.booking.length()
  })
}

spec fn Change.moves_in_order(self) -> Bool {
  queue.is_in_order(@before.entries, @after.entries, @after.supply, @now)
}

// Rule 4: nobody else pushes a run back.

fn check_taking_moves_nobody(change: Change, edit tx: Tx) {
  holds = change.takes_nothing() or change.moves_nobody()
  kept = tx.keeps_rule("a new entry or an extension moves nobody", holds)
  proved require kept
}

fn Change.moves_nobody(self) -> Bool {
  @all_entries((was, becomes) => {
    was is none or becomes is none or becomes?.booking.start == was?.booking.start
  })
}

fn check_who_reschedules(change: Change, edit tx: Tx) {
  holds = change.all_entries((old_entry, new_entry) => {
    was = old_entry else return true
    is_waiting_run = was.purpose is :run and was.status(change.now) is :waiting
    not reschedules(old_entry, new_entry) or (is_waiting_run and access.may_manage(tx, was))
  })

  kept = tx.keeps_rule("only a waiting run is rescheduled, and not by others", holds)
  proved require kept
}

fn reschedules(old_entry: Entry?, new_entry: Entry?) -> Bool {
  was = old_entry else return false
  becomes = new_entry else return false
  becomes.booking.not_before != was.booking.not_before
}

// If it reschedules one run, it doesn't delay or reschedule another.
spec fn Change.delays_no_other_run(self) -> Bool {
  every id: Text, other: Text {
    if other != id
        and reschedules(@before.entries.row(id), @after.entries.row(id))
        and @before.entries.row(other) is some(was)
        and @after.entries.row(other) is some(becomes) {
      becomes.booking.start <= was.booking.start
        and becomes.booking.not_before == was.booking.not_before
    }
  }
}

// Rule 5: what has started or ended.

fn check_past_is_left_alone(change: Change, edit tx: Tx) {
  holds = change.all_entries((old_entry, new_entry) => {
    becomes = new_entry else return true
    changes_only_future(old_entry?.booking, becomes.booking, change.now)
  })

  kept = tx.keeps_rule("only future minutes change", holds)
  proved require kept
}

fn changes_only_future(old_booking: Booking?, becomes: Booking, now: Minute) -> Bool {
  was = old_booking else return becomes.start > now
  (becomes.start == was.start or min(becomes.start, was.start) > now)
    and (becomes.end == was.end or min(becomes.end, was.end) > now)
}

// The caller owns each new entry, and may manage each that's ended or has a new length.
fn check_who_resizes(change: Change, edit tx: Tx) {
  holds = change.all_entries((old_entry, new_entry) => {
    becomes = new_entry else return true
    was = old_entry else return access.is_owner(tx, becomes)
    is_same_length = becomes.booking.length() == was.booking.length()
    (is_same_length and becomes.ending == was.ending) or access.may_manage(tx, was)
  })

  kept = tx.keeps_rule("others can only move a run", holds)
  proved require kept
}

fn check_endings(change: Change, edit tx: Tx) {
  holds = change.all_entries((old_entry, new_entry) => {
    was = old_entry else return true
    becomes = new_entry else return true
    ends_properly(was, becomes, change.now)
  })

  kept = tx.keeps_rule("an entry is cut short just when it's ended", holds)
  proved require kept
}

// An entry loses minutes only by being ended. That happens once, and frees all its future ones.
fn ends_properly(was: Entry, becomes: Entry, now: Minute) -> Bool {
  if was.ending is not none {
    becomes.ending == was.ending and becomes.booking.length() == was.booking.length()
  } else if becomes.ending is not none {
    becomes.booking.length() == 0 or becomes.booking.end - 1 <= now
  } else {
    becomes.booking.length() >= was.booking.length()
  }
}

// The minute that it was judged in is saved with it, and is no earlier than the last.
spec fn Change.saves_its_minute(self) -> Bool {
  @after.last_change == @now and @now >= @before.last_change
}

// As the saved minutes go by, an entry that has started keeps its start and the minutes that it has
// had, and one that has ended stays ended.
spec fn Change.statuses_go_forward(self) -> Bool {
  every id: Text {
    if @before.entries.row(id) is some(was) and @after.entries.row(id) is some(becomes) {
      goes_forward(was, @before.last_change, becomes, @after.last_change)
    }
  }
}

spec fn goes_forward(was: Entry, then: Minute, becomes: Entry, now: Minute) -> Bool {
  match was.status(then) {
    :waiting => true
    :running => becomes.status(now) is not :waiting
      and becomes.booking.start == was.booking.start
      and becomes.booking.end > then
    :finished | :canceled | :expired => becomes.status(now) == was.status(then)
  }
}

// However long entries are kept, one that holds part of the farm never vanishes.
spec fn Change.removes_nothing_live(self) -> Bool {
  every id: Text {
    if @before.entries.row(id) is some(was) and queue.is_live(was.booking, @now) {
      @after.entries.row(id) is not none
    }
  }
}

// What only an administrator may change.

fn check_who_sets_supply(change: Change, edit tx: Tx) {
  holds = access.is_admin(tx) or change.after.supply == change.before.supply
  kept = tx.keeps_rule("only an administrator changes the supply", holds)
  proved require kept
}

fn check_who_books_maintenance(change: Change, edit tx: Tx) {
  holds =
    access.is_admin(tx) or change.all_entries((_, becomes) => becomes?.purpose != :maintenance)
  kept = tx.keeps_rule("only an administrator books maintenance", holds)
  proved require kept
}
