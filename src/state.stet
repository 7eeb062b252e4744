// The stored data, and the rules that every change to it has to pass.
import server/saved_state { Tx }
import server/store
import ./access
import ./amount { Amount }
import ./calendar { Booking }
import ./entry { Entry, Purpose }
import ./minutes { Minute }
import ./queue
import ./tally

pub data State {
  supply: Amount = Amount {},
  entries: store.Table<Text, Entry, store.InMemory, EntryIndexes> = store.Table(),
  accepted: Int = 0,  // How many entries there have ever been.
  // The last minute that was saved, whether or not anything changed in it. It's the one that
  // replies show (timekeeper.stet). The stored data has it under this name.
  last_change: Minute = 0,
  is_offering: Bool = false,  // Whether some waiting runs have yet to be pulled forward.
  probes: Int = 0,            // It's counted only so that a health probe has something to save.
}

pub State is store.Tables

pub data EntryIndexes { end: store.Index<Minute>, owner: store.Index<Text>, forget: store.Due }

pub EntryIndexes is store.Indexes<Text, Entry> {
  fn add_keys(edit self, _id: Text, entry: Entry) {
    if entry.booking.length() > 0 { @end.add(entry.booking.end) }
    @owner.add(entry.owner.id)
    @forget.add(minutes.start_of(entry.kept_until()))
  }
}

pub const database = saved_state.Database<State>.new()

// The calendar's minute. It doesn't follow a clock that's set back, since a run that has started
// would then seem to be waiting, and its machines to be free.
pub fn State.now(self, clock: Moment) -> Minute {
  // The rules and the code both call this, so only this claim would notice a mistake in it.
  claim result == max(@last_change, clock.seconds().floor_div(60))

  max(@last_change, minutes.containing(clock))
}

pub fn State.find(self, purpose: Purpose, id: Str) -> Entry? {
  entry = try @entries.get(id)
  if entry.purpose == purpose { entry } else { none }
}

// The entries that hold part of the farm in this minute or a later one, with their ids.
pub fn State.live_entries(self, now: Minute) -> List<(Text, Entry)> {
  claim queue.lists_live(@entries, result, now)

  @entries.all_by(it => it.end).after(now).to_list()
}

// What's true of all of the stored data, after any number of changes.
spec fn State.is_valid(self) -> Bool {
  @supply.machines >= 0
    and @supply.licenses >= 0
    and queue.fit_from(@entries, @supply, @last_change)
    and (@is_offering or queue.is_settled(@entries, @supply, @last_change))
    and queue.is_numbered(@entries, @accepted)
}

pub proof fn new_state_is_valid() { claim State {}.is_valid() }

// A run goes back only if it has a new `not_before` that rules its old start out.
fn keeps_promise(was: Entry, becomes: Entry) -> Bool {
  becomes.promised_start == was.promised_start
    and becomes.booking.start <= was.promised_start
    and (becomes.booking.start <= was.booking.start
      or was.booking.start < becomes.booking.not_before)
    and becomes.booking.need == was.booking.need
    and becomes.number == was.number
    and becomes.purpose == was.purpose
    and becomes.owner == was.owner
}

fn changes_only_future(old_booking: Booking?, becomes: Booking, now: Minute) -> Bool {
  was = old_booking else return becomes.start > now
  (becomes.start == was.start or min(becomes.start, was.start) > now)
    and (becomes.end == was.end or min(becomes.end, was.end) > now)
}

// An entry loses minutes only by being ended. That happens once, and frees all its future ones.
fn ends_properly(was: Entry, becomes: Entry, now: Minute) -> Bool {
  if was.ending is not none {
    becomes.ending == was.ending and becomes.booking.length() == was.booking.length()
  } else if becomes.ending is not none {
    becomes.booking.length() == 0 or becomes.booking.end - 1 <= now
  } else {
    becomes.booking.length() >= was.booking.length()
  }
}

spec fn goes_forward(was: Entry, then: Minute, becomes: Entry, now: Minute) -> Bool {
  match was.status(then) {
    :waiting => true
    :running => becomes.status(now) is not :waiting
      and becomes.booking.start == was.booking.start
      and becomes.booking.end > then
    :finished | :canceled | :expired => becomes.status(now) == was.status(then)
  }
}

fn takes_capacity(old_entry: Entry?, new_entry: Entry?) -> Bool {
  becomes = new_entry else return false
  was = old_entry else return true
  becomes.booking.length() > was.booking.length()
}

fn reschedules(old_entry: Entry?, new_entry: Entry?) -> Bool {
  was = old_entry else return false
  becomes = new_entry else return false
  becomes.booking.not_before != was.booking.not_before
}

pub State is saved_state.Stored {
  keeps_members = true

  fn add_to_change(before: State, edit after: State, edit tx: Tx) {
    after.last_change = before.now(tx.now)
  }

  fn rules(before: State, after: State, edit tx: Tx) {
    // A new field won't compile until it's listed here.
    State { supply, entries, accepted, last_change: _, is_offering: _, probes: _ } = after
    now = before.now(tx.now)

    tx.guard_rule("bookings never exceed the supply", tally.is_within_supply(after, now))

    keeps_promises = entries.all_changes(before.entries, (_, old_entry, new_entry) => {
      was = old_entry else return true
      becomes = new_entry else return now >= was.kept_until()
      keeps_promise(was, becomes)
    })

    kept_promises = tx.keeps_rule("a promise is kept", keeps_promises)
    proved require kept_promises

    joins_at_back = accepted >= before.accepted
      and entries.all_changes(before.entries, (_, old_entry, new_entry) => {
        old_entry is not none or (new_entry?.number == accepted and accepted > before.accepted)
      })

    kept_joins_at_back = tx.keeps_rule("a new entry joins the back of the queue", joins_at_back)
    proved require kept_joins_at_back

    takes_nothing =
      entries.all_changes(before.entries, (_, was, becomes) => { not takes_capacity(was, becomes) })

    reschedules_nothing =
      entries.all_changes(before.entries, (_, was, becomes) => { not reschedules(was, becomes) })

    keeps_supply = before.supply.fits_in(supply)
    kept_waits_its_turn = tx.keeps_rule(
      "nobody takes capacity that's still being offered",
      not before.is_offering or (takes_nothing and reschedules_nothing and keeps_supply),
    )
    proved require kept_waits_its_turn

    moves_nobody = entries.all_changes(before.entries, (_, was, becomes) => {
      was is none or becomes is none or becomes?.booking.start == was?.booking.start
    })

    kept_moves_nobody =
      tx.keeps_rule("a new entry or an extension moves nobody", takes_nothing or moves_nobody)
    proved require kept_moves_nobody

    leaves_past_alone = entries.all_changes(before.entries, (_, old_entry, new_entry) => {
      becomes = new_entry else return true
      changes_only_future(old_entry?.booking, becomes.booking, now)
    })

    kept_leaves_past_alone = tx.keeps_rule("only future minutes change", leaves_past_alone)
    proved require kept_leaves_past_alone

    only_owner_resizes = entries.all_changes(before.entries, (_, old_entry, new_entry) => {
      becomes = new_entry else return true
      was = old_entry else return becomes.owner.id == tx.user_id
      is_same_length = becomes.booking.length() == was.booking.length()
      (is_same_length and becomes.ending == was.ending) or access.may_manage(tx, was)
    })

    kept_only_owner_resizes = tx.keeps_rule("others can only move a run", only_owner_resizes)
    proved require kept_only_owner_resizes

    only_owner_reschedules = entries.all_changes(before.entries, (_, old_entry, new_entry) => {
      was = old_entry else return true
      is_waiting_run = was.purpose is :run and was.status(now) is :waiting
      not reschedules(old_entry, new_entry) or (is_waiting_run and access.may_manage(tx, was))
    })

    kept_only_owner_reschedules =
      tx.keeps_rule("only a waiting run is rescheduled, and not by others", only_owner_reschedules)
    proved require kept_only_owner_reschedules

    all_end_properly = entries.all_changes(before.entries, (_, old_entry, new_entry) => {
      was = old_entry else return true
      becomes = new_entry else return true
      ends_properly(was, becomes, now)
    })

    kept_end_properly =
      tx.keeps_rule("an entry is cut short just when it's ended", all_end_properly)
    proved require kept_end_properly

    is_admin = access.is_admin(tx)
    kept_supply =
      tx.keeps_rule("only an administrator changes the supply", is_admin or supply == before.supply)
    proved require kept_supply

    only_runs = entries.all_changes(before.entries, (_, _, entry) => entry?.purpose != :maintenance)
    kept_maintenance =
      tx.keeps_rule("only an administrator books maintenance", is_admin or only_runs)
    proved require kept_maintenance

    // These are only proved, and never run.
    if not tx.skips_proof {
      proved require if before.is_valid() { after.is_valid() }
      proved require moves_nobody or queue.is_in_order(before.entries, entries, supply, now)
      proved require after.last_change == now and now >= before.last_change

      // As the saved minutes go by, an entry that has started keeps its start and the minutes that
      // it has had, and one that has ended stays ended.
      proved require every id: Text {
        if before.entries.row(id) is some(was) and entries.row(id) is some(becomes) {
          goes_forward(was, before.last_change, becomes, after.last_change)
        }
      }

      // Rescheduling one run never delays another.
      proved require every id: Text, other: Text {
        if other != id
            and reschedules(before.entries.row(id), entries.row(id))
            and before.entries.row(other) is some(was)
            and entries.row(other) is some(becomes) {
          becomes.booking.start <= was.booking.start
            and becomes.booking.not_before == was.booking.not_before
        }
      }

      // However long entries are kept, one that holds part of the farm never vanishes.
      proved require every id: Text {
        if before.entries.row(id) is some(was) and queue.is_live(was.booking, now) {
          entries.row(id) is not none
        }
      }
    }
  }
}
