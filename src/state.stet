// The stored data.
part rules

import server/saved_state { Tx }
import server/store
import ./access
import ./amount { Amount }
import ./calendar { Booking }
import ./entry { Entry, Purpose }
import ./minutes { Minute }
import ./queue
import ./tally

pub data State {
  supply: Amount = Amount {},
  entries: store.Table<Text, Entry, store.InMemory, EntryIndexes> = store.Table(),
  accepted: Int = 0,  // How many entries there have ever been.
  // The last minute that was saved, whether or not anything changed in it. It's the one that
  // replies show (timekeeper.stet). The stored data has it under this name.
  last_change: Minute = 0,
  is_offering: Bool = false,  // Whether some waiting runs have yet to be pulled forward.
  probes: Int = 0,            // It's counted only so that a health probe has something to save.
}

pub State is store.Tables

pub data EntryIndexes { end: store.Index<Minute>, owner: store.Index<Text>, forget: store.Due }

pub EntryIndexes is store.Indexes<Text, Entry> {
  fn add_keys(edit self, _id: Text, entry: Entry) {
    if entry.booking.length() > 0 { @end.add(entry.booking.end) }
    @owner.add(entry.owner.id)
    @forget.add(minutes.start_of(entry.kept_until()))
  }
}

pub const database = saved_state.Database<State>.new()

// The calendar's minute. It doesn't follow a clock that's set back, since a run that has started
// would then seem to be waiting, and its machines to be free.
pub fn State.now(self, clock: Moment) -> Minute {
  // The rules and the code both call this, so only this claim would notice a mistake in it.
  claim result == max(@last_change, clock.seconds().floor_div(60))

  max(@last_change, minutes.containing(clock))
}

pub fn State.find(self, purpose: Purpose, id: Str) -> Entry? {
  entry = try @entries.get(id)
  if entry.purpose == purpose { entry } else { none }
}

// The entries that hold part of the farm in this minute or a later one, with their ids.
pub fn State.live_entries(self, now: Minute) -> List<(Text, Entry)> {
  claim queue.lists_live(@entries, result, now)

  @entries.all_by(it => it.end).after(now).to_list()
}
