// How much of each pool is in use at each minute. Each has a timeline of its own, so a booking or a
// search only looks at the pools that it needs.
import ./amount { Amount, Pool }
import ./minutes { Minute }
import ./timeline { Gap, Timeline }

pub type Usage { machines: Timeline, licenses: Timeline, tools: Map<Text, Timeline> }

const never_booked = Timeline()

pub fn Usage.new() -> Usage {
  claim every pool: Pool, minute: Minute { result.at(pool, minute) == 0 }

  Usage { machines: Timeline(), licenses: Timeline(), tools: Map() }
}

pub fn Usage.timeline(self, pool: Pool) -> read Timeline {
  match pool {
    :machines => @machines
    :licenses => @licenses
    :tool(name) => @tools.get(name) else never_booked
  }
}

pub spec fn Usage.at(self, pool: Pool, minute: Minute) -> Int { @timeline(pool).at(minute) }

// Adds `need` to each minute of `from..until`.
pub fn Usage.add(edit self, need: Amount, from: Minute, until: Minute) {
  @add_signed(1, need, from, until)
}

// Takes `need` from each minute of `from..until`.
pub fn Usage.subtract(edit self, need: Amount, from: Minute, until: Minute) {
  @add_signed(-1, need, from, until)
}

type Sign = Int where it == 1 or it == -1

fn Usage.add_signed(edit self, sign: Sign, need: Amount, from: Minute, until: Minute) {
  claim every pool: Pool, minute: Minute {
    @at(pool, minute)
      == (old self).at(pool, minute)
        + if from <= minute < until { sign * need.count(pool) } else { 0 }
  }

  for index in 0..need.pool_count() {
    invariant every pool: Pool, minute: Minute {
      @at(pool, minute)
        == (old self).at(pool, minute)
          + if from <= minute < until and need.index_of(pool) < index {
            sign * need.count(pool)
          } else {
            0
          }
    }

    (pool, count) = need.part(index)
    @add_to(pool, sign * count, from, until)
  }
}

fn Usage.add_to(edit self, pool: Pool, change: Int, from: Minute, until: Minute) {
  claim every other: Pool, minute: Minute {
    @at(other, minute)
      == (old self).at(other, minute)
        + if other == pool and from <= minute < until { change } else { 0 }
  }

  if change == 0 { return }
  match pool {
    :machines => @machines.add(change, from, until)
    :licenses => @licenses.add(change, from, until)
    :tool(name) => @tools.get_or_insert_by(name, () => Timeline()).add(change, from, until)
  }
}

// Whether each pool that `need` has some of has that much to spare throughout `from..until`.
pub spec fn Usage.has_room(self, need: Amount, supply: Amount, from: Minute, until: Int) -> Bool {
  @has_room_in_first(need.pool_count(), need, supply, from, until)
}

// The same, for its first so many pools.
spec fn Usage.has_room_in_first(
  self,
  pools: Int,
  need: Amount,
  supply: Amount,
  from: Minute,
  until: Int,
) -> Bool {
  every pool: Pool, minute: Minute {
    if from <= minute < until and need.count(pool) > 0 and need.index_of(pool) < pools {
      @at(pool, minute) + need.count(pool) <= supply.count(pool)
    }
  }
}

// Returns the first minute of `from..until` at which there's no room for `need`.
pub fn Usage.first_short(
  self,
  need: Amount,
  supply: Amount,
  from: Minute,
  until: Minute,
) -> Minute? {
  claim @has_room(need, supply, from, result else until)
  claim if result is some(minute) {
    from <= minute < until and not @has_room(need, supply, minute, minute + 1)
  }

  var first = until
  for index in 0..need.pool_count() {
    invariant @has_room_in_first(index, need, supply, from, first)

    (pool, count) = need.part(index)
    if count <= 0 { continue }
    first = @timeline(pool).first_over(supply.count(pool) - count, from, first) else first
  }

  if first < until { first } else { none }
}

// A search for `length` minutes in a row at which there's room for `need`.
pub data Search {
  need: read Amount,
  supply: read Amount,
  length: Int,
  held_from: Minute = minutes.end_of_time,  // The searcher has its room from here on already.
}

pub spec fn Usage.has_gap(self, search: Search, start: Minute) -> Bool {
  @has_room(search.need, search.supply, start, min(start + search.length, search.held_from))
}

// One pool's part in a search.
data Lane { timeline: read Timeline, limit: Int, place: Int? = none }

spec fn Usage.are_lanes_of(self, search: Search, lanes: [Lane]) -> Bool {
  every pool: Pool {
    if lanes.get(search.need.index_of(pool)) is some(lane) and search.need.count(pool) > 0 {
      lane.timeline == @timeline(pool)
        and lane.limit == search.supply.count(pool) - search.need.count(pool)
    }
  }
}

// Returns the first minute of `from..before` at which such a gap starts in every pool at once.
pub fn Usage.first_gap(self, search: Search, from: Minute, before: Minute) -> Minute? {
  require search.length > 0, before <= search.held_from
  claim if result is some(start) { from <= start < before and @has_gap(search, start) }
  claim every start in from..(result else before) { not @has_gap(search, start) }

  // Each pool in turn puts the start off until its own next gap, until none of them has to. That
  // can take a round for each booking, and no deadline stops a pass over the queue. So each pool is
  // looked up once, and keeps its place (test/tools.stet has the worst case).
  Search { need, supply, length, held_from } = search
  var start = from, lanes = List<Lane>()
  while start < before {
    // No start that has been passed over would do.
    invariant every sooner in from..start { not @has_gap(search, sooner) }
    invariant @are_lanes_of(search, lanes)

    proposed = start
    for index in 0..need.pool_count() {
      invariant proposed <= start < before and index <= lanes.size

      // One pool that has no gap is enough to rule a start out.
      invariant every sooner in from..start { not @has_gap(search, sooner) }
      invariant @are_lanes_of(search, lanes)
      invariant start > proposed
        or @has_room_in_first(index, need, supply, start, min(start + length, held_from))

      (pool, count) = need.part(index)
      if index == lanes.size {
        lanes.push(Lane { timeline: @timeline(pool), limit: supply.count(pool) - count })
      }

      if count <= 0 { continue }
      edit lane = lanes[index]
      gap = Gap { limit: lane.limit, length, held_from }
      start = try lane.timeline.first_gap(gap, start, before, edit lane.place)
    }

    if start == proposed { return start }
  }

  none
}

// What's in use of each pool of the supply, at this minute and at each later one where it changes.
pub fn Usage.steps_from(self, minute: Minute, supply: Amount) -> List<(Minute, Amount)> {
  var changes: List<Minute> = [minute]
  for index in 0..supply.pool_count() {
    changes.append(@timeline(supply.part(index).0).changes_after(minute))
  }

  changes.sort()
  changes.dedup()
  changes.map(from => (from, supply.recounted(pool => @timeline(pool).used(from))))
}
