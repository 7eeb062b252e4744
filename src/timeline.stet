// How much of one pool is in use at each minute. It's kept as the minutes at which that changes, so
// its size depends on the number of bookings and not on how far ahead they reach.
import ./minutes { Minute }

// `used` is in use from this minute until the next step begins.
pub data Step { from: Minute, used: Int }

pub type Timeline { pub readonly steps: List<Step> }
  claim @steps.size > 0 and @steps[0].from == minutes.earliest
  claim every i in 0..@steps.size, j in 0..@steps.size {
    if i < j { @steps[i].from < @steps[j].from }
  }

// What's in use at a minute.
pub spec fn Timeline.at(self, minute: Minute) -> Int { used_at(@steps, minute) }

spec fn used_at(steps: [Step], minute: Minute) -> Int {
  last = steps.last() else return 0
  if last.from <= minute { last.used } else { used_at(steps[..steps.size - 1], minute) }
}

// Whether the usage is within `limit` at every minute of `from..until`.
pub spec fn Timeline.stays_within(self, limit: Int, from: Minute, until: Int) -> Bool {
  every minute: Minute {
    if from <= minute < until { @at(minute) <= limit }
  }
}

spec fn is_in_order(steps: [Step]) -> Bool {
  every i in 0..steps.size, j in 0..steps.size {
    if i < j { steps[i].from < steps[j].from }
  }
}

spec fn is_in_step(steps: [Step], index: Int, minute: Minute) -> Bool {
  0 <= index < steps.size
    and steps[index].from <= minute
    and (index + 1 == steps.size or minute < steps[index + 1].from)
}

// A step gives the usage of each of its minutes.
proof fn step_gives_usage(steps: [Step], index: Int, minute: Minute) {
  require is_in_order(steps), is_in_step(steps, index, minute)
  claim used_at(steps, minute) == steps[index].used

  if index + 1 < steps.size { step_gives_usage(steps[..steps.size - 1], index, minute) }
}

// The step that a minute is in.
spec fn step_of(steps: [Step], minute: Minute) -> Int {
  claim if steps.size > 0 and steps[0].from <= minute {
    is_in_step(steps, result, minute) and used_at(steps, minute) == steps[result].used
  }

  last = steps.last() else return 0
  if last.from <= minute { steps.size - 1 } else { step_of(steps[..steps.size - 1], minute) }
}

pub fn Timeline.new() -> Timeline {
  claim every minute: Minute { result.at(minute) == 0 }

  Timeline { steps: [Step { from: minutes.earliest, used: 0 }] }
}

fn Timeline.index_of(self, minute: Minute) -> Int {
  claim is_in_step(@steps, result, minute)

  @steps.partition_point(step => step.from <= minute) - 1
}

// The same, but it walks on from `last` if that step is no later.
fn Timeline.index_near(self, minute: Minute, last: Int?) -> Int {
  claim is_in_step(@steps, result, minute)

  var index = last else return @index_of(minute)
  if not (0 <= index < @steps.size and @steps[index].from <= minute) { return @index_of(minute) }
  while index + 1 < @steps.size and @steps[index + 1].from <= minute { index += 1 }
  index
}

pub fn Timeline.used(self, minute: Minute) -> Int {
  claim result == @at(minute)

  index = @index_of(minute)
  @steps[index].used
}

// The minutes after this one at which what's in use changes.
pub fn Timeline.changes_after(self, minute: Minute) -> List<Minute> {
  @steps[@index_of(minute) + 1..].map(step => step.from)
}

// Adds `change`, which may be negative, to each minute of `from..until`.
pub fn Timeline.add(edit self, change: Int, from: Minute, until: Minute) {
  claim every minute: Minute {
    if from <= minute < until {
      @at(minute) == (old self).at(minute) + change
    } else {
      @at(minute) == (old self).at(minute)
    }
  }

  if until <= from { return }
  first = @split_at(from)
  last = @split_at(until)
  @add_to_steps(change, first, last)
  @join_at(last)
  @join_at(first)
}

// Makes a step begin at this minute, and returns its index.
fn Timeline.split_at(edit self, boundary: Minute) -> Int {
  claim 0 <= result < @steps.size and @steps[result].from == boundary
  claim every i in 0..old @steps.size {
    if old @steps[i].from <= boundary { i <= result and @steps[i] == old @steps[i] }
  }

  claim every minute: Minute { @at(minute) == (old self).at(minute) }

  index = @index_of(boundary)
  if @steps[index].from == boundary { return index }
  @steps.insert(index + 1, Step { from: boundary, used: @steps[index].used })
  prove every minute: Minute { @at(minute) == (old self).at(minute) } by {
    step = step_of(@steps, minute)
    step_gives_usage(old @steps, if step > index { step - 1 } else { step }, minute)
  }

  index + 1
}

fn Timeline.add_to_steps(edit self, change: Int, first: Int, last: Int) {
  require 0 <= first <= last < @steps.size
  claim @steps.size == old @steps.size
  claim every minute: Minute {
    if old @steps[first].from <= minute < old @steps[last].from {
      @at(minute) == (old self).at(minute) + change
    } else {
      @at(minute) == (old self).at(minute)
    }
  }

  for i in first..last { @steps[i].used += change }
  prove every minute: Minute { @at(minute) == @steps[step_of(old @steps, minute)].used } by {
    step_gives_usage(@steps, step_of(old @steps, minute), minute)
  }
}

// Removes this step if it's no different from the one before it.
fn Timeline.join_at(edit self, index: Int) {
  require 0 <= index < @steps.size
  claim @steps.size >= index
  claim every minute: Minute { @at(minute) == (old self).at(minute) }

  if index == 0 or @steps[index - 1].used != @steps[index].used { return }
  @steps.remove(index)
  prove every minute: Minute { @at(minute) == (old self).at(minute) } by {
    step = step_of(old @steps, minute)
    step_gives_usage(@steps, if step >= index { step - 1 } else { step }, minute)
  }
}

// Returns the first minute of `from..until` at which more than `limit` is in use.
pub fn Timeline.first_over(self, limit: Int, from: Minute, until: Minute) -> Minute? {
  claim @stays_within(limit, from, result else until)
  claim if result is some(minute) { from <= minute < until and @at(minute) > limit }

  for i in @index_of(from)..@steps.size {
    invariant @stays_within(limit, from, if i < @steps.size { @steps[i].from } else { until })

    first = max(from, @steps[i].from)
    if first >= until { return none }
    if @steps[i].used > limit { return first }
  }

  none
}

// Returns the least that's in use at any minute of `from..until`.
pub fn Timeline.least(self, from: Minute, until: Minute) -> Int {
  claim every minute in from..until { result <= @at(minute) }

  var least = @used(from)
  for i in @index_of(from)..@steps.size {
    invariant every minute in from..until {
      if i == @steps.size or minute < @steps[i].from { least <= @at(minute) }
    }

    step = @steps[i]
    if step.from >= until { break }
    least = min(least, step.used)
  }

  least
}

// A search for `length` minutes in a row at which no more than `limit` is in use.
pub data Gap {
  limit: Int,
  length: Int,
  held_from: Minute = minutes.end_of_time,  // The searcher has its room from here on already.
}

pub spec fn Timeline.has_gap(self, gap: Gap, start: Minute) -> Bool {
  @stays_within(gap.limit, start, min(start + gap.length, gap.held_from))
}

// Returns the first minute of `from..before` at which such a gap starts. `place` is none at first,
// and lets a later call carry on from where this one began.
pub fn Timeline.first_gap(
  self,
  gap: Gap,
  from: Minute,
  before: Minute,
  edit place: Int?,
) -> Minute? {
  require gap.length > 0, before <= gap.held_from
  claim if result is some(start) { from <= start < before and @has_gap(gap, start) }
  claim every start in from..(result else before) { not @has_gap(gap, start) }

  first = @index_near(from, place)
  place = first
  var start = from
  for i in first..@steps.size {
    invariant @stays_within(
      gap.limit,
      start,
      if i < @steps.size { @steps[i].from } else { minutes.end_of_time },
    )
    invariant every earlier in from..min(start, before) { not @has_gap(gap, earlier) }

    if start >= before { return none }
    step = @steps[i]
    if step.from >= min(start + gap.length, gap.held_from) { return start }
    if step.used > gap.limit {
      next = @steps.get(i + 1)?.from else minutes.end_of_time
      prove every earlier in start..min(next, before) { not @has_gap(gap, earlier) } by {
        prove @at(max(earlier, step.from)) > gap.limit
      }

      start = next
    }
  }

  if start < before { start } else { none }
}
