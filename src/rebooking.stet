// Ends or reschedules an entry, and offers what it leaves to the waiting runs.
import server/saved_state { Tx }
import ./access
import ./calendar { moved_in_order }
import ./entry { Ending }
import ./minutes { Minute }
import ./queue
import ./reshuffle
import ./schedule { Schedule }
import ./state { State }

// Ends a live entry, and passes what it held on to the waiting runs.
pub fn end_early(edit state: State, tx: Tx, id: Str, ending: Ending) {
  claim queue.is_in_order((old state).entries, state.entries, state.supply, (old state).now(tx.now))

  // It ends this entry, which keeps no future minute. No other is ended or shortened.
  claim every key: Text {
    match ((old state).entries.row(key), state.entries.row(key)) {
      (some(was), some(becomes)) => becomes.number == was.number
        and if key == id {
          becomes.ending == some(ending)
            and (becomes.booking.end == becomes.booking.start
              or becomes.booking.end - 1 <= (old state).now(tx.now))
        } else {
          becomes.ending == was.ending
            and becomes.booking.end - becomes.booking.start == was.booking.end - was.booking.start
        }
      (was, becomes) => was is none and becomes is none
    }
  }

  var schedule = Schedule.load(state, tx.now)
  schedule.calendar.release(schedule.index_of(id))
  spec offered = schedule.calendar.bookings
  reshuffle.offer_and_save(edit schedule, edit state, tx)
  _ = state.entries.update(id, entry => { entry.ending = ending })
  proof queue.stands_for(schedule.calendar, schedule.entries, state.entries)
  prove moved_in_order(offered, schedule.calendar.bookings, state.supply, schedule.calendar.now)
}

pub fn cancel(edit state: State, tx: Tx, id: Str) {
  ending = Ending.canceled(access.caller(tx), state.now(tx.now))
  end_early(edit state, tx, id, ending)
}

// The run would start after its promise, or it took too long to find out whether it would.
pub type Refusal = past_promise | out_of_time

// Gives a waiting run a new `not_before`, and offers what it leaves to the waiting runs.
pub fn reschedule(edit state: State, tx: Tx, id: Str, not_before: Minute) {
  claim if succeeds {
    queue.is_in_order((old state).entries, state.entries, state.supply, (old state).now(tx.now))
  }

  claim if fails Refusal.past_promise {
    queue.misses_promise((old state).entries, id, not_before, state.supply, (old state).now(tx.now))
  }

  // This run starts between its new time and its promise. No other is delayed.
  claim if succeeds {
    every key: Text {
      match ((old state).entries.row(key), state.entries.row(key)) {
        (some(was), some(becomes)) => queue.is_same_but_for_booking(becomes, was)
          and becomes.booking.need == was.booking.need
          and becomes.booking.end - becomes.booking.start == was.booking.end - was.booking.start
          and if key == id {
            becomes.booking.not_before == not_before
              and not_before <= becomes.booking.start <= was.promised_start
          } else {
            becomes.booking.not_before == was.booking.not_before
              and becomes.booking.start <= was.booking.start
          }
        (was, becomes) => was is none and becomes is none
      }
    }
  }

  var schedule = Schedule.load(state, tx.now)
  index = schedule.index_of(id)
  promised_start = schedule.entries[index].1.promised_start
  if not_before > promised_start { fail Refusal.past_promise }

  // Only a new time entitles a run to move out of order.
  if not_before != schedule.calendar.bookings[index].not_before {
    schedule.calendar.reschedule(index, not_before)
  }

  spec offered = schedule.calendar.bookings
  prove queue.has_same_starts(schedule.entries, offered)
    or queue.has_one_rescheduled(schedule.entries, offered, state.supply, schedule.calendar.now)

  // Its first opening may be past its promise, and the moves that follow may still bring it back.
  // They have to do that before anything is saved, so they get a longer turn.
  is_late = schedule.calendar.bookings[index].start > promised_start
  is_settled = if is_late {
    reshuffle.take_long_turn(edit schedule.calendar)
  } else {
    reshuffle.take_turn(edit schedule.calendar, tx)
  }

  if schedule.calendar.bookings[index].start > promised_start {
    fail if is_settled { Refusal.past_promise } else { Refusal.out_of_time }
  }

  reshuffle.save_turn(schedule, edit state, is_settled)
  prove moved_in_order(offered, schedule.calendar.bookings, state.supply, schedule.calendar.now)
}
