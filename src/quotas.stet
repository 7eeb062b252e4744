// Refuses a new entry when the calendar, or an engineer's share of it, is full.
import error
import ./entry { Entry, Purpose }
import ./limits
import ./schedule { Schedule }
import ./state { State }

pub fn check_run(state: State, schedule: Schedule, engineer: Str) {
  // A run is refused just when a limit is full of what that limit counts.
  claim fails
    == (schedule.entries.count(row => row.1.purpose is :run and has_not_ended(row.1, schedule))
        >= 1_000
      or schedule.entries.count(row => {
        row.1.purpose is :run and row.1.owner.id == engineer and has_not_ended(row.1, schedule)
      }) >= 250
      or state.entries.count_by(it => it.owner, engineer) >= 100_000)

  if open_count(schedule, :run) >= limits.max_runs {
    fail error.conflict("The calendar has too many runs.", code: "calendar_full")
  }

  if open_count(schedule, :run, owner: engineer) >= limits.max_runs_per_engineer {
    fail error.conflict("You have too many runs in the calendar.", code: "too_many_runs")
  }

  if state.entries.count_by(it => it.owner, engineer) >= limits.max_kept_per_engineer {
    fail error.conflict("You've had too many runs lately.", code: "too_many_recent_runs")
  }
}

pub fn check_maintenance(schedule: Schedule) {
  claim fails
    == (schedule.entries.count(
      row => row.1.purpose is :maintenance and has_not_ended(row.1, schedule)
    ) >= 250)

  if open_count(schedule, :maintenance) >= limits.max_maintenance {
    fail error.conflict("The calendar has too much maintenance.", code: "calendar_full")
  }
}

// Nobody has finished or canceled it, and its time isn't up.
spec fn has_not_ended(entry: Entry, schedule: Schedule) -> Bool {
  entry.ending is none and schedule.calendar.now < entry.booking.end
}

// How many count toward a limit, of everyone's or just one owner's. One that has ended doesn't,
// though it may still hold its capacity for the rest of this minute.
fn open_count(schedule: Schedule, purpose: Purpose, owner: Str? = none) -> Int {
  claim result == schedule.entries.count(row => {
    row.1.purpose == purpose
      and (owner is none or owner == row.1.owner.id)
      and has_not_ended(row.1, schedule)
  })

  schedule.entries.count(((_, entry)) => {
    entry.purpose == purpose
      and (owner is none or owner == entry.owner.id)
      and entry.is_open(schedule.calendar.now)
  })
}
