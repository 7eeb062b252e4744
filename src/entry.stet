// An entry in the calendar, which is a run or some maintenance, as it's stored.
import ./calendar { Booking }
import ./limits
import ./minutes { Minute }

pub type Title = Text where 1 <= it.char_count() <= 200

pub type Purpose = run | maintenance

pub data Person { id: Text, name: Text }

// Why an entry ended before its time.
pub type Ending = finished | canceled(by: Person, at: Minute)

pub data Entry {
  number: Int,  // Its place in the order of acceptance.
  purpose: Purpose,
  title: Title,
  owner: Person,
  promised_start: Minute,
  booking: Booking,
  ending: Ending? = none,
}
  where booking.start <= promised_start
    and (purpose is :run or booking.not_before == promised_start)

pub type Status = waiting | running | finished | canceled | expired

pub fn Entry.status(self, now: Minute) -> Status {
  match @ending {
    some(:finished) => :finished
    some(:canceled(_, _)) => :canceled
    none if now < @booking.start => :waiting
    none if now < @booking.end => :running
    none => :expired
  }
}

pub fn Entry.is_open(self, now: Minute) -> Bool { @status(now) is :waiting | :running }

pub fn Entry.kept_until(self) -> Minute {
  ended = if @ending is some(:canceled(_, at)) { at } else { @booking.end }
  ended + limits.minutes_kept
}
