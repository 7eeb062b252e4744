// An entry in the calendar, as it's stored.
import ./calendar { Booking }
import ./minutes { Minute }

pub type Title = Text where 1 <= it.char_count() <= 200

pub data Person { id: Text, name: Text }

pub data Entry {
  number: Int,  // Its place in the order of acceptance.
  title: Title,
  owner: Person,
  promised_start: Minute,
  booking: Booking,
} where booking.start <= promised_start

pub type Status = waiting | running | expired

pub fn Entry.status(self, now: Minute) -> Status {
  if now < @booking.start { :waiting } else if now < @booking.end { :running } else { :expired }
}
