// The calendar's unit of time.
import time { Timestamp }

// A whole minute, counted from the start of 1970 (UTC).
pub type Minute = Int

pub const earliest: Minute = Int.min_value()
pub const end_of_time: Minute = Int.max_value()

pub fn containing(moment: Moment) -> Minute { moment.seconds().floor_div(60) }

pub fn rounded_up(moment: Moment) -> Minute { containing(moment.round_up(1m)) }

pub fn start_of(minute: Minute) -> Moment { Moment.from_seconds(minute * 60) }

pub fn timestamp(minute: Minute) -> Timestamp { Timestamp.of(start_of(minute)) }
