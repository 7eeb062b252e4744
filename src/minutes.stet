// The calendar's unit of time.

// A whole minute, counted from the start of 1970 (UTC).
pub type Minute = Int

pub const earliest: Minute = Int.min_value()
pub const end_of_time: Minute = Int.max_value()
