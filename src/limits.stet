// The service's sizes and quotas.

pub const max_run_minutes = 30 * 24 * 60
pub const max_minutes_ahead = 366 * 24 * 60

// These count the entries that haven't ended. Freed capacity is offered to all of them, and that
// work grows at least as the cube of their number. So measure before raising one.
pub const max_runs = 1_000
pub const max_runs_per_engineer = 250
pub const max_maintenance = 250

// Each of an engineer's runs may have a launcher that logs in for itself.
pub const max_sessions_per_account = 300

// An entry can be looked up for this long after it ends, and counts toward its owner's total.
pub const minutes_kept = 30 * 24 * 60
pub const max_kept_per_engineer = 100_000
