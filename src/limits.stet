// The service's sizes and quotas.

pub const max_run_minutes = 30 * 24 * 60
pub const max_minutes_ahead = 366 * 24 * 60

// These count the entries that still hold part of the farm. Every change goes over all of those.
pub const max_runs = 2_000
pub const max_runs_per_engineer = 500
pub const max_maintenance = 500

// An entry can be looked up for this long after it ends, and counts toward its owner's total.
pub const minutes_kept = 30 * 24 * 60
pub const max_kept_per_engineer = 100_000
