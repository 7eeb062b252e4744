// Finds out whether the service can save, by trying to.
import tasks
import server/rules { no_caller }
import ./state { database }

const probe_every = 15s

// That leaves a probe a minute to wait behind other changes, and still raises the alarm within two.
const patience = 75s

// This is on the steady clock, so setting the date doesn't affect it.
pub locked port Health = LastProbe { record, is_recent }

pub type LastProbe { saved_at: MonotonicTime = MonotonicTime.distant_past() }

pub fn LastProbe.new() -> LastProbe { LastProbe {} }

fn LastProbe.record(edit self, saved_at: MonotonicTime) { @saved_at = saved_at }

fn LastProbe.is_recent(self, now: MonotonicTime) -> Bool { now <= @saved_at + patience }

pub fn can_save() -> Bool { Health.is_recent(Clock.monotonic()) }

// Saving the minute can't stand in for this. That stops while the clock is set back, and may use
// the space that a full disk keeps in reserve.
pub fn probe() {
  database.change(no_caller(), (state, _) => state.probes += 1) catch _ {
    return  // The store logs why.
  }

  Health.record(Clock.monotonic())
}

// Runs until the server stops.
pub fn keep_probing() {
  while tasks.sleep(probe_every) is :woke { probe() }
}
