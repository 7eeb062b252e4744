// What clients are shown. These types are apart from the stored ones, so that either can change.
// A status is always as of the last minute that was saved, and never the clock's (timekeeper.stet).
import json { Json }
import time { Timestamp }
import ./amount { Amount }
import ./entry { Entry, Purpose, Status }
import ./minutes { timestamp }
import ./schedule { Schedule }
import ./state { State }
import ./tools { Tools, no_tools }
import ./waits { Shortage }

pub data RunView is Json {
  id: Text,
  number: Int,
  name: Text,
  owner: Text,
  machines: Int,
  licenses: Int,
  tools: Tools,
  status: Status,
  promised_start: Timestamp,
  start: Timestamp,
  end: Timestamp,
  waiting_for: WaitView?,
  canceled_by: Text?,
}

pub fn run(state: State, id: Str, entry: Entry) -> RunView {
  claim result.status == entry.status(state.last_change)

  run_in(Schedule.load_saved(state), id, entry)
}

fn run_in(schedule: Schedule, id: Str, entry: Entry) -> RunView {
  RunView {
    id,
    number: entry.number,
    name: entry.title,
    owner: entry.owner.name,
    machines: entry.booking.need.machines,
    licenses: entry.booking.need.licenses,
    tools: entry.booking.need.tools,
    status: entry.status(schedule.calendar.now),
    promised_start: timestamp(entry.promised_start),
    start: timestamp(entry.booking.start),
    end: timestamp(entry.booking.end),
    waiting_for: wait(schedule, id),
    canceled_by: if entry.ending is some(:canceled(by, _)) { by.name } else { none },
  }
}

pub type Reason = next_minute | not_before | moving_up | machines | licenses | machines_and_licenses

pub data WaitView {
  reason: Reason,
  short_by: Amount? = none,
  behind: List<Holder>? = none,
  behind_count: Int? = none,
}

pub data Holder { kind: Purpose, id: Text, name: Text, owner: Text }

// A thousand runs may each be behind the same thousand others.
const max_holders_shown = 5

fn wait(schedule: Schedule, id: Str) -> WaitView? {
  match try waits.wait_of(schedule.calendar, try schedule.find(id)) {
    :next_minute => WaitView { reason: :next_minute }
    :not_before => WaitView { reason: :not_before }
    :moving_up => WaitView { reason: :moving_up }
    :capacity(Shortage { amount, behind }) => WaitView {
      reason: lacking(amount),
      short_by: amount,
      behind: behind.first_items(max_holders_shown).map(index => holder(schedule, index)),
      behind_count: behind.size,
    }
  }
}

fn lacking(amount: Amount) -> Reason {
  match (amount.machines > 0, amount.licenses > 0 or amount.tools != no_tools) {
    (true, true) => :machines_and_licenses
    (true, false) => :machines
    (false, true) => :licenses
    (false, false) => panic("a shortage is of something")
  }
}

fn holder(schedule: Schedule, index: Int) -> Holder {
  (id, entry) = schedule.entries[index]
  Holder { kind: entry.purpose, id, name: entry.title, owner: entry.owner.name }
}

pub data MaintenanceView is Json {
  id: Text,
  reason: Text,
  owner: Text,
  machines: Int,
  licenses: Int,
  tools: Tools,
  start: Timestamp,
  end: Timestamp,
}

pub fn maintenance(id: Str, entry: Entry) -> MaintenanceView {
  MaintenanceView {
    id,
    reason: entry.title,
    owner: entry.owner.name,
    machines: entry.booking.need.machines,
    licenses: entry.booking.need.licenses,
    tools: entry.booking.need.tools,
    start: timestamp(entry.booking.start),
    end: timestamp(entry.booking.end),
  }
}

pub data PlanView is Json {
  now: Timestamp,
  supply: Amount,
  is_offering: Bool,
  runs: List<RunView>,
  maintenance: List<MaintenanceView>,
  booked: List<Booked>,
}

// This much is booked from this minute until the next in the list.
pub data Booked { from: Timestamp, machines: Int, licenses: Int, tools: Tools }

// Given a tool, it lists only the runs and maintenance that hold it. All else is as in the whole
// plan.
pub fn plan(state: State, only_tool: Str?) -> PlanView {
  claim before run_in(shown, _, _) { shown.calendar.now == state.last_change }

  schedule = Schedule.load_saved(state)
  var runs = List<RunView>(), work = List<MaintenanceView>()
  for (id, entry) in schedule.entries.sorted_by(((_, entry)) => entry.booking.start) {
    if only_tool is some(tool) and entry.booking.need.tools.count(tool) == 0 { continue }
    match entry.purpose {
      :run => runs.push(run_in(schedule, id, entry))
      :maintenance => work.push(maintenance(id, entry))
    }
  }

  calendar = schedule.calendar
  booked = calendar.usage.steps_from(calendar.now, calendar.supply).map(((from, used)) => Booked {
    from: timestamp(from),
    machines: used.machines,
    licenses: used.licenses,
    tools: used.tools,
  })

  PlanView {
    now: timestamp(calendar.now),
    supply: calendar.supply,
    is_offering: state.is_offering,
    runs,
    maintenance: work,
    booked,
  }
}
