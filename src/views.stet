// What clients are shown. These types are apart from the stored ones, so that either can change.
import json { Json }
import time { Timestamp }
import ./entry { Entry, Status }
import ./minutes { Minute, timestamp }

pub data RunView is Json {
  id: Text,
  number: Int,
  name: Text,
  owner: Text,
  machines: Int,
  licenses: Int,
  status: Status,
  promised_start: Timestamp,
  start: Timestamp,
  end: Timestamp,
  canceled_by: Text?,
}

pub fn run(id: Str, entry: Entry, now: Minute) -> RunView {
  RunView {
    id,
    number: entry.number,
    name: entry.title,
    owner: entry.owner.name,
    machines: entry.booking.need.machines,
    licenses: entry.booking.need.licenses,
    status: entry.status(now),
    promised_start: timestamp(entry.promised_start),
    start: timestamp(entry.booking.start),
    end: timestamp(entry.booking.end),
    canceled_by: if entry.ending is some(:canceled(by)) { by.name } else { none },
  }
}

pub data MaintenanceView is Json {
  id: Text,
  reason: Text,
  owner: Text,
  machines: Int,
  licenses: Int,
  start: Timestamp,
  end: Timestamp,
}

pub fn maintenance(id: Str, entry: Entry) -> MaintenanceView {
  MaintenanceView {
    id,
    reason: entry.title,
    owner: entry.owner.name,
    machines: entry.booking.need.machines,
    licenses: entry.booking.need.licenses,
    start: timestamp(entry.booking.start),
    end: timestamp(entry.booking.end),
  }
}
