// The routes for maintenance, which holds part of the farm for a fixed time.
import error
import json { Json }
import time { Timestamp }
import server/http { Request, Response, Staff }
import server/verbs { Verbs }
import ./amount { Amount }
import ./calendar { Booking, Calendar }
import ./entry { Title }
import ./limits
import ./minutes { Minute }
import ./quotas
import ./rebooking
import ./schedule { Schedule }
import ./supply
import ./tools { Quantity, Tools, no_tools }
import ./views
import ./writes

pub fn add_routes(edit router: http.Router<Text>) {
  router.write("POST /maintenance", block_out)
  router.write("DELETE /maintenance/:id", call_off)
}

data NewMaintenance is Json {
  reason: Title,
  machines: Quantity,
  licenses: Quantity,
  tools: Tools = no_tools,
  start: Timestamp? = none,
  end: Timestamp,
}

fn block_out(caller: Staff<Text>, request: Request, new: NewMaintenance) -> Response {
  writes.take_capacity(request, caller, (state, tx) => {
    var schedule = Schedule.load(state, tx.now)
    booking = new.booking(schedule.calendar.now)
    quotas.check_maintenance(schedule)
    if supply.refusal_of(booking.need, state.supply) is some(refusal) { return refusal }
    if not schedule.calendar.hold(booking) { return no_room(schedule.calendar, booking) }
    id = schedule.add(edit state, edit tx, :maintenance, new.reason)
    http.json_of(201, views.maintenance(id, error.found(state.entries.get(id))))
  })
}

// Covers every minute that the work touches.
fn NewMaintenance.booking(self, now: Minute) -> Booking {
  need = Amount { machines: @machines, licenses: @licenses, tools: @tools }
  from = @start.map(asked => asked.moment()) else minutes.start_of(now + 1)
  until = @end.moment()
  (start, end) = (minutes.containing(from), minutes.rounded_up(until))
  error.check(need != Amount {}, "It needs a machine or a license.", code: "needs_nothing")
  error.check(start > now, "It can't start before the next minute.", code: "too_soon")
  error.check(until > from, "It has to end after it starts.", code: "ends_too_soon")
  error.check(
    end <= now + limits.max_minutes_ahead,
    "It ends over a year away.",
    code: "too_far_ahead",
  )
  Booking { need, not_before: start, start, end }
}

data MaintenanceRefused is Json { error: Text, message: Text, earliest_start: Timestamp }

fn no_room(calendar: Calendar, wanted: Booking) -> Response {
  opening = calendar.first_opening(wanted.need, wanted.length(), wanted.start)
    else panic("the farm is large enough")
  http.json(409, json.encode(MaintenanceRefused {
    error: "capacity_promised",
    message: "Some of that is booked already.",
    earliest_start: minutes.timestamp(opening),
  }))
}

fn call_off(caller: Staff<Text>, request: Request, id: Str) -> Response {
  writes.free_capacity(request, caller, (state, tx) => {
    if not error.found(state.find(:maintenance, id)).is_open(state.now(tx.now)) {
      fail error.conflict("The maintenance has ended.", code: "already_ended")
    }

    rebooking.cancel(edit state, tx, id)
    http.empty(204)
  })
}
