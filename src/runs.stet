// The routes for test runs.
import error
import json { Json }
import time { Timestamp }
import server/http { Request, Response, SignedIn }
import server/saved_state { Tx }
import server/verbs { Verbs }
import ./access
import ./amount { Amount }
import ./entry { Entry, Title }
import ./limits
import ./minutes { Minute }
import ./queue
import ./quotas
import ./rebooking
import ./schedule { Schedule }
import ./state { database, State }
import ./supply
import ./timekeeper
import ./tools { Quantity, Tools, no_tools }
import ./views { RunView }
import ./writes

pub fn add_routes(edit router: http.Router<Text>) {
  router.write("POST /runs", accept)
  router.read("GET /runs/:id", show)
  router.write("POST /runs/:id/finish", finish)
  router.write("POST /runs/:id/extend", extend)
  router.write("POST /runs/:id/cancel", cancel)

  // With a time limit of their own, those that are waiting in line don't use up the places for
  // other requests. A long turn's last search can run well past its end, so they also get more CPU
  // time.
  router.with(http.Options { time_limit: 60s, cpu: 5s }, group => {
    group.write("POST /runs/:id/reschedule", reschedule)
  })
}

type RunMinutes = Int where 1 <= it <= limits.max_run_minutes

data NewRun is Json {
  name: Title,
  machines: Quantity,
  licenses: Quantity,
  tools: Tools = no_tools,
  minutes: RunMinutes,
  not_before: Timestamp? = none,
}

fn accept(caller: SignedIn<Text>, request: Request, new: NewRun) -> Response {
  need = Amount { machines: new.machines, licenses: new.licenses, tools: new.tools }
  error.check(need != Amount {}, "A run needs a machine or a license.", code: "needs_nothing")
  writes.take_capacity(request, caller, (state, tx) => {
    var schedule = Schedule.load(state, tx.now)
    now = schedule.calendar.now
    not_before = new.not_before.map(asked => minutes.rounded_up(asked.moment())) else now
    check_is_in_reach(not_before, now)
    quotas.check_run(state, schedule, tx.user_id)
    if supply.refusal_of(need, state.supply) is some(refusal) { return refusal }
    _ = schedule.calendar.book(need, new.minutes, not_before) else panic("the farm is large enough")
    id = schedule.add(edit state, edit tx, :run, new.name)
    http.json_of(201, view(state, id))
  })
}

fn check_is_in_reach(not_before: Minute, now: Minute) {
  error.check(
    not_before <= now + limits.max_minutes_ahead,
    "not_before is over a year away.",
    code: "too_far_ahead",
  )
}

fn show(_: SignedIn<Text>, request: Request, id: Str) -> RunView {
  timekeeper.wait_for_minute()
  database.read(request, state => view(state, id))
}

fn finish(caller: SignedIn<Text>, request: Request, id: Str) -> Response {
  writes.free_capacity(request, caller, (state, tx) => {
    check_is_running(run_to_change(state, tx, id), state.now(tx.now))
    rebooking.end_early(edit state, tx, id, :finished)
    http.json_of(200, view(state, id))
  })
}

data Extension is Json { minutes: RunMinutes }
data ExtensionRefused is Json { error: Text, message: Text, available_minutes: Int }

fn extend(caller: SignedIn<Text>, request: Request, id: Str, asked: Extension) -> Response {
  writes.take_capacity(
    request,
    caller,
    check: (state, tx) => check_may_extend(state, tx, id, asked.minutes),
    change: (state, tx) => add_minutes(edit state, tx, id, asked.minutes),
  )
}

fn check_may_extend(state: State, tx: Tx, id: Str, extra: RunMinutes) {
  run = run_to_change(state, tx, id)
  check_is_running(run, state.now(tx.now))
  error.check(
    run.booking.length() + extra <= limits.max_run_minutes,
    "A run can't last that long.",
    code: "too_long",
  )
}

fn add_minutes(edit state: State, tx: Tx, id: Str, extra: RunMinutes) -> Response {
  var schedule = Schedule.load(state, tx.now)
  index = schedule.index_of(id)
  if not schedule.calendar.extend(index, extra) {
    return http.json(409, json.encode(ExtensionRefused {
      error: "capacity_promised",
      message: "Some of that time is booked already.",
      available_minutes: schedule.calendar.spare_minutes(index, extra),
    }))
  }

  schedule.save(edit state)
  http.json_of(200, view(state, id))
}

data NewTime is Json { not_before: Timestamp }

fn reschedule(caller: SignedIn<Text>, request: Request, id: Str, new: NewTime) -> Response {
  not_before = minutes.rounded_up(new.not_before.moment())
  writes.move_run(
    request,
    caller,
    check: (state, tx) => check_may_reschedule(state, tx, id, not_before),
    change: (state, tx) => move_to(edit state, tx, id, not_before),
    show: state => http.json_of(200, view(state, id)),
  )
}

fn check_may_reschedule(state: State, tx: Tx, id: Str, not_before: Minute) {
  now = state.now(tx.now)
  if run_to_change(state, tx, id).status(now) is :running {
    fail error.conflict("The run has started.", code: "already_started")
  }

  check_is_in_reach(not_before, now)
}

fn move_to(edit state: State, tx: Tx, id: Str, not_before: Minute) {
  // It's told `past_promise`, which is the only 409 here, only if that's true.
  claim if fails error.Error { status: 409, .. } {
    queue.misses_promise((old state).entries, id, not_before, state.supply, (old state).now(tx.now))
  }

  rebooking.reschedule(edit state, tx, id, not_before) catch refusal {
    fail match refusal {
      :past_promise =>
        error.conflict("The run would start after its promised start.", code: "past_promise")
      :out_of_time => writes.too_busy()
    }
  }
}

fn cancel(caller: SignedIn<Text>, request: Request, id: Str) -> Response {
  writes.free_capacity(request, caller, (state, tx) => {
    _ = run_to_change(state, tx, id)
    rebooking.cancel(edit state, tx, id)
    http.json_of(200, view(state, id))
  })
}

// Fails unless the run is the caller's to change, and is waiting or running.
fn run_to_change(state: State, tx: Tx, id: Str) -> Entry {
  run = error.found(state.find(:run, id))
  if not access.may_manage(tx, run) {
    fail error.forbidden("That's someone else's run.", code: "not_yours")
  }

  if not run.is_open(state.now(tx.now)) {
    fail error.conflict("The run has ended.", code: "already_ended")
  }

  run
}

fn check_is_running(run: Entry, now: Minute) {
  if run.status(now) is not :running {
    fail error.conflict("The run hasn't started.", code: "not_started")
  }
}

fn view(state: State, id: Str) -> RunView {
  views.run(state, id, error.found(state.find(:run, id)))
}
