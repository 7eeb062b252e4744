// The routes for test runs.
import error
import json { Json }
import time { Timestamp }
import server/http { Request, Response, SignedIn }
import server/verbs { Verbs }
import ./amount { Amount, Quantity }
import ./entry { Title }
import ./limits
import ./minutes
import ./schedule { Schedule }
import ./state { database, State }
import ./views { RunView }

pub fn add_routes(edit router: http.Router<Text>) {
  router.write("POST /runs", accept)
  router.read("GET /runs/:id", show)
}

type RunMinutes = Int where 1 <= it <= limits.max_run_minutes

data NewRun is Json {
  name: Title,
  machines: Quantity,
  licenses: Quantity,
  minutes: RunMinutes,
  not_before: Timestamp? = none,
}

fn accept(caller: SignedIn<Text>, request: Request, new: NewRun) -> Response {
  need = Amount { machines: new.machines, licenses: new.licenses }
  error.check(need != Amount {}, "A run needs a machine or a license.", code: "needs_nothing")
  database.write(request, caller, (state, tx) => {
    var plan = schedule.load(state, tx.now)
    now = plan.calendar.now
    not_before = new.not_before.map(asked => minutes.rounded_up(asked.moment())) else now
    error.check(
      not_before <= now + limits.max_minutes_ahead,
      "not_before is over a year away.",
      code: "too_far_ahead",
    )

    check_quotas(plan, tx.user_id)
    booking = plan.calendar.book(need, new.minutes, not_before)
      else fail error.conflict("The farm doesn't have that much.", code: "exceeds_supply")
    id = schedule.add(edit state, edit tx, new.name, booking)
    http.json_of(201, view(state, id, tx.now))
  })
}

fn check_quotas(plan: Schedule, engineer: Str) {
  if plan.entries.size >= limits.max_runs {
    fail error.conflict("The calendar has too many runs.", code: "calendar_full")
  }

  if plan.entries.count(((_, run)) => run.owner.id == engineer) >= limits.max_runs_per_engineer {
    fail error.conflict("You have too many runs in the calendar.", code: "too_many_runs")
  }
}

fn show(_: SignedIn<Text>, request: Request, id: Str) -> RunView {
  clock = Clock.now()
  database.read(request, state => view(state, id, clock))
}

fn view(state: State, id: Str, clock: Moment) -> RunView {
  views.run(id, error.found(state.entries.get(id)), state.now(clock))
}
