// The route for the plan, which every member can see.
import server/http { Request, SignedIn }
import server/verbs { Verbs }
import ./schedule
import ./state { database }
import ./views { PlanView }

pub fn add_routes(edit router: http.Router<Text>) { router.read("GET /plan", show) }

fn show(_: SignedIn<Text>, request: Request) -> PlanView {
  clock = Clock.now()
  database.read(request, state => views.plan(schedule.load(state, clock), state.is_offering))
}
