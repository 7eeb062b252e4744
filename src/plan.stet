// The route for the plan, which every member can see.
import error
import server/http { Request, SignedIn }
import server/verbs { Verbs }
import ./state { database }
import ./timekeeper
import ./views { PlanView }

pub fn add_routes(edit router: http.Router<Text>) { router.read("GET /plan", show) }

// An empty name is one that the farm doesn't have, and doesn't ask for the whole plan.
data Filter { tool: Text? = none }
Filter is http.Query { null_is_none = false }

fn show(_: SignedIn<Text>, request: Request, filter: Filter) -> PlanView {
  timekeeper.wait_for_minute()
  database.read(request, state => {
    if filter.tool is some(tool) and state.supply.tools.count(tool) == 0 {
      fail error.new(404, "The farm doesn't have that tool.", code: "unknown_tool")
    }

    views.plan(state, filter.tool)
  })
}
