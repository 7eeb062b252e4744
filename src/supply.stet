// The routes for the farm's size.
import error
import json { Json }
import server/http { Request, Response, SignedIn, Staff }
import server/verbs { Verbs }
import ./amount { Amount }
import ./reshuffle
import ./schedule { Schedule }
import ./state { database }
import ./tools { Quantity, Tools }
import ./writes

pub fn add_routes(edit router: http.Router<Text>) {
  router.read("GET /supply", show)
  router.write("PUT /supply", set)
}

fn show(_: SignedIn<Text>) -> Amount { database.state().supply }

// Without `tools`, the farm keeps the ones that it has.
data NewSupply { machines: Quantity, licenses: Quantity, tools: Tools? = none }
NewSupply is Json { null_is_none = false }

fn set(caller: Staff<Text>, request: Request, new: NewSupply) -> Response {
  writes.take_and_free_capacity(request, caller, (state, tx) => {
    var schedule = Schedule.load(state, tx.now)
    supply = Amount {
      machines: new.machines,
      licenses: new.licenses,
      tools: new.tools else state.supply.tools,
    }

    if not schedule.calendar.set_supply(supply) {
      fail error.conflict("More than that is booked already.", code: "capacity_promised")
    }

    reshuffle.offer_and_save(edit schedule, edit state, tx)
    http.json_of(200, state.supply)
  })
}

data UnknownTool is Json { error: Text, message: Text, tool: Text }

// Refuses a need that the farm couldn't meet even if it were idle. The refusal for an unknown tool
// is returned, since a failure has no place for the tool's name.
pub fn refusal_of(need: Amount, supply: Amount) -> Response? {
  if need.tools.first_unknown(supply.tools) is some(tool) {
    refusal = UnknownTool {
      error: "unknown_tool",
      message: "The farm doesn't have that tool.",
      tool,
    }

    return http.json(409, json.encode(refusal))
  }

  if not need.fits_in(supply) {
    fail error.conflict("The farm doesn't have that much.", code: "exceeds_supply")
  }

  none
}
