// The routes for the farm's size.
import error
import json { Json }
import server/http { Request, Response, SignedIn, Staff }
import server/verbs { Verbs }
import ./amount { Amount }
import ./tools { Quantity }
import ./offers
import ./state { database }
import ./schedule

pub fn add_routes(edit router: http.Router<Text>) {
  router.read("GET /supply", show)
  router.write("PUT /supply", set)
}

fn show(_: SignedIn<Text>) -> Amount { database.state().supply }

data NewSupply is Json { machines: Quantity, licenses: Quantity }

fn set(caller: Staff<Text>, request: Request, new: NewSupply) -> Response {
  reply = offers.when_done(() => database.write(request, caller, (state, tx) => {
    offers.check_is_done(state, edit tx)
    var plan = schedule.load(state, tx.now)
    if not plan.calendar.set_supply(Amount { machines: new.machines, licenses: new.licenses }) {
      fail error.conflict("More than that is booked already.", code: "capacity_promised")
    }

    plan.offer_and_save(edit state, tx)
    http.json_of(200, state.supply)
  }))

  offers.wait_for_last_turn()
  reply
}
