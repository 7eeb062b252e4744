// Cancels 200 runs at once, while a calendar that needs over ten million moves is being reshuffled.
// Before that, it floods the server with reschedulings that would each set off those moves.
//
// It has three flights of steps like those of staircase.stet, each waiting behind the one before.
// A step that moves up lets every step of the next flight move, so their numbers multiply.
import json
import tasks
import web
import ./farm {
  Farm, Plan, Refusal, ask_to_reschedule, book_run, cancel, on_fresh_farm, reschedule, set_supply,
  settled_runs, timed,
}

const row_size = 660
const step_count = 26
const gate_length = step_count * step_count * step_count

// Its steps start at `from`, and each is `rise` minutes shorter than the one before. Then a
// "landing" takes every machine. Nothing is short enough for a hole that opens further ahead.
data Flight { from: Moment, length: Int, rise: Int, landing: Int }

fn flights_from(first: Moment) -> List<Flight> {
  var flights = List<Flight>(), from = first
  for i, length in [gate_length, 39_000, 42_000] {
    landing = gate_length + 1 + i
    flights.push(Flight { from, length, rise: step_count.pow(2 - i), landing })
    from = from + 1m * (length + landing)
  }

  flights
}

// What starts last has to be accepted first, so spacers keep each flight's place until it's booked.
// Returns the gate that everything waits for, which is a minute ahead of its promise.
fn book_stairs(admin: web.Client, engineers: [web.Client], tonight: Moment) -> Text {
  gate = book_run(admin, 0, 1_000, gate_length, tonight + 1m).id
  if reschedule(admin, gate, tonight) is none { panic("the gate is refused") }
  flights = flights_from(tonight + 1m * gate_length)
  machine_spacers = flights.map(flight => book_run(admin, 1, 0, flight.length, flight.from).id)
  license_spacers = flights.map(flight => [
    book_run(admin, 0, 1_000, flight.length, flight.from).id,
    book_run(admin, 0, 1_000, flight.landing, flight.from).id,
  ])

  for i in 0..row_size {
    _ = book_run(engineers[i % engineers.size], 1_000, 1 + i % 7, gate_length + 100, tonight)
  }

  for i, flight in reverse flights {
    _ = book_run(admin, 1_000, 0, flight.landing, tonight)
    for spacer in license_spacers[i] { cancel(admin, spacer) }
    for step in 0..step_count {
      _ = book_run(admin, 1, 1, flight.length - step * flight.rise, tonight)
    }

    cancel(admin, machine_spacers[i])
  }

  gate
}

// Only the last move would show whether the gate gets back to its promise. There are more of these
// requests than the 512 that the server runs at once.
fn flood(admin: web.Client, gate: Text, tonight: Moment) {
  _ = tasks.map_index(700, _ => {
    response = ask_to_reschedule(admin, gate, tonight + 1m)
    if response.status != 503 or json.decode<Refusal>(response.body).error != "too_busy" {
      panic("a rescheduling wasn't refused as too_busy")
    }
  })
}

fn carry_on(bystander: web.Client, tonight: Moment) {
  _ = tasks.sleep(2s)
  began = Clock.monotonic()
  run = book_run(bystander, 1, 0, 60, tonight - 2h).id
  if reschedule(bystander, run, tonight - 3h) is none { panic("a bystander is refused") }
  cancel(bystander, run)
  if Clock.monotonic() - began >= 10s { panic("a bystander waited for the flood") }
}

fn play(farm: Farm) {
  admin = web.Client { ..farm.admin, timeout: 60s }
  bystander = web.Client { ..farm.engineers[3], timeout: 60s }
  tonight = farm.tonight
  set_supply(admin, 1_000, 1_000)
  gate = book_stairs(admin, farm.engineers[..3], tonight)

  before = settled_runs(admin)
  _ = tasks.all(() => flood(admin, gate, tonight), () => carry_on(bystander, tonight))
  if reschedule(admin, gate, tonight + 2m) is not none { panic("a promise is broken") }
  if settled_runs(admin) != before { panic("a refusal changed the plan") }

  runs = List.filled_by(200, _ => book_run(bystander, 1, 0, 60, tonight - 2h).id)
  cancel(admin, gate)
  timed("200 cancellations", () => { _ = tasks.map(runs, run => cancel(bystander, run)) })
  if admin.get_json<Plan>("/plan").runs.any(run => runs.has(run.id)) {
    panic("a canceled run is still booked")
  }
}

fn main() { on_fresh_farm(play: play) }
