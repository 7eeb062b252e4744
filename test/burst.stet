// Cancels 200 runs at once, while a calendar that needs over ten million moves is being reshuffled.
//
// It has three flights of steps like those of staircase.stet, each waiting behind the one before.
// A step that moves up lets every step of the next flight move, so their numbers multiply.
import exec
import tasks
import web
import ./farm { Plan, book, cancel, set_supply, signed_in, start, timed }

const row_size = 660
const step_count = 26
const gate_length = step_count * step_count * step_count

// Its steps start at `from`, and each is `rise` minutes shorter than the one before. Then a
// "landing" takes every machine. Nothing is short enough for a hole that opens further ahead.
data Flight { from: Moment, length: Int, rise: Int, landing: Int }

fn flights_from(first: Moment) -> List<Flight> {
  var flights = List<Flight>(), from = first
  for i, length in [gate_length, 39_000, 42_000] {
    landing = gate_length + 1 + i
    flights.push(Flight { from, length, rise: step_count.pow(2 - i), landing })
    from = from + 1m * (length + landing)
  }

  flights
}

// What starts last has to be accepted first, so spacers keep each flight's place until it's booked.
// Returns the gate that everything waits for.
fn book_stairs(admin: web.Client, engineers: [web.Client], tonight: Moment) -> Text {
  gate = book(admin, 0, 1_000, gate_length, tonight)
  flights = flights_from(tonight + 1m * gate_length)
  machine_spacers = flights.map(flight => book(admin, 1, 0, flight.length, flight.from))
  license_spacers = flights.map(flight => [
    book(admin, 0, 1_000, flight.length, flight.from),
    book(admin, 0, 1_000, flight.landing, flight.from),
  ])

  for i in 0..row_size {
    _ = book(engineers[i % engineers.size], 1_000, 1 + i % 7, gate_length + 100, tonight)
  }

  for i, flight in reverse flights {
    _ = book(admin, 1_000, 0, flight.landing, tonight)
    for spacer in license_spacers[i] { cancel(admin, spacer) }
    for step in 0..step_count {
      _ = book(admin, 1, 1, flight.length - step * flight.rise, tonight)
    }

    cancel(admin, machine_spacers[i])
  }

  gate
}

fn main() {
  var server = start()
  admin = web.Client { ..signed_in("root"), timeout: 60s }
  set_supply(admin, 1_000, 1_000)
  tonight = Clock.now().round_up(1h) + 6h
  gate = book_stairs(admin, [signed_in("ann"), signed_in("bo"), signed_in("cy")], tonight)

  bystander = web.Client { ..signed_in("di"), timeout: 60s }
  runs = List.filled_by(200, _ => book(bystander, 1, 0, 60, tonight - 2h))
  cancel(admin, gate)
  timed("200 cancellations", () => { _ = tasks.map(runs, run => cancel(bystander, run)) })
  if admin.get_json<Plan>("/plan").runs.any(run => runs.has(run.id)) {
    panic("a canceled run is still booked")
  }

  _ = exec.stop(server, :term, 10s)
}
