// Cancels a run in a calendar that's built to need a quarter of a million moves, which is more than
// one change has time for.
//
// A row of runs waits for the machines of 500 "steps", which wait for the licenses of one "gate".
// The steps were accepted after the row, and each is a minute shorter than the one before. So once
// the gate has gone, each step that moves up lets the whole row move up by one minute.
import ./farm { Farm, book_run, cancel, on_fresh_farm, set_supply, settled_runs, timed }

const row_size = 498
const step_count = 500

fn play(farm: Farm) {
  Farm { admin, tonight, .. } = farm
  set_supply(admin, 1_000, 1_000)

  gate = book_run(admin, 0, 1_000, 1_000, tonight).id
  spacer = book_run(admin, 1, 0, 2_000, tonight).id  // It keeps the steps' place free of the row.
  var row = List<Text>()
  for i in 0..row_size {
    row.push(book_run(farm.engineer(i), 1_000, 1 + i % 7, 3_000, tonight).id)
  }

  for i in 0..step_count { _ = book_run(farm.engineer(i), 1, 1, 1_000 - i, tonight) }
  cancel(admin, spacer)
  timed("the cancellation", () => cancel(admin, gate))

  runs = settled_runs(admin)
  if runs.size != step_count + row_size { panic("a run is lost") }
  if runs[..step_count].any(step => step.start != tonight) { panic("a step is left waiting") }
  for i, run in runs[step_count..] {
    if run.id != row[i] or run.start != tonight + 1m * (1_000 + 3_000 * i) {
      panic("the row isn't right behind the steps, in order")
    }
  }
}

fn main() { on_fresh_farm(play: play) }
