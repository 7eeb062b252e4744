// Reschedules runs whose first opening is past their promise, in calendars where the moves that
// could bring them back take a while. A scene can't show this, since work takes no time there.
import random
import web
import ./farm {
  Farm, book_run, cancel, of_each, on_fresh_farm, reschedule, set_supply, settled_runs, timed,
}

const tool_names = List.filled_by(32, i => "tool-{i}")

// Each run's start, in minutes from tonight.
fn starts_of(api: web.Client, ids: [Text], tonight: Moment) -> List<Int> {
  starts = Map.of(settled_runs(api), run => (run.id, (run.start - tonight).seconds() / 60))
  ids.map(id => starts.get(id) else panic("a run is lost"))
}

fn move_to(api: web.Client, id: Text, not_before: Moment) {
  moved = reschedule(api, id, not_before) else panic("a promise that could be kept was refused")
  if moved.start != not_before { panic("a run isn't at its new time") }
}

fn play_three_moves(farm: Farm) {
  Farm { admin, tonight, .. } = farm
  var rng = random.new(1), names = copy tool_names
  set_supply(admin, 10, 0, of_each(tool_names, 8))
  for i in 0..990 {
    rng.shuffle(edit names)
    tools = Map.of_pairs(List.filled_by(8, n => (names[n], 1 + rng.below(8))))
    _ = book_run(farm.engineer(i), 0, 0, 5 + rng.below(236), tonight, tools)
  }

  for has_e in [false, true] {
    var row = [50, 30, 15, 15].map(minutes => book_run(admin, 10, 0, minutes, tonight).id)
    cancel(admin, row[0])
    if has_e {
      row.push(book_run(admin, 10, 0, 30, tonight + 60m).id)
      if reschedule(admin, row[1], tonight + 34m) is not none { panic("a promise is broken") }
    } else {
      timed("three moves", () => move_to(admin, row[1], tonight + 34m))
    }

    expected: List<Int> = if has_e { [0, 30, 45, 60] } else { [34, 0, 15] }
    if starts_of(admin, row[1..], tonight) != expected { panic("a run is out of place") }
    for id in reverse row[1..] { cancel(admin, id) }
  }
}

fn play_nine_hundred_moves(farm: Farm) {
  Farm { admin, tonight, .. } = farm
  set_supply(admin, 500, 0, of_each(tool_names, 320))
  (gate, whole) =
    (book_run(admin, 500, 0, 330, tonight).id, book_run(admin, 500, 0, 300, tonight).id)
  small = List.filled_by(
    900,
    i => book_run(farm.engineer(i), 5, 0, 30, tonight, of_each(tool_names, 3)).id,
  )
  cancel(admin, gate)
  if starts_of(admin, [whole], tonight) != [0] { panic("a run is left waiting") }
  timed("nine hundred moves", () => move_to(admin, whole, tonight + 270m))
  if starts_of(admin, small, tonight) != List.filled_by(900, i => i / 100 * 30) {
    panic("the small runs aren't in order")
  }
}

fn main() {
  on_fresh_farm("few-moves", play_three_moves)
  on_fresh_farm("many-moves", play_nine_hundred_moves)
}
