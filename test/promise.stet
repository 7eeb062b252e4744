// Reschedules runs whose first opening is past their promise, in calendars where the moves that
// could bring them back take a while. A scene can't show this, since work takes no time there.
import exec
import json
import random
import web
import ./farm {
  NewRun, Run, Tools, book, cancel, reschedule, set_supply, settled_runs, signed_in, start, timed,
}

const tool_names = List.filled_by(32, i => "tool-{i}")

fn of_each_tool(count: Int) -> Tools { Map.of(tool_names, name => (name, count)) }

fn book_tools(api: web.Client, machines: Int, tools: Tools, minutes: Int, from: Moment) -> Text {
  new = NewRun { name: "tests", machines, licenses: 0, tools, minutes, not_before: from }
  api.post_json<Run>("/runs", json.encode(new)).id
}

// Each run's start, in minutes from tonight.
fn starts_of(api: web.Client, ids: [Text], tonight: Moment) -> List<Int> {
  starts = Map.of(settled_runs(api), run => (run.id, (run.start - tonight).seconds() / 60))
  ids.map(id => starts.get(id) else panic("a run is lost"))
}

fn move_to(api: web.Client, id: Text, not_before: Moment) {
  moved = reschedule(api, id, not_before) else panic("a promise that could be kept was refused")
  if moved.start != not_before { panic("a run isn't at its new time") }
}

fn play_three_moves(admin: web.Client, engineers: [web.Client], tonight: Moment) {
  var rng = random.new(1), names = copy tool_names
  set_supply(admin, 10, 0, of_each_tool(8))
  for i in 0..990 {
    rng.shuffle(edit names)
    tools = Map.of_pairs(List.filled_by(8, n => (names[n], 1 + rng.below(8))))
    _ = book_tools(engineers[i % 4], 0, tools, 5 + rng.below(236), tonight)
  }

  for has_e in [false, true] {
    var row = [50, 30, 15, 15].map(minutes => book(admin, 10, 0, minutes, tonight))
    cancel(admin, row[0])
    if has_e {
      row.push(book(admin, 10, 0, 30, tonight + 60m))
      if reschedule(admin, row[1], tonight + 34m) is not none { panic("a promise is broken") }
    } else {
      timed("three moves", () => move_to(admin, row[1], tonight + 34m))
    }

    expected: List<Int> = if has_e { [0, 30, 45, 60] } else { [34, 0, 15] }
    if starts_of(admin, row[1..], tonight) != expected { panic("a run is out of place") }
    for id in reverse row[1..] { cancel(admin, id) }
  }
}

fn play_nine_hundred_moves(admin: web.Client, engineers: [web.Client], tonight: Moment) {
  set_supply(admin, 500, 0, of_each_tool(320))
  (gate, whole) = (book(admin, 500, 0, 330, tonight), book(admin, 500, 0, 300, tonight))
  small = List.filled_by(900, i => book_tools(engineers[i % 4], 5, of_each_tool(3), 30, tonight))
  cancel(admin, gate)
  if starts_of(admin, [whole], tonight) != [0] { panic("a run is left waiting") }
  timed("nine hundred moves", () => move_to(admin, whole, tonight + 270m))
  if starts_of(admin, small, tonight) != List.filled_by(900, i => i / 100 * 30) {
    panic("the small runs aren't in order")
  }
}

fn on_fresh_farm<E>(name: Setting, play: fn(web.Client, [web.Client], Moment) fails E) {
  var server = start(data: name)
  engineers = [signed_in("ann"), signed_in("bo"), signed_in("cy"), signed_in("di")]
  play(signed_in("root"), engineers, Clock.now().round_up(1h) + 6h)
  _ = exec.stop(server, :term, 10s)
}

fn main() {
  on_fresh_farm("few-moves", play_three_moves)
  on_fresh_farm("many-moves", play_nine_hundred_moves)
}
