// Two machines are in use for minutes 10 to 19, and three for 25 to 29.
fn two_humps() -> Timeline {
  var timeline = Timeline()
  timeline.add(2, 10, 20)
  timeline.add(3, 25, 30)
  timeline
}

test "an amount is in use from its first minute, and not at its end" {
  expect [9, 10, 19, 20].map(minute => two_humps().used(minute)) == [0, 2, 2, 0]
}

test "what's taken back leaves no steps behind" {
  var timeline = two_humps()
  timeline.add(1, 15, 27)
  timeline.add(-1, 15, 27)
  expect timeline.steps == two_humps().steps
}

test "the first minute over a limit is found" {
  timeline = two_humps()
  expect timeline.first_over(1, 12, 40) == 12
  expect timeline.first_over(2, 0, 40) == 25
  expect timeline.first_over(2, 0, 25) is none
}

fn Timeline.find_gap(self, gap: Gap, from: Minute, before: Minute) -> Minute? {
  var place: Int? = each(none, 0, 1, 4, 99)  // It makes no difference to the answer.
  @first_gap(gap, from, before, edit place)
}

test "a gap has to be long enough" {
  timeline = two_humps()
  expect timeline.find_gap(Gap { limit: 1, length: 5 }, 8, 99) == 20
  expect timeline.find_gap(Gap { limit: 1, length: 6 }, 8, 99) == 30
  expect timeline.find_gap(Gap { limit: 1, length: 6 }, 8, 30) is none
}

test "a gap may run into the room that's held already" {
  expect two_humps().find_gap(Gap { limit: 1, length: 6, held_from: 25 }, 8, 25) == 20
}
