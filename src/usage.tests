fn machines(count: Int) -> Amount { Amount { machines: count } }

// Two machines are in use for minutes 10 to 19, and three for 25 to 29.
fn two_humps() -> Usage {
  var usage = Usage()
  usage.add(machines(2), 10, 20)
  usage.add(machines(3), 25, 30)
  usage
}

test "an amount is in use from its first minute, and not at its end" {
  expect [9, 10, 19, 20].map(minute => two_humps().used(minute).machines) == [0, 2, 2, 0]
}

test "what's taken back leaves no steps behind" {
  var usage = two_humps()
  usage.add(machines(1), 15, 27)
  usage.add(machines(-1), 15, 27)
  expect usage.steps == two_humps().steps
}

test "the first minute over a limit is found" {
  usage = two_humps()
  expect usage.first_over(machines(1), 12, 40) == 12
  expect usage.first_over(machines(2), 0, 40) == 25
  expect usage.first_over(machines(2), 0, 25) is none
}

test "a gap has to be long enough" {
  usage = two_humps()
  expect usage.first_gap(Gap { limit: machines(1), length: 5 }, 8, 99) == 20
  expect usage.first_gap(Gap { limit: machines(1), length: 6 }, 8, 99) == 30
  expect usage.first_gap(Gap { limit: machines(1), length: 6 }, 8, 30) is none
}

test "a gap may run into the room that's held already" {
  expect two_humps().first_gap(Gap { limit: machines(1), length: 6, held_from: 25 }, 8, 25) == 20
}
