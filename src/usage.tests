const farm = Amount { machines: 2, licenses: 2 }
const one_of_each = Amount { machines: 1, licenses: 1 }

// The machines are all in use for minutes 10 to 19 and 30 to 39, and the licenses for 20 to 29.
fn taking_turns() -> Usage {
  var usage = Usage()
  usage.add(Amount { machines: 2 }, 10, 20)
  usage.add(Amount { licenses: 2 }, 20, 30)
  usage.add(Amount { machines: 2 }, 30, 40)
  usage
}

test "a gap has to be in every pool that's needed, at once" {
  for (need, start) in [
    (Amount { machines: 1 }, 20),
    (Amount { licenses: 1 }, 8),
    (one_of_each, 40),
  ] {
    expect taking_turns().first_gap(Search { need, supply: farm, length: 5 }, 8, 99) == start
  }
}

test "the first short minute may be in any pool" {
  expect [0, 20, 30, 40].map(from => taking_turns().first_short(one_of_each, farm, from, 99))
    == [10, 20, 30, none]
}

test "there's one step for each minute at which some pool changes" {
  expect taking_turns().steps_from(15, farm) == [
    (15, Amount { machines: 2 }),
    (20, Amount { licenses: 2 }),
    (30, Amount { machines: 2 }),
    (40, Amount {}),
  ]
}
