test "a loss may equal the limit, but not pass it by one ray" {
  hours = Limit { hours: 2.5, percent: none }
  expect hours.allows(Tally { now: 9000, lost: 2500 }, 1000)
  expect not hours.allows(Tally { now: 9000, lost: 2501 }, 1000)

  percent = Limit { hours: none, percent: 20 }
  expect percent.allows(Tally { now: 9000, lost: 1800 }, 1000)
  expect not percent.allows(Tally { now: 9000, lost: 1801 }, 1000)
}

test "with two limits, both apply" {
  both = Limit { hours: 2, percent: 20 }
  expect both.label() == "2.0 h and 20.0%"
  expect both.allows(Tally { now: 100, lost: 20 }, 10)
  expect not both.allows(Tally { now: 99, lost: 20 }, 10)
  expect not both.allows(Tally { now: 900, lost: 21 }, 10)
}

test "a window with no sun meets a limit of nothing" {
  expect Limit { hours: 0, percent: 0 }.allows(Tally {}, 96)
}

test "the smallest loss shows" {
  expect hours_of(1, 61_440) == 0.1 and percent_lost(Tally { now: 1_000_000, lost: 1 }) == 0.1
}
