test "a wall may move by 0, by each step below the most, and by the most" {
  expect distances([Setback { wall: 3, most: 3.3, step: 1.5 }], 3) == [0, 1.5, 3, 3.3]
  expect distances([Setback { wall: 3, most: 1 }], 3) == [0, 0.5, 1]
  expect distances([Setback { wall: 3, most: 0.2 }], 3) == [0, 0.2]
  expect distances([Setback { wall: 3, most: 1 }], 2) == [0]
}

test "every combination is there once, in whatever order the walls are listed" {
  listed: Setbacks = [Setback { wall: 4, most: 1 }, Setback { wall: 1, most: 2, step: 2 }]
  expect combinations(listed)
    == [[0, 0, 0, 0], [0, 0, 0, 0.5], [0, 0, 0, 1], [2, 0, 0, 0], [2, 0, 0, 0.5], [2, 0, 0, 1]]
  expect count_combinations(listed) == 6 and walls(listed) == [1, 4]
  expect combinations([]) == [designs.unmoved]
}
