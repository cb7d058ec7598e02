fn trips_on_three_rungs(path: [Size]) -> Int {
  var heading = Heading.nowhere, trips = 0
  for rung in path { trips += Int(heading.pass(rung, rung_count: 3)) }
  trips
}

expect trips_on_three_rungs([0, 1, 2, 1, 0]) == 1

test "a part of a trip doesn't count" {
  expect trips_on_three_rungs([0, 1, 1, 0]) == 0
  expect trips_on_three_rungs([2, 1, 0, 1, 2, 1]) == 0
}

test "lingering at an end, or going back to it, counts nothing twice" {
  expect trips_on_three_rungs([0, 0, 1, 2, 2, 1, 2, 1, 0, 0, 1, 0]) == 1
}

test "the round that ends a trip can begin the next" {
  expect trips_on_three_rungs([0, 1, 2, 1, 0, 1, 2, 1, 0]) == 2
}
