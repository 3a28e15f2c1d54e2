test "a compartment's capacity is rounded down" {
  feed = Feed { name: "pig", kg_per_m3: 615, never_after: [] }
  expect capacity_kg(Compartment { litres: 2500, carried: [] }, feed) == 1537
  expect capacity_kg(Compartment { litres: 1, carried: [] }, feed) == 0
}

test "the litres for a weight are rounded up" {
  feed = Feed { name: "pig", kg_per_m3: 615, never_after: [] }
  expect [0, 1, 615, 1537, 1538].map(kg => litres_for(kg, feed)) == [0, 2, 1000, 2500, 2501]
}

test "shares are in proportion to the room" {
  expect share(600, [1000, 0, 500]) == [400, 0, 200]
  expect share(10, [7, 7, 7]) == [3, 3, 4]
  expect share(1 << 40, [1 << 40, 1 << 40]) == [1 << 39, 1 << 39]
}

test "no more is shared than there's room for" {
  expect share(900, [100, 200]) == [100, 200]
  expect share(5, [0, 0]) == [0, 0]
  expect share(5, []).is_empty()
}

test "a weight is rounded down to the step, unless it's less than one" {
  expect [3937, 3900, 99, 50, 49, 30, 0].map(kg => Int(round_down(kg, 50)))
    == [3900, 3900, 50, 50, 49, 30, 0]
  expect round_down(3937, each(1, 1_000_000_000)) == 3937
}
