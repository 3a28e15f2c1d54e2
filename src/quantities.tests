test "a compartment's capacity is rounded down" {
  feed = Feed { name: "pig", kg_per_m3: 615, never_after: [] }
  expect capacity_kg(Compartment { litres: 2500, carried: [] }, feed) == 1537
  expect capacity_kg(Compartment { litres: 1, carried: [] }, feed) == 0
}

test "shares are in proportion to the room" {
  expect share(600, [1000, 0, 500]) == [400, 0, 200]
  expect share(10, [7, 7, 7]) == [3, 3, 4]
  expect share(1 << 40, [1 << 40, 1 << 40]) == [1 << 39, 1 << 39]
}

test "no more is shared than there's room for" {
  expect share(900, [100, 200]) == [100, 200]
  expect share(5, [0, 0]) == [0, 0]
  expect share(5, []).is_empty()
}
