import ./samples { order_of, truck_of }

fn load_of(truck: Truck, orders: List<Order>, owners: List<Int?>) -> Load {
  Load.of(truck, orders, owners) else panic("the test's load should fit")
}

test "an order is topped up to its maximum or to the volume, whichever is less" {
  orders: List<Order> = [order_of(:pig, 1000, 1500), order_of(:dairy, 1000, 9000)]
  load = load_of(truck_of(20_000, [4000, 3000, 2000]), orders, [0, 1, 0])
  expect load.deliveries[0].kg_in == [1000, 0, 500]
  expect load.deliveries[1].kg_in == [0, 1950, 0]
}

test "the weight limit trims orders in proportion to their margins" {
  orders: List<Order> = [
    order_of(:pig, 1000, 3000),
    order_of(:pig, 2000, 3000),
    order_of(:pig, 7, 7),
  ]
  load = load_of(truck_of(4507, [9000, 9000, 9000]), orders, [0, 1, 2])
  expect load.deliveries.map(delivery => delivery.kg()) == [2000, 2500, 7]
}

test "a minimum has to fit to the kilogram" {
  orders = [order_of(:pig, 1000, 1200)]
  expect Load.of(truck_of(1000, [2000]), orders, [0]) is not none
  expect Load.of(truck_of(999, [2000]), orders, [0]) is none
  expect Load.of(truck_of(1000, [1999]), orders, [0]) is none
  expect Load.of(truck_of(1000, [2000]), orders, [none]) is none
}

test "a compartment is cleaned only for a forbidden feed, and otherwise keeps its traces" {
  var truck = truck_of(9000, [2000, 2000, 2000])
  for edit compartment in truck.compartments { compartment.carried = ["medicated"] }
  load = load_of(truck, [order_of(:dairy, 1, 9), order_of(:pig, 1, 9)], [0, 1, none])
  expect [0, 1, 2].map(at => load.cleans_compartment(at)) == [true, false, false]

  after = load.truck_after()
  expect after.compartments.map(each => each.carried.join("+"))
    == ["dairy", "medicated+pig", "medicated"]
  expect after.pipe_carried == ["dairy", "pig"]
}

test "a delivery is rounded as far as its minimum, and otherwise not at all" {
  (min_kg, expected) = each((2950, [1950, 1000, 0]), (2951, [1999, 1001, 0]))
  orders: List<Order> = [order_of(:pig, min_kg, 3000), order_of(:pig, 1, 777)]
  load = load_of(truck_of(9000, [3998, 2002, 2000]), orders, [0, 0, 1]).rounded(50)
  expect load.deliveries[0].kg_in.map(kg => Int(kg)) == expected
  expect load.deliveries[1].kg_in == [0, 0, 750]
}

test "a compartment with less than a step keeps it, and it counts toward the minimum" {
  load = load_of(truck_of(9000, [2040, 60]), [order_of(:pig, 1030, 2000)], [0, 0])
  expect load.deliveries[0].kg_in == [1020, 30]
  expect load.rounded(50).deliveries[0].kg_in == [1000, 30]
}
