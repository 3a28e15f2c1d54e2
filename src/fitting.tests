import random
import ./fitting/branch_and_bound { fuller_fit }
import ./samples { Kind, order_of, truck_of }

fn fit(truck: Truck, orders: List<Order>) -> List<Int?>? {
  cleanest_fit(truck, orders, try any_fit(truck, orders))
}

test "the largest order doesn't always get the largest compartment" {
  orders: List<Order> = [order_of(:pig, 3000, 3000), order_of(:pig, 2500, 2500)]
  expect fit(truck_of(9000, [3000, 5000, 3000]), orders) == [0, 1, 0]
}

test "orders never share a compartment, however much room it has" {
  expect fit(truck_of(9000, [9000]), [order_of(:pig, 1, 2), order_of(:pig, 3, 4)]) is none
  expect fit(truck_of(9000, []), [order_of(:pig, 1, 2)]) is none
}

test "an order is trimmed to save a cleanout, but not below its minimum" {
  var truck = truck_of(9000, [4000, 2000])
  truck.compartments[0].carried = ["medicated"]
  expect fit(truck, [order_of(:dairy, 1300, 2000)]) == [none, 0]
  expect fit(truck, [order_of(:dairy, 1301, 2000)]) == [0, none]
}

test "a truck with too many compartments to try every way is still filled" {
  truck = truck_of(50_000, List.filled_by(30, at => 1000 + 37 * at))
  orders = List.filled_by(10, at => order_of(:pig, 1000 + 150 * at, 3000))
  expect fit(truck, orders) is some(owners) and Load.of(truck, orders, owners) is not none
}

test "a compartment that's too small for a kilogram carries nothing" {
  expect fit(truck_of(9000, [1, 1, 1, 1]), [order_of(:pig, 1, 1), order_of(:pig, 1, 2)]) is none
}

test "the search gives up on a fit that doesn't exist, however many ways look close" {
  // Every compartment holds an even weight, and the two odd minimums need all of the room.
  truck = truck_of(50_000, List.filled(40, 400))
  expect any_fit(truck, [order_of(:pig, 3999, 3999), order_of(:pig, 4001, 4001)]) is none
}

fn cost_of(truck: Truck, orders: [Order], owners: [Int?]) -> (Int, Int, Int)? {
  built = try Load.of(truck, orders, owners)
  cleaned = List.filled_by(owners.size, at => built.cleans_compartment(at)).count(yes => yes)
  (cleaned, -built.deliveries.sum(each => each.kg()), owners.count(owner => owner is not none))
}

fn least_cost_of_all_ways(truck: Truck, orders: [Order], owners: List<Int?>) -> (Int, Int, Int)? {
  if owners.size == truck.compartments.size { return cost_of(truck, orders, owners) }
  var choices: List<Int?> = [none]
  for at in 0..orders.size { choices.push(at) }
  choices.filter_map(owner => least_cost_of_all_ways(truck, orders, owners + [owner])).min()
}

test "the search does as well as trying every way" {
  var rng = random.new(u64(each(0..300)))
  var truck = truck_of(
    2000 + rng.below(6000),
    List.filled_by(1 + rng.below(5), _ => 500 + 500 * rng.below(8)),
  )
  for edit compartment in truck.compartments { compartment.carried = [Kind.all[rng.below(4)].name] }
  orders = List.filled_by(1 + rng.below(3), _ => {
    min_kg = 250 + 250 * rng.below(10)
    order_of(Kind.all[rng.below(4)], min_kg, min_kg + 400 * rng.below(4))
  })

  least = least_cost_of_all_ways(truck, orders, [])
  if orders.sum(order => order.min_kg) <= truck.max_kg {
    expect (branch_and_bound.first_fit(truck, orders) is none) == (least is none)
    expect (exact_fit.find(truck, orders) is none) == (least is none)
    for limit in 0..=truck.compartments.size {
      match exact_fit.find(truck, orders, max_cleanouts: limit) {
        some(owners) => expect cost_of(truck, orders, owners)?.0 == least?.0
        none => expect least is none or (least is some(cost) and cost.0 > limit)
      }
    }
  }

  match fit(truck, orders) {
    some(owners) => expect least is not none and cost_of(truck, orders, owners) == least
    none => expect least is none
  }

  // Ties go the same way as in the search, which on so small a truck never runs out of steps.
  if least is some((cleaned, minus_kg, _)) {
    expect fuller_fit(truck, orders, cleaned, -minus_kg) is none
    fuller = fuller_fit(truck, orders, cleaned, rng.below(-minus_kg)) else panic("there's more")
    expect cost_of(truck, orders, fuller) == least
    known = any_fit(truck, orders) else panic("there's a fit")
    expect fuller == cleanest_fit(truck, orders, known) or cost_of(truck, orders, known) == least
  }
}
