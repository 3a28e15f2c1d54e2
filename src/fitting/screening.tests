import random
import ../fitting { may_fit }
import ../samples { Kind, order_of, truck_of }

fn may_fit_all(truck: Truck, orders: [Order]) -> Bool {
  may_fit(truck, List.filled_by(orders.size, at => at), orders)
}

test "orders that fill a truck to the last kilogram and litre aren't ruled out" {
  orders: List<Order> = [order_of(:pig, 3000, 3000), order_of(:pig, 2500, 2500)]
  expect may_fit_all(truck_of(5500, [3000, 5000, 3000]), orders)
  expect not may_fit_all(truck_of(5499, [3000, 5000, 3000]), orders)
  expect not may_fit_all(truck_of(5500, [3000, 4999, 3001]), orders)
}

test "on a truck of more than 16 compartments, only the totals rule a load out" {
  truck = truck_of(50_000, List.filled(40, 400))
  expect may_fit_all(truck, [order_of(:pig, 3999, 3999), order_of(:pig, 4001, 4001)])
  expect not may_fit_all(truck, [order_of(:pig, 4000, 4000), order_of(:pig, 4001, 4001)])
}

// Gives out the compartments, makes orders that fill them, and then moves a little from one order
// to another. So whether they fit is a close call. Tiny compartments try the rounding.
test "a load is ruled out just when it has no fit" {
  var rng = random.new(u64(each(0..150)))
  (least, unit) = each((1, 1), (100, 100), (337, 337), (2000, 15))
  truck = truck_of(200_000, List.filled_by(1 + rng.below(16), _ => least + unit * rng.below(20)))
  kinds = List.filled_by(1 + rng.below(truck.compartments.size), _ => Kind.all[rng.below(4)])
  var rooms_kg = List.filled(kinds.size, 0)
  for at, compartment in truck.compartments {
    owner = if at < kinds.size { at } else { rng.below(kinds.size) }
    rooms_kg[owner] += capacity_kg(compartment, kinds[owner].feed())
  }

  moved_kg = rng.below(2 * unit)
  rooms_kg[rng.below(kinds.size)] += moved_kg
  rooms_kg[rng.below(kinds.size)] -= moved_kg + rng.below(2) * rng.below(2 * unit)
  orders = List.filled_by(kinds.size, at => order_of(kinds[at], max(rooms_kg[at], 1), 90_000))
  expect may_fit_all(truck, orders) == (exact_fit.find(truck, orders) is not none)
}

test "orders that need more compartments than there are, of whatever size, are ruled out" {
  truck = truck_of(50_000, List.filled_by(16, at => 2000 + 20 * at))
  orders = List.filled(8, order_of(:pig, 1200, 1200))
  expect may_fit_all(truck, orders)
  expect not may_fit_all(truck, orders + [order_of(:pig, 1, 1)])
}
