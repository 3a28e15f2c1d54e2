import random
import ../orders { Order }
import ../samples { Kind, order_of, truck_of }

fn improved(truck: Truck, orders: List<Order>, owners: List<Int?>) -> List<List<Size>> {
  load = Load.of(truck, orders, owners) else panic("the test's load should fit")
  improve(load).deliveries.map(delivery => delivery.kg_in)
}

fn dirty_first(sizes: List<Int>) -> Truck {
  var truck = truck_of(9000, sizes)
  truck.compartments[0].carried = ["medicated"]
  truck
}

test "a compartment isn't cleaned just to carry more than the minimum" {
  truck = dirty_first([2000, 2000])
  expect improved(truck, [order_of(:dairy, 1300, 2600)], [0, 0]) == [[0, 1300]]
  expect improved(truck, [order_of(:dairy, 1301, 2600)], [0, 0]) == [[1300, 1300]]
}

test "clean empty compartments stand in for a dirty one, which another feed can then use" {
  orders: List<Order> = [order_of(:pig, 500, 9000), order_of(:dairy, 1300, 1300)]
  expect improved(dirty_first([2000, 1000, 1000, 1000]), orders, [1, none, none, 0])
    == [[1000, 0, 0, 500], [0, 650, 650, 0]]
}

test "an order takes only the empty compartments that the weight limit lets it fill" {
  truck = truck_of(2000, [2000, 2000, 2000])
  expect improved(truck, [order_of(:pig, 1, 9000)], [0, none, none]) == [[1000, 1000, 0]]
}

// Less is better.
fn cost_of(load: Load) -> (Int, Int) {
  cleaned = List.filled_by(load.truck.compartments.size, at => load.cleans_compartment(at))
  (cleaned.count(yes => yes), -load.kg())
}

test "touching up ends, and never makes a load worse" {
  var rng = random.new(u64(each(0..500)))
  litres = [8, 4000][rng.below(2)]  // Tiny compartments can get a share of 0 kg.
  var truck = truck_of(1 + rng.below(2 * litres), List.filled_by(8, _ => 1 + rng.below(litres)))
  for edit compartment in truck.compartments { compartment.carried = [Kind.all[rng.below(4)].name] }
  orders = List.filled_by(1 + rng.below(3), _ => {
    min_kg = 1 + rng.below(litres / 4)
    order_of(Kind.all[rng.below(4)], min_kg, min_kg + rng.below(litres))
  })

  owners =
    List<Int?>.filled_by(8, _ => if rng.below(3) > 0 { rng.below(orders.size) } else { none })
  load = Load.of(truck, orders, owners) else return
  expect cost_of(improve(load)) <= cost_of(load)
}
