import random
import ./samples { Kind, day_with, order_of, truck_of }

// Shows each group as its truck and its orders.
fn grouped(trucks: List<Truck>, orders: List<Order>) -> Text {
  group(day_with(trucks), orders).map(each => "{each.truck}: {each.members.sorted()}").join(", ")
}

fn waiting_of(trucks: List<Truck>, orders: [Order]) -> List<Int> {
  placed = group(day_with(trucks), orders).flat_map(each => each.members)
  List<Int>.filled_by(orders.size, at => at).filter(at => not placed.has(at))
}

fn small() -> Truck { truck_of(3000, [3000, 3000]) }
fn large() -> Truck { truck_of(9000, [6000, 6000, 6000]) }
fn roomy(max_kg: Int) -> Truck { truck_of(max_kg, [30_000, 30_000, 30_000]) }
fn pig(kg: Int, east: Int) -> Order { order_of(:pig, kg, kg, east) }

// Each pair is the least and the most that may be drawn.
fn draw_trucks(
  edit rng: random.Rng,
  count: (Int, Int),
  compartments: (Int, Int),
  trips: (Int, Int),
  litres: (Int, Int) = (2000, 11_999),
  max_kg: (Int, Int) = (3000, 17_999),
) -> List<Truck> {
  List.filled_by(draw(edit rng, count), _ => {
    sizes = List<Int>.filled_by(draw(edit rng, compartments), _ => draw(edit rng, litres))
    Truck { ..truck_of(draw(edit rng, max_kg), sizes), trips: u32(draw(edit rng, trips)) }
  })
}

fn draw(edit rng: random.Rng, bounds: (Int, Int)) -> Int { rng.between(bounds.0, bounds.1) }

// The weight of a small, a middling or a large order.
fn draw_kg(edit rng: random.Rng) -> Int { 500 + rng.below([2000, 6000, 15_000][rng.below(3)]) }

// Tries every way to give out the compartments, and shares no code with the planner's searches.
fn can_fit(truck: Truck, orders: [Order]) -> Bool {
  orders.sum(order => order.min_kg) <= truck.max_kg
    and can_cover(truck.compartments, orders, orders.map(order => Int(order.min_kg)))
}

fn can_cover(compartments: [cooperative.Compartment], orders: [Order], lacking_kg: [Int]) -> Bool {
  first = compartments.first() else return lacking_kg.all(kg => kg <= 0)
  for at, order in orders {
    var rest = copy lacking_kg
    rest[at] -= first.litres * order.feed.kg_per_m3 / 1000
    if can_cover(compartments[1..], orders, rest) { return true }
  }

  false
}

// The waiting orders that could join a load, as it is or after it swaps trucks with another.
fn waiting_needlessly(trucks: List<Truck>, orders: [Order]) -> List<Int> {
  groups = group(day_with(trucks), orders)
  waiting_of(trucks, orders).filter(order => groups.any(joined => {
    larger = joined.orders(orders) + [orders[order]]
    is_close =
      larger.all(each => each.farm.location.metres_to(orders[order].farm.location) <= 10_000)
    is_close
      and (can_fit(trucks[joined.truck], larger) or groups.any(other => {
        can_fit(trucks[other.truck], larger) and can_fit(trucks[joined.truck], other.orders(orders))
      }))
  }))
}

test "orders share a load only if every two farms are near each other" {
  expect grouped([large(), large()], [pig(1, 0), pig(1, 10), pig(1, 11)]) == "0: [0, 1], 1: [2]"
}

test "farms are near each other up to the limit, and not a metre beyond" {
  var far = pig(1, 10)
  expect samples.mill.metres_to(far.farm.location) == 10_000
  expect grouped([large()], [pig(1, 0), far]) == "0: [0, 1]"

  far.farm.location.longitude *= 1.0001
  expect samples.mill.metres_to(far.farm.location) == 10_001
  expect grouped([large()], [pig(1, 0), far]) == "0: [0]"
}

test "an order joins the closer of two loads" {
  expect grouped([large(), large()], [pig(1, 0), pig(1, 12), pig(1, 7)]) == "0: [0], 1: [1, 2]"
}

test "a load takes the smallest truck, and moves to a larger one as it grows" {
  expect grouped([large(), small()], [pig(2000, 0)]) == "1: [0]"
  expect grouped([large(), small()], [pig(2000, 0), pig(2000, 1)]) == "0: [0, 1]"
}

test "small orders give up the only truck that a large one fits" {
  expect grouped([large(), small(), small()], [pig(2000, 0), pig(2000, 1), pig(9000, 50)])
    == "1: [0], 2: [1], 0: [2]"
}

test "an urgent order isn't left behind for a later one" {
  expect grouped([large()], [pig(100, 0), pig(9000, 0), pig(100, 0)]) == "0: [0, 2]"
}

test "a trip that's freed goes to a waiting order before a less urgent one" {
  trucks: List<Truck> = [roomy(12_000), roomy(12_000), roomy(4000)]
  first: List<Order> = [pig(8000, 32), pig(3000, 16), pig(3000, 24), pig(4000, 32)]
  orders = first + [pig(4000, 0), pig(5000, 16), pig(4000, 50)]

  // Order 4 has no place until the loads are moved about for order 5.
  expect waiting_of(trucks, orders[..5]) == [4]
  expect waiting_of(trucks, orders[..6]) == []
  expect waiting_of(trucks, orders) == [6]
}

test "an order that a swap has placed keeps a place as loads are moved about for later ones" {
  trucks: List<Truck> = [
    truck_of(6000, [3000, 3000, 3000, 3000]),
    truck_of(24_000, [12_000, 12_000, 12_000, 12_000]),
    truck_of(6000, [12_000]),
    truck_of(6000, [6000, 6000]),
  ]
  first: List<Order> = [pig(4000, 16), pig(2000, 8), pig(17_000, 8), pig(1000, 24), pig(3000, 16)]
  orders = first + [pig(2000, 0), pig(1000, 32), pig(1000, 24), pig(3000, 24)]

  // Order 6 needs the swap.
  expect waiting_of(trucks, orders[..7]) == []
  expect waiting_of(trucks, orders[..8]) == []
  expect waiting_of(trucks, orders) == [8]
}

test "an order that's added at the bottom of the list never makes an earlier one wait" {
  var rng = random.new(u64(each(0..200)))
  trucks = draw_trucks(
    edit rng,
    count: (4, 7),
    compartments: (2, 5),
    trips: (1, 2),
    litres: (2000, 9999),
    max_kg: (5000, 19_999),
  )
  orders = List.filled_by(40, _ => pig(draw_kg(edit rng), rng.below(50)))
  var before = List<Int>()
  for added in 0..orders.size {
    after = waiting_of(trucks, orders[..added + 1])
    expect after.all(order => order == added or before.has(order))
    before = after
  }
}

test "a truck makes no more trips than it has" {
  orders: List<Order> = [pig(3000, 0), pig(3000, 0), pig(3000, 0)]
  expect grouped([Truck { ..small(), trips: 2 }], orders) == "0: [0], 0: [1]"
  expect grouped([Truck { ..small(), trips: 0 }], orders) == ""
}

test "a truck's planned orders count as traces, and of equals, the one with fewer trips goes" {
  trucks: List<Truck> = [Truck { ..small(), trips: 2 }, Truck { ..large(), trips: 2 }]
  expect grouped(trucks, [pig(1, 0), pig(1, 50)]) == "0: [0], 1: [1]"
  expect grouped(trucks, [order_of(:medicated, 1, 1), pig(1, 50), order_of(:dairy, 1, 1, 99)])
    == "0: [0], 1: [1], 1: [2]"
}

test "an order joins a load even if a trip of its own would save a cleanout" {
  orders: List<Order> = [order_of(:medicated, 1, 1), order_of(:broiler, 1, 1)]
  expect grouped([large(), large()], orders) == "0: [0, 1]"
}

test "a truck that needs no cleaning is preferred" {
  dirty = Truck { ..small(), pipe_carried: ["medicated"] }
  expect grouped([dirty, large()], [order_of(:dairy, 1, 1)]) == "1: [0]"
}

test "there's no swap for an order that can take the trip of a load that's placed elsewhere" {
  trucks: List<Truck> = [roomy(6000), roomy(12_000), truck_of(20_000, [6000])]
  first: List<Order> = [pig(5000, 0), pig(3000, 50)]
  expect grouped(trucks, first) == "0: [0], 1: [1]"
  expect grouped(trucks, first + [pig(7000, 0)]) == "0: [0], 2: [1], 1: [2]"
}

test "of several swaps, the order joins the closest load" {
  trucks: List<Truck> = [roomy(6000), roomy(6000), roomy(12_000)]
  first: List<Order> = [pig(5000, 0), pig(5000, 12), pig(3000, 50)]
  expect grouped(trucks, first + [pig(5000, 5)]) == "2: [0, 3], 1: [1], 0: [2]"
  expect grouped(trucks, first + [pig(5000, 7)]) == "0: [0], 2: [1, 3], 1: [2]"
}

test "a load swaps with the first truck that will do, and its least urgent load that will" {
  trucks: List<Truck> = [roomy(6000), Truck { ..roomy(13_000), trips: 3 }, roomy(12_000)]
  first: List<Order> = [pig(5000, 0), pig(3000, 20), pig(3000, 40), pig(3000, 60), pig(7000, 80)]
  expect grouped(trucks, first) == "0: [0], 2: [1], 1: [2], 1: [3], 1: [4]"
  expect grouped(trucks, first + [pig(5000, 0)]) == "1: [0, 5], 2: [1], 1: [2], 0: [3], 1: [4]"
}

test "a waiting order joins a later order's new load, if a swap lets it" {
  trucks: List<Truck> = [roomy(10_000), roomy(2000), truck_of(20_000, [6000, 6000])]
  first: List<Order> = [pig(3000, 8), pig(3000, 0), pig(2000, 16), pig(7000, 50)]

  // Order 3 can't have truck 0, as order 0 would take the spare truck and leave order 1 no place.
  expect grouped(trucks, first) == "0: [0, 1], 1: [2]"
  expect grouped(trucks, first + [pig(1000, 50)]) == "2: [0, 1], 1: [2], 0: [3, 4]"
}

test "no order waits while it could join a load, as it is or after a swap" {
  var rng = random.new(u64(each(0..600)))
  trucks = draw_trucks(edit rng, count: (2, 6), compartments: (1, 4), trips: (0, 3))
  orders = List.filled_by(1 + rng.below(30), _ => {
    kg = draw_kg(edit rng)
    order_of(Kind.all[rng.below(4)], kg, kg + rng.below(900), rng.below(50))
  })

  expect waiting_needlessly(trucks, orders) == []
}

// Days like these, with few farms and compartments, are where loads are moved about the most.
test "an order is never passed over for a later one like it, and nor does one lose its place" {
  var rng = random.new(u64(each(0..100)))
  for _ in 0..40 {
    trucks = List.filled_by(2 + rng.below(2), at => {
      sizes = List<Int>.filled(2 + rng.below(2), 30_000)
      truck_of(if at == 0 { 15_000 + rng.below(10_000) } else { 4000 + rng.below(6000) }, sizes)
    })

    var orders = List<Order>(), before = List<Int>()
    for added in 0..10 {
      // Often it's a waiting order again, or a little more.
      orders.push(
        if not before.is_empty() and rng.below(2) == 0 {
          again = orders[before[rng.below(before.size)]]
          kg = again.min_kg + 500 * rng.below(3)
          Order { ..again, min_kg: kg, max_kg: kg }
        } else {
          pig(1000 + 1000 * rng.below(9), 5 * rng.below(3))
        }
      )

      after = waiting_of(trucks, orders)
      expect after.all(order => order == added or before.has(order))
      for order in after {
        for later in order + 1..orders.size {
          is_alike = orders[later].farm == orders[order].farm
            and orders[later].min_kg >= orders[order].min_kg
          expect not is_alike or after.has(later)
        }
      }

      before = after
    }

    expect waiting_needlessly(trucks, orders) == []
  }
}

test "knowing which orders are stuck never changes where an order goes" {
  var rng = random.new(u64(each(0..300)))
  trucks = draw_trucks(edit rng, count: (2, 6), compartments: (1, 5), trips: (0, 2))
  orders = List.filled_by(30, _ => {
    kg = draw_kg(edit rng)
    order_of(Kind.all[rng.below(4)], kg, kg, rng.below(25))
  })

  limits = trucks.map(truck => bulk.offered_by(truck))
  var board = Board { trucks, limits, orders, nearby_km: 10, groups: [] }
  for order in 0..orders.size {
    var quick = copy board
    expect quick.offer(order, board.stuck_orders()) == board.offer(order, stuck: none)
    expect quick.groups == board.groups
  }
}
