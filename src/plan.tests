import random
import ./samples { Kind, day_with, order_of, truck_of }

test "a third trip is cleaned of what the first one carried" {
  truck = Truck { ..truck_of(3000, [6000]), trips: 3 }
  orders: List<Order> = [order_of(:medicated, 9, 9), order_of(:pig, 9, 9), order_of(:dairy, 9, 9)]
  plan = make(day_with([truck]), orders)
  expect plan.rounds[0].map(trip => trip.cleans_compartment(0)) == [false, false, true]
  expect plan.rounds[0].map(trip => trip.pipe.cleaned_before[0]) == [false, false, true]
}

test "the pipe is cleaned at the mill on a route that's too long to search" {
  truck = Truck { ..truck_of(9000, List.filled(13, 1000)), pipe_carried: ["medicated"] }
  var orders = List.filled_by(12, at => order_of(:pig, 1 + at, 99, at % 4, at / 4))
  orders.push(order_of(:dairy, 1, 99, 5, 5))
  cleaned_before = make(day_with([truck]), orders).rounds[0][0].pipe.cleaned_before
  expect cleaned_before == [true] + List.filled(12, false)
}

test "the pipe isn't cleaned on a route of ten farms when the dairy feed could go first" {
  stops: List<(Kind, Int, Int)> = [
    (:dairy, 6, 0),
    (:pig, 6, 4),
    (:medicated, 1, 1),
    (:medicated, 4, 0),
    (:dairy, 2, 5),
    (:pig, 7, 2),
    (:medicated, 3, 1),
    (:medicated, 4, 1),
    (:dairy, 4, 2),
    (:medicated, 3, 6),
  ]
  orders = stops.map(((kind, east, north)) => order_of(kind, 1000, 1000, east, north))
  load = make(day_with([truck_of(26_000, List.filled(10, 3000))]), orders).rounds[0][0]
  expect load.pipe.cleaned_before == List.filled(10, false)
}

test "an order doesn't wait while a truck with twelve compartments has room for it" {
  sizes: List<Int> = [1600, 1600, 2000, 2500, 2600, 3000, 3200, 3300, 3400, 3500, 4200, 4300]
  orders: List<Order> = [
    order_of(:pig, 1300, 1800),
    order_of(:dairy, 2000, 2500),
    order_of(:pig, 1200, 1700),
    order_of(:dairy, 3600, 4100),
    order_of(:dairy, 2400, 2900),
    order_of(:pig, 3600, 4100),
    order_of(:pig, 4000, 4500),
  ]
  truck = truck_of(26_000, sizes)
  expect Load.of(truck, orders, [4, 3, 6, 2, 4, 5, 6, 0, 6, 1, 5, 3]) is not none
  expect make(day_with([truck]), orders).waiting.map(left => left.order.id) == []
}

// Works backward from a way to give out 10 to 16 compartments, to orders that fit it. Each
// order's minimum leaves less than `slack_kg` of its room unused.
fn known_load(seed: Int, slack_kg: Int) -> Load {
  var rng = random.new(u64(seed))
  var truck = truck_of(90_000, List.filled_by(10 + rng.below(7), _ => 1500 + 100 * rng.below(30)))
  count = 3 + rng.below(truck.compartments.size - 2)
  var owners = List<Int?>.filled_by(truck.compartments.size, at => if at < count {
    at
  } else {
    rng.below(count)
  })

  rng.shuffle(edit owners)

  orders = List.filled_by(count, owner => {
    kind = Kind.all[rng.below(4)]
    var room_kg = 0
    for at, compartment in truck.compartments {
      if owners[at] == owner { room_kg += compartment.litres * kind.feed().kg_per_m3 / 1000 }
    }

    min_kg = room_kg - rng.below(2) * rng.below(min(slack_kg, room_kg))
    order_of(kind, min_kg, min_kg + rng.below(500))
  })

  // Most traces suit the order that gets the compartment, and may not suit the others.
  for at, owner in owners {
    trace = Kind.all[rng.below(4)].name
    is_forbidden = owner is some(order) and orders[order].feed.never_after.has(trace)
    if not is_forbidden or rng.below(4) == 0 { truck.compartments[at].carried = [trace] }
  }

  Load.of(truck, orders, owners) else panic("the orders were made to fit")
}

test "orders that are known to fit one truck are all loaded" {
  known = known_load(each(0..60), slack_kg: 300)
  expect make(day_with([known.truck]), known.orders()).waiting.is_empty()
}

test "orders that are known to fit one truck are all loaded, though a distant one got it first" {
  known = known_load(each(0..60), slack_kg: 300)
  orders = known.orders()

  // The other truck has room for anything, but can't take the weight of the last order.
  lighter = truck_of(orders.sum(order => order.min_kg) - 1, List.filled(16, 60_000))
  day = orders[..1] + [order_of(:pig, 1, 1, east: 50)] + orders[1..]
  expect make(day_with([known.truck, lighter]), day).waiting.is_empty()
}

test "no more compartments are cleaned than in a load that's known to work" {
  known = known_load(each(0..60), slack_kg: 3000)
  load = make(day_with([known.truck]), known.orders()).rounds[0][0]
  expect load.compartments_cleaned() <= known.compartments_cleaned()
}

test "no compartment is cleaned when the orders could swap compartments instead" {
  sizes: List<Int> = [2000, 2500, 3000, 3500, 4500, 4500, 5000, 5000, 5000, 5000, 5500, 5500]
  var truck = truck_of(26_000, sizes)
  for at in [0, 1, 5, 8, 9] { truck.compartments[at].carried = ["broiler"] }
  truck.compartments[2].carried = ["medicated"]
  wanted: List<(Kind, Int)> = [
    (:dairy, 2500),
    (:broiler, 1000),
    (:broiler, 1500),
    (:broiler, 2500),
    (:pig, 1500),
    (:dairy, 1000),
    (:dairy, 2000),
    (:pig, 2500),
    (:dairy, 1000),
    (:broiler, 2000),
    (:dairy, 1000),
    (:dairy, 1000),
  ]
  load =
    make(day_with([truck]), wanted.map(((kind, kg)) => order_of(kind, kg, kg + 500))).rounds[0][0]
  expect load.deliveries.size == 12
  expect load.compartments_cleaned() == 0
}

test "a waiting order says whether any truck could carry it" {
  orders: List<Order> = [
    order_of(:pig, 2000, 2000),
    order_of(:pig, 1, 1),
    order_of(:pig, 2001, 2001),
    order_of(:dairy, 2501, 2501),
  ]
  plan = make(day_with([truck_of(2500, [4000])]), orders)
  expect plan.waiting.map(each => each.reason) == [:no_room, :too_large, :too_large]
}

test "a generated day keeps the rules of orders, nearness and trips" {
  var rng = random.new(u64(each(0..300)))
  trucks = List.filled_by(rng.below(4), _ => {
    sizes = List<Int>.filled_by(rng.below(5), _ => 1000 + rng.below(5000))
    Truck { ..truck_of(2000 + rng.below(8000), sizes), trips: u32(rng.below(4)) }
  })

  orders = List.filled_by(rng.below(14), at => {
    min_kg = 1 + rng.below(5000)
    order = order_of(Kind.all[rng.below(4)], min_kg, min_kg + rng.below(900), rng.below(20))
    Order { ..order, id: "{at}" }
  })

  plan = make(day_with(trucks), orders)
  loads = plan.rounds.flat_map(round => round)
  planned = loads.flat_map(trip => trip.orders()) + plan.waiting.map(left => left.order)
  expect planned.sorted_by(order => order.id[..]) == orders.sorted_by(order => order.id[..])
  for trip in loads {
    east = trip.orders().map(order => (order.farm.location.longitude * 111.195).round())
    expect east.all(a => east.all(b => a - b <= 10.0))
  }

  for at, truck in trucks {
    expect plan.rounds[at].size <= truck.trips
    if plan.rounds[at].size == truck.trips { continue }
    for left in plan.waiting {
      room_kg = truck.compartments.sum(each => each.litres * left.order.feed.kg_per_m3 / 1000)
      expect left.order.min_kg > min(room_kg, truck.max_kg)
    }
  }
}

test "a load carries as much as one that's known to work, unless it has fewer cleanouts" {
  // Each order may now get far less than the room that it's known to have.
  tight = known_load(each(0..60), slack_kg: 1)
  orders = tight.orders()
    .map(order => Order { ..order, min_kg: order.min_kg * 2 / 3, max_kg: order.min_kg })
  load = make(day_with([tight.truck]), orders).rounds[0][0]
  expect (load.compartments_cleaned(), -load.kg()) <= (tight.compartments_cleaned(), -tight.kg())
}

// The fewest cleanouts and then the most feed, from trying each order in every set of the
// compartments that the orders before it leave. It shares no code with the planner's searches.
fn best_of_all_ways(truck: Truck, orders: [Order]) -> (Int, Int)? {
  sets = 1 << truck.compartments.size
  var best = List<(Int, Int)?>.filled(sets, (0, 0))
  for order in orders {
    var alone: List<(Int, Int)> = [(0, 0)]
    for compartment in truck.compartments {
      is_cleaned = compartment.carried.any(name => order.feed.never_after.has(name))
      room_kg = compartment.litres * order.feed.kg_per_m3 / 1000
      alone.append(alone.map(((cleaned, kg)) => (cleaned + Int(is_cleaned), kg + room_kg)))
    }

    best = List.filled_by(sets, set => {
      var least: (Int, Int)? = none, own = set
      while own > 0 {
        if alone[own].1 >= order.min_kg and best[set - own] is some((cleaned, minus_kg)) {
          cost = (cleaned + alone[own].0, minus_kg - min(alone[own].1, order.max_kg))
          least = min(least else cost, cost)
        }

        own = (own - 1) & set
      }

      least
    })
  }

  (cleaned, minus_kg) = try best[sets - 1]
  (cleaned, min(-minus_kg, truck.max_kg))
}

test "no way to fit a load with as few cleanouts carries more feed" {
  var rng = random.new(u64(each(0..80)))
  var truck = truck_of(
    16_000 + rng.below(20_000),
    List.filled_by(10 + rng.below(4), _ => 1000 + rng.below(4000)),
  )
  for edit compartment in truck.compartments {
    if rng.below(3) == 0 { compartment.carried = [Kind.all[rng.below(4)].name] }
  }

  count = 4 + rng.below(6)
  orders = List.filled_by(count, _ => {
    min_kg = (4000 + rng.below(16_000)) / count
    order_of(Kind.all[rng.below(4)], min_kg, min_kg + rng.below(2 * min_kg))
  })

  load = make(day_with([truck]), orders).rounds[0][0]
  expect best_of_all_ways(truck, load.orders()) == (load.compartments_cleaned(), load.kg())
}
