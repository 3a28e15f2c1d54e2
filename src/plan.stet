// The plan for a day: each truck's loads, and the orders left waiting.
part proofs/plan

import ./cooperative { Amount, Cooperative, Truck }
import ./fitting { is_thrifty }
import ./group_rules {
  Group, are_all_near, can_stand_in, has_no_spare_trip, is_near, is_outranked, passes_none_over,
  placed_before, places_of, trips_able, trips_of,
}
import ./grouping
import ./load { Load, orders_on }
import ./location { Location }
import ./orders { Order }
import ./quantities { can_carry, has_same_room, is_fit, keeps_fit }
import ./unloading

pub type Reason = too_large | no_room | not_made
pub data Waiting { order: Order, reason: Reason }

// `rounds` has each truck's loads, in the order that it makes them.
pub data Plan { rounds: List<List<Load>>, waiting: List<Waiting> }

pub fn make(day: Cooperative, orders: [Order]) -> Plan {
  claim result.rounds.size == day.trucks.size
  claim every at in 0..day.trucks.size { is_round_of(day.trucks[at], result.rounds[at]) }
  claim every round in result.rounds {
    every load in round { is_thrifty(load) }
  }

  claim result.has_each_once(orders)
  claim every round in result.rounds {
    every load in round { has_only_nearby(load, day.nearby_km) }
  }

  // A truck keeps to its number of trips.
  claim every at in 0..day.trucks.size { result.rounds[at].size <= day.trucks[at].trips }

  // No order waits while a spare trip could carry it.
  claim every left in result.waiting {
    every at, truck in day.trucks {
      if can_carry(truck, left.order) { result.rounds[at].size == truck.trips }
    }
  }

  claim every left in result.waiting { left.has_true_reason(day.trucks) }
  claim result.serves_urgent_first(orders, day.trucks)
  claim result.passes_none_over(orders)

  groups = grouping.group(day, orders)
  rounds = List.filled_by(
    day.trucks.size,
    at => load_round(day.mill, day.trucks[at], groups.filter(group => group.truck == at), orders),
  )
  plan = Plan { rounds, waiting: left_waiting(day.trucks, groups, orders) }
  prove every at in 0..plan.rounds.size { plan.rounds[at].size == trips_of(at, groups) } by {
    filter_is(groups, group => group.truck == at)
  }

  prove every turn, left in plan.waiting { has_no_spare_trip(left.order, day.trucks, groups) } by {
    prove identical(left.order, orders[unplaced(orders.size, groups)[turn]])
  }

  proof accounts_for_orders(plan, groups, day.trucks, orders)
  prove every at in 0..plan.rounds.size {
    every turn in 0..plan.rounds[at].size { has_only_nearby(plan.rounds[at][turn], day.nearby_km) }
  } by {
    stays_nearby(plan.rounds[at][turn], groups_on(at, groups)[turn], orders, day.nearby_km)
  }

  plan
}

// The same plan, with its weights rounded down to the step of the mill's scale.
pub fn Plan.rounded(self, step_kg: Amount) -> Plan {
  claim identical(result.waiting, @waiting) and result.rounds.size == @rounds.size
  claim every at, round in @rounds {
    result.rounds[at].size == round.size
      and every trip, load in round { result.rounds[at][trip].is_rounded_from(load, step_kg) }
  }

  claim every at, round in @rounds {
    every truck: Truck {
      if is_round_of(truck, round) { is_round_of(truck, result.rounds[at]) }
    }
  }

  claim every order: Order { result.times_loaded(order) == @times_loaded(order) }

  rounds = @rounds.map(round => round.map(load => load.rounded(step_kg)))
  prove every at in 0..rounds.size {
    every order: Order {
      rounds[at].sum(load => orders_on(load).count_of(order))
        == @rounds[at].sum(load => orders_on(load).count_of(order))
    }
  } by {
    prove every trip in 0..rounds[at].size {
      identical(orders_on(rounds[at][trip]), orders_on(@rounds[at][trip]))
    }
  }

  Plan { ..self, rounds }
}

// The orders on all of these loads.
pub fn orders_in(rounds: [List<Load>]) -> List<Order> {
  claim every order: Order {
    result.count_of(order)
      == rounds.sum(round => round.sum(load => orders_on(load).count_of(order)))
  }

  rounds.flat_map(round => round.flat_map(load => load.orders()))
}

pub spec fn Plan.times_loaded(self, order: Order) -> Int {
  @rounds.sum(round => round.sum(load => orders_on(load).count_of(order)))
}

// The orders that are loaded or waiting are exactly these.
pub spec fn Plan.has_each_once(self, orders: [Order]) -> Bool {
  every order: Order {
    @times_loaded(order) + @waiting.map(left => left.order).count_of(order)
      == orders.count_of(order)
  }
}

spec fn has_only_nearby(load: Load, nearby_km: u32) -> Bool {
  every a in orders_on(load) {
    every b in orders_on(load) {
      identical(a.farm, b.farm) or is_near(a.farm, b.farm, nearby_km)
    }
  }
}

// The dispatcher is told to split an order just when no truck could carry it, and otherwise that
// there's no room.
spec fn Waiting.has_true_reason(self, trucks: [Truck]) -> Bool {
  @reason is not :not_made
    and (@reason is :too_large) == every truck in trucks { not can_carry(truck, @order) }
}

// An order is loaded, unless a more urgent one is loaded for each trip that could carry it.
spec fn Plan.serves_urgent_first(self, orders: [Order], trucks: [Truck]) -> Bool {
  every at, order in orders {
    @times_loaded(order) > 0
      or trips_able(order, trucks) <= orders[..at].count(earlier => @times_loaded(earlier) > 0)
  }
}

// If an order is loaded, so is each more urgent one for its farm and feed whose minimum is no
// larger. group_rules.stet has the same rule for groups.
spec fn Plan.passes_none_over(self, orders: [Order]) -> Bool {
  every at, order in orders {
    @waiting.map(left => left.order).count_of(order) > 0 or every earlier in 0..at {
      if can_stand_in(orders[earlier], order) { @times_loaded(orders[earlier]) > 0 }
    }
  }
}

// The first load starts from the truck that the dispatcher described, and each later one from what
// the load before it left.
pub spec fn is_round_of(truck: Truck, loads: [Load]) -> Bool {
  (loads.size == 0 or loads[0].truck == truck)
    and every at in 1..loads.size { loads[at - 1].leaves(loads[at].truck) }
}

// The load has just the group's orders.
spec fn carries(load: Load, group: Group, orders: [Order]) -> Bool {
  (every at in group.members { 0 <= at < orders.size })
    and is_permutation(orders_on(load), group.members.map(at => orders[at]))
}

fn load_round(mill: Location, truck: Truck, groups: [Group], orders: [Order]) -> List<Load> {
  proved require every group in groups { group.fits(truck, orders) }
  claim is_round_of(truck, result) and result.size == groups.size
  claim every at in 0..groups.size { carries(result[at], groups[at], orders) }
  claim every load in result { is_thrifty(load) }

  var loads = List<Load>()
  for done, group in groups {
    invariant loads.size == done and is_round_of(truck, loads)

    // A later trip never changes an earlier one.
    invariant every load in loads { is_thrifty(load) }
    invariant every at in 0..done {
      carries(loads[at], groups[at], orders) and has_same_room(loads[at].truck, truck)
    }

    ready = if loads.last() is some(last) { last.truck_after() } else { copy truck }
    proof keeps_fit(truck, ready, group.members.map(at => orders[at]), group.owners)
    loads.push(load_trip(mill, ready, group.orders(orders), group.owners))
  }

  loads
}

fn load_trip(mill: Location, truck: Truck, orders: [Order], known_fit: [Int?]) -> Load {
  proved require is_fit(truck, orders, known_fit)
  claim result.truck == truck and is_thrifty(result)
  claim is_permutation(orders_on(result), orders)

  route = unloading.best_route(mill, truck.pipe_carried, orders)
  fitting.best_load(truck, orders, route, known_fit)
}

fn left_waiting(trucks: [Truck], groups: [Group], orders: [Order]) -> List<Waiting> {
  claim every left in result { left.has_true_reason(trucks) }
  claim identical(
    result.map(left => left.order),
    unplaced(orders.size, groups).map(at => orders[at]),
  )

  var waiting = List<Waiting>()
  for at, order in orders {
    prove groups.any(group => group.members.has(at)) == (places_of(at, groups) > 0)

    if groups.any(group => group.members.has(at)) { continue }
    fits_alone = trucks.any(truck => fitting.find(truck, [at], orders) is not none)
    waiting.push(Waiting { order, reason: if fits_alone { :no_room } else { :too_large } })
  }

  waiting
}
