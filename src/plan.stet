// The plan for a day: each truck's loads, and the orders left waiting.
import ./cooperative { Cooperative, Truck }
import ./fitting
import ./group_rules { Group }
import ./grouping
import ./load { Load }
import ./location { Location }
import ./orders { Order }
import ./quantities { has_same_room, is_fit, keeps_fit, renumbers_fit, reorders }
import ./touch_up
import ./unloading

pub type Reason = too_large | no_room
pub data Waiting { order: Order, reason: Reason }

// `rounds` has each truck's loads, in the order that it makes them.
pub data Plan { rounds: List<List<Load>>, waiting: List<Waiting> }

pub fn make(day: Cooperative, orders: [Order]) -> Plan {
  claim result.rounds.size == day.trucks.size
  claim every at in 0..day.trucks.size { is_round_of(day.trucks[at], result.rounds[at]) }
  claim result.has_each_once(orders) and result.keeps_nearby(day.nearby_km)

  groups = grouping.group(day, orders)
  rounds = List.filled_by(
    day.trucks.size,
    at => load_round(day.mill, day.trucks[at], groups.filter(group => group.truck == at), orders),
  )
  plan = Plan { rounds, waiting: left_waiting(day.trucks, groups, orders) }
  if not plan.has_each_once(orders) { panic("an order was lost or planned twice") }
  if not plan.keeps_nearby(day.nearby_km) { panic("distant farms share a load") }
  plan
}

// The first load starts from the truck that the dispatcher described, and each later one from what
// the load before it left.
spec fn is_round_of(truck: Truck, loads: [Load]) -> Bool {
  (loads.size == 0 or loads[0].truck == truck)
    and every at in 1..loads.size { loads[at - 1].leaves(loads[at].truck) }
    and every load in loads { is_thrifty(load) }
}

spec fn is_thrifty(load: Load) -> Bool {
  touch_up.cleans_only_for_minimums(load) and touch_up.carries_all_that_fits(load)
}

// The load has just the group's orders.
spec fn carries(load: Load, group: Group, orders: [Order]) -> Bool {
  (every at in group.members { 0 <= at < orders.size })
    and is_permutation(
      load.deliveries.map(delivery => delivery.order),
      group.members.map(at => orders[at]),
    )
}

fn load_round(mill: Location, truck: Truck, groups: [Group], orders: [Order]) -> List<Load> {
  proved require every group in groups { group.fits(truck, orders) }
  claim is_round_of(truck, result) and result.size == groups.size
  claim every at in 0..groups.size { carries(result[at], groups[at], orders) }

  var loads = List<Load>()
  for done, group in groups {
    invariant loads.size == done and is_round_of(truck, loads)
    invariant every at in 0..done {
      carries(loads[at], groups[at], orders) and has_same_room(loads[at].truck, truck)
    }

    ready = if loads.last() is some(last) { last.truck_after() } else { copy truck }
    proof keeps_fit(truck, ready, group.members.map(at => orders[at]), group.owners)
    loads.push(load_trip(mill, ready, group.orders(orders), group.owners))
  }

  loads
}

fn load_trip(mill: Location, truck: Truck, orders: [Order], known_fit: [Int?]) -> Load {
  proved require is_fit(truck, orders, known_fit)
  claim result.truck == truck and is_thrifty(result)
  claim is_permutation(result.deliveries.map(delivery => delivery.order), orders)

  route = unloading.best_route(mill, truck.pipe_carried, orders)
  owners = fitting.best_fit(truck, orders, known_fit)

  // A load numbers its orders by when they're unloaded.
  owners_in_turn = owners.map(owner => route.find(try owner))
  in_turn = route.map(at => orders[at])

  // Load.of refuses only what isn't a fit, so this can't panic.
  prove is_fit(truck, in_turn, owners_in_turn) by {
    renumbers_fit(truck, orders, owners, route, owners_in_turn)
  }

  prove is_permutation(in_turn, orders) by { reorders(orders, route) }
  load = Load.of(truck, in_turn, owners_in_turn) else panic("a group fits its truck")
  prove identical(load.orders(), in_turn)
  improved = touch_up.improve(load)
  prove identical(improved.deliveries.map(delivery => delivery.order), in_turn)
  improved
}

fn left_waiting(trucks: [Truck], groups: [Group], orders: [Order]) -> List<Waiting> {
  var waiting = List<Waiting>()
  for at, order in orders {
    if groups.any(group => group.members.has(at)) { continue }
    fits_alone = trucks.any(truck => fitting.any_fit(truck, orders[at..at + 1]) is not none)
    waiting.push(Waiting { order, reason: if fits_alone { :no_room } else { :too_large } })
  }

  waiting
}

// Whether the orders that are loaded or waiting are exactly these.
fn Plan.has_each_once(self, orders: [Order]) -> Bool {
  var planned = @waiting.map(each => each.order)
  for round in @rounds {
    for trip in round {
      planned.append(trip.deliveries.map(delivery => delivery.order))
    }
  }

  planned.sorted_by(order => order.id[..]) == orders.sorted_by(order => order.id[..])
}

fn Plan.keeps_nearby(self, nearby_km: u32) -> Bool {
  for round in @rounds {
    for trip in round {
      farms = trip.deliveries.map(delivery => delivery.order.farm)
      if not farms.all(a => farms.all(b => grouping.are_nearby(a, b, nearby_km))) { return false }
    }
  }

  true
}
