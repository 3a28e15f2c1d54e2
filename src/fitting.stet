// Decides which order gets each compartment. A fit has an owner for each compartment, which is an
// order's position or none, and gives every order room for its minimum. Each file in fitting/ is
// one way to look for a fit, and only this file says which of them runs when. Those that miss
// nothing are only quick enough on a small truck, which has up to 16 compartments.
//
// Do these orders fit? The grouping asks `find` about very many loads that it never makes.
// 1. An order that's alone gets every compartment, on any truck.
// 2. Otherwise the totals in bulk.stet rule out most loads.
// 3. On a small truck, screening.stet has the last word, and misses no fit. On a large one,
//    branch_and_bound.stet has it, and may miss one.
//
// Which fit is best? `best_load` is asked once for each trip. It wants the fewest cleanouts, then
// the most feed, then the fewest compartments.
// 1. branch_and_bound.stet finds a first fit and improves on it. That settles most loads, and how
//    their ties go, but it may run out of steps. So the other stages only act on what it missed.
// 2. On a small truck, exact_fit.stet has the last word on cleanouts. If it finds a fit with fewer,
//    branch and bound improves on that one.
// 3. touch_up.stet drops any needless cleanout and fills clean room, on any truck. It has the last
//    word on a large one, and it's the stage that `is_thrifty` is proved from.
// 4. On a small truck, fuller_fit.stet has the last word on feed. It's the slowest, so it comes
//    last and only looks for more than the touched-up load carries. Only if it finds more is the
//    load built again. Running it before stage 3 would spare that, but would change how ties go.
import ./bulk
import ./cooperative { Truck }
import ./fitting/branch_and_bound
import ./fitting/exact_fit
import ./fitting/screening
import ./fitting/touch_up
import ./load { Load, is_topped_up, orders_on }
import ./orders { Order }
import ./quantities { can_carry, capacity_kg, is_fit, renumbers_fit, reorders, room_for, room_in }

// Finds a fit, whatever cleanouts it takes. `members` are positions in `orders`, and the fit gives
// each compartment to a position in `members`.
pub fn find(truck: Truck, members: [Int], orders: [Order]) -> List<Int?>? {
  proved require every at in members { 0 <= at < orders.size }
  claim if result is some(owners) { is_fit(truck, members.map(at => orders[at]), owners) }
  claim if members.size == 1 { (result is not none) == can_carry(truck, orders[members[0]]) }

  if members is [order] { return any_fit(truck, orders[order..order + 1]) }
  if not is_within_totals(truck, members, orders) { return none }
  if is_small(truck) { return screening.find(truck, members, orders) }
  any_fit(truck, members.map(at => orders[at]))
}

// Like `find`, but it spares a large truck the search, and only looks at its totals.
pub fn may_fit(truck: Truck, members: [Int], orders: [Order]) -> Bool {
  proved require every at in members { 0 <= at < orders.size }

  is_within_totals(truck, members, orders)
    and (not is_small(truck) or screening.find(truck, members, orders) is not none)
}

// Loads orders that are known to fit. `route` has their positions, in unloading order.
pub fn best_load(truck: Truck, orders: [Order], route: [Int], known: [Int?]) -> Load {
  proved require is_fit(truck, orders, known)
  proved require is_permutation(route, range_list(0, orders.size))
  claim result.truck == truck and is_thrifty(result)
  claim is_permutation(orders_on(result), orders)

  load = touched_up_load(truck, orders, route, cleanest_fit(truck, orders, known))
  if not is_small(truck) { return load }
  fuller = branch_and_bound.fuller_fit(truck, orders, load.compartments_cleaned(), load.kg())
    else return load
  touched_up_load(truck, orders, route, fuller)
}

// No compartment is cleaned needlessly, and no clean room is left that an order could use.
pub spec fn is_thrifty(load: Load) -> Bool {
  is_topped_up(load.truck, load.deliveries)
    and touch_up.cleans_only_for_minimums(load)
    and touch_up.carries_all_that_fits(load)
}

fn is_small(truck: Truck) -> Bool { truck.compartments.size <= exact_fit.most_compartments }

inline fn is_within_totals(truck: Truck, members: [Int], orders: [Order]) -> Bool {
  bulk.needed_by(members, orders).is_within(bulk.offered_by(truck))
}

// Branch and bound's first fit. If that runs out of steps on a small truck, exact_fit decides.
fn any_fit(truck: Truck, orders: [Order]) -> List<Int?>? {
  claim if result is some(owners) { is_fit(truck, orders, owners) }

  // The limit on steps never turns away an order that's alone.
  claim if orders.size == 1 { (result is not none) == can_carry(truck, orders[0]) }

  if orders.sum(order => order.min_kg) > truck.max_kg { return none }
  if orders is [order] { return fit_alone(truck, order) }
  if branch_and_bound.first_fit(truck, orders) is some(owners) { return owners }
  if is_small(truck) { exact_fit.find(truck, orders) } else { none }
}

// One order needs no search, since it can have every compartment.
fn fit_alone(truck: Truck, order: Order) -> List<Int?>? {
  claim (result is not none)
    == (order.min_kg
      <= range_list(0, truck.compartments.size).sum(at => room_in(truck, at, order.feed)))
  claim if result is some(owners) {
    owners.size == truck.compartments.size
      and order.min_kg <= room_for(0, order.feed, truck, owners)
  }

  room_kg = truck.compartments.sum(compartment => capacity_kg(compartment, order.feed))
  if room_kg < order.min_kg { return none }
  List<Int?>.filled(truck.compartments.size, 0)
}

// Stages 1 and 2 of `best_load`.
fn cleanest_fit(truck: Truck, orders: [Order], known: [Int?]) -> List<Int?> {
  proved require is_fit(truck, orders, known)
  claim is_fit(truck, orders, result)

  // Of equals, the first fit stays, so it mustn't depend on how the planner came by the known one.
  best = branch_and_bound.improve(truck, orders, any_fit(truck, orders) else copy known)
  if best.cleanouts == 0 or not is_small(truck) { return best.owners }
  cleaner = exact_fit.find(truck, orders, max_cleanouts: best.cleanouts - 1) else return best.owners
  branch_and_bound.improve(truck, orders, cleaner).owners
}

// Stage 3 of `best_load`, which needs the weights, and so a whole Load.
fn touched_up_load(truck: Truck, orders: [Order], route: [Int], owners: [Int?]) -> Load {
  proved require is_fit(truck, orders, owners)
  proved require is_permutation(route, range_list(0, orders.size))
  claim result.truck == truck and is_thrifty(result)
  claim is_permutation(orders_on(result), orders)

  // A load numbers its orders by when they're unloaded.
  owners_in_turn = owners.map(owner => route.find(try owner))
  in_turn = route.map(at => orders[at])

  // Load.of refuses only what isn't a fit, so this can't panic.
  prove is_fit(truck, in_turn, owners_in_turn) by {
    renumbers_fit(truck, orders, owners, route, owners_in_turn)
  }

  prove is_permutation(in_turn, orders) by { reorders(orders, route) }
  load = Load.of(truck, in_turn, owners_in_turn) else panic("a group fits its truck")
  prove identical(load.orders(), in_turn)
  touch_up.improve(load)
}
