// Carries what's proved of the groups, which hold positions, over to a plan, which holds orders.
part of plan

spec fn groups_on(truck: Int, groups: [Group]) -> [Group] {
  groups.filter(group => group.truck == truck)
}

// Those of the first `count` orders that are in no group.
spec fn unplaced(count: Int, groups: [Group]) -> [Int] {
  range_list(0, count).filter(at => places_of(at, groups) == 0)
}

// How many of these positions hold this order.
spec fn copies(order: Order, positions: [Int], orders: [Order]) -> Int {
  positions.count(at => orders.get(at) is some(listed) and identical(listed, order))
}

// Each truck's loads carry its groups, in turn.
spec fn Plan.follows(self, groups: [Group], orders: [Order]) -> Bool {
  (every group in groups { 0 <= group.truck < @rounds.size }) and every at, round in @rounds {
    round.size == groups_on(at, groups).size
      and every turn in 0..round.size { carries(round[turn], groups_on(at, groups)[turn], orders) }
  }
}

proof fn accounts_for_orders(plan: Plan, groups: [Group], trucks: [Truck], orders: [Order]) {
  require plan.follows(groups, orders)
  require every group in groups {
    every at in group.members { 0 <= at < orders.size }
  }

  require every at in 0..orders.size {
    places_of(at, groups) == 1
      or (places_of(at, groups) == 0 and is_outranked(at, orders, trucks, groups))
  }

  require passes_none_over(orders, groups)
  require identical(
    plan.waiting.map(left => left.order),
    unplaced(orders.size, groups).map(at => orders[at]),
  )
  claim plan.has_each_once(orders) and plan.serves_urgent_first(orders, trucks)
  claim plan.passes_none_over(orders)

  prove every order: Order {
    plan.times_loaded(order) == groups.sum(group => copies(order, group.members, orders))
  } by {
    loads_add_up(order, plan, groups, orders)
  }

  prove every order: Order {
    plan.times_loaded(order) + plan.waiting.map(left => left.order).count_of(order)
      == orders.count_of(order)
  } by {
    positions_add_up(order, groups, orders)
    counts_copies(order, unplaced(orders.size, groups), orders)
  }

  prove every at, order in orders {
    places_of(at, groups) == 0 or plan.times_loaded(order) > 0
  } by {
    has_copy(at, groups, orders)
  }

  prove every at in 0..orders.size {
    placed_before(at, groups) <= orders[..at].count(earlier => plan.times_loaded(earlier) > 0)
  }
}

proof fn loads_add_up(order: Order, plan: Plan, groups: [Group], orders: [Order]) {
  require plan.follows(groups, orders)
  claim plan.times_loaded(order) == groups.sum(group => copies(order, group.members, orders))

  prove every at, round in plan.rounds {
    round.sum(load => orders_on(load).count_of(order))
      == groups_on(at, groups).sum(group => copies(order, group.members, orders))
  } by {
    round_adds_up(order, round, groups_on(at, groups), orders)
  }

  sum_by_trucks(plan.rounds.size, groups, group => copies(order, group.members, orders))
}

proof fn round_adds_up(order: Order, round: [Load], groups: [Group], orders: [Order]) {
  require round.size == groups.size
  require every turn in 0..round.size { carries(round[turn], groups[turn], orders) }
  claim round.sum(load => orders_on(load).count_of(order))
    == groups.sum(group => copies(order, group.members, orders))

  prove every turn in 0..round.size {
    orders_on(round[turn]).count_of(order) == copies(order, groups[turn].members, orders)
  }
}

proof fn sum_by_trucks(truck_count: Int, groups: [Group], f: fn(Group) -> Int) {
  require every group in groups { 0 <= group.truck < truck_count }
  claim range_list(0, truck_count).sum(at => groups_on(at, groups).sum(f)) == groups.sum(f)

  trucks = range_list(0, truck_count)
  prove every group in groups {
    trucks.sum(at => if group.truck == at { f(group) } else { 0 }) == f(group)
  } by {
    sum_differs_at(trucks, group.truck, at => if group.truck == at { f(group) } else { 0 }, _ => 0)
  }

  sum_by_rows_or_columns(
    trucks,
    groups,
    (at, group) => if group.truck == at { f(group) } else { 0 },
    at => groups_on(at, groups).sum(f),
    f,
  )
}

proof fn counts_copies(order: Order, positions: [Int], orders: [Order]) {
  require every at in positions { 0 <= at < orders.size }
  claim positions.map(at => orders[at]).count_of(order) == copies(order, positions, orders)
}

// The groups and the orders that are left over hold each position once.
proof fn positions_add_up(order: Order, groups: [Group], orders: [Order]) {
  require every group in groups {
    every at in group.members { 0 <= at < orders.size }
  }

  require every at in 0..orders.size { places_of(at, groups) <= 1 }
  claim groups.sum(group => copies(order, group.members, orders))
      + copies(order, unplaced(orders.size, groups), orders)
    == orders.count_of(order)

  all = range_list(0, orders.size)
  placed = groups.flat_map(group => group.members)
  left = unplaced(orders.size, groups)
  prove every at in placed + left + all { (placed + left).count_of(at) == all.count_of(at) } by {
    flattens(at, order, groups, orders)
    prove 0 <= at < orders.size
    counts_unplaced(at, orders.size, groups)
  }

  prove is_permutation(placed + left, all)
  flattens(0, order, groups, orders)
  prove copies(order, placed + left, orders) == copies(order, all, orders)
  counts_copies(order, all, orders)
}

proof fn flattens(at: Int, order: Order, groups: [Group], orders: [Order]) {
  claim groups.flat_map(group => group.members).count_of(at) == places_of(at, groups)
  claim copies(order, groups.flat_map(group => group.members), orders)
    == groups.sum(group => copies(order, group.members, orders))
}

proof fn counts_unplaced(at: Int, count: Int, groups: [Group]) {
  require 0 <= count
  claim range_list(0, count).count_of(at) == Int(0 <= at < count)
  claim unplaced(count, groups).count_of(at) == Int(0 <= at < count and places_of(at, groups) == 0)
}

proof fn has_copy(at: Int, groups: [Group], orders: [Order]) {
  require 0 <= at < orders.size
  claim places_of(at, groups) <= groups.sum(group => copies(orders[at], group.members, orders))
}

proof fn stays_nearby(load: Load, group: Group, orders: [Order], nearby_km: u32) {
  require carries(load, group, orders) and are_all_near(group.members, orders, nearby_km)
  claim has_only_nearby(load, nearby_km)
}
