// A group of orders that travel together, and the rules that a day's groups have to keep. An order
// or a truck is known here by its position in the day's list.
import ./bulk { Bulk }
import ./cooperative { Farm, Truck }
import ./orders { Order }
import ./quantities { can_carry, is_fit }

// The orders for one trip. `truck` and `members` are positions in the day's trucks and orders, and
// `owners` is a way to fit them, which gives each compartment to a position in `members`. `needs`
// is what they add up to, kept because the planner looks at it so often.
pub type Group {
  pub readonly truck: Int,
  pub readonly members: List<Int>,
  pub readonly owners: List<Int?>,
  pub readonly needs: Bulk,
}

// This is the only way to make a group, and none is ever changed, so `needs` can't go stale.
pub fn Group.new(
  truck: Int,
  take members: List<Int>,
  take owners: List<Int?>,
  orders: [Order],
) -> Group {
  needs = bulk.needed_by(members, orders)
  Group { truck, members, owners, needs }
}

pub fn Group.orders(self, all: [Order]) -> List<Order> { @members.map(at => all[at]) }

pub fn Group.most_urgent(self) -> Int { @members.min() else panic("a group has an order") }

// It has orders, its truck can carry them, and every two of their farms are near each other.
pub spec fn Group.is_valid(self, trucks: [Truck], orders: [Order], nearby_km: u32) -> Bool {
  @is_carried(trucks, orders) and are_all_near(@members, orders, nearby_km)
}

pub spec fn Group.is_carried(self, trucks: [Truck], orders: [Order]) -> Bool {
  0 <= @truck < trucks.size and @members.size > 0 and @fits(trucks[@truck], orders)
}

pub spec fn Group.fits(self, truck: Truck, orders: [Order]) -> Bool {
  (every at in @members { 0 <= at < orders.size })
    and is_fit(truck, @members.map(at => orders[at]), @owners)
}

pub spec fn are_all_near(members: [Int], orders: [Order], nearby_km: u32) -> Bool {
  every a in members {
    every b in members {
      0 <= a < orders.size
        and 0 <= b < orders.size
        and (a == b or is_near(orders[a].farm, orders[b].farm, nearby_km))
    }
  }
}

// Either way will do. That the two ways measure the same is only tested.
pub spec fn is_near(a: Farm, b: Farm, nearby_km: u32) -> Bool {
  min(a.location.metres_to(b.location), b.location.metres_to(a.location)) <= nearby_km * 1000
}

// How many times an order is in the groups.
pub spec fn places_of(order: Int, groups: [Group]) -> Int {
  claim result >= 0

  groups.sum(each => each.members.count_of(order))
}

pub spec fn trips_of(truck: Int, groups: [Group]) -> Int {
  groups.count(each => each.truck == truck)
}

pub spec fn keeps_to_trips(trucks: [Truck], groups: [Group]) -> Bool {
  every at in 0..trucks.size { trips_of(at, groups) <= trucks[at].trips }
}

// Every truck that could carry this order has used all of its trips.
pub spec fn has_no_spare_trip(order: Order, trucks: [Truck], groups: [Group]) -> Bool {
  every at in 0..trucks.size {
    if can_carry(trucks[at], order) { trips_of(at, groups) >= trucks[at].trips }
  }
}

// How many of the day's trips could carry this order.
pub spec fn trips_able(order: Order, trucks: [Truck]) -> Int {
  trucks.sum(truck => if can_carry(truck, order) { Int(truck.trips) } else { 0 })
}

// How many of the orders that are listed before this one have a place.
pub spec fn placed_before(order: Int, groups: [Group]) -> Int {
  range_list(0, order).sum(earlier => places_of(earlier, groups))
}

// There's a more urgent order with a place for each trip that could carry this one.
pub spec fn is_outranked(order: Int, orders: [Order], trucks: [Truck], groups: [Group]) -> Bool {
  0 <= order < orders.size and trips_able(orders[order], trucks) <= placed_before(order, groups)
}

// It's for the same farm and feed, and its minimum is no larger, so it fits wherever the other
// does.
pub spec fn can_stand_in(order: Order, other: Order) -> Bool {
  identical(order.farm, other.farm) and order.feed == other.feed and order.min_kg <= other.min_kg
}

// No order waits while a less urgent one has a place that it could take.
pub spec fn passes_none_over(orders: [Order], groups: [Group]) -> Bool {
  every later in 0..orders.size {
    every earlier in 0..later {
      if can_stand_in(orders[earlier], orders[later]) and places_of(later, groups) > 0 {
        places_of(earlier, groups) > 0
      }
    }
  }
}

// If a turn passes over none of those that were `asking` for a place, no order is passed over.
pub proof fn passes_none_over_in_turn(
  order: Int,
  orders: [Order],
  before: [Group],
  after: [Group],
  asking: [Int],
  left: [Int],
) {
  require passes_none_over(orders, before)
  require every each: Int {
    places_of(each, before) + asking.count_of(each) == Int(0 <= each <= order)
      and places_of(each, after) + left.count_of(each) == Int(0 <= each <= order)
      and places_of(each, before) <= places_of(each, after)
  }

  require every earlier in left {
    every later in asking {
      if 0 <= earlier < later < orders.size and can_stand_in(orders[earlier], orders[later]) {
        left.has(later)
      }
    }
  }

  claim passes_none_over(orders, after)
}

// Each trip that could carry the order is taken, and each trip has an order that's more urgent.
pub proof fn outranked_in_turn(order: Int, orders: [Order], trucks: [Truck], groups: [Group]) {
  require 0 <= order < orders.size and has_no_spare_trip(orders[order], trucks, groups)
  require every each in groups { each.is_carried(trucks, orders) }
  require every later in order..orders.size { places_of(later, groups) == 0 }
  claim is_outranked(order, orders, trucks, groups)

  trips_add_up(trucks.size, groups)
  prove trips_able(orders[order], trucks)
    <= range_list(0, trucks.size).sum(at => trips_of(at, groups))
  prove every each in groups { 0 <= each.members[0] < order } by {
    prove places_of(each.members[0], groups) > 0
  }

  places_add_up(order, groups)
}

proof fn trips_add_up(truck_count: Int, groups: [Group]) {
  require every each in groups { 0 <= each.truck < truck_count }
  claim range_list(0, truck_count).sum(at => trips_of(at, groups)) == groups.size

  trucks = range_list(0, truck_count)
  prove every each in groups { trucks.sum(at => Int(each.truck == at)) == 1 } by {
    sum_differs_at(trucks, each.truck, at => Int(each.truck == at), _ => 0)
  }

  sum_by_rows_or_columns(
    trucks,
    groups,
    (at, each) => Int(each.truck == at),
    at => trips_of(at, groups),
    _ => 1,
  )
}

proof fn places_add_up(order: Int, groups: [Group]) {
  require every each in groups { each.members.size > 0 and 0 <= each.members[0] < order }
  claim groups.size <= placed_before(order, groups)

  earlier = range_list(0, order)
  sum_by_rows_or_columns(
    earlier,
    groups,
    (at, each) => each.members.count_of(at),
    at => places_of(at, groups),
    each => earlier.sum(at => each.members.count_of(at)),
  )
  prove every each in groups { earlier.sum(at => each.members.count_of(at)) >= 1 } by {
    sum_without(earlier, each.members[0], at => each.members.count_of(at))
  }
}
