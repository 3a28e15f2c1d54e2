// Hands a place that an order has just got to a more urgent one like it, which was waiting.
part of grouping

// Finds the most urgent order that's `left` while a later one like it has got a place, and the
// least urgent such one. Both are among those that were `asking`.
fn find_passed_over(left: [Int], asking: [Int], orders: [Order]) -> (Int, Int)? {
  proved require every order in left + asking { 0 <= order < orders.size }
  claim if result is some((earlier, later)) {
    left.has(earlier)
      and asking.has(later)
      and not left.has(later)
      and can_stand_in(orders[earlier], orders[later])
  }

  claim if result is none {
    every earlier in left {
      every later in asking {
        if earlier < later and can_stand_in(orders[earlier], orders[later]) { left.has(later) }
      }
    }
  }

  waits = Set.of(left)
  placed = asking.filter(order => not waits.has(order))
  for earlier in left {
    found =
      placed.last_where(later => earlier < later and is_stand_in(orders[earlier], orders[later]))
    if found is some(later) { return (earlier, later) }
  }

  none
}

fn is_stand_in(order: Order, other: Order) -> Bool {
  claim result == can_stand_in(order, other)

  order.min_kg <= other.min_kg
    and order.farm.name == other.farm.name
    and order.farm.location.is_same(other.farm.location)
    and order.feed == other.feed
}

// The same group with one order in the place of another, whose compartments it takes.
fn Board.with_stand_in(self, group: Group, order: Int, other: Int) -> Group {
  proved require group.is_valid(@trucks, @orders, @nearby_km) and group.members.count_of(other) == 1
  proved require 0 <= order < @orders.size and can_stand_in(@orders[order], @orders[other])
  claim result.is_valid(@trucks, @orders, @nearby_km) and result.truck == group.truck
  claim every each: Int {
    result.members.count_of(each) + Int(each == other)
      == group.members.count_of(each) + Int(each == order)
  }

  var members = copy group.members
  at = members.find(other) else panic("it's in the group")
  members[at] = order
  prove every each in 0..members.size { each == at or group.members[each] != other }
  prove every a in 0..members.size {
    every b in 0..members.size {
      a == b
        or members[a] == members[b]
        or is_near(@orders[members[a]].farm, @orders[members[b]].farm, @nearby_km)
    }
  }

  Group(group.truck, members, group.owners, @orders)
}
