// Finds a fit on a small truck, with the fewest cleanouts if that's asked for. It serves the orders
// one after another, each up to its minimum. Of all the ways to use a set of compartments with as
// many cleanouts, only the one that gets furthest matters. So it tries each of those once, and
// misses nothing.
import ../cleanouts
import ../cooperative { Truck }
import ../orders { Order }
import ../quantities { capacity_kg, is_fit, litres_for, room_for }

// The most that a small truck has. Each further one would double the time and the memory of the
// searches that miss nothing.
pub const most_compartments = 16

// The first `served` orders have room for their minimums, and the next has `room_kg` so far.
data Progress { served: Int, room_kg: Int }
Progress is Ordered

data Deal { owners: List<Int?>, progress: Progress }

spec fn Deal.is_consistent(self, truck: Truck, orders: [Order]) -> Bool {
  @owners.size == truck.compartments.size
    and 0 <= @progress.served <= orders.size
    and every at, order in orders {
      room_kg = room_for(at, order.feed, truck, @owners)
      (at >= @progress.served or order.min_kg <= room_kg)
        and (at != @progress.served or @progress.room_kg <= room_kg)
    }
}

// Finds a way to carry every order's minimum, if there is one. Given `max_cleanouts`, it finds the
// way with the fewest, or none if that has more.
pub fn find(truck: Truck, orders: [Order], max_cleanouts: Int? = none) -> List<Int?>? {
  proved require truck.compartments.size <= most_compartments
  proved require orders.sum(order => order.min_kg) <= truck.max_kg
  claim if result is some(owners) { is_fit(truck, orders, owners) }

  // A deal's position has a bit for each compartment that it has given out, and above those, its
  // number of cleanouts. So the first deal to serve every order has the fewest.
  count = truck.compartments.size
  var deals = List<Deal?>.filled(((max_cleanouts else 0) + 1) << count, none)
  deals[0] = Deal { owners: List.filled(count, none), progress: Progress { served: 0, room_kg: 0 } }
  for position in 0..deals.size {
    invariant every each in deals {
      if each is some(deal) { deal.is_consistent(truck, orders) }
    }

    deal = deals[position].take() else continue
    order = orders.get(deal.progress.served) else return deal.owners
    if not deal.may_finish(truck, orders) { continue }
    for at, compartment in truck.compartments {
      if deal.owners[at] is not none { continue }
      progress = deal.progress.after(capacity_kg(compartment, order.feed), order)
      is_cleaned =
        max_cleanouts is not none and cleanouts.is_needed(compartment.carried, order.feed)
      next = position + (1 << at) + (Int(is_cleaned) << count)
      if next >= deals.size { continue }
      if deals[next] is some(rival) and rival.progress >= progress { continue }
      deals[next] = deal.give(at, truck, orders)
    }
  }

  none
}

fn Progress.after(self, more_kg: Int, order: Order) -> Progress {
  room_kg = @room_kg + more_kg
  if room_kg < order.min_kg { return Progress { served: @served, room_kg } }
  Progress { served: @served + 1, room_kg: 0 }
}

// Whether the compartments that are left are enough, in volume and in number.
fn Deal.may_finish(self, truck: Truck, orders: [Order]) -> Bool {
  var litres_left = 0, count_left = 0, largest = 1
  for at, compartment in truck.compartments {
    if @owners[at] is not none { continue }
    litres_left += compartment.litres
    count_left += 1
    largest = max(largest, compartment.litres)
  }

  for turn, order in orders[@progress.served..] {
    lacking_kg = order.min_kg - if turn == 0 { @progress.room_kg } else { 0 }
    litres = litres_for(lacking_kg, order.feed)
    litres_left -= litres
    count_left -= litres.ceil_div(largest)
  }

  litres_left >= 0 and count_left >= 0
}

// Gives a compartment to the order that's being served.
fn Deal.give(self, at: Int, truck: Truck, orders: [Order]) -> Deal {
  proved require @is_consistent(truck, orders) and @progress.served < orders.size
  proved require 0 <= at < @owners.size and @owners[at] is none
  claim result.is_consistent(truck, orders)

  order = orders[@progress.served]
  var owners = copy @owners
  owners[at] = @progress.served
  Deal { owners, progress: @progress.after(capacity_kg(truck.compartments[at], order.feed), order) }
}
