// Mends what branch and bound can miss when it runs out of steps: a cleanout that isn't needed, or
// clean room that's left empty. A load that was searched in full is left as it is.
import ../cleanouts
import ../cooperative { Truck }
import ../load { Delivery, Load, is_in, is_topped_up }
import ../quantities { capacity_kg, is_fit, room_for, room_in }

// A compartment is cleaned only if its order's minimum wouldn't fit without it.
pub spec fn cleans_only_for_minimums(load: Load) -> Bool {
  every delivery in load.deliveries {
    every at in 0..load.truck.compartments.size {
      if is_in(delivery, at) and load.has_clash(at) {
        open_kg(load, delivery) - room_in(load.truck, at, delivery.order.feed)
          < delivery.order.min_kg
      }
    }
  }
}

// The truck is at its weight limit, or each order has its maximum or all the room that's open to
// it.
pub spec fn carries_all_that_fits(load: Load) -> Bool {
  load.deliveries.sum(delivery => delivery.kg_in.sum()) == load.truck.max_kg
    or every delivery in load.deliveries {
      delivery.kg_in.sum() >= min(delivery.order.max_kg, open_kg(load, delivery))
    }
}

// The room in an order's own compartments, and in the empty ones that are clean enough for it.
spec fn open_kg(load: Load, delivery: Delivery) -> Int {
  range_list(0, load.truck.compartments.size).sum(at => open_kg_in(load, delivery, at))
}

spec fn open_kg_in(load: Load, delivery: Delivery, at: Int) -> Int {
  compartment = load.truck.compartments.get(at) else return 0
  feed = delivery.order.feed
  is_empty = every other in load.deliveries { not is_in(other, at) }
  is_clean = every name in compartment.carried { not feed.never_after.has(name) }
  if is_in(delivery, at) or (is_empty and is_clean) { room_in(load.truck, at, feed) } else { 0 }
}

pub fn improve(load: Load) -> Load {
  claim if is_topped_up(load.truck, load.deliveries) {
    is_topped_up(result.truck, result.deliveries)
  }

  claim result.truck == load.truck and identical(result.orders(), load.orders())
  claim cleans_only_for_minimums(result) and carries_all_that_fits(result)

  // This ends, since each change saves a cleanout, or else adds feed without adding one.
  var best = copy load
  while (save_cleanout(best) else add_feed(best)) is some(owners) {
    invariant best.truck == load.truck and identical(best.orders(), load.orders())

    // Load.of refuses only what isn't a fit, so this can't panic.
    prove is_fit(load.truck, load.orders(), owners)
    best = Load.of(load.truck, load.orders(), owners) else panic("a change keeps every minimum")
  }

  best
}

// Gives out the compartments again without one that's cleaned needlessly, if there is one.
fn save_cleanout(load: Load) -> List<Int?>? {
  claim if result is none { cleans_only_for_minimums(load) }
  claim if result is some(owners) { is_fit(load.truck, load.orders(), owners) }

  for turn, delivery in load.deliveries {
    rooms = open_rooms(load, delivery)
    room_kg = rooms.sum()
    for at, room in rooms {
      is_cleaned = delivery.kg_in[at] > 0 and load.cleans_compartment(at)
      if is_cleaned and room_kg - room >= delivery.order.min_kg {
        var others = copy rooms
        others[at] = 0
        return reassign(load, turn, others, delivery.order.min_kg)
      }
    }
  }

  none
}

// Gives clean empty compartments to an order that could take more, if there is one.
fn add_feed(load: Load) -> List<Int?>? {
  claim if result is none { carries_all_that_fits(load) }
  claim if result is some(owners) { is_fit(load.truck, load.orders(), owners) }

  spare_kg = load.truck.max_kg - load.kg()
  for turn, delivery in load.deliveries {
    rooms = open_rooms(load, delivery)
    wanted_kg = min(min(delivery.order.max_kg, rooms.sum()), delivery.kg() + spare_kg)
    if delivery.kg() < wanted_kg { return reassign(load, turn, rooms, wanted_kg) }
  }

  none
}

// How many kilograms of an order each compartment could hold, without another cleanout.
fn open_rooms(load: Load, delivery: Delivery) -> List<Size> {
  require delivery.kg_in.size == load.truck.compartments.size
  claim result.size == load.truck.compartments.size and result.sum() == open_kg(load, delivery)
  claim every at in 0..result.size { result[at] == open_kg_in(load, delivery, at) }

  feed = delivery.order.feed
  List.filled_by(load.truck.compartments.size, at => {
    compartment = load.truck.compartments[at]
    is_open = delivery.kg_in[at] > 0
      or (load.delivery_in(at) is none and not cleanouts.is_needed(compartment.carried, feed))
    if is_open { capacity_kg(compartment, feed) } else { Size(0) }
  })
}

// Gives one order just enough of `rooms` for `wanted_kg`. The others keep their compartments.
fn reassign(load: Load, turn: Int, rooms: [Size], wanted_kg: Int) -> List<Int?> {
  proved require 0 <= turn < load.deliveries.size and rooms.size == load.truck.compartments.size
  proved require load.deliveries[turn].order.min_kg <= wanted_kg <= rooms.sum()
  proved require every at in 0..rooms.size {
    rooms[at] <= open_kg_in(load, load.deliveries[turn], at)
  }

  claim is_fit(load.truck, load.orders(), result)

  spec feed = load.deliveries[turn].order.feed
  var owners = List<Int?>(), given_kg = 0
  for at, room in rooms {
    invariant owners.size == at and min(wanted_kg, rooms[..at].sum()) <= given_kg
    invariant given_kg <= room_for(turn, feed, load.truck, owners)
    invariant every other, delivery in load.deliveries {
      every done in 0..at {
        if other != turn and is_in(delivery, done) { owners[done] == other }
      }
    }

    holder = load.deliveries.find_where(delivery => delivery.kg_in[at] > 0)
    if room > 0 and given_kg < wanted_kg {
      owners.push(turn)
      given_kg += room
    } else {
      owners.push(if holder == turn { none } else { holder })
    }
  }

  prove every other, delivery in load.deliveries {
    if other != turn {
      delivery.kg_in.sum() <= room_for(other, delivery.order.feed, load.truck, owners)
    }
  } by {
    holds_delivery(other, delivery, load.truck, owners)
  }

  prove load.orders().sum(order => order.min_kg)
    <= load.deliveries.sum(delivery => delivery.kg_in.sum())
  owners
}

proof fn holds_delivery(owner: Int, delivery: Delivery, truck: Truck, owners: [Int?]) {
  require delivery.kg_in.size == owners.size
  require every at, kg in delivery.kg_in {
    kg == 0 or (owners[at] == owner and kg <= room_in(truck, at, delivery.order.feed))
  }

  claim delivery.kg_in.sum() <= room_for(owner, delivery.order.feed, truck, owners)
}
