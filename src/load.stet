// One trip of one truck. The searches only propose which order gets each compartment, and the
// unloading order. The quantities and cleanouts are worked out here, where the rules are proved.
import ./cleanouts { PipePlan }
import ./cooperative { Amount, Compartment, Feed, Truck }
import ./orders { Order }
import ./quantities { capacity_kg, in_whole_steps, is_fit, room_for, room_in, round_down, share }

// `kg_in` has an entry for each of the truck's compartments, which is 0 if it holds none of this.
pub data Delivery { order: Order, kg_in: List<Size> }

pub fn Delivery.kg(self) -> Int { @kg_in.sum() }

pub type Load {
  pub readonly truck: Truck,                // as it is before this trip
  pub readonly deliveries: List<Delivery>,  // in unloading order
  pub readonly pipe: PipePlan,
}
  claim is_stowed(@truck, @deliveries)

  // A forbidden sequence never shares the pipe without a cleanout between.
  claim @pipe.cleaned_before.size == @deliveries.size
  claim cleanouts.keeps_apart(@pipe.cleaned_before, @truck.pipe_carried, feeds_of(@deliveries))
  claim cleanouts.remembers(@pipe, @truck.pipe_carried, feeds_of(@deliveries))

  // The pipe is cleaned no more than this unloading order needs.
  claim cleanouts.is_least_cleaning(
    @pipe.cleaned_before,
    @truck.pipe_carried,
    feeds_of(@deliveries),
  )

spec fn feeds_of(deliveries: [Delivery]) -> [Feed] { deliveries.map(each => each.order.feed) }

spec fn is_stowed(truck: Truck, deliveries: [Delivery]) -> Bool {
  (every delivery in deliveries {
    is_within_volumes(truck, delivery) and is_within_range(delivery)
  })
    and shares_no_compartment(deliveries)
    and deliveries.sum(delivery => delivery.kg_in.sum()) <= truck.max_kg
}

spec fn is_within_volumes(truck: Truck, delivery: Delivery) -> Bool {
  delivery.kg_in.size == truck.compartments.size and every at in 0..truck.compartments.size {
    delivery.kg_in[at] * 1000 <= truck.compartments[at].litres * delivery.order.feed.kg_per_m3
  }
}

spec fn is_within_range(delivery: Delivery) -> Bool {
  delivery.order.min_kg <= delivery.kg_in.sum() <= delivery.order.max_kg
}

// An order gets less than its maximum only if its compartments are full, or the truck is at its
// weight limit.
pub spec fn is_topped_up(truck: Truck, deliveries: [Delivery]) -> Bool {
  deliveries.sum(delivery => delivery.kg_in.sum()) == truck.max_kg or every delivery in deliveries {
    delivery.kg_in.sum() == delivery.order.max_kg or every at in 0..delivery.kg_in.size {
      delivery.kg_in[at] == 0 or delivery.kg_in[at] == room_in(truck, at, delivery.order.feed)
    }
  }
}

spec fn shares_no_compartment(deliveries: [Delivery]) -> Bool {
  every second in 0..deliveries.size {
    every first in 0..second {
      every at in 0..deliveries[first].kg_in.size {
        not (is_in(deliveries[first], at) and is_in(deliveries[second], at))
      }
    }
  }
}

pub spec fn is_in(delivery: Delivery, at: Int) -> Bool {
  0 <= at < delivery.kg_in.size and delivery.kg_in[at] > 0
}

// Loads as much of each order as fits. `orders` is in unloading order, and `owners` gives each
// compartment to a position in it. Returns none if that can't carry every order's minimum.
pub fn Load.of(truck: Truck, orders: [Order], owners: [Int?]) -> Load? {
  require owners.size == truck.compartments.size
  claim (result is not none) == is_fit(truck, orders, owners)
  claim if result is some(load) { is_topped_up(load.truck, load.deliveries) }
  claim if result is some(load) { load.truck == truck and load.deliveries.size == orders.size }
  claim if result is some(load) {
    every at in 0..orders.size { identical(load.deliveries[at].order, orders[at]) }
  }

  deliveries = try stow(truck, orders, owners)
  feeds = deliveries.map(each => each.order.feed)
  Load { truck, deliveries, pipe: cleanouts.plan_pipe(truck.pipe_carried, feeds) }
}

fn stow(truck: Truck, orders: [Order], owners: [Int?]) -> List<Delivery>? {
  require owners.size == truck.compartments.size
  claim (result is not none) == is_fit(truck, orders, owners)
  claim if result is some(stowed) { is_topped_up(truck, stowed) }
  claim if result is some(stowed) { is_stowed(truck, stowed) and stowed.size == orders.size }
  claim if result is some(stowed) {
    every at in 0..orders.size { identical(stowed[at].order, orders[at]) }
  }

  rooms = List.filled_by(orders.size, at => rooms_of(at, orders[at].feed, truck, owners))
  weights = try weigh(orders, rooms.map(room => room.sum()), truck.max_kg)
  deliveries = List.filled_by(orders.size, at => Delivery {
    order: orders[at],
    kg_in: share(weights[at], rooms[at]),
  })

  deliveries
}

// How many kilograms each compartment has room for, for one owner.
fn rooms_of(owner: Int, feed: Feed, truck: Truck, owners: [Int?]) -> List<Size> {
  require owners.size == truck.compartments.size
  claim result.size == owners.size and result.sum() == room_for(owner, feed, truck, owners)
  claim every at in 0..owners.size {
    result[at] == if owners[at] == owner { room_in(truck, at, feed) } else { 0 }
  }

  claim every at in 0..owners.size {
    result[at] * 1000 <= truck.compartments[at].litres * feed.kg_per_m3
      and (result[at] == 0 or owners[at] == owner)
  }

  List.filled_by(owners.size, at => if owners[at] == owner {
    capacity_kg(truck.compartments[at], feed)
  } else {
    Size(0)
  })
}

// Gives each order its minimum, and then shares out the weight that the truck has to spare.
fn weigh(orders: [Order], rooms: [Int], limit_kg: Size) -> List<Size>? {
  require rooms.size == orders.size

  // It refuses only if the minimums don't fit.
  claim (result is not none)
    == (orders.sum(order => order.min_kg) <= limit_kg
      and every at in 0..orders.size { orders[at].min_kg <= rooms[at] })
  claim if result is some(weights) {
    weights.size == orders.size and weights.sum() <= limit_kg and every at in 0..orders.size {
      orders[at].min_kg <= weights[at] <= min(orders[at].max_kg, rooms[at])
    }
  }

  claim if result is some(weights) {
    weights.sum() == limit_kg
      or every at in 0..orders.size { weights[at] == min(orders[at].max_kg, rooms[at]) }
  }

  spare_kg = try Size.of(limit_kg - orders.sum(order => order.min_kg))
  for at, order in orders {
    if rooms[at] < order.min_kg { return none }
  }

  margins =
    List.filled_by(orders.size, at => Size(min(orders[at].max_kg, rooms[at]) - orders[at].min_kg))
  extras = share(spare_kg, margins)
  var weights = List<Size>()
  for at, order in orders { weights.push(order.min_kg + extras[at]) }

  weights
}

// The same load, with its weights rounded down to the step of the mill's scale.
pub fn Load.rounded(self, step_kg: Amount) -> Load {
  claim result.is_rounded_from(self, step_kg)

  // Rounding never changes a compartment's cleanout, or the traces that the trip leaves.
  claim every at in 0..@truck.compartments.size { result.has_clash(at) == @has_clash(at) }
  claim every truck: Truck { result.leaves(truck) == @leaves(truck) }

  Load { ..self, deliveries: @deliveries.map(delivery => delivery.rounded(step_kg)) }
}

// The farm's agreed minimum outranks the step, so a delivery that would fall short isn't rounded.
fn Delivery.rounded(self, step_kg: Amount) -> Delivery {
  claim result.is_rounded_from(self, step_kg)
  claim min(@order.min_kg, @kg_in.sum()) <= result.kg_in.sum() <= @kg_in.sum()

  kg_in = @kg_in.map(kg => round_down(kg, step_kg))
  if kg_in.sum() < @order.min_kg { self } else { Delivery { order: @order, kg_in } }
}

pub spec fn Load.is_rounded_from(self, planned: Load, step_kg: Amount) -> Bool {
  @truck == planned.truck
    and @pipe == planned.pipe
    and @deliveries.size == planned.deliveries.size
    and every turn, delivery in @deliveries {
      delivery.is_rounded_from(planned.deliveries[turn], step_kg)
    }
}

// It's the same order in the same compartments, and none of them gains feed or loses a whole step.
spec fn Delivery.is_rounded_from(self, planned: Delivery, step_kg: Amount) -> Bool {
  is_enough = planned.kg_in.sum(kg => in_whole_steps(kg, step_kg)) >= planned.order.min_kg
  identical(@order, planned.order)
    and @kg_in.size == planned.kg_in.size
    and every at, kg in planned.kg_in {
      @kg_in[at] == (if is_enough { in_whole_steps(kg, step_kg) } else { kg })
        and @kg_in[at] <= kg < @kg_in[at] + step_kg
        and (@kg_in[at] > 0) == (kg > 0)
    }
}

pub spec fn orders_on(load: Load) -> [Order] { load.deliveries.map(delivery => delivery.order) }

pub fn Load.orders(self) -> List<Order> { @deliveries.map(delivery => delivery.order) }
pub fn Load.kg(self) -> Int { @deliveries.sum(delivery => delivery.kg()) }

// The delivery that a compartment holds, or none if it stays empty.
pub fn Load.delivery_in(self, at: Size) -> read Delivery? {
  require at < @truck.compartments.size
  claim every delivery in @deliveries {
    if is_in(delivery, at) { result is some(found) and identical(found, delivery) }
  }

  claim (result is none) == every delivery in @deliveries { not is_in(delivery, at) }

  @deliveries.first_where(delivery => delivery.kg_in[at] > 0)
}

// Whether a compartment has to be cleaned before it's loaded.
pub fn Load.cleans_compartment(self, at: Size) -> Bool {
  require at < @truck.compartments.size

  // A forbidden sequence never shares a compartment without a cleanout between.
  claim every delivery in @deliveries {
    every name in @truck.compartments[at].carried {
      if is_in(delivery, at) and delivery.order.feed.never_after.has(name) { result }
    }
  }

  // Nothing else is a reason to clean it.
  claim result == @has_clash(at)

  @delivery_in(at) is some(delivery)
    and cleanouts.is_needed(@truck.compartments[at].carried, delivery.order.feed)
}

pub fn Load.compartments_cleaned(self) -> Int {
  List.filled_by(@truck.compartments.size, at => @cleans_compartment(at)).count(yes => yes)
}

// The truck as it comes back, with the traces that its next load has to respect.
pub fn Load.truck_after(self) -> Truck {
  claim @leaves(result)

  compartments = List.filled_by(@truck.compartments.size, at => @compartment_after(at))
  Truck { ..@truck, pipe_carried: @pipe.traces_left, compartments }
}

// It's the same truck, and it has traces of just the feeds since each cleanout.
pub spec fn Load.leaves(self, truck: Truck) -> Bool {
  truck.name == @truck.name
    and truck.max_kg == @truck.max_kg
    and truck.pipe_carried == @pipe.traces_left
    and truck.compartments.size == @truck.compartments.size
    and every at in 0..truck.compartments.size { @leaves_compartment(at, truck.compartments[at]) }
}

// Whether a compartment gets a feed that may not follow one of its traces.
pub spec fn Load.has_clash(self, at: Int) -> Bool {
  before = @truck.compartments.get(at) else return false
  any delivery in @deliveries {
    is_in(delivery, at) and any name in before.carried { delivery.order.feed.never_after.has(name) }
  }
}

spec fn Load.leaves_compartment(self, at: Int, compartment: Compartment) -> Bool {
  before = @truck.compartments.get(at) else return false
  compartment.litres == before.litres and every name: Text {
    compartment.carried.has(name)
      == ((before.carried.has(name) and not @has_clash(at))
        or any delivery in @deliveries { is_in(delivery, at) and delivery.order.feed.name == name })
  }
}

fn Load.compartment_after(self, at: Size) -> Compartment {
  require at < @truck.compartments.size
  claim @leaves_compartment(at, result)

  before = @truck.compartments[at]
  delivery = @delivery_in(at) else return before
  carried = cleanouts.traces_after(before.carried, @cleans_compartment(at), delivery.order.feed)
  Compartment { ..before, carried }
}
