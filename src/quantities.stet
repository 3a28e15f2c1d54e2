// How many kilograms go to each order and into each compartment.
import ./cooperative { Amount, Compartment, Feed, Truck }
import ./orders { Order }

// The most of a feed that a truck's compartment holds, in whole kilograms.
pub spec fn room_in(truck: Truck, at: Int, feed: Feed) -> Int {
  claim result >= 0

  compartment = truck.compartments.get(at) else return 0
  compartment.litres * feed.kg_per_m3 / 1000
}

// The room in all the compartments that `owners` gives to one order.
pub spec fn room_for(owner: Int, feed: Feed, truck: Truck, owners: [Int?]) -> Int {
  range_list(0, owners.size)
    .sum(at => if owners[at] == owner { room_in(truck, at, feed) } else { 0 })
}

// Whether the truck can carry every order's minimum, if `owners` gives each compartment to a
// position in `orders`.
pub spec fn is_fit(truck: Truck, orders: [Order], owners: [Int?]) -> Bool {
  owners.size == truck.compartments.size
    and orders.sum(order => order.min_kg) <= truck.max_kg
    and every at in 0..orders.size {
      orders[at].min_kg <= room_for(at, orders[at].feed, truck, owners)
    }
}

// Whether a truck could carry an order's minimum if it carried nothing else.
pub spec fn can_carry(truck: Truck, order: Order) -> Bool {
  order.min_kg <= truck.max_kg
    and order.min_kg
      <= range_list(0, truck.compartments.size).sum(at => room_in(truck, at, order.feed))
}

pub fn capacity_kg(compartment: Compartment, feed: Feed) -> Size {
  claim result * 1000 <= compartment.litres * feed.kg_per_m3 < (result + 1) * 1000

  compartment.litres * feed.kg_per_m3 / 1000
}

// The fewest whole litres that hold this much of a feed.
pub fn litres_for(kg: Int, feed: Feed) -> Int {
  claim (result - 1) * feed.kg_per_m3 < kg * 1000 <= result * feed.kg_per_m3

  (kg * 1000).ceil_div(feed.kg_per_m3)
}

// Shares out as much of `kg` as there's room for, in proportion to each one's room.
pub fn share(kg: Size, rooms: [Size]) -> List<Size> {
  claim result.size == rooms.size
  claim result.sum() == min(kg, rooms.sum())
  claim every at in 0..rooms.size { result[at] <= rooms[at] }
  claim if kg >= rooms.sum() { result == rooms }

  var shares = List<Size>(), room_left: Int = rooms.sum(), kg_left: Int = min(kg, room_left)
  for at, room in rooms {
    invariant shares.size == at and room_left == rooms[at..].sum()
    invariant 0 <= kg_left <= room_left and shares.sum() + kg_left == min(kg, rooms.sum())

    portion = proportion(kg_left, room, room_left)
    shares.push(portion)
    kg_left -= portion
    room_left -= room
  }

  shares
}

fn proportion(kg: Int, room: Size, all_room: Int) -> Size {
  require 0 <= kg <= all_room and room <= all_room

  // What's left over still fits in the rest of the room.
  claim result <= room and 0 <= kg - result <= all_room - room

  if room == 0 { 0 } else { Size(i128(kg) * room / all_room) }
}

// The whole steps in a weight, or all of it if there are none.
pub spec fn in_whole_steps(kg: Int, step_kg: Amount) -> Int {
  steps = kg / step_kg
  if steps == 0 { kg } else { steps * step_kg }
}

// Less than one step stays as it is, so that rounding never empties a compartment.
pub fn round_down(kg: Size, step_kg: Amount) -> Size {
  claim result == in_whole_steps(kg, step_kg)
  claim result <= kg < result + step_kg and (result > 0) == (kg > 0)

  if kg < step_kg { kg } else { kg - kg % step_kg }
}

pub spec fn has_same_room(a: Truck, b: Truck) -> Bool {
  a.max_kg == b.max_kg
    and a.compartments.size == b.compartments.size
    and every at in 0..a.compartments.size {
      a.compartments[at].litres == b.compartments[at].litres
    }
}

// A fit doesn't depend on the truck's traces.
pub proof fn keeps_fit(truck: Truck, later: Truck, orders: [Order], owners: [Int?]) {
  require has_same_room(later, truck) and is_fit(truck, orders, owners)
  claim is_fit(later, orders, owners)
}

pub proof fn reorders(orders: [Order], route: [Int]) {
  require is_permutation(route, range_list(0, orders.size))
  require every at in route { 0 <= at < orders.size }
  claim is_permutation(route.map(at => orders[at]), orders)
}

// A fit doesn't depend on how its orders are numbered.
pub proof fn renumbers_fit(
  truck: Truck,
  orders: [Order],
  owners: [Int?],
  route: [Int],
  renumbered: [Int?],
) {
  require is_fit(truck, orders, owners) and renumbered.size == owners.size
  require is_permutation(route, range_list(0, orders.size))
  require every at in route { 0 <= at < orders.size }
  require every turn, order in route {
    every at in 0..owners.size { (renumbered[at] == turn) == (owners[at] == order) }
  }

  claim is_fit(truck, route.map(at => orders[at]), renumbered)

  reorders(orders, route)
}
