// Rules out loads that a truck can't carry. The planner asks about very many of those on a busy
// day, and the search for a fit is slowest when there's none. `members` are positions in `orders`.
import ./cooperative { Truck }
import ./exact_fit
import ./orders { Order }
import ./quantities { capacity_kg }

// The least that some orders need, or the most that a truck has.
pub data Bulk { kg: Int, litres: Int, compartments: Int }

pub fn needed_by(members: [Int], orders: [Order]) -> Bulk {
  Bulk {
    kg: members.sum(at => orders[at].min_kg),
    litres: members.sum(at => least_litres(orders[at])),
    compartments: members.size,
  }
}

pub fn offered_by(truck: Truck) -> Bulk {
  litres = truck.compartments.sum(compartment => compartment.litres)
  Bulk { kg: truck.max_kg, litres, compartments: truck.compartments.size }
}

pub fn Bulk.plus(self, other: Bulk) -> Bulk {
  Bulk {
    kg: @kg + other.kg,
    litres: @litres + other.litres,
    compartments: @compartments + other.compartments,
  }
}

pub fn Bulk.is_within(self, limit: Bulk) -> Bool {
  @kg <= limit.kg and @litres <= limit.litres and @compartments <= limit.compartments
}

fn least_litres(order: Order) -> Int { (order.min_kg * 1000).ceil_div(order.feed.kg_per_m3) }

// Returns false only if there's no way to fit the orders. On a truck of up to 16 compartments, it
// returns true only if there is one.
pub fn may_fit(truck: Truck, members: [Int], orders: [Order]) -> Bool {
  needed = needed_by(members, orders)
  offered = offered_by(truck)
  if not needed.is_within(offered) { return false }
  count = truck.compartments.size
  if count > exact_fit.most_compartments { return true }

  var search = Search {
    truck,
    orders,
    by_size: List.filled_by(count, at => at).sorted_by(at => truck.compartments[at].litres),
    turns: members.sorted_by(at => least_litres(orders[at])),
    tried: Set(),
  }

  search.serves_from(0, Free { bits: (1 << count) - 1, litres: offered.litres - needed.litres })
}

// Serves the orders in `turns`, from the smallest, since it has the fewest choices. `by_size` has
// the compartments' positions, also from the smallest. `tried` has each turn and `Free.bits` so
// far.
type Search {
  truck: read Truck,
  orders: [Order],
  by_size: List<Int>,
  turns: List<Int>,
  tried: Set<(Int, Int)>,
}

// The compartments that no order has, with a bit for each entry in `by_size`. `litres` is their
// volume, less what the orders whose turn hasn't come will need.
data Free { bits: Int, litres: Int }

// Whether the free compartments can carry the order at `turn`, and all those after it.
fn Search.serves_from(edit self, turn: Int, free: Free) -> Bool {
  if turn == @turns.size { return true }
  if not @tried.add((turn, free.bits)) { return false }
  if not @has_enough(turn, free.bits) { return false }
  order = @orders[@turns[turn]]
  released = Free { ..free, litres: free.litres + least_litres(order) }
  @completes(turn, order.min_kg, @by_size.size, released)
}

// Whether there are enough free compartments, if each order from `turn` on could have the largest.
// Where they're nearly alike, it's mostly their number that runs out, and not their volume.
fn Search.has_enough(self, turn: Int, bits: Int) -> Bool {
  var left = Int(u32(bits).count_ones())
  for order in @turns[turn..] {
    var lacking_kg: Int = @orders[order].min_kg
    for at in reverse 0..@by_size.size {
      if (bits & (1 << at)) == 0 { continue }
      lacking_kg -= capacity_kg(@truck.compartments[@by_size[at]], @orders[order].feed)
      left -= 1
      if lacking_kg <= 0 { break }
    }
  }

  left >= 0
}

// Like `serves_from`, for an order that still lacks some room. It takes its compartments from the
// largest down, so only those before `below` are left to it.
fn Search.completes(edit self, turn: Int, lacking_kg: Int, below: Int, free: Free) -> Bool {
  var reach_kg = 0
  for at in 0..below {
    if (free.bits & (1 << at)) == 0 { continue }
    compartment = @truck.compartments[@by_size[at]]
    rest = Free { bits: free.bits - (1 << at), litres: free.litres - compartment.litres }
    if rest.litres < 0 { return false }

    // If this one is enough, taking a larger one would only leave less for the other orders.
    room_kg = capacity_kg(compartment, @orders[@turns[turn]].feed)
    if room_kg >= lacking_kg { return @serves_from(turn + 1, rest) }

    reach_kg += room_kg
    if reach_kg >= lacking_kg and @completes(turn, lacking_kg - room_kg, at, rest) { return true }
  }

  false
}
