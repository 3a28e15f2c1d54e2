// Works out how many more times the pipe has to be cleaned, if the rest of a load is unloaded in
// the best order. Distances play no part in that, so it's quick enough to be exact. A set of orders
// is an Int here, with a bit for each position in `orders`.
import ./cleanouts
import ./orders { Order }

// Each further order doubles the time and the memory, or worse.
const most_orders = 16

// For each order, `blocks` has those that may not follow it, and `at_farm` has its farm's.
// `fewest` remembers the answers so far.
pub type Outlook {
  orders: [Order],
  blocks: List<Int> = [],
  at_farm: List<Int> = [],
  fewest: Map<(Int, Int), Int> = Map(),
}

pub fn Outlook.new(orders: [Order]) -> Outlook {
  var outlook = Outlook { orders }
  if orders.size > most_orders { return outlook }
  for order in orders {
    outlook.blocks.push(set_of(orders, other => other.feed.never_after.has(order.feed.name)))
    outlook.at_farm.push(set_of(orders, other => other.farm.name == order.farm.name))
  }

  outlook
}

fn set_of(orders: [Order], is_member: fn(Order) -> Bool) -> Int {
  var set = 0
  for at, order in orders {
    if is_member(order) { set |= 1 << at }
  }

  set
}

// The fewest cleanouts still to come, once `route` has left these traces. For a load with too many
// orders it returns 0, which is still never too many.
pub fn Outlook.cleanouts_due(edit self, route: [Int], traces: [Text]) -> Int {
  if @orders.size > most_orders { return 0 }

  var aboard = 0, blocked = 0
  for at, order in @orders {
    if route.has(at) { continue }
    aboard |= 1 << at
    if cleanouts.is_needed(traces, order.feed) { blocked |= 1 << at }
  }

  @fewest_for(aboard, blocked)
}

// `blocked` has those of the orders `aboard` that may not follow what's in the pipe.
fn Outlook.fewest_for(edit self, aboard: Int, blocked: Int) -> Int {
  if aboard == 0 { return 0 }
  if @fewest.get((aboard, blocked)) is some(known) { return known }

  // Traces never save a cleanout, and they cost at most the one that removes them.
  floor = if blocked == 0 { 0 } else { @fewest_for(aboard, 0) }
  var best = if blocked == 0 { @orders.size } else { floor + 1 }
  open = @choices(aboard) & ~blocked
  for next in 0..@orders.size {
    if (open & (1 << next)) == 0 { continue }
    rest = aboard & ~(1 << next)
    best = min(best, @fewest_for(rest, (blocked | @blocks[next]) & rest))
    if best == floor { break }
  }

  @fewest[(aboard, blocked)] = best
  best
}

// The orders that may come next. The truck doesn't leave a farm until it has finished there.
fn Outlook.choices(self, aboard: Int) -> Int {
  for here in @at_farm {
    left = here & aboard
    if left != 0 and left != here { return left }
  }

  aboard
}
