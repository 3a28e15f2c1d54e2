// Searches for the order in which to unload, by branch and bound. Each farm is visited once.
import ./cleanouts
import ./location { Location }
import ./orders { Order }
import ./pipe_outlook { Outlook }

// The search settles for what it has after this many steps, which covers every way to unload
// eight orders. It tries the routes with the fewest cleanouts first, so on a load that's small
// enough for an Outlook, running out of steps only costs distance.
const max_steps = 250_000

// Compared field by field, and less is better. A cleanout is easier at the mill than on the road.
data Cost { cleanouts: Int = 0, cleanouts_on_road: Int = 0, metres: Int = 0 }
Cost is Ordered

// The start of a route, with what it leaves in the pipe and the least cleaning that's still to
// come.
data Partial { route: List<Int>, traces: List<Text>, cost: Cost, cleanouts_due: Int = 0 }

// Finds the route with the fewest pipe cleanouts, and of those, the shortest round trip. A route
// holds positions in `orders`.
pub fn best_route(mill: Location, pipe_carried: [Text], orders: [Order]) -> List<Int> {
  claim is_permutation(result, range_list(0, orders.size))

  var outlook = Outlook.new(orders)
  var stack = best_last([start(pipe_carried, false), start(pipe_carried, true)], edit outlook)
  var best: Partial? = none
  for step in 0..max_steps + orders.size {
    invariant every each in stack { each.repeats_none(orders) }
    invariant if best is some(found) {
      found.repeats_none(orders) and found.route.size == orders.size
    }

    invariant best is not none
      or (stack.last() is some(top) and top.route.size == step and step <= orders.size)

    partial = stack.pop() else break

    // Going straight home is the least that's left to drive.
    home = partial.location(mill, orders).metres_to(mill)
    cost = Cost { ..partial.least_cleaning(), metres: partial.cost.metres + home }
    if best is some(found) and cost >= found.cost { continue }
    if partial.route.size == orders.size {
      best = Partial { ..partial, cost }
      continue
    }

    branches = partial.choices(orders).map(next => partial.unload(next, mill, orders))
    stack.append(best_last(branches, edit outlook))
  }

  // The limit on steps never leaves it without a route.
  prove best is not none
  route = (best else panic("the first descent finds a route")).route
  proof lists_each_once(route)
  route
}

// Looks ahead from each branch, and sorts them so that a stack tries the likeliest first.
fn best_last(take branches: List<Partial>, edit outlook: Outlook) -> List<Partial> {
  claim result.size == old branches.size
  claim every branch in result {
    any given in old branches { given.route == branch.route }
  }

  for edit branch in branches {
    branch.cleanouts_due = outlook.cleanouts_due(branch.route, branch.traces)
  }

  branches.sort_by(branch => (branch.least_cleaning(), branch.cost))
  branches.reverse()
  branches
}

// What's still due counts as on the road, since cleaning at the mill has a start of its own.
fn Partial.least_cleaning(self) -> Cost {
  Cost {
    cleanouts: @cost.cleanouts + @cleanouts_due,
    cleanouts_on_road: @cost.cleanouts_on_road + @cleanouts_due,
  }
}

spec fn Partial.repeats_none(self, orders: [Order]) -> Bool {
  @route.all_distinct(at => at) and every at in @route { 0 <= at < orders.size }
}

proof fn lists_each_once(route: [Int]) {
  require route.all_distinct(at => at) and every at in route { 0 <= at < route.size }
  claim is_permutation(route, range_list(0, route.size))

  pigeonhole_in_range(route, at => at, 0, route.size)
  prove every at in 0..route.size { range_list(0, route.size).count_of(at) == 1 }
}

// From the mill to each order's farm in turn, and back.
pub fn round_trip_metres(mill: Location, orders: [Order]) -> Int {
  var metres = 0, here = mill
  for order in orders {
    metres += here.metres_to(order.farm.location)
    here = order.farm.location
  }

  metres + here.metres_to(mill)
}

fn start(pipe_carried: [Text], cleans_pipe_at_mill: Bool) -> Partial {
  if cleans_pipe_at_mill {
    return Partial { route: [], traces: [], cost: Cost { cleanouts: 1 } }
  }

  Partial { route: [], traces: copy pipe_carried, cost: Cost {} }
}

fn Partial.location(self, mill: Location, orders: [Order]) -> Location {
  if @route.last() is some(last) { orders[last].farm.location } else { mill }
}

// The orders that may come next. The truck doesn't leave a farm until it has finished there.
fn Partial.choices(self, orders: [Order]) -> List<Int> {
  claim every at in result { 0 <= at < orders.size and not @route.has(at) }
  claim if @route.size < orders.size { result.size > 0 }

  prove if @route.size < orders.size {
    any at in 0..orders.size { not @route.has(at) }
  } by {
    if every at in 0..orders.size { @route.has(at) } {
      pigeonhole(range_list(0, orders.size), at => at, @route)
    }
  }

  var left = List<Int>.filled_by(orders.size, at => at)
  left.retain(at => not @route.has(at))
  last = @route.last() else return left
  here = left.filter(at => orders[at].farm.name == orders[last].farm.name)
  if here.is_empty() { left } else { here }
}

fn Partial.unload(take self, next: Int, mill: Location, orders: [Order]) -> Partial {
  claim result.route == old @route + [next]

  order = orders[next]
  is_cleaned = cleanouts.is_needed(@traces, order.feed)
  if is_cleaned { @cost.cleanouts += 1 }
  if is_cleaned and not @route.is_empty() { @cost.cleanouts_on_road += 1 }
  @cost.metres += @location(mill, orders).metres_to(order.farm.location)
  @traces = cleanouts.traces_after(@traces, is_cleaned, order.feed)
  @route.push(next)
  self
}
