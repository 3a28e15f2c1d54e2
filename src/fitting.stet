// Searches for which order gets each compartment, by branch and bound. An answer has an owner for
// each compartment: a position in `orders`, or none if it stays empty.
import ./cleanouts
import ./cooperative { Truck }
import ./orders { Order }
import ./quantities { capacity_kg }

// The number of ways is exponential, so a search settles for what it has after this many steps.
// Looking for any fit gets fewer, since the planner does that for many loads that it never makes.
const steps_for_any_fit = 20_000
const steps_for_best_fit = 200_000

// Finds a way to carry every order's minimum, whatever cleanouts it takes.
pub fn any_fit(truck: Truck, orders: [Order]) -> List<Int?>? {
  if orders.sum(order => order.min_kg) > truck.max_kg { return none }

  search = Search.new(truck, orders, counts_cleanouts: false)
  var stack: List<Partial> = [search.start()]
  for _ in 0..steps_for_any_fit + search.bins.size {
    partial = try stack.pop()
    if search.bound(partial) is none { continue }
    if partial.decided == search.bins.size { return partial.owners }
    stack.append(search.branches(partial))
  }

  none
}

// Improves on a known fit: the fewest cleanouts, then the most feed, then the fewest compartments.
pub fn best_fit(truck: Truck, orders: [Order], known: [Int?]) -> List<Int?> {
  search = Search.new(truck, orders, counts_cleanouts: true)
  var best = search.start()
  for bin in search.bins { best = search.decide(best, known[bin.position]) }
  var best_cost = search.bound(best) else panic("the known fit carries every minimum")

  var stack: List<Partial> = [search.start()]
  for _ in 0..steps_for_best_fit {
    partial = stack.pop() else break
    cost = search.bound(partial) else continue
    if cost >= best_cost { continue }
    if partial.decided == search.bins.size {
      best = partial
      best_cost = cost
    } else {
      stack.append(search.branches(partial))
    }
  }

  best.owners
}

// Compared field by field, and less is better.
data Cost { cleanouts: Int, unused_kg: Int, compartments: Int }
Cost is Ordered

// A compartment, as the search sees it. Its lists have an entry for each order, and "onward"
// totals cover it and the bins after it.
data Bin {
  position: Int,
  room_kg: List<Int>,
  needs_cleanout: List<Bool>,
  litres_onward: Int,
  clean_kg_onward: List<Int>,
}

// An answer in which only the first `decided` bins have been given out.
data Partial { decided: Int, owners: List<Int?>, room_kg: List<Int>, cleanouts: Int, used: Int }

// The bins go from the largest to the smallest.
data Search { orders: [Order], bins: List<Bin>, limit_kg: Int }

fn Search.new(truck: Truck, orders: [Order], counts_cleanouts: Bool) -> Search {
  positions = List.filled_by(truck.compartments.size, at => at)
  var bins = List<Bin>(), litres_onward = 0, clean_kg_onward = List.filled(orders.size, 0)
  for position in positions.sorted_by(at => (truck.compartments[at].litres, -at)) {
    compartment = truck.compartments[position]
    room_kg: List<Int> = orders.map(order => Int(capacity_kg(compartment, order.feed)))
    needs_cleanout =
      orders.map(order => counts_cleanouts and cleanouts.is_needed(compartment.carried, order.feed))
    litres_onward += compartment.litres
    for at, kg in room_kg {
      if not needs_cleanout[at] { clean_kg_onward[at] += kg }
    }

    bins.push(Bin { position, room_kg, needs_cleanout, litres_onward, clean_kg_onward })
  }

  bins.reverse()
  Search { orders, bins, limit_kg: truck.max_kg }
}

fn Search.start(self) -> Partial {
  owners = List<Int?>.filled(@bins.size, none)
  Partial { decided: 0, owners, room_kg: List.filled(@orders.size, 0), cleanouts: 0, used: 0 }
}

// Gives the next bin to an order, or leaves it empty.
fn Search.decide(self, take partial: Partial, owner: Int?) -> Partial {
  bin = @bins[partial.decided]
  partial.decided += 1
  if owner is some(at) {
    partial.owners[bin.position] = at
    partial.room_kg[at] += bin.room_kg[at]
    partial.used += 1
    if bin.needs_cleanout[at] { partial.cleanouts += 1 }
  }

  partial
}

// The ways to decide the next bin. The likeliest comes last, so that a stack tries it first: an
// order that needs no cleanout, and is furthest from its minimum.
fn Search.branches(self, partial: Partial) -> List<Partial> {
  bin = @bins[partial.decided]
  var takers = List.filled_by(@orders.size, at => at)
  takers.retain(at => partial.room_kg[at] < @orders[at].max_kg)
  takers.sort_by(at => (not bin.needs_cleanout[at], @orders[at].min_kg - partial.room_kg[at]))

  var branches: List<Partial> = [@decide(partial, none)]
  for at in takers { branches.push(@decide(partial, at)) }
  branches
}

// A cost that no way of finishing `partial` can beat, which is exact once it's finished. Returns
// none if the bins that are left can't bring every order up to its minimum.
fn Search.bound(self, partial: Partial) -> Cost? {
  var cleanouts_due = 0, bins_due = 0, litres_due = 0
  for at, order in @orders {
    lacking_kg = order.min_kg - partial.room_kg[at]
    if lacking_kg <= 0 { continue }
    largest = try @bins.get(partial.decided)
    if largest.room_kg[at] == 0 { return none }
    bins_due += lacking_kg.ceil_div(largest.room_kg[at])
    litres_due += (lacking_kg * 1000).ceil_div(order.feed.kg_per_m3)
    if litres_due > largest.litres_onward or partial.decided + bins_due > @bins.size { return none }
    if lacking_kg > largest.clean_kg_onward[at] { cleanouts_due += 1 }
  }

  Cost {
    cleanouts: partial.cleanouts + cleanouts_due,
    unused_kg: max(@limit_kg - @most_kg(partial), 0),
    compartments: partial.used + bins_due,
  }
}

// The most that the orders could take, if each bin that's left went to the order that gains most.
fn Search.most_kg(self, partial: Partial) -> Int {
  var total = 0
  for at, order in @orders { total += min(partial.room_kg[at], order.max_kg) }
  for bin in @bins[partial.decided..] {
    var gain = 0
    for at, order in @orders {
      gain = max(gain, min(bin.room_kg[at], order.max_kg - partial.room_kg[at]))
    }

    total += gain
  }

  min(total, @orders.sum(order => order.max_kg))
}
