// Gives out the compartments one at a time, from the largest, and drops each branch that can't beat
// what it has found. It works on any truck, but may run out of steps before it has tried them all.
part fuller_fit

import ../cleanouts
import ../cooperative { Feed, Truck }
import ../orders { Order }
import ../quantities { capacity_kg, is_fit, litres_for, room_for, room_in }
import ./exact_fit

// The number of ways is exponential, so a search stops after this many steps.
// A first fit gets fewer, since the planner does that for many loads that it never makes.
const steps_for_first_fit = 20_000
const steps_to_improve = 200_000

// The first way that it finds to carry every order's minimum, whatever cleanouts that takes. None
// may only mean that it ran out of steps.
pub fn first_fit(truck: Truck, orders: [Order]) -> List<Int?>? {
  proved require orders.sum(order => order.min_kg) <= truck.max_kg
  claim if result is some(owners) { is_fit(truck, orders, owners) }

  search = Search.new(truck, orders, counts_cleanouts: false)
  var stack: List<Partial> = [search.start()]
  for _ in 0..steps_for_first_fit + search.bins.size {
    invariant every each in stack { search.is_consistent(each) }

    partial = try stack.pop()
    if search.bound(partial) is none { continue }
    if partial.decided == search.bins.size { return partial.owners }
    stack.append(search.branches(partial))
  }

  none
}

pub data Improved { owners: List<Int?>, cleanouts: Int }

// Looks for a fit with a lower Cost than a known one. Of equals, the one that it had first stays.
pub fn improve(truck: Truck, orders: [Order], known: [Int?]) -> Improved {
  proved require is_fit(truck, orders, known)
  claim is_fit(truck, orders, result.owners)

  search = Search.new(truck, orders, counts_cleanouts: true)
  var best = search.start()
  for at, bin in search.bins {
    invariant search.is_consistent(best) and best.decided == at
    invariant every done in 0..at {
      best.owners[search.bins[done].position] == known[search.bins[done].position]
    }

    best = search.decide(best, known[bin.position])
  }

  proof pigeonhole_in_range(search.bins, bin => bin.position, 0, search.bins.size)
  prove best.owners == known

  // So `bound` accepts it, and this can't panic.
  prove every at in 0..orders.size { orders[at].min_kg <= best.room_kg[at] }
  var best_cost = search.bound(best) else panic("the known fit carries every minimum")

  var stack: List<Partial> = [search.start()]
  for _ in 0..steps_to_improve {
    invariant every each in stack { search.is_consistent(each) }
    invariant is_fit(truck, orders, best.owners)

    partial = stack.pop() else break
    cost = search.bound(partial) else continue
    if cost >= best_cost { continue }
    if partial.decided == search.bins.size {
      best = partial
      best_cost = cost
    } else {
      stack.append(search.branches(partial))
    }
  }

  Improved { owners: best.owners, cleanouts: best.cleanouts }
}

// Compared field by field, and less is better.
data Cost { cleanouts: Int, unused_kg: Int, compartments: Int }
Cost is Ordered

// A compartment, as the search sees it. Its lists have an entry for each order, and "onward"
// totals cover it and the bins after it.
data Bin {
  position: Int,
  litres: Int,
  room_kg: List<Int>,
  needs_cleanout: List<Bool>,
  litres_onward: Int,
  clean_kg_onward: List<Int>,
}

// An answer in which only the first `decided` bins have been given out.
data Partial { decided: Int, owners: List<Int?>, room_kg: List<Int>, cleanouts: Int, used: Int }

// The bins go from the largest to the smallest.
type Search { truck: read Truck, orders: [Order], bins: List<Bin> }
  claim @bins.size == @truck.compartments.size and @bins.all_distinct(bin => bin.position)
  claim every bin in @bins { is_bin_of(bin, @truck, @orders) }

spec fn is_bin_of(bin: Bin, truck: Truck, orders: [Order]) -> Bool {
  0 <= bin.position < truck.compartments.size
    and bin.room_kg.size == orders.size
    and every at in 0..orders.size {
      bin.room_kg[at] == room_in(truck, bin.position, orders[at].feed)
    }
}

// The room that it has counted is the room that it has given out.
spec fn Search.is_consistent(self, partial: Partial) -> Bool {
  0 <= partial.decided <= @bins.size
    and partial.owners.size == @bins.size
    and partial.room_kg.size == @orders.size
    and (every at in partial.decided..@bins.size { partial.owners[@bins[at].position] is none })
    and every at in 0..@orders.size {
      partial.room_kg[at] == room_for(at, @orders[at].feed, @truck, partial.owners)
    }
}

fn Search.new(truck: Truck, orders: [Order], counts_cleanouts: Bool) -> Search {
  claim identical(result.truck, truck) and identical(result.orders, orders)

  positions = List.filled_by(truck.compartments.size, at => at)
  var bins = List<Bin>(), litres_onward = 0, clean_kg_onward = List.filled(orders.size, 0)
  by_size = positions.sorted_by(at => (truck.compartments[at].litres, -at))
  for done, position in by_size {
    invariant bins.size == done and every at in 0..done {
      bins[at].position == by_size[at] and is_bin_of(bins[at], truck, orders)
    }

    compartment = truck.compartments[position]
    room_kg: List<Int> = orders.map(order => Int(capacity_kg(compartment, order.feed)))
    needs_cleanout =
      orders.map(order => counts_cleanouts and cleanouts.is_needed(compartment.carried, order.feed))
    litres_onward += compartment.litres
    for at, kg in room_kg {
      if not needs_cleanout[at] { clean_kg_onward[at] += kg }
    }

    bins.push(Bin {
      position,
      litres: compartment.litres,
      room_kg,
      needs_cleanout,
      litres_onward,
      clean_kg_onward,
    })
  }

  bins.reverse()
  Search { truck, orders, bins }
}

fn Search.start(self) -> Partial {
  claim @is_consistent(result) and result.decided == 0

  owners = List<Int?>.filled(@bins.size, none)
  Partial { decided: 0, owners, room_kg: List.filled(@orders.size, 0), cleanouts: 0, used: 0 }
}

// Gives the next bin to an order, or leaves it empty.
fn Search.decide(self, take partial: Partial, owner: Int?) -> Partial {
  proved require @is_consistent(partial) and partial.decided < @bins.size
  claim @is_consistent(result) and result.decided == old partial.decided + 1
  claim result.owners
    == (old partial.owners).with_item_at(@bins[old partial.decided].position, owner)

  bin = @bins[partial.decided]
  partial.decided += 1
  if owner is some(at) {
    prove every each in 0..@orders.size {
      room_for(each, @orders[each].feed, @truck, partial.owners.with_item_at(bin.position, owner))
        == partial.room_kg[each] + if each == at { bin.room_kg[each] } else { 0 }
    } by {
      adds_room(each, @orders[each].feed, @truck, partial.owners, bin.position, at)
    }

    partial.owners[bin.position] = at
    partial.room_kg[at] += bin.room_kg[at]
    partial.used += 1
    if bin.needs_cleanout[at] { partial.cleanouts += 1 }
  }

  partial
}

proof fn adds_room(owner: Int, feed: Feed, truck: Truck, owners: [Int?], at: Int, taker: Int) {
  require 0 <= at < owners.size and owners[at] is none
  claim room_for(owner, feed, truck, owners.with_item_at(at, taker))
    == room_for(owner, feed, truck, owners)
      + if owner == taker { room_in(truck, at, feed) } else { 0 }
}

// The ways to decide the next bin. The likeliest comes last, so that a stack tries it first: an
// order that needs no cleanout, and is furthest from its minimum.
fn Search.branches(self, partial: Partial) -> List<Partial> {
  proved require @is_consistent(partial) and partial.decided < @bins.size
  claim every branch in result { @is_consistent(branch) }

  bin = @bins[partial.decided]
  var takers = List.filled_by(@orders.size, at => at)
  takers.retain(at => partial.room_kg[at] < @orders[at].max_kg)
  takers.sort_by(at => (not bin.needs_cleanout[at], @orders[at].min_kg - partial.room_kg[at]))

  var branches: List<Partial> = [@decide(partial, none)]
  for at in takers { branches.push(@decide(partial, at)) }
  branches
}

// A cost that no way of finishing `partial` can beat, which is exact once it's finished. Returns
// none if the bins that are left can't bring every order up to its minimum.
fn Search.bound(self, partial: Partial) -> Cost? {
  proved require @is_consistent(partial)
  claim if partial.decided == @bins.size {
    (result is not none)
      == every at in 0..@orders.size { @orders[at].min_kg <= partial.room_kg[at] }
  }

  var cleanouts_due = 0, bins_due = 0, litres_due = 0
  for at, order in @orders {
    lacking_kg = order.min_kg - partial.room_kg[at]
    if lacking_kg <= 0 { continue }
    largest = try @bins.get(partial.decided)
    if largest.room_kg[at] == 0 { return none }
    bins_due += lacking_kg.ceil_div(largest.room_kg[at])
    litres_due += litres_for(lacking_kg, order.feed)
    if litres_due > largest.litres_onward or partial.decided + bins_due > @bins.size { return none }
    if lacking_kg > largest.clean_kg_onward[at] { cleanouts_due += 1 }
  }

  Cost {
    cleanouts: partial.cleanouts + cleanouts_due,
    unused_kg: max(@truck.max_kg - @most_kg(partial), 0),
    compartments: partial.used + bins_due,
  }
}

// The most that the orders could take, if each bin that's left went to the order that gains most.
fn Search.most_kg(self, partial: Partial) -> Int {
  var total = 0
  for at, order in @orders { total += min(partial.room_kg[at], order.max_kg) }
  for bin in @bins[partial.decided..] {
    var gain = 0
    for at, order in @orders {
      gain = max(gain, min(bin.room_kg[at], order.max_kg - partial.room_kg[at]))
    }

    total += gain
  }

  min(total, @orders.sum(order => order.max_kg))
}
