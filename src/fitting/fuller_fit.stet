// Settles the most feed that a small truck can carry, with no limit on steps. To work out the least
// cost of finishing a partial answer, it serves the orders one after another. Of all the ways to
// share a set of bins among the orders so far, only the best matters to the rest. A set is an Int
// here, with a bit for each bin that's undecided.
part of branch_and_bound

// Whether a fit with the fewest cleanouts, which are `cleaned`, carries more than `kg`. If so, it
// returns the one that `improve` would find with no limit on its steps.
pub fn fuller_fit(truck: Truck, orders: [Order], cleaned: Int, kg: Int) -> List<Int?>? {
  proved require truck.compartments.size <= exact_fit.most_compartments
  proved require orders.sum(order => order.min_kg) <= truck.max_kg
  claim if result is some(owners) { is_fit(truck, orders, owners) }

  if kg == min(truck.max_kg, orders.sum(order => order.max_kg)) { return none }

  count = truck.compartments.size
  search = Search.new(truck, orders, counts_cleanouts: true)
  limit = Cost { cleanouts: cleaned, unused_kg: truck.max_kg - kg - 1, compartments: count }
  var partial = search.start()
  least = try search.least_cost(partial, limit)
  while partial.decided < count {
    branches = search.branches(partial)
    partial = branches.last_where(branch => search.least_cost(branch, least) is not none)
      else panic("one of the branches has the least cost")
  }

  if search.bound(partial) is none { panic("the least cost is that of a fit") }
  partial.owners
}

// What the orders so far have cost and gained.
data Tally { cleanouts: Int, kg: Int }

fn Tally.beats(self, other: Tally) -> Bool {
  @cleanouts < other.cleanouts or (@cleanouts == other.cleanouts and @kg > other.kg)
}

// Returns none if the least cost is above `limit`, whose cleanouts have to be the fewest possible.
fn Search.least_cost(self, partial: Partial, limit: Cost) -> Cost? {
  bins = @bins[partial.decided..]
  needs = List
    .filled_by(@orders.size, at => Need.of(@orders[at], at, partial, bins))
    .sorted_by(need => -need.kg_per_m3)
  var tallies = List<Tally?>.filled(1 << bins.size, none)
  tallies[0] = Tally { cleanouts: partial.cleanouts, kg: needs.sum(need => need.given_kg) }
  for turn, need in needs {
    var serving = Serving {
      need,
      most_cleanouts: limit.cleanouts,
      tallies: List.filled(tallies.size, none),
    }

    for taken, each in tallies {
      tally = each else continue
      more_kg = most_gain(needs[turn..], bins, taken) else continue
      if @truck.max_kg - tally.kg - more_kg > limit.unused_kg { continue }
      serving.finish(taken, 0, tally)
      if need.most_kg > 0 { serving.add(tallies.size - 1 - taken, taken, 0, tally) }
    }

    tallies = take serving.tallies
  }

  var least: Cost? = none
  for taken, each in tallies {
    tally = each else continue
    cost = Cost {
      cleanouts: tally.cleanouts,
      unused_kg: max(@truck.max_kg - tally.kg, 0),
      compartments: partial.used + Int(u32(taken).count_ones()),
    }

    if cost <= (least else limit) { least = cost }
  }

  least
}

// An order that has `given_kg` so far. It must get room for `least_kg` more, and can use `most_kg`.
// `room_kg` has an entry for each undecided bin, and `dirty` is the set that it would need cleaned.
data Need {
  kg_per_m3: Int,
  given_kg: Int,
  least_kg: Int,
  most_kg: Int,
  least_bins: Int,
  least_litres: Int,
  most_litres: Int,
  room_kg: List<Int>,
  dirty: Int,
}

fn Need.of(order: Order, at: Int, partial: Partial, bins: [Bin]) -> Need {
  given_kg = min(partial.room_kg[at], order.max_kg)
  least_kg = max(order.min_kg - given_kg, 0)
  most_kg = order.max_kg - given_kg

  // Even the largest bins would take `least_bins` to hold it.
  var dirty = 0, least_bins = 0, largest_kg = 0
  for bit, bin in bins {
    dirty += Int(bin.needs_cleanout[at]) << bit
    least_bins += Int(largest_kg < least_kg)
    largest_kg += bin.room_kg[at]
  }

  smallest_litres = bins[bins.size - least_bins..].sum(bin => bin.litres)
  Need {
    kg_per_m3: order.feed.kg_per_m3,
    given_kg,
    least_kg,
    most_kg,
    least_bins,
    least_litres: max(litres_for(least_kg, order.feed), smallest_litres),
    most_litres: most_kg * 1000 / order.feed.kg_per_m3,
    room_kg: bins.map(bin => bin.room_kg[at]),
    dirty,
  }
}

// A gain that these orders, the densest first, can't beat with the bins that aren't `taken`.
// Returns none if those plainly can't bring them all up to their minimums.
fn most_gain(needs: [Need], bins: [Bin], taken: Int) -> Int? {
  var litres_left = 0, count_left = 0, densest_kg = 0
  for at, bin in bins {
    if (taken & (1 << at)) != 0 { continue }
    litres_left += bin.litres
    count_left += 1
    densest_kg += needs[0].room_kg[at]
  }

  for need in needs {
    litres_left -= need.least_litres
    count_left -= need.least_bins
  }

  if litres_left < 0 or count_left < 0 { return none }

  // Suppose that the litres could be divided freely. Rounding is always in the orders' favor.
  var kg = 0
  for need in needs {
    extra = min(litres_left, max(need.most_litres - need.least_litres, 0))
    litres_left -= extra
    kg += min(need.most_kg, ((need.least_litres + extra + 1) * need.kg_per_m3).ceil_div(1000))
  }

  min(kg, densest_kg)
}

// One order's turn. `tallies` has the best so far for each set, once the order has been served.
type Serving { need: read Need, most_cleanouts: Int, tallies: List<Tally?> }

// Tries each way to give the order more of the `open` bins, when it has `room_kg` in some of those
// that are `taken`. `tally` has its cleanouts, but not yet its feed.
fn Serving.add(edit self, open: Int, taken: Int, room_kg: Int, tally: Tally) {
  var left = if tally.cleanouts < @most_cleanouts { open } else { open & ~@need.dirty }
  while left != 0 {
    at = Int(u32(left).trailing_zeros())
    left -= 1 << at
    with_bin = Tally { ..tally, cleanouts: tally.cleanouts + ((@need.dirty >> at) & 1) }
    more_kg = room_kg + @need.room_kg[at]
    @finish(taken + (1 << at), more_kg, with_bin)
    if more_kg < @need.most_kg and left != 0 { @add(left, taken + (1 << at), more_kg, with_bin) }
  }
}

// Ends the order's turn with this much room, if that's enough.
inline fn Serving.finish(edit self, taken: Int, room_kg: Int, tally: Tally) {
  if room_kg < @need.least_kg { return }
  served = Tally { ..tally, kg: tally.kg + min(room_kg, @need.most_kg) }
  if @tallies[taken] is some(rival) and not served.beats(rival) { return }
  @tallies[taken] = served
}
