import random
import ./cooperative { Feed }
import ./samples { Kind, order_of }

fn route(carried: List<Text>, orders: List<Order>) -> List<Int> {
  best_route(samples.mill, carried, orders)
}

fn cleaned_before(way: [Int], carried: [Text], orders: [Order]) -> List<Bool> {
  cleanouts.plan_pipe(carried, way.map(at => orders[at].feed)).cleaned_before
}

test "medicated feed goes last, even if that's a detour" {
  orders: List<Order> = [
    order_of(:dairy, 1, 1, 5, 0),
    order_of(:medicated, 1, 1, 5, 5),
    order_of(:dairy, 1, 1, 0, 5),
  ]
  expect route([], orders).last() == 1
}

test "the pipe is cleaned at the mill if that saves a cleanout on the road" {
  layer = Order {
    ..order_of(:pig, 1, 1),
    feed: Feed { name: "layer", kg_per_m3: 500, never_after: ["dairy"] },
  }

  orders: List<Order> = [order_of(:dairy, 1, 1), layer]
  found = route(["medicated"], orders)
  expect found == [1, 0]
  expect cleaned_before(found, ["medicated"], orders) == [true, false]
}

test "a farm is visited once, even if coming back would save a cleanout" {
  layer = Feed { name: "layer", kg_per_m3: 500, never_after: ["medicated"] }
  orders: List<Order> = [
    Order {
      ..order_of(:pig, 1, 1, 1),
      feed: Feed { ..layer, name: "starter", never_after: ["layer", "medicated"] },
    },
    Order { ..order_of(:pig, 1, 1, 2), feed: layer },
    order_of(:medicated, 1, 1, 1),
  ]
  expect cleaned_before([0, 1, 2], [], orders) == [false, false, false]
  expect route([], orders)[1] != 1
}

test "a load with too many orders to try every way is still routed" {
  orders = List.filled_by(25, at => order_of(Kind.all[at % 4], 1, 1, at * 7 % 11, at * 5 % 13))
  expect route([], orders).sorted() == List<Int>.filled_by(25, at => at)
}

// Returns none for a route that comes back to a farm.
fn cost_of(way: [Int], carried: [Text], orders: [Order]) -> (Int, Int, Int)? {
  in_turn = way.map(at => orders[at])
  var visits = in_turn.map(order => order.farm.name)
  visits.dedup()
  if Set.of(visits).size != visits.size { return none }

  cleaned = cleaned_before(way, carried, orders)
  (
    cleaned.count(yes => yes),
    cleaned[1..].count(yes => yes),
    round_trip_metres(samples.mill, in_turn),
  )
}

fn all_routes(size: Int, sequence: List<Int>) -> List<List<Int>> {
  if sequence.size == size { return [sequence] }

  var routes = List<List<Int>>()
  for next in 0..size {
    if not sequence.has(next) { routes.append(all_routes(size, sequence + [next])) }
  }

  routes
}

test "the search does as well as trying every route" {
  var rng = random.new(u64(each(0..200)))
  carried: List<Text> = [Kind.all[rng.below(4)].name]
  orders = List.filled_by(
    1 + rng.below(5),
    _ => order_of(Kind.all[rng.below(4)], 1, 1, rng.below(4), rng.below(3)),
  )
  least = all_routes(orders.size, []).filter_map(way => cost_of(way, carried, orders)).min()
  found = route(carried, orders)
  expect found.sorted() == List<Int>.filled_by(orders.size, at => at)
  expect cost_of(found, carried, orders) == least
}

test "a long route needs no more cleaning than one that's known to work" {
  var rng = random.new(u64(each(0..40)))
  count = 9 + rng.below(8)
  cleaned_at = List.filled_by(rng.below(3), _ => rng.below(count))

  // A feed may follow those since the last cleanout, and perhaps no others. The pipe has feed -1.
  var orders = List<Order>(), since = -1, east = 17
  for at in 0..count {
    if cleaned_at.has(at) { since = at }
    others = List<Int>
      .filled_by(count + 1, other => other - 1)
      .filter(other => other < since or other > at)
    never_after = others.filter_map(other => if rng.below(8) == 0 { "feed {other}" } else { none })
    if rng.below(5) > 0 { east = at * 7 % 17 }
    feed = Feed { name: "feed {at}", kg_per_m3: 500, never_after }
    orders.push(Order { ..order_of(:pig, 1, 1, east, east * east % 7), feed })
  }

  carried: List<Text> = ["feed -1"]
  known = cost_of(List<Int>.filled_by(count, at => at), carried, orders)
    else panic("a farm is visited once")
  rng.shuffle(edit orders)
  expect cost_of(route(carried, orders), carried, orders) is some(found)
    and (found.0, found.1) <= (known.0, known.1)
}
