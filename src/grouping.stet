// Decides which orders travel together, and on which truck. Orders are placed one at a time, the
// most urgent first. One that has a place may be moved for a later one, but never left behind.
//
// This file takes the turns, and its parts in grouping/ find the places. An order tries these ways:
// 1. placing.stet: it joins a group, or starts one. spare_trips.stet ranks the trucks for that.
// 2. making_room.stet: it takes the trip of a group whose orders can all be placed again.
// 3. swapping.stet: it joins a group that exchanges trucks with another.
//
// If that made room, the orders that wait try the same ways again. Before the turn ends,
// standing_in.stet sees that none of them was passed over for a less urgent order like it.
part grouping/making_room
part grouping/placing
part grouping/spare_trips
part grouping/standing_in
part grouping/swapping

import ./bulk { Bulk }
import ./cleanouts
import ./cooperative { Cooperative, Farm, Truck }
import ./fitting
import ./group_rules {
  Group, are_all_near, can_stand_in, has_no_spare_trip, is_near, is_outranked, keeps_to_trips,
  outranked_in_turn, passes_none_over, passes_none_over_in_turn, placed_before, places_of, trips_of,
}
import ./orders { Order }
import ./quantities { can_carry }

// Returns the groups, the most urgent first. An order that's in none of them has to wait.
pub fn group(day: Cooperative, orders: [Order]) -> List<Group> {
  claim every each in result { each.is_valid(day.trucks, orders, day.nearby_km) }
  claim keeps_to_trips(day.trucks, result)
  claim every order in 0..orders.size { places_of(order, result) <= 1 }
  claim every order in 0..orders.size {
    places_of(order, result) == 1 or has_no_spare_trip(orders[order], day.trucks, result)
  }

  // An order waits only if a more urgent one has a place for each trip that could carry it.
  claim every order in 0..orders.size {
    places_of(order, result) == 1 or is_outranked(order, orders, day.trucks, result)
  }

  claim passes_none_over(orders, result)

  limits = day.trucks.map(truck => bulk.offered_by(truck))
  var board = Board { trucks: day.trucks, limits, orders, nearby_km: day.nearby_km, groups: [] }
  var waiting = List<Int>()
  for order in 0..orders.size {
    invariant every other: Int {
      places_of(other, board.groups) + waiting.count_of(other) == Int(0 <= other < order)
    }

    invariant every other in waiting { is_outranked(other, orders, day.trucks, board.groups) }

    // No order has its turn while a spare trip could carry a more urgent one.
    invariant every other in waiting { has_no_spare_trip(orders[other], day.trucks, board.groups) }
    invariant passes_none_over(orders, board.groups)

    spec (before, asking) = (board.groups, waiting + [order])
    waiting = board.take_turn(order, waiting)
    prove every other: Int {
      places_of(other, board.groups) + waiting.count_of(other) == Int(0 <= other <= order)
    }

    prove every other: Int { places_of(other, board.groups) >= places_of(other, before) }
    prove every other in waiting { asking.has(other) }
    prove every other in 0..order {
      placed_before(other, board.groups) >= placed_before(other, before)
    }

    prove if waiting.has(order) { is_outranked(order, orders, day.trucks, board.groups) } by {
      prove every later in order..orders.size { places_of(later, board.groups) == 0 } by {
        prove places_of(later, board.groups) + waiting.count_of(later) == Int(later == order)
      }

      outranked_in_turn(order, orders, day.trucks, board.groups)
    }

    proof passes_none_over_in_turn(order, orders, before, board.groups, asking, waiting)
  }

  spec unsorted = board.groups
  groups = board.groups.sorted_by(each => each.most_urgent())
  prove every order in 0..orders.size {
    placed_before(order, groups) >= placed_before(order, unsorted)
  }

  groups
}

// `limits` has an entry for each truck.
type Board { trucks: [Truck], limits: [Bulk], orders: [Order], nearby_km: u32, groups: List<Group> }
  claim every each in @groups { each.is_valid(@trucks, @orders, @nearby_km) }
  claim keeps_to_trips(@trucks, @groups)

  // An order that has a place never loses it.
  claim every method {
    every order: Int { places_of(order, @groups) >= places_of(order, old @groups) }
  }

// It's the earlier board with just these orders added, though others may have been moved.
spec fn Board.adds(self, earlier: Board, added: [Int]) -> Bool {
  @is_same_day(earlier) and every order: Int {
    places_of(order, @groups) == places_of(order, earlier.groups) + added.count_of(order)
  }
}

spec fn Board.is_same_day(self, other: Board) -> Bool {
  identical(@trucks, other.trucks)
    and identical(@orders, other.orders)
    and @nearby_km == other.nearby_km
}

// How an order got its place. Joining a group on its own truck makes no room for the orders that
// wait, but starting a group or moving other orders may.
type Placement = refused | joined | started | added_by_moving

// What's true of a board that was offered an order, given how it was `earlier`.
spec fn Board.answers(self, earlier: Board, order: Int, placement: Placement) -> Bool {
  match placement {
    :refused => identical(self, earlier)
      and @orders.get(order) is some(refused)
      and has_no_spare_trip(refused, @trucks, @groups)
    :joined | :started => @adds(earlier, [order])
      and every truck: Int { trips_of(truck, @groups) >= trips_of(truck, earlier.groups) }
    :added_by_moving => @adds(earlier, [order])
  }
}

// Offers a place to the next order, and any room that this makes to those that wait. Returns the
// ones that wait then. Like `waiting`, they're in order of urgency.
fn Board.take_turn(edit self, order: Int, waiting: [Int]) -> List<Int> {
  proved require order < @orders.size and every other in waiting + [order] { 0 <= other <= order }
  proved require every other in waiting { has_no_spare_trip(@orders[other], @trucks, @groups) }
  proved require every other in waiting + [order] {
    places_of(other, @groups) + (waiting + [order]).count_of(other) == 1
  }

  claim @has_settled(old self, waiting + [order], result)
  claim every earlier in result {
    every later in waiting + [order] {
      if earlier < later and can_stand_in(@orders[earlier], @orders[later]) { result.has(later) }
    }
  }

  asking = waiting + [order]
  var left = match @offer(order, stuck: none) {
    :refused => return asking
    :joined => copy waiting

    // No waiting order fits the new group's truck, but one may join it after a swap.
    :started => if waiting.any(other => @find_swap(other) is not none) {
      @offer_again(waiting)
    } else {
      copy waiting
    }
    :added_by_moving => @offer_again(waiting)
  }

  // A place that was found in this turn isn't final until no more urgent order could have it. This
  // ends, since each round loads a more urgent order instead of a later one.
  while find_passed_over(left, asking, @orders) is some((earlier, later)) {
    invariant @has_settled(old self, asking, left)

    prove places_of(later, @groups) == 1
    spec (groups_before, left_before) = (@groups, left)
    at = @groups.find_where(each => each.members.has(later)) else panic("it has just got a place")
    @groups[at] = @with_stand_in(@groups[at], earlier, later)
    prove every each: Int {
      places_of(each, @groups) + Int(each == later)
        == places_of(each, groups_before) + Int(each == earlier)
    }

    _ = left.remove(left.find(earlier) else panic("it's waiting"))
    left.push(later)
    left.sort()
    prove every each: Int {
      left.count_of(each) + Int(each == earlier) == left_before.count_of(each) + Int(each == later)
    }

    prove every each: Int { left.count_of(each) <= asking.count_of(each) }
    prove every each in left { asking.has(each) }
    left = @offer_again(left)
  }

  left
}

// Those that were `asking` have each gained a place or are `left`, and no spare trip suits those.
spec fn Board.has_settled(self, earlier: Board, asking: [Int], left: [Int]) -> Bool {
  @is_same_day(earlier)
    and (every order: Int {
      left.count_of(order) <= asking.count_of(order)
        and places_of(order, @groups) + left.count_of(order)
          == places_of(order, earlier.groups) + asking.count_of(order)
    })
    and every order in left {
      @orders.get(order) is some(refused) and has_no_spare_trip(refused, @trucks, @groups)
    }
}

// Tries each way to place an order, from the one that disturbs the least. `stuck` only saves time.
// It's what `stuck_orders` returns for this board, or none if that hasn't been worked out.
fn Board.offer(edit self, order: Int, stuck: [List<Int>]?) -> Placement {
  proved require 0 <= order < @orders.size
  claim @answers(old self, order, result)

  placement = @place(order)
  if placement is not :refused { return placement }
  if @make_room(order, stuck) { return :added_by_moving }
  found = @find_swap(order) else return :refused
  @groups[found.joined] = found.larger
  @groups[found.partner] = found.moved
  :added_by_moving
}

// Gives the room that a move has freed to the orders that wait, and returns those that still do.
// Each one that gets a place may free more, so the most urgent is then asked again.
fn Board.offer_again(edit self, waiting: [Int]) -> List<Int> {
  proved require every order in waiting { 0 <= order < @orders.size }
  claim @is_same_day(old self)
  claim every order in result {
    waiting.has(order) and has_no_spare_trip(@orders[order], @trucks, @groups)
  }

  claim every order: Int {
    places_of(order, @groups) + result.count_of(order)
      == places_of(order, old @groups) + waiting.count_of(order)
  }

  if waiting.is_empty() { return [] }
  var left = copy waiting, at = 0, stuck = @stuck_orders()
  while at < left.size {
    invariant every order in left { waiting.has(order) }

    // Those before `at` were refused since the last change, so their answers still stand.
    invariant every done in 0..at { has_no_spare_trip(@orders[left[done]], @trucks, @groups) }

    if @offer(left[at], stuck) is :refused {
      at += 1
    } else {
      _ = left.remove(at)
      at = 0
      stuck = @stuck_orders()
    }
  }

  left
}
