// Decides which orders travel together, and on which truck. Orders are placed one at a time, the
// most urgent first. One that has a place may be moved for a later one, but never left behind.
import ./bulk { Bulk }
import ./cleanouts
import ./cooperative { Cooperative, Farm, Truck }
import ./fitting
import ./group_rules {
  Group, are_all_near, can_stand_in, has_no_spare_trip, is_near, is_outranked, keeps_to_trips,
  outranked_in_turn, passes_none_over, passes_none_over_in_turn, placed_before, places_of, trips_of,
}
import ./orders { Order }
import ./quantities { can_carry }

fn are_nearby(a: Farm, b: Farm, nearby_km: u32) -> Bool {
  claim if result { is_near(a, b, nearby_km) and is_near(b, a, nearby_km) }

  a.location.metres_to(b.location) <= Int(nearby_km) * 1000
}

// Returns the groups, the most urgent first. An order that's in none of them has to wait.
pub fn group(day: Cooperative, orders: [Order]) -> List<Group> {
  claim every each in result { each.is_valid(day.trucks, orders, day.nearby_km) }
  claim keeps_to_trips(day.trucks, result)
  claim every order in 0..orders.size { places_of(order, result) <= 1 }
  claim every order in 0..orders.size {
    places_of(order, result) == 1 or has_no_spare_trip(orders[order], day.trucks, result)
  }

  // An order waits only if a more urgent one has a place for each trip that could carry it.
  claim every order in 0..orders.size {
    places_of(order, result) == 1 or is_outranked(order, orders, day.trucks, result)
  }

  claim passes_none_over(orders, result)

  limits = day.trucks.map(truck => bulk.offered_by(truck))
  var board = Board { trucks: day.trucks, limits, orders, nearby_km: day.nearby_km, groups: [] }
  var waiting = List<Int>()
  for order in 0..orders.size {
    invariant every other: Int {
      places_of(other, board.groups) + waiting.count_of(other) == Int(0 <= other < order)
    }

    invariant every other in waiting { is_outranked(other, orders, day.trucks, board.groups) }

    // No order has its turn while a spare trip could carry a more urgent one.
    invariant every other in waiting { has_no_spare_trip(orders[other], day.trucks, board.groups) }
    invariant passes_none_over(orders, board.groups)

    spec (before, asking) = (board.groups, waiting + [order])
    waiting = board.take_turn(order, waiting)
    prove every other: Int {
      places_of(other, board.groups) + waiting.count_of(other) == Int(0 <= other <= order)
    }

    prove every other: Int { places_of(other, board.groups) >= places_of(other, before) }
    prove every other in waiting { asking.has(other) }
    prove every other in 0..order {
      placed_before(other, board.groups) >= placed_before(other, before)
    }

    prove if waiting.has(order) { is_outranked(order, orders, day.trucks, board.groups) } by {
      prove every later in order..orders.size { places_of(later, board.groups) == 0 } by {
        prove places_of(later, board.groups) + waiting.count_of(later) == Int(later == order)
      }

      outranked_in_turn(order, orders, day.trucks, board.groups)
    }

    proof passes_none_over_in_turn(order, orders, before, board.groups, asking, waiting)
  }

  spec unsorted = board.groups
  groups = board.groups.sorted_by(each => each.most_urgent())
  prove every order in 0..orders.size {
    placed_before(order, groups) >= placed_before(order, unsorted)
  }

  groups
}

// `limits` has an entry for each truck.
type Board { trucks: [Truck], limits: [Bulk], orders: [Order], nearby_km: u32, groups: List<Group> }
  claim every each in @groups { each.is_valid(@trucks, @orders, @nearby_km) }
  claim keeps_to_trips(@trucks, @groups)

  // An order that has a place never loses it.
  claim every method {
    every order: Int { places_of(order, @groups) >= places_of(order, old @groups) }
  }

// It's the earlier board with just these orders added, though others may have been moved.
spec fn Board.adds(self, earlier: Board, added: [Int]) -> Bool {
  @is_same_day(earlier) and every order: Int {
    places_of(order, @groups) == places_of(order, earlier.groups) + added.count_of(order)
  }
}

spec fn Board.is_same_day(self, other: Board) -> Bool {
  identical(@trucks, other.trucks)
    and identical(@orders, other.orders)
    and @nearby_km == other.nearby_km
}

// How an order got its place. Joining a group on its own truck makes no room for the orders that
// wait, but starting a group or moving other orders may.
type Placement = refused | joined | started | added_by_moving

// What's true of a board that was offered an order, given how it was `earlier`.
spec fn Board.answers(self, earlier: Board, order: Int, placement: Placement) -> Bool {
  match placement {
    :refused => identical(self, earlier)
      and @orders.get(order) is some(refused)
      and has_no_spare_trip(refused, @trucks, @groups)
    :joined | :started => @adds(earlier, [order])
      and every truck: Int { trips_of(truck, @groups) >= trips_of(truck, earlier.groups) }
    :added_by_moving => @adds(earlier, [order])
  }
}

// Offers a place to the next order, and any room that this makes to those that wait. Returns the
// ones that wait then. Like `waiting`, they're in order of urgency.
fn Board.take_turn(edit self, order: Int, waiting: [Int]) -> List<Int> {
  proved require order < @orders.size and every other in waiting + [order] { 0 <= other <= order }
  proved require every other in waiting { has_no_spare_trip(@orders[other], @trucks, @groups) }
  proved require every other in waiting + [order] {
    places_of(other, @groups) + (waiting + [order]).count_of(other) == 1
  }

  claim @has_settled(old self, waiting + [order], result)
  claim every earlier in result {
    every later in waiting + [order] {
      if earlier < later and can_stand_in(@orders[earlier], @orders[later]) { result.has(later) }
    }
  }

  asking = waiting + [order]
  var left = match @offer(order, stuck: none) {
    :refused => return asking
    :joined => copy waiting

    // No waiting order fits the new group's truck, but one may join it after a swap.
    :started => if waiting.any(other => @find_swap(other) is not none) {
      @offer_again(waiting)
    } else {
      copy waiting
    }
    :added_by_moving => @offer_again(waiting)
  }

  // A place that was found in this turn isn't final until no more urgent order could have it. This
  // ends, since each round loads a more urgent order instead of a later one.
  while find_passed_over(left, asking, @orders) is some((earlier, later)) {
    invariant @has_settled(old self, asking, left)

    prove places_of(later, @groups) == 1
    spec (groups_before, left_before) = (@groups, left)
    at = @groups.find_where(each => each.members.has(later)) else panic("it has just got a place")
    @groups[at] = @with_stand_in(@groups[at], earlier, later)
    prove every each: Int {
      places_of(each, @groups) + Int(each == later)
        == places_of(each, groups_before) + Int(each == earlier)
    }

    _ = left.remove(left.find(earlier) else panic("it's waiting"))
    left.push(later)
    left.sort()
    prove every each: Int {
      left.count_of(each) + Int(each == earlier) == left_before.count_of(each) + Int(each == later)
    }

    prove every each: Int { left.count_of(each) <= asking.count_of(each) }
    prove every each in left { asking.has(each) }
    left = @offer_again(left)
  }

  left
}

// Those that were `asking` have each gained a place or are `left`, and no spare trip suits those.
spec fn Board.has_settled(self, earlier: Board, asking: [Int], left: [Int]) -> Bool {
  @is_same_day(earlier)
    and (every order: Int {
      left.count_of(order) <= asking.count_of(order)
        and places_of(order, @groups) + left.count_of(order)
          == places_of(order, earlier.groups) + asking.count_of(order)
    })
    and every order in left {
      @orders.get(order) is some(refused) and has_no_spare_trip(refused, @trucks, @groups)
    }
}

// Finds the most urgent order that's `left` while a later one like it has got a place, and the
// least urgent such one. Both are among those that were `asking`.
fn find_passed_over(left: [Int], asking: [Int], orders: [Order]) -> (Int, Int)? {
  proved require every order in left + asking { 0 <= order < orders.size }
  claim if result is some((earlier, later)) {
    left.has(earlier)
      and asking.has(later)
      and not left.has(later)
      and can_stand_in(orders[earlier], orders[later])
  }

  claim if result is none {
    every earlier in left {
      every later in asking {
        if earlier < later and can_stand_in(orders[earlier], orders[later]) { left.has(later) }
      }
    }
  }

  waits = Set.of(left)
  placed = asking.filter(order => not waits.has(order))
  for earlier in left {
    found =
      placed.last_where(later => earlier < later and is_stand_in(orders[earlier], orders[later]))
    if found is some(later) { return (earlier, later) }
  }

  none
}

fn is_stand_in(order: Order, other: Order) -> Bool {
  claim result == can_stand_in(order, other)

  order.min_kg <= other.min_kg
    and order.farm.name == other.farm.name
    and order.farm.location.is_same(other.farm.location)
    and order.feed == other.feed
}

// The same group with one order in the place of another, whose compartments it takes.
fn Board.with_stand_in(self, group: Group, order: Int, other: Int) -> Group {
  proved require group.is_valid(@trucks, @orders, @nearby_km) and group.members.count_of(other) == 1
  proved require 0 <= order < @orders.size and can_stand_in(@orders[order], @orders[other])
  claim result.is_valid(@trucks, @orders, @nearby_km) and result.truck == group.truck
  claim every each: Int {
    result.members.count_of(each) + Int(each == other)
      == group.members.count_of(each) + Int(each == order)
  }

  var members = copy group.members
  at = members.find(other) else panic("it's in the group")
  members[at] = order
  prove every each in 0..members.size { each == at or group.members[each] != other }
  prove every a in 0..members.size {
    every b in 0..members.size {
      a == b
        or members[a] == members[b]
        or is_near(@orders[members[a]].farm, @orders[members[b]].farm, @nearby_km)
    }
  } by {
    prove identical(@orders[members[a]].farm, @orders[group.members[a]].farm)
    prove identical(@orders[members[b]].farm, @orders[group.members[b]].farm)
  }

  Group(group.truck, members, group.owners, @orders)
}

// Tries each way to place an order, from the one that disturbs the least. `stuck` only saves time.
// It's what `stuck_orders` returns for this board, or none if that hasn't been worked out.
fn Board.offer(edit self, order: Int, stuck: [List<Int>]?) -> Placement {
  proved require 0 <= order < @orders.size
  claim @answers(old self, order, result)

  placement = @place(order)
  if placement is not :refused { return placement }
  if @make_room(order, stuck) { return :added_by_moving }
  found = @find_swap(order) else return :refused
  @groups[found.joined] = found.larger
  @groups[found.partner] = found.moved
  :added_by_moving
}

// Gives the room that a move has freed to the orders that wait, and returns those that still do.
// Each one that gets a place may free more, so the most urgent is then asked again.
fn Board.offer_again(edit self, waiting: [Int]) -> List<Int> {
  proved require every order in waiting { 0 <= order < @orders.size }
  claim @is_same_day(old self)
  claim every order in result {
    waiting.has(order) and has_no_spare_trip(@orders[order], @trucks, @groups)
  }

  claim every order: Int {
    places_of(order, @groups) + result.count_of(order)
      == places_of(order, old @groups) + waiting.count_of(order)
  }

  if waiting.is_empty() { return [] }
  var left = copy waiting, at = 0, stuck = @stuck_orders()
  while at < left.size {
    invariant every order in left { waiting.has(order) }

    // Those before `at` were refused since the last change, so their answers still stand.
    invariant every done in 0..at { has_no_spare_trip(@orders[left[done]], @trucks, @groups) }

    if @offer(left[at], stuck) is :refused {
      at += 1
    } else {
      _ = left.remove(at)
      at = 0
      stuck = @stuck_orders()
    }
  }

  left
}

// Where an order can go. `group` has it, and replaces the one `at` that position, or else is new.
data Place { at: Int?, group: Group }

spec fn Board.has_place(self, place: Place, order: Int) -> Bool {
  place.group.is_valid(@trucks, @orders, @nearby_km) and match place.at {
    some(at) => @groups.get(at) is some(smaller)
      and place.group.members == smaller.members + [order]
      and (place.group.truck == smaller.truck or @is_spare(place.group.truck))
    none => place.group.members == [order] and @is_spare(place.group.truck)
  }
}

// What taking a place did to the groups.
type Change = pushed | replaced(at: Int, smaller: Group)

fn Place.apply(take self, edit groups: List<Group>) -> Change {
  at = @at else {
    groups.push(@group)
    return :pushed
  }

  :replaced(at, replace(edit groups[at], @group))
}

fn Change.undo(take self, edit groups: List<Group>) {
  match take self {
    :pushed => _ = groups.pop()
    :replaced(at, smaller) => groups[at] = smaller
  }
}

// Finds the nearest group that can take an order, on another truck if need be, or else a new group.
fn Board.find_place(self, order: Int) -> Place? {
  proved require 0 <= order < @orders.size
  claim if result is some(found) {
    @has_place(found, order)
  } else {
    has_no_spare_trip(@orders[order], @trucks, @groups)
  }

  spare = @spare_trucks()
  for at in @groups_near(order, spare.map(each => @limits[each.truck])) {
    members = @groups[at].members + [order]
    if (@fit(@groups[at].truck, members) else @fit_spare_trip(members, spare)) is some(larger) {
      return Place { at, group: larger }
    }
  }

  Place { at: none, group: try @fit_spare_trip([order], spare) }
}

fn Board.place(edit self, order: Int) -> Placement {
  proved require 0 <= order < @orders.size
  claim @answers(old self, order, result)

  found = @find_place(order) else return :refused
  match found.apply(edit @groups) {
    :pushed => :started
    :replaced(at, smaller) if @groups[at].truck == smaller.truck => :joined
    :replaced(_, _) => :added_by_moving
  }
}

// For each group, the orders that would have to stay on its truck if it gave up its trip. Only its
// first orders count, up to one that could go somewhere else. `place_all` takes them in that order,
// and once one has left, the board has changed, which may open a place for any that follow.
fn Board.stuck_orders(self) -> List<List<Int>> {
  spare = @spare_trucks()
  @groups.map(each => {
    count = each.members.find_where(order => @can_leave(order, spare)) else each.members.size
    copy each.members[..count]
  })
}

// Whether a spare trip or another group could take an order that has a place.
fn Board.can_leave(self, order: Int, spare: [SpareTruck]) -> Bool {
  proved require 0 <= order < @orders.size and @are_spare_trucks(spare)

  spare.any(each => @fit(each.truck, [order]) is not none) or @groups_near(order, []).any(at => {
    other = @groups[at]
    not other.members.has(order) and @fit(other.truck, other.members + [order]) is not none
  })
}

// Whether these orders of a group might stay on its truck if another order joined them.
fn Board.may_share(self, truck: Int, members: [Int], order: Int) -> Bool {
  require every each in members + [order] { 0 <= each < @orders.size }

  needed = bulk.needed_by(members, @orders).plus(bulk.needed_by([order], @orders))
  needed.is_within(@limits[truck])
    and members.all(other => are_nearby(@orders[other].farm, @orders[order].farm, @nearby_km))
    and fitting.may_fit(@trucks[truck], members + [order], @orders)
}

// Gives an order the trip of a group whose orders can all be placed again. Without this, small
// orders could hold the only truck that a large one fits. Changes nothing if it returns false.
fn Board.make_room(edit self, order: Int, stuck: [List<Int>]?) -> Bool {
  proved require 0 <= order < @orders.size
  claim if result { @adds(old self, [order]) } else { identical(self, old self) }

  for at in 0..@groups.size {
    // Stuck orders can only follow this one, and no spare trip can carry it.
    if stuck is some(staying) and not @may_share(@groups[at].truck, staying[at], order) { continue }

    alone = @fit(@groups[at].truck, [order]) else continue
    displaced = replace(edit @groups[at], alone)
    if @place_all(displaced.members) { return true }
    @groups[at] = displaced
  }

  false
}

// Changes nothing if it returns false. Most tries fail, so it undoes its own changes, which is much
// quicker than keeping a copy of the groups.
fn Board.place_all(edit self, members: [Int]) -> Bool {
  proved require every order in members { 0 <= order < @orders.size }
  claim if result { @adds(old self, members) } else { identical(self, old self) }

  order = members.first() else return true
  found = @find_place(order) else return false
  change = found.apply(edit @groups)
  if @place_all(members[1..]) { return true }
  change.undo(edit @groups)
  false
}

// The groups at `joined` and `partner` exchange trucks, and become `larger` and `moved`.
data Swap { joined: Int, larger: Group, partner: Int, moved: Group }

// Each keeps all of its orders, the first gains this one, and both keep the rules of a group.
spec fn Board.allows(self, swap: Swap, order: Int) -> Bool {
  joined = @groups.get(swap.joined) else return false
  partner = @groups.get(swap.partner) else return false
  joined.truck != partner.truck
    and swap.larger.truck == partner.truck
    and swap.larger.members == joined.members + [order]
    and swap.larger.is_valid(@trucks, @orders, @nearby_km)
    and swap.moved.truck == joined.truck
    and swap.moved.members == partner.members
    and swap.moved.is_valid(@trucks, @orders, @nearby_km)
}

// Finds the nearest group that can take an order by swapping trucks with another. Its partner is on
// the first truck that will do, and is the least urgent there that will.
fn Board.find_swap(self, order: Int) -> Swap? {
  proved require 0 <= order < @orders.size
  claim if result is some(found) { @allows(found, order) }

  positions = List.filled_by(@groups.size, at => at)
  partners = positions.sorted_by(at => (@groups[at].truck, -@groups[at].most_urgent()))
  for joined in @groups_near(order, @limits) {
    truck = @groups[joined].truck
    members = @groups[joined].members + [order]
    needed = bulk.needed_by(members, @orders)
    for partner in partners {
      other = @groups[partner]

      // Few swaps work, so both halves pass the quicker tests before either is fitted.
      may_swap = other.truck != truck
        and needed.is_within(@limits[other.truck])
        and other.needs.is_within(@limits[truck])
        and fitting.may_fit(@trucks[truck], other.members, @orders)
        and fitting.may_fit(@trucks[other.truck], members, @orders)
      if not may_swap { continue }
      moved = @fit(truck, other.members) else continue
      larger = @fit(other.truck, members) else continue
      return Swap { joined, larger, partner, moved }
    }
  }

  none
}

// The groups in which every farm is near this order's, the closest first. It leaves out those that
// are plainly too full for their own truck and for `other_limits`, which on a busy day saves
// measuring most of the distances.
fn Board.groups_near(self, order: Int, other_limits: [Bulk]) -> List<Int> {
  proved require 0 <= order < @orders.size
  claim every at in result {
    0 <= at < @groups.size and are_all_near(@groups[at].members + [order], @orders, @nearby_km)
  }

  farm = @orders[order].farm
  added = bulk.needed_by([order], @orders)
  var near = List<(Int, Int)>()
  for at, each in @groups {
    invariant every found in near {
      0 <= found.1 < @groups.size
        and are_all_near(@groups[found.1].members + [order], @orders, @nearby_km)
    }

    needed = each.needs.plus(added)
    has_room =
      needed.is_within(@limits[each.truck]) or other_limits.any(limit => needed.is_within(limit))
    if not has_room { continue }
    if each.members.all(other => are_nearby(farm, @orders[other].farm, @nearby_km)) {
      metres = each.members.sum(other => farm.location.metres_to(@orders[other].farm.location))
      near.push((metres / each.members.size, at))
    }
  }

  near.sorted().map(((_, at)) => at)
}

data SpareTruck { truck: Int, trips_planned: Int }

spec fn Board.is_spare(self, truck: Int) -> Bool {
  0 <= truck < @trucks.size and trips_of(truck, @groups) < @trucks[truck].trips
}

spec fn Board.are_spare_trucks(self, listed: [SpareTruck]) -> Bool {
  (every each in listed { @is_spare(each.truck) }) and every at in 0..@trucks.size {
    if @is_spare(at) {
      any each in listed { each.truck == at }
    }
  }
}

// The trucks that can make another trip.
fn Board.spare_trucks(self) -> List<SpareTruck> {
  claim @are_spare_trucks(result)

  var all = List.filled_by(@trucks.size, truck => SpareTruck { truck, trips_planned: 0 })
  for done, each in @groups {
    invariant all.size == @trucks.size and every at in 0..all.size {
      all[at].truck == at and all[at].trips_planned == trips_of(at, @groups[..done])
    }

    all[each.truck].trips_planned += 1
  }

  all.filter(each => each.trips_planned < @trucks[each.truck].trips)
}

fn Board.fit(self, truck: Int, members: [Int]) -> Group? {
  proved require 0 <= truck < @trucks.size and members.size > 0
  proved require every order in members { 0 <= order < @orders.size }
  claim if result is some(fitted) {
    fitted.truck == truck and fitted.members == members and fitted.is_carried(@trucks, @orders)
  }

  claim if members.size == 1 {
    (result is not none) == can_carry(@trucks[truck], @orders[members[0]])
  }

  owners = try fitting.find(@trucks[truck], members, @orders)
  Group(truck, members, owners, @orders)
}

// Of the trucks with a trip to spare, prefers the one that's least likely to need cleaning, then
// the one with the fewest trips so far, and then the smallest.
fn Board.fit_spare_trip(self, members: [Int], spare_trucks: [SpareTruck]) -> Group? {
  proved require @are_spare_trucks(spare_trucks)
  proved require members.size > 0 and every order in members { 0 <= order < @orders.size }
  claim if result is some(fitted) {
    @is_spare(fitted.truck) and fitted.members == members and fitted.is_carried(@trucks, @orders)
  }

  claim if members.size == 1 and result is none {
    has_no_spare_trip(@orders[members[0]], @trucks, @groups)
  }

  ranked = spare_trucks.map(spare => {
    (@clashes(spare.truck, members), spare.trips_planned, @trucks[spare.truck].max_kg, spare.truck)
  })

  for (_, _, _, at) in ranked.sorted() {
    if @fit(at, members) is some(fitted) { return fitted }
  }

  none
}

// How many of a truck's pipe, compartments and planned orders have a feed that one of these orders
// may not follow.
fn Board.clashes(self, at: Int, members: [Int]) -> Int {
  truck = @trucks[at]
  var traces = truck.compartments.map(compartment => compartment.carried)
  traces.push(truck.pipe_carried)
  for each in @groups {
    if each.truck != at { continue }
    for order in each.members { traces.push([@orders[order].feed.name]) }
  }

  traces.count(carried => members.any(order => cleanouts.is_needed(carried, @orders[order].feed)))
}
