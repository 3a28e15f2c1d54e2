// Decides which orders travel together, and on which truck. Orders are placed one at a time, the
// most urgent first. One that has a place may be moved for a later one, but never left behind.
import ./cleanouts
import ./cooperative { Cooperative, Farm, Truck }
import ./fitting
import ./orders { Order }

// The orders for one trip. `truck` and `members` are positions in the day's trucks and orders, and
// `owners` is a way to fit them, which gives each compartment to a position in `members`.
pub data Group { truck: Int, members: List<Int>, owners: List<Int?> }

pub fn Group.orders(self, all: [Order]) -> List<Order> { @members.map(at => all[at]) }

pub fn are_nearby(a: Farm, b: Farm, nearby_km: u32) -> Bool {
  a.location.metres_to(b.location) <= Int(nearby_km) * 1000
}

// Returns the groups, the most urgent first. An order that's in none of them has to wait.
pub fn group(day: Cooperative, orders: [Order]) -> List<Group> {
  var board = Board { trucks: day.trucks, orders, nearby_km: day.nearby_km, groups: [] }
  var waiting = List<Int>.filled_by(orders.size, at => at)

  // Moving a group can free a truck for an order that was passed over, so go round again.
  loop {
    var passed_over = List<Int>()
    for order in waiting {
      if not (board.place(order) or board.make_room(order)) { passed_over.push(order) }
    }

    if passed_over.size == waiting.size { break }
    waiting = passed_over
  }

  board.groups.sorted_by(each => each.members.min() else panic("a group has an order"))
}

data Board { trucks: [Truck], orders: [Order], nearby_km: u32, groups: List<Group> }

// Adds an order to the nearest group that can take it, on another truck if need be, or else starts
// a new group. Returns false if neither is possible.
fn Board.place(edit self, order: Int) -> Bool {
  for at in @groups_near(order) {
    members = @groups[at].members + [order]
    if (@fit(@groups[at].truck, members) else @fit_spare_trip(members)) is some(larger) {
      @groups[at] = larger
      return true
    }
  }

  alone = @fit_spare_trip([order]) else return false
  @groups.push(alone)
  true
}

// Gives an order the trip of a group whose orders can all be placed again. Without this, small
// orders could hold the only truck that a large one fits. Changes nothing if it returns false.
fn Board.make_room(edit self, order: Int) -> Bool {
  for at in 0..@groups.size {
    alone = @fit(@groups[at].truck, [order]) else continue
    before = copy @groups
    displaced = replace(edit @groups[at], alone)
    if @place_all(displaced.members) { return true }
    @groups = before
  }

  false
}

fn Board.place_all(edit self, members: [Int]) -> Bool {
  for order in members {
    if not @place(order) { return false }
  }

  true
}

// The groups in which every farm is near this order's, the closest first. It leaves out those that
// are plainly full, which on a busy day saves measuring most of the distances.
fn Board.groups_near(self, order: Int) -> List<Int> {
  farm = @orders[order].farm
  spare = @spare_trucks()
  var near = List<(Int, Int)>()
  for at, each in @groups {
    kg = @orders[order].min_kg + each.members.sum(other => @orders[other].min_kg)
    count = each.members.size + 1
    has_room = may_carry(@trucks[each.truck], kg, count)
      or spare.any(other => may_carry(@trucks[other.truck], kg, count))
    if not has_room { continue }
    if each.members.all(other => are_nearby(farm, @orders[other].farm, @nearby_km)) {
      metres = each.members.sum(other => farm.location.metres_to(@orders[other].farm.location))
      near.push((metres / each.members.size, at))
    }
  }

  near.sorted().map(((_, at)) => at)
}

fn may_carry(truck: Truck, kg: Int, order_count: Int) -> Bool {
  kg <= truck.max_kg and order_count <= truck.compartments.size
}

data SpareTruck { truck: Int, trips_planned: Int }

// The trucks that can make another trip.
fn Board.spare_trucks(self) -> List<SpareTruck> {
  var all = List.filled_by(@trucks.size, truck => SpareTruck { truck, trips_planned: 0 })
  for each in @groups { all[each.truck].trips_planned += 1 }
  all.filter(each => each.trips_planned < @trucks[each.truck].trips)
}

fn Board.fit(self, truck: Int, members: [Int]) -> Group? {
  owners = try fitting.any_fit(@trucks[truck], members.map(at => @orders[at]))
  Group { truck, members: copy members, owners }
}

// Of the trucks with a trip to spare, prefers the one that's least likely to need cleaning, then
// the one with the fewest trips so far, and then the smallest.
fn Board.fit_spare_trip(self, members: [Int]) -> Group? {
  ranked = @spare_trucks().map(spare => {
    (@clashes(spare.truck, members), spare.trips_planned, @trucks[spare.truck].max_kg, spare.truck)
  })

  for (_, _, _, at) in ranked.sorted() {
    if @fit(at, members) is some(fitted) { return fitted }
  }

  none
}

// How many of a truck's pipe, compartments and planned orders have a feed that one of these orders
// may not follow.
fn Board.clashes(self, at: Int, members: [Int]) -> Int {
  truck = @trucks[at]
  var traces = truck.compartments.map(compartment => compartment.carried)
  traces.push(truck.pipe_carried)
  for each in @groups {
    if each.truck != at { continue }
    for order in each.members { traces.push([@orders[order].feed.name]) }
  }

  traces.count(carried => members.any(order => cleanouts.is_needed(carried, @orders[order].feed)))
}
