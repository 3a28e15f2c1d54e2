// The plain way to place an order: it joins the closest group that can take it, or starts one.
part of grouping

// Where an order can go. `group` has it, and replaces the one `at` that position, or else is new.
data Place { at: Int?, group: Group }

spec fn Board.has_place(self, place: Place, order: Int) -> Bool {
  place.group.is_valid(@trucks, @orders, @nearby_km) and match place.at {
    some(at) => @groups.get(at) is some(smaller)
      and place.group.members == smaller.members + [order]
      and (place.group.truck == smaller.truck or @is_spare(place.group.truck))
    none => place.group.members == [order] and @is_spare(place.group.truck)
  }
}

// What taking a place did to the groups.
type Change = pushed | replaced(at: Int, smaller: Group)

fn Place.apply(take self, edit groups: List<Group>) -> Change {
  at = @at else {
    groups.push(@group)
    return :pushed
  }

  :replaced(at, replace(edit groups[at], @group))
}

fn Change.undo(take self, edit groups: List<Group>) {
  match take self {
    :pushed => _ = groups.pop()
    :replaced(at, smaller) => groups[at] = smaller
  }
}

fn Board.place(edit self, order: Int) -> Placement {
  proved require 0 <= order < @orders.size
  claim @answers(old self, order, result)

  found = @find_place(order) else return :refused
  match found.apply(edit @groups) {
    :pushed => :started
    :replaced(at, smaller) if @groups[at].truck == smaller.truck => :joined
    :replaced(_, _) => :added_by_moving
  }
}

// Finds the nearest group that can take an order, on another truck if need be, or else a new group.
fn Board.find_place(self, order: Int) -> Place? {
  proved require 0 <= order < @orders.size
  claim if result is some(found) {
    @has_place(found, order)
  } else {
    has_no_spare_trip(@orders[order], @trucks, @groups)
  }

  spare = @spare_trucks()
  for at in @groups_near(order, spare.map(each => @limits[each.truck])) {
    members = @groups[at].members + [order]
    if (@fit(@groups[at].truck, members) else @fit_spare_trip(members, spare)) is some(larger) {
      return Place { at, group: larger }
    }
  }

  Place { at: none, group: try @fit_spare_trip([order], spare) }
}

// The groups in which every farm is near this order's, the closest first. It leaves out those that
// are plainly too full for their own truck and for `other_limits`, which on a busy day saves
// measuring most of the distances.
fn Board.groups_near(self, order: Int, other_limits: [Bulk]) -> List<Int> {
  proved require 0 <= order < @orders.size
  claim every at in result {
    0 <= at < @groups.size and are_all_near(@groups[at].members + [order], @orders, @nearby_km)
  }

  farm = @orders[order].farm
  added = bulk.needed_by([order], @orders)
  var near = List<(Int, Int)>()
  for at, each in @groups {
    invariant every found in near {
      0 <= found.1 < @groups.size
        and are_all_near(@groups[found.1].members + [order], @orders, @nearby_km)
    }

    needed = each.needs.plus(added)
    has_room =
      needed.is_within(@limits[each.truck]) or other_limits.any(limit => needed.is_within(limit))
    if not has_room { continue }
    if each.members.all(other => are_nearby(farm, @orders[other].farm, @nearby_km)) {
      metres = each.members.sum(other => farm.location.metres_to(@orders[other].farm.location))
      near.push((metres / each.members.size, at))
    }
  }

  near.sorted().map(((_, at)) => at)
}

fn are_nearby(a: Farm, b: Farm, nearby_km: u32) -> Bool {
  claim if result { is_near(a, b, nearby_km) and is_near(b, a, nearby_km) }

  a.location.metres_to(b.location) <= Int(nearby_km) * 1000
}

fn Board.fit(self, truck: Int, members: [Int]) -> Group? {
  proved require 0 <= truck < @trucks.size and members.size > 0
  proved require every order in members { 0 <= order < @orders.size }
  claim if result is some(fitted) {
    fitted.truck == truck and fitted.members == members and fitted.is_carried(@trucks, @orders)
  }

  claim if members.size == 1 {
    (result is not none) == can_carry(@trucks[truck], @orders[members[0]])
  }

  owners = try fitting.find(@trucks[truck], members, @orders)
  Group(truck, members, owners, @orders)
}
