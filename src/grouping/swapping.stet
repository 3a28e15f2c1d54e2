// Lets an order join a group that exchanges trucks with another.
part of grouping

// The groups at `joined` and `partner` exchange trucks, and become `larger` and `moved`.
data Swap { joined: Int, larger: Group, partner: Int, moved: Group }

// Each keeps all of its orders, the first gains this one, and both keep the rules of a group.
spec fn Board.allows(self, swap: Swap, order: Int) -> Bool {
  joined = @groups.get(swap.joined) else return false
  partner = @groups.get(swap.partner) else return false
  joined.truck != partner.truck
    and swap.larger.truck == partner.truck
    and swap.larger.members == joined.members + [order]
    and swap.larger.is_valid(@trucks, @orders, @nearby_km)
    and swap.moved.truck == joined.truck
    and swap.moved.members == partner.members
    and swap.moved.is_valid(@trucks, @orders, @nearby_km)
}

// Finds the nearest group that can take an order by swapping trucks with another. Its partner is on
// the first truck that will do, and is the least urgent there that will.
fn Board.find_swap(self, order: Int) -> Swap? {
  proved require 0 <= order < @orders.size
  claim if result is some(found) { @allows(found, order) }

  positions = List.filled_by(@groups.size, at => at)
  partners = positions.sorted_by(at => (@groups[at].truck, -@groups[at].most_urgent()))
  for joined in @groups_near(order, @limits) {
    truck = @groups[joined].truck
    members = @groups[joined].members + [order]
    needed = bulk.needed_by(members, @orders)
    for partner in partners {
      other = @groups[partner]

      // Few swaps work, so both halves pass the quicker tests before either is fitted.
      may_swap = other.truck != truck
        and needed.is_within(@limits[other.truck])
        and other.needs.is_within(@limits[truck])
        and fitting.may_fit(@trucks[truck], other.members, @orders)
        and fitting.may_fit(@trucks[other.truck], members, @orders)
      if not may_swap { continue }
      moved = @fit(truck, other.members) else continue
      larger = @fit(other.truck, members) else continue
      return Swap { joined, larger, partner, moved }
    }
  }

  none
}
