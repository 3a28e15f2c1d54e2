// Frees a group's trip for an order, by placing all of that group's orders again.
part of grouping

// Gives an order the trip of a group whose orders can all be placed again. Without this, small
// orders could hold the only truck that a large one fits. Changes nothing if it returns false.
fn Board.make_room(edit self, order: Int, stuck: [List<Int>]?) -> Bool {
  proved require 0 <= order < @orders.size
  claim if result { @adds(old self, [order]) } else { identical(self, old self) }

  for at in 0..@groups.size {
    // Stuck orders can only follow this one, and no spare trip can carry it.
    if stuck is some(staying) and not @may_share(@groups[at].truck, staying[at], order) { continue }

    alone = @fit(@groups[at].truck, [order]) else continue
    displaced = replace(edit @groups[at], alone)
    if @place_all(displaced.members) { return true }
    @groups[at] = displaced
  }

  false
}

// Changes nothing if it returns false. Most tries fail, so it undoes its own changes, which is much
// quicker than keeping a copy of the groups.
fn Board.place_all(edit self, members: [Int]) -> Bool {
  proved require every order in members { 0 <= order < @orders.size }
  claim if result { @adds(old self, members) } else { identical(self, old self) }

  order = members.first() else return true
  found = @find_place(order) else return false
  change = found.apply(edit @groups)
  if @place_all(members[1..]) { return true }
  change.undo(edit @groups)
  false
}

// For each group, the orders that would have to stay on its truck if it gave up its trip. Only its
// first orders count, up to one that could go somewhere else. `place_all` takes them in that order,
// and once one has left, the board has changed, which may open a place for any that follow.
fn Board.stuck_orders(self) -> List<List<Int>> {
  spare = @spare_trucks()
  @groups.map(each => {
    count = each.members.find_where(order => @can_leave(order, spare)) else each.members.size
    copy each.members[..count]
  })
}

// Whether a spare trip or another group could take an order that has a place.
fn Board.can_leave(self, order: Int, spare: [SpareTruck]) -> Bool {
  proved require 0 <= order < @orders.size and @are_spare_trucks(spare)

  spare.any(each => @fit(each.truck, [order]) is not none) or @groups_near(order, []).any(at => {
    other = @groups[at]
    not other.members.has(order) and @fit(other.truck, other.members + [order]) is not none
  })
}

// Whether these orders of a group might stay on its truck if another order joined them.
fn Board.may_share(self, truck: Int, members: [Int], order: Int) -> Bool {
  require every each in members + [order] { 0 <= each < @orders.size }

  needed = bulk.needed_by(members, @orders).plus(bulk.needed_by([order], @orders))
  needed.is_within(@limits[truck])
    and members.all(other => are_nearby(@orders[other].farm, @orders[order].farm, @nearby_km))
    and fitting.may_fit(@trucks[truck], members + [order], @orders)
}
