// Which trucks have a trip to spare, and which of them a group prefers.
part of grouping

data SpareTruck { truck: Int, trips_planned: Int }

spec fn Board.is_spare(self, truck: Int) -> Bool {
  0 <= truck < @trucks.size and trips_of(truck, @groups) < @trucks[truck].trips
}

spec fn Board.are_spare_trucks(self, listed: [SpareTruck]) -> Bool {
  (every each in listed { @is_spare(each.truck) }) and every at in 0..@trucks.size {
    if @is_spare(at) {
      any each in listed { each.truck == at }
    }
  }
}

// The trucks that can make another trip.
fn Board.spare_trucks(self) -> List<SpareTruck> {
  claim @are_spare_trucks(result)

  var all = List.filled_by(@trucks.size, truck => SpareTruck { truck, trips_planned: 0 })
  for done, each in @groups {
    invariant all.size == @trucks.size and every at in 0..all.size {
      all[at].truck == at and all[at].trips_planned == trips_of(at, @groups[..done])
    }

    all[each.truck].trips_planned += 1
  }

  all.filter(each => each.trips_planned < @trucks[each.truck].trips)
}

// Of the trucks with a trip to spare, prefers the one that's least likely to need cleaning, then
// the one with the fewest trips so far, and then the smallest.
fn Board.fit_spare_trip(self, members: [Int], spare_trucks: [SpareTruck]) -> Group? {
  proved require @are_spare_trucks(spare_trucks)
  proved require members.size > 0 and every order in members { 0 <= order < @orders.size }
  claim if result is some(fitted) {
    @is_spare(fitted.truck) and fitted.members == members and fitted.is_carried(@trucks, @orders)
  }

  claim if members.size == 1 and result is none {
    has_no_spare_trip(@orders[members[0]], @trucks, @groups)
  }

  ranked = spare_trucks.map(spare => {
    (@clashes(spare.truck, members), spare.trips_planned, @trucks[spare.truck].max_kg, spare.truck)
  })

  for (_, _, _, at) in ranked.sorted() {
    if @fit(at, members) is some(fitted) { return fitted }
  }

  none
}

// How many of a truck's pipe, compartments and planned orders have a feed that one of these orders
// may not follow.
fn Board.clashes(self, at: Int, members: [Int]) -> Int {
  truck = @trucks[at]
  var traces = truck.compartments.map(compartment => compartment.carried)
  traces.push(truck.pipe_carried)
  for each in @groups {
    if each.truck != at { continue }
    for order in each.members { traces.push([@orders[order].feed.name]) }
  }

  traces.count(carried => members.any(order => cleanouts.is_needed(carried, @orders[order].feed)))
}
