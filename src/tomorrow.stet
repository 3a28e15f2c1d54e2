// What a day leaves for the next: the trucks' traces, and the orders that wait or were delivered.
import ./cooperative { Cooperative, Truck, WaitingOrder }
import ./load { Load }
import ./orders { Order, Turns }
import ./plan { Plan, is_round_of, orders_in }

// `printed` is what the tickets show, and `orders` is the whole day's, the most urgent first.
pub fn after(day: Cooperative, printed: Plan, orders: [Order]) -> Cooperative {
  require printed.rounds.size == day.trucks.size
  proved require every at in 0..day.trucks.size { is_round_of(day.trucks[at], printed.rounds[at]) }
  proved require printed.has_each_once(orders)
  claim result.trucks.size == day.trucks.size

  // The night changes nothing: tomorrow's first load starts from what today's last one left, just
  // as a later trip would today.
  claim every at in 0..day.trucks.size {
    if printed.rounds[at].last() is some(last) {
      last.leaves(result.trucks[at])
    } else {
      result.trucks[at] == day.trucks[at]
    }
  }

  // Every order is either delivered or waiting, and never both.
  claim every number: Text {
    result.delivered.count_of(number) + result.waiting.count(left => left.order == number)
      == orders.count(order => order.id == number)
  }

  // `delivered` has just the orders on the tickets, and `waiting` those that are listed as waiting.
  claim is_permutation(result.delivered, numbers_of(orders_in(printed.rounds)))
  claim result.waiting.size == printed.waiting.size
  claim every at, left in printed.waiting { is_entry_for(left.order, result.waiting[at]) }

  trucks = List.filled_by(day.trucks.size, at => truck_after(day.trucks[at], printed.rounds[at]))
  waiting = printed.waiting.map(left => as_waiting(left.order))
  turns = Turns(orders)
  loaded = orders_in(printed.rounds).sorted_by(order => turns.of(order))
  delivered = loaded.map(order => copy order.id[..])
  prove identical(delivered, numbers_of(loaded))
  spec left_over = printed.waiting.map(left => left.order)
  prove is_permutation(loaded + left_over, orders)
  prove is_permutation(numbers_of(loaded + left_over), numbers_of(orders))
  Cooperative { ..day, trucks, waiting, delivered }
}

spec fn numbers_of(orders: [Order]) -> [Text] { orders.map(order => copy order.id[..]) }

spec fn is_entry_for(order: Order, entry: WaitingOrder) -> Bool {
  entry.order == order.id
    and entry.farm == order.farm.name
    and entry.feed == order.feed.name
    and entry.min_kg == order.min_kg
    and entry.max_kg == order.max_kg
}

fn truck_after(truck: Truck, round: [Load]) -> Truck {
  last = round.last() else return truck
  last.truck_after()
}

fn as_waiting(order: Order) -> WaitingOrder {
  WaitingOrder {
    order: order.id,
    farm: order.farm.name,
    feed: order.feed.name,
    min_kg: order.min_kg,
    max_kg: order.max_kg,
  }
}
