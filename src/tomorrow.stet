// What a day leaves for the next: the trucks' traces, and the orders that wait or were delivered.
import ./cooperative { Cooperative, Truck, WaitingOrder }
import ./load { Load }
import ./orders { Order, Turns }
import ./plan { Plan }

// `printed` is what the tickets show, and `orders` is the whole day's, the most urgent first.
pub fn after(day: Cooperative, printed: Plan, orders: [Order]) -> Cooperative {
  require printed.rounds.size == day.trucks.size

  trucks = List.filled_by(day.trucks.size, at => truck_after(day.trucks[at], printed.rounds[at]))
  waiting = printed.waiting.map(left => as_waiting(left.order))
  loaded = printed.rounds.flat_map(round => round.flat_map(load => load.orders()))
  turns = Turns(orders)
  delivered = loaded.sorted_by(order => turns.of(order)).map(order => copy order.id[..])
  Cooperative { ..day, trucks, waiting, delivered }
}

fn truck_after(truck: Truck, round: [Load]) -> Truck {
  last = round.last() else return truck
  last.truck_after()
}

fn as_waiting(order: Order) -> WaitingOrder {
  WaitingOrder {
    order: order.id,
    farm: order.farm.name,
    feed: order.feed.name,
    min_kg: order.min_kg,
    max_kg: order.max_kg,
  }
}
