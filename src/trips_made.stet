// The trips that were really made, and what's left of a plan without the others.
import json
import ./cooperative { InvalidOption, Truck }
import ./load { orders_on }
import ./orders { Order, Turns }
import ./plan { Plan, Waiting, orders_in }

// How many of its planned loads each truck made. An option is TRUCK=COUNT, and a truck that none
// of them names made all of its loads.
pub fn counts(options: [Text], trucks: [Truck], planned: Plan) -> List<Size> {
  require planned.rounds.size == trucks.size
  claim if succeeds {
    result.size == trucks.size
      and every at in 0..result.size { result[at] <= planned.rounds[at].size }
  }

  var made = planned.rounds.map(round => Size(round.size)), named = Set<Int>()
  for option in options {
    (name, some(digits)) = option.cut_last('=') else fail mistake(option, "expected TRUCK=COUNT")
    at = trucks.find_where(truck => truck.name == name) else fail mistake(option, "unknown truck")
    if not named.add(at) { fail mistake(option, "the truck is given twice") }
    most = planned.rounds[at].size
    if digits.parse_digits(10) is some(count) and count <= most {
      made[at] = count
    } else {
      fail mistake(option, "the count must be from 0 to the {most} planned, in digits alone")
    }
  }

  made
}

fn mistake(option: Str, problem: Str) -> InvalidOption {
  InvalidOption { message: "--made {json.quote(option)}: {problem}" }
}

// Keeps just the loads that each truck made, and lists the orders of its later ones as waiting.
// `orders` is the whole day's, the most urgent first.
pub fn keep(planned: Plan, made: [Size], orders: [Order]) -> Plan {
  require made.size == planned.rounds.size
  require every at in 0..made.size { made[at] <= planned.rounds[at].size }

  // Nothing is planned again.
  claim result.rounds.size == made.size
  claim every at in 0..made.size { identical(result.rounds[at], planned.rounds[at][..made[at]]) }

  claim if planned.has_each_once(orders) { result.has_each_once(orders) }

  rounds = List.filled_by(made.size, at => copy planned.rounds[at][..made[at]])
  later = List.filled_by(made.size, at => copy planned.rounds[at][made[at]..])
  not_made = orders_in(later).map(order => Waiting { order, reason: :not_made })
  turns = Turns(orders)
  waiting = (planned.waiting + not_made).sorted_by(left => turns.of(left.order))
  kept = Plan { rounds, waiting }
  prove every order: Order {
    planned.times_loaded(order)
      == kept.times_loaded(order)
        + later.sum(round => round.sum(load => orders_on(load).count_of(order)))
  } by {
    prove every at in 0..made.size { identical(planned.rounds[at], kept.rounds[at] + later[at]) }
  }

  prove is_permutation(
    kept.waiting.map(left => left.order),
    planned.waiting.map(left => left.order) + orders_in(later),
  )
  kept
}
