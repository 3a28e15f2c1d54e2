// The trips that were really made, and what's left of a plan without the others.
import json
import ./cooperative { InvalidOption, Truck }
import ./orders { Order, Turns }
import ./plan { Plan, Waiting }

// How many of its planned loads each truck made. An option is TRUCK=COUNT, and a truck that none
// of them names made all of its loads.
pub fn counts(options: [Text], trucks: [Truck], planned: Plan) -> List<Size> {
  require planned.rounds.size == trucks.size

  var made = planned.rounds.map(round => Size(round.size)), named = Set<Int>()
  for option in options {
    (name, some(digits)) = option.cut_last('=') else fail mistake(option, "expected TRUCK=COUNT")
    at = trucks.find_where(truck => truck.name == name) else fail mistake(option, "unknown truck")
    if not named.add(at) { fail mistake(option, "the truck is given twice") }
    most = planned.rounds[at].size
    if digits.parse_digits(10) is some(count) and count <= most {
      made[at] = count
    } else {
      fail mistake(option, "the count must be from 0 to the {most} planned, in digits alone")
    }
  }

  made
}

fn mistake(option: Str, problem: Str) -> InvalidOption {
  InvalidOption { message: "--made {json.quote(option)}: {problem}" }
}

// Keeps just the loads that each truck made, and lists the orders of its later ones as waiting.
// `orders` is the whole day's, the most urgent first.
pub fn keep(planned: Plan, made: [Size], orders: [Order]) -> Plan {
  require made.size == planned.rounds.size
  require every at in 0..made.size { made[at] <= planned.rounds[at].size }

  rounds = List.filled_by(made.size, at => copy planned.rounds[at][..made[at]])
  var waiting = copy planned.waiting
  for at, round in planned.rounds {
    for load in round[made[at]..] {
      waiting.append(load.orders().map(order => Waiting { order, reason: :not_made }))
    }
  }

  turns = Turns(orders)
  Plan { rounds, waiting: waiting.sorted_by(left => turns.of(left.order)) }
}
