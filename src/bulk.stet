// Totals of weight, volume and compartments, which rule out most loads without a search.
import ./cooperative { Truck }
import ./orders { Order }
import ./quantities { litres_for }

// The least that some orders need, or the most that a truck has.
pub data Bulk { kg: Int, litres: Int, compartments: Int }

// `members` are positions in `orders`.
pub fn needed_by(members: [Int], orders: [Order]) -> Bulk {
  Bulk {
    kg: members.sum(at => orders[at].min_kg),
    litres: members.sum(at => litres_for(orders[at].min_kg, orders[at].feed)),
    compartments: members.size,
  }
}

pub fn offered_by(truck: Truck) -> Bulk {
  litres = truck.compartments.sum(compartment => compartment.litres)
  Bulk { kg: truck.max_kg, litres, compartments: truck.compartments.size }
}

pub fn Bulk.plus(self, other: Bulk) -> Bulk {
  Bulk {
    kg: @kg + other.kg,
    litres: @litres + other.litres,
    compartments: @compartments + other.compartments,
  }
}

pub fn Bulk.is_within(self, limit: Bulk) -> Bool {
  @kg <= limit.kg and @litres <= limit.litres and @compartments <= limit.compartments
}
