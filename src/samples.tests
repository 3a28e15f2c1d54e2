// Feeds, orders and trucks for the tests to share.
import ./cooperative { Amount, Compartment, Cooperative, Farm, Feed, Truck }
import ./location { Location }
import ./orders { Order }

pub type Kind = pig | dairy | broiler | medicated

// Dairy may follow neither broiler nor medicated feed, and those two may not follow each other.
pub fn Kind.feed(self) -> Feed {
  match self {
    :pig => Feed { name: "pig", kg_per_m3: 500, never_after: [] }
    :dairy => Feed { name: "dairy", kg_per_m3: 650, never_after: ["broiler", "medicated"] }
    :broiler => Feed { name: "broiler", kg_per_m3: 613, never_after: ["medicated"] }
    :medicated => Feed { name: "medicated", kg_per_m3: 500, never_after: ["broiler"] }
  }
}

pub const mill = Location { latitude: 0.0, longitude: 0.0 }

// A farm that many kilometres from the mill.
pub fn farm_at(east: Int, north: Int = 0) -> Farm {
  km_per_degree = 111.195
  location = Location { latitude: F64(north) / km_per_degree, longitude: F64(east) / km_per_degree }
  Farm { name: "farm {east}/{north}", location }
}

pub fn order_of(
  kind: Kind,
  min_kg: Amount,
  max_kg: Amount,
  east: Int = 1,
  north: Int = 0,
) -> Order {
  Order {
    id: "{kind.name} {min_kg}",
    farm: farm_at(east, north),
    feed: kind.feed(),
    min_kg,
    max_kg,
  }
}

// A clean truck with compartments of these sizes.
pub fn truck_of(max_kg: Amount, sizes: List<Int>) -> Truck {
  compartments = sizes.map(litres => Compartment { litres, carried: [] })
  Truck { name: "truck {max_kg}", max_kg, pipe_carried: [], compartments }
}

// A cooperative whose farms count as nearby within 10 km. Orders bring their own farms and feeds.
pub fn day_with(trucks: List<Truck>) -> Cooperative {
  Cooperative { mill, nearby_km: 10, feeds: [], farms: [], trucks }
}
