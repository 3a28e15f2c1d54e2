// What the tests of the whole command share: its files, and how it refuses them.
import json
import server/scenarios { CommandResult, read_file, write_file }
import ../cooperative { Amount, Cooperative, Truck }
import ../samples { truck_of }

pub const example_cooperative: Str = embed "../../example/cooperative.json"
pub const example_orders: Str = embed "../../example/orders.csv"
pub const example_tickets: Str = embed "../../example/tickets.txt"

// A clean truck with compartments of these sizes.
pub fn truck_named(name: Str, max_kg: Amount, sizes: List<Int>, trips: u32 = 1) -> Truck {
  Truck { ..truck_of(max_kg, sizes), name, trips }
}

// The truck for a test that any truck would suit.
pub fn plain_truck(trips: u32 = 1) -> Truck { truck_named("Iveco", 9000, [9000, 5000], trips) }

// Only Kerbrat and Le Goff are near each other. `more` is any further fields of the JSON, each
// followed by a comma.
pub fn write_cooperative(path: Str, trucks: List<Truck>, more: Str = "") {
  file = `
    {
      MORE
      "mill": { "latitude": 48.178, "longitude": -2.754 },
      "nearby_km": 20,
      "feeds": [
        { "name": "dairy", "kg_per_m3": 650, "never_after": ["medicated"] },
        { "name": "pig", "kg_per_m3": 600, "never_after": ["medicated"] },
        { "name": "medicated", "kg_per_m3": 580, "never_after": [] }
      ],
      "farms": [
        { "name": "Kerbrat", "location": { "latitude": 48.302, "longitude": -2.701 } },
        { "name": "Le Goff", "location": { "latitude": 48.234, "longitude": -2.732 } },
        { "name": "Pen ar Hoat", "location": { "latitude": 48.012, "longitude": -3.021 } },
        { "name": "Trebry", "location": { "latitude": 48.05, "longitude": -2.35 } }
      ],
      "trucks": [TRUCKS]
    }
    `
  listed = trucks.map(truck => json_of(truck)).join(", ")
  write_file(path, file.replace("MORE", more).replace("TRUCKS", listed))
}

fn json_of(truck: Truck) -> Text {
  compartments = truck.compartments.map(
    each => "\{ \"litres\": {each.litres}, \"carried\": {json.encode(each.carried)} }"
  )
  """
    \{
      "name": "{truck.name}", "max_kg": {truck.max_kg}, "trips": {truck.trips},
      "pipe_carried": {json.encode(truck.pipe_carried)},
      "compartments": [{compartments.join(", ")}]
    }
    """
}

// A cooperative in which order 109 waits, and 101 was delivered.
pub fn write_with_109_waiting(path: Str) {
  left = `
    "waiting": [
      { "order": "109", "farm": "Pen ar Hoat", "feed": "pig", "min_kg": 7000, "max_kg": 8000 }
    ],
    "delivered": ["\u202f101"],
    `
  write_cooperative(path, [truck_named("Iveco", 9000, [7000, 5500, 3500])], more: left)
}

pub fn write_orders(path: Str, rows: [Text]) {
  write_file(path, "order,farm,feed,min_kg,max_kg\n{rows.map(row => "{row}\n").join("")}")
}

pub fn replace_in(path: Str, before: Str, after: Str) {
  write_file(path, (read_file(path) else panic("the file was written")).replace(before, after))
}

pub fn saved_in(path: Str) -> Cooperative {
  cooperative.parse(read_file(path) else panic("the file was saved"))
}

pub fn refusal(exit_code: u8, message: Str) -> CommandResult {
  CommandResult { exit_code, stderr: "feedtruck: {message}\n" }
}
