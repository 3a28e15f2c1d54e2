// Writes a plan as tickets for the mill and the drivers, and a summary for the dispatcher.
import unicode
import ./load { Delivery, Load }
import ./location { Location }
import ./orders { Order }
import ./plan { Plan, Reason, Waiting }
import ./quantities { capacity_kg }
import ./unloading

pub fn write(plan: Plan, mill: Location, cancelled: [Order]) -> Text {
  var sections = List<Text>()
  for round in plan.rounds {
    for at, trip in round { sections.push(ticket(trip, at + 1, mill)) }
  }

  if not plan.waiting.is_empty() { sections.push(waiting_list(plan.waiting)) }
  sections.push(totals(plan) + cancelled_line(cancelled))
  sections.join("\n")
}

fn ticket(trip: Load, number: Int, mill: Location) -> Text {
  metres = unloading.round_trip_metres(mill, trip.orders())
  weight = "{trip.kg()} of {trip.truck.max_kg} kg"
  title = "== {trip.truck.name}, trip {number}: {weight}, about {metres.ceil_div(1000)} km\n"
  "{title}{loading_table(trip)}\n{unloading_table(trip)}"
    + "Pipe's traces afterward: {traces(trip.pipe.traces_left)}\n"
}

fn loading_table(trip: Load) -> Text {
  var rows: List<List<Text>> = [
    ["Compartment", "First", "Feed", "kg", "Full", "Order", "Farm", "Traces afterward"],
  ]
  after = trip.truck_after()
  for at, compartment in after.compartments {
    var row: List<Text> = ["{at + 1} ({compartment.litres} L)"]
    row.push(if trip.cleans_compartment(at) { "CLEAN OUT" } else { "-" })
    if trip.delivery_in(at) is some(delivery) {
      order = delivery.order
      kg = delivery.kg_in[at]
      percent = kg * 100 / capacity_kg(compartment, order.feed)
      row.append([order.feed.name, "{kg}", "{percent}%", order.id, order.farm.name])
    } else {
      row.append(["(empty)", "0", "0%", "-", "-"])
    }

    row.push(traces(compartment.carried))
    rows.push(row)
  }

  unicode.format_table(rows, [:left, :left, :left, :right, :right])
}

fn unloading_table(trip: Load) -> Text {
  var rows: List<List<Text>> = [
    ["Unload", "First", "Farm", "Order", "Feed", "kg", "Agreed kg", "From"],
  ]
  for at, delivery in trip.deliveries {
    order = delivery.order
    cleanout = if at == 0 { "CLEAN PIPE AT MILL" } else { "CLEAN PIPE" }
    rows.push([
      "{at + 1}",
      if trip.pipe.cleaned_before[at] { cleanout } else { "-" },
      order.farm.name,
      order.id,
      order.feed.name,
      "{delivery.kg()}",
      agreed_range(order),
      compartment_numbers(delivery),
    ])
  }

  unicode.format_table(rows, [:left, :left, :left, :left, :left, :right])
}

fn compartment_numbers(delivery: Delivery) -> Text {
  var numbers = List<Text>()
  for at, kg in delivery.kg_in {
    if kg > 0 { numbers.push("{at + 1}") }
  }

  numbers.join(", ")
}

fn waiting_list(waiting: [Waiting]) -> Text {
  var rows: List<List<Text>> = [["Order", "Farm", "Feed", "Agreed kg", "Why"]]
  for left in waiting {
    order = left.order
    rows.push([
      order.id,
      order.farm.name,
      order.feed.name,
      agreed_range(order),
      explain(left.reason),
    ])
  }

  "== Waiting\n{unicode.format_table(rows, [])}"
}

table explain(reason: Reason) -> Str {
  :too_large => "too large for any truck: split it"
  :no_room   => "no room on today's trips"
  :not_made  => "trip not made"
}

fn totals(plan: Plan) -> Text {
  var loads = 0, deliveries = 0, kg = 0, compartments = 0, pipes = 0
  for round in plan.rounds {
    for trip in round {
      loads += 1
      deliveries += trip.deliveries.size
      kg += trip.kg()
      pipes += trip.pipe.cleanouts()
      compartments += trip.compartments_cleaned()
    }
  }

  "== Totals\n"
    + "Loads: {loads}, with {kg} kg\n"
    + "Orders: {deliveries} loaded, {plan.waiting.size} waiting\n"
    + "Cleanouts: {compartments} of compartments, {pipes} of pipes\n"
}

fn cancelled_line(cancelled: [Order]) -> Text {
  if cancelled.is_empty() { return "" }
  "Cancelled: {cancelled.map(order => order.id[..]).join(", ")}\n"
}

fn agreed_range(order: Order) -> Text { "{order.min_kg}-{order.max_kg}" }

fn traces(names: [Text]) -> Text {
  if names.is_empty() { "(clean)" } else { names.join(", ") }
}
