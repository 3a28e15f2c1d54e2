// These tests run the real main on a simulated machine.
import server/scenarios { CommandResult, run_command, start_command, write_file }

const example_cooperative: Str = embed "../example/cooperative.json"
const example_orders: Str = embed "../example/orders.csv"
const example_tickets: Str = embed "../example/tickets.txt"

fn with_tool(scene: fn()) {
  scenarios.run(
    main,
    autostart: false,
    files: [("coop", example_cooperative), ("orders", example_orders)],
    scene,
  )
}

test "the example's tickets" with scenarios {
  with_tool(() => {
    expect run_command("coop orders") == CommandResult { stdout: example_tickets }
  })
}

test "a day with no orders prints only the totals" with scenarios {
  with_tool(() => {
    write_file("orders", "order,farm,feed,min_kg,max_kg\n")
    expect run_command("coop orders").stdout.starts_with("== Totals\nLoads: 0, with 0 kg\n")
  })
}

test "a mistake in either file prints no tickets" with scenarios {
  with_tool(() => {
    write_file("orders", example_orders.replace("layer", "hay"))
    in_orders = "feedtruck: in the orders, line 6: unknown feed \"hay\"\n"
    expect run_command("coop orders") == CommandResult { exit_code: 1, stderr: in_orders }

    write_file("coop", example_cooperative.replace("Pen ar Hoat", "Kerbrat"))
    in_coop = "feedtruck: in the cooperative's file, two farms are named \"Kerbrat\"\n"
    expect run_command("coop orders") == CommandResult { exit_code: 1, stderr: in_coop }
  })
}

test "a missing file or argument exits with 2" with scenarios {
  with_tool(() => {
    expect run_command("coop x")
      == CommandResult { exit_code: 2, stderr: "feedtruck: \"x\": no such file or folder\n" }
    expect run_command("coop").exit_code == 2
  })
}

test "tickets that can't be written exit with 3" with scenarios {
  with_tool(() => {
    process = start_command("coop orders")
    process.close_output()
    expect process.wait_for_exit(1m) == 3
  })
}

// A day of two orders, on a truck with this many compartments and the largest of everything else.
fn write_largest_truck(count: Int) {
  compartments = List.filled(count, `{ "litres": 1000000000, "carried": [] }`).join(", ")
  file = `
    {
      "mill": { "latitude": 0, "longitude": 0 },
      "nearby_km": 0,
      "feeds": [{ "name": "pig", "kg_per_m3": 1000000000, "never_after": [] }],
      "farms": [{ "name": "Kerbrat", "location": { "latitude": 0, "longitude": 0 } }],
      "trucks": [{ "name": "T", "max_kg": 1000000000, "pipe_carried": [], "compartments": [ALL] }]
    }
    `
  write_file("coop", file.replace("ALL", compartments))
  rows = "1,Kerbrat,pig,1,1000000000\n2,Kerbrat,pig,999999999,1000000000\n"
  write_file("orders", "order,farm,feed,min_kg,max_kg\n{rows}")
}

test "a truck whose room is too large to add up is refused" with scenarios {
  with_tool(() => {
    write_largest_truck(each(1001, 9300))
    complaint = `in the cooperative's file, "trucks[0].compartments": must be at most 1000`
    expect run_command("coop orders")
      == CommandResult { exit_code: 1, stderr: "feedtruck: {complaint}\n" }
  })
}

// Changes one byte, or cuts the text off there.
fn damage(text: Str, position: u16, new_byte: u8?) -> Text {
  var bytes = copy text.bytes
  at = Int(position) % bytes.size
  if new_byte is some(byte) { bytes[at] = byte } else { bytes.truncate(at) }
  bytes.utf8_lossy()
}

test "a damaged file is refused or planned, with no crash" (in_orders: Bool, at: u16, byte: u8?) {
  var texts: List<Text> = [example_cooperative, example_orders]
  which = if in_orders { 1 } else { 0 }
  texts[which] = damage(texts[which], at, byte)
  day = cooperative.parse(texts[0]) catch _ { return }
  wanted = orders.parse(texts[1], day) catch _ { return }
  expect report.write(plan.make(day, wanted), day.mill).contains("== Totals")
}
