// These tests run the real main on a simulated machine. Here are the example, the exit codes and
// files that are refused. Each other subject has a file in command/.
import server/scenarios { CommandResult, run_command, start_command, write_file }
import ./command/helpers {
  example_cooperative, example_orders, example_tickets, refusal, write_orders,
}

// Runs a scene with the example's two files in "coop" and "orders".
pub fn with_tool(scene: fn()) {
  scenarios.run(
    main,
    autostart: false,
    files: [("coop", example_cooperative), ("orders", example_orders)],
    scene,
  )
}

// A day of two orders, on a truck with this many compartments and the largest of everything else.
fn write_largest_truck(count: Int) {
  compartments = List.filled(count, `{ "litres": 1000000000, "carried": [] }`).join(", ")
  file = `
    {
      "mill": { "latitude": 0, "longitude": 0 },
      "nearby_km": 0,
      "feeds": [{ "name": "pig", "kg_per_m3": 1000000000, "never_after": [] }],
      "farms": [{ "name": "Kerbrat", "location": { "latitude": 0, "longitude": 0 } }],
      "trucks": [{ "name": "T", "max_kg": 1000000000, "pipe_carried": [], "compartments": [ALL] }]
    }
    `
  write_file("coop", file.replace("ALL", compartments))
  write_orders("orders", ["1,Kerbrat,pig,1,1000000000", "2,Kerbrat,pig,999999999,1000000000"])
}

// Changes one byte, or cuts the text off there.
fn damage(text: Str, position: u16, new_byte: u8?) -> Text {
  var bytes = copy text.bytes
  at = Int(position) % bytes.size
  if new_byte is some(byte) { bytes[at] = byte } else { bytes.truncate(at) }
  bytes.utf8_lossy()
}

test "the example's tickets" with scenarios {
  with_tool(() => {
    expect run_command("coop orders") == CommandResult { stdout: example_tickets }
  })
}

test "a day with no orders prints only the totals" with scenarios {
  with_tool(() => {
    write_orders("orders", [])
    expect run_command("coop orders").stdout.starts_with("== Totals\nLoads: 0, with 0 kg\n")
  })
}

test "a mistake in either file prints no tickets" with scenarios {
  with_tool(() => {
    write_file("orders", example_orders.replace("layer", "hay"))
    expect run_command("coop orders") == refusal(1, `in the orders, line 6: unknown feed "hay"`)

    write_file("coop", example_cooperative.replace("Pen ar Hoat", "Kerbrat"))
    expect run_command("coop orders")
      == refusal(1, `in the cooperative's file, two farms are named "Kerbrat"`)
  })
}

test "a missing file or argument exits with 2" with scenarios {
  with_tool(() => {
    expect run_command("coop x") == refusal(2, `"x": no such file or folder`)
    expect run_command("coop").exit_code == 2
  })
}

test "tickets that can't be written exit with 3" with scenarios {
  with_tool(() => {
    process = start_command("coop orders")
    process.close_output()
    expect process.wait_for_exit(1m) == 3
  })
}

test "a truck whose room is too large to add up is refused" with scenarios {
  with_tool(() => {
    write_largest_truck(each(1001, 9300))
    complaint = `in the cooperative's file, "trucks[0].compartments": must be at most 1000`
    expect run_command("coop orders") == refusal(1, complaint)
  })
}

test "a damaged file is refused or planned, with no crash" (in_orders: Bool, at: u16, byte: u8?) {
  var texts: List<Text> = [example_cooperative, example_orders]
  which = if in_orders { 1 } else { 0 }
  texts[which] = damage(texts[which], at, byte)
  day = cooperative.parse(texts[0]) catch _ { return }
  wanted = orders.parse(texts[1], day, []) catch _ { return }
  expect report.write(plan.make(day, wanted), day.mill, []).contains("== Totals")
}
