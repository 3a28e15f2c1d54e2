// These tests run the real main on a simulated machine.
import server/scenarios {
  CommandResult, check_all_or_nothing, check_concurrent, main_host, read_file, run_command,
  start_command, write_file,
}
import ./command/helpers {
  example_cooperative, example_orders, example_tickets, plain_truck, refusal, saved_in, truck_named,
  write_cooperative, write_orders, write_with_109_waiting,
}
import ./cooperative { Truck }

fn with_tool(scene: fn()) {
  scenarios.run(
    main,
    autostart: false,
    files: [("coop", example_cooperative), ("orders", example_orders)],
    scene,
  )
}

test "the example's tickets" with scenarios {
  with_tool(() => {
    expect run_command("coop orders") == CommandResult { stdout: example_tickets }
  })
}

test "a day with no orders prints only the totals" with scenarios {
  with_tool(() => {
    write_orders("orders", [])
    expect run_command("coop orders").stdout.starts_with("== Totals\nLoads: 0, with 0 kg\n")
  })
}

test "a mistake in either file prints no tickets" with scenarios {
  with_tool(() => {
    write_file("orders", example_orders.replace("layer", "hay"))
    in_orders = "feedtruck: in the orders, line 6: unknown feed \"hay\"\n"
    expect run_command("coop orders") == CommandResult { exit_code: 1, stderr: in_orders }

    write_file("coop", example_cooperative.replace("Pen ar Hoat", "Kerbrat"))
    in_coop = "feedtruck: in the cooperative's file, two farms are named \"Kerbrat\"\n"
    expect run_command("coop orders") == CommandResult { exit_code: 1, stderr: in_coop }
  })
}

test "a missing file or argument exits with 2" with scenarios {
  with_tool(() => {
    expect run_command("coop x")
      == CommandResult { exit_code: 2, stderr: "feedtruck: \"x\": no such file or folder\n" }
    expect run_command("coop").exit_code == 2
  })
}

test "tickets that can't be written exit with 3" with scenarios {
  with_tool(() => {
    process = start_command("coop orders")
    process.close_output()
    expect process.wait_for_exit(1m) == 3
  })
}

// A day of two orders, on a truck with this many compartments and the largest of everything else.
fn write_largest_truck(count: Int) {
  compartments = List.filled(count, `{ "litres": 1000000000, "carried": [] }`).join(", ")
  file = `
    {
      "mill": { "latitude": 0, "longitude": 0 },
      "nearby_km": 0,
      "feeds": [{ "name": "pig", "kg_per_m3": 1000000000, "never_after": [] }],
      "farms": [{ "name": "Kerbrat", "location": { "latitude": 0, "longitude": 0 } }],
      "trucks": [{ "name": "T", "max_kg": 1000000000, "pipe_carried": [], "compartments": [ALL] }]
    }
    `
  write_file("coop", file.replace("ALL", compartments))
  write_orders("orders", ["1,Kerbrat,pig,1,1000000000", "2,Kerbrat,pig,999999999,1000000000"])
}

test "a truck whose room is too large to add up is refused" with scenarios {
  with_tool(() => {
    write_largest_truck(each(1001, 9300))
    complaint = `in the cooperative's file, "trucks[0].compartments": must be at most 1000`
    expect run_command("coop orders")
      == CommandResult { exit_code: 1, stderr: "feedtruck: {complaint}\n" }
  })
}

// Changes one byte, or cuts the text off there.
fn damage(text: Str, position: u16, new_byte: u8?) -> Text {
  var bytes = copy text.bytes
  at = Int(position) % bytes.size
  if new_byte is some(byte) { bytes[at] = byte } else { bytes.truncate(at) }
  bytes.utf8_lossy()
}

test "a damaged file is refused or planned, with no crash" (in_orders: Bool, at: u16, byte: u8?) {
  var texts: List<Text> = [example_cooperative, example_orders]
  which = if in_orders { 1 } else { 0 }
  texts[which] = damage(texts[which], at, byte)
  day = cooperative.parse(texts[0]) catch _ { return }
  wanted = orders.parse(texts[1], day, []) catch _ { return }
  expect report.write(plan.make(day, wanted), day.mill, []).contains("== Totals")
}

// Plans these orders on a 6 t truck and a 12 t truck. `traces` is what their pipes and all but one
// of their compartments have carried.
fn expect_tickets(rows: [Text], tickets: Str, small_trips: u32 = 1, traces: List<Text> = []) {
  var small = truck_named("Small", 6000, [6000, 4000], small_trips)
  small.pipe_carried = traces
  small.compartments[0].carried = traces
  var large = truck_named("Large", 12_000, [10_000, 8500])
  large.pipe_carried = traces
  for edit compartment in large.compartments { compartment.carried = traces }
  with_tool(() => {
    write_cooperative("coop", [small, large])
    write_orders("orders", rows)
    expect run_command("coop orders") == CommandResult { stdout: tickets }
  })
}

test "two loads swap trucks to carry a third order" with scenarios {
  tickets = """
    == Small, trip 1: 3500 of 6000 kg, about 55 km
    Compartment  First  Feed       kg  Full  Order  Farm         Traces afterward
    1 (6000 L)   -      dairy    3500   89%  2      Pen ar Hoat  dairy
    2 (4000 L)   -      (empty)     0    0%  -      -            (clean)

    Unload  First  Farm         Order  Feed     kg  Agreed kg  From
    1       -      Pen ar Hoat  2      dairy  3500  3000-3500  1
    Pipe's traces afterward: dairy

    == Large, trip 1: 10000 of 12000 kg, about 29 km
    Compartment  First  Feed         kg  Full  Order  Farm     Traces afterward
    1 (10000 L)  -      medicated  5000   86%  3      Kerbrat  medicated
    2 (8500 L)   -      pig        5000   98%  1      Kerbrat  pig

    Unload  First  Farm     Order  Feed         kg  Agreed kg  From
    1       -      Kerbrat  1      pig        5000  5000-5000  2
    2       -      Kerbrat  3      medicated  5000  5000-5000  1
    Pipe's traces afterward: pig, medicated

    == Totals
    Loads: 2, with 13500 kg
    Orders: 3 loaded, 0 waiting
    Cleanouts: 0 of compartments, 0 of pipes

    """
  rows: List<Text> = [
    "1,Kerbrat,pig,5000,5000",
    "2,Pen ar Hoat,dairy,3000,3500",
    "3,Kerbrat,medicated,5000,5000",
  ]
  expect_tickets(rows, tickets)
}

test "loads that swap are cleaned and filled for their new trucks" with scenarios {
  tickets = """
    == Small, trip 1: 3500 of 6000 kg, about 55 km
    Compartment  First      Feed       kg  Full  Order  Farm         Traces afterward
    1 (6000 L)   CLEAN OUT  dairy    3500   89%  2      Pen ar Hoat  dairy
    2 (4000 L)   -          (empty)     0    0%  -      -            (clean)

    Unload  First               Farm         Order  Feed     kg  Agreed kg  From
    1       CLEAN PIPE AT MILL  Pen ar Hoat  2      dairy  3500  3000-3500  1
    Pipe's traces afterward: dairy

    == Large, trip 1: 10600 of 12000 kg, about 29 km
    Compartment  First      Feed         kg  Full  Order  Farm     Traces afterward
    1 (10000 L)  -          medicated  5500   94%  3      Le Goff  medicated
    2 (8500 L)   CLEAN OUT  pig        5100  100%  1      Kerbrat  pig

    Unload  First               Farm     Order  Feed         kg  Agreed kg  From
    1       CLEAN PIPE AT MILL  Kerbrat  1      pig        5100  5000-5100  2
    2       -                   Le Goff  3      medicated  5500  5000-5500  1
    Pipe's traces afterward: pig, medicated

    == Totals
    Loads: 2, with 14100 kg
    Orders: 3 loaded, 0 waiting
    Cleanouts: 2 of compartments, 2 of pipes

    """
  rows: List<Text> = [
    "1,Kerbrat,pig,5000,5100",
    "2,Pen ar Hoat,dairy,3000,3500",
    "3,Le Goff,medicated,5000,5500",
  ]
  expect_tickets(rows, tickets, traces: ["medicated"])
}

test "there's no swap if the other load is a kilogram too heavy for it" with scenarios {
  tickets = """
    == Small, trip 1: 5000 of 6000 kg, about 29 km
    Compartment  First  Feed    kg  Full  Order  Farm     Traces afterward
    1 (6000 L)   -      pig   3000   83%  1      Kerbrat  pig
    2 (4000 L)   -      pig   2000   83%  1      Kerbrat  pig

    Unload  First  Farm     Order  Feed    kg  Agreed kg  From
    1       -      Kerbrat  1      pig   5000  5000-5000  1, 2
    Pipe's traces afterward: pig

    == Large, trip 1: 7000 of 12000 kg, about 55 km
    Compartment  First  Feed     kg  Full  Order  Farm         Traces afterward
    1 (10000 L)  -      dairy  3783   58%  2      Pen ar Hoat  dairy
    2 (8500 L)   -      dairy  3217   58%  2      Pen ar Hoat  dairy

    Unload  First  Farm         Order  Feed     kg  Agreed kg  From
    1       -      Pen ar Hoat  2      dairy  7000  6001-7000  1, 2
    Pipe's traces afterward: dairy

    == Waiting
    Order  Farm     Feed       Agreed kg  Why
    3      Kerbrat  medicated  5000-5000  no room on today's trips

    == Totals
    Loads: 2, with 12000 kg
    Orders: 2 loaded, 1 waiting
    Cleanouts: 0 of compartments, 0 of pipes

    """
  rows: List<Text> = [
    "1,Kerbrat,pig,5000,5000",
    "2,Pen ar Hoat,dairy,6001,7000",
    "3,Kerbrat,medicated,5000,5000",
  ]
  expect_tickets(rows, tickets)
}

test "a later order doesn't take the room that a swap has made" with scenarios {
  tickets = """
    == Small, trip 1: 3500 of 6000 kg, about 55 km
    Compartment  First  Feed       kg  Full  Order  Farm         Traces afterward
    1 (6000 L)   -      dairy    3500   89%  2      Pen ar Hoat  dairy
    2 (4000 L)   -      (empty)     0    0%  -      -            (clean)

    Unload  First  Farm         Order  Feed     kg  Agreed kg  From
    1       -      Pen ar Hoat  2      dairy  3500  3000-3500  1
    Pipe's traces afterward: dairy

    == Large, trip 1: 10000 of 12000 kg, about 29 km
    Compartment  First  Feed         kg  Full  Order  Farm     Traces afterward
    1 (10000 L)  -      medicated  5000   86%  3      Kerbrat  medicated
    2 (8500 L)   -      pig        5000   98%  1      Kerbrat  pig

    Unload  First  Farm     Order  Feed         kg  Agreed kg  From
    1       -      Kerbrat  1      pig        5000  5000-5000  2
    2       -      Kerbrat  3      medicated  5000  5000-5000  1
    Pipe's traces afterward: pig, medicated

    == Waiting
    Order  Farm     Feed   Agreed kg  Why
    4      Le Goff  dairy  4000-4500  no room on today's trips

    == Totals
    Loads: 2, with 13500 kg
    Orders: 3 loaded, 1 waiting
    Cleanouts: 0 of compartments, 0 of pipes

    """
  rows: List<Text> = [
    "1,Kerbrat,pig,5000,5000",
    "2,Pen ar Hoat,dairy,3000,3500",
    "3,Kerbrat,medicated,5000,5000",
    "4,Le Goff,dairy,4000,4500",
  ]
  expect_tickets(rows, tickets)
}

test "a load that's swapped is cleaned of its new truck's earlier trip" with scenarios {
  tickets = """
    == Small, trip 1: 3400 of 6000 kg, about 67 km
    Compartment  First  Feed         kg  Full  Order  Farm    Traces afterward
    1 (6000 L)   -      medicated  3400   97%  1      Trebry  medicated
    2 (4000 L)   -      (empty)       0    0%  -      -       (clean)

    Unload  First  Farm    Order  Feed         kg  Agreed kg  From
    1       -      Trebry  1      medicated  3400  3400-3400  1
    Pipe's traces afterward: medicated

    == Small, trip 2: 3500 of 6000 kg, about 55 km
    Compartment  First      Feed       kg  Full  Order  Farm         Traces afterward
    1 (6000 L)   CLEAN OUT  dairy    3500   89%  2      Pen ar Hoat  dairy
    2 (4000 L)   -          (empty)     0    0%  -      -            (clean)

    Unload  First               Farm         Order  Feed     kg  Agreed kg  From
    1       CLEAN PIPE AT MILL  Pen ar Hoat  2      dairy  3500  3000-3500  1
    Pipe's traces afterward: dairy

    == Large, trip 1: 10000 of 12000 kg, about 29 km
    Compartment  First  Feed         kg  Full  Order  Farm     Traces afterward
    1 (10000 L)  -      medicated  5000   86%  4      Le Goff  medicated
    2 (8500 L)   -      pig        5000   98%  3      Kerbrat  pig

    Unload  First  Farm     Order  Feed         kg  Agreed kg  From
    1       -      Kerbrat  3      pig        5000  5000-5000  2
    2       -      Le Goff  4      medicated  5000  5000-5000  1
    Pipe's traces afterward: pig, medicated

    == Totals
    Loads: 3, with 16900 kg
    Orders: 4 loaded, 0 waiting
    Cleanouts: 1 of compartments, 1 of pipes

    """
  rows: List<Text> = [
    "1,Trebry,medicated,3400,3400",
    "2,Pen ar Hoat,dairy,3000,3500",
    "3,Kerbrat,pig,5000,5000",
    "4,Le Goff,medicated,5000,5000",
  ]
  expect_tickets(rows, tickets, small_trips: 2)
}

const two_waiting = `
  "waiting": [
    { "order": "301", "farm": "Kerbrat", "feed": "pig", "min_kg": 18000, "max_kg": 20000 },
    { "order": "302", "farm": "Trebry", "feed": "dairy", "min_kg": 6000, "max_kg": 7000 }
  ],
  `

test "a waiting order that's given a smaller range is loaded first" with scenarios {
  tickets = """
    == Iveco, trip 1: 8000 of 9000 kg, about 29 km
    Compartment  First  Feed    kg  Full  Order  Farm     Traces afterward
    1 (9000 L)   -      pig   5142   95%  301    Kerbrat  pig
    2 (5000 L)   -      pig   2858   95%  301    Kerbrat  pig

    Unload  First  Farm     Order  Feed    kg  Agreed kg  From
    1       -      Kerbrat  301    pig   8000  7000-8000  1, 2
    Pipe's traces afterward: pig

    == Waiting
    Order  Farm         Feed   Agreed kg  Why
    302    Trebry       dairy  6000-7000  no room on today's trips
    303    Pen ar Hoat  dairy  5000-5500  no room on today's trips

    == Totals
    Loads: 1, with 8000 kg
    Orders: 1 loaded, 2 waiting
    Cleanouts: 0 of compartments, 0 of pipes

    """
  with_tool(() => {
    write_cooperative("coop", [plain_truck()], more: two_waiting)
    write_orders("orders", ["303,Pen ar Hoat,dairy,5000,5500", "301,Kerbrat,pig,7000,8000"])
    expect run_command("coop orders") == CommandResult { stdout: tickets }
  })
}

test "a mistake about a waiting order names it and its file" with scenarios {
  with_tool(() => {
    write_cooperative("coop", [plain_truck()], more: two_waiting)
    write_orders("orders", ["303,Pen ar Hoat,dairy,5000,5500", "301,Le Goff,pig,7000,8000"])
    clash = `order 301 is already waiting, with farm "Kerbrat" and feed "pig"`
    expect run_command("coop orders") == refusal(1, "in the orders, line 3: {clash}")

    write_cooperative("coop", [plain_truck()], more: two_waiting.replace("dairy", "hay"))
    expect run_command("coop orders")
      == refusal(1, `in the cooperative's file, waiting order 302: unknown feed "hay"`)
  })
}

test "cancelled orders are named in the totals, in the order that they waited" with scenarios {
  totals = """
    == Totals
    Loads: 0, with 0 kg
    Orders: 0 loaded, 0 waiting
    Cleanouts: 0 of compartments, 0 of pipes
    Cancelled: 301, 302

    """
  with_tool(() => {
    write_cooperative("coop", [plain_truck()], more: two_waiting)
    write_orders("orders", [])
    expect run_command("coop orders --cancel 302 --cancel 301") == CommandResult { stdout: totals }
  })
}

test "a row with a cancelled order's number is a new order, with a new turn" with scenarios {
  with_tool(() => {
    write_cooperative("coop", [plain_truck()], more: two_waiting)
    write_orders("orders", ["301,Le Goff,medicated,7000,8000"])
    tickets = run_command("coop orders --cancel 301").stdout
    expect tickets.contains("301    Le Goff  medicated  7000-8000  no room on today's trips\n")
    expect tickets.contains("Orders: 1 loaded, 1 waiting\n")
    expect tickets.ends_with("Cancelled: 301\n")
  })
}

test "only a waiting order can be cancelled, and only once" with scenarios {
  with_tool(() => {
    write_cooperative("coop", [plain_truck()], more: two_waiting)
    write_orders("orders", ["303,Pen ar Hoat,dairy,5000,5500"])
    expect run_command("coop orders --cancel 303")
      == refusal(2, `--cancel "303": no such order is waiting`)
    expect run_command("coop orders --cancel 301 --cancel 302 --cancel 301")
      == refusal(2, `--cancel "301": it's given twice`)
  })
}

// Monday delivers order 101, and leaves 102 and 103 waiting.
fn write_two_days() {
  write_cooperative("monday.json", [plain_truck()])
  write_orders("monday.csv", [
    "101,Kerbrat,medicated,4000,5000",
    "102,Pen ar Hoat,dairy,5000,5500",
    "103,Trebry,pig,18000,20000",
  ])
  write_orders("tuesday.csv", ["104,Le Goff,pig,6000,7000"])
}

const save_monday = "monday.json monday.csv --save tuesday.json"

test "Tuesday starts from Monday's traces and waiting orders" with scenarios {
  monday = """
    == Iveco, trip 1: 5000 of 9000 kg, about 29 km
    Compartment  First  Feed         kg  Full  Order  Farm     Traces afterward
    1 (9000 L)   -      medicated  5000   95%  101    Kerbrat  medicated
    2 (5000 L)   -      (empty)       0    0%  -      -        (clean)

    Unload  First  Farm     Order  Feed         kg  Agreed kg  From
    1       -      Kerbrat  101    medicated  5000  4000-5000  1
    Pipe's traces afterward: medicated

    == Waiting
    Order  Farm         Feed   Agreed kg    Why
    102    Pen ar Hoat  dairy  5000-5500    no room on today's trips
    103    Trebry       pig    18000-20000  too large for any truck: split it

    == Totals
    Loads: 1, with 5000 kg
    Orders: 1 loaded, 2 waiting
    Cleanouts: 0 of compartments, 0 of pipes

    """
  tuesday = """
    == Iveco, trip 1: 5500 of 9000 kg, about 55 km
    Compartment  First      Feed       kg  Full  Order  Farm         Traces afterward
    1 (9000 L)   CLEAN OUT  dairy    5500   94%  102    Pen ar Hoat  dairy
    2 (5000 L)   -          (empty)     0    0%  -      -            (clean)

    Unload  First               Farm         Order  Feed     kg  Agreed kg  From
    1       CLEAN PIPE AT MILL  Pen ar Hoat  102    dairy  5500  5000-5500  1
    Pipe's traces afterward: dairy

    == Waiting
    Order  Farm     Feed  Agreed kg  Why
    104    Le Goff  pig   6000-7000  no room on today's trips

    == Totals
    Loads: 1, with 5500 kg
    Orders: 1 loaded, 1 waiting
    Cleanouts: 1 of compartments, 1 of pipes
    Cancelled: 103

    """
  with_tool(() => {
    write_two_days()
    expect run_command(save_monday) == CommandResult { stdout: monday }
    expect run_command("tuesday.json tuesday.csv --cancel 103") == CommandResult { stdout: tuesday }
    expect run_command("tuesday.json monday.csv")
      == refusal(1, "in the orders, line 2: order 101 was already delivered")
  })
}

test "the saved file is indented, and lists just the last run's deliveries" with scenarios {
  ending = """
      "waiting": [
        \{
          "order": "104",
          "farm": "Le Goff",
          "feed": "pig",
          "min_kg": 6000,
          "max_kg": 7000
        }
      ],
      "delivered": [
        "102"
      ]
    }

    """
  with_tool(() => {
    write_two_days()
    expect run_command(save_monday).exit_code == 0
    expect run_command("tuesday.json tuesday.csv --cancel 103 --save wednesday.json").exit_code == 0
    expect read_file("wednesday.json") is some(file) and file.ends_with(ending)
  })
}

test "the example saves each truck's last traces, and its orders by urgency" with scenarios {
  with_tool(() => {
    expect run_command("coop orders --save next") == CommandResult { stdout: example_tickets }
    next = saved_in("next")
    expect next.waiting.map(left => left.order) == ["107", "109"]
    expect next.delivered == ["101", "102", "103", "104", "105", "106", "108"]
    expect next.trucks.map(truck => truck.pipe_carried.join(", "))
      == ["dairy, pig, medicated piglet", "dairy"]
    expect next.trucks[1].compartments.map(each => each.carried.join(", "))
      == ["pig, layer, dairy", "dairy", "layer, dairy"]
  })
}

test "a day with no orders saves the cooperative as it was" with scenarios {
  with_tool(() => {
    write_orders("orders", [])
    expect run_command("coop orders --save next").exit_code == 0
    expect saved_in("next") == saved_in("coop")
  })
}

test "a file that exists is never saved over" with scenarios {
  with_tool(() => {
    write_two_days()
    expect run_command(save_monday).exit_code == 0
    path = each("tuesday.json", "monday.json", "tuesday.csv")
    before = read_file(path)
    expect run_command("monday.json tuesday.csv --save {path}")
      == refusal(2, "\"{path}\": it already exists")
    expect read_file(path) == before
  })
}

test "a file that can't be written is named, and no tickets are printed" with scenarios {
  with_tool(() => {
    expect run_command("coop orders --save nowhere/next")
      == refusal(2, `"nowhere/next": no such file or folder`)

    main_host().edit_disk(disk => disk.free_bytes = 100)
    expect run_command("coop orders --save next") == refusal(2, `"next": the disk is full`)
    expect read_file("next") is none
  })
}

test "a run that's refused saves nothing" with scenarios {
  (command, exit_code) = each(
    ("coop coop", 1),
    ("coop x", 2),
    ("coop orders --cancel 1", 2),
    ("coop orders --made T=1", 2),
  )
  with_tool(() => {
    expect run_command("{command} --save next").exit_code == exit_code
    expect read_file("next") is none
  })
}

test "the file is saved before the tickets are printed" with scenarios {
  with_tool(() => {
    process = start_command("coop orders --save next")
    process.close_output()
    expect process.wait_for_exit(1m) == 3
    expect saved_in("next").delivered.size == 7
  })
}

test "the file is saved whole or not at all" with scenarios {
  with_tool(() => {
    write_two_days()
    check_all_or_nothing(save_monday)
  })
}

test "of two runs that save the same file, only one does" with scenarios {
  with_tool(() => {
    write_two_days()
    check_concurrent(save_monday, "monday.json tuesday.csv --save tuesday.json")
  })
}

test "a trip that wasn't made leaves no mark, and its order goes first the next day"
    with scenarios {
  monday = """
    == Iveco 19, trip 1: 8000 of 9000 kg, about 29 km
    Compartment  First  Feed         kg  Full  Order  Farm     Traces afterward
    1 (9000 L)   -      medicated  5142   98%  201    Kerbrat  medicated
    2 (5000 L)   -      medicated  2858   98%  201    Kerbrat  medicated

    Unload  First  Farm     Order  Feed         kg  Agreed kg  From
    1       -      Kerbrat  201    medicated  8000  7000-8000  1, 2
    Pipe's traces afterward: medicated

    == Waiting
    Order  Farm         Feed   Agreed kg  Why
    202    Pen ar Hoat  dairy  7000-8000  trip not made
    203    Trebry       pig    6000-7000  no room on today's trips

    == Totals
    Loads: 1, with 8000 kg
    Orders: 1 loaded, 2 waiting
    Cleanouts: 0 of compartments, 0 of pipes

    """
  tuesday = """
    == Iveco 19, trip 1: 8000 of 9000 kg, about 55 km
    Compartment  First      Feed     kg  Full  Order  Farm         Traces afterward
    1 (9000 L)   CLEAN OUT  dairy  5142   87%  202    Pen ar Hoat  dairy
    2 (5000 L)   CLEAN OUT  dairy  2858   87%  202    Pen ar Hoat  dairy

    Unload  First               Farm         Order  Feed     kg  Agreed kg  From
    1       CLEAN PIPE AT MILL  Pen ar Hoat  202    dairy  8000  7000-8000  1, 2
    Pipe's traces afterward: dairy

    == Iveco 19, trip 2: 7000 of 9000 kg, about 67 km
    Compartment  First  Feed    kg  Full  Order  Farm    Traces afterward
    1 (9000 L)   -      pig   4500   83%  203    Trebry  dairy, pig
    2 (5000 L)   -      pig   2500   83%  203    Trebry  dairy, pig

    Unload  First  Farm    Order  Feed    kg  Agreed kg  From
    1       -      Trebry  203    pig   7000  6000-7000  1, 2
    Pipe's traces afterward: dairy, pig

    == Totals
    Loads: 2, with 15000 kg
    Orders: 2 loaded, 0 waiting
    Cleanouts: 2 of compartments, 1 of pipes

    """
  with_tool(() => {
    write_cooperative("monday.json", [Truck { ..plain_truck(trips: 2), name: "Iveco 19" }])
    write_orders("monday.csv", [
      "201,Kerbrat,medicated,7000,8000",
      "202,Pen ar Hoat,dairy,7000,8000",
      "203,Trebry,pig,6000,7000",
    ])
    write_orders("tuesday.csv", [])
    evening = `monday.json monday.csv --made "Iveco 19=1"`
    expect run_command(evening) == CommandResult { stdout: monday }
    expect run_command("{evening} --save tuesday.json") == CommandResult { stdout: monday }
    expect run_command("tuesday.json tuesday.csv") == CommandResult { stdout: tuesday }
  })
}

test "with no trip made, the trucks keep their traces and all orders wait in turn" with scenarios {
  with_tool(() => {
    result = run_command(`coop orders --made "Iveco 19=0" --made "Renault 26=0" --save next`)
    expect result.stdout.starts_with("== Waiting\n")
    expect result.stdout.count("trip not made") == 7
    expect result.stdout.contains("Loads: 0, with 0 kg\nOrders: 0 loaded, 9 waiting\n")
    next = saved_in("next")
    expect next.trucks == saved_in("coop").trucks and next.delivered.is_empty()
    expect next.waiting.map(left => left.order.to_int()) == List<Int?>.filled_by(9, at => 101 + at)
  })
}

test "the count follows the last equals sign, and may be all of the trips" with scenarios {
  with_tool(() => {
    write_file("coop", example_cooperative.replace("Iveco 19", "Iveco=19"))
    expect run_command("coop orders --made Iveco=19={each("2", "02")}")
      == CommandResult { stdout: example_tickets.replace("Iveco 19", "Iveco=19") }
  })
}

test "a truck has to be known, and given once" with scenarios {
  with_tool(() => {
    expect run_command("coop orders --made Iveco=1")
      == refusal(2, `--made "Iveco=1": unknown truck`)
    expect run_command(`coop orders --made "Iveco 19"`)
      == refusal(2, `--made "Iveco 19": expected TRUCK=COUNT`)
    expect run_command(`coop orders --made "Iveco 19=2" --made "Iveco 19=2"`)
      == refusal(2, `--made "Iveco 19=2": the truck is given twice`)
  })
}

test "a count has to be digits, and within the planned loads and not just the trips"
    with scenarios {
  count = each("2", "", "-0", "+1", " 1", "1.0", "one", "99999999999999999999")
  option = "--made \"Iveco={count}\""
  with_tool(() => {
    write_cooperative("coop", [plain_truck(trips: 5)])
    write_orders("orders", ["1,Kerbrat,pig,1,2"])
    expect run_command("coop orders {option}")
      == refusal(2, "{option}: the count must be from 0 to the 1 planned, in digits alone")
  })
}

test "each compartment is rounded down, and a step of 1 changes nothing" with scenarios {
  rounded = """
    == Iveco, trip 1: 8900 of 9500 kg, about 29 km
    Compartment  First      Feed     kg  Full  Order  Farm     Traces afterward
    1 (7000 L)   -          dairy  3900   85%  1      Kerbrat  dairy
    2 (5500 L)   CLEAN OUT  dairy  3050   85%  1      Kerbrat  dairy
    3 (3500 L)   -          dairy  1950   85%  1      Kerbrat  dairy

    Unload  First  Farm     Order  Feed     kg  Agreed kg  From
    1       -      Kerbrat  1      dairy  8900  8000-9000  1, 2, 3
    Pipe's traces afterward: dairy

    == Totals
    Loads: 1, with 8900 kg
    Orders: 1 loaded, 0 waiting
    Cleanouts: 1 of compartments, 0 of pipes

    """
  exact = """
    == Iveco, trip 1: 9000 of 9500 kg, about 29 km
    Compartment  First      Feed     kg  Full  Order  Farm     Traces afterward
    1 (7000 L)   -          dairy  3937   86%  1      Kerbrat  dairy
    2 (5500 L)   CLEAN OUT  dairy  3094   86%  1      Kerbrat  dairy
    3 (3500 L)   -          dairy  1969   86%  1      Kerbrat  dairy

    Unload  First  Farm     Order  Feed     kg  Agreed kg  From
    1       -      Kerbrat  1      dairy  9000  8000-9000  1, 2, 3
    Pipe's traces afterward: dairy

    == Totals
    Loads: 1, with 9000 kg
    Orders: 1 loaded, 0 waiting
    Cleanouts: 1 of compartments, 0 of pipes

    """
  var truck = truck_named("Iveco", 9500, [7000, 5500, 3500])
  truck.compartments[1].carried = ["medicated"]
  with_tool(() => {
    write_orders("orders", ["1,Kerbrat,dairy,8000,9000"])
    write_cooperative("coop", [truck], more: `"round_kg": 50,`)
    expect run_command("coop orders") == CommandResult { stdout: rounded }
    write_cooperative("coop", [truck], more: `"round_kg": 1,`)
    expect run_command("coop orders") == CommandResult { stdout: exact }
  })
}

test "limits and agreed ranges aren't rounded" with scenarios {
  tickets = """
    == Renault, trip 1: 6900 of 7030 kg, about 29 km
    Compartment  First  Feed         kg  Full  Order  Farm     Traces afterward
    1 (9000 L)   -      pig        4900   90%  1      Kerbrat  pig
    2 (4000 L)   -      medicated  2000   86%  2      Le Goff  medicated

    Unload  First  Farm     Order  Feed         kg  Agreed kg  From
    1       -      Kerbrat  1      pig        4900  4000-5500  1
    2       -      Le Goff  2      medicated  2000  1500-2300  2
    Pipe's traces afterward: pig, medicated

    == Waiting
    Order  Farm    Feed  Agreed kg    Why
    3      Trebry  pig   18010-19990  too large for any truck: split it

    == Totals
    Loads: 1, with 6900 kg
    Orders: 2 loaded, 1 waiting
    Cleanouts: 0 of compartments, 0 of pipes

    """
  with_tool(() => {
    truck = truck_named("Renault", 7030, [9000, 4000])
    write_cooperative("coop", [truck], more: `"round_kg": 100,`)
    write_orders("orders", [
      "1,Kerbrat,pig,4000,5500",
      "2,Le Goff,medicated,1500,2300",
      "3,Trebry,pig,18010,19990",
    ])
    expect run_command("coop orders") == CommandResult { stdout: tickets }
  })
}

test "a whole number of steps stays, and so does less than one" with scenarios {
  tickets = """
    == Iveco, trip 1: 3930 of 9500 kg, about 29 km
    Compartment  First  Feed         kg  Full  Order  Farm     Traces afterward
    1 (7000 L)   -      pig        3900   92%  1      Kerbrat  pig
    2 (60 L)     -      medicated    30   88%  2      Le Goff  medicated

    Unload  First  Farm     Order  Feed         kg  Agreed kg  From
    1       -      Kerbrat  1      pig        3900  3500-3900  1
    2       -      Le Goff  2      medicated    30  20-30      2
    Pipe's traces afterward: pig, medicated

    == Totals
    Loads: 1, with 3930 kg
    Orders: 2 loaded, 0 waiting
    Cleanouts: 0 of compartments, 0 of pipes

    """
  with_tool(() => {
    write_cooperative("coop", [truck_named("Iveco", 9500, [7000, 60])], more: `"round_kg": 50,`)
    write_orders("orders", ["1,Kerbrat,pig,3500,3900", "2,Le Goff,medicated,20,30"])
    expect run_command("coop orders") == CommandResult { stdout: tickets }
  })
}

test "an order for an exact weight gets all of it, whatever the step" with scenarios {
  with_tool(() => {
    write_cooperative("coop", [plain_truck()], more: `"round_kg": 50,`)
    write_orders("orders", ["1,Kerbrat,pig,8000,8000"])
    tickets = run_command("coop orders").stdout
    expect tickets.contains("pig   5142   95%") and tickets.contains("pig   2858   95%")
    expect tickets.contains("pig   8000  8000-8000")
  })
}

test "the next day is rounded too" with scenarios {
  monday = """
    == Iveco, trip 1: 5000 of 9000 kg, about 29 km
    Compartment  First  Feed         kg  Full  Order  Farm     Traces afterward
    1 (9000 L)   -      medicated  5000   95%  1      Kerbrat  medicated
    2 (5100 L)   -      (empty)       0    0%  -      -        (clean)

    Unload  First  Farm     Order  Feed         kg  Agreed kg  From
    1       -      Kerbrat  1      medicated  5000  4000-5020  1
    Pipe's traces afterward: medicated

    == Waiting
    Order  Farm         Feed   Agreed kg    Why
    2      Pen ar Hoat  dairy  7010-8090    trip not made
    3      Trebry       pig    18000-20000  too large for any truck: split it

    == Totals
    Loads: 1, with 5000 kg
    Orders: 1 loaded, 2 waiting
    Cleanouts: 0 of compartments, 0 of pipes

    """
  tuesday = """
    == Iveco, trip 1: 8050 of 9000 kg, about 55 km
    Compartment  First      Feed     kg  Full  Order  Farm         Traces afterward
    1 (9000 L)   CLEAN OUT  dairy  5150   88%  2      Pen ar Hoat  dairy
    2 (5100 L)   -          dairy  2900   87%  2      Pen ar Hoat  dairy

    Unload  First               Farm         Order  Feed     kg  Agreed kg  From
    1       CLEAN PIPE AT MILL  Pen ar Hoat  2      dairy  8050  7010-8090  1, 2
    Pipe's traces afterward: dairy

    == Totals
    Loads: 1, with 8050 kg
    Orders: 1 loaded, 0 waiting
    Cleanouts: 1 of compartments, 1 of pipes
    Cancelled: 3

    """
  with_tool(() => {
    truck = truck_named("Iveco", 9000, [9000, 5100], trips: 2)
    write_cooperative("monday.json", [truck], more: `"round_kg": 50,`)
    write_orders("monday.csv", [
      "1,Kerbrat,medicated,4000,5020",
      "2,Pen ar Hoat,dairy,7010,8090",
      "3,Trebry,pig,18000,20000",
    ])
    write_orders("tuesday.csv", [])
    expect run_command("monday.json monday.csv --save tuesday.json --made Iveco=1")
      == CommandResult { stdout: monday }
    expect run_command("tuesday.json tuesday.csv --cancel 3") == CommandResult { stdout: tuesday }
  })
}

test "a step that isn't a whole number from 1 up is a mistake in the file" with scenarios {
  with_tool(() => {
    write_cooperative("coop", [plain_truck()], more: "\"round_kg\": {each("0", "12.5")},")
    result = run_command("coop orders")
    expect result.exit_code == 1 and result.stdout.is_empty()
    expect result.stderr.starts_with(`feedtruck: in the cooperative's file, "round_kg": `)
  })
}

fn not_the_mornings() -> CommandResult {
  refusal(1, "this isn't the morning's plan: give the same files and --cancel options as then")
}

// Plans two trips, and keeps their printout in printed.txt.
fn print_two_trips() {
  write_cooperative("coop", [truck_named("Iveco", 9000, [7000, 5500, 3500], trips: 2)])
  write_orders("orders", ["1,Kerbrat,medicated,3500,4000", "2,Pen ar Hoat,dairy,7000,8000"])
  write_file("printed.txt", run_command("coop orders").stdout)
}

test "the evening is refused if a row was deleted since the morning" with scenarios {
  with_tool(() => {
    print_two_trips()
    write_orders("edited.csv", ["2,Pen ar Hoat,dairy,7000,8000"])
    expect run_command("coop edited.csv --tickets printed.txt --save next") == not_the_mornings()
    expect read_file("next") is none
  })
}

test "the evening is refused if it forgets the morning's --cancel" with scenarios {
  with_tool(() => {
    write_with_109_waiting("coop")
    write_orders("orders", ["201,Kerbrat,dairy,4000,4500"])
    write_file("printed.txt", run_command("coop orders --cancel 109").stdout)
    expect run_command("coop orders --tickets printed.txt --save next") == not_the_mornings()
    expect read_file("next") is none

    expect run_command("coop orders --tickets printed.txt --save next --cancel 109").exit_code == 0
    expect saved_in("next").delivered == ["201"]
  })
}

test "with the morning's printout, the evening goes on as it would without it" with scenarios {
  evening = """
    == Iveco, trip 1: 4000 of 9000 kg, about 29 km
    Compartment  First  Feed         kg  Full  Order  Farm     Traces afterward
    1 (7000 L)   -      medicated  4000   98%  1      Kerbrat  medicated
    2 (5500 L)   -      (empty)       0    0%  -      -        (clean)
    3 (3500 L)   -      (empty)       0    0%  -      -        (clean)

    Unload  First  Farm     Order  Feed         kg  Agreed kg  From
    1       -      Kerbrat  1      medicated  4000  3500-4000  1
    Pipe's traces afterward: medicated

    == Waiting
    Order  Farm         Feed   Agreed kg  Why
    2      Pen ar Hoat  dairy  7000-8000  trip not made

    == Totals
    Loads: 1, with 4000 kg
    Orders: 1 loaded, 1 waiting
    Cleanouts: 0 of compartments, 0 of pipes

    """
  command = "coop orders --made Iveco=1"
  with_tool(() => {
    print_two_trips()
    expect run_command("{command} --tickets printed.txt") == CommandResult { stdout: evening }
    expect run_command("{command} --tickets printed.txt --save checked")
      == CommandResult { stdout: evening }
    expect run_command("{command} --save unchecked").exit_code == 0
    expect saved_in("checked") == saved_in("unchecked")
  })
}

test "the printout has to be the morning's byte for byte" with scenarios {
  with_tool(() => {
    write_file(
      "printed.txt",
      each(
        concat([]),
        concat([example_tickets.trim_end()]),
        concat([example_tickets, "\n"]),
        concat([example_tickets.replace("\n", "\r\n")]),
        concat(["\u{feff}", example_tickets]),
        concat([example_tickets, [0xff]]),
      ),
    )
    expect run_command("coop orders --tickets printed.txt") == not_the_mornings()
  })
}

test "the printout is checked after the CSV, and before --made" with scenarios {
  with_tool(() => {
    write_file("other", "")
    write_orders("wrong", ["1,Kerbrat,hay,1,2"])
    expect run_command("coop wrong --tickets {each("x", "other")}")
      == refusal(1, `in the orders, line 2: unknown feed "hay"`)
    expect run_command("coop orders --tickets x --made T=1 --save next")
      == refusal(2, `"x": no such file or folder`)
    expect run_command("coop orders --tickets other --made T=1") == not_the_mornings()
    expect read_file("next") is none
  })
}

test "a no-break space doesn't make a waiting order a new one" with scenarios {
  tickets = """
    == Iveco, trip 1: 7400 of 9000 kg, about 55 km
    Compartment  First  Feed       kg  Full  Order  Farm         Traces afterward
    1 (7000 L)   -      pig      4144   98%  109    Pen ar Hoat  pig
    2 (5500 L)   -      pig      3256   98%  109    Pen ar Hoat  pig
    3 (3500 L)   -      (empty)     0    0%  -      -            (clean)

    Unload  First  Farm         Order  Feed    kg  Agreed kg  From
    1       -      Pen ar Hoat  109    pig   7400  7000-7400  1, 2
    Pipe's traces afterward: pig

    == Totals
    Loads: 1, with 7400 kg
    Orders: 1 loaded, 0 waiting
    Cleanouts: 0 of compartments, 0 of pipes

    """
  with_tool(() => {
    write_with_109_waiting("coop")
    write_orders("orders", [
      "109\u{a0},\u{a0}Pen ar Hoat,pig,7000,7400\u{202f}",
      "\u{a0},,\u{202f},,",
    ])
    expect run_command("coop orders") == CommandResult { stdout: tickets }
  })
}

test "a no-break space doesn't get a delivered order loaded again" with scenarios {
  with_tool(() => {
    write_with_109_waiting("coop")
    write_orders("orders", ["101\u{a0},Kerbrat,dairy,4000,4500"])
    expect run_command("coop orders")
      == refusal(1, "in the orders, line 2: order 101 was already delivered")
  })
}

test "eleven compartments take every maximum" with scenarios {
  tickets = """
    == Semi, trip 1: 29170 of 40000 kg, about 29 km
    Compartment  First  Feed     kg  Full  Order  Farm     Traces afterward
    1 (4000 L)   -      dairy  2597   99%  3      Le Goff  dairy
    2 (3600 L)   -      dairy  2337   99%  4      Le Goff  dairy
    3 (3400 L)   -      dairy  2210  100%  6      Le Goff  dairy
    4 (4100 L)   -      pig    2460  100%  2      Kerbrat  pig
    5 (3200 L)   -      pig    1920  100%  5      Kerbrat  pig
    6 (4700 L)   -      pig    2820  100%  2      Kerbrat  pig
    7 (4200 L)   -      dairy  2730  100%  6      Le Goff  dairy
    8 (3100 L)   -      dairy  2010   99%  1      Le Goff  dairy
    9 (5300 L)   -      dairy  3443   99%  3      Le Goff  dairy
    10 (6200 L)  -      pig    3720  100%  7      Kerbrat  pig
    11 (4500 L)  -      dairy  2923   99%  4      Le Goff  dairy

    Unload  First  Farm     Order  Feed     kg  Agreed kg  From
    1       -      Le Goff  1      dairy  2010  1000-2010  8
    2       -      Le Goff  3      dairy  6040  4800-6040  1, 9
    3       -      Le Goff  4      dairy  5260  2800-5260  2, 11
    4       -      Le Goff  6      dairy  4940  4500-4940  3, 7
    5       -      Kerbrat  2      pig    5280  3600-5280  4, 6
    6       -      Kerbrat  5      pig    1920  1600-1920  5
    7       -      Kerbrat  7      pig    3720  3300-3720  10
    Pipe's traces afterward: dairy, pig

    == Totals
    Loads: 1, with 29170 kg
    Orders: 7 loaded, 0 waiting
    Cleanouts: 0 of compartments, 0 of pipes

    """
  sizes: List<Int> = [4000, 3600, 3400, 4100, 3200, 4700, 4200, 3100, 5300, 6200, 4500]
  with_tool(() => {
    write_cooperative("coop", [truck_named("Semi", 40_000, sizes)])
    write_orders("orders", [
      "1,Le Goff,dairy,1000,2010",
      "2,Kerbrat,pig,3600,5280",
      "3,Le Goff,dairy,4800,6040",
      "4,Le Goff,dairy,2800,5260",
      "5,Kerbrat,pig,1600,1920",
      "6,Le Goff,dairy,4500,4940",
      "7,Kerbrat,pig,3300,3720",
    ])
    expect run_command("coop orders") == CommandResult { stdout: tickets }
  })
}

test "sixteen compartments take every maximum" with scenarios {
  tickets = """
    == Semi, trip 1: 29400 of 30000 kg, about 29 km
    Compartment  First  Feed     kg  Full  Order  Farm     Traces afterward
    1 (3660 L)   -      pig    2196  100%  1      Kerbrat  pig
    2 (2480 L)   -      pig    1488  100%  2      Kerbrat  pig
    3 (3440 L)   -      dairy  2236  100%  3      Le Goff  dairy
    4 (3770 L)   -      pig    2262  100%  4      Kerbrat  pig
    5 (2570 L)   -      pig    1542  100%  5      Le Goff  pig
    6 (1600 L)   -      pig     960  100%  6      Kerbrat  pig
    7 (2160 L)   -      pig    1296  100%  7      Le Goff  pig
    8 (3970 L)   -      pig    2382  100%  8      Kerbrat  pig
    9 (2800 L)   -      dairy  1820  100%  9      Kerbrat  dairy
    10 (2740 L)  -      pig    1644  100%  6      Kerbrat  pig
    11 (2530 L)  -      pig    1518  100%  4      Kerbrat  pig
    12 (3850 L)  -      dairy  2502  100%  9      Kerbrat  dairy
    13 (3500 L)  -      dairy  2275  100%  3      Le Goff  dairy
    14 (3620 L)  -      pig    2172  100%  5      Le Goff  pig
    15 (2270 L)  -      dairy  1475  100%  3      Le Goff  dairy
    16 (2720 L)  -      pig    1632  100%  2      Kerbrat  pig

    Unload  First  Farm     Order  Feed     kg  Agreed kg  From
    1       -      Le Goff  3      dairy  5986  4100-5986  3, 13, 15
    2       -      Le Goff  5      pig    3714  2500-3714  5, 14
    3       -      Le Goff  7      pig    1296  1000-1296  7
    4       -      Kerbrat  1      pig    2196  1500-2196  1
    5       -      Kerbrat  2      pig    3120  2100-3120  2, 16
    6       -      Kerbrat  4      pig    3780  2600-3780  4, 11
    7       -      Kerbrat  6      pig    2604  1800-2604  6, 10
    8       -      Kerbrat  8      pig    2382  1600-2382  8
    9       -      Kerbrat  9      dairy  4322  3000-4322  9, 12
    Pipe's traces afterward: dairy, pig

    == Totals
    Loads: 1, with 29400 kg
    Orders: 9 loaded, 0 waiting
    Cleanouts: 0 of compartments, 0 of pipes

    """
  sizes: List<Int> = [
    3660, 2480, 3440, 3770, 2570, 1600, 2160, 3970, 2800, 2740, 2530, 3850, 3500, 3620, 2270, 2720,
  ]
  with_tool(() => {
    write_cooperative("coop", [truck_named("Semi", 30_000, sizes)])
    write_orders("orders", [
      "1,Kerbrat,pig,1500,2196",
      "2,Kerbrat,pig,2100,3120",
      "3,Le Goff,dairy,4100,5986",
      "4,Kerbrat,pig,2600,3780",
      "5,Le Goff,pig,2500,3714",
      "6,Kerbrat,pig,1800,2604",
      "7,Le Goff,pig,1000,1296",
      "8,Kerbrat,pig,1600,2382",
      "9,Kerbrat,dairy,3000,4322",
    ])
    expect run_command("coop orders") == CommandResult { stdout: tickets }
  })
}

test "an order doesn't wait while the same order, listed later, is loaded" with scenarios {
  tickets = """
    == Big, trip 1: 21000 of 21000 kg, about 29 km
    Compartment  First  Feed    kg  Full  Order  Farm     Traces afterward
    1 (15000 L)  -      pig   9000  100%  3      Kerbrat  pig
    2 (13500 L)  -      pig   8000   98%  4      Le Goff  pig
    3 (7000 L)   -      pig   4000   95%  2      Kerbrat  pig

    Unload  First  Farm     Order  Feed    kg  Agreed kg  From
    1       -      Le Goff  4      pig   8000  8000-8000  2
    2       -      Kerbrat  2      pig   4000  4000-4000  3
    3       -      Kerbrat  3      pig   9000  9000-9000  1
    Pipe's traces afterward: pig

    == Small, trip 1: 5000 of 5000 kg, about 29 km
    Compartment  First  Feed    kg  Full  Order  Farm     Traces afterward
    1 (5000 L)   -      pig   3000  100%  5      Kerbrat  pig
    2 (3500 L)   -      pig   2000   95%  1      Kerbrat  pig

    Unload  First  Farm     Order  Feed    kg  Agreed kg  From
    1       -      Kerbrat  5      pig   3000  3000-3000  1
    2       -      Kerbrat  1      pig   2000  2000-2000  2
    Pipe's traces afterward: pig

    == Waiting
    Order  Farm     Feed  Agreed kg  Why
    6      Le Goff  pig   8000-8000  no room on today's trips

    == Totals
    Loads: 2, with 26000 kg
    Orders: 5 loaded, 1 waiting
    Cleanouts: 0 of compartments, 0 of pipes

    """
  trucks: List<Truck> = [
    truck_named("Big", 21_000, [15_000, 13_500, 7000]),
    truck_named("Small", 5000, [5000, 3500]),
  ]
  yesterdays = `
    "waiting": [
      { "order": "1", "farm": "Kerbrat", "feed": "pig", "min_kg": 2000, "max_kg": 2000 },
      { "order": "2", "farm": "Kerbrat", "feed": "pig", "min_kg": 4000, "max_kg": 4000 },
      { "order": "3", "farm": "Kerbrat", "feed": "pig", "min_kg": 9000, "max_kg": 9000 },
      { "order": "4", "farm": "Le Goff", "feed": "pig", "min_kg": 8000, "max_kg": 8000 }
    ],
    `
  rows: List<Text> = [
    "1,Kerbrat,pig,2000,2000",
    "2,Kerbrat,pig,4000,4000",
    "3,Kerbrat,pig,9000,9000",
    "4,Le Goff,pig,8000,8000",
    "5,Kerbrat,pig,3000,3000",
    "6,Le Goff,pig,8000,8000",
  ]
  (more, first_row) = each(("", 0), (yesterdays, 4))
  with_tool(() => {
    write_cooperative("coop", trucks, more: more)
    write_orders("orders", rows[first_row..])
    expect run_command("coop orders") == CommandResult { stdout: tickets }
  })
}
