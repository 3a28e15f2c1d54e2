// Which orders wait, the cooperative's `waiting` list, and --cancel.
import server/scenarios { CommandResult, run_command }
import ../cooperative { Truck }
import ../main { with_tool }
import ./helpers { plain_truck, refusal, truck_named, write_cooperative, write_orders }

const two_waiting = `
  "waiting": [
    { "order": "301", "farm": "Kerbrat", "feed": "pig", "min_kg": 18000, "max_kg": 20000 },
    { "order": "302", "farm": "Trebry", "feed": "dairy", "min_kg": 6000, "max_kg": 7000 }
  ],
  `

test "a waiting order that's given a smaller range is loaded first" with scenarios {
  tickets = """
    == Iveco, trip 1: 8000 of 9000 kg, about 29 km
    Compartment  First  Feed    kg  Full  Order  Farm     Traces afterward
    1 (9000 L)   -      pig   5142   95%  301    Kerbrat  pig
    2 (5000 L)   -      pig   2858   95%  301    Kerbrat  pig

    Unload  First  Farm     Order  Feed    kg  Agreed kg  From
    1       -      Kerbrat  301    pig   8000  7000-8000  1, 2
    Pipe's traces afterward: pig

    == Waiting
    Order  Farm         Feed   Agreed kg  Why
    302    Trebry       dairy  6000-7000  no room on today's trips
    303    Pen ar Hoat  dairy  5000-5500  no room on today's trips

    == Totals
    Loads: 1, with 8000 kg
    Orders: 1 loaded, 2 waiting
    Cleanouts: 0 of compartments, 0 of pipes

    """
  with_tool(() => {
    write_cooperative("coop", [plain_truck()], more: two_waiting)
    write_orders("orders", ["303,Pen ar Hoat,dairy,5000,5500", "301,Kerbrat,pig,7000,8000"])
    expect run_command("coop orders") == CommandResult { stdout: tickets }
  })
}

test "a mistake about a waiting order names it and its file" with scenarios {
  with_tool(() => {
    write_cooperative("coop", [plain_truck()], more: two_waiting)
    write_orders("orders", ["303,Pen ar Hoat,dairy,5000,5500", "301,Le Goff,pig,7000,8000"])
    clash = `order 301 is already waiting, with farm "Kerbrat" and feed "pig"`
    expect run_command("coop orders") == refusal(1, "in the orders, line 3: {clash}")

    write_cooperative("coop", [plain_truck()], more: two_waiting.replace("dairy", "hay"))
    expect run_command("coop orders")
      == refusal(1, `in the cooperative's file, waiting order 302: unknown feed "hay"`)
  })
}

test "cancelled orders are named in the totals, in the order that they waited" with scenarios {
  totals = """
    == Totals
    Loads: 0, with 0 kg
    Orders: 0 loaded, 0 waiting
    Cleanouts: 0 of compartments, 0 of pipes
    Cancelled: 301, 302

    """
  with_tool(() => {
    write_cooperative("coop", [plain_truck()], more: two_waiting)
    write_orders("orders", [])
    expect run_command("coop orders --cancel 302 --cancel 301") == CommandResult { stdout: totals }
  })
}

test "a row with a cancelled order's number is a new order, with a new turn" with scenarios {
  tickets = """
    == Iveco, trip 1: 7000 of 9000 kg, about 67 km
    Compartment  First  Feed     kg  Full  Order  Farm    Traces afterward
    1 (9000 L)   -      dairy  4500   76%  302    Trebry  dairy
    2 (5000 L)   -      dairy  2500   76%  302    Trebry  dairy

    Unload  First  Farm    Order  Feed     kg  Agreed kg  From
    1       -      Trebry  302    dairy  7000  6000-7000  1, 2
    Pipe's traces afterward: dairy

    == Waiting
    Order  Farm     Feed       Agreed kg  Why
    301    Le Goff  medicated  7000-8000  no room on today's trips

    == Totals
    Loads: 1, with 7000 kg
    Orders: 1 loaded, 1 waiting
    Cleanouts: 0 of compartments, 0 of pipes
    Cancelled: 301

    """
  with_tool(() => {
    write_cooperative("coop", [plain_truck()], more: two_waiting)
    write_orders("orders", ["301,Le Goff,medicated,7000,8000"])
    expect run_command("coop orders --cancel 301") == CommandResult { stdout: tickets }
  })
}

test "only a waiting order can be cancelled, and only once" with scenarios {
  with_tool(() => {
    write_cooperative("coop", [plain_truck()], more: two_waiting)
    write_orders("orders", ["303,Pen ar Hoat,dairy,5000,5500"])
    expect run_command("coop orders --cancel 303")
      == refusal(2, `--cancel "303": no such order is waiting`)
    expect run_command("coop orders --cancel 301 --cancel 302 --cancel 301")
      == refusal(2, `--cancel "301": it's given twice`)
  })
}

test "an order doesn't wait while the same order, listed later, is loaded" with scenarios {
  tickets = """
    == Big, trip 1: 21000 of 21000 kg, about 29 km
    Compartment  First  Feed    kg  Full  Order  Farm     Traces afterward
    1 (15000 L)  -      pig   9000  100%  3      Kerbrat  pig
    2 (13500 L)  -      pig   8000   98%  4      Le Goff  pig
    3 (7000 L)   -      pig   4000   95%  2      Kerbrat  pig

    Unload  First  Farm     Order  Feed    kg  Agreed kg  From
    1       -      Le Goff  4      pig   8000  8000-8000  2
    2       -      Kerbrat  2      pig   4000  4000-4000  3
    3       -      Kerbrat  3      pig   9000  9000-9000  1
    Pipe's traces afterward: pig

    == Small, trip 1: 5000 of 5000 kg, about 29 km
    Compartment  First  Feed    kg  Full  Order  Farm     Traces afterward
    1 (5000 L)   -      pig   3000  100%  5      Kerbrat  pig
    2 (3500 L)   -      pig   2000   95%  1      Kerbrat  pig

    Unload  First  Farm     Order  Feed    kg  Agreed kg  From
    1       -      Kerbrat  5      pig   3000  3000-3000  1
    2       -      Kerbrat  1      pig   2000  2000-2000  2
    Pipe's traces afterward: pig

    == Waiting
    Order  Farm     Feed  Agreed kg  Why
    6      Le Goff  pig   8000-8000  no room on today's trips

    == Totals
    Loads: 2, with 26000 kg
    Orders: 5 loaded, 1 waiting
    Cleanouts: 0 of compartments, 0 of pipes

    """
  trucks: List<Truck> = [
    truck_named("Big", 21_000, [15_000, 13_500, 7000]),
    truck_named("Small", 5000, [5000, 3500]),
  ]
  yesterdays = `
    "waiting": [
      { "order": "1", "farm": "Kerbrat", "feed": "pig", "min_kg": 2000, "max_kg": 2000 },
      { "order": "2", "farm": "Kerbrat", "feed": "pig", "min_kg": 4000, "max_kg": 4000 },
      { "order": "3", "farm": "Kerbrat", "feed": "pig", "min_kg": 9000, "max_kg": 9000 },
      { "order": "4", "farm": "Le Goff", "feed": "pig", "min_kg": 8000, "max_kg": 8000 }
    ],
    `
  rows: List<Text> = [
    "1,Kerbrat,pig,2000,2000",
    "2,Kerbrat,pig,4000,4000",
    "3,Kerbrat,pig,9000,9000",
    "4,Le Goff,pig,8000,8000",
    "5,Kerbrat,pig,3000,3000",
    "6,Le Goff,pig,8000,8000",
  ]
  (more, first_row) = each(("", 0), (yesterdays, 4))
  with_tool(() => {
    write_cooperative("coop", trucks, more: more)
    write_orders("orders", rows[first_row..])
    expect run_command("coop orders") == CommandResult { stdout: tickets }
  })
}

test "an order that only an idle truck could carry has no room, and isn't too large"
    with scenarios {
  tickets = """
    == Small, trip 1: 3500 of 6000 kg, about 67 km
    Compartment  First  Feed       kg  Full  Order  Farm    Traces afterward
    1 (6000 L)   -      dairy    3500   89%  3      Trebry  dairy
    2 (4000 L)   -      (empty)     0    0%  -      -       (clean)

    Unload  First  Farm    Order  Feed     kg  Agreed kg  From
    1       -      Trebry  3      dairy  3500  3000-3500  1
    Pipe's traces afterward: dairy

    == Waiting
    Order  Farm     Feed  Agreed kg    Why
    1      Kerbrat  pig   12000-12000  no room on today's trips
    2      Le Goff  pig   12001-12500  too large for any truck: split it

    == Totals
    Loads: 1, with 3500 kg
    Orders: 1 loaded, 2 waiting
    Cleanouts: 0 of compartments, 0 of pipes

    """
  trucks: List<Truck> = [
    truck_named("Small", 6000, [6000, 4000]),
    truck_named("Large", 12_000, [10_000, 10_000], trips: 0),
  ]
  with_tool(() => {
    write_cooperative("coop", trucks)
    write_orders("orders", [
      "1,Kerbrat,pig,12000,12000",
      "2,Le Goff,pig,12001,12500",
      "3,Trebry,dairy,3000,3500",
    ])
    expect run_command("coop orders") == CommandResult { stdout: tickets }
  })
}
