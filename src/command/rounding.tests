// Rounding to the mill's step, `round_kg`.
import server/scenarios { CommandResult, run_command }
import ../main { with_tool }
import ./helpers { plain_truck, truck_named, write_cooperative, write_orders }

test "each compartment is rounded down, and a step of 1 changes nothing" with scenarios {
  rounded = """
    == Iveco, trip 1: 8900 of 9500 kg, about 29 km
    Compartment  First      Feed     kg  Full  Order  Farm     Traces afterward
    1 (7000 L)   -          dairy  3900   85%  1      Kerbrat  dairy
    2 (5500 L)   CLEAN OUT  dairy  3050   85%  1      Kerbrat  dairy
    3 (3500 L)   -          dairy  1950   85%  1      Kerbrat  dairy

    Unload  First  Farm     Order  Feed     kg  Agreed kg  From
    1       -      Kerbrat  1      dairy  8900  8000-9000  1, 2, 3
    Pipe's traces afterward: dairy

    == Totals
    Loads: 1, with 8900 kg
    Orders: 1 loaded, 0 waiting
    Cleanouts: 1 of compartments, 0 of pipes

    """
  exact = """
    == Iveco, trip 1: 9000 of 9500 kg, about 29 km
    Compartment  First      Feed     kg  Full  Order  Farm     Traces afterward
    1 (7000 L)   -          dairy  3937   86%  1      Kerbrat  dairy
    2 (5500 L)   CLEAN OUT  dairy  3094   86%  1      Kerbrat  dairy
    3 (3500 L)   -          dairy  1969   86%  1      Kerbrat  dairy

    Unload  First  Farm     Order  Feed     kg  Agreed kg  From
    1       -      Kerbrat  1      dairy  9000  8000-9000  1, 2, 3
    Pipe's traces afterward: dairy

    == Totals
    Loads: 1, with 9000 kg
    Orders: 1 loaded, 0 waiting
    Cleanouts: 1 of compartments, 0 of pipes

    """
  var truck = truck_named("Iveco", 9500, [7000, 5500, 3500])
  truck.compartments[1].carried = ["medicated"]
  with_tool(() => {
    write_orders("orders", ["1,Kerbrat,dairy,8000,9000"])
    write_cooperative("coop", [truck], more: `"round_kg": 50,`)
    expect run_command("coop orders") == CommandResult { stdout: rounded }
    write_cooperative("coop", [truck], more: `"round_kg": 1,`)
    expect run_command("coop orders") == CommandResult { stdout: exact }
  })
}

test "limits and agreed ranges aren't rounded" with scenarios {
  tickets = """
    == Renault, trip 1: 6900 of 7030 kg, about 29 km
    Compartment  First  Feed         kg  Full  Order  Farm     Traces afterward
    1 (9000 L)   -      pig        4900   90%  1      Kerbrat  pig
    2 (4000 L)   -      medicated  2000   86%  2      Le Goff  medicated

    Unload  First  Farm     Order  Feed         kg  Agreed kg  From
    1       -      Kerbrat  1      pig        4900  4000-5500  1
    2       -      Le Goff  2      medicated  2000  1500-2300  2
    Pipe's traces afterward: pig, medicated

    == Waiting
    Order  Farm    Feed  Agreed kg    Why
    3      Trebry  pig   18010-19990  too large for any truck: split it

    == Totals
    Loads: 1, with 6900 kg
    Orders: 2 loaded, 1 waiting
    Cleanouts: 0 of compartments, 0 of pipes

    """
  with_tool(() => {
    truck = truck_named("Renault", 7030, [9000, 4000])
    write_cooperative("coop", [truck], more: `"round_kg": 100,`)
    write_orders("orders", [
      "1,Kerbrat,pig,4000,5500",
      "2,Le Goff,medicated,1500,2300",
      "3,Trebry,pig,18010,19990",
    ])
    expect run_command("coop orders") == CommandResult { stdout: tickets }
  })
}

test "a whole number of steps stays, and so does less than one" with scenarios {
  tickets = """
    == Iveco, trip 1: 3930 of 9500 kg, about 29 km
    Compartment  First  Feed         kg  Full  Order  Farm     Traces afterward
    1 (7000 L)   -      pig        3900   92%  1      Kerbrat  pig
    2 (60 L)     -      medicated    30   88%  2      Le Goff  medicated

    Unload  First  Farm     Order  Feed         kg  Agreed kg  From
    1       -      Kerbrat  1      pig        3900  3500-3900  1
    2       -      Le Goff  2      medicated    30  20-30      2
    Pipe's traces afterward: pig, medicated

    == Totals
    Loads: 1, with 3930 kg
    Orders: 2 loaded, 0 waiting
    Cleanouts: 0 of compartments, 0 of pipes

    """
  with_tool(() => {
    write_cooperative("coop", [truck_named("Iveco", 9500, [7000, 60])], more: `"round_kg": 50,`)
    write_orders("orders", ["1,Kerbrat,pig,3500,3900", "2,Le Goff,medicated,20,30"])
    expect run_command("coop orders") == CommandResult { stdout: tickets }
  })
}

test "an order for an exact weight gets all of it, whatever the step" with scenarios {
  with_tool(() => {
    write_cooperative("coop", [plain_truck()], more: `"round_kg": 50,`)
    write_orders("orders", ["1,Kerbrat,pig,8000,8000"])
    tickets = run_command("coop orders").stdout
    expect tickets.contains("pig   5142   95%") and tickets.contains("pig   2858   95%")
    expect tickets.contains("pig   8000  8000-8000")
  })
}

test "a delivery that its minimum keeps as planned doesn't stop another from being rounded"
    with scenarios {
  tickets = """
    == Iveco, trip 1: 9100 of 12000 kg, about 29 km
    Compartment  First  Feed         kg  Full  Order  Farm     Traces afterward
    1 (9000 L)   -      pig        5142   95%  1      Kerbrat  pig
    2 (5000 L)   -      pig        2858   95%  1      Kerbrat  pig
    3 (2000 L)   -      medicated  1100   94%  2      Le Goff  medicated

    Unload  First  Farm     Order  Feed         kg  Agreed kg  From
    1       -      Kerbrat  1      pig        8000  8000-8000  1, 2
    2       -      Le Goff  2      medicated  1100  1000-1130  3
    Pipe's traces afterward: pig, medicated

    == Totals
    Loads: 1, with 9100 kg
    Orders: 2 loaded, 0 waiting
    Cleanouts: 0 of compartments, 0 of pipes

    """
  truck = truck_named("Iveco", 12_000, [9000, 5000, 2000])
  with_tool(() => {
    write_cooperative("coop", [truck], more: `"round_kg": 50,`)
    write_orders("orders", ["1,Kerbrat,pig,8000,8000", "2,Le Goff,medicated,1000,1130"])
    expect run_command("coop orders") == CommandResult { stdout: tickets }
  })
}

test "the next day is rounded too" with scenarios {
  monday = """
    == Iveco, trip 1: 5000 of 9000 kg, about 29 km
    Compartment  First  Feed         kg  Full  Order  Farm     Traces afterward
    1 (9000 L)   -      medicated  5000   95%  1      Kerbrat  medicated
    2 (5100 L)   -      (empty)       0    0%  -      -        (clean)

    Unload  First  Farm     Order  Feed         kg  Agreed kg  From
    1       -      Kerbrat  1      medicated  5000  4000-5020  1
    Pipe's traces afterward: medicated

    == Waiting
    Order  Farm         Feed   Agreed kg    Why
    2      Pen ar Hoat  dairy  7010-8090    trip not made
    3      Trebry       pig    18000-20000  too large for any truck: split it

    == Totals
    Loads: 1, with 5000 kg
    Orders: 1 loaded, 2 waiting
    Cleanouts: 0 of compartments, 0 of pipes

    """
  tuesday = """
    == Iveco, trip 1: 8050 of 9000 kg, about 55 km
    Compartment  First      Feed     kg  Full  Order  Farm         Traces afterward
    1 (9000 L)   CLEAN OUT  dairy  5150   88%  2      Pen ar Hoat  dairy
    2 (5100 L)   -          dairy  2900   87%  2      Pen ar Hoat  dairy

    Unload  First               Farm         Order  Feed     kg  Agreed kg  From
    1       CLEAN PIPE AT MILL  Pen ar Hoat  2      dairy  8050  7010-8090  1, 2
    Pipe's traces afterward: dairy

    == Totals
    Loads: 1, with 8050 kg
    Orders: 1 loaded, 0 waiting
    Cleanouts: 1 of compartments, 1 of pipes
    Cancelled: 3

    """
  with_tool(() => {
    truck = truck_named("Iveco", 9000, [9000, 5100], trips: 2)
    write_cooperative("monday.json", [truck], more: `"round_kg": 50,`)
    write_orders("monday.csv", [
      "1,Kerbrat,medicated,4000,5020",
      "2,Pen ar Hoat,dairy,7010,8090",
      "3,Trebry,pig,18000,20000",
    ])
    write_orders("tuesday.csv", [])
    expect run_command("monday.json monday.csv --save tuesday.json --made Iveco=1")
      == CommandResult { stdout: monday }
    expect run_command("tuesday.json tuesday.csv --cancel 3") == CommandResult { stdout: tuesday }
  })
}

test "a step that isn't a whole number from 1 up is a mistake in the file" with scenarios {
  with_tool(() => {
    write_cooperative("coop", [plain_truck()], more: "\"round_kg\": {each("0", "12.5")},")
    result = run_command("coop orders")
    expect result.exit_code == 1 and result.stdout.is_empty()
    expect result.stderr.starts_with(`feedtruck: in the cooperative's file, "round_kg": `)
  })
}
