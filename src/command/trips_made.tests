// --made, for the trips that were really made.
import server/scenarios { CommandResult, run_command, write_file }
import ../cooperative { Truck }
import ../main { with_tool }
import ./helpers {
  example_cooperative, example_tickets, plain_truck, refusal, saved_in, write_cooperative,
  write_orders,
}

test "a trip that wasn't made leaves no mark, and its order goes first the next day"
    with scenarios {
  monday = """
    == Iveco 19, trip 1: 8000 of 9000 kg, about 29 km
    Compartment  First  Feed         kg  Full  Order  Farm     Traces afterward
    1 (9000 L)   -      medicated  5142   98%  201    Kerbrat  medicated
    2 (5000 L)   -      medicated  2858   98%  201    Kerbrat  medicated

    Unload  First  Farm     Order  Feed         kg  Agreed kg  From
    1       -      Kerbrat  201    medicated  8000  7000-8000  1, 2
    Pipe's traces afterward: medicated

    == Waiting
    Order  Farm         Feed   Agreed kg  Why
    202    Pen ar Hoat  dairy  7000-8000  trip not made
    203    Trebry       pig    6000-7000  no room on today's trips

    == Totals
    Loads: 1, with 8000 kg
    Orders: 1 loaded, 2 waiting
    Cleanouts: 0 of compartments, 0 of pipes

    """
  tuesday = """
    == Iveco 19, trip 1: 8000 of 9000 kg, about 55 km
    Compartment  First      Feed     kg  Full  Order  Farm         Traces afterward
    1 (9000 L)   CLEAN OUT  dairy  5142   87%  202    Pen ar Hoat  dairy
    2 (5000 L)   CLEAN OUT  dairy  2858   87%  202    Pen ar Hoat  dairy

    Unload  First               Farm         Order  Feed     kg  Agreed kg  From
    1       CLEAN PIPE AT MILL  Pen ar Hoat  202    dairy  8000  7000-8000  1, 2
    Pipe's traces afterward: dairy

    == Iveco 19, trip 2: 7000 of 9000 kg, about 67 km
    Compartment  First  Feed    kg  Full  Order  Farm    Traces afterward
    1 (9000 L)   -      pig   4500   83%  203    Trebry  dairy, pig
    2 (5000 L)   -      pig   2500   83%  203    Trebry  dairy, pig

    Unload  First  Farm    Order  Feed    kg  Agreed kg  From
    1       -      Trebry  203    pig   7000  6000-7000  1, 2
    Pipe's traces afterward: dairy, pig

    == Totals
    Loads: 2, with 15000 kg
    Orders: 2 loaded, 0 waiting
    Cleanouts: 2 of compartments, 1 of pipes

    """
  with_tool(() => {
    write_cooperative("monday.json", [Truck { ..plain_truck(trips: 2), name: "Iveco 19" }])
    write_orders("monday.csv", [
      "201,Kerbrat,medicated,7000,8000",
      "202,Pen ar Hoat,dairy,7000,8000",
      "203,Trebry,pig,6000,7000",
    ])
    write_orders("tuesday.csv", [])
    evening = `monday.json monday.csv --made "Iveco 19=1"`
    expect run_command(evening) == CommandResult { stdout: monday }
    expect run_command("{evening} --save tuesday.json") == CommandResult { stdout: monday }
    expect run_command("tuesday.json tuesday.csv") == CommandResult { stdout: tuesday }
  })
}

test "with no trip made, the trucks keep their traces and all orders wait in turn" with scenarios {
  with_tool(() => {
    result = run_command(`coop orders --made "Iveco 19=0" --made "Renault 26=0" --save next`)
    expect result.stdout.starts_with("== Waiting\n")
    expect result.stdout.count("trip not made") == 7
    expect result.stdout.contains("Loads: 0, with 0 kg\nOrders: 0 loaded, 9 waiting\n")
    next = saved_in("next")
    expect next.trucks == saved_in("coop").trucks and next.delivered.is_empty()
    expect next.waiting.map(left => left.order.to_int()) == List<Int?>.filled_by(9, at => 101 + at)
  })
}

test "the count follows the last equals sign, and may be all of the trips" with scenarios {
  with_tool(() => {
    write_file("coop", example_cooperative.replace("Iveco 19", "Iveco=19"))
    expect run_command("coop orders --made Iveco=19={each("2", "02")}")
      == CommandResult { stdout: example_tickets.replace("Iveco 19", "Iveco=19") }
  })
}

test "a truck has to be known, and given once" with scenarios {
  with_tool(() => {
    expect run_command("coop orders --made Iveco=1")
      == refusal(2, `--made "Iveco=1": unknown truck`)
    expect run_command(`coop orders --made "Iveco 19"`)
      == refusal(2, `--made "Iveco 19": expected TRUCK=COUNT`)
    expect run_command(`coop orders --made "Iveco 19=2" --made "Iveco 19=2"`)
      == refusal(2, `--made "Iveco 19=2": the truck is given twice`)
  })
}

test "a count has to be digits, and within the planned loads and not just the trips"
    with scenarios {
  count = each("2", "", "-0", "+1", " 1", "1.0", "one", "99999999999999999999")
  option = "--made \"Iveco={count}\""
  with_tool(() => {
    write_cooperative("coop", [plain_truck(trips: 5)])
    write_orders("orders", ["1,Kerbrat,pig,1,2"])
    expect run_command("coop orders {option}")
      == refusal(2, "{option}: the count must be from 0 to the 1 planned, in digits alone")
  })
}

test "a truck can't have made a trip that it had to spare" with scenarios {
  with_tool(() => {
    write_cooperative("coop", [plain_truck(trips: 3)])
    write_orders("orders", ["1,Kerbrat,pig,4000,5000"])
    expect run_command("coop orders --made Iveco=2")
      == refusal(2, `--made "Iveco=2": the count must be from 0 to the 1 planned, in digits alone`)
  })
}
