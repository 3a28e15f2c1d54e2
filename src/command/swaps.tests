// Loads that swap trucks to make room for an order.
import server/scenarios { CommandResult, run_command }
import ../main { with_tool }
import ./helpers { truck_named, write_cooperative, write_orders }

// Plans these orders on a 6 t truck and a 12 t truck. `traces` is what their pipes and all but one
// of their compartments have carried.
fn expect_tickets(rows: [Text], tickets: Str, small_trips: u32 = 1, traces: List<Text> = []) {
  var small = truck_named("Small", 6000, [6000, 4000], small_trips)
  small.pipe_carried = traces
  small.compartments[0].carried = traces
  var large = truck_named("Large", 12_000, [10_000, 8500])
  large.pipe_carried = traces
  for edit compartment in large.compartments { compartment.carried = traces }
  with_tool(() => {
    write_cooperative("coop", [small, large])
    write_orders("orders", rows)
    expect run_command("coop orders") == CommandResult { stdout: tickets }
  })
}

test "two loads swap trucks to carry a third order" with scenarios {
  tickets = """
    == Small, trip 1: 3500 of 6000 kg, about 55 km
    Compartment  First  Feed       kg  Full  Order  Farm         Traces afterward
    1 (6000 L)   -      dairy    3500   89%  2      Pen ar Hoat  dairy
    2 (4000 L)   -      (empty)     0    0%  -      -            (clean)

    Unload  First  Farm         Order  Feed     kg  Agreed kg  From
    1       -      Pen ar Hoat  2      dairy  3500  3000-3500  1
    Pipe's traces afterward: dairy

    == Large, trip 1: 10000 of 12000 kg, about 29 km
    Compartment  First  Feed         kg  Full  Order  Farm     Traces afterward
    1 (10000 L)  -      medicated  5000   86%  3      Kerbrat  medicated
    2 (8500 L)   -      pig        5000   98%  1      Kerbrat  pig

    Unload  First  Farm     Order  Feed         kg  Agreed kg  From
    1       -      Kerbrat  1      pig        5000  5000-5000  2
    2       -      Kerbrat  3      medicated  5000  5000-5000  1
    Pipe's traces afterward: pig, medicated

    == Totals
    Loads: 2, with 13500 kg
    Orders: 3 loaded, 0 waiting
    Cleanouts: 0 of compartments, 0 of pipes

    """
  rows: List<Text> = [
    "1,Kerbrat,pig,5000,5000",
    "2,Pen ar Hoat,dairy,3000,3500",
    "3,Kerbrat,medicated,5000,5000",
  ]
  expect_tickets(rows, tickets)
}

test "loads that swap are cleaned and filled for their new trucks" with scenarios {
  tickets = """
    == Small, trip 1: 3500 of 6000 kg, about 55 km
    Compartment  First      Feed       kg  Full  Order  Farm         Traces afterward
    1 (6000 L)   CLEAN OUT  dairy    3500   89%  2      Pen ar Hoat  dairy
    2 (4000 L)   -          (empty)     0    0%  -      -            (clean)

    Unload  First               Farm         Order  Feed     kg  Agreed kg  From
    1       CLEAN PIPE AT MILL  Pen ar Hoat  2      dairy  3500  3000-3500  1
    Pipe's traces afterward: dairy

    == Large, trip 1: 10600 of 12000 kg, about 29 km
    Compartment  First      Feed         kg  Full  Order  Farm     Traces afterward
    1 (10000 L)  -          medicated  5500   94%  3      Le Goff  medicated
    2 (8500 L)   CLEAN OUT  pig        5100  100%  1      Kerbrat  pig

    Unload  First               Farm     Order  Feed         kg  Agreed kg  From
    1       CLEAN PIPE AT MILL  Kerbrat  1      pig        5100  5000-5100  2
    2       -                   Le Goff  3      medicated  5500  5000-5500  1
    Pipe's traces afterward: pig, medicated

    == Totals
    Loads: 2, with 14100 kg
    Orders: 3 loaded, 0 waiting
    Cleanouts: 2 of compartments, 2 of pipes

    """
  rows: List<Text> = [
    "1,Kerbrat,pig,5000,5100",
    "2,Pen ar Hoat,dairy,3000,3500",
    "3,Le Goff,medicated,5000,5500",
  ]
  expect_tickets(rows, tickets, traces: ["medicated"])
}

test "there's no swap if the other load is a kilogram too heavy for it" with scenarios {
  tickets = """
    == Small, trip 1: 5000 of 6000 kg, about 29 km
    Compartment  First  Feed    kg  Full  Order  Farm     Traces afterward
    1 (6000 L)   -      pig   3000   83%  1      Kerbrat  pig
    2 (4000 L)   -      pig   2000   83%  1      Kerbrat  pig

    Unload  First  Farm     Order  Feed    kg  Agreed kg  From
    1       -      Kerbrat  1      pig   5000  5000-5000  1, 2
    Pipe's traces afterward: pig

    == Large, trip 1: 7000 of 12000 kg, about 55 km
    Compartment  First  Feed     kg  Full  Order  Farm         Traces afterward
    1 (10000 L)  -      dairy  3783   58%  2      Pen ar Hoat  dairy
    2 (8500 L)   -      dairy  3217   58%  2      Pen ar Hoat  dairy

    Unload  First  Farm         Order  Feed     kg  Agreed kg  From
    1       -      Pen ar Hoat  2      dairy  7000  6001-7000  1, 2
    Pipe's traces afterward: dairy

    == Waiting
    Order  Farm     Feed       Agreed kg  Why
    3      Kerbrat  medicated  5000-5000  no room on today's trips

    == Totals
    Loads: 2, with 12000 kg
    Orders: 2 loaded, 1 waiting
    Cleanouts: 0 of compartments, 0 of pipes

    """
  rows: List<Text> = [
    "1,Kerbrat,pig,5000,5000",
    "2,Pen ar Hoat,dairy,6001,7000",
    "3,Kerbrat,medicated,5000,5000",
  ]
  expect_tickets(rows, tickets)
}

test "a later order doesn't take the room that a swap has made" with scenarios {
  tickets = """
    == Small, trip 1: 3500 of 6000 kg, about 55 km
    Compartment  First  Feed       kg  Full  Order  Farm         Traces afterward
    1 (6000 L)   -      dairy    3500   89%  2      Pen ar Hoat  dairy
    2 (4000 L)   -      (empty)     0    0%  -      -            (clean)

    Unload  First  Farm         Order  Feed     kg  Agreed kg  From
    1       -      Pen ar Hoat  2      dairy  3500  3000-3500  1
    Pipe's traces afterward: dairy

    == Large, trip 1: 10000 of 12000 kg, about 29 km
    Compartment  First  Feed         kg  Full  Order  Farm     Traces afterward
    1 (10000 L)  -      medicated  5000   86%  3      Kerbrat  medicated
    2 (8500 L)   -      pig        5000   98%  1      Kerbrat  pig

    Unload  First  Farm     Order  Feed         kg  Agreed kg  From
    1       -      Kerbrat  1      pig        5000  5000-5000  2
    2       -      Kerbrat  3      medicated  5000  5000-5000  1
    Pipe's traces afterward: pig, medicated

    == Waiting
    Order  Farm     Feed   Agreed kg  Why
    4      Le Goff  dairy  4000-4500  no room on today's trips

    == Totals
    Loads: 2, with 13500 kg
    Orders: 3 loaded, 1 waiting
    Cleanouts: 0 of compartments, 0 of pipes

    """
  rows: List<Text> = [
    "1,Kerbrat,pig,5000,5000",
    "2,Pen ar Hoat,dairy,3000,3500",
    "3,Kerbrat,medicated,5000,5000",
    "4,Le Goff,dairy,4000,4500",
  ]
  expect_tickets(rows, tickets)
}

test "a load that's swapped is cleaned of its new truck's earlier trip" with scenarios {
  tickets = """
    == Small, trip 1: 3400 of 6000 kg, about 67 km
    Compartment  First  Feed         kg  Full  Order  Farm    Traces afterward
    1 (6000 L)   -      medicated  3400   97%  1      Trebry  medicated
    2 (4000 L)   -      (empty)       0    0%  -      -       (clean)

    Unload  First  Farm    Order  Feed         kg  Agreed kg  From
    1       -      Trebry  1      medicated  3400  3400-3400  1
    Pipe's traces afterward: medicated

    == Small, trip 2: 3500 of 6000 kg, about 55 km
    Compartment  First      Feed       kg  Full  Order  Farm         Traces afterward
    1 (6000 L)   CLEAN OUT  dairy    3500   89%  2      Pen ar Hoat  dairy
    2 (4000 L)   -          (empty)     0    0%  -      -            (clean)

    Unload  First               Farm         Order  Feed     kg  Agreed kg  From
    1       CLEAN PIPE AT MILL  Pen ar Hoat  2      dairy  3500  3000-3500  1
    Pipe's traces afterward: dairy

    == Large, trip 1: 10000 of 12000 kg, about 29 km
    Compartment  First  Feed         kg  Full  Order  Farm     Traces afterward
    1 (10000 L)  -      medicated  5000   86%  4      Le Goff  medicated
    2 (8500 L)   -      pig        5000   98%  3      Kerbrat  pig

    Unload  First  Farm     Order  Feed         kg  Agreed kg  From
    1       -      Kerbrat  3      pig        5000  5000-5000  2
    2       -      Le Goff  4      medicated  5000  5000-5000  1
    Pipe's traces afterward: pig, medicated

    == Totals
    Loads: 3, with 16900 kg
    Orders: 4 loaded, 0 waiting
    Cleanouts: 1 of compartments, 1 of pipes

    """
  rows: List<Text> = [
    "1,Trebry,medicated,3400,3400",
    "2,Pen ar Hoat,dairy,3000,3500",
    "3,Kerbrat,pig,5000,5000",
    "4,Le Goff,medicated,5000,5000",
  ]
  expect_tickets(rows, tickets, small_trips: 2)
}
