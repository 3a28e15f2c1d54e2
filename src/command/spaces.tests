// The spaces that are ignored in the two files.
import server/scenarios { CommandResult, run_command }
import ../main { with_tool }
import ./helpers {
  plain_truck, refusal, replace_in, write_cooperative, write_orders, write_with_109_waiting,
}

test "a no-break space doesn't make a waiting order a new one" with scenarios {
  tickets = """
    == Iveco, trip 1: 7400 of 9000 kg, about 55 km
    Compartment  First  Feed       kg  Full  Order  Farm         Traces afterward
    1 (7000 L)   -      pig      4144   98%  109    Pen ar Hoat  pig
    2 (5500 L)   -      pig      3256   98%  109    Pen ar Hoat  pig
    3 (3500 L)   -      (empty)     0    0%  -      -            (clean)

    Unload  First  Farm         Order  Feed    kg  Agreed kg  From
    1       -      Pen ar Hoat  109    pig   7400  7000-7400  1, 2
    Pipe's traces afterward: pig

    == Totals
    Loads: 1, with 7400 kg
    Orders: 1 loaded, 0 waiting
    Cleanouts: 0 of compartments, 0 of pipes

    """
  with_tool(() => {
    write_with_109_waiting("coop")
    write_orders("orders", [
      "109\u{a0},\u{a0}Pen ar Hoat,pig,7000,7400\u{202f}",
      "\u{a0},,\u{202f},,",
    ])
    expect run_command("coop orders") == CommandResult { stdout: tickets }
  })
}

test "a no-break space doesn't get a delivered order loaded again" with scenarios {
  with_tool(() => {
    write_with_109_waiting("coop")
    write_orders("orders", ["101\u{a0},Kerbrat,dairy,4000,4500"])
    expect run_command("coop orders")
      == refusal(1, "in the orders, line 2: order 101 was already delivered")
  })
}

test "a farm whose own name ends in a no-break space gets just the orders that spell it so"
    with scenarios {
  tickets = """
    == Iveco, trip 1: 5000 of 9000 kg, about 67 km
    Compartment  First  Feed       kg  Full  Order  Farm      Traces afterward
    1 (9000 L)   -      pig      5000   92%  1      Kerbrat\u{a0}  pig
    2 (5000 L)   -      (empty)     0    0%  -      -         (clean)

    Unload  First  Farm      Order  Feed    kg  Agreed kg  From
    1       -      Kerbrat\u{a0}  1      pig   5000  4000-5000  1
    Pipe's traces afterward: pig

    == Iveco, trip 2: 4000 of 9000 kg, about 29 km
    Compartment  First  Feed       kg  Full  Order  Farm     Traces afterward
    1 (9000 L)   -      dairy    4000   68%  2      Kerbrat  pig, dairy
    2 (5000 L)   -      (empty)     0    0%  -      -        (clean)

    Unload  First  Farm     Order  Feed     kg  Agreed kg  From
    1       -      Kerbrat  2      dairy  4000  3500-4000  1
    Pipe's traces afterward: pig, dairy

    == Totals
    Loads: 2, with 9000 kg
    Orders: 2 loaded, 0 waiting
    Cleanouts: 0 of compartments, 0 of pipes

    """
  with_tool(() => {
    write_cooperative("coop", [plain_truck(trips: 2)])
    replace_in("coop", "Trebry", "Kerbrat\u{a0}")
    write_orders("orders", [
      "1, Kerbrat\u{a0} ,pig,4000,5000",
      "\t2\u{a0},\u{202f}Kerbrat\u{a0},dairy\t,3500,4000",
    ])
    expect run_command("coop orders") == CommandResult { stdout: tickets }
  })
}
