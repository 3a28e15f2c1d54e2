// --tickets, which checks the evening's plan against the morning's printout.
import server/scenarios { CommandResult, read_file, run_command, write_file }
import ../main { with_tool }
import ./helpers {
  example_tickets, plain_truck, refusal, saved_in, truck_named, write_cooperative, write_orders,
  write_with_109_waiting,
}

fn not_the_mornings() -> CommandResult {
  refusal(1, "this isn't the morning's plan: give the same files and --cancel options as then")
}

// Plans two trips, and keeps their printout in printed.txt.
fn print_two_trips() {
  write_cooperative("coop", [truck_named("Iveco", 9000, [7000, 5500, 3500], trips: 2)])
  write_orders("orders", ["1,Kerbrat,medicated,3500,4000", "2,Pen ar Hoat,dairy,7000,8000"])
  write_file("printed.txt", run_command("coop orders").stdout)
}

test "the evening is refused if a row was deleted since the morning" with scenarios {
  with_tool(() => {
    print_two_trips()
    write_orders("edited.csv", ["2,Pen ar Hoat,dairy,7000,8000"])
    expect run_command("coop edited.csv --tickets printed.txt --save next") == not_the_mornings()
    expect read_file("next") is none
  })
}

test "the evening is refused if it forgets the morning's --cancel" with scenarios {
  with_tool(() => {
    write_with_109_waiting("coop")
    write_orders("orders", ["201,Kerbrat,dairy,4000,4500"])
    write_file("printed.txt", run_command("coop orders --cancel 109").stdout)
    expect run_command("coop orders --tickets printed.txt --save next") == not_the_mornings()
    expect read_file("next") is none

    expect run_command("coop orders --tickets printed.txt --save next --cancel 109").exit_code == 0
    expect saved_in("next").delivered == ["201"]
  })
}

test "with the morning's printout, the evening goes on as it would without it" with scenarios {
  evening = """
    == Iveco, trip 1: 4000 of 9000 kg, about 29 km
    Compartment  First  Feed         kg  Full  Order  Farm     Traces afterward
    1 (7000 L)   -      medicated  4000   98%  1      Kerbrat  medicated
    2 (5500 L)   -      (empty)       0    0%  -      -        (clean)
    3 (3500 L)   -      (empty)       0    0%  -      -        (clean)

    Unload  First  Farm     Order  Feed         kg  Agreed kg  From
    1       -      Kerbrat  1      medicated  4000  3500-4000  1
    Pipe's traces afterward: medicated

    == Waiting
    Order  Farm         Feed   Agreed kg  Why
    2      Pen ar Hoat  dairy  7000-8000  trip not made

    == Totals
    Loads: 1, with 4000 kg
    Orders: 1 loaded, 1 waiting
    Cleanouts: 0 of compartments, 0 of pipes

    """
  command = "coop orders --made Iveco=1"
  with_tool(() => {
    print_two_trips()
    expect run_command("{command} --tickets printed.txt") == CommandResult { stdout: evening }
    expect run_command("{command} --tickets printed.txt --save checked")
      == CommandResult { stdout: evening }
    expect run_command("{command} --save unchecked").exit_code == 0
    expect saved_in("checked") == saved_in("unchecked")
  })
}

test "the printout has to be the morning's byte for byte" with scenarios {
  with_tool(() => {
    write_file(
      "printed.txt",
      each(
        concat([]),
        concat([example_tickets.trim_end()]),
        concat([example_tickets, "\n"]),
        concat([example_tickets.replace("\n", "\r\n")]),
        concat(["\u{feff}", example_tickets]),
        concat([example_tickets, [0xff]]),
      ),
    )
    expect run_command("coop orders --tickets printed.txt") == not_the_mornings()
  })
}

test "the printout is checked after the CSV, and before --made" with scenarios {
  with_tool(() => {
    write_file("other", "")
    write_orders("wrong", ["1,Kerbrat,hay,1,2"])
    expect run_command("coop wrong --tickets {each("x", "other")}")
      == refusal(1, `in the orders, line 2: unknown feed "hay"`)
    expect run_command("coop orders --tickets x --made T=1 --save next")
      == refusal(2, `"x": no such file or folder`)
    expect run_command("coop orders --tickets other --made T=1") == not_the_mornings()
    expect read_file("next") is none
  })
}

test "a printout that's lost is reported before an unknown truck" with scenarios {
  with_tool(() => {
    write_cooperative("coop", [plain_truck()])
    write_orders("orders", ["1,Kerbrat,pig,4000,5000"])
    expect run_command("coop orders --tickets lost.txt --made Volvo=1")
      == refusal(2, `"lost.txt": no such file or folder`)
  })
}
