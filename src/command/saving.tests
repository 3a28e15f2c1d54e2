// --save, and the next day that starts from its file.
import server/scenarios {
  CommandResult, check_all_or_nothing, check_concurrent, main_host, read_file, run_command,
  start_command,
}
import ../main { with_tool }
import ./helpers {
  example_tickets, plain_truck, refusal, saved_in, write_cooperative, write_orders,
}

// Monday delivers order 101, and leaves 102 and 103 waiting.
fn write_two_days() {
  write_cooperative("monday.json", [plain_truck()])
  write_orders("monday.csv", [
    "101,Kerbrat,medicated,4000,5000",
    "102,Pen ar Hoat,dairy,5000,5500",
    "103,Trebry,pig,18000,20000",
  ])
  write_orders("tuesday.csv", ["104,Le Goff,pig,6000,7000"])
}

const save_monday = "monday.json monday.csv --save tuesday.json"

test "Tuesday starts from Monday's traces and waiting orders" with scenarios {
  monday = """
    == Iveco, trip 1: 5000 of 9000 kg, about 29 km
    Compartment  First  Feed         kg  Full  Order  Farm     Traces afterward
    1 (9000 L)   -      medicated  5000   95%  101    Kerbrat  medicated
    2 (5000 L)   -      (empty)       0    0%  -      -        (clean)

    Unload  First  Farm     Order  Feed         kg  Agreed kg  From
    1       -      Kerbrat  101    medicated  5000  4000-5000  1
    Pipe's traces afterward: medicated

    == Waiting
    Order  Farm         Feed   Agreed kg    Why
    102    Pen ar Hoat  dairy  5000-5500    no room on today's trips
    103    Trebry       pig    18000-20000  too large for any truck: split it

    == Totals
    Loads: 1, with 5000 kg
    Orders: 1 loaded, 2 waiting
    Cleanouts: 0 of compartments, 0 of pipes

    """
  tuesday = """
    == Iveco, trip 1: 5500 of 9000 kg, about 55 km
    Compartment  First      Feed       kg  Full  Order  Farm         Traces afterward
    1 (9000 L)   CLEAN OUT  dairy    5500   94%  102    Pen ar Hoat  dairy
    2 (5000 L)   -          (empty)     0    0%  -      -            (clean)

    Unload  First               Farm         Order  Feed     kg  Agreed kg  From
    1       CLEAN PIPE AT MILL  Pen ar Hoat  102    dairy  5500  5000-5500  1
    Pipe's traces afterward: dairy

    == Waiting
    Order  Farm     Feed  Agreed kg  Why
    104    Le Goff  pig   6000-7000  no room on today's trips

    == Totals
    Loads: 1, with 5500 kg
    Orders: 1 loaded, 1 waiting
    Cleanouts: 1 of compartments, 1 of pipes
    Cancelled: 103

    """
  with_tool(() => {
    write_two_days()
    expect run_command(save_monday) == CommandResult { stdout: monday }
    expect run_command("tuesday.json tuesday.csv --cancel 103") == CommandResult { stdout: tuesday }
    expect run_command("tuesday.json monday.csv")
      == refusal(1, "in the orders, line 2: order 101 was already delivered")
  })
}

test "the saved file is indented, and lists just the last run's deliveries" with scenarios {
  ending = """
      "waiting": [
        \{
          "order": "104",
          "farm": "Le Goff",
          "feed": "pig",
          "min_kg": 6000,
          "max_kg": 7000
        }
      ],
      "delivered": [
        "102"
      ]
    }

    """
  with_tool(() => {
    write_two_days()
    expect run_command(save_monday).exit_code == 0
    expect run_command("tuesday.json tuesday.csv --cancel 103 --save wednesday.json").exit_code == 0
    expect read_file("wednesday.json") is some(file) and file.ends_with(ending)
  })
}

test "the example saves each truck's last traces, and its orders by urgency" with scenarios {
  with_tool(() => {
    expect run_command("coop orders --save next") == CommandResult { stdout: example_tickets }
    next = saved_in("next")
    expect next.waiting.map(left => left.order) == ["107", "109"]
    expect next.delivered == ["101", "102", "103", "104", "105", "106", "108"]
    expect next.trucks.map(truck => truck.pipe_carried.join(", "))
      == ["dairy, pig, medicated piglet", "dairy"]
    expect next.trucks[1].compartments.map(each => each.carried.join(", "))
      == ["pig, layer, dairy", "dairy", "layer, dairy"]
  })
}

test "a day with no orders saves the cooperative as it was" with scenarios {
  with_tool(() => {
    write_orders("orders", [])
    expect run_command("coop orders --save next").exit_code == 0
    expect saved_in("next") == saved_in("coop")
  })
}

test "a file that exists is never saved over" with scenarios {
  with_tool(() => {
    write_two_days()
    expect run_command(save_monday).exit_code == 0
    path = each("tuesday.json", "monday.json", "tuesday.csv")
    before = read_file(path)
    expect run_command("monday.json tuesday.csv --save {path}")
      == refusal(2, "\"{path}\": it already exists")
    expect read_file(path) == before
  })
}

test "a file that can't be written is named, and no tickets are printed" with scenarios {
  with_tool(() => {
    expect run_command("coop orders --save nowhere/next")
      == refusal(2, `"nowhere/next": no such file or folder`)

    main_host().edit_disk(disk => disk.free_bytes = 100)
    expect run_command("coop orders --save next") == refusal(2, `"next": the disk is full`)
    expect read_file("next") is none
  })
}

test "a run that's refused saves nothing" with scenarios {
  (command, exit_code) = each(
    ("coop coop", 1),
    ("coop x", 2),
    ("coop orders --cancel 1", 2),
    ("coop orders --made T=1", 2),
  )
  with_tool(() => {
    expect run_command("{command} --save next").exit_code == exit_code
    expect read_file("next") is none
  })
}

test "the file is saved before the tickets are printed" with scenarios {
  with_tool(() => {
    process = start_command("coop orders --save next")
    process.close_output()
    expect process.wait_for_exit(1m) == 3
    expect saved_in("next").delivered.size == 7
  })
}

test "the file is saved whole or not at all" with scenarios {
  with_tool(() => {
    write_two_days()
    check_all_or_nothing(save_monday)
  })
}

test "of two runs that save the same file, only one does" with scenarios {
  with_tool(() => {
    write_two_days()
    check_concurrent(save_monday, "monday.json tuesday.csv --save tuesday.json")
  })
}
