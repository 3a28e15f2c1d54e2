// Which compartments a load's orders get, and how they're unloaded.
import server/scenarios { CommandResult, run_command }
import ../cooperative { Compartment, Truck }
import ../main { with_tool }
import ./helpers { replace_in, truck_named, write_cooperative, write_orders }

test "eleven compartments take every maximum" with scenarios {
  tickets = """
    == Semi, trip 1: 29170 of 40000 kg, about 29 km
    Compartment  First  Feed     kg  Full  Order  Farm     Traces afterward
    1 (4000 L)   -      dairy  2597   99%  3      Le Goff  dairy
    2 (3600 L)   -      dairy  2337   99%  4      Le Goff  dairy
    3 (3400 L)   -      dairy  2210  100%  6      Le Goff  dairy
    4 (4100 L)   -      pig    2460  100%  2      Kerbrat  pig
    5 (3200 L)   -      pig    1920  100%  5      Kerbrat  pig
    6 (4700 L)   -      pig    2820  100%  2      Kerbrat  pig
    7 (4200 L)   -      dairy  2730  100%  6      Le Goff  dairy
    8 (3100 L)   -      dairy  2010   99%  1      Le Goff  dairy
    9 (5300 L)   -      dairy  3443   99%  3      Le Goff  dairy
    10 (6200 L)  -      pig    3720  100%  7      Kerbrat  pig
    11 (4500 L)  -      dairy  2923   99%  4      Le Goff  dairy

    Unload  First  Farm     Order  Feed     kg  Agreed kg  From
    1       -      Le Goff  1      dairy  2010  1000-2010  8
    2       -      Le Goff  3      dairy  6040  4800-6040  1, 9
    3       -      Le Goff  4      dairy  5260  2800-5260  2, 11
    4       -      Le Goff  6      dairy  4940  4500-4940  3, 7
    5       -      Kerbrat  2      pig    5280  3600-5280  4, 6
    6       -      Kerbrat  5      pig    1920  1600-1920  5
    7       -      Kerbrat  7      pig    3720  3300-3720  10
    Pipe's traces afterward: dairy, pig

    == Totals
    Loads: 1, with 29170 kg
    Orders: 7 loaded, 0 waiting
    Cleanouts: 0 of compartments, 0 of pipes

    """
  sizes: List<Int> = [4000, 3600, 3400, 4100, 3200, 4700, 4200, 3100, 5300, 6200, 4500]
  with_tool(() => {
    write_cooperative("coop", [truck_named("Semi", 40_000, sizes)])
    write_orders("orders", [
      "1,Le Goff,dairy,1000,2010",
      "2,Kerbrat,pig,3600,5280",
      "3,Le Goff,dairy,4800,6040",
      "4,Le Goff,dairy,2800,5260",
      "5,Kerbrat,pig,1600,1920",
      "6,Le Goff,dairy,4500,4940",
      "7,Kerbrat,pig,3300,3720",
    ])
    expect run_command("coop orders") == CommandResult { stdout: tickets }
  })
}

test "sixteen compartments take every maximum" with scenarios {
  tickets = """
    == Semi, trip 1: 29400 of 30000 kg, about 29 km
    Compartment  First  Feed     kg  Full  Order  Farm     Traces afterward
    1 (3660 L)   -      pig    2196  100%  1      Kerbrat  pig
    2 (2480 L)   -      pig    1488  100%  2      Kerbrat  pig
    3 (3440 L)   -      dairy  2236  100%  3      Le Goff  dairy
    4 (3770 L)   -      pig    2262  100%  4      Kerbrat  pig
    5 (2570 L)   -      pig    1542  100%  5      Le Goff  pig
    6 (1600 L)   -      pig     960  100%  6      Kerbrat  pig
    7 (2160 L)   -      pig    1296  100%  7      Le Goff  pig
    8 (3970 L)   -      pig    2382  100%  8      Kerbrat  pig
    9 (2800 L)   -      dairy  1820  100%  9      Kerbrat  dairy
    10 (2740 L)  -      pig    1644  100%  6      Kerbrat  pig
    11 (2530 L)  -      pig    1518  100%  4      Kerbrat  pig
    12 (3850 L)  -      dairy  2502  100%  9      Kerbrat  dairy
    13 (3500 L)  -      dairy  2275  100%  3      Le Goff  dairy
    14 (3620 L)  -      pig    2172  100%  5      Le Goff  pig
    15 (2270 L)  -      dairy  1475  100%  3      Le Goff  dairy
    16 (2720 L)  -      pig    1632  100%  2      Kerbrat  pig

    Unload  First  Farm     Order  Feed     kg  Agreed kg  From
    1       -      Le Goff  3      dairy  5986  4100-5986  3, 13, 15
    2       -      Le Goff  5      pig    3714  2500-3714  5, 14
    3       -      Le Goff  7      pig    1296  1000-1296  7
    4       -      Kerbrat  1      pig    2196  1500-2196  1
    5       -      Kerbrat  2      pig    3120  2100-3120  2, 16
    6       -      Kerbrat  4      pig    3780  2600-3780  4, 11
    7       -      Kerbrat  6      pig    2604  1800-2604  6, 10
    8       -      Kerbrat  8      pig    2382  1600-2382  8
    9       -      Kerbrat  9      dairy  4322  3000-4322  9, 12
    Pipe's traces afterward: dairy, pig

    == Totals
    Loads: 1, with 29400 kg
    Orders: 9 loaded, 0 waiting
    Cleanouts: 0 of compartments, 0 of pipes

    """
  sizes: List<Int> = [
    3660, 2480, 3440, 3770, 2570, 1600, 2160, 3970, 2800, 2740, 2530, 3850, 3500, 3620, 2270, 2720,
  ]
  with_tool(() => {
    write_cooperative("coop", [truck_named("Semi", 30_000, sizes)])
    write_orders("orders", [
      "1,Kerbrat,pig,1500,2196",
      "2,Kerbrat,pig,2100,3120",
      "3,Le Goff,dairy,4100,5986",
      "4,Kerbrat,pig,2600,3780",
      "5,Le Goff,pig,2500,3714",
      "6,Kerbrat,pig,1800,2604",
      "7,Le Goff,pig,1000,1296",
      "8,Kerbrat,pig,1600,2382",
      "9,Kerbrat,dairy,3000,4322",
    ])
    expect run_command("coop orders") == CommandResult { stdout: tickets }
  })
}

test "on seventeen compartments, an order still keeps to the clean ones" with scenarios {
  tickets = """
    == Semi, trip 1: 7150 of 30000 kg, about 29 km
    Compartment  First  Feed       kg  Full  Order  Farm     Traces afterward
    1 (1000 L)   -      (empty)     0    0%  -      -        medicated
    2 (1000 L)   -      (empty)     0    0%  -      -        medicated
    3 (1000 L)   -      (empty)     0    0%  -      -        medicated
    4 (1000 L)   -      (empty)     0    0%  -      -        medicated
    5 (1000 L)   -      (empty)     0    0%  -      -        medicated
    6 (1000 L)   -      (empty)     0    0%  -      -        medicated
    7 (1000 L)   -      (empty)     0    0%  -      -        medicated
    8 (1000 L)   -      (empty)     0    0%  -      -        medicated
    9 (6000 L)   -      dairy    3900  100%  1      Kerbrat  dairy
    10 (1000 L)  -      (empty)     0    0%  -      -        medicated
    11 (1000 L)  -      (empty)     0    0%  -      -        medicated
    12 (1000 L)  -      (empty)     0    0%  -      -        medicated
    13 (1000 L)  -      (empty)     0    0%  -      -        medicated
    14 (1000 L)  -      (empty)     0    0%  -      -        medicated
    15 (1000 L)  -      (empty)     0    0%  -      -        medicated
    16 (1000 L)  -      (empty)     0    0%  -      -        medicated
    17 (5000 L)  -      dairy    3250  100%  1      Kerbrat  dairy

    Unload  First  Farm     Order  Feed     kg  Agreed kg  From
    1       -      Kerbrat  1      dairy  7150  6500-8000  9, 17
    Pipe's traces afterward: dairy

    == Totals
    Loads: 1, with 7150 kg
    Orders: 1 loaded, 0 waiting
    Cleanouts: 0 of compartments, 0 of pipes

    """
  var truck = truck_named("Semi", 30_000, List.filled(17, 1000))
  for edit compartment in truck.compartments { compartment.carried = ["medicated"] }
  truck.compartments[8] = Compartment { litres: 6000, carried: [] }
  truck.compartments[16] = Compartment { litres: 5000, carried: [] }
  with_tool(() => {
    write_cooperative("coop", [truck])
    write_orders("orders", ["1,Kerbrat,dairy,6500,8000"])
    expect run_command("coop orders") == CommandResult { stdout: tickets }
  })
}

test "the pipe is cleaned on the road if that saves a cleanout" with scenarios {
  tickets = """
    == Iveco, trip 1: 6200 of 9000 kg, about 29 km
    Compartment  First  Feed         kg  Full  Order  Farm     Traces afterward
    1 (7000 L)   -      pig        4000   95%  1      Kerbrat  pig
    2 (4000 L)   -      medicated  2200   94%  2      Le Goff  medicated

    Unload  First       Farm     Order  Feed         kg  Agreed kg  From
    1       -           Le Goff  2      medicated  2200  2000-2200  2
    2       CLEAN PIPE  Kerbrat  1      pig        4000  3500-4000  1
    Pipe's traces afterward: pig

    == Totals
    Loads: 1, with 6200 kg
    Orders: 2 loaded, 0 waiting
    Cleanouts: 0 of compartments, 1 of pipes

    """
  truck = Truck { ..truck_named("Iveco", 9000, [7000, 4000]), pipe_carried: ["medicated"] }
  with_tool(() => {
    write_cooperative("coop", [truck])

    // Now neither feed may follow the other.
    replace_in("coop", `"never_after": []`, `"never_after": ["pig"]`)
    write_orders("orders", ["1,Kerbrat,pig,3500,4000", "2,Le Goff,medicated,2000,2200"])
    expect run_command("coop orders") == CommandResult { stdout: tickets }
  })
}
