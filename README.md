# feedtruck

feedtruck plans a day's deliveries of loose feed, for the dispatcher of a farmers' cooperative. You
give it the trucks and the day's orders. It combines nearby orders into loads, gives each order its
compartments and a weight within its agreed range, and sets the unloading order. It prints a ticket
for each trip, with the cleanouts that the trip needs, and then the orders that are left waiting.

## Planning a day

Build the program once, and then give it the cooperative's file and the orders. Run every command on
this page from the project's top folder.

    stet build
    tmp/main example/cooperative.json example/orders.csv

That prints [example/tickets.txt](example/tickets.txt).

## Reading a ticket

This is the last of the example's three tickets.

```text
== Iveco 19, trip 2: 9000 of 9500 kg, about 40 km
Compartment  First      Feed     kg  Full  Order  Farm            Traces afterward
1 (7000 L)   -          dairy  3937   86%  108    La Ville Neuve  pig, layer, dairy
2 (5500 L)   CLEAN OUT  dairy  3094   86%  108    La Ville Neuve  dairy
3 (3500 L)   -          dairy  1969   86%  108    La Ville Neuve  layer, dairy

Unload  First               Farm            Order  Feed     kg  Agreed kg  From
1       CLEAN PIPE AT MILL  La Ville Neuve  108    dairy  9000  8000-9000  1, 2, 3
Pipe's traces afterward: dairy
```

- **The heading** gives the truck and its trip, the load's weight against the truck's limit, and the
  round trip as the crow flies.
- **The first table is for the mill.** It says what goes into each compartment, and `First` says
  what to do before that. Compartment 2 has to be cleaned out, because it has carried broiler feed,
  which dairy feed may not follow.
- **The second table is for the driver.** It lists the deliveries in unloading order, and `From`
  names the compartments to empty. `CLEAN PIPE AT MILL` is done before leaving, and `CLEAN PIPE` on
  the road, just before that delivery.
- **Traces** are all the feeds that a compartment or the pipe has carried since its last cleanout.
  They decide the cleanouts of later trips.

After the tickets come the orders that wait, each with its reason, and then the day's totals.

```text
== Waiting
Order  Farm         Feed  Agreed kg    Why
107    Kerbrat      pig   18000-20000  too large for any truck: split it
109    Pen ar Hoat  pig   7000-8000    no room on today's trips
```

## The two files

**The cooperative** is a JSON file like [example/cooperative.json](example/cooperative.json).

| Field | Meaning |
|-|-|
| `mill` | The `latitude` and `longitude` where trips start and end. |
| `nearby_km` | How far apart any two farms on a load may be, in whole km as the crow flies. |
| `round_kg` | The step of the mill's scale, in whole kg. It's 1 if left out. |
| `feeds` | Each has a `name`, a density in `kg_per_m3`, and `never_after`: the feeds it may not follow. |
| `farms` | Each has a `name` and a `location`. |
| `trucks` | Each has a `name`, a payload in `max_kg`, today's `trips` (1 if left out), `pipe_carried`, and `compartments` with their `litres` and `carried`. |
| `waiting` | Orders left from an earlier day, the most urgent first, such as `{"order": "109", "farm": "Kerbrat", "feed": "pig", "min_kg": 7000, "max_kg": 8000}`. It may be left out. |
| `delivered` | The numbers of the orders on the last run's tickets, as text. It may be left out. |

`carried` and `pipe_carried` are the traces, and `[]` means clean.

**The orders** are a UTF-8 CSV file like [example/orders.csv](example/orders.csv), separated by
commas or semicolons, with the columns `order`, `farm`, `feed`, `min_kg` and `max_kg`. List the most
urgent first. Empty rows below the header, such as `;;;;`, are skipped.

In both files, a no-break space or any other of Unicode's space separators is ignored wherever a
plain space is, as it is around a cell. Spaces inside a name or a number have to match.

### Rounding to the mill's step

With `"round_kg": 50`, the day is planned as usual, and then each compartment's weight is rounded
down to a multiple of 50, so 3937 becomes 3900. What comes off isn't put anywhere else, and less
than one step stays as it is. `Full`, the deliveries and the totals follow from the printed weights.

**A delivery that would fall below its `min_kg` isn't rounded, and the ticket doesn't mark it.** All
of its compartments keep their planned weights, so don't round those down by hand. That happens to
an order for an exact weight, or to one that's planned close to its minimum, as is common on a truck
at its weight limit.

## From one day to the next

On Monday morning, print the tickets and keep their file.

    tmp/main example/cooperative.json example/orders.csv > tmp/monday.txt

In the evening, say which trips were made, and save Tuesday's cooperative. Here the Iveco made only
the first of its two trips. This run plans the day again, so it needs the morning's files and any
`--cancel` options that the morning had.

    tmp/main example/cooperative.json example/orders.csv --tickets tmp/monday.txt \
      --made "Iveco 19=1" --save tmp/tuesday.json

On Tuesday morning, plan from the saved file and the new orders. Order 107 was too large, so
[example/tuesday.csv](example/tuesday.csv) splits it into 107a and 107b, and 107 is cancelled.

    tmp/main tmp/tuesday.json example/tuesday.csv --cancel 107 > tmp/tuesday.txt

To try the routine again, first remove tmp/tuesday.json, since `--save` never replaces a file.

**`--tickets FILE`** checks that the run got the morning's plan. FILE has to be, byte for byte, what
the run would print without `--made`. Otherwise the run exits 1, prints no tickets and saves
nothing. It works with or without `--save`. **Without `--tickets`, nothing is checked:** after an
edited row or a forgotten `--cancel`, the evening saves a day that never happened, and tomorrow's
tickets can miss a cleanout or deliver an order twice.

**`--made TRUCK=COUNT`** says that a truck made only its first COUNT trips, which may be 0. It may
be given for several trucks. Nothing is planned again: the later tickets aren't printed and leave no
traces, and their orders wait, as "trip not made".

**`--save FILE`** prints the tickets as usual, and writes tomorrow's cooperative file, which you can
edit. It's today's, with the traces on each truck's last printed ticket, the orders left `waiting`,
and those that were `delivered`. FILE must not exist yet. It's saved whole or not at all, before the
tickets are printed.

**The orders in `waiting`** are planned ahead of the CSV's, and the CSV may have just its header. A
row with a waiting order's number, farm and feed changes its range, and the order keeps its turn.
The same number with another farm or feed is a mistake. A number that's in `delivered` is refused as
"already delivered", in the CSV or in `waiting`.

**`--cancel ORDER`** drops an order from `waiting` before planning, and may be repeated. A row with
that number is then a new order. The totals name the cancelled orders on their last line.

## Exit codes

| Code | Meaning |
|-|-|
| 0 | The day was planned, even if some orders wait. |
| 1 | A file has a mistake, or the plan isn't the morning's. |
| 2 | The command line is wrong, or a file can't be read or saved. |
| 3 | The tickets couldn't be written. The file for `--save` has already been saved. |

## Limits

**The plan isn't always the best possible.**
- Orders are grouped one at a time, with some moving of loads and swapping of trucks to make room.
  So "no room" means that the planner found none, and another grouping might carry the order.
- Two orders never share a compartment, even for the same farm and feed.
- Each load is arranged without looking ahead, so it can cost the truck's next trip some cleanouts.
- On a truck with many compartments, a route may not be the shortest, and a load may use more
  compartments than it needs, because those searches stop after a fixed number of steps. With more
  than 16 compartments the other searches do too, which can leave feed behind, cost a cleanout, or
  leave an order waiting.

**Carrying a day over can need your care.**
- `--made` can't say that a truck made trip 2 and not trip 1, or that it missed a farm. The saved
  file then has to be mended by hand.
- A waiting order that's split has to be cancelled too, or it goes on waiting.
- `delivered` remembers one run. Each save replaces it, so an order from two days ago isn't
  recognized.
- `--tickets` can't see an edit that changes nothing in the printout, such as one to the traces of a
  truck with no load.

**The files have limits, and some damage to the CSV goes unnoticed.**
- Weights, volumes, densities and `round_kg` are whole numbers from 1 to a billion. A truck has at
  most 1,000 compartments.
- A lone `"` in a notes column, on two rows running, makes the second row part of a note, so that
  order is neither loaded nor waiting.
- A file that's cut off inside its last number can still be read, with the shorter number.

## How sure it is

What's **proved** has been shown by the compiler to hold for every possible day. What's **only
tested** has held on the days that the tests try.

The proofs start from the files as they were read, and end at the plan and at the JSON that's saved.
So reading the files and printing the tickets are only tested. The proofs cover the runs that
finish: the program isn't proved never to crash or always to end.

### What a truck carries

It's **proved** of every load that:
- A compartment holds one order, so one feed for one farm, within its volume.
- The load is within the truck's weight limit, and each delivery is within its agreed range.
- Before rounding, an order gets less than its maximum only if the truck is at its weight limit, or
  the order's compartments are full and no clean empty one has room for it.

It's **only tested** that:
- On a truck of up to 16 compartments, no way to fit a load with as few cleanouts carries more feed,
  before rounding.
- A shortage of weight is shared in proportion, and an order's compartments are filled to the same
  level before rounding.

### Cleanouts

It's **proved** of every load that:
- A forbidden sequence never shares a compartment or the pipe without a cleanout between, even with
  other feeds or trips between the two. The traces afterward are just the feeds since each cleanout.
- A compartment is cleaned only for a forbidden feed, and only if the order's minimum wouldn't fit
  in its other compartments and the clean empty ones.
- The pipe gets the fewest cleanouts that the load's unloading order allows, and then the fewest on
  the road.

It's **only tested** that, on a truck of up to 16 compartments, a load gets the compartments and the
unloading order with the fewest cleanouts.

### Which orders go, and which wait

It's **proved** of the whole plan, before `--made` drops any trips, that:
- Each order is on one load or waiting, and never both.
- Every two farms on a load are within `nearby_km`, as the program measures it.
- A truck keeps to its number of trips, and no order waits while a spare trip could carry it.
- An order is called too large just when no truck could carry it alone.
- If an order waits, then for each trip that could carry it, a more urgent order is loaded, though
  not always on that trip.
- No order waits while a less urgent one for the same farm and feed, with the same or a larger
  minimum, is loaded.
- An order that has a place when the next order's turn comes never loses it, though it may be moved.
  Two loads that swap trucks each keep all of their orders.

It's **only tested** that:
- On trucks of up to 16 compartments, no order waits while it could join a load, as that load is or
  after it swaps trucks with one other.
- Adding an order at the bottom of the list never makes an earlier one wait.
- An order gets the load, the truck and the swap that [NOTES.md](NOTES.md) says it prefers.
- A truck makes its most urgent load first, and a trip visits each farm once.
- Distances are right, and the same both ways.

### Rounding

It's **proved** that:
- Each weight is rounded down to the step, unless it's less than one step or its delivery would fall
  below the minimum, and then it's unchanged. No compartment gains feed or loses a whole step.
- A rounded load still keeps to the volumes, the weight limit and the agreed ranges.
- The trips, each order's compartments, the unloading order, the cleanouts, the traces and the
  waiting orders don't change.

It's **only tested** that `round_kg` is read and saved correctly, and that a printed ticket adds up.

### From one day to the next

It's **proved** of each step that:
- A waiting order is dropped just when its number is cancelled. Whatever the CSV says, the others
  come first, and keep their farm and feed.
- Given how many trips a truck made, it keeps just that many of its planned loads, unchanged.
- The saved traces are those that each truck's last such load leaves, as they would be for a later
  trip on the same day. A truck with no load is saved as it was.
- Each of the day's orders is saved once: in `delivered` if it's on one of those loads, and
  otherwise in `waiting`, with its farm, feed and range.
- The program writes a file only in a way that refuses a name that's taken. With `--save`, no
  tickets are printed until that has succeeded.
- With `--tickets`, nothing is saved or printed unless that file is just what the plan prints, and
  the trips that were made are taken from that same plan. Each proof is about one run, so nothing
  else ties the evening to the morning.

It's **only tested** that:
- The command hands each of those steps the right result of the one before.
- `waiting` is checked, a row changes a range, a repeated or delivered number is refused, and
  `--cancel` and `--made` are read correctly.
- The saved lists are in order, the rest of the saved file is as today's, and saving never changes
  the tickets.
- A save is whole or not at all, through kills, power cuts, a failing disk and a second run.

### The files, the printout and the speed

It's **only tested** that:
- Every number and instruction in the printout is right, on generated days of up to 1,500 orders and
  on days at the limits of what the files allow.
- Empty rows change nothing, no other row is skipped, and every kind of space is ignored in the same
  places.
- A busy day takes under 15 seconds, with 400 small orders on trucks of 16 compartments, or 1,500
  orders on smaller trucks, listed in four ways.

## For programmers

Read [SPEC.md](SPEC.md) for the brief, and [NOTES.md](NOTES.md) for the rules that this page leaves
out. A change has to pass `stet prove --thorough`, and then `stet test --thorough --scripts`.

| Subject | Where it's done and proved, in src/ |
|-|-|
| The command and its files | main.stet, cooperative.stet and orders.stet |
| Which orders go, and on which truck | plan.stet, and grouping.stet, whose heading lists its steps |
| Which compartments they get | fitting.stet, whose heading lists its stages |
| The unloading order | unloading.stet |
| Weights, rounding and cleanouts | load.stet, quantities.stet and cleanouts.stet |
| Carrying a day over | trips_made.stet and tomorrow.stet |

The searches are proved to give a route and compartments from which a load can be built, except for
fitting/screening.stet and fitting/fuller_fit.stet, whose answers are checked on every call. Indexes
and overflow are also checked as the program runs.

Each module's tests are beside it, and those of the whole command are in src/main.tests and
src/command/. A search that should miss nothing is checked against trying every way where that's
quick (up to 13 compartments for the most feed), and otherwise against loads that are known to work.

The scripts in test/ run the built program, and share the code in test/helpers/.

| Script | What it checks |
|-|-|
| readme.py | This page's commands run, and its samples are from the example's printout. |
| generated_days.py | Generated days pass an auditor that shares no code with the program. |
| misprints.py | That auditor refuses a printout with any one number or instruction wrong. |
| rounding.py | Whole printouts with and without a step differ only as they should. |
| weeks.py | Several days in a row match books that are kept from the tickets alone. After a changed row or `--cancel`, an evening with `--tickets` saves what the morning's tickets say, or nothing. |
| busy_days.py, busy_drawn_days.py | Busy days, of known and of drawn shapes, pass the audit in time. |
