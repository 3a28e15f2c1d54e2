# feedtruck

Fits farms' bulk feed orders into trucks' compartments. It combines nearby orders into loads,
adjusts each quantity within its agreed range, and sets the unloading order. Before an order waits,
it tries swapping two loads' trucks to make room. It prints a ticket for each load, with its
cleanouts, and then the orders left waiting. It can save the traces and those orders for the next
day.

    stet build
    tmp/main example/cooperative.json example/orders.csv

That prints [example/tickets.txt](example/tickets.txt). The exit code is 0 for a plan, even if
orders wait, 1 for a mistake in a file or a plan that isn't the morning's, 2 for a wrong command
line or a file that can't be read or saved, and 3 if the tickets couldn't be written.

## What the dispatcher gives

**The cooperative** is a JSON file like [example/cooperative.json](example/cooperative.json).

| Field | Meaning |
|-|-|
| `mill` | The `latitude` and `longitude` where trips start and end. |
| `nearby_km` | How far apart any two farms on a load may be, in whole km as the crow flies. |
| `round_kg` | The step of the mill's scale, in whole kg from 1 to a billion. It's 1 if left out. |
| `feeds` | Each has a `name`, a density in `kg_per_m3`, and `never_after`: the feeds it may not follow. |
| `farms` | Each has a `name` and a `location`. |
| `trucks` | Each has a `name`, a payload in `max_kg`, today's `trips` (1 if left out), `pipe_carried`, and `compartments` with their `litres` and `carried`. |
| `waiting` | Orders left from an earlier day, the most urgent first, such as `{"order": "109", "farm": "Kerbrat", "feed": "pig", "min_kg": 7000, "max_kg": 8000}`. May be left out. |
| `delivered` | The numbers of the orders on the last run's tickets, as text. May be left out. |

`carried` and `pipe_carried` list every feed since the last cleanout, and `[]` means clean.

**The orders** are a UTF-8 CSV file like [example/orders.csv](example/orders.csv), separated by
commas or semicolons, with the columns `order`, `farm`, `feed`, `min_kg` and `max_kg`. List the most
urgent first. Empty rows below the header, such as `;;;;`, are skipped.

In both files, a no-break space or any other of Unicode's space separators is ignored wherever a
plain space is, as it is around a cell. Spaces inside a name or a number have to match.

## Rounding to the mill's step

With `"round_kg": 50`, the day is planned as usual, and then each compartment's weight is rounded
down to a multiple of 50, so 3937 becomes 3900. What comes off isn't put anywhere else, and less
than one step stays as it is. `Full`, the deliveries and the totals follow from the printed weights.
The file that `--save` writes keeps the step.

**A delivery that would fall below its `min_kg` isn't rounded.** All of its compartments keep their
planned weights, so don't round those down by hand. That happens to an order for an exact weight, or
to one that's planned close to its minimum, as is common on a truck at its weight limit.

## From one day to the next

    # Monday morning. Print monday.txt, and keep it.
    tmp/main monday.json monday.csv > monday.txt
    # Monday evening
    tmp/main monday.json monday.csv --tickets monday.txt --made "Iveco 19=1" --save tuesday.json
    # Tuesday morning
    tmp/main tuesday.json tuesday.csv --cancel 107 > tuesday.txt

The evening's run plans the day again, so it needs the morning's files and `--cancel` options.

**`--tickets FILE`** checks that it got the morning's plan. FILE has to be, byte for byte, what the
run would print without `--made`. Otherwise the run exits 1, prints no tickets and saves nothing. It
works with or without `--save`. **Without `--tickets`, nothing is checked:** after an edited row or
a forgotten `--cancel`, the evening saves a day that never happened, and tomorrow's tickets can miss
a cleanout or deliver an order twice.

**`--save FILE`** prints the tickets as usual, and writes tomorrow's cooperative file, which you can
edit. It's today's, with the traces on each truck's last printed ticket, the orders left `waiting`,
and those that were `delivered`. FILE must not exist yet. It's saved whole or not at all, before the
tickets are printed, so it's there even after an exit code of 3.

**The orders in `waiting`** are planned ahead of the CSV's, and the CSV may have just its header. A
row with a waiting order's number, farm and feed changes its range, and the order keeps its turn.
The same number with another farm or feed is a mistake.

**A number in `delivered`** is refused as "already delivered", in the CSV or in `waiting`. That list
remembers one run: each save replaces it, so an order from two days ago isn't recognized.

**`--cancel ORDER`** drops an order from `waiting` before planning, and may be repeated. A row with
that number is then a new order. The totals name the cancelled orders on their last line.

**`--made TRUCK=COUNT`** says that a truck made only its first COUNT trips, which may be 0. It may
be given for several trucks. Nothing is planned again: the later tickets aren't printed and leave no
traces, and their orders wait, as "trip not made".

## How sure it is

**Proved** of every load in a plan (src/load.stet, src/cleanouts.stet and src/fitting/touch_up.stet):
- A compartment holds one order, so one feed for one farm, within its volume.
- The load is within the truck's weight limit.
- Each delivery is within its agreed range.
- A forbidden sequence never shares a compartment or the pipe without a cleanout between, even with
  other feeds or trips between the two. The traces afterward are just the feeds since each cleanout.
- The pipe gets the fewest cleanouts that the load's unloading order allows, and then the fewest on
  the road.
- A compartment is cleaned only for a forbidden feed, and only if the order's minimum wouldn't fit
  in its other compartments and the clean empty ones.
- Before rounding, an order gets less than its maximum only if the truck is at its weight limit, or
  the order's compartments are full and no clean empty one has room for it.

**Proved** of rounding (src/quantities.stet, src/load.stet and src/plan.stet):
- Each weight is rounded down to the step, unless it's less than one step or its delivery would fall
  below the minimum, and then it's unchanged. No compartment gains feed or loses a whole step.
- A rounded load still keeps to the volumes, the weight limit and the agreed ranges.
- The trips, each order's compartments, the unloading order, the cleanouts, the traces and the
  waiting orders don't change.

**Proved** of the whole plan, before `--made` drops any trips (src/plan.stet and src/grouping.stet):
- Each order is on one load or waiting, and never both.
- Every two farms on a load are within `nearby_km`, as src/location.stet measures it.
- A truck keeps to its number of trips.
- No order waits while a spare trip could carry it. One is called too large just when no truck could
  carry it alone.
- If an order waits, then for each trip that could carry it, a more urgent order is loaded, though
  not always on that trip.
- No order waits while a less urgent one for the same farm and feed, with the same or a larger
  minimum, is loaded.
- An order that has a place when the next order's turn comes never loses it, though it may be moved.
- Two loads that swap trucks each keep all of their orders.

**Proved** of each step in carrying a day over (src/orders.stet, src/trips_made.stet,
src/tomorrow.stet and src/main.stet):
- A waiting order is dropped just when its number is cancelled. Whatever the CSV says, the others
  come first, and keep their farm and feed.
- Given how many trips a truck made, it keeps just that many of its planned loads, unchanged.
- The saved traces are those that each truck's last such load leaves, as they would be for a later
  trip on the same day. A truck with no load is saved as it was.
- Each of the day's orders is saved once: in `delivered` if it's on one of those loads, and
  otherwise in `waiting`, with its farm, feed and range.
- The only way that the program writes a file is one that refuses a name that's taken. With
  `--save`, no tickets are printed until that has succeeded.
- With `--tickets`, nothing is saved or printed unless the file that's read is just what the plan
  prints, and the trips that were made are taken from that same plan.

**Where the proofs stop.** They start from the files as they were read, and end at the plan, before
it's printed, and at the JSON that's saved. They cover the runs that finish. The searches are proved
to give a route and compartments from which a load can be built, except that the screening of
loads and the exact search for the most feed have their answers checked on every call. The program
isn't proved never to crash or always to end: indexes and overflow are still checked as it runs.

Each proof is about one run, and only `--tickets` ties the evening's to the morning's. It can't see
an edit that changes nothing in the printout, such as one to the traces of a truck with no load.

**Only tested:**
- Reading the files and printing the plan. test/helpers/auditor.py shares no code with the program.
  It checks every number and instruction in the printout, on generated days of up to 1,500 orders
  and on days at the limits of what the files allow.
- Checking `waiting`, changing a range, refusing a repeated or delivered number, and reading
  `--cancel` and `--made`. The order of the saved lists, that the rest of the saved file is as
  today's, and that saving never changes the tickets. test/weeks.py runs several days in a row, and
  checks each printout and saved file against books that it keeps from the tickets alone. It also
  changes a row or a `--cancel` before an evening with `--tickets`, which has to save what the
  morning's tickets say, or nothing.
- Reading and saving `round_kg`, and that a printed ticket adds up. test/rounding.py compares whole
  printouts with and without a step.
- That the command hands each of those proved steps the right result of the one before.
- That a save is whole or not at all, through kills, power cuts, a failing disk and a second run.
- That empty rows change nothing, that no other row is skipped, and that every kind of space is
  ignored in the same places.
- That distances are right and the same both ways, against other formulas.
- That on trucks of up to 16 compartments, no order waits while it could join a load, as that load
  is or after it swaps trucks with one other. On small trucks, finished plans are checked by trying
  every way. Large ones are checked with loads that are known to fit.
- Which load, truck and swap an order prefers, and that a truck makes its most urgent load first.
- That a busy day takes under 15 s, with 400 small orders on trucks of 16 compartments, or 1,500
  orders on smaller trucks, listed in four ways (test/busy_days.py and test/busy_drawn_days.py).
- That adding an order at the bottom of the list never makes an earlier one wait.
- How a shortage of weight is shared, that an order's compartments are filled to the same level
  before rounding, and that a trip visits each farm once.
- That on a truck of up to 16 compartments, a load gets the compartments and the unloading order
  with the fewest cleanouts. Small loads are checked by trying every way, and large ones against
  loads that are known to work.
- That on such a truck, no way to fit a load with as few cleanouts carries more feed, before
  rounding. Loads of up to 13 compartments are checked against every way, and loads of up to 16
  against ones that are known to work.

The plan as a whole isn't always the best possible. Orders are grouped one at a time, so "no room"
means that the planner found none, and another grouping might carry the order. Each load is arranged
without looking ahead to the truck's next trip. On a truck with many compartments, the searches for
the shortest route and for the fewest compartments in use settle for what they've found after a
fixed number of steps. With more than 16, so do the others, which can leave feed behind, cost a
cleanout, or leave an order waiting.
