# feedtruck

Fits farms' bulk feed orders into trucks' compartments. It combines nearby orders into loads,
adjusts each quantity within its agreed range, and sets the unloading order. It prints a ticket for
each load, with its cleanouts, and then the orders left waiting.

    stet build
    tmp/main example/cooperative.json example/orders.csv

That prints [example/tickets.txt](example/tickets.txt). The exit code is 0 for a plan, even if
orders wait, 1 for a mistake in a file, 2 for a wrong command line or a file that can't be read, and
3 if the tickets couldn't be written.

## What the dispatcher gives

**The cooperative** is a JSON file like [example/cooperative.json](example/cooperative.json).

| Field | Meaning |
|-|-|
| `mill` | The `latitude` and `longitude` where trips start and end. |
| `nearby_km` | How far apart any two farms on a load may be, in whole km as the crow flies. |
| `feeds` | Each has a `name`, a density in `kg_per_m3`, and `never_after`: the feeds it may not follow. |
| `farms` | Each has a `name` and a `location`. |
| `trucks` | Each has a `name`, a payload in `max_kg`, today's `trips` (1 if left out), `pipe_carried`, and `compartments` with their `litres` and `carried`. |

`carried` and `pipe_carried` list every feed since the last cleanout, and `[]` means clean. The
program changes no file, so for the next day, copy them from the "traces afterward" on each truck's
last ticket.

**The orders** are a UTF-8 CSV file like [example/orders.csv](example/orders.csv), separated by
commas or semicolons, with the columns `order`, `farm`, `feed`, `min_kg` and `max_kg`. List the most
urgent first.

## How sure it is

**Proved** of every load in a plan (src/load.stet, src/cleanouts.stet and src/plan.stet):
- A compartment holds one order, so one feed for one farm, within its volume.
- The load is within the truck's weight limit.
- Each delivery is within its agreed range.
- A forbidden sequence never shares a compartment or the pipe without a cleanout between, even with
  other feeds or trips between the two.

**Checked on every run,** before anything is printed: each order is on one load or waiting, the farms
on a load are near each other, and the truck and compartments that the search chose can carry every
order's minimum.

**Only tested:**
- Reading the files, measuring distances and printing the plan. test/audit.py checks the printed
  tickets against all the rules above, on generated days of up to 500 orders.
- That a truck keeps to its number of trips, and no order waits while a spare trip could carry it.
- That a load gets its best compartments and unloading order, by trying every way on small loads.

The plan as a whole isn't always the best possible. Orders are grouped one at a time, and on a truck
with many compartments the searches settle for what they've found after a fixed number of steps.
