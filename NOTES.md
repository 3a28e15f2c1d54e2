# Notes

## Open questions
None.

## Rules that must always hold
1. A compartment holds one order, so one feed for one farm, and no more than its volume.
2. A truck never carries more than its weight limit.
3. A farm never gets less or more than the range that it agreed to, even after rounding.
4. A feed never follows one that it's forbidden to follow, in a compartment or in the pipe, without
   a cleanout between. That holds from one trip to the next and from one day to the next, and only a
   cleanout on a trip that was made counts. Another feed in between is not a cleanout: if C may not
   follow A, then A, B, C needs one.
5. No order is lost, split or delivered twice: it's on one printed ticket, or it's cancelled, or
   it's listed as waiting, both in the printout and in the saved file. With `--tickets`, the saved
   traces, deliveries and waiting orders are those of the morning's printout, less the trips that
   weren't made.
6. Only farms that are near each other share a load.
7. A truck makes no more trips than it has, and no order waits while a spare trip could carry it.
8. No order waits while it could join a load, as that load is or after it swaps trucks with one
   other, on trucks of up to 16 compartments. The cooperative has no larger truck.
9. An order that has a place when the next order's turn comes may be moved to another load or truck,
   but is never left waiting, even for a more urgent order. So adding an order at the bottom of the
   list never makes an earlier one wait.
10. No order waits while a less urgent one for the same farm and feed, with the same or a larger
    minimum, is loaded.
11. `--made` never changes the plan. Rules 7 to 10 are about that plan, and not about the trips that
    were made.
12. No cleanout on a ticket can be skipped, and none is there just to carry more than a minimum.
    Before it's rounded, a delivery is as much as fits. On a truck of up to 16 compartments, no way
    to fit a load has fewer cleanouts, and none with as few carries more feed.
13. Rounding changes only weights and percentages. The trips, each order's compartments, the
    unloading order, the cleanouts, the traces and the waiting orders are as they'd be without it.
14. A ticket adds up: a delivery is the sum of its compartments, and a load the sum of its
    deliveries.
15. Empty rows never change a plan, and no row with anything in it is skipped. An empty row is one
    below the header whose cells, however many, hold nothing but spaces. It still counts in line
    numbers. A tab isn't a space, and where commas separate the cells, `;;;;` isn't empty.
16. No existing file is ever changed. Tomorrow's file is saved whole or not at all, a run that's
    refused saves nothing, and saving never changes the tickets.

## Other rules

### Which load an order goes on
- Orders are placed as they're listed. An order joins the closest load that can take it before it
  gets a trip of its own, even if that costs a cleanout.
- A new load prefers the truck with the fewest traces that its feeds may not follow, then the one
  with the fewest trips so far, and then the smallest.
- A load is as urgent as its most urgent order.
- An order that gets no place in any other way tries a swap, in its own turn and whenever it's
  offered room. Two loads on different trucks exchange trips, each keeping all of its orders, and
  the order joins the closest load that a swap makes room on. That load's partner may be for farms
  at any distance. It's on the first truck in the cooperative's file that will do, and is the least
  urgent load there that will. A swap may cost cleanouts, or bring a delivery down toward its
  minimum. Three loads never swap, and two loads never trade single orders.
- When loads are moved about for an order, those that wait are offered the room that's freed before
  any later order is. They're also offered room when one of them could join a new load by a swap.
- If a new place would break rule 10, the most urgent such waiting order gets it instead of the
  least urgent such order, and those that wait are offered room again. That's all settled before
  the next order's turn.
- An order that fits only a truck with no trips today has "no room", and isn't "too large".

### How a load is arranged
- Compartments are chosen for the fewest cleanouts, then the most feed, then the fewest
  compartments. A compartment's capacity is rounded down to a whole kilogram.
- When weight is short, each order gets its minimum, and the rest is shared in proportion to how
  much more each could take. An order's compartments are filled to the same level, before rounding.
- The unloading order has the fewest pipe cleanouts, then the fewest on the road, then the shortest
  round trip. Compartments can be emptied in any order. On a load of up to 16 orders, no unloading
  order that visits each farm once has fewer cleanouts.

### Reading and saving
- `never_after` goes one way: if dairy may not follow broiler, broiler may still follow dairy.
- Names and order numbers have to match exactly, so 7 isn't 007. An unknown or repeated name stops
  the run.
- Spaces are ignored around a cell of the CSV, around a waiting order's number, farm or feed, around
  a number in `delivered`, and between the JSON's names, values and brackets. They aren't ignored in
  the names that `feeds`, `farms` and `trucks` give, or on the command line. If a farm's or a feed's
  own name begins or ends with a no-break space, an order that spells it just so is for that farm or
  feed.
- All of `waiting` is checked, even an order that's cancelled or that the CSV gives a new range.
- A mistake in the cooperative's file is reported first, then one in `--cancel`, in the CSV, in
  `--tickets`, in `--made`, and last a file that can't be saved.
- The saved file gives each truck's `trips`, even if today's left it out, and `--made` doesn't lower
  it. It has `round_kg` only if today's does, where `null` is a mistake and isn't "left out".
- If the disk reports an error only once the whole file has its name, the run exits 2 with no
  tickets, and the file stays. It's not removed, since it can't be told from another run's.
