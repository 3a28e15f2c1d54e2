# Notes

## Open questions
- **Should two loads swap trucks to make room for an order?** We say no: a load only moves to a
  spare trip. Say that 5 t for one farm is on a 6 t truck, and 3 t for a distant one on a 12 t
  truck. Then another 5 t for the first farm waits with "no room", though a swap would carry all
  three.
- **May an urgent order take a trip from less urgent ones that already have places?** Only if they
  can all be placed elsewhere. So, very rarely, an order waits while a trip that could carry it has
  only less urgent ones. The alternative is to make those wait instead.
- **Does any truck have more than 16 compartments?** We assume not. A larger one gets safe loads,
  but may get a cleanout that isn't needed, or leave an order that would have fitted.
- **Does another feed in between count as a cleanout?** We say no, which is the safer reading. If C
  may not follow A, then A, B, C needs a cleanout too. So a compartment or a pipe remembers every
  feed since its last cleanout, and not just the latest.
- **May an order be split between loads?** We say no, since each part would be a delivery below the
  agreed range. An order that no truck can carry waits, and the dispatcher is told to split it.
- **Can the pipe be cleaned on the road?** We assume so, but prefer to clean it at the mill.
- **Where in its range should a delivery fall?** We deliver as much as fits, but never clean a
  compartment just to carry more than the minimum.

## Rules that must always hold
1. A compartment holds one feed for one farm, and no more than its volume.
2. A truck never carries more than its weight limit.
3. A farm never gets less or more than the range that it agreed to.
4. A feed never follows one that it's forbidden to follow, in a compartment or in the pipe, without
   a cleanout between. That holds from one trip to the next, too.
5. No order is lost or delivered twice: it's on one load, or it's listed as waiting.
6. Only farms that are near each other share a load.
7. A truck makes no more trips than it has, and no order waits while a spare trip could carry it.
8. An order that has a place may be moved to another load for a later order, but is never left
   waiting for it. So adding an order at the bottom of the list never makes an earlier one wait.
9. No cleanout on a ticket can be skipped, and an order gets as much as fits without another one.

## Other rules
- Orders are placed as they're listed. When loads are moved about for one, the orders that wait are
  offered the room that's freed before any later order is.
- On a truck of up to 16 compartments, a load takes an order whenever there's a way to fit it.
- A waiting order that fits only a truck with no trips today has "no room", and isn't "too large".
- An order joins the closest load that can take it before it gets a trip of its own, even if that
  costs a cleanout.
- A new load prefers the truck with the fewest traces that its feeds may not follow, then the one
  with the fewest trips so far, and then the smallest. A truck makes its most urgent load first.
- Compartments are chosen for the fewest cleanouts, then the most feed, then the fewest
  compartments. On a truck of up to 16 compartments, no way to fit the load has fewer cleanouts.
- Two orders never share a compartment, even if they're for the same farm and feed.
- When weight is short, each order gets its minimum, and the rest is shared in proportion to how
  much more each could take. An order's compartments are filled to the same level.
- The unloading order has the fewest pipe cleanouts, then the fewest on the road, then the shortest
  round trip. A trip visits each farm once, and compartments can be emptied in any order. On a load
  of up to 16 orders, no such unloading order has fewer cleanouts.
- A rule goes one way: if dairy may not follow broiler, broiler may still follow dairy.
- Names of feeds and farms have to match exactly. An unknown or repeated name stops the run.
- Weights, volumes and densities are whole numbers from 1 to a billion. Capacity is rounded down.
- A truck has at most 1,000 compartments.
