# Notes

## Open questions
- **Does another feed in between count as a cleanout?** We say no, which is the safer reading. If C
  may not follow A, then A, B, C needs a cleanout too. So a compartment or a pipe remembers every
  feed since its last cleanout, and not just the latest.
- **May an order be split between loads?** We say no, since each part would be a delivery below the
  agreed range. An order that no truck can carry waits, and the dispatcher is told to split it.
- **Can the pipe be cleaned on the road?** We assume so, but prefer to clean it at the mill.
- **Where in its range should a delivery fall?** We deliver as much as fits, but never clean a
  compartment just to carry more than the minimum.

## Rules that must always hold
1. A compartment holds one feed for one farm, and no more than its volume.
2. A truck never carries more than its weight limit.
3. A farm never gets less or more than the range that it agreed to.
4. A feed never follows one that it's forbidden to follow, in a compartment or in the pipe, without
   a cleanout between. That holds from one trip to the next, too.
5. No order is lost or delivered twice: it's on one load, or it's listed as waiting.
6. Only farms that are near each other share a load.
