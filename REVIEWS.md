# Reviews

## 2027-01-09, at e918a0f

I read the code and claims, and ran the built program on about 45 odd CSV files (line ends,
encodings, quotes, columns, cut files, one file inside another), on pipes, and on bad `--made`,
`--cancel` and `round_kg` values. I saved onto links, a folder, a pipe and an existing file, with a
full output, and from six runs at once. I timed a few dozen days of 400 to 1,500 orders, and their
printouts passed test/audit.py. I saw no panic, and no ticket that breaks a rule for the files given.

### Bug: a busy day of small orders on 16 compartments takes minutes

**Input.** Trucks of 16 unequal compartments, as NOTES.md allows, and orders of 1,200 to 1,500 kg,
of which about half wait. Run this in an empty folder with the number of orders as its argument,
`PYTHONPATH` set to test/ and `PROGRAM` to the built program:

    import random, sys, audit
    count = int(sys.argv[1])
    rng = random.Random(1)
    day, orders = audit.generate(rng, count, count // 25, 16)
    day["nearby_km"] = 50
    for truck in day["trucks"]:
        sizes = [{"litres": rng.randint(500, 4000), "carried": []} for _ in range(16)]
        truck.update(max_kg=26000, trips=1, compartments=sizes)
    for number, (farm, feed, _, _) in orders.items():
        least = rng.randint(1200, 1500)
        orders[number] = (farm, feed, least, least + least // 10)
    print(audit.plan(day, orders))

**Right answer.** The plan in seconds. README.md says that a day of 400 orders, with half of them
waiting, takes seconds, and test/busy_days.py expects 2 to 4 s and allows 15.

**What it did.** 400 orders (199 wait) took 38 s, and 800 (390 wait) took 3 min 22 s, all of it
processor time, with nothing printed meanwhile. The plans were valid. Ten other 400-order days with
16 compartments of 500 to 4,000 L took 11 to 50 s, and a like day with 12 compartments took 2.5 s.

### For the owner to decide

These follow from gaps that README.md or NOTES.md names, or from what a file allows. None gives a
warning. The worst is first, and the files are those in example/ unless I say otherwise.

1. **Editing the CSV between the morning and the evening saves traces of trips that weren't made.**
   The morning's ticket puts medicated piglet in the Renault's compartment 4. Delete row 103, and
   run `--save`: the file has only pig there. The next day, with `--cancel 107 --cancel 108`, the row
   `201,Kerbrat,dairy,9600,15000` gets that compartment with no cleanout. And adding a late row,
   `110,Pen ar Hoat,pig,1000,1200`, saves 110 as delivered, though no morning ticket had it. Should
   the evening's run be checked against the morning's?
2. **`--made` can't say that a truck made trip 2 and not trip 1, or that it missed a farm.** For the
   Iveco's trip 2 alone, `=1` saves 108 as waiting, so it's delivered twice, and `=2` saves 104 and
   105 as delivered, so they're lost. The saved file has to be mended by hand.
3. **`delivered` forgets after one more save,** even on a day with no orders. Save the example, save
   again from a CSV with just its header, cancelling 107 and 109, and then give the first CSV by
   mistake: all seven delivered orders are loaded again.
4. **A delivery that isn't rounded isn't marked** (the open question in NOTES.md). With `round_kg`
   50, `1,Kerbrat,dairy,8000,8000` prints 4480 and 3520. Rounded down by hand, the farm gets 7950.
5. **"No room" can be said when there's room.** One truck of 10,000 kg, with two trips and three
   compartments of 12,000 L, gets orders for exactly 2000, 2000, 3000, 6000 and 7000 kg of pig for
   one farm. The 7000 waits, though 2000 + 2000 + 6000 and 3000 + 7000 would carry them all.
6. **Orders for the same farm and feed never share a compartment.** Of twelve orders for 300-400 kg
   of pig for Kerbrat, eleven take all three trips, and one waits. One compartment holds them all.
7. **A damaged CSV can still be read.** A lone `"` typed as a ditto mark in a notes column, on two
   rows running, makes the second row part of a note, so that order is neither loaded nor waiting.
   If `min_kg` is the last column, a file cut from `20000,18000` to `20000,18` delivers 6825 kg.
8. **Feed can be left behind on 16 compartments.** In 60 loads built so that every maximum fits, the
   worst was 480 kg short. With 12 compartments, none was short.
