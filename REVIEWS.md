# Reviews

## 2027-01-09, at e918a0f

I read the code and claims, and ran the built program on about 45 odd CSV files (line ends,
encodings, quotes, columns, cut files, one file inside another), on pipes, and on bad `--made`,
`--cancel` and `round_kg` values. I saved onto links, a folder, a pipe and an existing file, with a
full output, and from six runs at once. I timed a few dozen days of 400 to 1,500 orders, and their
printouts passed test/audit.py. I saw no panic, and no ticket that breaks a rule for the files given.

### Bug: a busy day of small orders on 16 compartments takes minutes

**Input.** Trucks of 16 unequal compartments, as NOTES.md allows, and orders of 1,200 to 1,500 kg,
of which about half wait. Run this in an empty folder with the number of orders as its argument,
`PYTHONPATH` set to test/ and `PROGRAM` to the built program:

    import random, sys, audit
    count = int(sys.argv[1])
    rng = random.Random(1)
    day, orders = audit.generate(rng, count, count // 25, 16)
    day["nearby_km"] = 50
    for truck in day["trucks"]:
        sizes = [{"litres": rng.randint(500, 4000), "carried": []} for _ in range(16)]
        truck.update(max_kg=26000, trips=1, compartments=sizes)
    for number, (farm, feed, _, _) in orders.items():
        least = rng.randint(1200, 1500)
        orders[number] = (farm, feed, least, least + least // 10)
    print(audit.plan(day, orders))

**Right answer.** The plan in seconds. README.md says that a day of 400 orders, with half of them
waiting, takes seconds, and test/busy_days.py expects 2 to 4 s and allows 15.

**What it did.** 400 orders (199 wait) took 38 s, and 800 (390 wait) took 3 min 22 s, all of it
processor time, with nothing printed meanwhile. The plans were valid. Ten other 400-order days with
16 compartments of 500 to 4,000 L took 11 to 50 s, and a like day with 12 compartments took 2.5 s.

### For the owner to decide

These follow from gaps that README.md or NOTES.md names, or from what a file allows. None gives a
warning. The worst is first, and the files are those in example/ unless I say otherwise.

1. **Editing the CSV between the morning and the evening saves traces of trips that weren't made.**
   The morning's ticket puts medicated piglet in the Renault's compartment 4. Delete row 103, and
   run `--save`: the file has only pig there. The next day, with `--cancel 107 --cancel 108`, the row
   `201,Kerbrat,dairy,9600,15000` gets that compartment with no cleanout. And adding a late row,
   `110,Pen ar Hoat,pig,1000,1200`, saves 110 as delivered, though no morning ticket had it. Should
   the evening's run be checked against the morning's?
2. **`--made` can't say that a truck made trip 2 and not trip 1, or that it missed a farm.** For the
   Iveco's trip 2 alone, `=1` saves 108 as waiting, so it's delivered twice, and `=2` saves 104 and
   105 as delivered, so they're lost. The saved file has to be mended by hand.
3. **`delivered` forgets after one more save,** even on a day with no orders. Save the example, save
   again from a CSV with just its header, cancelling 107 and 109, and then give the first CSV by
   mistake: all seven delivered orders are loaded again.
4. **A delivery that isn't rounded isn't marked** (the open question in NOTES.md). With `round_kg`
   50, `1,Kerbrat,dairy,8000,8000` prints 4480 and 3520. Rounded down by hand, the farm gets 7950.
5. **"No room" can be said when there's room.** One truck of 10,000 kg, with two trips and three
   compartments of 12,000 L, gets orders for exactly 2000, 2000, 3000, 6000 and 7000 kg of pig for
   one farm. The 7000 waits, though 2000 + 2000 + 6000 and 3000 + 7000 would carry them all.
6. **Orders for the same farm and feed never share a compartment.** Of twelve orders for 300-400 kg
   of pig for Kerbrat, eleven take all three trips, and one waits. One compartment holds them all.
7. **A damaged CSV can still be read.** A lone `"` typed as a ditto mark in a notes column, on two
   rows running, makes the second row part of a note, so that order is neither loaded nor waiting.
   If `min_kg` is the last column, a file cut from `20000,18000` to `20000,18` delivers 6825 kg.
8. **Feed can be left behind on 16 compartments.** In 60 loads built so that every maximum fits, the
   worst was 480 kg short. With 12 compartments, none was short.

## 2027-01-09, at ee44456

I looked where the review above didn't: at urgency, at how good a load is, and at the cooperative's
file. I planned 60,000 small days, and again with a copy of a waiting order at the bottom, about
40,000 loads built so that every maximum fits, and 324 routes against the shortest. I timed some 60
days of other shapes. I tried 44 odd cooperative files, order numbers with unusual spaces through a
save, and 12,000 generated CSV files with awkward notes and line ends. I saw no panic and no misread
row, and no ticket that I audited broke a volume, a weight limit, a range or a cleanout rule.

Both bugs use example/cooperative.json, with `trucks` replaced. Each truck makes one trip, and its
`pipe_carried` and every `carried` are `[]`.

### Bug: an order waits while the same order, listed last, is loaded

**Input.** Trucks of 20,000 and 6,000 kg, each with three compartments of 15,000 L.

    order,farm,feed,min_kg,max_kg
    1,Kerbrat,pig,2000,2000
    2,Kerbrat,pig,4000,4000
    3,Kerbrat,pig,8000,8000
    4,GAEC des Chênes,pig,8000,8000
    5,Kerbrat,pig,3000,3000
    6,GAEC des Chênes,pig,8000,8000

**Right answer.** Order 4 is loaded, and 6 waits. They differ only in urgency, so 4 fits wherever 6
does, and README.md has the dispatcher list the most urgent first. Rule 8 in NOTES.md lets a later
order keep a place that it has, but 6 had none when the room was made.

**What it did.** It loads 2, 3 and 6 on the large truck, and 1 and 5 on the small one. Order 4 waits
with "no room on today's trips". The same happens if 1 to 4 are yesterday's, in `waiting`. It's rare:
7 of the 60,000 days showed it. The proved rule on urgency permits it, since it only counts orders.

### Bug: a truck of 11 compartments leaves 2,450 kg behind

**Input.** One truck of 30,000 kg, with compartments of 4000, 3500, 4000, 5000, 3500, 4000, 4000,
2500, 6000, 3000 and 2000 L, in that order.

    order,farm,feed,min_kg,max_kg
    1,GAEC des Chênes,dairy,6600,7400
    2,EARL Le Goff,dairy,2400,4800
    3,Kerbrat,dairy,2700,3900
    4,Kerbrat,dairy,900,1900
    5,Kerbrat,broiler,600,1200
    6,GAEC des Chênes,dairy,1800,2600
    7,EARL Le Goff,layer,2500,2800
    8,Kerbrat,medicated piglet,700,1400

**Right answer.** 26,000 kg, which is every maximum. The program prints that load itself, with the
same cleanouts, if each `min_kg` is raised to its `max_kg`. NOTES.md says that compartments are
chosen for the most feed, and README.md allows "a few hundred kilograms" less, with twelve.

**What it did.** It loads 23,550 kg, and order 2 gets 2600 of its 4800. A tonne or more was left on 3
of 8,000 such loads with 11 compartments, and on 17 of 12,000 with 12, where the worst was 2,360 kg.
So this is worse than gap 8 above. With 10 the worst was 270 kg, and with 7 to 9 none was short.

### More on the slow days above

They don't need 16 compartments. Take `audit.generate(random.Random(1), 1500, 93, 7)`, whose trucks
have 3 to 7. It takes 11 s as it is, and 88 s with the largest `min_kg` first, when 1,193 wait.

### For the owner to decide

These carry on from the list above, and none gives a warning. tuesday.json is what the example saves.

9. **Forgetting the morning's `--cancel` in the evening gets an order delivered twice.** Give
   tuesday.json the rows `201,Kerbrat,dairy,14000,15000`, `202,EARL Le Goff,pig,9000,9500` and
   `203,La Ville Neuve,layer,8000,8500`. With `--cancel 109`, all three go out. A `--save` without it
   has 203 waiting and 109 delivered, with the traces of that plan. The answer to gap 1 may cover it.
10. **A no-break space makes an order's number a new one, though it prints alike.** With
    tuesday.json, rows for 109 and 101 whose numbers end in U+00A0, as pasted text can, put 109 on
    one ticket twice, and load 101 again though it was delivered. Should it count as a space?
11. **Splitting an order that's too large doesn't end it.** With tuesday.json and the rows
    `107a,Kerbrat,pig,9000,10000` and `107b,Kerbrat,pig,9000,10000`, both are loaded, and 107 still
    says "split it". It has to be cancelled too, and the printout doesn't say so.
12. **A trip can cost the next one a full cleaning.** A clean truck of 15,000 kg has two trips and
    four compartments of 6000 L. Exactly 13,000 kg of medicated piglet and then as much pig, both for
    Kerbrat, need five cleanouts. The other way round needs none. Should urgency always come first?
13. **Long routes aren't the shortest.** With `nearby_km` 40, 46 of 100 routes to 12 farms were too
    long, the worst 114 km for 105. Routes to 8 farms never were.
