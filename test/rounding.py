#!/usr/bin/env python3
"""Plans each day with and without `round_kg`, and checks that only the weights differ, and how."""
import collections
import random
import re

from helpers.auditor import Audit, rows
from helpers.days import generate, generate_odd
from helpers.program import plan


def split_weights(output):
    """The printout without its weights and percentages, and each order's compartments' weights."""
    rest, weights = [], collections.defaultdict(list)
    for cells in rows("\n" + re.sub(r"\d+ of (?=\d+ kg,)|with \d+ kg", "", output)):
        if re.fullmatch(r"\d+ \(\d+ L\)", cells[0]):
            weights[cells[5]].append(int(cells[3]))
            del cells[3:5]
        elif cells[0].isdigit() and len(cells) == 8:
            del cells[5]
        rest.append(cells)
    weights.pop("-", None)
    return rest, weights


def audit_rounding(cooperative, orders, steps):
    """Counts the deliveries that were rounded, and those that their minimum kept as planned."""
    exact = plan(cooperative, orders)
    Audit(cooperative, orders).printout(exact)
    assert plan({**cooperative, "round_kg": 1}, orders) == exact
    exact_rest, planned = split_weights(exact)

    seen = collections.Counter()
    for step in steps:
        stepped = {**cooperative, "round_kg": step}
        output = plan(stepped, orders)
        Audit(stepped, orders).printout(output)
        rest, weights = split_weights(output)
        assert rest == exact_rest, "rounding changed more than the weights"
        for order, before in planned.items():
            lighter = [kg // step * step or kg for kg in before]
            is_short = sum(lighter) < orders[order][2]
            assert weights[order] == (before if is_short else lighter)
            seen["kept" if is_short else "rounded"] += lighter != before
    return seen


if __name__ == "__main__":
    seen = collections.Counter()
    for seed in range(30):
        day = generate(random.Random(seed), 30, truck_count=3, most_compartments=7)
        seen += audit_rounding(*day, steps=[7, 50, 1_000])
    for seed in range(100):
        day = generate_odd(random.Random(seed), order_count=12, truck_count=1 + seed % 3)
        seen += audit_rounding(*day, steps=[2, 1_000, 10**9 - 1, 10**9])
    print(dict(seen))
    assert seen["rounded"] > 100 and seen["kept"] > 100

    audit_rounding(*generate(random.Random(60), 400, truck_count=25, most_compartments=6), [50])

    # The largest truck that the files allow, with one order in all of its compartments.
    cooperative, _ = generate(random.Random(0), 2, truck_count=1, most_compartments=2)
    largest = [{"litres": 10**6 - 1, "carried": []} for _ in range(1000)]
    cooperative["trucks"][0].update(max_kg=10**9, compartments=largest)
    cooperative["feeds"][0]["kg_per_m3"] = 1_000
    orders = {"1": ("farm 0", "feed 0", 999_900_000, 10**9)}
    assert audit_rounding(cooperative, orders, [50, 1_000]) == {"rounded": 1, "kept": 1}
