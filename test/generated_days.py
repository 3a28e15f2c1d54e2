#!/usr/bin/env python3
"""Plans generated days with the built program, and audits their printouts."""
import random
import time

from helpers.auditor import Audit
from helpers.days import SMALL_ORDERS, generate, generate_odd
from helpers.program import plan


def audit_day(seed, **shape):
    cooperative, orders = generate(random.Random(seed), **shape)
    started = time.monotonic()
    output = plan(cooperative, orders)
    print(f"seed {seed}: planned {len(orders)} orders in {time.monotonic() - started:.1f} s")
    audit = Audit(cooperative, orders)
    audit.printout(output)
    assert audit.delivered

    # Trying every way is too slow on larger trucks.
    if shape["most_compartments"] <= 7:
        audit.swaps()


if __name__ == "__main__":
    for seed in range(40):
        audit_day(seed, order_count=30, truck_count=3, most_compartments=7)
    for seed in range(40, 60):
        audit_day(seed, order_count=80, truck_count=6, most_compartments=7)
    audit_day(60, order_count=400, truck_count=25, most_compartments=6)
    audit_day(100, order_count=500, truck_count=30, most_compartments=10)
    audit_day(101, order_count=60, truck_count=2, most_compartments=30)
    for seed in range(300):
        day = generate_odd(random.Random(seed), order_count=12, truck_count=seed % 4)
        audit = Audit(*day)
        audit.printout(plan(*day))
        audit.swaps()

    # The largest truck that the files allow, with the densest feed.
    for seed in range(3):
        cooperative, orders = generate_odd(random.Random(seed), order_count=4, truck_count=1)
        largest = [{"litres": 10**9, "carried": []} for _ in range(1000)]
        cooperative["trucks"][0].update(max_kg=10**9, trips=1, compartments=largest)
        for feed in cooperative["feeds"]:
            feed["kg_per_m3"] = 10**9
        Audit(cooperative, orders).printout(plan(cooperative, orders))

    # The searches run out of steps on these days.
    audit_day(18, order_count=100, truck_count=4, most_compartments=30)
    for seed in range(6, 10):
        audit_day(seed, order_count=80, truck_count=2, most_compartments=20, sizes=SMALL_ORDERS)
