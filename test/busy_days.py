#!/usr/bin/env python3
"""Audits the days that take the longest to plan, and times those of 400 orders."""
import random
import resource

from audit import Audit, audit_day, generate, plan


def cpu_seconds():
    return resource.getrusage(resource.RUSAGE_CHILDREN).ru_utime


def audit_tight_day(seed, least_litres, most_litres):
    """400 orders of which about half wait, for want of compartments and not of payload."""
    rng = random.Random(seed)
    cooperative, orders = generate(rng, 400, truck_count=15, most_compartments=16, sizes=[5_000])
    cooperative["nearby_km"] = 200
    for truck in cooperative["trucks"]:
        volumes = [rng.randint(least_litres, most_litres) for _ in range(16)]
        compartments = [{"litres": litres, "carried": []} for litres in volumes]
        truck.update(max_kg=40_000, trips=2, compartments=compartments)
    started = cpu_seconds()
    output = plan(cooperative, orders)
    seconds = cpu_seconds() - started
    print(f"seed {seed}: planned a tight day in {seconds:.1f} s")
    audit = Audit(cooperative, orders)
    audit.printout(output)
    assert 150 <= len(audit.waiting) <= 250

    # It takes 2 to 4 s, and the rest is for a slower machine.
    assert seconds < 15


if __name__ == "__main__":
    audit_day(102, order_count=1500, truck_count=80, most_compartments=10)
    audit_tight_day(0, least_litres=2_000, most_litres=2_300)
    audit_tight_day(1, least_litres=1_000, most_litres=3_000)
