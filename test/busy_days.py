#!/usr/bin/env python3
"""Audits the days that take the longest to plan, and times them."""
import random
import resource

from audit import Audit, generate, plan


def cpu_seconds():
    return resource.getrusage(resource.RUSAGE_CHILDREN).ru_utime


def audit_timed(name, cooperative, orders):
    started = cpu_seconds()
    output = plan(cooperative, orders)
    seconds = cpu_seconds() - started
    print(f"planned {name} in {seconds:.1f} s")
    audit = Audit(cooperative, orders)
    audit.printout(output)

    # Each takes a few seconds, and the rest is for a slower machine.
    assert seconds < 15
    return audit


def audit_tight_day(seed, least_litres, most_litres):
    """400 orders of which about half wait, for want of compartments and not of payload."""
    rng = random.Random(seed)
    cooperative, orders = generate(rng, 400, truck_count=15, most_compartments=16, sizes=[5_000])
    cooperative["nearby_km"] = 200
    for truck in cooperative["trucks"]:
        volumes = [rng.randint(least_litres, most_litres) for _ in range(16)]
        compartments = [{"litres": litres, "carried": []} for litres in volumes]
        truck.update(max_kg=40_000, trips=2, compartments=compartments)
    audit = audit_timed(f"tight day {seed}", cooperative, orders)
    assert 150 <= len(audit.waiting) <= 250


def small_orders_day(rng, least_kg, most_kg):
    """400 small orders on trucks of 16 unequal compartments."""
    cooperative, orders = generate(rng, 400, truck_count=16, most_compartments=16)
    cooperative["nearby_km"] = 50
    for truck in cooperative["trucks"]:
        compartments = [{"litres": rng.randint(500, 4_000), "carried": []} for _ in range(16)]
        truck.update(max_kg=26_000, trips=1, compartments=compartments)
    for number, (farm, feed, _, _) in orders.items():
        least = rng.randint(least_kg, most_kg)
        orders[number] = (farm, feed, least, least + least // 10)
    return cooperative, orders


def listed_by(key, cooperative, orders):
    return cooperative, dict(sorted(orders.items(), key=lambda entry: key(*entry[1])))


def largest_first(farm, feed, least, most):
    return -least


if __name__ == "__main__":
    day = generate(random.Random(102), 1_500, truck_count=80, most_compartments=10)
    assert audit_timed("1,500 orders", *day).delivered
    audit_tight_day(0, least_litres=2_000, most_litres=2_300)
    audit_tight_day(1, least_litres=1_000, most_litres=3_000)
    audit_timed("400 small orders", *small_orders_day(random.Random(1), 1_200, 1_500))
    day = generate(random.Random(1), 1_500, truck_count=93, most_compartments=7)
    audit_timed("1,500 orders, the largest first", *listed_by(largest_first, *day))
