#!/usr/bin/env python3
"""Audits and times the busy days that are known to take the longest to plan."""
import random

from helpers.days import generate, largest_first, listed_by, small_orders_day
from helpers.timing import audit_timed


def audit_tight_day(seed, least_litres, most_litres):
    """400 orders of which about half wait, for want of compartments and not of payload."""
    rng = random.Random(seed)
    cooperative, orders = generate(rng, 400, truck_count=15, most_compartments=16, sizes=[5_000])
    cooperative["nearby_km"] = 200
    for truck in cooperative["trucks"]:
        volumes = [rng.randint(least_litres, most_litres) for _ in range(16)]
        compartments = [{"litres": litres, "carried": []} for litres in volumes]
        truck.update(max_kg=40_000, trips=2, compartments=compartments)
    audit = audit_timed(f"tight day {seed}", cooperative, orders)
    assert 150 <= len(audit.waiting) <= 250


if __name__ == "__main__":
    day = generate(random.Random(102), 1_500, truck_count=80, most_compartments=10)
    assert audit_timed("1,500 orders", *day).delivered
    audit_tight_day(0, least_litres=2_000, most_litres=2_300)
    audit_tight_day(1, least_litres=1_000, most_litres=3_000)
    audit_timed("400 small orders", *small_orders_day(random.Random(1), 1_200, 1_500))
    day = generate(random.Random(1), 1_500, truck_count=93, most_compartments=7)
    audit_timed("1,500 orders, the largest first", *listed_by(largest_first, *day))
