#!/usr/bin/env python3
"""Audits and times busy days of drawn shapes, with their orders listed in each of several ways."""
import random

from helpers.days import generate, largest_first, listed_by, small_orders_day
from helpers.timing import audit_timed

LISTINGS = {
    "the largest first": largest_first,
    "the smallest first": lambda farm, feed, least, most: least,
    "by farm": lambda farm, feed, least, most: farm,
    "as they came": lambda farm, feed, least, most: 0,
}


def draw_small_orders(rng):
    """The trucks may have traces, and the ranges may be wide."""
    least_kg = rng.randint(500, 1_500)
    cooperative, orders = small_orders_day(rng, least_kg, least_kg + rng.randint(200, 1_500))
    names, most_traces = [feed["name"] for feed in cooperative["feeds"]], rng.randint(0, 3)
    for truck in cooperative["trucks"]:
        for compartment in truck["compartments"]:
            compartment["carried"] = rng.sample(names, rng.randint(0, most_traces))
    for number, (farm, feed, least, _) in orders.items():
        orders[number] = (farm, feed, least, least + rng.randint(0, least))
    return cooperative, orders


def draw_many_orders(rng):
    return generate(rng, 1_500, rng.randint(60, 100), most_compartments=rng.randint(5, 9))


if __name__ == "__main__":
    for seed, (name, key) in enumerate(LISTINGS.items()):
        for draw in (draw_small_orders, draw_many_orders):
            cooperative, orders = listed_by(key, *draw(random.Random(seed)))
            audit_timed(f"{len(orders)} orders, {name}", cooperative, orders)
