#!/usr/bin/env python3
"""Plans generated days with the built program, and audits the printed tickets against SPEC.md.

It shares no code with the program, and follows each truck's traces by itself.
"""
import json
import math
import os
import random
import re
import subprocess
import time


def generate(rng, order_count, truck_count, most_compartments):
    names = [f"feed {n}" for n in range(12)]

    def place():
        return {"latitude": 48 + rng.random() / 2, "longitude": -3 + rng.random() / 2}

    def traces():
        return rng.sample(names, rng.randint(0, 3))

    def truck(number):
        count = rng.randint(most_compartments // 2, most_compartments)
        sizes = [rng.randint(20_000, 60_000) // count for _ in range(count)]
        return {
            "name": f"truck {number}",
            "max_kg": rng.randint(9_000, 28_000),
            "trips": rng.randint(1, 4),
            "pipe_carried": traces(),
            "compartments": [{"litres": litres, "carried": traces()} for litres in sizes],
        }

    cooperative = {
        "mill": place(),
        "nearby_km": 20,
        "feeds": [
            {"name": name, "kg_per_m3": rng.randint(400, 750), "never_after": traces()}
            for name in names
        ],
        "farms": [{"name": f"farm {n}", "location": place()} for n in range(order_count // 2)],
        "trucks": [truck(n) for n in range(truck_count)],
    }
    orders = {}
    for number in range(order_count):
        least = rng.randint(300, rng.choice([2_000, 6_000, 6_000, 26_000]))
        farm = rng.choice(cooperative["farms"])["name"]
        orders[str(number)] = (farm, rng.choice(names), least, least + rng.randint(0, least // 3))
    return cooperative, orders


def plan(cooperative, orders):
    with open("cooperative.json", "w") as file:
        json.dump(cooperative, file)
    with open("orders.csv", "w") as file:
        print("order,farm,feed,min_kg,max_kg", file=file)
        for number, order in orders.items():
            print(number, *order, sep=",", file=file)
    command = [os.environ["PROGRAM"], "cooperative.json", "orders.csv"]
    return subprocess.run(command, check=True, stdout=subprocess.PIPE, text=True).stdout


def km_between(a, b):
    def on_sphere(place):
        north, east = math.radians(place["latitude"]), math.radians(place["longitude"])
        return math.cos(north) * math.cos(east), math.cos(north) * math.sin(east), math.sin(north)

    return 2 * 6371 * math.asin(math.dist(on_sphere(a), on_sphere(b)) / 2)


def rows(table):
    return [re.split(r"  +", line) for line in table.splitlines() if line[:1].isdigit()]


def carry(traces, instruction, feed):
    if instruction.startswith("CLEAN"):
        traces.clear()
    assert not set(traces) & set(feed["never_after"]), f"{feed} follows {traces}"
    traces.append(feed["name"])


def audit_ticket(ticket, truck, cooperative, orders):
    """Returns the orders that the ticket delivers, and updates the truck's traces."""
    feeds = {feed["name"]: feed for feed in cooperative["feeds"]}
    places = {farm["name"]: farm["location"] for farm in cooperative["farms"]}
    loading, unloading = ticket.strip().split("\n\n")

    aboard = {}
    assert len(rows(loading)) == len(truck["compartments"])
    for at, (_, instruction, feed, kg, _, order, farm, left) in enumerate(rows(loading)):
        compartment = truck["compartments"][at]
        if feed != "(empty)":
            assert (farm, feed) == orders[order][:2]
            assert 0 < int(kg) * 1000 <= compartment["litres"] * feeds[feed]["kg_per_m3"]
            carry(compartment["carried"], instruction, feeds[feed])
            aboard.setdefault(order, {})[str(at + 1)] = int(kg)
        assert set(left.split(", ")) == set(compartment["carried"] or ["(clean)"])
    assert sum(sum(parts.values()) for parts in aboard.values()) <= truck["max_kg"]

    delivered, stops = [], []
    for _, instruction, farm, order, feed, kg, _, sources in rows(unloading):
        parts = aboard.pop(order)
        assert (farm, feed) == orders[order][:2] and sources.split(", ") == list(parts)
        assert orders[order][2] <= int(kg) == sum(parts.values()) <= orders[order][3]
        carry(truck["pipe_carried"], instruction, feeds[feed])
        assert farm not in stops or farm == stops[-1], "a farm is visited twice"
        for other in stops:
            # Distances are taken to the nearest metre.
            assert round(km_between(places[farm], places[other]), 3) <= cooperative["nearby_km"]
        stops.append(farm)
        delivered.append(order)
    assert not aboard, "feed is left on the truck"
    assert set(unloading.split("afterward: ")[1].split(", ")) == set(truck["pipe_carried"])
    return delivered


def audit_day(seed, order_count, truck_count, most_compartments):
    cooperative, orders = generate(random.Random(seed), order_count, truck_count, most_compartments)
    started = time.monotonic()
    output = plan(cooperative, orders)
    print(f"seed {seed}: planned {order_count} orders in {time.monotonic() - started:.1f} s")

    trucks = {truck["name"]: truck for truck in cooperative["trucks"]}
    delivered, waiting = [], []
    for section in output.split("== ")[1:]:
        title, body = section.split("\n", 1)
        if title == "Waiting":
            waiting = [row[0] for row in rows(body)]
        elif title != "Totals":
            truck = trucks[title.split(",")[0]]
            truck["trips"] -= 1
            assert truck["trips"] >= 0
            delivered += audit_ticket(body, truck, cooperative, orders)
    assert delivered and sorted(delivered + waiting) == sorted(orders)
    assert f"Orders: {len(delivered)} loaded, {len(waiting)} waiting" in output


if __name__ == "__main__":
    for seed in range(40):
        audit_day(seed, order_count=30, truck_count=3, most_compartments=7)
    audit_day(100, order_count=500, truck_count=30, most_compartments=10)
    audit_day(101, order_count=60, truck_count=2, most_compartments=30)
