#!/usr/bin/env python3
"""Plans generated days with the built program, and audits the printed tickets against SPEC.md.

It shares no code with the program, and follows each truck's traces by itself.
"""
import copy
import functools
import itertools
import json
import math
import os
import random
import re
import subprocess
import time

NO_ROOM = "no room on today's trips"
TOO_LARGE = "too large for any truck: split it"

# Each order's minimum is at most one of these. Small orders make long routes.
MIXED_ORDERS = (2_000, 6_000, 6_000, 26_000)
SMALL_ORDERS = (1_000, 2_000)


def generate(rng, order_count, truck_count, most_compartments, sizes=MIXED_ORDERS):
    names = [f"feed {n}" for n in range(12)]

    def place():
        return {"latitude": 48 + rng.random() / 2, "longitude": -3 + rng.random() / 2}

    def traces():
        return rng.sample(names, rng.randint(0, 3))

    def truck(number):
        count = rng.randint(most_compartments // 2, most_compartments)
        volumes = [rng.randint(20_000, 60_000) // count for _ in range(count)]
        return {
            "name": f"truck {number}",
            "max_kg": rng.randint(9_000, 28_000),
            "trips": rng.randint(1, 4),
            "pipe_carried": traces(),
            "compartments": [{"litres": litres, "carried": traces()} for litres in volumes],
        }

    cooperative = {
        "mill": place(),
        "nearby_km": 20,
        "feeds": [
            {"name": name, "kg_per_m3": rng.randint(400, 750), "never_after": traces()}
            for name in names
        ],
        "farms": [{"name": f"farm {n}", "location": place()} for n in range(order_count // 2)],
        "trucks": [truck(n) for n in range(truck_count)],
    }
    orders = {}
    for number in range(order_count):
        least = rng.randint(300, rng.choice(sizes))
        farm = rng.choice(cooperative["farms"])["name"]
        orders[str(number)] = (farm, rng.choice(names), least, least + rng.randint(0, least // 3))
    return cooperative, orders


def plan(cooperative, orders):
    with open("cooperative.json", "w") as file:
        json.dump(cooperative, file)
    with open("orders.csv", "w") as file:
        print("order,farm,feed,min_kg,max_kg", file=file)
        for number, order in orders.items():
            print(number, *order, sep=",", file=file)
    command = [os.environ["PROGRAM"], "cooperative.json", "orders.csv"]
    return subprocess.run(command, check=True, stdout=subprocess.PIPE, text=True).stdout


def km_between(a, b):
    def on_sphere(place):
        north, east = math.radians(place["latitude"]), math.radians(place["longitude"])
        return math.cos(north) * math.cos(east), math.cos(north) * math.sin(east), math.sin(north)

    return 2 * 6371 * math.asin(math.dist(on_sphere(a), on_sphere(b)) / 2)


def rows(table):
    """The cells of a table, below its heading."""
    return [re.split(r"  +", line) for line in table.splitlines()[1:]]


def capacity(compartment, feed):
    return compartment["litres"] * feed["kg_per_m3"] // 1000


def clashes(traces, feed):
    return bool(set(traces) & set(feed["never_after"]))


def carry(traces, is_cleaned, feed):
    if is_cleaned:
        traces.clear()
    assert not clashes(traces, feed), f"{feed} follows {traces}"
    if feed["name"] not in traces:
        traces.append(feed["name"])


def pipe_cost(carried, feeds):
    """The fewest cleanouts for these feeds in turn, and then the fewest on the road."""
    ways = {frozenset(carried): (0, 0)}
    for at, feed in enumerate(feeds):
        total, on_road = min(ways.values())
        options = [({feed["name"]}, (total + 1, on_road + (at > 0)))]
        for traces, cost in ways.items():
            if not clashes(traces, feed):
                options.append((traces | {feed["name"]}, cost))
        ways = {}
        for traces, cost in sorted(options, key=lambda option: option[1]):
            ways.setdefault(frozenset(traces), cost)
    return min(ways.values())


def check_traces(printed, traces):
    assert sorted(printed.split(", ")) == sorted(set(traces) or ["(clean)"])


class Audit:
    """Follows one day's printout, as the mill and the drivers would."""

    def __init__(self, cooperative, orders):
        self.cooperative, self.orders = cooperative, orders
        self.feeds = {feed["name"]: feed for feed in cooperative["feeds"]}
        self.places = {farm["name"]: farm["location"] for farm in cooperative["farms"]}
        self.trucks = {truck["name"]: copy.deepcopy(truck) for truck in cooperative["trucks"]}
        self.trips = {name: [] for name in self.trucks}
        self.delivered, self.waiting, self.loads = [], [], []
        self.kg = self.compartment_cleanouts = self.pipe_cleanouts = 0

    def printout(self, output):
        before, *sections, totals = output.split("== ")
        assert before == ""
        for section in sections:
            title, body = section.strip().split("\n", 1)
            if title == "Waiting":
                assert section is sections[-1]
                self.waiting_list(body)
            else:
                self.ticket(title, body)
        assert sorted(self.delivered + self.waiting) == sorted(self.orders)
        assert totals.splitlines() == ["Totals", *self.totals()]

    def totals(self):
        return [
            f"Loads: {sum(map(len, self.trips.values()))}, with {self.kg} kg",
            f"Orders: {len(self.delivered)} loaded, {len(self.waiting)} waiting",
            f"Cleanouts: {self.compartment_cleanouts} of compartments, "
            f"{self.pipe_cleanouts} of pipes",
        ]

    def ticket(self, title, body):
        pattern = r"(.+), trip (\d+): (\d+) of (\d+) kg, about (\d+) km"
        name, *numbers = re.fullmatch(pattern, title).groups()
        number, kg, limit, km = map(int, numbers)
        truck, trips = self.trucks[name], self.trips[name]
        tables, traces = body.split("\nPipe's traces afterward: ")
        loading, unloading = tables.split("\n\n")

        compartments = copy.deepcopy(truck["compartments"])
        aboard = self.load(rows(loading), truck)
        assert kg == sum(sum(parts.values()) for parts in aboard.values())
        assert kg <= limit == truck["max_kg"]
        self.kg += kg

        # rounding.py checks rounded weights against those of the same day without a step.
        if self.cooperative.get("round_kg", 1) == 1:
            self.quantities(aboard, compartments, is_at_limit=kg == limit)

        self.route([row[2] for row in rows(unloading)], km)
        self.unload(rows(unloading), truck, aboard)
        check_traces(traces, truck["pipe_carried"])

        self.loads.append((name, tuple(aboard)))
        trips.append(min(map(list(self.orders).index, aboard)))
        assert number == len(trips) <= truck["trips"]
        assert trips == sorted(trips), "a truck makes its most urgent load first"

    def load(self, table, truck):
        """Returns the kilograms of each order in each compartment."""
        aboard = {}
        assert len(table) == len(truck["compartments"])
        for at, (label, first, name, kg, full, order, farm, traces) in enumerate(table):
            compartment = truck["compartments"][at]
            assert label == f"{at + 1} ({compartment['litres']} L)"
            if name == "(empty)":
                assert (first, kg, full, order, farm) == ("-", "0", "0%", "-", "-")
            else:
                feed = self.feeds[name]
                assert (farm, name) == self.orders[order][:2]
                assert 0 < int(kg) * 1000 <= compartment["litres"] * feed["kg_per_m3"]
                assert full == f"{int(kg) * 100 // capacity(compartment, feed)}%"
                assert first == ("CLEAN OUT" if clashes(compartment["carried"], feed) else "-")
                carry(compartment["carried"], first != "-", feed)
                self.compartment_cleanouts += first != "-"
                aboard.setdefault(order, {})[at] = int(kg)
            check_traces(traces, compartment["carried"])
        return aboard

    def quantities(self, aboard, compartments, is_at_limit):
        """Each order gets as much as fits, but no cleanout for more than its minimum."""
        empty = set(range(len(compartments))).difference(*aboard.values())
        for order, parts in aboard.items():
            _, name, least, most = self.orders[order]
            feed = self.feeds[name]
            rooms = [capacity(each, feed) for each in compartments]
            dirty = {at for at, each in enumerate(compartments) if clashes(each["carried"], feed)}
            room = sum(rooms[at] for at in parts.keys() | (empty - dirty))
            assert is_at_limit or sum(parts.values()) == min(most, room), "more would fit"
            for at in parts.keys() & dirty:
                assert room - rooms[at] < least, "a compartment is cleaned needlessly"

            # Rounding can pass a kilogram on from each compartment to the later ones.
            level = sum(parts.values()) / sum(rooms[at] for at in parts)
            assert all(abs(kg - level * rooms[at]) < len(parts) for at, kg in parts.items())

    def unload(self, table, truck, aboard):
        assert sorted(row[3] for row in table) == sorted(aboard), "feed is left on the truck"
        cleaned = [row[1] != "-" for row in table]
        fewest = pipe_cost(truck["pipe_carried"], [self.feeds[row[4]] for row in table])
        assert (sum(cleaned), sum(cleaned[1:])) == fewest, "the pipe is cleaned needlessly"
        for at, (turn, first, farm, order, name, kg, agreed, sources) in enumerate(table):
            least, most = self.orders[order][2:]
            assert turn == str(at + 1)
            assert (farm, name) == self.orders[order][:2] and agreed == f"{least}-{most}"
            assert sources.split(", ") == [str(source + 1) for source in aboard[order]]
            assert least <= int(kg) == sum(aboard[order].values()) <= most
            assert first in ("-", "CLEAN PIPE" if at else "CLEAN PIPE AT MILL")
            carry(truck["pipe_carried"], first != "-", self.feeds[name])
            self.pipe_cleanouts += first != "-"
            self.delivered.append(order)

    def route(self, farms, km):
        stops = [farm for farm, _ in itertools.groupby(farms)]
        assert len(stops) == len(set(stops)), "a farm is visited twice"

        # Distances are taken to the nearest metre.
        places = [self.places[farm] for farm in stops]
        for a, b in itertools.combinations(places, 2):
            assert round(km_between(a, b), 3) <= self.cooperative["nearby_km"]
        mill = self.cooperative["mill"]
        legs = zip([mill] + places, places + [mill])
        assert km == math.ceil(sum(round(km_between(a, b) * 1000) for a, b in legs) / 1000)

    def waiting_list(self, table):
        for order, farm, name, agreed, why in rows(table):
            least, most = self.orders[order][2:]
            assert (farm, name) == self.orders[order][:2] and agreed == f"{least}-{most}"
            able = [
                truck
                for truck in self.trucks.values()
                if least <= truck["max_kg"]
                and least <= sum(capacity(each, self.feeds[name]) for each in truck["compartments"])
            ]
            assert why == (NO_ROOM if able else TOO_LARGE)
            for truck in able:
                assert len(self.trips[truck["name"]]) == truck["trips"], "a trip is spare"
            self.waiting.append(order)

    def swaps(self):
        """No waiting order could join a load, as it is or after it swaps trucks with another."""
        fits = functools.cache(self.fits)
        for order in self.waiting:
            here = self.places[self.orders[order][0]]
            for truck, aboard in self.loads:
                km = max(km_between(here, self.places[self.orders[each][0]]) for each in aboard)
                if round(km, 3) > self.cooperative["nearby_km"]:
                    continue
                larger = (*aboard, order)
                assert not fits(truck, larger), f"order {order} could join {aboard}"
                for other_truck, others in self.loads:
                    can_swap = fits(truck, others) and fits(other_truck, larger)
                    assert not can_swap, f"order {order} could join {aboard}, swapped with {others}"

    def fits(self, truck_name, numbers):
        """Follows what the orders still lack, through every way to give out the compartments."""
        truck = self.trucks[truck_name]
        feeds = [self.feeds[self.orders[number][1]] for number in numbers]
        minimums = tuple(self.orders[number][2] for number in numbers)
        ways = {minimums} if sum(minimums) <= truck["max_kg"] else set()
        for compartment in truck["compartments"]:
            ways = {
                (*way[:at], max(way[at] - capacity(compartment, feed), 0), *way[at + 1 :])
                for way in ways
                for at, feed in enumerate(feeds)
            }
        return (0,) * len(numbers) in ways


def generate_odd(rng, order_count, truck_count):
    """A day at the edges of what the files allow, with many ties."""
    cooperative, orders = generate(rng, order_count, truck_count, most_compartments=5)
    amounts = [1, 2, 3, 1_000, 1_001, 10**9]
    cooperative["nearby_km"] = rng.choice([0, 1, 2**32 - 1])
    for farm in cooperative["farms"]:
        farm["location"] = {
            "latitude": rng.choice([-90, 0, 48, 90]),
            "longitude": rng.choice([-180, 0, 179.999, 180]),
        }
    for feed in cooperative["feeds"]:
        feed["kg_per_m3"] = rng.choice(amounts)
    for truck in cooperative["trucks"]:
        truck.update(max_kg=rng.choice(amounts), trips=rng.choice([0, 1, 2, 2**32 - 1]))
        del truck["compartments"][rng.randint(0, 8) :]
        for compartment in truck["compartments"]:
            compartment["litres"] = rng.choice(amounts)
    for number, (farm, feed, _, _) in orders.items():
        orders[number] = (farm, feed, *sorted(rng.choices(amounts, k=2)))
    return cooperative, orders


def audit_day(seed, **shape):
    cooperative, orders = generate(random.Random(seed), **shape)
    started = time.monotonic()
    output = plan(cooperative, orders)
    print(f"seed {seed}: planned {len(orders)} orders in {time.monotonic() - started:.1f} s")
    audit = Audit(cooperative, orders)
    audit.printout(output)
    assert audit.delivered

    # Trying every way is too slow on larger trucks.
    if shape["most_compartments"] <= 7:
        audit.swaps()
    return cooperative, orders, output


def misprints(output):
    """Each way to get one number, or one instruction, wrong."""
    for number in re.finditer(r"\d+", output):
        yield number.start(), number.end(), str(int(number[0]) + 1)
    for cleanout in re.finditer(r"CLEAN (OUT|PIPE AT MILL|PIPE)", output):
        yield cleanout.start(), cleanout.end(), "-"
    for reason in re.finditer(r"no room.*", output):
        yield reason.start(), reason.end(), TOO_LARGE
    for reason in re.finditer(r"too large.*", output):
        yield reason.start(), reason.end(), NO_ROOM


def check_the_audit(cooperative, orders, output):
    for start, end, wrong in misprints(output):
        try:
            Audit(cooperative, orders).printout(output[:start] + wrong + output[end:])
        except (AssertionError, KeyError):
            continue
        raise AssertionError(f"the audit accepts {wrong!r} after {output[:start][-80:]!r}")


if __name__ == "__main__":
    for seed in range(40):
        day = audit_day(seed, order_count=30, truck_count=3, most_compartments=7)
        if seed < 3:
            check_the_audit(*day)
    for seed in range(40, 60):
        audit_day(seed, order_count=80, truck_count=6, most_compartments=7)
    audit_day(60, order_count=400, truck_count=25, most_compartments=6)
    audit_day(100, order_count=500, truck_count=30, most_compartments=10)
    audit_day(101, order_count=60, truck_count=2, most_compartments=30)
    for seed in range(300):
        day = generate_odd(random.Random(seed), order_count=12, truck_count=seed % 4)
        audit = Audit(*day)
        audit.printout(plan(*day))
        audit.swaps()

    # The largest truck that the files allow, with the densest feed.
    for seed in range(3):
        cooperative, orders = generate_odd(random.Random(seed), order_count=4, truck_count=1)
        largest = [{"litres": 10**9, "carried": []} for _ in range(1000)]
        cooperative["trucks"][0].update(max_kg=10**9, trips=1, compartments=largest)
        for feed in cooperative["feeds"]:
            feed["kg_per_m3"] = 10**9
        Audit(cooperative, orders).printout(plan(cooperative, orders))

    # The searches run out of steps on these days.
    audit_day(18, order_count=100, truck_count=4, most_compartments=30)
    for seed in range(6, 10):
        audit_day(seed, order_count=80, truck_count=2, most_compartments=20, sizes=SMALL_ORDERS)
