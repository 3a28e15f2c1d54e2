"""Audits a day's printout against SPEC.md.

It shares no code with the program, and follows each truck's traces by itself.
"""
import copy
import functools
import itertools
import math
import re

NO_ROOM = "no room on today's trips"
TOO_LARGE = "too large for any truck: split it"


def km_between(a, b):
    def on_sphere(place):
        north, east = math.radians(place["latitude"]), math.radians(place["longitude"])
        return math.cos(north) * math.cos(east), math.cos(north) * math.sin(east), math.sin(north)

    return 2 * 6371 * math.asin(math.dist(on_sphere(a), on_sphere(b)) / 2)


def rows(table):
    """The cells of a table, below its heading."""
    return [re.split(r"  +", line) for line in table.splitlines()[1:]]


def capacity(compartment, feed):
    return compartment["litres"] * feed["kg_per_m3"] // 1000


def clashes(traces, feed):
    return bool(set(traces) & set(feed["never_after"]))


def carry(traces, is_cleaned, feed):
    if is_cleaned:
        traces.clear()
    assert not clashes(traces, feed), f"{feed} follows {traces}"
    if feed["name"] not in traces:
        traces.append(feed["name"])


def pipe_cost(carried, feeds):
    """The fewest cleanouts for these feeds in turn, and then the fewest on the road."""
    ways = {frozenset(carried): (0, 0)}
    for at, feed in enumerate(feeds):
        total, on_road = min(ways.values())
        options = [({feed["name"]}, (total + 1, on_road + (at > 0)))]
        for traces, cost in ways.items():
            if not clashes(traces, feed):
                options.append((traces | {feed["name"]}, cost))
        ways = {}
        for traces, cost in sorted(options, key=lambda option: option[1]):
            ways.setdefault(frozenset(traces), cost)
    return min(ways.values())


def check_traces(printed, traces):
    assert sorted(printed.split(", ")) == sorted(set(traces) or ["(clean)"])


class Audit:
    """Follows one day's printout, as the mill and the drivers would."""

    def __init__(self, cooperative, orders):
        self.cooperative, self.orders = cooperative, orders
        self.feeds = {feed["name"]: feed for feed in cooperative["feeds"]}
        self.places = {farm["name"]: farm["location"] for farm in cooperative["farms"]}
        self.trucks = {truck["name"]: copy.deepcopy(truck) for truck in cooperative["trucks"]}
        self.trips = {name: [] for name in self.trucks}
        self.delivered, self.waiting, self.loads = [], [], []
        self.kg = self.compartment_cleanouts = self.pipe_cleanouts = 0

    def printout(self, output):
        before, *sections, totals = output.split("== ")
        assert before == ""
        for section in sections:
            title, body = section.strip().split("\n", 1)
            if title == "Waiting":
                assert section is sections[-1]
                self.waiting_list(body)
            else:
                self.ticket(title, body)
        assert sorted(self.delivered + self.waiting) == sorted(self.orders)
        assert totals.splitlines() == ["Totals", *self.totals()]

    def totals(self):
        return [
            f"Loads: {sum(map(len, self.trips.values()))}, with {self.kg} kg",
            f"Orders: {len(self.delivered)} loaded, {len(self.waiting)} waiting",
            f"Cleanouts: {self.compartment_cleanouts} of compartments, "
            f"{self.pipe_cleanouts} of pipes",
        ]

    def ticket(self, title, body):
        pattern = r"(.+), trip (\d+): (\d+) of (\d+) kg, about (\d+) km"
        name, *numbers = re.fullmatch(pattern, title).groups()
        number, kg, limit, km = map(int, numbers)
        truck, trips = self.trucks[name], self.trips[name]
        tables, traces = body.split("\nPipe's traces afterward: ")
        loading, unloading = tables.split("\n\n")

        compartments = copy.deepcopy(truck["compartments"])
        aboard = self.load(rows(loading), truck)
        assert kg == sum(sum(parts.values()) for parts in aboard.values())
        assert kg <= limit == truck["max_kg"]
        self.kg += kg

        # rounding.py checks rounded weights against those of the same day without a step.
        if self.cooperative.get("round_kg", 1) == 1:
            self.quantities(aboard, compartments, is_at_limit=kg == limit)

        self.route([row[2] for row in rows(unloading)], km)
        self.unload(rows(unloading), truck, aboard)
        check_traces(traces, truck["pipe_carried"])

        self.loads.append((name, tuple(aboard)))
        trips.append(min(map(list(self.orders).index, aboard)))
        assert number == len(trips) <= truck["trips"]
        assert trips == sorted(trips), "a truck makes its most urgent load first"

    def load(self, table, truck):
        """Returns the kilograms of each order in each compartment."""
        aboard = {}
        assert len(table) == len(truck["compartments"])
        for at, (label, first, name, kg, full, order, farm, traces) in enumerate(table):
            compartment = truck["compartments"][at]
            assert label == f"{at + 1} ({compartment['litres']} L)"
            if name == "(empty)":
                assert (first, kg, full, order, farm) == ("-", "0", "0%", "-", "-")
            else:
                feed = self.feeds[name]
                assert (farm, name) == self.orders[order][:2]
                assert 0 < int(kg) * 1000 <= compartment["litres"] * feed["kg_per_m3"]
                assert full == f"{int(kg) * 100 // capacity(compartment, feed)}%"
                assert first == ("CLEAN OUT" if clashes(compartment["carried"], feed) else "-")
                carry(compartment["carried"], first != "-", feed)
                self.compartment_cleanouts += first != "-"
                aboard.setdefault(order, {})[at] = int(kg)
            check_traces(traces, compartment["carried"])
        return aboard

    def quantities(self, aboard, compartments, is_at_limit):
        """Each order gets as much as fits, but no cleanout for more than its minimum."""
        empty = set(range(len(compartments))).difference(*aboard.values())
        for order, parts in aboard.items():
            _, name, least, most = self.orders[order]
            feed = self.feeds[name]
            rooms = [capacity(each, feed) for each in compartments]
            dirty = {at for at, each in enumerate(compartments) if clashes(each["carried"], feed)}
            room = sum(rooms[at] for at in parts.keys() | (empty - dirty))
            assert is_at_limit or sum(parts.values()) == min(most, room), "more would fit"
            for at in parts.keys() & dirty:
                assert room - rooms[at] < least, "a compartment is cleaned needlessly"

            # Rounding can pass a kilogram on from each compartment to the later ones.
            level = sum(parts.values()) / sum(rooms[at] for at in parts)
            assert all(abs(kg - level * rooms[at]) < len(parts) for at, kg in parts.items())

    def unload(self, table, truck, aboard):
        assert sorted(row[3] for row in table) == sorted(aboard), "feed is left on the truck"
        cleaned = [row[1] != "-" for row in table]
        fewest = pipe_cost(truck["pipe_carried"], [self.feeds[row[4]] for row in table])
        assert (sum(cleaned), sum(cleaned[1:])) == fewest, "the pipe is cleaned needlessly"
        for at, (turn, first, farm, order, name, kg, agreed, sources) in enumerate(table):
            least, most = self.orders[order][2:]
            assert turn == str(at + 1)
            assert (farm, name) == self.orders[order][:2] and agreed == f"{least}-{most}"
            assert sources.split(", ") == [str(source + 1) for source in aboard[order]]
            assert least <= int(kg) == sum(aboard[order].values()) <= most
            assert first in ("-", "CLEAN PIPE" if at else "CLEAN PIPE AT MILL")
            carry(truck["pipe_carried"], first != "-", self.feeds[name])
            self.pipe_cleanouts += first != "-"
            self.delivered.append(order)

    def route(self, farms, km):
        stops = [farm for farm, _ in itertools.groupby(farms)]
        assert len(stops) == len(set(stops)), "a farm is visited twice"

        # Distances are taken to the nearest metre.
        places = [self.places[farm] for farm in stops]
        for a, b in itertools.combinations(places, 2):
            assert round(km_between(a, b), 3) <= self.cooperative["nearby_km"]
        mill = self.cooperative["mill"]
        legs = zip([mill] + places, places + [mill])
        assert km == math.ceil(sum(round(km_between(a, b) * 1000) for a, b in legs) / 1000)

    def waiting_list(self, table):
        for order, farm, name, agreed, why in rows(table):
            least, most = self.orders[order][2:]
            assert (farm, name) == self.orders[order][:2] and agreed == f"{least}-{most}"
            able = [
                truck
                for truck in self.trucks.values()
                if least <= truck["max_kg"]
                and least <= sum(capacity(each, self.feeds[name]) for each in truck["compartments"])
            ]
            assert why == (NO_ROOM if able else TOO_LARGE)
            for truck in able:
                assert len(self.trips[truck["name"]]) == truck["trips"], "a trip is spare"
            self.waiting.append(order)

    def swaps(self):
        """No waiting order could join a load, as it is or after it swaps trucks with another."""
        fits = functools.cache(self.fits)
        for order in self.waiting:
            here = self.places[self.orders[order][0]]
            for truck, aboard in self.loads:
                km = max(km_between(here, self.places[self.orders[each][0]]) for each in aboard)
                if round(km, 3) > self.cooperative["nearby_km"]:
                    continue
                larger = (*aboard, order)
                assert not fits(truck, larger), f"order {order} could join {aboard}"
                for other_truck, others in self.loads:
                    can_swap = fits(truck, others) and fits(other_truck, larger)
                    assert not can_swap, f"order {order} could join {aboard}, swapped with {others}"

    def fits(self, truck_name, numbers):
        """Follows what the orders still lack, through every way to give out the compartments."""
        truck = self.trucks[truck_name]
        feeds = [self.feeds[self.orders[number][1]] for number in numbers]
        minimums = tuple(self.orders[number][2] for number in numbers)
        ways = {minimums} if sum(minimums) <= truck["max_kg"] else set()
        for compartment in truck["compartments"]:
            ways = {
                (*way[:at], max(way[at] - capacity(compartment, feed), 0), *way[at + 1 :])
                for way in ways
                for at, feed in enumerate(feeds)
            }
        return (0,) * len(numbers) in ways
