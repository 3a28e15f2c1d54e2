"""Generates days to plan.

A day is a cooperative, as its JSON has it, and a dict of (farm, feed, least, most) by order number.
"""

# Each order's minimum is at most one of these. Small orders make long routes.
MIXED_ORDERS = (2_000, 6_000, 6_000, 26_000)
SMALL_ORDERS = (1_000, 2_000)


def generate(rng, order_count, truck_count, most_compartments, sizes=MIXED_ORDERS):
    names = [f"feed {n}" for n in range(12)]

    def place():
        return {"latitude": 48 + rng.random() / 2, "longitude": -3 + rng.random() / 2}

    def traces():
        return rng.sample(names, rng.randint(0, 3))

    def truck(number):
        count = rng.randint(most_compartments // 2, most_compartments)
        volumes = [rng.randint(20_000, 60_000) // count for _ in range(count)]
        return {
            "name": f"truck {number}",
            "max_kg": rng.randint(9_000, 28_000),
            "trips": rng.randint(1, 4),
            "pipe_carried": traces(),
            "compartments": [{"litres": litres, "carried": traces()} for litres in volumes],
        }

    cooperative = {
        "mill": place(),
        "nearby_km": 20,
        "feeds": [
            {"name": name, "kg_per_m3": rng.randint(400, 750), "never_after": traces()}
            for name in names
        ],
        "farms": [{"name": f"farm {n}", "location": place()} for n in range(order_count // 2)],
        "trucks": [truck(n) for n in range(truck_count)],
    }
    orders = {}
    for number in range(order_count):
        least = rng.randint(300, rng.choice(sizes))
        farm = rng.choice(cooperative["farms"])["name"]
        orders[str(number)] = (farm, rng.choice(names), least, least + rng.randint(0, least // 3))
    return cooperative, orders


def generate_odd(rng, order_count, truck_count):
    """A day at the edges of what the files allow, with many ties."""
    cooperative, orders = generate(rng, order_count, truck_count, most_compartments=5)
    amounts = [1, 2, 3, 1_000, 1_001, 10**9]
    cooperative["nearby_km"] = rng.choice([0, 1, 2**32 - 1])
    for farm in cooperative["farms"]:
        farm["location"] = {
            "latitude": rng.choice([-90, 0, 48, 90]),
            "longitude": rng.choice([-180, 0, 179.999, 180]),
        }
    for feed in cooperative["feeds"]:
        feed["kg_per_m3"] = rng.choice(amounts)
    for truck in cooperative["trucks"]:
        truck.update(max_kg=rng.choice(amounts), trips=rng.choice([0, 1, 2, 2**32 - 1]))
        del truck["compartments"][rng.randint(0, 8) :]
        for compartment in truck["compartments"]:
            compartment["litres"] = rng.choice(amounts)
    for number, (farm, feed, _, _) in orders.items():
        orders[number] = (farm, feed, *sorted(rng.choices(amounts, k=2)))
    return cooperative, orders


def small_orders_day(rng, least_kg, most_kg):
    """400 small orders on trucks of 16 unequal compartments."""
    cooperative, orders = generate(rng, 400, truck_count=16, most_compartments=16)
    cooperative["nearby_km"] = 50
    for truck in cooperative["trucks"]:
        compartments = [{"litres": rng.randint(500, 4_000), "carried": []} for _ in range(16)]
        truck.update(max_kg=26_000, trips=1, compartments=compartments)
    for number, (farm, feed, _, _) in orders.items():
        least = rng.randint(least_kg, most_kg)
        orders[number] = (farm, feed, least, least + least // 10)
    return cooperative, orders


def listed_by(key, cooperative, orders):
    return cooperative, dict(sorted(orders.items(), key=lambda entry: key(*entry[1])))


def largest_first(farm, feed, least, most):
    return -least
