#!/usr/bin/env python3
"""Runs one day after another from the saved files, and checks each against a dispatcher's books.

The books are kept from the printed tickets alone, and never from a saved file.
"""
import json
import random
import re
from pathlib import Path

from helpers.auditor import Audit, rows
from helpers.days import generate, generate_odd
from helpers.program import plan, printout, run, write_orders

NOT_MADE = "trip not made"


def sections(output):
    """The tickets, the rows of the waiting list, and the lines of the totals."""
    *tickets, totals = [section.strip() for section in output.split("== ")[1:]]
    waiting = []
    if tickets and tickets[-1].startswith("Waiting\n"):
        waiting = rows(tickets.pop().removeprefix("Waiting\n"))
    return tickets, waiting, totals.splitlines()[1:]


def draw_changes(rng, waiting, fresh):
    """The numbers to cancel, and a CSV of fresh orders, new ranges and cancelled numbers."""
    cancelled = [number for number in waiting if rng.random() < 0.15]
    listed = list(fresh.items())
    for number, (farm, feed, _, _) in waiting.items():
        if fresh and rng.random() < 0.3:
            other = rng.choice(list(fresh.values()))
            listed.append((number, other if number in cancelled else (farm, feed, *other[2:])))
    rng.shuffle(listed)
    return cancelled, dict(listed)


def audit_evening(output, morning, made, cooperative, orders, last_lines):
    """Checks that just the trips that were made are printed, and returns what they left."""
    planned, left, _ = sections(morning)
    tickets, waiting, totals = sections(output)

    def was_made(ticket):
        name, number = re.match(r"(.+), trip (\d+):", ticket).groups()
        return name not in made or int(number) <= made[name]

    assert tickets == list(filter(was_made, planned))
    books = Audit(cooperative, orders)
    for ticket in tickets:
        books.ticket(*ticket.split("\n", 1))

    reasons, delivered = {row[0]: row[4] for row in left}, set(books.delivered)
    books.waiting = [number for number in orders if number not in delivered]
    assert waiting == [
        [number, *orders[number][:2], "%d-%d" % orders[number][2:], reasons.get(number, NOT_MADE)]
        for number in books.waiting
    ]
    assert totals == books.totals() + last_lines
    return books


def check_saved(path, books):
    fields = ("order", "farm", "feed", "min_kg", "max_kg")
    assert json.loads(Path(path).read_text()) == {
        **books.cooperative,
        "trucks": list(books.trucks.values()),
        "waiting": [dict(zip(fields, (each, *books.orders[each]))) for each in books.waiting],
        "delivered": sorted(books.delivered, key=list(books.orders).index),
    }


def draw_slip(rng, waiting, cancelled, listed):
    """The numbers to cancel and the CSV, after one change between the morning and the evening."""
    slips = [({*cancelled} ^ {number}, listed) for number in list(waiting)[:3] + cancelled]
    for number, (farm, feed, least, most) in rng.sample(list(listed.items()), min(len(listed), 1)):
        others = {each: listed[each] for each in listed if each != number}
        slips += [
            (cancelled, others),
            (cancelled, others | {number: listed[number]}),
            (cancelled, listed | {"late": listed[number]}),
            (cancelled, listed | {number: (farm, feed, rng.randint(1, least), most)}),
        ]
    return rng.choice(slips or [(cancelled, listed)])


def audit_slip(rng, today, options, changes, books):
    """Whatever has changed since the morning, nothing is saved but what its tickets say."""
    cancelled, listed = draw_slip(rng, *changes)
    write_orders("slip.csv", listed)
    Path("slip.json").unlink(missing_ok=True)
    command = [today, "slip.csv", *(f"--cancel={each}" for each in cancelled)]
    unchecked = run(*command)
    result = run(*command, *options, "--tickets", "morning.txt", "--save", "slip.json")
    if unchecked.stdout == Path("morning.txt").read_text():
        assert result.returncode == 0, result
        saved = json.loads(Path("slip.json").read_text())
        assert saved["trucks"] == list(books.trucks.values())
        assert sorted(saved["delivered"]) == sorted(books.delivered)
        assert sorted(tuple(each.values()) for each in saved["waiting"]) == sorted(
            (each, *books.orders[each]) for each in books.waiting
        )
    else:
        assert (result.returncode, result.stdout) == (1, ""), result
        assert result.stderr == unchecked.stderr if unchecked.stderr else "morning" in result.stderr
        assert not Path("slip.json").exists()


def audit_days(rng, cooperative, all_orders, days):
    """Deals the orders out over the days. Returns how many trips weren't made."""
    for old in Path().glob("day*.json"):
        old.unlink()
    Path("day0.json").write_text(json.dumps(cooperative))
    waiting, not_made = {}, 0
    for day in range(days):
        today, tomorrow = f"day{day}.json", f"day{day + 1}.json"
        cancelled, listed = draw_changes(rng, waiting, dict(list(all_orders.items())[day::days]))
        write_orders("today.csv", listed)
        files = {path: Path(path).read_bytes() for path in (today, "today.csv")}
        command = [*files, *(f"--cancel={each}" for each in rng.sample(cancelled, len(cancelled)))]
        last_lines = [f"Cancelled: {', '.join(cancelled)}"] if cancelled else []

        # The morning's tickets are those that retyping the traces and the orders would give.
        orders = {each: waiting[each] for each in waiting if each not in cancelled} | listed
        retyped = plan(cooperative, orders)
        planned = Audit(cooperative, orders)
        planned.printout(retyped)
        morning = printout(*command)
        assert morning.splitlines() == retyped.splitlines() + last_lines
        Path("morning.txt").write_text(morning)

        made = {
            name: rng.randint(0, len(trips))
            for name, trips in planned.trips.items()
            if rng.random() < 0.5
        }
        options = [f"--made={name}={count}" for name, count in made.items()]
        evening = printout(*command, *options, "--tickets", "morning.txt", "--save", tomorrow)
        assert evening == printout(*command, *options), "checking or saving changed the tickets"
        books = audit_evening(evening, morning, made, cooperative, orders, last_lines)
        check_saved(tomorrow, books)
        audit_slip(random.Random(morning), today, options, (waiting, cancelled, listed), books)
        assert all(Path(path).read_bytes() == before for path, before in files.items())

        if listed.keys() & set(books.delivered):
            again = run(tomorrow, "today.csv")
            assert (again.returncode, again.stdout) == (1, "")
            assert "already delivered" in again.stderr

        cooperative = {**cooperative, "trucks": list(books.trucks.values())}
        waiting = {number: orders[number] for number in books.waiting}
        not_made += len(planned.loads) - len(books.loads)
    return not_made


if __name__ == "__main__":
    not_made = 0
    for seed in range(40):
        rng = random.Random(seed)
        not_made += audit_days(rng, *generate(rng, 100, truck_count=3, most_compartments=7), days=5)
        not_made += audit_days(rng, *generate_odd(rng, 16, truck_count=seed % 4), days=4)
    assert not_made > 100

    for seed, step in enumerate([1, 7, 50, 1_000, 10**9]):
        rng = random.Random(seed)
        cooperative, orders = generate(rng, 100, truck_count=3, most_compartments=7)
        audit_days(rng, {**cooperative, "round_kg": step}, orders, days=5)

    rng = random.Random(40)
    audit_days(rng, *generate(rng, 800, truck_count=25, most_compartments=6), days=2)
