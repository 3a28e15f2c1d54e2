#!/usr/bin/env python3
"""Tests the auditor, which has to refuse a printout with any one number or instruction wrong."""
import random
import re

from helpers.auditor import NO_ROOM, TOO_LARGE, Audit
from helpers.days import generate
from helpers.program import plan


def misprints(output):
    """Each way to get one number, or one instruction, wrong."""
    for number in re.finditer(r"\d+", output):
        yield number.start(), number.end(), str(int(number[0]) + 1)
    for cleanout in re.finditer(r"CLEAN (OUT|PIPE AT MILL|PIPE)", output):
        yield cleanout.start(), cleanout.end(), "-"
    for reason in re.finditer(r"no room.*", output):
        yield reason.start(), reason.end(), TOO_LARGE
    for reason in re.finditer(r"too large.*", output):
        yield reason.start(), reason.end(), NO_ROOM


def check_the_audit(cooperative, orders):
    output = plan(cooperative, orders)
    Audit(cooperative, orders).printout(output)
    for start, end, wrong in misprints(output):
        try:
            Audit(cooperative, orders).printout(output[:start] + wrong + output[end:])
        except (AssertionError, KeyError):
            continue
        raise AssertionError(f"the audit accepts {wrong!r} after {output[:start][-80:]!r}")


if __name__ == "__main__":
    for seed in range(3):
        check_the_audit(*generate(random.Random(seed), 30, truck_count=3, most_compartments=7))
