#!/usr/bin/env python3
"""Runs the README's commands as they're shown, and checks its samples against the printout."""
import os
import re
import subprocess
from pathlib import Path

from helpers.program import printout

PROJECT = Path(__file__).resolve().parent.parent


def commands_in(readme):
    """Each indented call of the program, with any lines that continue it."""
    return re.findall(r"^    (tmp/main (?:.*\\\n)*.*)", readme, re.MULTILINE)


def output_of(command):
    return subprocess.run(command, shell=True, check=True, stdout=subprocess.PIPE).stdout


if __name__ == "__main__":
    Path("example").symlink_to(PROJECT / "example")
    Path("tmp").mkdir()
    Path("tmp/main").symlink_to(os.environ["PROGRAM"])
    readme = (PROJECT / "README.md").read_text()
    tickets = Path("example/tickets.txt").read_bytes()

    first, _, evening, _ = map(output_of, commands_in(readme))
    assert first == Path("tmp/monday.txt").read_bytes() == tickets
    assert b"trip not made" in evening
    assert Path("tmp/tuesday.txt").read_text().endswith("Cancelled: 107\n")

    samples = re.findall(r"```text\n(.*?)```", readme, re.DOTALL)
    assert samples and all(sample.encode() in tickets for sample in samples)

    assert "COOPERATIVE ORDERS" in printout("--help")
