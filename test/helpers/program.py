"""Runs the built program, $PROGRAM, in the script's own empty folder."""
import json
import os
import subprocess
from pathlib import Path


def run(*arguments):
    return subprocess.run([os.environ["PROGRAM"], *arguments], capture_output=True, text=True)


def printout(*arguments):
    result = run(*arguments)
    assert (result.returncode, result.stderr) == (0, ""), result
    return result.stdout


def write_orders(path, orders):
    lines = [",".join(map(str, (number, *order))) for number, order in orders.items()]
    Path(path).write_text("\n".join(["order,farm,feed,min_kg,max_kg", *lines]))


def plan(cooperative, orders):
    Path("cooperative.json").write_text(json.dumps(cooperative))
    write_orders("orders.csv", orders)
    return printout("cooperative.json", "orders.csv")
