"""Holds a busy day to its time limit."""
import resource

from helpers.auditor import Audit
from helpers.program import plan


def cpu_seconds():
    return resource.getrusage(resource.RUSAGE_CHILDREN).ru_utime


def audit_timed(name, cooperative, orders):
    started = cpu_seconds()
    output = plan(cooperative, orders)
    seconds = cpu_seconds() - started
    print(f"planned {name} in {seconds:.1f} s")
    audit = Audit(cooperative, orders)
    audit.printout(output)

    # Each takes a few seconds, and the rest is for a slower machine.
    assert seconds < 15
    return audit
