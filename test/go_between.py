#!/usr/bin/env python3
"""Replays a year through the built program, $PROGRAM, in which every shift is handed to a
go-between who passes it on at once. It checks the whole report, and that it doesn't take minutes.
"""
import os
import random
import subprocess
from datetime import datetime, timedelta

DOCTORS, WEEKS, PER_WEEKEND = 200, 52, 20
FIRST_SATURDAY = datetime(2027, 1, 9, 8)


def relied_on(starts, taken, passed_on):
    """The shifts that would be in a breach with this one."""
    weekends = {n // PER_WEEKEND for n in passed_on}
    own = taken // PER_WEEKEND
    runs = [{first, first + 1, first + 2} - {own} for first in range(own - 2, own + 1)]
    found = {n for n in passed_on for run in runs if n // PER_WEEKEND in run and run <= weekends}
    found |= {n for n in passed_on if abs(starts[n] - starts[taken]) < 12 + 11}

    near = [n for n in [*passed_on, taken] if abs(starts[n] - starts[taken]) < 168 + 12]
    weeks = {(starts[n], starts[n]) for n in near} | {(starts[n] + 12 - 168, 0) for n in near}
    for begins, earliest in weeks:
        hours = {n: min(starts[n] + 12, begins + 168) - max(starts[n], begins) for n in near}
        week = {n for n in near if hours[n] > 0 and starts[n] >= earliest}
        if taken in week and sum(hours[n] for n in week) > 72:
            found |= week
    return [n for n in passed_on if n in found]


def check(starts, order):
    """Each shift lasts 12 hours, and `starts` counts hours from the first Saturday morning."""
    roster = [f"doctor {name} G" for name in ["desk", *(f"d{n}" for n in range(DOCTORS))]]
    for n, hours in enumerate(starts):
        start, end = (FIRST_SATURDAY + timedelta(hours=hours + more) for more in (0, 12))
        roster.append(f"shift s{n} G {start:%Y-%m-%dT%H:%M} {end:%Y-%m-%dT%H:%M} d{n % 100}")

    requests, report = [], []
    for done, n in enumerate(order):
        requests.append(f"favor A{n} d{n % 100} s{n} desk")
        report += [f"line {len(requests)}: {requests[-1]}", "  both: accepted"]
        for other in relied_on(starts, n, order[:done]):
            report.append(f"  relies on B{other} for desk to rest during s{other}")
        requests.append(f"favor B{n} desk s{n} d{100 + n % 100}")
        report += ["", f"line {len(requests)}: {requests[-1]}", "  both: accepted"]
        report += [f"  relies on A{n} for s{n}", ""]

    for name, lines in ("roster", roster), ("requests", requests):
        with open(name, "w") as file:
            file.write("\n".join(lines))

    command = [os.environ["PROGRAM"], "roster", "requests"]
    run = subprocess.run(command, capture_output=True, text=True, timeout=60)
    assert run.returncode == 0, run.stderr
    assert run.stdout.splitlines() == [*report, "The rosters end alike."]


def main():
    shifts = range(WEEKS * PER_WEEKEND)
    check([n // PER_WEEKEND * 168 + n % 2 * 24 for n in shifts], shifts)

    # The same goes if hardly any two shifts are alike, and they're handed over in any order.
    rng = random.Random(1)
    starts = [n // PER_WEEKEND * 168 + rng.randrange(36 * 4) / 4 for n in shifts]
    check(starts, rng.sample(shifts, len(shifts)))


main()
