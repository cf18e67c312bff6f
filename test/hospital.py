#!/usr/bin/env python3
"""Replays a year of trading in a large hospital through the built program, $PROGRAM.

It then follows the report as the doctors would, from the trades that were accepted and from what
they're told, and checks that they end up on the shifts that the standing trades give them. The year
is replayed again with a `now` line before every request, and then with confirmations.
"""
import os
import random
import re
import subprocess
from datetime import date, datetime, timedelta

TEAMS, TEAM_SIZE, WEEKS, REQUESTS = 25, 16, 52, 5000


def publish():
    """Returns the roster's lines, and for each team, the doctor on each of its shifts."""
    lines, teams = [], []
    for team in range(TEAMS):
        lines += [f"doctor d{team}-{n} G{team % 3}" for n in range(TEAM_SIZE)]
        teams.append({})
        for n in range(WEEKS * 4):
            day = date(2027, 1, 9) + timedelta(weeks=n // 4, days=n % 4 // 2)
            times = f"{day}T20:00 {day + timedelta(days=1)}T08:00" if n % 2 else f"{day}T08:00 {day}T20:00"
            shift, doctor = f"s{team}-{n}", f"d{team}-{n % TEAM_SIZE}"
            lines.append(f"shift {shift} G{team % 3} {times} {doctor}")
            teams[-1][shift] = doctor
    return lines, teams


def ask(teams):
    """Each request is about the next few weekends, and names a recent holder of each shift."""
    rng, lines, trades = random.Random(1), [], []
    holders = {shift: [doctor] for team in teams for shift, doctor in team.items()}
    for n in range(REQUESTS):
        if n % 10 == 9:
            lines.append(f"cancel {rng.choice(trades[-1000:])}")
            continue
        start = n * (WEEKS - 8) * 4 // REQUESTS
        first, second = rng.sample(list(rng.choice(teams))[start:start + 32], 2)
        giver, taker = (rng.choice(holders[shift][-3:]) for shift in (first, second))
        trades.append(f"T{n}")
        holders[first].append(taker)
        if n % 2:
            lines.append(f"favor T{n} {giver} {first} {taker}")
        else:
            lines.append(f"swap T{n} {giver} {first} {taker} {second}")
            holders[second].append(giver)
    return lines


def with_clock(requests):
    """The clock runs a little ahead, so that some of the shifts that are asked about have begun."""
    lines = []
    for n, request in enumerate(requests):
        now = datetime(2027, 1, 12) + timedelta(weeks=WEEKS - 8) * n / REQUESTS
        lines += [f"now {now:%Y-%m-%dT%H:%M}", request]
    return lines


def with_confirmations(requests):
    """Two trades in three are confirmed at once, so that many rely on one that isn't."""
    rng, lines = random.Random(2), []
    for request in requests:
        kind, name, *_ = request.split()
        lines.append(request)
        if kind != "cancel" and rng.randrange(3):
            lines.append(f"confirm {name}")
    return lines


def hand_over(holders, giver, shift, taker, in_return=None):
    assert holders[shift] == giver
    holders[shift] = taker
    if in_return:
        hand_over(holders, taker, in_return, giver)


def follow(report, published):
    believed, standing, confirmed = dict(published), {}, set()
    for step in report.split("\n\nThe rosters end")[0].split("\n\n"):
        _, _, kind, name, *terms = step.splitlines()[0].split()
        if kind == "confirm" and "new: accepted" in step:
            assert name in standing
            confirmed.add(name)
        if kind in ("swap", "favor") and re.search("(both|new): accepted", step):
            standing[name] = terms
            hand_over(believed, *terms)
        for trade, kept in set(re.findall(r"(\w+) is off(?: except for ([\w-]+))?", step)):
            assert trade not in confirmed
            if kept:
                giver, shift, taker, in_return = standing[trade]
                standing[trade] = {shift: (giver, shift, taker), in_return: (taker, in_return, giver)}[kept]
            else:
                del standing[trade]
        for doctor, message in re.findall(r"tell (\S+): (.*)", step):
            believed.update((shift, doctor) for shift in re.findall(r"now works ([\w-]+)", message))

    expected = dict(published)
    for terms in standing.values():
        hand_over(expected, *terms)
    assert believed == expected


def replay(roster, teams, requests):
    for name, lines in ("roster", roster), ("requests", requests):
        with open(name, "w") as file:
            file.write("\n".join(lines))

    run = subprocess.run([os.environ["PROGRAM"], "roster", "requests"], capture_output=True, text=True)
    assert run.returncode == 1, run.stderr
    follow(run.stdout, {shift: doctor for team in teams for shift, doctor in team.items()})
    assert "broken in the old roster" in run.stdout
    assert "broken in the new roster" not in run.stdout
    return run.stdout


def main():
    roster, teams = publish()
    requests = ask(teams)
    assert replay(roster, teams, requests).count("also undoes") > 50
    assert replay(roster, teams, with_clock(requests)).count("is off except for") > 20
    assert replay(roster, teams, with_confirmations(requests)).count("would be undone too") > 10


main()
