"""Checks one doctor's shifts against the rest rules.

Every breach is reported, even where it overlaps another, and adding a shift never hides one.
"""
from dataclasses import dataclass
from datetime import datetime, time, timedelta
from itertools import product

MIN_REST = timedelta(hours=11)
MAX_HOURS = timedelta(hours=72)
WEEK = timedelta(hours=168)


@dataclass(frozen=True)
class Shift:
    name: str
    start: datetime
    end: datetime


@dataclass(frozen=True)
class Breach:
    rule: str
    shifts: tuple


def breaches(shifts):
    """Returns each way in which one doctor who worked all of these shifts would lack rest."""
    shifts = sorted(shifts, key=lambda shift: shift.start)
    return [*_short_rests(shifts), *_long_weeks(shifts), *_weekends_running(shifts)]


def _short_rests(shifts):
    for index, first in enumerate(shifts):
        for second in shifts[index + 1:]:
            if second.start - first.end >= MIN_REST:
                break
            yield Breach("11 hours between shifts", (first, second))


def _long_weeks(shifts):
    # The busiest week can always be taken to begin as a shift does.
    for index, first in enumerate(shifts):
        week, worked = [], timedelta()
        for shift in shifts[index:]:
            left = WEEK - (shift.start - first.start)
            if left <= timedelta():
                break
            week.append(shift)
            worked += min(shift.end - shift.start, left)
        if worked > MAX_HOURS:
            yield Breach("at most 72 hours in 168", tuple(week))


def _weekends_running(shifts):
    worked = {}
    for shift in shifts:
        for weekend in _weekends(shift):
            worked.setdefault(weekend, []).append(shift)
    for weekend in sorted(worked):
        for run in product(*(worked.get(weekend + later, []) for later in range(3))):
            yield Breach("at most two weekends running", run)


def _weekends(shift):
    """Numbers the weekends in which some part of the shift falls, by local time."""
    last_day = shift.end.toordinal() - (shift.end.time() == time.min)
    # Day 1 was a Monday.
    return {(day - 1) // 7 for day in range(shift.start.toordinal(), last_day + 1) if (day - 1) % 7 >= 5}
