"""Answers the port Checker in rest_rules.stet."""
from datetime import datetime

from duty_roster import rest
from stet import Breach


def shift_of(duty):
    return rest.Shift(duty.name, datetime.fromisoformat(duty.starts), datetime.fromisoformat(duty.ends))


def in_order(*shifts):
    return sorted(shifts, key=lambda shift: shift.start)


def breaches(duties):
    found = rest.breaches(map(shift_of, duties))
    return [Breach(breach.rule, [shift.name for shift in breach.shifts]) for breach in found]


def in_breach_with(duty, others):
    """Asks each of the checker's rules in turn, about no more shifts than it needs."""
    own, others = shift_of(duty), [shift_of(other) for other in others]
    names = {other.name for other in others if any(rest._short_rests(in_order(own, other)))}

    near = [other for other in others if abs(other.start - own.start) < rest.WEEK]
    for breach in rest._long_weeks(in_order(own, *near)):
        if own in breach.shifts:
            names.update(shift.name for shift in breach.shifts)

    # The last rule lists every choice of a shift from each weekend. So one shift stands for all
    # that fall in the same weekends.
    alike = {}
    for other in others:
        alike.setdefault(frozenset(rest._weekends(other)), []).append(other)
    stands_for = {group[0]: group for group in alike.values()}
    for breach in rest._weekends_running([own, *stands_for]):
        if own in breach.shifts:
            names.update(other.name for shift in breach.shifts if shift != own for other in stands_for[shift])

    return [other.name for other in others if other.name in names]
