"""The Python side of rest_rules.stet."""
from datetime import datetime

from duty_roster import rest
from stet import Breach


def breaches(duties):
    shifts = [
        rest.Shift(duty.name, datetime.fromisoformat(duty.starts), datetime.fromisoformat(duty.ends))
        for duty in duties
    ]
    return [Breach(breach.rule, [shift.name for shift in breach.shifts]) for breach in rest.breaches(shifts)]
