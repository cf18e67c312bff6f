"""The Python side of old_roster.stet."""
from datetime import datetime

from duty_roster.rest import Shift
from duty_roster.roster import Refused, Roster
from stet import Owed


def refusal(request, *arguments):
    try:
        request(*arguments)
    except Refused as reason:
        return str(reason)
    return None


class OldRoster:
    def __init__(self, roster):
        self.roster = roster
        self.ids = {name: index for index, name in enumerate(roster.grades)}

    @staticmethod
    def open(doctors, posts):
        roster = Roster()
        for doctor in doctors:
            roster.add_doctor(doctor.name, doctor.grade)
        for duty, grade, doctor in posts:
            shift = Shift(duty.name, datetime.fromisoformat(duty.starts), datetime.fromisoformat(duty.ends))
            roster.add_shift(shift, grade, doctor)
        return OldRoster(roster)

    def trade(self, name, giver, shift, taker, in_return):
        if in_return is None:
            return refusal(self.roster.favor, name, giver, shift, taker)
        return refusal(self.roster.swap, name, giver, shift, taker, in_return)

    def cancel(self, name):
        return refusal(self.roster.cancel, name)

    def holders(self):
        return [self.ids[doctor] for doctor in self.roster.holders.values()]

    def favors(self):
        return [
            Owed(self.ids[debtor], self.ids[creditor], count)
            for (debtor, creditor), count in self.roster.favors.items()
            if count
        ]
