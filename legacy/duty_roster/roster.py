"""Records swaps and favors owed. A deal is canceled by simply swapping back."""
from collections import Counter

from . import rest


class Refused(Exception):
    """The request wasn't allowed, and nothing has changed."""


class Roster:
    def __init__(self):
        self.grades = {}  # doctor -> grade
        self.shifts = {}  # name -> rest.Shift
        self.needs = {}  # shift's name -> grade
        self.holders = {}  # shift's name -> doctor
        self.deals = {}  # name -> [(shift's name, giver, taker)]
        self.favors = Counter()  # (debtor, creditor) -> how many

    def add_doctor(self, name, grade):
        self.grades[name] = grade

    def add_shift(self, shift, grade, doctor):
        self.shifts[shift.name] = shift
        self.needs[shift.name] = grade
        self.holders[shift.name] = doctor

    def swap(self, name, first, first_shift, second, second_shift):
        self._deal(name, [(first_shift, first, second), (second_shift, second, first)])

    def favor(self, name, giver, shift, taker):
        self._deal(name, [(shift, giver, taker)])
        self._owe(giver, taker)

    def cancel(self, name):
        """Puts each shift back with the doctor who gave it, whatever has happened since."""
        if name not in self.deals:
            raise Refused(f"{name} isn't in force")
        moves = self.deals.pop(name)
        for shift, giver, _ in moves:
            self.holders[shift] = giver
        if len(moves) == 1:
            _, giver, taker = moves[0]
            self._owe(taker, giver)

    def _deal(self, name, moves):
        for shift, giver, taker in moves:
            if giver == taker:
                raise Refused(f"{giver} is on both sides")
            if self.holders[shift] != giver:
                raise Refused(f"{giver} doesn't have {shift}")
            if self.grades[taker] != self.needs[shift]:
                raise Refused(f"{shift} needs grade {self.needs[shift]}, which {taker} isn't")

        holders = {**self.holders, **{shift: taker for shift, _, taker in moves}}
        for _, _, taker in moves:
            broken = rest.breaches(self.shifts[shift] for shift, doctor in holders.items() if doctor == taker)
            if broken:
                raise Refused(f"{taker} would lack rest ({broken[0].rule})")

        self.holders = holders
        self.deals[name] = moves

    def _owe(self, debtor, creditor):
        if self.favors[creditor, debtor]:
            self.favors[creditor, debtor] -= 1
        else:
            self.favors[debtor, creditor] += 1
