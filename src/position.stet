// Who works what and who owes whom at one moment, in a form that either roster can give.
import ./roster { DoctorId, Roster, ShiftId }

pub data Position { holders: List<DoctorId>, favors: Favors }

// A favor that's returned is settled, so only the balance between two doctors is kept.
pub type Favors { balances: Map<(DoctorId, DoctorId), Int> = Map() }

pub Favors is Equal

pub fn Favors.new() -> Favors { Favors {} }

pub fn Favors.add(edit self, debtor: DoctorId, creditor: DoctorId, count: Int) {
  claim every pair: (DoctorId, DoctorId) {
    more = if pair == (debtor, creditor) { count } else { 0 }
    less = if pair == (creditor, debtor) { count } else { 0 }
    @owed(pair.0, pair.1) == (old self).owed(pair.0, pair.1) + more - less
  }

  @change((debtor, creditor), count)
  @change((creditor, debtor), -count)
}

fn Favors.change(edit self, pair: (DoctorId, DoctorId), by: Int) {
  edit balance = @balances.get_or_insert(pair, 0)
  balance += by
  if balance == 0 { _ = @balances.swap_remove(pair) }
}

// This is negative if it's the other doctor who owes.
pub fn Favors.owed(self, doctor: DoctorId, other: DoctorId) -> Int {
  @balances.get((doctor, other)) else 0
}

// Each pair of doctors whose balance differs, in both orders.
pub fn Favors.differences(self, other: Favors) -> List<(DoctorId, DoctorId)> {
  claim every pair: (DoctorId, DoctorId) {
    result.has(pair) == (@owed(pair.0, pair.1) != other.owed(pair.0, pair.1))
  }

  pairs = @balances.keys() + other.balances.keys().filter(pair => not @balances.has(pair))
  pairs.filter(pair => @owed(pair.0, pair.1) != other.owed(pair.0, pair.1))
}

// Each shift has the same doctor in both, and each of the roster's doctors owes the same favors.
pub spec fn are_same(published: Roster, first: Position, second: Position) -> Bool {
  first.holders == second.holders and every pair: (DoctorId, DoctorId) {
    if Int(pair.0) < published.doctors.size {
      first.favors.owed(pair.0, pair.1) == second.favors.owed(pair.0, pair.1)
    }
  }
}

// A shift that two positions give to different doctors.
pub data Difference { shift: ShiftId, first: DoctorId, second: DoctorId }

pub spec fn lists_every_difference(found: [Difference], first: Position, second: Position) -> Bool {
  first.holders.size == second.holders.size and every shift, holder in first.holders {
    (holder != second.holders[shift]) == any each in found {
      Int(each.shift) == shift and each.first == holder and each.second == second.holders[shift]
    }
  }
}

pub spec fn lists_only_differences(found: [Difference], first: Position, second: Position) -> Bool {
  every each in found {
    each.first != each.second
      and first.holders.get(Int(each.shift)) == each.first
      and second.holders.get(Int(each.shift)) == each.second
  }
}

pub fn differences(first: Position, second: Position) -> List<Difference> {
  require first.holders.size == second.holders.size
  claim lists_every_difference(result, first, second)
  claim lists_only_differences(result, first, second)

  var found = List<Difference>()
  for shift, holder in first.holders {
    if holder != second.holders[shift] {
      found.push(Difference { shift: ShiftId(shift), first: holder, second: second.holders[shift] })
    }
  }

  found
}
