// Who works what and who owes whom at one moment, in a form that either roster can give.
import ./roster { DoctorId }

pub data Position { holders: List<DoctorId>, favors: Favors }

// A favor that's returned is settled, so only the balance between two doctors is kept.
pub type Favors { balances: Map<(DoctorId, DoctorId), Int> = Map() }

pub Favors is Equal

pub fn Favors.new() -> Favors { Favors {} }

pub fn Favors.add(edit self, debtor: DoctorId, creditor: DoctorId, count: Int) {
  @change((debtor, creditor), count)
  @change((creditor, debtor), -count)
}

fn Favors.change(edit self, pair: (DoctorId, DoctorId), by: Int) {
  edit balance = @balances.get_or_insert(pair, 0)
  balance += by
  if balance == 0 { _ = @balances.swap_remove(pair) }
}

// This is negative if it's the other doctor who owes.
pub fn Favors.owed(self, doctor: DoctorId, other: DoctorId) -> Int {
  @balances.get((doctor, other)) else 0
}
