// Works out who needs to be told of a change, and what to tell them.
import ./position { Position }
import ./record { Fate, Trade }
import ./roster { DoctorId, Roster, ShiftId }

// What one doctor now owes another. It's negative if they're owed.
pub data Balance { other: DoctorId, owed: Int }

// A trade that's off, except for any shift that's kept.
pub data Undone { trade: Trade, kept: ShiftId? }

pub fn Undone.of(trade: Trade, fate: Fate) -> Undone {
  claim result.trade == trade
  claim every shift: ShiftId {
    (result.kept == shift) == (fate is not :standing and fate.upholds(shift))
  }

  Undone { trade, kept: if fate is :undone(_, kept) { kept } else { none } }
}

pub data Notice {
  doctor: DoctorId,
  undone: List<Undone> = [],
  gained: List<ShiftId> = [],
  lost: List<ShiftId> = [],
  balances: List<Balance> = [],
}

// The notice has each shift that its doctor gains or loses, each of their trades that's undone, and
// each of their balances that changes.
pub spec fn Notice.is_complete(self, before: Position, after: Position, undone: [Undone]) -> Bool {
  has_shifts = before.holders.size == after.holders.size and every shift, had in before.holders {
    if had != after.holders[shift] {
      (had != @doctor or any each in @lost { Int(each) == shift })
        and (after.holders[shift] != @doctor or any each in @gained { Int(each) == shift })
    }
  }

  has_trades = every each in undone {
    every move in each.trade.moves {
      if move.from.doctor == @doctor or move.to == @doctor { @undone.has(each) }
    }
  }

  has_favors = every other: DoctorId {
    if before.favors.owed(@doctor, other) != after.favors.owed(@doctor, other) {
      @balances.has(Balance { other, owed: after.favors.owed(@doctor, other) })
    }
  }

  has_shifts and has_trades and has_favors
}

// A doctor only goes without a notice if a blank one would leave nothing out.
pub spec fn tell_everyone(
  notices: [Notice],
  published: Roster,
  before: Position,
  after: Position,
  undone: [Undone],
) -> Bool {
  every notice in notices { notice.is_complete(before, after, undone) } and every doctor: DoctorId {
    if Int(doctor) < published.doctors.size {
      any notice in notices { notice.doctor == doctor }
        or Notice { doctor }.is_complete(before, after, undone)
    }
  }
}

// Everything in the notice is so, concerns its doctor, and is a change.
pub spec fn Notice.is_true(self, before: Position, after: Position, undone: [Undone]) -> Bool {
  are_gained = every shift in @gained {
    before.holders.get(Int(shift)) != @doctor and after.holders.get(Int(shift)) == @doctor
  }

  are_lost = every shift in @lost {
    before.holders.get(Int(shift)) == @doctor and after.holders.get(Int(shift)) != @doctor
  }

  are_undone = every each in @undone {
    undone.has(each)
      and any move in each.trade.moves { move.from.doctor == @doctor or move.to == @doctor }
  }

  are_owed = every balance in @balances {
    before.favors.owed(@doctor, balance.other) != balance.owed
      and after.favors.owed(@doctor, balance.other) == balance.owed
  }

  are_gained and are_lost and are_undone and are_owed
}

// Nobody is told anything false, is told twice, or gets a notice when nothing affects them.
pub spec fn tell_only_news(
  notices: [Notice],
  published: Roster,
  before: Position,
  after: Position,
  undone: [Undone],
) -> Bool {
  every index, notice in notices {
    Int(notice.doctor) < published.doctors.size
      and notice.is_true(before, after, undone)
      and notice != Notice { doctor: notice.doctor }
      and every earlier in notices[..index] { earlier.doctor != notice.doctor }
  }
}

pub spec fn are_exact(
  notices: [Notice],
  published: Roster,
  before: Position,
  after: Position,
  undone: [Undone],
) -> Bool {
  opaque
  tell_everyone(notices, published, before, after, undone)
    and tell_only_news(notices, published, before, after, undone)
}

pub proof fn none_means_same(
  notices: [Notice],
  published: Roster,
  before: Position,
  after: Position,
) {
  require before.holders.size == after.holders.size and roster.is_staffed(published, after.holders)
  require are_exact(notices, published, before, after, [])
  claim notices.is_empty() == position.are_same(published, before, after)

  // Each shift ends up with one of the roster's doctors, who would be told if it had moved.
  if notices.is_empty() {
    prove every shift, holder in after.holders { before.holders[shift] == holder } by {
      prove roster.is_qualified(published.doctors, holder, published.shifts[shift])
    }
  }
}

// Someone in the middle of a chain may end up with the shifts that they had, but is still told that
// their trades are off.
pub fn between(
  published: Roster,
  before: Position,
  after: Position,
  undone: [Undone],
) -> List<Notice> {
  require before.holders.size == after.holders.size
  claim are_exact(result, published, before, after, undone)

  moved = position.differences(before, after)
  pairs = before.favors.differences(after.favors).sorted()
  var notices = List<Notice>()
  for doctor: DoctorId, _ in published.doctors {
    invariant tell_only_news(notices, published, before, after, undone)
    invariant every earlier in notices { Int(earlier.doctor) < Int(doctor) }

    notice = Notice {
      doctor,
      undone: undone.filter(each => each.trade.involves(doctor)),
      gained: moved.filter(change => change.second == doctor).map(change => change.shift),
      lost: moved.filter(change => change.first == doctor).map(change => change.shift),
      balances: pairs
        .filter(pair => pair.0 == doctor)
        .map(pair => Balance { other: pair.1, owed: after.favors.owed(doctor, pair.1) }),
    }

    prove notice.is_complete(before, after, undone)
    prove notice.is_true(before, after, undone)
    if not notice.is_empty() { notices.push(notice) }
  }

  notices
}

fn Notice.is_empty(self) -> Bool {
  @undone.is_empty() and @gained.is_empty() and @lost.is_empty() and @balances.is_empty()
}

pub fn Notice.message(self, published: Roster) -> Text {
  var parts = @undone.map(each => match each.kept {
    none => "{each.trade.name} is off"
    some(shift) => "{each.trade.name} is off except for {shift.name}"
  })

  for shift in @gained { parts.push("now works {shift.name}") }
  for shift in @lost { parts.push("no longer works {shift.name}") }
  for balance in @balances {
    other = balance.other.name
    favors = balance.owed.abs().with_noun("favor", "favors")
    parts.push(match balance.owed.sign() {
      1 => "owes {other} {favors}"
      -1 => "is owed {favors} by {other}"
      else => "is even with {other}"
    })
  }

  parts.join("; ")
}
