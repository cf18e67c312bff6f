// Chooses the trade that falls next for rest, and undoes it along with those that lose a shift by
// it.
import ./record { Cause, Fate, Record, Trade, TradeId, stands }
import ./rest_rules { was_found_to_break }
import ./roster { DoctorId, Roster, ShiftId, keeps_begun }
import ./shortages { Shortage, can_fall }

pub spec fn keeps_falls(before: [Fate], after: [Fate]) -> Bool {
  before.size == after.size and every id, fate in before { fate is :standing or after[id] == fate }
}

// If the trade is undone, it keeps just its begun shift, and has another that goes back. It didn't
// fall for want of a begun shift.
pub spec fn suits_clock(record: Record, trade: Trade, fate: Fate) -> Bool {
  :undone(cause, kept) = fate else return true
  record.can_undo(trade)
    and (cause is not :lost_shift(_, lost) or not record.is_begun(Int(lost)))
    and (kept is none or any move in trade.moves { kept == move.shift })
    and every move in trade.moves { (kept == move.shift) == record.is_begun(Int(move.shift)) }
}

pub spec fn falls_suit_clock(record: Record, before: [Fate], after: [Fate]) -> Bool {
  after.size == record.trades.size and every id, fate in after {
    if stands(before, id) { suits_clock(record, record.trades[id], fate) }
  }
}

// Such falls leave each move of a begun shift as it was, and so its doctor too.
pub proof fn begun_shifts_stay(record: Record, before: [Fate], after: [Fate]) {
  require keeps_falls(before, after) and falls_suit_clock(record, before, after)
  claim keeps_begun(record.roster, record.now, record.staffing(before), record.staffing(after))
}

// For each trade that has now fallen for rest, the shift that's given as the reason was found to
// break the rule that's given.
pub spec fn rules_were_broken(published: Roster, before: [Fate], after: [Fate]) -> Bool {
  every id, fate in after {
    if stands(before, id) and fate is :undone(:lost_rest(reliance, rule), _) {
      was_found_to_break(published, reliance.freed, rule)
    }
  }
}

// The trade relied on an undone one to be free of a shift, which was found to break a rule.
spec fn is_rest_lost(record: Record, fates: [Fate], id: TradeId, cause: Cause) -> Bool {
  cause is :lost_rest(reliance, rule)
    and id < record.trades.size
    and record.is_deserved(record.trades[id], :undone(cause, none), fates)
    and was_found_to_break(record.roster, reliance.freed, rule)
}

// A trade that has to be undone for this doctor's rest.
pub data Fall { trade: TradeId, doctor: DoctorId, cause: Cause }

// The earliest trade goes first, because undoing it may cure later shortages, and save their
// trades.
pub fn earliest_first(shortages: [Shortage]) -> List<Shortage> {
  shortages.sorted_by(shortage => shortage.onset.trade else -1)
}

// Finds the first of these shortages whose trade relied on an undone one for that rest.
pub fn next_fall(record: Record, before: [Fate], after: [Fate], shortages: [Shortage]) -> Fall? {
  proved require every shortage in shortages {
    if shortage.onset.trade is some(id) { can_fall(record, after, id) }
  }

  claim if succeeds and result is some(due) {
    can_fall(record, after, due.trade) and is_rest_lost(record, after, due.trade, due.cause)
  }

  for shortage in shortages {
    trade = shortage.onset.trade else continue
    doctor = shortage.doctor
    cause = rest_lost(record, before, after, trade, doctor, shortage.onset.held) else continue
    return Fall { trade, doctor, cause }
  }

  none
}

// Hands back the shifts that the trade relied on being rid of, one at a time, and blames the one
// that first breaks a rule. Others may be part of the same breach and yet make no difference to it.
// It's none if the trade didn't rely on an undone one for this rest.
pub fn rest_lost(
  record: Record,
  before: [Fate],
  after: [Fate],
  id: TradeId,
  doctor: DoctorId,
  held: [ShiftId],
) -> Cause? {
  claim if succeeds and result is some(cause) { is_rest_lost(record, after, id, cause) }

  lost = record.trades[id].for_rest.filter(reliance => {
    reliance.doctor == doctor
      and not after[reliance.on].upholds(reliance.freed)
      and held.has(reliance.freed)
  })

  var shifts = held.filter(shift => not lost.any(reliance => reliance.freed == shift))

  // Those that fell in an earlier cancellation came back first.
  for reliance in lost.sorted_by(each => before[each.on] is :standing) {
    shifts.push(reliance.freed)
    for breach in rest_rules.mendable_breaches(record.roster, record.now, shifts) {
      if breach.involves(record.roster.shifts[reliance.freed]) {
        return :lost_rest(reliance, rule: breach.rule)
      }
    }
  }

  none
}

// Undoes one trade, and each that passed on a shift which it moved. A trade only relies on earlier
// ones, so one pass follows a chain to its end.
//
// Later trades start again from their `settled` fates. One that was undone to mend a breach may be
// harmless now that an earlier one has fallen, and if it isn't, it will fall again.
pub fn undo(
  record: Record,
  settled: [Fate],
  edit fates: List<Fate>,
  first: TradeId,
  take cause: Cause,
) {
  proved require fates.size == settled.size and fates.size == record.trades.size
  proved require first < fates.size and record.can_undo(record.trades[first])
  proved require cause is not :lost_shift(_, _)
  claim fates.size == old fates.size
  claim every id, fate in fates {
    if id < first {
      fate == (old fates)[id]
    } else if id == first {
      fate is :undone(why, _) and why == old cause and suits_clock(record, record.trades[id], fate)
    } else if settled[id] is :standing {
      fate is :standing | :undone(:lost_shift(_, _), _)
        and record.is_deserved(record.trades[id], fate, fates)
        and suits_clock(record, record.trades[id], fate)
    } else {
      fate == settled[id]
    }
  }

  fates[first] = undone_now(record, record.trades[first], cause)
  for later in first + 1..fates.size {
    fates[later] = if settled[later] is :standing {
      fate_by_shifts(record, record.trades[later], fates)
    } else {
      settled[later]
    }
  }
}

pub fn fate_by_shifts(record: Record, trade: Trade, fates: [Fate]) -> Fate {
  proved require trade.moves.size <= 2
  claim result is :standing | :undone(:lost_shift(_, _), _)
    and record.is_deserved(trade, result, fates)
    and suits_clock(record, trade, result)

  for move in trade.moves {
    if record.has_begun(move.shift) { continue }
    if move.from.by is some(source) and fates[source] is not :standing {
      return undone_now(record, trade, :lost_shift(on: source, shift: move.shift))
    }
  }

  :standing
}

// The fate of a trade that's undone now.
fn undone_now(record: Record, trade: Trade, take cause: Cause) -> Fate {
  :undone(cause, kept: trade.moves.first_where(move => record.has_begun(move.shift))?.shift)
}
