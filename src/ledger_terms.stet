// The terms in which the ledger's claims are stated. None of this is run.
part of ledger

pub spec fn Ledger.staffing(self) -> [DoctorId] { @record.staffing(@fates) }

pub spec fn Ledger.named(self, name: Str) -> TradeId? {
  @record.trades.find_where(trade => trade.name == name)
}

// The cancellation was worked out in full, and the confirmed trade with this name fell in it.
pub spec fn Ledger.would_undo_confirmed(self, canceled: TradeId, name: Str) -> Bool {
  any unwind.fates_without(asked_of, before, id) returned after {
    identical(asked_of, @record)
      and before == @fates
      and id == canceled
      and any fallen in @confirmed {
        @record.trades[fallen].name == name and not record.stands(after, fallen)
      }
  }
}

pub spec fn records(trade: Trade, deal: Deal) -> Bool {
  trade.name == deal.name
    and if deal.in_return is some(shift) {
      trade.moves is [there, back]
        and hands_over(there, deal.shift, deal.giver, deal.taker)
        and hands_over(back, shift, deal.taker, deal.giver)
    } else {
      trade.moves is [there] and hands_over(there, deal.shift, deal.giver, deal.taker)
    }
}

pub spec fn hands_over(move: Move, shift: ShiftId, giver: DoctorId, taker: DoctorId) -> Bool {
  move.shift == shift and move.from.doctor == giver and move.to == taker
}

// The deal's shifts have changed hands, and no others have.
pub spec fn carries_out(deal: Deal, before: [DoctorId], after: [DoctorId]) -> Bool {
  before.size == after.size and every at, holder in after {
    if at == Int(deal.shift) {
      before[at] == deal.giver and holder == deal.taker
    } else if deal.in_return is some(shift) and at == Int(shift) {
      before[at] == deal.taker and holder == deal.giver
    } else {
      holder == before[at]
    }
  }
}

// The trade that's relied on stands, and keeps the taker free of a shift that would share a
// breach with this one, and hasn't begun.
pub spec fn made_room(
  reliance: RestReliance,
  move: Move,
  published: Roster,
  now: Moment?,
  fates: [Fate],
) -> Bool {
  reliance.doctor == move.to
    and reliance.freed != move.shift
    and not roster.is_begun(published, now, Int(reliance.freed))
    and record.stands(fates, reliance.on)
    and rest_rules.were_found_to_share_breach(published, reliance.freed, move.shift)
}

// The deal asks this doctor to give up this shift.
pub spec fn gives(deal: Deal, doctor: DoctorId, shift: ShiftId) -> Bool {
  (doctor == deal.giver and shift == deal.shift)
    or (doctor == deal.taker and deal.in_return == shift)
}

pub spec fn takes(deal: Deal, doctor: DoctorId, shift: ShiftId) -> Bool {
  (doctor == deal.taker and shift == deal.shift)
    or (doctor == deal.giver and deal.in_return == shift)
}

pub spec fn first_begun(deal: Deal, published: Roster, now: Moment?) -> ShiftId? {
  if roster.is_begun(published, now, Int(deal.shift)) { return deal.shift }
  other = try deal.in_return
  if roster.is_begun(published, now, Int(other)) { other } else { none }
}

// It's a reason to refuse a trade, and it holds for this deal.
pub spec fn Refusal.is_true_of_trade(
  self,
  deal: Deal,
  published: Roster,
  now: Moment?,
  holders: [DoctorId],
) -> Bool {
  match self {
    :has_begun(shift) => first_begun(deal, published, now) == shift
    :on_both_sides(doctor) => doctor == deal.giver and doctor == deal.taker
    :not_holder(doctor, shift) => gives(deal, doctor, shift) and holders.get(Int(shift)) != doctor
    :wrong_grade(doctor, shift) => takes(deal, doctor, shift)
      and published.shifts.get(Int(shift)) is some(taken)
      and not roster.is_qualified(published.doctors, doctor, taken)
    :lacks_rest(doctor, rule) => any rest_rules.all_breaches(asked_of, shifts) returned breaches {
      identical(asked_of, published)
        and any breach in breaches {
          breach.rule == rule and rest_rules.can_mend(published, now, shifts, breach)
        }
        and (doctor == deal.taker or (doctor == deal.giver and deal.in_return is not none))
        and every shift in shifts {
          takes(deal, doctor, shift)
            or (holders.get(Int(shift)) == doctor and not gives(deal, doctor, shift))
        }
    }
    else => false
  }
}

// It's a reason to refuse a cancellation, and it holds for the trade with this name.
pub spec fn Refusal.is_true_of_cancellation(self, name: Str, book: Ledger) -> Bool {
  if book.named(name) is some(id) {
    match self {
      :not_in_force(_) => not record.stands(book.fates, id)
      :is_confirmed(_) => book.confirmed.has(id)
      :undoes_confirmed(other) => book.would_undo_confirmed(id, other)
      :all_begun(_) =>
        record.stands(book.fates, id) and not book.record.can_undo(book.record.trades[id])
      :leaves_short(doctor, rule) =>
        rest_rules.was_reported(rule) and unwind.was_left_short(book.record, book.fates, id, doctor)
      else => false
    }
  } else {
    self is :not_in_force(_)
  }
}

// Each favor that stands is owed, less those that stand the other way.
pub spec fn add_up(favors: Favors, trades: [Trade], fates: [Fate]) -> Bool {
  every pair: (DoctorId, DoctorId) {
    favors.owed(pair.0, pair.1)
      == record.favors_done(trades, fates, pair.0, pair.1)
        - record.favors_done(trades, fates, pair.1, pair.0)
  }
}

// A trade that has just been undone counts as a favor if, and only if, the creditor took a shift in
// it that has begun. One that was undone earlier counts as it did before.
pub spec fn credits_begun_shifts(book: Record, before: [Fate], after: [Fate]) -> Bool {
  every id, trade in book.trades {
    record.stands(after, id) or every pair: (DoctorId, DoctorId) {
      is_owed = if record.stands(before, id) {
        any move in trade.moves {
          book.is_begun(Int(move.shift)) and move.from.doctor == pair.0 and move.to == pair.1
        }
      } else {
        record.is_favor(trade, before, id, pair.0, pair.1)
      }

      record.is_favor(trade, after, id, pair.0, pair.1) == is_owed
    }
  }
}
