// The record of trades, and of what each relied on. It only grows: whether a trade still stands is
// kept beside it, in a list of fates, so that a cancellation can be worked out on a copy of those.
import ./roster { DoctorId, Roster, ShiftId, is_qualified }

// A trade's position in the record, so a later trade has a larger id.
pub type TradeId = Size

// Who has a shift, and the trade by which they got it, unless they were rostered for it.
pub data Holding { doctor: DoctorId, by: TradeId? }

// One shift changing hands. The trade relies for this shift on `from.by`.
pub data Move { shift: ShiftId, from: Holding, to: DoctorId }

// The trade gave `doctor` a shift that could break a rest rule if `freed` came back to them. It was
// the earlier trade `on` that took `freed` off their hands.
pub data RestReliance { on: TradeId, doctor: DoctorId, freed: ShiftId }

// A favor has one move, and a swap has two.
pub data Trade { name: Text, moves: List<Move>, for_rest: List<RestReliance> }

// If a swap is undone after one of its shifts has begun, that one is `kept`: it doesn't go back.
pub type Fate = standing | undone(Cause, kept: ShiftId?)

pub type Cause =
  | canceled
  | lost_shift(on: TradeId, shift: ShiftId)  // It relied on a fallen trade for this shift.
  | lost_rest(RestReliance, rule: Text)      // The shift came back, and broke this rule.

// Whether the trade's move of this shift still counts.
pub fn Fate.upholds(self, shift: ShiftId) -> Bool {
  match self {
    :standing => true
    :undone(_, kept) => kept == shift
  }
}

pub type Record {
  pub readonly roster: Roster,
  pub readonly trades: List<Trade>,
  pub readonly now: Moment? = none,  // It's none until a request gives the time.
}
  claim every trade in @trades {
    every move in trade.moves { keeps_grade(@roster, move) }
  }
  claim every trade in @trades { trade.moves.size <= 2 and moves_each_once(trade) }
  claim every id, trade in @trades { relies_on_earlier(trade, id) }
  claim every trade in @trades {
    every reliance in trade.for_rest { is_real(reliance, trade, @trades) }
  }

pub spec fn keeps_grade(published: Roster, move: Move) -> Bool {
  Int(move.shift) < published.shifts.size
    and is_qualified(published.doctors, move.to, published.shifts[Int(move.shift)])
}

pub spec fn moves_each_once(trade: Trade) -> Bool {
  every move in trade.moves {
    every other in trade.moves {
      if move.shift == other.shift { move == other }
    }
  }
}

pub spec fn relies_on_earlier(trade: Trade, id: Int) -> Bool {
  every move in trade.moves {
    if move.from.by is some(source) { source < id }
  } and every reliance in trade.for_rest { reliance.on < id }
}

// This trade gave the doctor a shift, and the one that it relies on took `freed` from them.
pub spec fn is_real(reliance: RestReliance, trade: Trade, trades: [Trade]) -> Bool {
  reliance.on < trades.size
    and takes_from(trades[reliance.on], reliance.doctor, reliance.freed)
    and any move in trade.moves { move.to == reliance.doctor and move.shift != reliance.freed }
}

pub spec fn takes_from(trade: Trade, doctor: DoctorId, shift: ShiftId) -> Bool {
  any move in trade.moves { move.shift == shift and move.from.doctor == doctor }
}

pub spec fn stands(fates: [Fate], id: Int) -> Bool {
  0 <= id < fates.size and fates[id] is :standing
}

// The trade stands, or was undone except for this shift.
pub spec fn stands_for(fates: [Fate], id: Int, shift: Int) -> Bool {
  0 <= id < fates.size
    and (fates[id] is :standing or fates[id] is :undone(_, some(kept)) and Int(kept) == shift)
}

pub spec fn Record.is_begun(self, shift: Int) -> Bool { roster.is_begun(@roster, @now, shift) }

// Some shift in the trade can still go back.
pub spec fn Record.can_undo(self, trade: Trade) -> Bool {
  any move in trade.moves { not @is_begun(Int(move.shift)) }
}

pub spec fn Record.keeps_only_begun(self, fates: [Fate]) -> Bool {
  every fate in fates {
    if fate is :undone(_, some(kept)) { @is_begun(Int(kept)) }
  }
}

// A trade only stands if each trade that its shifts came by does, apart from shifts that have
// begun. Unless it was canceled itself, it has only fallen if one that it relied on has.
pub spec fn Record.is_deserved(self, trade: Trade, fate: Fate, fates: [Fate]) -> Bool {
  match fate {
    :standing => every move in trade.moves {
      if move.from.by is some(source) { stands(fates, source) or @is_begun(Int(move.shift)) }
    }
    :undone(:canceled, _) => true
    :undone(:lost_shift(on, shift), _) => not stands(fates, on)
      and any move in trade.moves { move.shift == shift and move.from.by == on }
    :undone(:lost_rest(reliance, _), _) =>
      not stands_for(fates, reliance.on, Int(reliance.freed)) and trade.for_rest.has(reliance)
  }
}

pub spec fn Record.explains(self, fates: [Fate]) -> Bool {
  fates.size == @trades.size
    and every id, trade in @trades { @is_deserved(trade, fates[id], fates) }
}

// The doctor really got the shift in the way that the holding says.
pub spec fn Record.gave(self, shift: Int, holding: Holding) -> Bool {
  if holding.by is some(source) {
    source < @trades.size and any move in @trades[source].moves {
      Int(move.shift) == shift and move.to == holding.doctor
    }
  } else {
    0 <= shift < @roster.shifts.size and @roster.shifts[shift].rostered == holding.doctor
  }
}

// The doctor got the shift, and still has it after what stands of the first `count` trades.
pub spec fn Record.is_held(self, shift: Int, holding: Holding, fates: [Fate], count: Int) -> Bool {
  @gave(shift, holding) and every id, trade in @trades {
    every move in trade.moves {
      if id < count and stands_for(fates, id, shift) and Int(move.shift) == shift {
        holding.by is some(source) and id <= source
      }
    }
  }
}

// The doctor on each shift, once what stands of each trade has been done in order.
pub spec fn Record.staffing(self, fates: [Fate]) -> [DoctorId] {
  range_list(0, @roster.shifts.size)
    .map(at => latest_taker(@trades, fates, at) else @roster.shifts[at].rostered)
}

pub spec fn latest_taker(trades: [Trade], fates: [Fate], shift: Int) -> DoctorId? {
  trade = try trades.last()
  if fates.is_empty() { return none }
  if stands_for(fates, fates.size - 1, shift)
      and trade.moves.find_where(move => Int(move.shift) == shift) is some(at) {
    return trade.moves[at].to
  }

  latest_taker(trades[..trades.size - 1], fates[..fates.size - 1], shift)
}

// The debtor owes the creditor for this trade: it's a favor that stands, or it's undone except for
// a shift that the creditor took from them.
pub spec fn is_favor(
  trade: Trade,
  fates: [Fate],
  id: Int,
  debtor: DoctorId,
  creditor: DoctorId,
) -> Bool {
  (trade.moves.size == 1 or not stands(fates, id)) and any move in trade.moves {
    stands_for(fates, id, Int(move.shift)) and move.from.doctor == debtor and move.to == creditor
  }
}

// How many favors the creditor did for the debtor.
pub spec fn favors_done(
  trades: [Trade],
  fates: [Fate],
  debtor: DoctorId,
  creditor: DoctorId,
) -> Int {
  trade = trades.last() else return 0
  id = trades.size - 1
  counts = is_favor(trade, fates, id, debtor, creditor)
  favors_done(trades[..id], fates, debtor, creditor) + if counts { 1 } else { 0 }
}

pub fn Record.new(take published: Roster) -> Record { Record { roster: published, trades: [] } }

pub fn Record.set_clock(edit self, moment: Moment) {
  require @now is not some(last) or last <= moment

  @now = moment
}

pub fn Record.has_begun(self, shift: ShiftId) -> Bool { @roster.shifts[shift].has_begun(@now) }

pub fn Record.add(edit self, take trade: Trade) {
  proved require every move in trade.moves { keeps_grade(@roster, move) }
  proved require trade.moves.size <= 2 and moves_each_once(trade)
  proved require relies_on_earlier(trade, @trades.size)
  proved require every reliance in trade.for_rest { is_real(reliance, trade, @trades) }

  @trades.push(trade)
}

// Each shift is with whoever got it in the latest move that still counts.
pub fn Record.holdings(self, fates: [Fate]) -> List<Holding> {
  proved require fates.size == @trades.size
  claim result.size == @roster.shifts.size
  claim every at, shift in @roster.shifts {
    is_qualified(@roster.doctors, result[at].doctor, shift)
  }

  claim every at, holding in result {
    if holding.by is some(id) { id < @trades.size and stands_for(fates, id, at) }
  }

  claim every at, holding in result { @is_held(at, holding, fates, @trades.size) }
  claim every at, holding in result { holding.doctor == @staffing(fates)[at] }

  var holdings = @roster.shifts.map(shift => Holding { doctor: shift.rostered, by: none })
  for id, trade in @trades {
    // The holdings are right for the trades so far.
    invariant every at, holding in holdings { @is_held(at, holding, fates, id) }

    for index, move in trade.moves {
      // They stay right for those, while this trade takes over each shift that it moves.
      invariant every at, holding in holdings { @is_held(at, holding, fates, id) }
      invariant every done in trade.moves[..index] {
        if fates[id].upholds(done.shift) { holdings[Int(done.shift)].by == id }
      }

      if not fates[id].upholds(move.shift) { continue }
      holdings[Int(move.shift)] = Holding { doctor: move.to, by: id }
    }
  }

  prove every at, holding in holdings { holding.doctor == @staffing(fates)[at] } by {
    is_latest(@trades, fates, at, holding)
  }

  holdings
}

// A holding that no later trade has taken over is the one that `latest_taker` finds.
proof fn is_latest(trades: [Trade], fates: [Fate], shift: Int, holding: Holding) {
  require fates.size == trades.size and every trade in trades { moves_each_once(trade) }
  require if holding.by is some(source) {
    stands_for(fates, source, shift) and any move in trades[source].moves {
      Int(move.shift) == shift and move.to == holding.doctor
    }
  }

  require every id, trade in trades {
    every move in trade.moves {
      if stands_for(fates, id, shift) and Int(move.shift) == shift {
        holding.by is some(source) and id <= source
      }
    }
  }

  claim latest_taker(trades, fates, shift) == holding.by.map(_ => holding.doctor)

  if trades.size > 0 and holding.by != trades.size - 1 {
    is_latest(trades[..trades.size - 1], fates[..fates.size - 1], shift, holding)
  }
}

pub fn holders(holdings: [Holding]) -> List<DoctorId> { holdings.map(holding => holding.doctor) }

// The shifts that a doctor has traded away and not got back, each with the trade that took it.
pub fn Record.given_up(self, fates: [Fate], doctor: DoctorId) -> Map<ShiftId, TradeId> {
  claim every shift, id in result {
    id < @trades.size and stands(fates, id) and takes_from(@trades[id], doctor, shift)
  }

  var given = Map<ShiftId, TradeId>()
  for id, trade in @trades {
    if fates[id] is not :standing { continue }
    for move in trade.moves {
      if move.from.doctor == doctor { given[move.shift] = id }
      if move.to == doctor { _ = given.swap_remove(move.shift) }
    }
  }

  given
}

// The move for which a favor is owed, if this trade has one.
pub fn Trade.favor(self, fate: Fate) -> Move? {
  match fate {
    :standing => if @moves is [move] { move } else { none }
    :undone(_, kept) => @moves.first_where(move => move.shift == kept)
  }
}

// It relied, for a shift or for rest, on a move that's undone in `after` and put back in `trial`.
pub spec fn relies_on_put_back(trade: Trade, after: [Fate], trial: [Fate]) -> Bool {
  any move in trade.moves {
    move.from.by is some(on) and not stands_for(after, on, Int(move.shift)) and stands(trial, on)
  }
    or any reliance in trade.for_rest {
      not stands_for(after, reliance.on, Int(reliance.freed)) and stands(trial, reliance.on)
    }
}

pub fn Trade.relies_on_any_put_back(self, after: [Fate], trial: [Fate]) -> Bool {
  claim result == relies_on_put_back(self, after, trial)

  @moves.any(move => {
    move.from.by is some(on) and not after[on].upholds(move.shift) and trial[on] is :standing
  })
    or @for_rest.any(each => not after[each.on].upholds(each.freed) and trial[each.on] is :standing)
}

pub fn Trade.involves(self, doctor: DoctorId) -> Bool {
  @moves.any(move => move.from.doctor == doctor or move.to == doctor)
}
