// The new roster. It accepts or refuses each request, and keeps the record of what relied on what.
part ledger_terms

import ./falls
import ./position { Favors, Position }
import ./putting_back
import ./record { Fate, Holding, Move, Record, RestReliance, Trade, TradeId }
import ./requests { Deal }
import ./rest_rules { was_found_rested }
import ./roster { DoctorId, Roster, ShiftId }
import ./unwind

pub type Ledger {
  pub readonly record: Record,
  pub readonly fates: List<Fate>,
  pub readonly confirmed: Set<TradeId> = Set(),
}
  claim @record.explains(@fates)
  claim @record.keeps_only_begun(@fates)

  // A confirmed trade stays in force.
  claim every id in @confirmed { record.stands(@fates, id) }
  claim every method {
    every id in old @confirmed { @confirmed.has(id) }
  }

  // Nobody has given away a shift that wasn't theirs to give.
  claim every id, trade in @record.trades {
    every move in trade.moves { @record.is_held(Int(move.shift), move.from, @fates, id) }
  }

  // That goes for begun shifts too: each came by a move that still counts.
  claim every id, trade in @record.trades {
    every move in trade.moves {
      if record.stands_for(@fates, id, Int(move.shift)) and move.from.by is some(source) {
        record.stands_for(@fates, source, Int(move.shift))
      }
    }
  }

pub type Refusal =
  // These refuse a trade.
  | has_begun(ShiftId)
  | on_both_sides(DoctorId)
  | not_holder(DoctorId, ShiftId)
  | wrong_grade(DoctorId, ShiftId)
  | lacks_rest(DoctorId, rule: Text)
  // These refuse a cancellation. The first also refuses a confirmation.
  | not_in_force(name: Text)
  | is_confirmed(name: Text)
  | undoes_confirmed(name: Text)
  | all_begun(name: Text)
  | leaves_short(DoctorId, rule: Text)

pub fn Refusal.reason(self, published: Roster) -> Text {
  match self {
    :has_begun(shift) => "{shift.name} has begun"
    :on_both_sides(doctor) => "{doctor.name} is on both sides"
    :not_holder(doctor, shift) => "{doctor.name} doesn't have {shift.name}"
    :wrong_grade(doctor, shift) =>
      "{shift.name} needs grade {shift.grade}, which {doctor.name} isn't"
    :lacks_rest(doctor, rule) => "{doctor.name} would lack rest ({rule})"
    :not_in_force(name) => "{name} isn't in force"
    :is_confirmed(name) => "{name} is confirmed"
    :undoes_confirmed(name) => "{name} is confirmed, and would be undone too"
    :all_begun(name) => "every shift in {name} has begun"
    :leaves_short(doctor, rule) => "{doctor.name} would lack rest ({rule})"
      + " once this trade and any that fall with it were undone"
  }
}

pub fn Ledger.new(take published: Roster) -> Ledger {
  Ledger { record: Record.new(published), fates: [] }
}

pub fn Ledger.set_clock(edit self, moment: Moment) { @record.set_clock(moment) }

pub fn Ledger.trade(edit self, deal: Deal) -> TradeId {
  // A trade that's refused changes nothing, and one that's made undoes no other.
  claim if fails { identical(self, old self) }
  claim if succeeds { @fates == old @fates + [Fate.standing] }

  // It's only refused for a reason that's true.
  claim if fails Refusal(refusal) {
    refusal.is_true_of_trade(deal, @record.roster, @record.now, @staffing())
  }

  // A begun shift is never traded, and that reason comes before any other.
  claim if first_begun(deal, @record.roster, @record.now) is some(shift) {
    fails Refusal(refusal) and refusal == :has_begun(shift)
  }

  // It's recorded as it was asked for, after the earlier trades, which stay as they were.
  claim identical(@record.roster, old @record.roster) and @record.now == old @record.now
  claim if succeeds {
    result == (old @record.trades).size
      and @record.trades == old @record.trades + [@record.trades[result]]
      and records(@record.trades[result], deal)
  }

  claim if succeeds { carries_out(deal, (old self).staffing(), @staffing()) }

  // Nobody is given a shift that leaves them short of rest.
  claim if succeeds {
    was_found_rested(@record.roster, @record.now, @staffing(), deal.taker)
  }

  claim if succeeds and deal.in_return is not none {
    was_found_rested(@record.roster, @record.now, @staffing(), deal.giver)
  }

  // It only relies for rest on trades that stand, for shifts in a breach with one that's taken.
  claim if succeeds {
    every reliance in @record.trades[result].for_rest {
      any move in @record.trades[result].moves {
        made_room(reliance, move, @record.roster, @record.now, old @fates)
      }
    }
  }

  for shift in deal.shifts() {
    if @record.has_begun(shift) { fail Refusal.has_begun(shift) }
  }

  if deal.giver == deal.taker { fail Refusal.on_both_sides(deal.giver) }

  published = @record.roster
  holdings = @record.holdings(@fates)
  var moves: List<Move> = [checked_move(published, holdings, deal.shift, deal.giver, deal.taker)]
  if deal.in_return is some(shift) {
    moves.push(checked_move(published, holdings, shift, deal.taker, deal.giver))
  }

  var holders = record.holders(holdings)
  for move in moves { holders[Int(move.shift)] = move.to }
  prove carries_out(deal, @staffing(), holders)

  var for_rest = List<RestReliance>()
  for index, move in moves {
    // Each taker so far has been found rested.
    invariant every done in moves[..index] {
      was_found_rested(published, @record.now, holders, done.to)
    }

    // Each reliance so far made room for one of the moves.
    invariant every reliance in for_rest {
      any each in moves { made_room(reliance, each, published, @record.now, @fates) }
    }

    shifts = roster.shifts_of(move.to, holders)
    if rest_rules.mendable_breaches(published, @record.now, shifts).first() is some(breach) {
      fail Refusal.lacks_rest(move.to, breach.rule)
    }

    for_rest.append(@rest_reliances(move, shifts))
  }

  @record.add(Trade { name: deal.name, moves, for_rest })
  @fates.push(:standing)

  // The record now has the deal's shifts changing hands, and no others.
  prove carries_out(deal, (old self).staffing(), @staffing())

  // So the roster in which they were found rested is the one that now stands.
  prove holders == @staffing()
  @fates.size - 1
}

fn checked_move(
  published: Roster,
  holdings: [Holding],
  shift: ShiftId,
  giver: DoctorId,
  taker: DoctorId,
) -> Move {
  from = holdings[Int(shift)]
  if from.doctor != giver { fail Refusal.not_holder(giver, shift) }
  if published.doctors[taker].grade != published.shifts[shift].grade {
    fail Refusal.wrong_grade(taker, shift)
  }

  Move { shift, from, to: taker }
}

// Finds the earlier trades that made room for a move, after which its taker works `shifts`. Each
// freed them from a shift that would share a breach with the new one, if all that they've given up
// came back. That's supposed because a limit on hours may only break when several do. A shift that
// has begun can't come back.
fn Ledger.rest_reliances(self, move: Move, shifts: [ShiftId]) -> List<RestReliance> {
  claim if succeeds {
    every reliance in result {
      reliance.on < @record.trades.size
        and record.takes_from(@record.trades[reliance.on], reliance.doctor, reliance.freed)
        and made_room(reliance, move, @record.roster, @record.now, @fates)
    }
  }

  published = @record.roster
  given_up = @record.given_up(@fates, move.to)
  away = given_up.keys().filter(shift => shift != move.shift and not @record.has_begun(shift))
  in_the_way = rest_rules.all_in_breach_with(published, move.shift, shifts + away)

  var reliances = List<RestReliance>()
  for freed, on in given_up {
    if in_the_way.has(published.shifts[freed].name) and away.has(freed) {
      reliances.push(RestReliance { on, doctor: move.to, freed })
    }
  }

  reliances
}

fn Ledger.in_force(self, name: Str) -> TradeId {
  id = @record.trades.find_where(trade => trade.name == name) else fail Refusal.not_in_force(name)
  if @fates[id] is not :standing { fail Refusal.not_in_force(name) }
  id
}

// Marks a trade as final.
pub fn Ledger.confirm(edit self, name: Str) {
  // It confirms the trade that's named and no other, and is only refused if that isn't in force.
  claim if @named(name) is some(named) and record.stands(@fates, named) {
    succeeds and every id: TradeId {
      @confirmed.has(id) == (id == named or (old @confirmed).has(id))
    }
  } else {
    fails Refusal(refusal) and refusal == :not_in_force(name) and identical(self, old self)
  }

  // Nobody's shifts or favors change.
  claim identical(@record, old @record) and @fates == old @fates

  @confirmed.add(@in_force(name))
}

// Returns the trades that were undone, oldest first, including the canceled one.
pub fn Ledger.cancel(edit self, name: Str) -> List<TradeId> {
  claim if fails { identical(self, old self) }
  claim identical(@record, old @record)
  claim if succeeds {
    any id, trade in @record.trades {
      trade.name == name and unwind.cancels_only(old @fates, @fates, id)
    }
  }

  claim if succeeds {
    every id, fate in @fates { result.has(id) == (fate != (old @fates)[id]) }
  }

  claim if succeeds {
    rest_rules.keeps_rest(@record.roster, (old self).staffing(), @staffing())
  }

  claim if succeeds { falls.rules_were_broken(@record.roster, old @fates, @fates) }

  // Begun shifts stay where they are, and whoever took one in an undone swap is owed for it.
  claim if succeeds { falls.falls_suit_clock(@record, old @fates, @fates) }
  claim roster.keeps_begun(@record.roster, @record.now, (old self).staffing(), @staffing())
  claim credits_begun_shifts(@record, old @fates, @fates)

  // Nobody loses a trade for rest if everyone would be rested with it.
  claim if succeeds {
    putting_back.no_fall_is_needless(@record, old @fates, @fates)
  }

  // A confirmed trade is never canceled, and that reason comes before any other.
  claim if @named(name) is some(named) and @confirmed.has(named) {
    fails Refusal(refusal) and refusal == :is_confirmed(name)
  }

  // It's only refused if its trade doesn't stand, is confirmed or has wholly begun, if it would
  // undo a confirmed one, or if the doctor who's named would be left short of rest.
  claim if fails Refusal(refusal) { refusal.is_true_of_cancellation(name, self) }

  id = @in_force(name)
  if @confirmed.has(id) { fail Refusal.is_confirmed(name) }
  if @record.trades[id].moves.all(move => @record.has_begun(move.shift)) {
    fail Refusal.all_begun(name)
  }

  after = unwind.fates_without(@record, @fates, id) catch unwind.LeftShort(found) {
    fail Refusal.leaves_short(found.doctor, found.rule)
  }

  var undone = List<TradeId>()
  for each, fate in after {
    if fate != @fates[each] { undone.push(each) }
  }

  prove every each, fate in after { undone.has(each) == (fate != @fates[each]) }

  // A trade may fall and be put back as `after` is worked out, so only the end result is judged.
  if undone.first_where(each => @confirmed.has(each)) is some(fallen) {
    fail Refusal.undoes_confirmed(@record.trades[fallen].name)
  }

  // No confirmed trade's fate has changed, so each still stands.
  prove every each in @confirmed { record.stands(after, each) }
  @fates = after
  undone
}

pub fn Ledger.position(self) -> Position {
  claim roster.is_staffed(@record.roster, result.holders)
  claim every at, holding in @record.holdings(@fates) { result.holders[at] == holding.doctor }
  claim result.holders == @staffing()
  claim add_up(result.favors, @record.trades, @fates)

  var favors = Favors.new()
  for id, trade in @record.trades {
    // The favors are right for the trades so far.
    invariant add_up(favors, @record.trades[..id], @fates)

    if trade.favor(@fates[id]) is some(move) { favors.add(move.from.doctor, move.to, 1) }
  }

  Position { holders: record.holders(@record.holdings(@fates)), favors }
}
