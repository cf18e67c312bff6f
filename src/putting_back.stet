// Searches the trades that fell in a cancellation for those that can be put back after all.
//
// `before` is the fates before the cancellation, `after` is how it has been worked out so far, and
// `trial` is `after` with some trades put back.
import ./attempt { Attempt, is_sound }
import ./falls { falls_suit_clock, fate_by_shifts, keeps_falls, rest_lost, suits_clock, undo }
import ./record { Fate, Holding, Record, TradeId, relies_on_put_back, stands }
import ./rest_rules { was_found_short, was_found_to_break, was_found_unrested }
import ./roster { DoctorId, Roster, ShiftId }
import ./shortages { Shortage, are_shortages_of, blamed_for, shifts_in }

// It has fallen with the trade that's being canceled.
pub spec fn fell_too(before: [Fate], after: [Fate], id: Int) -> Bool {
  stands(before, id) and after.get(id) is some(:undone(:lost_shift(_, _) | :lost_rest(_, _), _))
}

// `trial` is `after` with one trade put back, and each that fell too and relied on one that's put
// back. Those stand again, unless they've also lost a shift to another fall.
pub spec fn is_put_back(
  record: Record,
  before: [Fate],
  after: [Fate],
  first: Int,
  trial: [Fate],
) -> Bool {
  trial.size == after.size and after.size == record.trades.size and every id, fate in trial {
    if id == first
        or (id > first
          and fell_too(before, after, id)
          and relies_on_put_back(record.trades[id], after, trial)) {
      fate is :standing | :undone(:lost_shift(_, _), _)
        and record.is_deserved(record.trades[id], fate, trial)
    } else {
      fate == after[id]
    }
  }
}

// The roster was worked out with this trade put back, and someone was found short of rest.
pub spec fn had_to_fall(record: Record, before: [Fate], after: [Fate], id: Int) -> Bool {
  any put_back returned trial {
    is_put_back(record, before, after, id, trial)
      and was_found_unrested(record.roster, record.now, record.staffing(trial))
  }
}

pub spec fn no_fall_is_needless(record: Record, before: [Fate], after: [Fate]) -> Bool {
  every id, fate in after {
    if stands(before, id) and fate is :undone(:lost_rest(_, _), _) {
      had_to_fall(record, before, after, id)
    }
  }
}

// Each fate that differs is that of a trade that had fallen with the canceled one.
spec fn only_puts_back(before: [Fate], after: [Fate], trial: [Fate]) -> Bool {
  trial.size == after.size and every id, fate in trial {
    fate == after[id] or (fell_too(before, after, id) and fate is not :undone(:canceled, _))
  }
}

// Each fall for rest is as it was, or its shift has been found to break its rule.
spec fn new_reasons_were_found(published: Roster, was: [Fate], fates: [Fate]) -> Bool {
  was.size == fates.size and every id, fate in fates {
    if fate != was[id] and fate is :undone(:lost_rest(reliance, rule), _) {
      was_found_to_break(published, reliance.freed, rule)
    }
  }
}

// A trade can fall over a shift that a later trade handed back, and that one then stand after all.
// So this tries putting back each that fell for rest, earliest first, and from there searches the
// later falls for a group that can stand with it. It puts back the first group that it finds.
pub fn put_back_next_group(record: Record, before: [Fate], after: Attempt) -> Attempt? {
  proved require is_sound(record, before, after.fates)
  claim if succeeds and result is some(trial) {
    is_sound(record, before, trial.fates)
      and only_puts_back(before, after.fates, trial.fates)
      and new_reasons_were_found(record.roster, after.fates, trial.fates)
      and are_shortages_of(record, before, trial.fates, trial.shortages)
  }

  claim if succeeds and result is none { no_fall_is_needless(record, before, after.fates) }

  for id, fate in after.fates {
    // Each fall for rest so far has been tried, and is needed.
    invariant every done in 0..id {
      if stands(before, done) and after.fates[done] is :undone(:lost_rest(_, _), _) {
        had_to_fall(record, before, after.fates, done)
      }
    }

    if before[id] is not :standing or fate is not :undone(:lost_rest(_, _), _) { continue }

    trial = put_back(record, before, after.fates, id)
    later = later_falls(record, before, after.fates, id)
    if search_for_group(record, before, after, trial, later) is some(found) { return found }
  }

  none
}

// Puts back one trade, and each that may have fallen because of it, unless that also lost a shift
// to another.
fn put_back(record: Record, before: [Fate], after: [Fate], first: TradeId) -> List<Fate> {
  proved require record.explains(before) and record.explains(after) and keeps_falls(before, after)
  proved require stands(before, first) and after[first] is :undone(:lost_rest(_, _), _)
  proved require falls_suit_clock(record, before, after)
  claim is_put_back(record, before, after, first, result)
  claim falls_suit_clock(record, before, result)
  claim record.explains(result) and only_puts_back(before, after, result)

  var fates = copy after
  for id in first..fates.size {
    // A trade that fell in an earlier cancellation stays undone.
    invariant only_puts_back(before, after, fates)

    if not is_consequence(before[id], after[id]) { continue }
    if id == first or record.trades[id].relies_on_any_put_back(after, fates) {
      fates[id] = fate_by_shifts(record, record.trades[id], fates)
    }
  }

  fates
}

fn is_consequence(was: Fate, fate: Fate) -> Bool {
  was is :standing and fate is not :standing | :undone(:canceled, _)
}

// A fall is separate if it was for rest, or for a shift that came by another separate one.
data LaterFall { trade: TradeId, is_separate: Bool }

// The trades after `first` that fell too, in the order in which they're reconsidered. Those that
// fell for rest come first, and as usual, later trades give way to earlier ones.
fn later_falls(record: Record, before: [Fate], after: [Fate], first: TradeId) -> List<LaterFall> {
  claim every later in result { fell_too(before, after, later.trade) }

  var falls = List<LaterFall>(), separate = Set<TradeId>()
  for id in first + 1..after.size {
    if not is_consequence(before[id], after[id]) { continue }

    is_separate = after[id] is :undone(:lost_rest(_, _), _)
      or record.trades[id].moves.any(move => move.from.by is some(on) and separate.has(on))
    if is_separate { separate.add(id) }
    falls.push(LaterFall { trade: id, is_separate })
  }

  falls.sorted_by(later => (after[later.trade] is :undone(:lost_shift(_, _), _), -later.trade))
}

// An attempt's fates once this trade has been left out or put back, and who then has each shift.
data Change { trade: TradeId, fates: List<Fate>, holdings: List<Holding> }

// `fates` has put back some of the trades that fell in `after`. If that brings about a breach, one
// of them may have to fall anyway, or they may need another that fell. So this looks among the
// trades that are `open` for changes that leave no such breach. None falls that stood in `after`.
fn search_for_group(
  record: Record,
  before: [Fate],
  after: Attempt,
  fates: [Fate],
  open: [LaterFall],
) -> Attempt? {
  proved require record.explains(after.fates) and is_sound(record, before, fates)
  proved require only_puts_back(before, after.fates, fates)
  proved require every later in open { fell_too(before, after.fates, later.trade) }
  claim if succeeds and result is some(found) {
    is_sound(record, before, found.fates)
      and only_puts_back(before, after.fates, found.fates)
      and new_reasons_were_found(record.roster, fates, found.fates)
      and are_shortages_of(record, before, found.fates, found.shortages)
  }

  claim if succeeds and result is none {
    was_found_unrested(record.roster, record.now, record.staffing(fates))
  }

  trial = Attempt.of(record, before, fates)
  added = trial.breaches(record.roster).difference(after.breaches(record.roster))
  if added.is_empty() { return trial }

  // Each breach is part of a shortage, whose doctor was found short.
  prove not trial.shortages.is_empty()
  prove was_found_short(
    record.roster,
    record.now,
    record.staffing(fates),
    trial.shortages[0].doctor,
  )

  // Every breach has to go, so it's enough to follow the one with the fewest ways out. Nearly
  // always there's one with none.
  changes = possible_changes(record, before, after.fates, trial, open)
  ways_out = added.map(((doctor, shifts)) => easing(changes, doctor, shifts))
  fewest = try ways_out.min_by(ids => (ids.size, ids[..]))

  var untried = copy open
  for change in changes {
    if not fewest.has(change.trade) { continue }

    untried.retain(later => later.trade != change.trade)
    if search_for_group(record, before, after, change.fates, untried) is some(found) {
      return found
    }
  }

  none
}

// The trades whose change would take one of these shifts from the doctor.
fn easing(changes: [Change], doctor: DoctorId, shifts: [ShiftId]) -> List<TradeId> {
  changes.filter_map(change => {
    is_eased = shifts.any(shift => change.holdings[Int(shift)].doctor != doctor)
    if is_eased { some(change.trade) } else { none }
  })
}

// Each of the `open` trades may be put back if it's still undone for rest, or undone again if it
// was put back and would fall anyway.
fn possible_changes(
  record: Record,
  before: [Fate],
  after: [Fate],
  trial: Attempt,
  open: [LaterFall],
) -> List<Change> {
  proved require record.explains(after) and is_sound(record, before, trial.fates)
  proved require only_puts_back(before, after, trial.fates)
  proved require every later in open { fell_too(before, after, later.trade) }
  claim if succeeds {
    every change in result {
      is_sound(record, before, change.fates)
        and only_puts_back(before, after, change.fates)
        and new_reasons_were_found(record.roster, trial.fates, change.fates)
    }
  }

  holdings = record.holdings(trial.fates)
  var changes = List<Change>()
  for later in open {
    fates = match trial.fates[later.trade] {
      :undone(:lost_rest(_, _), _) => put_back(record, before, trial.fates, later.trade)
      :standing => undo_again(record, before, after, trial, holdings, later) else continue
      :undone(_, _) => continue
    }

    changes.push(Change { trade: later.trade, fates, holdings: record.holdings(fates) })
  }

  changes
}

// Undoes a trade that was put back in `trial`, if it would fall anyway.
fn undo_again(
  record: Record,
  before: [Fate],
  after: [Fate],
  trial: Attempt,
  holdings: [Holding],
  later: LaterFall,
) -> List<Fate>? {
  proved require record.explains(after) and is_sound(record, before, trial.fates)
  proved require only_puts_back(before, after, trial.fates) and fell_too(before, after, later.trade)
  proved require stands(trial.fates, later.trade)
  claim if succeeds and result is some(changed) {
    is_sound(record, before, changed)
      and only_puts_back(before, after, changed)
      and new_reasons_were_found(record.roster, trial.fates, changed)
  }

  id = later.trade
  for move in record.trades[id].moves {
    if blamed_for(record.roster, record.now, holdings, move.shift) != id { continue }
    shortage = trial.shortages.first_where(each => each.doctor == move.to) else continue
    held = shifts_against(record.roster, after, later, move.shift, shortage) else continue
    cause = rest_lost(record, before, trial.fates, id, move.to, held) else continue
    var fates = copy trial.fates
    undo(record, trial.fates, edit fates, id, cause)
    prove every other in 0..fates.size {
      if stands(after, other) { stands(fates, other) }
    } by {
      still_stands(record, after, fates, other)
    }

    return fates
  }

  none
}

// The shifts by which to judge whether a trade falls anyway, now that the doctor who got `taken` by
// it is short of rest. It's none if that can't be put down to this trade.
fn shifts_against(
  published: Roster,
  after: [Fate],
  later: LaterFall,
  taken: ShiftId,
  shortage: Shortage,
) -> List<ShiftId>? {
  // If it first made their shifts too much, it's judged as any fall is.
  blamed = shortage.onset.trade
  if blamed == later.trade { return shortage.onset.held }

  // Otherwise it would give way for another. One that only fell with the trade that's being put
  // back does so just for a trade that never fell.
  may_give_way = later.is_separate or (blamed is some(other) and after[other] is :standing)
  if not may_give_way { return none }

  // Then it's enough to be part of any breach.
  breaches = shortage.breaches.filter(breach => breach.involves(published.shifts[taken]))
  shifts_in(published, breaches, shortage.shifts)
}

// If trades that had fallen in `after` fall again, none that stood there loses a shift by it.
proof fn still_stands(record: Record, after: [Fate], fates: [Fate], id: Int) {
  require record.explains(after) and fates.size == after.size
  require every other, fate in fates {
    if stands(after, other) {
      fate is :standing | :undone(:lost_shift(_, _), _)
        and record.is_deserved(record.trades[other], fate, fates)
        and suits_clock(record, record.trades[other], fate)
    }
  }

  claim if stands(after, id) { stands(fates, id) }
  decreases id

  if stands(after, id) and fates[id] is :undone(:lost_shift(on, _), _) {
    still_stands(record, after, fates, on)
  }
}
