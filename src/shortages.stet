// Finds who would be short of rest after a cancellation, and which of their trades is to blame.
import ./record { Fate, Holding, Record, TradeId, stands }
import ./rest_rules { Breach, keeps_rest, was_found_short, was_found_workable }
import ./roster { DoctorId, Roster, ShiftId, is_begun, keeps_begun }

// A doctor would be short of rest.
pub data Shortage {
  doctor: DoctorId,
  breaches: List<Breach>,  // Each that includes a shift that they'd get back.
  shifts: List<ShiftId>,   // The shifts in those.
  onset: Onset,
}

// Where a doctor's shifts first became too much, taken in the order that they got them.
pub data Onset {
  trade: TradeId?,      // The trade that did it, if any is to blame.
  held: List<ShiftId>,  // Those of the shortage's shifts that they had by then.
  rule: Text,           // The first rule that those break.
}

pub fn Shortage.breaks(self, rule: Str) -> Bool {
  @onset.rule == rule or @breaches.any(breach => breach.rule == rule)
}

// If there are no shortages, nobody was found to lack rest with these fates in place of those
// `before`. Otherwise each of their doctors was.
pub spec fn are_shortages_of(
  record: Record,
  before: [Fate],
  fates: [Fate],
  found: [Shortage],
) -> Bool {
  (not found.is_empty()
      or keeps_rest(record.roster, record.staffing(before), record.staffing(fates)))
    and every shortage in found {
      was_found_short(record.roster, record.now, record.staffing(fates), shortage.doctor)
        and shortage.was_reported()
        and (shortage.onset.trade is not some(id) or can_fall(record, fates, id))
    }
}

pub spec fn Shortage.was_reported(self) -> Bool {
  rest_rules.was_reported(@onset.rule)
    and every breach in @breaches { rest_rules.was_reported(breach.rule) }
}

pub spec fn can_fall(record: Record, fates: [Fate], id: TradeId) -> Bool {
  stands(fates, id) and id < record.trades.size and record.can_undo(record.trades[id])
}

// Someone holds a shift by this trade, and it hasn't begun.
spec fn can_take_back(
  published: Roster,
  now: Moment?,
  holdings: [Holding],
  trade: TradeId,
) -> Bool {
  any shift, holding in holdings { holding.by == trade and not is_begun(published, now, shift) }
}

spec fn doctors(holdings: [Holding]) -> [DoctorId] { holdings.map(holding => holding.doctor) }

pub fn find_shortages(record: Record, before: [Fate], after: [Fate]) -> List<Shortage> {
  proved require before.size == record.trades.size and after.size == before.size
  proved require record.keeps_only_begun(after)
  proved require keeps_begun(
    record.roster,
    record.now,
    record.staffing(before),
    record.staffing(after),
  )
  claim if succeeds { are_shortages_of(record, before, after, result) }

  published = record.roster
  (held_before, held_after) = (record.holdings(before), record.holdings(after))
  prove doctors(held_before) == record.staffing(before)
    and doctors(held_after) == record.staffing(after)

  // Losing a shift never costs rest, so only the doctors who get one back are checked.
  var returned = Map<DoctorId, List<ShiftId>>()
  for shift, holding in held_after {
    // Each shift so far that has changed hands is listed under its doctor.
    invariant every done in 0..shift {
      held_after[done].doctor == held_before[done].doctor
        or returned.get(held_after[done].doctor) is some(shifts) and shifts.has(ShiftId(done))
    }

    if holding.doctor != held_before[shift].doctor {
      returned.get_or_insert(holding.doctor, []).push(ShiftId(shift))
    }
  }

  var found = List<Shortage>()
  for doctor, shifts in returned {
    // If there's no shortage yet, each doctor so far can work the shifts that they get back.
    invariant every done, theirs in returned {
      if found.is_empty() and not _rest.has(done) {
        every shift in theirs {
          was_found_workable(published, doctors(held_after), Int(shift))
        }
      }
    }

    invariant every shortage in found {
      was_found_short(published, record.now, doctors(held_after), shortage.doctor)
    }

    invariant every shortage in found { shortage.was_reported() }
    invariant every shortage in found {
      if shortage.onset.trade is some(id) { can_fall(record, after, id) }
    }

    if find_shortage(published, record.now, held_after, doctor, shifts) is some(shortage) {
      // The trade is blamed for a shift that hasn't begun, so it stands, and can still be undone.
      prove if shortage.onset.trade is some(id) { can_fall(record, after, id) }
      found.push(shortage)
    }
  }

  found
}

// It's none if the doctor can work all of the shifts that are returned to them.
fn find_shortage(
  published: Roster,
  now: Moment?,
  holdings: [Holding],
  doctor: DoctorId,
  returned: [ShiftId],
) -> Shortage? {
  proved require holdings.size == published.shifts.size
  proved require every shift in returned {
    Int(shift) < holdings.size
      and holdings[Int(shift)].doctor == doctor
      and not is_begun(published, now, Int(shift))
  }

  claim if succeeds and result is some(shortage) {
    was_found_short(published, now, doctors(holdings), shortage.doctor)
      and shortage.was_reported()
      and (shortage.onset.trade is not some(id) or can_take_back(published, now, holdings, id))
  }

  claim if succeeds and result is none {
    every shift in returned { was_found_workable(published, doctors(holdings), Int(shift)) }
  }

  // How the checker groups shifts that start together depends on their order.
  shifts = roster.shifts_of(doctor, record.holders(holdings))
    .sorted_by(shift => published.shifts[shift].name[..])

  // Any other breach was in the published roster, and isn't this cancellation's doing.
  breaches = rest_rules.all_breaches(published, shifts)
    .filter(breach => returned.any(shift => breach.involves(published.shifts[shift])))
  if breaches.is_empty() { return none }

  // A shift that comes back hasn't begun, so these breaches count.
  prove was_found_short(published, now, doctors(holdings), doctor)

  involved = shifts_in(published, breaches, shifts)
  onset = find_onset(published, now, holdings, involved)
    else Onset { trade: none, held: involved, rule: breaches[0].rule }
  Shortage { doctor, breaches, shifts: involved, onset }
}

fn find_onset(published: Roster, now: Moment?, holdings: [Holding], shifts: [ShiftId]) -> Onset? {
  claim if succeeds and result is some(onset) {
    rest_rules.was_reported(onset.rule)
      and (onset.trade is not some(id) or can_take_back(published, now, holdings, id))
  }

  // If those that they've had all along are too much, no trade is to blame.
  all_along = shifts.filter(shift => blamed_for(published, now, holdings, shift) is none)
  if rest_rules.mendable_breaches(published, now, all_along).first() is some(breach) {
    return Onset { trade: none, held: all_along, rule: breach.rule }
  }

  for trade in shifts.filter_map(shift => blamed_for(published, now, holdings, shift)).sorted() {
    held = shifts.filter(shift => {
      blamed_for(published, now, holdings, shift) is not some(by) or by <= trade
    })

    if rest_rules.mendable_breaches(published, now, held).first() is some(breach) {
      return Onset { trade, held, rule: breach.rule }
    }
  }

  none
}

pub fn shifts_in(published: Roster, breaches: [Breach], among: [ShiftId]) -> List<ShiftId> {
  among.filter(shift => breaches.any(breach => breach.involves(published.shifts[shift])))
}

// The trade whose fall would take a shift from its doctor. There's none if they were rostered for
// it or it has begun, and then it counts as theirs all along.
pub fn blamed_for(
  published: Roster,
  now: Moment?,
  holdings: [Holding],
  shift: ShiftId,
) -> TradeId? {
  if published.shifts[shift].has_begun(now) { none } else { holdings[Int(shift)].by }
}
