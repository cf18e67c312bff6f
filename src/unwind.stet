// Works out which trades fall when one is canceled.
import ./attempt { Attempt }
import ./falls {
  Fall, earliest_first, falls_suit_clock, keeps_falls, next_fall, rules_were_broken, undo,
}
import ./putting_back { no_fall_is_needless, put_back_next_group }
import ./record { Fate, Record, TradeId, stands }
import ./rest_rules { keeps_rest, was_found_short }
import ./roster { DoctorId, keeps_begun }
import ./shortages { Shortage }

// This trade has been canceled, and no other. Those that had already fallen are as they were.
pub spec fn cancels_only(before: [Fate], after: [Fate], canceled: Int) -> Bool {
  before.size == after.size and every id, fate in after {
    if id == canceled {
      before[id] is :standing and fate is :undone(:canceled, _)
    } else if before[id] is :standing {
      fate is not :undone(:canceled, _)
    } else {
      fate == before[id]
    }
  }
}

// The cancellation was worked out, with no fall for rest that could simply be put back, and this
// doctor was found short in all that they'd then work.
pub spec fn was_left_short(
  record: Record,
  before: [Fate],
  canceled: Int,
  doctor: DoctorId,
) -> Bool {
  any put_back_next_group(_, _, after) returned _ {
    record.explains(after.fates)
      and cancels_only(before, after.fates, canceled)
      and no_fall_is_needless(record, before, after.fates)
      and was_found_short(record.roster, record.now, record.staffing(after.fates), doctor)
  }
}

// A cancellation would leave this doctor in breach of this rule.
pub data LeftShort { doctor: DoctorId, rule: Text }

// Returns every trade's fate once `canceled` and all that has to go with it are undone.
//
// A trade that relied on a fallen one for rest only falls if a rule is now really broken. Undoing
// it gives shifts back in turn, so this goes round until no more can fall. A breach that the record
// doesn't account for may yet go away, so it only fails with LeftShort if one is left at the end.
pub fn fates_without(record: Record, before: [Fate], canceled: TradeId) -> List<Fate> {
  proved require record.explains(before) and stands(before, canceled)
  proved require record.keeps_only_begun(before) and record.can_undo(record.trades[canceled])
  claim if succeeds {
    record.explains(result) and cancels_only(before, result, canceled)
  }

  claim if succeeds {
    keeps_rest(record.roster, record.staffing(before), record.staffing(result))
  }

  claim if succeeds {
    keeps_begun(record.roster, record.now, record.staffing(before), record.staffing(result))
  }

  claim if succeeds { falls_suit_clock(record, before, result) }
  claim if succeeds { rules_were_broken(record.roster, before, result) }
  claim if succeeds { no_fall_is_needless(record, before, result) }
  claim if fails LeftShort(found) { rest_rules.was_reported(found.rule) }
  claim if fails LeftShort(found) { was_left_short(record, before, canceled, found.doctor) }

  var settled = copy before
  undo(record, before, edit settled, canceled, :canceled)

  var after = Attempt.of(record, before, settled), passed_over = Set<(DoctorId, Text)>()
  loop {
    invariant after.is_checked(record, before) and cancels_only(before, after.fates, canceled)
    invariant keeps_falls(settled, after.fates)

    in_turn = earliest_first(after.shortages)
    due = next_fall(record, before, after.fates, in_turn)
    passed_over.extend(ahead_of(due, in_turn))
    Fall { trade, cause, .. } = due else break

    var next = copy after.fates
    undo(record, settled, edit next, trade, cause)
    after = Attempt.of(record, before, next)
  }

  while put_back_next_group(record, before, after) is some(trial) {
    invariant after.is_checked(record, before) and cancels_only(before, after.fates, canceled)

    after = trial
  }

  if who_to_name(after.shortages, passed_over) is some(named) { fail named }
  after.fates
}

// The doctor and rule of each shortage whose turn came before this fall's, or of all if none is
// due.
fn ahead_of(due: Fall?, in_turn: [Shortage]) -> List<(DoctorId, Text)> {
  count = in_turn.find_where(shortage => due?.doctor == shortage.doctor) else in_turn.size
  in_turn[..count].map(shortage => (shortage.doctor, copy shortage.onset.rule))
}

// Chooses a refusal's words. Of the shortages that are left, it names the one that was first passed
// over for want of a trade to undo.
fn who_to_name(left: [Shortage], passed_over: Set<(DoctorId, Text)>) -> LeftShort? {
  claim (result is none) == left.is_empty()
  claim if result is some(found) {
    any shortage in left {
      shortage.doctor == found.doctor and shortage.breaks(found.rule)
    }
  }

  for (doctor, rule) in passed_over {
    shortage = left.first_where(each => each.doctor == doctor) else continue
    if shortage.breaks(rule) { return LeftShort { doctor, rule } }
  }

  left.first().map(shortage => LeftShort { doctor: shortage.doctor, rule: shortage.onset.rule })
}
