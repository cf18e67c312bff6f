// Puts a cancellation to the ledger, and judges its answer by the model. The reason for each fall
// is only read in order to judge it.
import ./ledger { Ledger, Refusal }
import ./ledger_model { Consequences, Handover, Model, worked_by }
import ./record { Cause, RestReliance }
import ./rest_model { broken_rules, is_rested }

pub data Tally {
  fallen: Int = 0,    // Trades that fell with another.
  needless: Int = 0,  // Those that fell for rest, and could be put back by themselves.
  put_back: Int = 0,  // Cancellations that put a trade back.
  refused: Int = 0,   // Cancellations that didn't go through for rest.
  halved: Int = 0,    // Swaps that fell with another trade after one of their shifts had begun.
  blocked: Int = 0,   // Cancellations that would have brought a confirmed trade down.
}

// A trade that fell with the canceled one, and the reason that the ledger gives.
data Fall { trade: Int, cause: Cause }

// A cancellation that went through. `stood` lists the trades that stood before it.
data Unwound { stood: List<Int>, falls: List<Fall>, put_any_back: Bool }

pub fn check_cancellation(edit book: Ledger, edit model: Model, id: Int, edit tally: Tally) {
  if not model.standing.has(id) {
    expect book.cancel("T{id}") fails :not_in_force(_)
    return
  }

  if model.confirmed.has(id) {
    expect book.cancel("T{id}") fails :is_confirmed(_)
    return
  }

  if model.made[id].handovers.all(handover => handover.is_final) {
    expect book.cancel("T{id}") fails :all_begun(_)
    return
  }

  expected = model.after_canceling(id)
  undone = book.cancel("T{id}") catch Refusal(refusal) {
    check_refusal(model, id, expected, refusal, edit tally)
    return
  }

  expect undone.has(id) and undone.all(other => model.standing.has(other))
  falls = undone.filter(other => other != id).map(other => {
    :undone(cause, _) = book.fates[other] else panic("this trade should have been undone")
    Fall { trade: other, cause }
  })

  left = model.standing.filter(other => not undone.has(other))
  check_what_stands(model, id, expected, left, falls)

  unwound = Unwound { stood: model.standing, falls, put_any_back: left != expected.left }
  model.standing = left
  for fall in unwound.falls { check_fall(model, unwound, fall) }
  tally.count(model, unwound)
}

fn check_refusal(
  model: Model,
  id: Int,
  expected: Consequences,
  refusal: Refusal,
  edit tally: Tally,
) {
  match refusal {
    :leaves_short(doctor, rule) => {
      // The doctor who's named is short in the end, and no trade could be put back to mend that.
      expect expected.unrested.any(found => found.0 == Int(doctor) and found.1 == rule)
      expect not model.could_put_back(id, expected.for_rest)
      tally.refused += 1
    }
    :undoes_confirmed(name) => {
      // Where a fall was taken back, the model can't tell which of these would be put back.
      at_risk = model.confirmed.filter(other => not expected.left.has(other)).sorted()
      names = at_risk.map(other => "T{other}")
      expect expected.unrested.is_empty() or expected.took_back
      expect if expected.took_back { names.has(name) } else { names.first() == name }
      tally.blocked += 1
    }
    else => panic("that's no reason to refuse this cancellation")
  }
}

// The trades that are `left` are those that the model expects, and any that were put back.
fn check_what_stands(model: Model, id: Int, expected: Consequences, left: [Int], falls: [Fall]) {
  for_rest = falls.filter(fall => fall.cause is :lost_rest(_, _)).map(fall => fall.trade)
  expect not model.could_put_back(id, for_rest)
  if left == expected.left {
    expect expected.unrested.is_empty()
  } else {
    // Only a fall that was taken back can have brought down a trade that may then be put back.
    expect expected.took_back and expected.left.all(other => left.has(other))
  }
}

// Two things are asked of a fall: whether the spec allows it, and whether its reason is true.
fn check_fall(model: Model, unwound: Unwound, fall: Fall) {
  id = fall.trade
  expect not model.made[id].handovers.all(handover => handover.is_final)
  match fall.cause {
    :canceled => panic("only one trade was canceled")
    :lost_shift(on, shift) => {
      expect not model.standing.has(on)
      expect model.may_fall(id) and model.is_true_shift_reason(id, on, Int(shift))
    }
    :lost_rest(named, rule) => {
      expect not model.standing.has(named.on)

      // Nobody loses a trade for rest if everyone would be rested with it.
      with_it = model.with_back(unwound.falls, id)
      expect not model.works(with_it, unwound.stood)

      // Once others have been put back, the roster as it ends can answer both questions.
      for trades in [model.standing + [id], with_it] {
        if unwound.put_any_back and model.is_true_if_put_back(id, trades, named, rule) { return }
      }

      expect model.may_fall(id) and model.is_true_rest_reason(id, named, rule, unwound.stood)
    }
  }
}

fn Tally.count(edit self, model: Model, unwound: Unwound) {
  if unwound.put_any_back { @put_back += 1 }
  for fall in unwound.falls {
    @fallen += 1
    if model.made[fall.trade].handovers.any(handover => handover.is_final) { @halved += 1 }
    if model.needed_undone_for_shift(fall.trade) { continue }
    if model.works((model.standing + [fall.trade]).sorted(), unwound.stood) { @needless += 1 }
  }
}

// What would stand if one of these trades were put back, with those whose fall is put down to it.
fn Model.with_back(self, falls: [Fall], first: Int) -> List<Int> {
  var trades = @standing + [first]
  for fall in falls {
    if fall.cause is :lost_shift(on, _) | :lost_rest(RestReliance { on, .. }, _)
        and trades.has(on)
        and @has_shifts(fall.trade, trades) {
      trades.push(fall.trade)
    }
  }

  trades.sorted()
}

// The handovers that stood when a trade was made, and have been undone since.
fn Model.lost_since(self, id: Int) -> List<Handover> {
  @made[id].stood
    .filter(other => not @standing.has(other))
    .flat_map(other => @made[other].handovers)
    .filter(handover => not handover.is_final)
}

fn Model.begun_by(self, doctor: Int) -> List<Int> {
  worked_by(doctor, @holders()).filter(shift => @has_begun(shift))
}

// ---- Whether the spec allows a fall. These don't look at the reason that's given.

// The trade couldn't have been made without those that have been undone since.
fn Model.may_fall(self, id: Int) -> Bool {
  @needed_undone_for_shift(id) or @needed_undone_for_rest(id)
}

fn Model.needed_undone_for_shift(self, id: Int) -> Bool {
  lost = @lost_since(id)
  @made[id].handovers.any(handover => {
    lost.any(earlier => earlier.shift == handover.shift and earlier.to == handover.from)
  })
}

// Whether the trade would have been refused if its takers still had the shifts that they'd lost,
// and had had their begun shifts all along.
fn Model.needed_undone_for_rest(self, id: Int) -> Bool {
  holders = @made[id].holders
  @made[id].handovers.any(handover => {
    back = @lost_since(id).filter(earlier => earlier.from == handover.to).map(lost => lost.shift)
    not is_rested(
      @published,
      Set.of(worked_by(handover.to, holders) + back + @begun_by(handover.to)).keys(),
    )
  })
}

// ---- Whether the trade, the shift and the rule that a fall's reason names are the right ones.

// The trade gave away this shift, which its giver had from the trade `on`.
fn Model.is_true_shift_reason(self, id: Int, on: Int, shift: Int) -> Bool {
  (source, brought) = @last_move(@made[id].stood, shift) else return false
  source == on
    and not brought.is_final
    and @made[id].handovers.any(given => given.shift == shift and given.from == brought.to)
}

// The trade gave the doctor a shift while the one that's named kept them free of another, and
// having that one back can make the difference between being rested and breaking the rule. `lately`
// lists the trades that stood before this cancellation.
fn Model.is_true_rest_reason(self, id: Int, named: RestReliance, rule: Str, lately: [Int]) -> Bool {
  (doctor, freed) = (Int(named.doctor), Int(named.freed))
  taken = @made[id].handovers.first_where(handover => handover.to == doctor) else return false
  if @freed_by(id, doctor, freed) != Int(named.on) or taken.is_final { return false }

  had = worked_by(doctor, @made[id].holders)
  later = lately.filter(other => other > id)
  now = @holders()
  kept = had.filter(shift => now[shift] == doctor and @last_move(later, shift) is none)
  back = @lost_since(id).filter(lost => lost.from == doctor).map(lost => lost.shift)

  // A shift that they took later, and has begun, may be too much whatever comes back. Then the one
  // that's named only has to be part of a breach.
  begun = @begun_by(doctor).filter(shift => shift != freed)
  if not @is_rested(Set.of(kept + begun + [taken.shift]).keys()) {
    return broken_rules(@published, Set.of(had + back + begun).keys()).any(broken => {
      broken.rule == rule and broken.shifts.has(taken.shift) and broken.shifts.has(freed)
    })
  }

  // Each way to be rested with the shift that they took, those they've kept, and some of the
  // others.
  var rested: List<List<Int>> = [Set.of(kept + [taken.shift]).keys()]
  for shift in Set.of(had + back + begun).difference(Set.of(kept + [taken.shift, freed])) {
    rested += rested.map(shifts => shifts + [shift]).filter(shifts => @is_rested(shifts))
  }

  rested
    .flat_map(shifts => broken_rules(@published, shifts + [freed]))
    .any(broken => broken.rule == rule and broken.shifts.has(taken.shift))
}

// If these trades stood, the shift that this one gave the doctor would break the rule, along with
// the one that it relied on being free of. Unlike `is_true_rest_reason`, this counts what they took
// later.
fn Model.is_true_if_put_back(self, id: Int, trades: [Int], named: RestReliance, rule: Str) -> Bool {
  (doctor, freed) = (Int(named.doctor), Int(named.freed))
  taken = @made[id].handovers.first_where(handover => handover.to == doctor) else return false
  @reliances(id).has((Int(named.on), doctor, freed))
    and not taken.is_final
    and broken_rules(@published, worked_by(doctor, @holders_with(trades))).any(broken => {
      broken.rule == rule and broken.shifts.has(taken.shift) and broken.shifts.has(freed)
    })
}
