// Puts each step of a history to the ledger and to its model, and expects them to agree.
import ./ledger { Ledger, Refusal }
import ./ledger_model { Consequences, Handover, Made, Model, breaches, first_holders, worked_by }
import ./record { RestReliance }
import ./requests { Deal }
import ./rest_model { broken_rules, busiest_week, hour, is_rested }
import ./roster { DoctorId, Roster, ShiftId }

pub type Step =
  | swap(u8, u8)
  | favor(shift: u8, taker: u8)
  | confirm(u8)
  | cancel(u8)
  | wait(is_early: Bool)

pub data Tally {
  fallen: Int = 0,    // Trades that fell with another.
  needless: Int = 0,  // Those that fell for rest, and could be put back by themselves.
  put_back: Int = 0,  // Cancellations that put a trade back.
  refused: Int = 0,   // Cancellations that didn't go through for rest.
  halved: Int = 0,    // Swaps that fell with another trade after one of their shifts had begun.
  blocked: Int = 0,   // Cancellations that would have brought a confirmed trade down.
}

pub fn play(published: Roster, steps: [Step]) -> Tally {
  var book = Ledger.new(published), model = Model { published }, tally = Tally {}
  count = published.shifts.size
  has_breach = not breaches(published, first_holders(published)).is_empty()
  for step in steps {
    before = copy model.standing
    held = book.position().holders
    match step {
      :swap(first, second) => {
        other = Int(second) % count
        try_trade(edit book, edit model, Int(first) % count, model.holders()[other], other)
      }
      :favor(shift, taker) => try_trade(
        edit book,
        edit model,
        Int(shift) % count,
        Int(taker) % published.doctors.size,
        none,
      )
      :confirm(which) => confirm(edit book, edit model, Int(which) % (model.made.size + 1))
      :cancel(which) => if not model.standing.is_empty() {
        id = model.standing[Int(which) % model.standing.size]
        cancel(edit book, edit model, id, edit tally)
      }
      :wait(is_early) => wait(edit book, edit model, is_early)
    }

    // With no clock, only a breach in the published roster is a reason to refuse a cancellation.
    expect tally.refused == 0 or has_breach or model.now is not none
    expect model.works(model.standing, before)
    expect model.confirmed.all(id => model.standing.has(id))
    expect_same_position(book, model)
    for shift, holder in book.position().holders {
      if holder == held[shift] { continue }
      expect not model.has_begun(shift)
      expect busiest_week(published, worked_by(Int(holder), model.holders()), shift) <= 72 * hour
    }
  }

  tally
}

fn expect_same_position(book: Ledger, model: Model) {
  now = book.position()
  owed = model.owed()
  expect now.holders.map(doctor => Int(doctor)) == model.holders()
  for debtor, _ in model.published.doctors {
    for creditor, _ in model.published.doctors {
      expect now.favors.owed(DoctorId(debtor), DoctorId(creditor))
        == (owed.get((debtor, creditor)) else 0)
    }
  }
}

// Moves the clock on to when the next shift starts, or to a minute before.
fn wait(edit book: Ledger, edit model: Model, is_early: Bool) {
  starts = model.published.shifts.map(shift => shift.starts.moment)
  next = starts.filter(start => model.now is not some(now) or now < start).min() else return
  moment = if is_early { next - 1m } else { next }
  book.set_clock(moment)
  model.now = moment
  for id in model.standing {
    for edit handover in model.made[id].handovers {
      if starts[handover.shift] <= moment { handover.is_final = true }
    }
  }
}

fn try_trade(edit book: Ledger, edit model: Model, shift: Int, taker: Int, in_return: Int?) {
  giver = model.holders()[shift]
  var handovers: List<Handover> = [Handover { shift, from: giver, to: taker }]
  if in_return is some(other) {
    handovers.push(Handover { shift: other, from: taker, to: giver })
  }

  id = model.made.size
  model.made.push(Made { handovers, stood: model.standing, now: model.now })
  with_it = model.standing + [id]
  is_good = giver != taker and model.works(with_it, model.standing) and handovers.all(handover => {
    not model.has_begun(handover.shift)
      and model.is_rested(worked_by(handover.to, model.holders_with(with_it)))
  })

  if is_good {
    model.standing.push(id)
    model.made[id].holders = model.holders()
  } else {
    _ = model.made.pop()
  }

  deal = Deal {
    name: "T{id}",
    giver: DoctorId(giver),
    shift: ShiftId(shift),
    taker: DoctorId(taker),
    in_return: in_return.map(other => ShiftId(other)),
  }

  if not is_good {
    expect book.trade(deal) fails Refusal(_)
    return
  }

  expect book.trade(deal) == id
  recorded = book.record.trades[id].for_rest
  expect recorded.map(each => (Int(each.on), Int(each.doctor), Int(each.freed))).sorted()
    == model.reliances(id).sorted()
}

fn confirm(edit book: Ledger, edit model: Model, id: Int) {
  if model.standing.has(id) {
    book.confirm("T{id}")
    model.confirmed.push_unique(id)
  } else {
    expect book.confirm("T{id}") fails :not_in_force(_)
  }
}

fn cancel(edit book: Ledger, edit model: Model, id: Int, edit tally: Tally) {
  if model.confirmed.has(id) {
    expect book.cancel("T{id}") fails :is_confirmed(_)
    return
  }

  if model.made[id].handovers.all(handover => handover.is_final) {
    expect book.cancel("T{id}") fails :all_begun(_)
    return
  }

  Consequences { left, for_rest, took_back, unrested } = model.after_canceling(id)

  // Where a fall was taken back, the model can't tell which of these would be put back.
  at_risk = model.confirmed.filter(other => not left.has(other)).sorted().map(other => "T{other}")
  fallen = book.cancel("T{id}") catch Refusal(refusal) {
    match refusal {
      :leaves_short(doctor, rule) => {
        // The doctor who's named is short in the end, and no trade could be put back to mend that.
        expect unrested.any(found => found.0 == Int(doctor) and found.1 == rule)
        expect not model.could_put_back(id, for_rest)
        tally.refused += 1
      }
      :undoes_confirmed(name) => {
        expect unrested.is_empty() or took_back
        expect if took_back { at_risk.has(name) } else { at_risk.first() == name }
        tally.blocked += 1
      }
      else => panic("that's no reason to refuse this cancellation")
    }

    return
  }

  undone = fallen.map(other => Int(other))
  expect undone.has(id) and model.standing.has(id)
  expect undone.all(other => model.standing.has(other))
  lost_rest = undone.filter(other => book.fates[other] is :undone(:lost_rest(_, _), _))
  expect not model.could_put_back(id, lost_rest)
  lately = copy model.standing
  model.standing.retain(other => not undone.has(other))

  // Only a fall that was taken back can have brought down a trade that may then be put back.
  expect unrested.is_empty() or model.standing != left
  if model.standing != left {
    expect took_back and left.all(other => model.standing.has(other))
    tally.put_back += 1
  }

  for other in undone.filter(other => other != id) {
    tally.fallen += 1
    expect not model.made[other].handovers.all(handover => handover.is_final)
    if model.made[other].handovers.any(handover => handover.is_final) { tally.halved += 1 }

    :undone(cause, _) = book.fates[other] else panic("this trade should have been undone")

    // Once others have been put back, it's the roster as it ends that can keep a trade undone.
    ways_back = [model.standing + [other], model.with_back(book, undone, other)]
    is_left_out = model.standing != left
      and cause is :lost_rest(lost, broken)
      and ways_back.any(trades => model.would_break(other, trades, lost, broken))
    expect match cause {
      :lost_shift(on, shift) =>
        not model.standing.has(on) and model.got_shift_by(other, on, Int(shift))
      :lost_rest(named, rule) => not model.standing.has(named.on)
        and (is_left_out or model.got_rest_by(other, named, rule, lately))
      :canceled => false
    }

    // Nobody loses a trade for rest if everyone would be rested with it.
    if cause is :lost_rest(_, _) {
      expect not model.works(model.with_back(book, undone, other), lately)
    }

    if model.relied_for_shift(other) { continue }
    expect is_left_out or model.relied_for_rest(other)
    if model.works((model.standing + [other]).sorted(), lately) { tally.needless += 1 }
  }
}

// What would stand if one of these trades were put back, with those whose fall is put down to it.
fn Model.with_back(self, book: Ledger, undone: [Int], first: Int) -> List<Int> {
  var trades = @standing + [first]
  for id in undone {
    if book.fates[id] is :undone(cause, _)
        and cause is :lost_shift(on, _) | :lost_rest(RestReliance { on, .. }, _)
        and trades.has(on)
        and @has_shifts(id, trades) {
      trades.push(id)
    }
  }

  trades.sorted()
}

// The handovers that stood when a trade was made, and have been undone since.
fn Model.lost_since(self, id: Int) -> List<Handover> {
  @made[id].stood
    .filter(other => not @standing.has(other))
    .flat_map(other => @made[other].handovers)
    .filter(handover => not handover.is_final)
}

fn Model.relied_for_shift(self, id: Int) -> Bool {
  lost = @lost_since(id)
  @made[id].handovers.any(handover => {
    lost.any(earlier => earlier.shift == handover.shift and earlier.to == handover.from)
  })
}

fn Model.begun_by(self, doctor: Int) -> List<Int> {
  worked_by(doctor, @holders()).filter(shift => @has_begun(shift))
}

// Whether the trade would have been refused if its takers still had the shifts that they'd lost,
// and had had their begun shifts all along.
fn Model.relied_for_rest(self, id: Int) -> Bool {
  holders = @made[id].holders
  @made[id].handovers.any(handover => {
    back = @lost_since(id).filter(earlier => earlier.from == handover.to).map(lost => lost.shift)
    not is_rested(
      @published,
      Set.of(worked_by(handover.to, holders) + back + @begun_by(handover.to)).keys(),
    )
  })
}

// The trade gave away this shift, which its giver had from the trade `on`.
fn Model.got_shift_by(self, id: Int, on: Int, shift: Int) -> Bool {
  (source, brought) = @last_move(@made[id].stood, shift) else return false
  source == on
    and not brought.is_final
    and @made[id].handovers.any(given => given.shift == shift and given.from == brought.to)
}

// The trade gave the doctor a shift while the one that's named kept them free of another, and
// having that one back can make the difference between being rested and breaking the rule. `lately`
// lists the trades that stood before this cancellation.
fn Model.got_rest_by(self, id: Int, named: RestReliance, rule: Str, lately: [Int]) -> Bool {
  (doctor, freed) = (Int(named.doctor), Int(named.freed))
  taken = @made[id].handovers.first_where(handover => handover.to == doctor) else return false
  if @freed_by(id, doctor, freed) != Int(named.on) or taken.is_final { return false }

  had = worked_by(doctor, @made[id].holders)
  later = lately.filter(other => other > id)
  now = @holders()
  kept = had.filter(shift => now[shift] == doctor and @last_move(later, shift) is none)
  back = @lost_since(id).filter(lost => lost.from == doctor).map(lost => lost.shift)

  // A shift that they took later, and has begun, may be too much whatever comes back. Then the one
  // that's named only has to be part of a breach.
  begun = @begun_by(doctor).filter(shift => shift != freed)
  if not @is_rested(Set.of(kept + begun + [taken.shift]).keys()) {
    return broken_rules(@published, Set.of(had + back + begun).keys()).any(broken => {
      broken.rule == rule and broken.shifts.has(taken.shift) and broken.shifts.has(freed)
    })
  }

  // Each way to be rested with the shift that they took, those they've kept, and some of the
  // others.
  var rested: List<List<Int>> = [Set.of(kept + [taken.shift]).keys()]
  for shift in Set.of(had + back + begun).difference(Set.of(kept + [taken.shift, freed])) {
    rested += rested.map(shifts => shifts + [shift]).filter(shifts => @is_rested(shifts))
  }

  rested
    .flat_map(shifts => broken_rules(@published, shifts + [freed]))
    .any(broken => broken.rule == rule and broken.shifts.has(taken.shift))
}

// If these trades stood, the shift that this one gave the doctor would break the rule, along with
// the one that it relied on being free of. Unlike `got_rest_by`, this counts what they took later.
fn Model.would_break(self, id: Int, trades: [Int], named: RestReliance, rule: Str) -> Bool {
  (doctor, freed) = (Int(named.doctor), Int(named.freed))
  taken = @made[id].handovers.first_where(handover => handover.to == doctor) else return false
  @reliances(id).has((Int(named.on), doctor, freed))
    and not taken.is_final
    and broken_rules(@published, worked_by(doctor, @holders_with(trades))).any(broken => {
      broken.rule == rule and broken.shifts.has(taken.shift) and broken.shifts.has(freed)
    })
}
