// Checks the ledger against the spec's own words, on generated histories in small, crowded wards.
// The model has its own rest rules, and never goes by the ledger's record of reliance. It only
// reads that, and the reason that's given for each fall, to judge them.
import random
import ./helpers { ward }
import ./ledger { Ledger, Refusal }
import ./record { RestReliance }
import ./requests { Deal }
import ./rest_model { Broken, broken_rules, busiest_week, day, hour, is_rested, shift_near, week }
import ./roster { Doctor, DoctorId, Roster, Shift, ShiftId }

fn crowded_ward() -> Roster {
  ward([
    "ann sat1-day sun1-night sat2-night",
    "bob sat1-night sun2-day sat4-day",
    "cat sun1-day sat3-day sun3-day",
    "dan sat2-day sat3-night",
    "eve",
    "fay sat4-night",
    "gus sun4-day",
  ])
}

fn busy_week() -> Roster {
  ward([
    "ann mon1-day-a tue1-day-a wed1-day-a thu1-day-a fri1-day-a sat1-day-a",
    "bob tue1-day-b wed1-day-b thu1-day-b sat1-day-b sun1-day-b",
    "cat mon1-day-c tue1-day-c fri1-day-c sat1-day-c sun1-day-c",
    "dan mon1-day-d wed1-day-d thu1-day-d fri1-day-d sun1-day-d",
  ])
}

// Shifts of 1 to 48 hours, over either nine days or four weekends. The first `overworked` doctors
// are rostered with no regard for rest, until they lack it.
fn mixed_ward(edit rng: random.Rng, overworked: Int) -> Roster {
  var published = Roster.new()
  for name in ["ann", "bob", "cat", "dan"] { published.add_doctor(Doctor { name, grade: "F2" }) }

  is_weekends = rng.chance(0.5)
  for number in 0..24 {
    date = if is_weekends {
      rng.below(4) * week + rng.between(4, 6) * day
    } else {
      rng.below(9) * day
    }

    hours = [1, 4, 9, 12, 13, 24, 25, 48][rng.below(8)]
    shift = shift_near(edit rng, "s{number}", date + rng.below(6) * 4 * hour, hours)

    doctor = rng.below(4)
    var larger = copy published
    larger.add_shift(Shift { ..shift, rostered: DoctorId(doctor) })
    judged = if doctor < overworked { published } else { larger }
    if is_rested(judged, worked_by(doctor, first_holders(judged))) { published = larger }
  }

  published
}

fn first_holders(published: Roster) -> List<Int> {
  published.shifts.map(shift => Int(shift.rostered))
}

fn worked_by(doctor: Int, holders: [Int]) -> List<Int> {
  var shifts = List<Int>()
  for shift, holder in holders {
    if holder == doctor { shifts.push(shift) }
  }

  shifts
}

fn has_started(published: Roster, now: Moment?, shift: Int) -> Bool {
  moment = now else return false
  not (moment < published.shifts[shift].starts.moment)
}

fn open_breaches(published: Roster, now: Moment?, shifts: [Int]) -> List<Broken> {
  broken_rules(published, shifts)
    .filter(broken => not broken.shifts.all(shift => has_started(published, now, shift)))
}

// Each doctor who lacks rest, with each rule that's broken and each shift that has a part in that.
// Given the time, it leaves out the breaches that have wholly begun.
fn breaches(published: Roster, holders: [Int], now: Moment? = none) -> Set<(Int, Text, Int)> {
  var found = Set<(Int, Text, Int)>()
  for doctor, _ in published.doctors {
    for broken in open_breaches(published, now, worked_by(doctor, holders)) {
      for shift in broken.shifts { found.add((doctor, broken.rule, shift)) }
    }
  }

  found
}

// It's final if its trade stood when the shift began.
data Handover { shift: Int, from: Int, to: Int, is_final: Bool = false }

// `stood` lists the trades that stood when this one was made, and `holders` is how it left things.
data Made { handovers: List<Handover>, stood: List<Int>, now: Moment?, holders: List<Int> = [] }

type Model {
  published: Roster,
  made: List<Made> = [],
  standing: List<Int> = [],
  confirmed: List<Int> = [],
  now: Moment? = none,
}

fn Model.has_begun(self, shift: Int) -> Bool { has_started(@published, @now, shift) }

fn Model.is_rested(self, shifts: [Int]) -> Bool {
  open_breaches(@published, @now, shifts).is_empty()
}

// Makes these trades, and the handovers that are final, in order. It's none if someone would give a
// shift that they don't have.
fn Model.holders_after(self, trades: [Int]) -> List<Int>? {
  var holders = first_holders(@published)
  for id, made in @made {
    for handover in made.handovers {
      if not handover.is_final and not trades.has(id) { continue }
      if holders[handover.shift] != handover.from { return none }
      holders[handover.shift] = handover.to
    }
  }

  holders
}

// Whether these trades could stand in place of `before`. The only breaches that they may leave are
// those that were there already, so a ward that's rested has to stay so.
fn Model.works(self, trades: [Int], before: [Int]) -> Bool {
  holders = @holders_after(trades) else return false
  for shift, holder in holders {
    if @published.doctors[holder].grade != @published.shifts[shift].grade { return false }
  }

  found = breaches(@published, holders)
  found.is_empty() or breaches(@published, @holders_with(before)).has_all(found)
}

fn Model.holders_with(self, trades: [Int]) -> List<Int> {
  @holders_after(trades) else panic("these trades work")
}

fn Model.holders(self) -> List<Int> { @holders_with(@standing) }

// Each favor that stands is owed, as is what's final of each trade that doesn't. Those between two
// doctors cancel out.
fn Model.owed(self) -> Map<(Int, Int), Int> {
  var owed = Map<(Int, Int), Int>()
  for id, made in @made {
    if made.handovers.filter(handover => handover.is_final or @standing.has(id)) is [favor] {
      owed.get_or_insert((favor.from, favor.to), 0) += 1
      owed.get_or_insert((favor.to, favor.from), 0) -= 1
    }
  }

  owed
}

// The handovers that stood when a trade was made, and have been undone since.
fn Model.lost_since(self, id: Int) -> List<Handover> {
  @made[id].stood
    .filter(other => not @standing.has(other))
    .flat_map(other => @made[other].handovers)
    .filter(handover => not handover.is_final)
}

fn Model.relied_for_shift(self, id: Int) -> Bool {
  lost = @lost_since(id)
  @made[id].handovers.any(handover => {
    lost.any(earlier => earlier.shift == handover.shift and earlier.to == handover.from)
  })
}

fn Model.begun_by(self, doctor: Int) -> List<Int> {
  worked_by(doctor, @holders()).filter(shift => @has_begun(shift))
}

// Whether the trade would have been refused if its takers still had the shifts that they'd lost,
// and had had their begun shifts all along.
fn Model.relied_for_rest(self, id: Int) -> Bool {
  holders = @made[id].holders
  @made[id].handovers.any(handover => {
    back = @lost_since(id).filter(earlier => earlier.from == handover.to).map(lost => lost.shift)
    not is_rested(
      @published,
      Set.of(worked_by(handover.to, holders) + back + @begun_by(handover.to)).keys(),
    )
  })
}

// The latest of these trades to move a shift, and how it moved it.
fn Model.last_move(self, trades: [Int], shift: Int) -> (Int, Handover)? {
  for id in reverse trades {
    for handover in @made[id].handovers {
      if handover.shift == shift { return (id, handover) }
    }
  }

  none
}

// The trade gave away this shift, which its giver had from the trade `on`.
fn Model.got_shift_by(self, id: Int, on: Int, shift: Int) -> Bool {
  (source, brought) = @last_move(@made[id].stood, shift) else return false
  source == on
    and not brought.is_final
    and @made[id].handovers.any(given => given.shift == shift and given.from == brought.to)
}

// The trade that kept the doctor free of a shift when this one was made, unless that's now final.
fn Model.freed_by(self, id: Int, doctor: Int, shift: Int) -> Int? {
  theirs = @made[id].stood.filter(other => {
    @made[other].handovers.any(moved => moved.shift == shift and [moved.from, moved.to].has(doctor))
  })

  (source, away) = try @last_move(theirs, shift)
  if away.from == doctor and not away.is_final { source } else { none }
}

// The shifts that clashed with what the doctor took in this trade, supposing that all came back to
// them that still could.
fn Model.in_the_way(self, id: Int, doctor: Int) -> Set<Int> {
  made = @made[id]
  given = made.stood
    .flat_map(other => @made[other].handovers)
    .filter(moved => moved.from == doctor and not has_started(@published, made.now, moved.shift))
    .filter(moved => made.handovers.all(own => own.shift != moved.shift))
  shifts = Set.of(worked_by(doctor, made.holders) + given.map(moved => moved.shift)).keys()
  taken = made.handovers.first_where(handover => handover.to == doctor) else return Set()
  clashes = broken_rules(@published, shifts).filter(broken => broken.shifts.has(taken.shift))
  Set.of(clashes.flat_map(broken => broken.shifts).filter(shift => shift != taken.shift))
}

// When the trade was made, it relied on one that isn't among these to keep the doctor free of this
// shift.
fn Model.relied_on_undone(self, id: Int, trades: [Int], doctor: Int, freed: Int) -> Bool {
  @freed_by(id, doctor, freed) is some(source)
    and not trades.has(source)
    and @in_the_way(id, doctor).has(freed)
}

// Each trade that a new one relies on for rest, with the doctor and the shift that it freed.
fn Model.reliances(self, id: Int) -> List<(Int, Int, Int)> {
  @made[id].handovers.flat_map(taken => @in_the_way(id, taken.to).filter_map(freed => {
    @freed_by(id, taken.to, freed).map(on => (on, taken.to, freed))
  }))
}

// The trade gave the doctor a shift while the one that's named kept them free of another, and
// having that one back can make the difference between being rested and breaking the rule. `lately`
// lists the trades that stood before this cancellation.
fn Model.got_rest_by(self, id: Int, named: RestReliance, rule: Str, lately: [Int]) -> Bool {
  (doctor, freed) = (Int(named.doctor), Int(named.freed))
  taken = @made[id].handovers.first_where(handover => handover.to == doctor) else return false
  if @freed_by(id, doctor, freed) != Int(named.on) or taken.is_final { return false }

  had = worked_by(doctor, @made[id].holders)
  later = lately.filter(other => other > id)
  now = @holders()
  kept = had.filter(shift => now[shift] == doctor and @last_move(later, shift) is none)
  back = @lost_since(id).filter(lost => lost.from == doctor).map(lost => lost.shift)

  // A shift that they took later, and has begun, may be too much whatever comes back. Then the one
  // that's named only has to be part of a breach.
  begun = @begun_by(doctor).filter(shift => shift != freed)
  if not @is_rested(Set.of(kept + begun + [taken.shift]).keys()) {
    return broken_rules(@published, Set.of(had + back + begun).keys()).any(broken => {
      broken.rule == rule and broken.shifts.has(taken.shift) and broken.shifts.has(freed)
    })
  }

  // Each way to be rested with the shift that they took, those they've kept, and some of the
  // others.
  var rested: List<List<Int>> = [Set.of(kept + [taken.shift]).keys()]
  for shift in Set.of(had + back + begun).difference(Set.of(kept + [taken.shift, freed])) {
    rested += rested.map(shifts => shifts + [shift]).filter(shifts => @is_rested(shifts))
  }

  rested
    .flat_map(shifts => broken_rules(@published, shifts + [freed]))
    .any(broken => broken.rule == rule and broken.shifts.has(taken.shift))
}

// If these trades stood, the shift that this one gave the doctor would break the rule, along with
// the one that it relied on being free of. Unlike `got_rest_by`, this counts what they took later.
fn Model.would_break(self, id: Int, trades: [Int], named: RestReliance, rule: Str) -> Bool {
  (doctor, freed) = (Int(named.doctor), Int(named.freed))
  taken = @made[id].handovers.first_where(handover => handover.to == doctor) else return false
  @reliances(id).has((Int(named.on), doctor, freed))
    and not taken.is_final
    and broken_rules(@published, worked_by(doctor, @holders_with(trades))).any(broken => {
      broken.rule == rule and broken.shifts.has(taken.shift) and broken.shifts.has(freed)
    })
}

// Each shift that the trade gave away has begun, was rostered to its giver, or came by one of these
// trades.
fn Model.has_shifts(self, id: Int, trades: [Int]) -> Bool {
  @made[id].handovers.all(handover => {
    handover.is_final
      or @last_move(@made[id].stood, handover.shift) is not some((source, _))
      or trades.has(source)
  })
}

// What would stand without these trades, and without those that passed their shifts on.
fn Model.without(self, undone: [Int]) -> List<Int> {
  var left = List<Int>()
  for id in @standing {
    if @has_shifts(id, left) and not undone.has(id) { left.push(id) }
  }

  left
}

// `relied` says whether the trade relied on an undone one for the rest that's lacking.
data TooMuch { trade: Int, relied: Bool }

// Of these trades, the one that first gave the doctor too much. It's none if the shifts that
// they've had all along, which include any that have begun, are already too much.
fn Model.one_too_many(self, trades: [Int], doctor: Int) -> TooMuch? {
  got = worked_by(doctor, @holders_with(trades)).map(shift => {
    (if @has_begun(shift) { none } else { @last_move(trades, shift).map(last => last.0) }, shift)
  })

  var shifts = List<Int>()
  for (trade, shift) in got.sorted_by(each => each.0 else -1) {
    shifts.push(shift)
    too_much = Set.of(open_breaches(@published, @now, shifts).flat_map(broken => broken.shifts))
    if too_much.is_empty() { continue }

    id = try trade
    relied = too_much.any(freed => @relied_on_undone(id, trades, doctor, freed))
    return TooMuch { trade: id, relied }
  }

  panic("this doctor lacks rest")
}

// Where a cancellation leads by the order that NOTES.md gives, before any trade is put back.
data Consequences {
  left: List<Int>,                  // The trades that stand.
  for_rest: List<Int>,              // Those that fell for rest.
  took_back: Bool,                  // Whether a fall was taken back on the way.
  unrested: Set<(Int, Text, Int)>,  // The breaches of each doctor whom it leaves short.
}

fn Model.after_canceling(self, id: Int) -> Consequences {
  tolerated = breaches(@published, @holders())
  var for_rest = List<Int>(), took_back = false
  loop {
    left = @without(for_rest + [id])
    var unrested = breaches(@published, @holders_with(left), @now)
    short = Set.of(unrested.difference(tolerated).map(found => found.0))
    unrested.retain(found => short.has(found.0))

    too_much = short.filter_map(doctor => @one_too_many(left, doctor))
    expect too_much.all(each => each.relied) or @now is not none
    earliest = too_much.filter(each => each.relied).map(each => each.trade).min()
      else return Consequences { left, for_rest, took_back, unrested }

    if for_rest.any(other => other > earliest) { took_back = true }
    for_rest = for_rest.filter(other => other < earliest) + [earliest]
  }
}

// Whether a trade that's not among those `left` would still have cause to fall if `trades` stood.
// Either it relied on none that came back, or it would be part of a breach with a shift that it
// relied on an undone one to be free of.
fn Model.falls_anyway(self, id: Int, left: [Int], trades: [Int], with_it: [Int]) -> Bool {
  shifts = List.filled_by(@published.shifts.size, shift => shift)
  gains_nothing = @made[id].handovers.all(taken => shifts.all(freed => {
    @relied_on_undone(id, left, taken.to, freed) == @relied_on_undone(id, trades, taken.to, freed)
  }))

  gains_nothing or @made[id].handovers.any(taken => {
    if taken.is_final or @last_move(with_it, taken.shift).map(last => last.0) != id { return false }
    broken_rules(@published, worked_by(taken.to, @holders_with(with_it))).any(broken => {
      broken.shifts.has(taken.shift)
        and broken.shifts.any(freed => @relied_on_undone(id, trades, taken.to, freed))
    })
  })
}

// Whether any group of the trades that fall for rest when this one is canceled could be put back.
fn Model.could_put_back(self, id: Int, for_rest: [Int]) -> Bool {
  left = @without(for_rest + [id])
  var groups: List<List<Int>> = [[]]
  for other in for_rest { groups += groups.map(group => group + [other]) }
  groups[1..].any(back => {
    down = for_rest.filter(other => not back.has(other))
    trades = @without(down + [id])
    @works(trades, @standing) and down.all(other => {
      @falls_anyway(other, left, trades, @without(down.filter(each => each != other) + [id]))
    })
  })
}

pub type Step =
  | swap(u8, u8)
  | favor(shift: u8, taker: u8)
  | confirm(u8)
  | cancel(u8)
  | wait(is_early: Bool)

// Moves the clock on to when the next shift starts, or to a minute before.
fn wait(edit book: Ledger, edit model: Model, is_early: Bool) {
  starts = model.published.shifts.map(shift => shift.starts.moment)
  next = starts.filter(start => model.now is not some(now) or now < start).min() else return
  moment = if is_early { next - 1m } else { next }
  book.set_clock(moment)
  model.now = moment
  for id in model.standing {
    for edit handover in model.made[id].handovers {
      if starts[handover.shift] <= moment { handover.is_final = true }
    }
  }
}

fn try_trade(edit book: Ledger, edit model: Model, shift: Int, taker: Int, in_return: Int?) {
  giver = model.holders()[shift]
  var handovers: List<Handover> = [Handover { shift, from: giver, to: taker }]
  if in_return is some(other) {
    handovers.push(Handover { shift: other, from: taker, to: giver })
  }

  id = model.made.size
  model.made.push(Made { handovers, stood: model.standing, now: model.now })
  with_it = model.standing + [id]
  is_good = giver != taker and model.works(with_it, model.standing) and handovers.all(handover => {
    not model.has_begun(handover.shift)
      and model.is_rested(worked_by(handover.to, model.holders_with(with_it)))
  })

  if is_good {
    model.standing.push(id)
    model.made[id].holders = model.holders()
  } else {
    _ = model.made.pop()
  }

  deal = Deal {
    name: "T{id}",
    giver: DoctorId(giver),
    shift: ShiftId(shift),
    taker: DoctorId(taker),
    in_return: in_return.map(other => ShiftId(other)),
  }

  if not is_good {
    expect book.trade(deal) fails Refusal(_)
    return
  }

  expect book.trade(deal) == id
  recorded = book.record.trades[id].for_rest
  expect recorded.map(each => (Int(each.on), Int(each.doctor), Int(each.freed))).sorted()
    == model.reliances(id).sorted()
}

fn confirm(edit book: Ledger, edit model: Model, id: Int) {
  if model.standing.has(id) {
    book.confirm("T{id}")
    model.confirmed.push_unique(id)
  } else {
    expect book.confirm("T{id}") fails :not_in_force(_)
  }
}

pub data Tally {
  fallen: Int = 0,    // Trades that fell with another.
  needless: Int = 0,  // Those that fell for rest, and could be put back by themselves.
  put_back: Int = 0,  // Cancellations that put a trade back.
  refused: Int = 0,   // Cancellations that didn't go through for rest.
  halved: Int = 0,    // Swaps that fell with another trade after one of their shifts had begun.
  blocked: Int = 0,   // Cancellations that would have brought a confirmed trade down.
}

// What would stand if one of these trades were put back, with those whose fall is put down to it.
fn Model.with_back(self, book: Ledger, undone: [Int], first: Int) -> List<Int> {
  var trades = @standing + [first]
  for id in undone {
    if book.fates[id] is :undone(cause, _)
        and cause is :lost_shift(on, _) | :lost_rest(RestReliance { on, .. }, _)
        and trades.has(on)
        and @has_shifts(id, trades) {
      trades.push(id)
    }
  }

  trades.sorted()
}

fn cancel(edit book: Ledger, edit model: Model, id: Int, edit tally: Tally) {
  if model.confirmed.has(id) {
    expect book.cancel("T{id}") fails :is_confirmed(_)
    return
  }

  if model.made[id].handovers.all(handover => handover.is_final) {
    expect book.cancel("T{id}") fails :all_begun(_)
    return
  }

  Consequences { left, for_rest, took_back, unrested } = model.after_canceling(id)

  // Where a fall was taken back, the model can't tell which of these would be put back.
  at_risk = model.confirmed.filter(other => not left.has(other)).sorted().map(other => "T{other}")
  fallen = book.cancel("T{id}") catch Refusal(refusal) {
    match refusal {
      :leaves_short(doctor, rule) => {
        // The doctor who's named is short in the end, and no trade could be put back to mend that.
        expect unrested.any(found => found.0 == Int(doctor) and found.1 == rule)
        expect not model.could_put_back(id, for_rest)
        tally.refused += 1
      }
      :undoes_confirmed(name) => {
        expect unrested.is_empty() or took_back
        expect if took_back { at_risk.has(name) } else { at_risk.first() == name }
        tally.blocked += 1
      }
      else => panic("that's no reason to refuse this cancellation")
    }

    return
  }

  undone = fallen.map(other => Int(other))
  expect undone.has(id) and model.standing.has(id)
  expect undone.all(other => model.standing.has(other))
  lost_rest = undone.filter(other => book.fates[other] is :undone(:lost_rest(_, _), _))
  expect not model.could_put_back(id, lost_rest)
  lately = copy model.standing
  model.standing.retain(other => not undone.has(other))

  // Only a fall that was taken back can have brought down a trade that may then be put back.
  expect unrested.is_empty() or model.standing != left
  if model.standing != left {
    expect took_back and left.all(other => model.standing.has(other))
    tally.put_back += 1
  }

  for other in undone.filter(other => other != id) {
    tally.fallen += 1
    expect not model.made[other].handovers.all(handover => handover.is_final)
    if model.made[other].handovers.any(handover => handover.is_final) { tally.halved += 1 }

    :undone(cause, _) = book.fates[other] else panic("this trade should have been undone")

    // Once others have been put back, it's the roster as it ends that can keep a trade undone.
    ways_back = [model.standing + [other], model.with_back(book, undone, other)]
    is_left_out = model.standing != left
      and cause is :lost_rest(lost, broken)
      and ways_back.any(trades => model.would_break(other, trades, lost, broken))
    expect match cause {
      :lost_shift(on, shift) =>
        not model.standing.has(on) and model.got_shift_by(other, on, Int(shift))
      :lost_rest(named, rule) => not model.standing.has(named.on)
        and (is_left_out or model.got_rest_by(other, named, rule, lately))
      :canceled => false
    }

    // Nobody loses a trade for rest if everyone would be rested with it.
    if cause is :lost_rest(_, _) {
      expect not model.works(model.with_back(book, undone, other), lately)
    }

    if model.relied_for_shift(other) { continue }
    expect is_left_out or model.relied_for_rest(other)
    if model.works((model.standing + [other]).sorted(), lately) { tally.needless += 1 }
  }
}

fn expect_same_position(book: Ledger, model: Model) {
  now = book.position()
  owed = model.owed()
  expect now.holders.map(doctor => Int(doctor)) == model.holders()
  for debtor, _ in model.published.doctors {
    for creditor, _ in model.published.doctors {
      expect now.favors.owed(DoctorId(debtor), DoctorId(creditor))
        == (owed.get((debtor, creditor)) else 0)
    }
  }
}

pub fn play(published: Roster, steps: [Step]) -> Tally {
  var book = Ledger.new(published), model = Model { published }, tally = Tally {}
  count = published.shifts.size
  has_breach = not breaches(published, first_holders(published)).is_empty()
  for step in steps {
    before = copy model.standing
    held = book.position().holders
    match step {
      :swap(first, second) => {
        other = Int(second) % count
        try_trade(edit book, edit model, Int(first) % count, model.holders()[other], other)
      }
      :favor(shift, taker) => try_trade(
        edit book,
        edit model,
        Int(shift) % count,
        Int(taker) % published.doctors.size,
        none,
      )
      :confirm(which) => confirm(edit book, edit model, Int(which) % (model.made.size + 1))
      :cancel(which) => if not model.standing.is_empty() {
        id = model.standing[Int(which) % model.standing.size]
        cancel(edit book, edit model, id, edit tally)
      }
      :wait(is_early) => wait(edit book, edit model, is_early)
    }

    // With no clock, only a breach in the published roster is a reason to refuse a cancellation.
    expect tally.refused == 0 or has_breach or model.now is not none
    expect model.works(model.standing, before)
    expect model.confirmed.all(id => model.standing.has(id))
    expect_same_position(book, model)
    for shift, holder in book.position().holders {
      if holder == held[shift] { continue }
      expect not model.has_begun(shift)
      expect busiest_week(published, worked_by(Int(holder), model.holders()), shift) <= 72 * hour
    }
  }

  tally
}

test "any history keeps the spec's rules" (steps: List<Step>) {
  _ = play(crowded_ward(), steps)
  _ = play(busy_week(), steps)
}

// Generated lists are short, and it takes many trades to build up a tangle.
fn long_history(edit rng: random.Rng) -> List<Step> {
  List.filled_by(80, _ => {
    (a, b) = (u8(rng.below(256)), u8(rng.below(256)))
    match rng.below(10) {
      0 => Step.cancel(a)
      1..=4 => Step.swap(a, b)
      else => Step.favor(a, b)
    }
  })
}

test "long histories keep the spec's rules" {
  set_time_limit(120s)
  var rng = random.new(1), fallen = 0
  for _ in 0..1000 {
    tally = play(crowded_ward(), long_history(edit rng))
    fallen += tally.fallen

    // The spec doesn't ask for this, and a rare tangle breaks it (see NOTES.md), but none of these.
    expect tally.needless == 0
  }

  expect fallen > 2000
}

test "long histories keep the spec's rules when doctors are close to 72 hours" {
  set_time_limit(120s)
  var rng = random.new(2), fallen = 0
  for _ in 0..300 { fallen += play(busy_week(), long_history(edit rng)).fallen }
  expect fallen > 300
}

test "long histories keep the spec's rules with shifts of any length" {
  set_time_limit(120s)
  var rng = random.new(3), fallen = 0
  for _ in 0..500 {
    published = mixed_ward(edit rng, 0)
    fallen += play(published, long_history(edit rng)).fallen
  }

  expect fallen > 500
}

test "long histories keep the spec's rules when the published roster already breaks a rest rule" {
  set_time_limit(120s)
  var rng = random.new(4), fallen = 0, refused = 0
  for round in 0..900 {
    published = mixed_ward(edit rng, 1 + round % 3)
    tally = play(published, long_history(edit rng))
    fallen += tally.fallen
    refused += tally.refused
  }

  expect fallen > 500 and refused > 500
}

// A long history to build up a tangle, and then another while the shifts begin.
fn timed_history(edit rng: random.Rng) -> List<Step> {
  var later = long_history(edit rng)
  for _ in 0..10 {
    later.insert(rng.below(later.size), :cancel(u8(rng.below(256))))
  }

  for _ in 0..rng.between(2, 16) {
    later.insert(rng.below(1 + rng.below(later.size)), :wait(rng.chance(0.2)))
  }

  long_history(edit rng) + later
}

test "long histories keep the spec's rules as the shifts begin" {
  set_time_limit(120s)
  var rng = random.new(6), halved = 0, refused = 0
  for round in 0..900 {
    published = match round % 6 {
      0 | 1 => crowded_ward()
      2 => busy_week()
      else => mixed_ward(edit rng, round % 3)
    }

    tally = play(published, timed_history(edit rng))
    halved += tally.halved
    refused += tally.refused
  }

  expect halved > 100 and refused > 300
}

// Each doctor works a long day for up to a week, and has a few shorter shifts on either side of
// that.
fn hard_weeks(edit rng: random.Rng) -> Roster {
  var published = Roster.new()
  for doctor, name in ["ann", "bob", "cat", "dan"] {
    published.add_doctor(Doctor { name, grade: "F2" })
    (first, days) = (rng.below(5), if doctor < 2 { rng.between(5, 7) } else { rng.below(3) })
    for date in 0..12 {
      is_long = first <= date < first + days
      if not is_long and rng.chance(0.7) { continue }

      (starts, hours) = if is_long { (8, 13) } else { (rng.between(8, 12), rng.between(1, 8)) }
      shift = shift_near(edit rng, "{name}{date}", date * day + starts * hour, hours)
      published.add_shift(Shift { ..shift, rostered: DoctorId(doctor) })
    }
  }

  published
}

test "long histories keep the spec's rules when doctors were published with over 72 hours" {
  set_time_limit(120s)
  var rng = random.new(8), refused = 0
  for _ in 0..300 {
    published = hard_weeks(edit rng)
    refused += play(published, timed_history(edit rng)).refused
  }

  expect refused > 300
}

fn with_confirmations(edit rng: random.Rng, take steps: List<Step>) -> List<Step> {
  for _ in 0..rng.between(1, 12) {
    steps.insert(rng.below(steps.size), :confirm(u8(rng.below(256))))
  }

  steps
}

test "long histories keep the spec's rules as trades are confirmed" {
  set_time_limit(120s)
  var rng = random.new(7), blocked = 0, fallen = 0
  for round in 0..600 {
    published = match round % 6 {
      0 | 1 => crowded_ward()
      2 => busy_week()
      else => mixed_ward(edit rng, round % 3)
    }

    steps = if rng.chance(0.5) { timed_history(edit rng) } else { long_history(edit rng) }
    tally = play(published, with_confirmations(edit rng, steps))
    blocked += tally.blocked
    fallen += tally.fallen
  }

  expect blocked > 100 and fallen > 500
}

// Histories that are wholly random hardly ever have a trade to put back. So these scatter other
// requests among five trades that clash with each other in turn.
test "tangled histories keep the spec's rules" {
  set_time_limit(120s)
  published = ward([
    "ann sat3-day sat4-day",
    "bob sat1-day sun3-night",
    "cat sat3-night sun2-day",
    "dan sat2-day sun1-day",
    "eve",
  ])

  var rng = random.new(5), put_back = 0
  for round in 0..1000 {
    var steps: List<Step> = [
      :swap(0, 2),
      :favor(0, 4),
      :favor(4, 0),
      :favor(6, 1),
      :swap(4, 3),
      :cancel(0),
    ]
    for step in long_history(edit rng).first_items(8) {
      steps.insert(1 + rng.below(steps.size), step)
    }

    put_back += play(published, steps).put_back

    // Just before the last cancellation, each of the first few trades is confirmed in its turn.
    last = steps.find_last_where(step => step is :cancel(_)) else panic("there's a cancellation")
    steps.insert(last, :confirm(u8(round % 6)))
    _ = play(published, steps)
  }

  expect put_back > 50
}

// Unlike those above, this tries new wards and histories under `stet test --for`.
test "a long history keeps the spec's rules in any ward" (seed: u64) {
  var rng = random.new(seed)
  published = mixed_ward(edit rng, Int(seed % 4))
  _ = play(published, long_history(edit rng))
  timed = timed_history(edit rng)
  _ = play(published, timed)
  _ = play(published, with_confirmations(edit rng, timed))
}
