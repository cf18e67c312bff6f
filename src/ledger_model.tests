// A slow, plain model of the ledger, from the spec's own words. It says which requests go through
// and which trades fall. It has its own rest rules, and never sees the ledger or its record.
import ./rest_model { Broken, broken_rules }
import ./roster { Roster }

pub fn first_holders(published: Roster) -> List<Int> {
  published.shifts.map(shift => Int(shift.rostered))
}

pub fn worked_by(doctor: Int, holders: [Int]) -> List<Int> {
  var shifts = List<Int>()
  for shift, holder in holders {
    if holder == doctor { shifts.push(shift) }
  }

  shifts
}

fn has_started(published: Roster, now: Moment?, shift: Int) -> Bool {
  moment = now else return false
  not (moment < published.shifts[shift].starts.moment)
}

fn open_breaches(published: Roster, now: Moment?, shifts: [Int]) -> List<Broken> {
  broken_rules(published, shifts)
    .filter(broken => not broken.shifts.all(shift => has_started(published, now, shift)))
}

// Each doctor who lacks rest, with each rule that's broken and each shift that has a part in that.
// Given the time, it leaves out the breaches that have wholly begun.
pub fn breaches(published: Roster, holders: [Int], now: Moment? = none) -> Set<(Int, Text, Int)> {
  var found = Set<(Int, Text, Int)>()
  for doctor, _ in published.doctors {
    for broken in open_breaches(published, now, worked_by(doctor, holders)) {
      for shift in broken.shifts { found.add((doctor, broken.rule, shift)) }
    }
  }

  found
}

// It's final if its trade stood when the shift began.
pub data Handover { shift: Int, from: Int, to: Int, is_final: Bool = false }

// `stood` lists the trades that stood when this one was made, and `holders` is how it left things.
pub data Made { handovers: List<Handover>, stood: List<Int>, now: Moment?, holders: List<Int> = [] }

pub data Model {
  published: Roster,
  made: List<Made> = [],
  standing: List<Int> = [],
  confirmed: List<Int> = [],
  now: Moment? = none,
}

pub fn Model.has_begun(self, shift: Int) -> Bool { has_started(@published, @now, shift) }

pub fn Model.is_rested(self, shifts: [Int]) -> Bool {
  open_breaches(@published, @now, shifts).is_empty()
}

// Makes these trades, and the handovers that are final, in order. It's none if someone would give a
// shift that they don't have.
fn Model.holders_after(self, trades: [Int]) -> List<Int>? {
  var holders = first_holders(@published)
  for id, made in @made {
    for handover in made.handovers {
      if not handover.is_final and not trades.has(id) { continue }
      if holders[handover.shift] != handover.from { return none }
      holders[handover.shift] = handover.to
    }
  }

  holders
}

// Whether these trades could stand in place of `before`. The only breaches that they may leave are
// those that were there already, so a ward that's rested has to stay so.
pub fn Model.works(self, trades: [Int], before: [Int]) -> Bool {
  holders = @holders_after(trades) else return false
  for shift, holder in holders {
    if @published.doctors[holder].grade != @published.shifts[shift].grade { return false }
  }

  found = breaches(@published, holders)
  found.is_empty() or breaches(@published, @holders_with(before)).has_all(found)
}

pub fn Model.holders_with(self, trades: [Int]) -> List<Int> {
  @holders_after(trades) else panic("these trades work")
}

pub fn Model.holders(self) -> List<Int> { @holders_with(@standing) }

// Each favor that stands is owed, as is what's final of each trade that doesn't. Those between two
// doctors cancel out.
pub fn Model.owed(self) -> Map<(Int, Int), Int> {
  var owed = Map<(Int, Int), Int>()
  for id, made in @made {
    if made.handovers.filter(handover => handover.is_final or @standing.has(id)) is [favor] {
      owed.get_or_insert((favor.from, favor.to), 0) += 1
      owed.get_or_insert((favor.to, favor.from), 0) -= 1
    }
  }

  owed
}

// The latest of these trades to move a shift, and how it moved it.
pub fn Model.last_move(self, trades: [Int], shift: Int) -> (Int, Handover)? {
  for id in reverse trades {
    for handover in @made[id].handovers {
      if handover.shift == shift { return (id, handover) }
    }
  }

  none
}

// The trade that kept the doctor free of a shift when this one was made, unless that's now final.
pub fn Model.freed_by(self, id: Int, doctor: Int, shift: Int) -> Int? {
  theirs = @made[id].stood.filter(other => {
    @made[other].handovers.any(moved => moved.shift == shift and [moved.from, moved.to].has(doctor))
  })

  (source, away) = try @last_move(theirs, shift)
  if away.from == doctor and not away.is_final { source } else { none }
}

// The shifts that clashed with what the doctor took in this trade, supposing that all came back to
// them that still could.
fn Model.in_the_way(self, id: Int, doctor: Int) -> Set<Int> {
  made = @made[id]
  given = made.stood
    .flat_map(other => @made[other].handovers)
    .filter(moved => moved.from == doctor and not has_started(@published, made.now, moved.shift))
    .filter(moved => made.handovers.all(own => own.shift != moved.shift))
  shifts = Set.of(worked_by(doctor, made.holders) + given.map(moved => moved.shift)).keys()
  taken = made.handovers.first_where(handover => handover.to == doctor) else return Set()
  clashes = broken_rules(@published, shifts).filter(broken => broken.shifts.has(taken.shift))
  Set.of(clashes.flat_map(broken => broken.shifts).filter(shift => shift != taken.shift))
}

// When the trade was made, it relied on one that isn't among these to keep the doctor free of this
// shift. The model predicts falls by this. Those that the ledger makes are judged in
// cancel_checks.tests.
fn Model.relied_on_undone(self, id: Int, trades: [Int], doctor: Int, freed: Int) -> Bool {
  @freed_by(id, doctor, freed) is some(source)
    and not trades.has(source)
    and @in_the_way(id, doctor).has(freed)
}

// Each trade that a new one relies on for rest, with the doctor and the shift that it freed.
pub fn Model.reliances(self, id: Int) -> List<(Int, Int, Int)> {
  @made[id].handovers.flat_map(taken => @in_the_way(id, taken.to).filter_map(freed => {
    @freed_by(id, taken.to, freed).map(on => (on, taken.to, freed))
  }))
}

// Each shift that the trade gave away has begun, was rostered to its giver, or came by one of these
// trades.
pub fn Model.has_shifts(self, id: Int, trades: [Int]) -> Bool {
  @made[id].handovers.all(handover => {
    handover.is_final
      or @last_move(@made[id].stood, handover.shift) is not some((source, _))
      or trades.has(source)
  })
}

// What would stand without these trades, and without those that passed their shifts on.
fn Model.without(self, undone: [Int]) -> List<Int> {
  var left = List<Int>()
  for id in @standing {
    if @has_shifts(id, left) and not undone.has(id) { left.push(id) }
  }

  left
}

// `relied` says whether the trade relied on an undone one for the rest that's lacking.
data TooMuch { trade: Int, relied: Bool }

// Of these trades, the one that first gave the doctor too much. It's none if the shifts that
// they've had all along, which include any that have begun, are already too much.
fn Model.one_too_many(self, trades: [Int], doctor: Int) -> TooMuch? {
  got = worked_by(doctor, @holders_with(trades)).map(shift => {
    (if @has_begun(shift) { none } else { @last_move(trades, shift).map(last => last.0) }, shift)
  })

  var shifts = List<Int>()
  for (trade, shift) in got.sorted_by(each => each.0 else -1) {
    shifts.push(shift)
    too_much = Set.of(open_breaches(@published, @now, shifts).flat_map(broken => broken.shifts))
    if too_much.is_empty() { continue }

    id = try trade
    relied = too_much.any(freed => @relied_on_undone(id, trades, doctor, freed))
    return TooMuch { trade: id, relied }
  }

  panic("this doctor lacks rest")
}

// Where a cancellation leads by the order that NOTES.md gives, before any trade is put back.
pub data Consequences {
  left: List<Int>,                  // The trades that stand.
  for_rest: List<Int>,              // Those that fell for rest.
  took_back: Bool,                  // Whether a fall was taken back on the way.
  unrested: Set<(Int, Text, Int)>,  // The breaches of each doctor whom it leaves short.
}

pub fn Model.after_canceling(self, id: Int) -> Consequences {
  tolerated = breaches(@published, @holders())
  var for_rest = List<Int>(), took_back = false
  loop {
    left = @without(for_rest + [id])
    var unrested = breaches(@published, @holders_with(left), @now)
    short = Set.of(unrested.difference(tolerated).map(found => found.0))
    unrested.retain(found => short.has(found.0))

    too_much = short.filter_map(doctor => @one_too_many(left, doctor))
    expect too_much.all(each => each.relied) or @now is not none
    earliest = too_much.filter(each => each.relied).map(each => each.trade).min()
      else return Consequences { left, for_rest, took_back, unrested }

    if for_rest.any(other => other > earliest) { took_back = true }
    for_rest = for_rest.filter(other => other < earliest) + [earliest]
  }
}

// Whether a trade that's not among those `left` would still have cause to fall if `trades` stood.
// Either it relied on none that came back, or it would be part of a breach with a shift that it
// relied on an undone one to be free of.
fn Model.falls_anyway(self, id: Int, left: [Int], trades: [Int], with_it: [Int]) -> Bool {
  shifts = List.filled_by(@published.shifts.size, shift => shift)
  gains_nothing = @made[id].handovers.all(taken => shifts.all(freed => {
    @relied_on_undone(id, left, taken.to, freed) == @relied_on_undone(id, trades, taken.to, freed)
  }))

  gains_nothing or @made[id].handovers.any(taken => {
    if taken.is_final or @last_move(with_it, taken.shift).map(last => last.0) != id { return false }
    broken_rules(@published, worked_by(taken.to, @holders_with(with_it))).any(broken => {
      broken.shifts.has(taken.shift)
        and broken.shifts.any(freed => @relied_on_undone(id, trades, taken.to, freed))
    })
  })
}

// Whether any group of the trades that fall for rest when this one is canceled could be put back.
pub fn Model.could_put_back(self, id: Int, for_rest: [Int]) -> Bool {
  left = @without(for_rest + [id])
  var groups: List<List<Int>> = [[]]
  for other in for_rest { groups += groups.map(group => group + [other]) }
  groups[1..].any(back => {
    down = for_rest.filter(other => not back.has(other))
    trades = @without(down + [id])
    @works(trades, @standing) and down.all(other => {
      @falls_anyway(other, left, trades, @without(down.filter(each => each != other) + [id]))
    })
  })
}
