// Checks the ledger against the spec's own words, on generated histories in small, crowded wards.
// The model has its own rest rules, and never looks at the ledger's record of reliance. It only
// reads the reason that's given for each fall, to judge it.
import random
import ./helpers { ward }
import ./ledger { Ledger, Refusal }
import ./record { RestReliance }
import ./requests { Deal }
import ./rest_model { broken_rules, day, hour, is_rested, shift_near, week }
import ./roster { Doctor, DoctorId, Roster, Shift, ShiftId }

fn crowded_ward() -> Roster {
  ward([
    "ann sat1-day sun1-night sat2-night",
    "bob sat1-night sun2-day sat4-day",
    "cat sun1-day sat3-day sun3-day",
    "dan sat2-day sat3-night",
    "eve",
    "fay sat4-night",
    "gus sun4-day",
  ])
}

fn busy_week() -> Roster {
  ward([
    "ann mon1-day-a tue1-day-a wed1-day-a thu1-day-a fri1-day-a sat1-day-a",
    "bob tue1-day-b wed1-day-b thu1-day-b sat1-day-b sun1-day-b",
    "cat mon1-day-c tue1-day-c fri1-day-c sat1-day-c sun1-day-c",
    "dan mon1-day-d wed1-day-d thu1-day-d fri1-day-d sun1-day-d",
  ])
}

// Shifts of 1 to 48 hours, over either nine days or four weekends. Everyone starts out rested.
fn mixed_ward(edit rng: random.Rng) -> Roster {
  var published = Roster.new()
  for name in ["ann", "bob", "cat", "dan"] { published.add_doctor(Doctor { name, grade: "F2" }) }

  is_weekends = rng.chance(0.5)
  for number in 0..24 {
    date = if is_weekends {
      rng.below(4) * week + rng.between(4, 6) * day
    } else {
      rng.below(9) * day
    }

    hours = [1, 4, 9, 12, 13, 24, 25, 48][rng.below(8)]
    shift = shift_near(edit rng, "s{number}", date + rng.below(6) * 4 * hour, hours)

    doctor = rng.below(4)
    var larger = copy published
    larger.add_shift(Shift { ..shift, rostered: DoctorId(doctor) })
    if is_rested(larger, worked_by(doctor, first_holders(larger))) { published = larger }
  }

  published
}

fn first_holders(published: Roster) -> List<Int> {
  published.shifts.map(shift => Int(shift.rostered))
}

fn worked_by(doctor: Int, holders: [Int]) -> List<Int> {
  var shifts = List<Int>()
  for shift, holder in holders {
    if holder == doctor { shifts.push(shift) }
  }

  shifts
}

fn is_allowed(published: Roster, holders: [Int]) -> Bool {
  for shift, holder in holders {
    if published.doctors[holder].grade != published.shifts[shift].grade { return false }
  }

  Set.of(holders).all(doctor => is_rested(published, worked_by(doctor, holders)))
}

data Handover { shift: Int, from: Int, to: Int }

// `stood` lists the trades that stood when this one was made.
data Made { handovers: List<Handover>, stood: List<Int> }

type Model { published: Roster, made: List<Made> = [], standing: List<Int> = [] }

// Makes these trades in order. It's none if someone would give a shift that they don't have.
fn Model.holders_after(self, trades: [Int]) -> List<Int>? {
  var holders = first_holders(@published)
  for id in trades {
    for handover in @made[id].handovers {
      if holders[handover.shift] != handover.from { return none }
      holders[handover.shift] = handover.to
    }
  }

  holders
}

fn Model.works(self, trades: [Int]) -> Bool {
  @holders_after(trades) is some(holders) and is_allowed(@published, holders)
}

fn Model.holders(self) -> List<Int> { @holders_after(@standing) else panic("these trades work") }

// Each favor that stands is owed, and those between two doctors cancel out.
fn Model.owed(self, debtor: Int, creditor: Int) -> Int {
  @standing.sum(id => match @made[id].handovers {
    [favor] if favor.from == debtor and favor.to == creditor => 1
    [favor] if favor.from == creditor and favor.to == debtor => -1
    else => 0
  })
}

// The handovers that stood when a trade was made, and have been undone since.
fn Model.lost_since(self, id: Int) -> List<Handover> {
  @made[id].stood
    .filter(other => not @standing.has(other))
    .flat_map(other => @made[other].handovers)
}

fn Model.relied_for_shift(self, id: Int) -> Bool {
  lost = @lost_since(id)
  @made[id].handovers.any(handover => {
    lost.any(earlier => earlier.shift == handover.shift and earlier.to == handover.from)
  })
}

// Whether the trade would have been refused if its takers still had the shifts that they'd lost.
fn Model.relied_for_rest(self, id: Int) -> Bool {
  holders = @holders_after(@made[id].stood + [id]) else panic("it worked then")
  @made[id].handovers.any(handover => {
    back = @lost_since(id).filter(earlier => earlier.from == handover.to).map(lost => lost.shift)
    not is_rested(@published, Set.of(worked_by(handover.to, holders) + back).keys())
  })
}

// The latest of these trades to move a shift, and how it moved it.
fn Model.last_move(self, trades: [Int], shift: Int) -> (Int, Handover)? {
  for id in reverse trades {
    for handover in @made[id].handovers {
      if handover.shift == shift { return (id, handover) }
    }
  }

  none
}

// The trade gave away this shift, which its giver had from the trade `on`.
fn Model.got_shift_by(self, id: Int, on: Int, shift: Int) -> Bool {
  (source, brought) = @last_move(@made[id].stood, shift) else return false
  source == on
    and @made[id].handovers.any(given => given.shift == shift and given.from == brought.to)
}

// The trade gave the doctor a shift while the one that's named kept them free of another, and
// having that one back can make the difference between being rested and breaking the rule. `lately`
// lists the trades that stood before this cancellation.
fn Model.got_rest_by(self, id: Int, named: RestReliance, rule: Str, lately: [Int]) -> Bool {
  (doctor, freed) = (Int(named.doctor), Int(named.freed))
  theirs = @made[id].stood.filter(other => {
    @made[other].handovers.any(moved => moved.shift == freed and [moved.from, moved.to].has(doctor))
  })

  (source, away) = @last_move(theirs, freed) else return false
  taken = @made[id].handovers.first_where(handover => handover.to == doctor) else return false
  if source != named.on or away.from != doctor { return false }

  had = worked_by(doctor, @holders_after(@made[id].stood + [id]) else panic("it worked then"))
  later = lately.filter(other => other > id)
  now = @holders()
  kept = had.filter(shift => now[shift] == doctor and @last_move(later, shift) is none)
  back = @lost_since(id).filter(lost => lost.from == doctor).map(lost => lost.shift)

  // Each way to be rested with the shift that they took, those they've kept, and some of the
  // others.
  var rested: List<List<Int>> = [Set.of(kept + [taken.shift]).keys()]
  for shift in Set.of(had + back).difference(Set.of(kept + [taken.shift, freed])) {
    rested += rested.map(shifts => shifts + [shift]).filter(shifts => is_rested(@published, shifts))
  }

  rested
    .flat_map(shifts => broken_rules(@published, shifts + [freed]))
    .any(broken => broken.rule == rule and broken.shifts.has(taken.shift))
}

type Step = swap(u8, u8) | favor(shift: u8, taker: u8) | cancel(u8)

fn try_trade(edit book: Ledger, edit model: Model, shift: Int, taker: Int, in_return: Int?) {
  giver = model.holders()[shift]
  var handovers: List<Handover> = [Handover { shift, from: giver, to: taker }]
  if in_return is some(other) {
    handovers.push(Handover { shift: other, from: taker, to: giver })
  }

  id = model.made.size
  model.made.push(Made { handovers, stood: model.standing })
  is_good = giver != taker and model.works(model.standing + [id])
  if is_good { model.standing.push(id) } else { _ = model.made.pop() }

  deal = Deal {
    name: "T{id}",
    giver: DoctorId(giver),
    shift: ShiftId(shift),
    taker: DoctorId(taker),
    in_return: in_return.map(other => ShiftId(other)),
  }

  if is_good { expect book.trade(deal) == id } else { expect book.trade(deal) fails Refusal(_) }
}

// How many trades fell with another, and how many of those that fell for rest could be put back.
data Tally { fallen: Int = 0, needless: Int = 0 }

fn cancel(edit book: Ledger, edit model: Model, id: Int, edit tally: Tally) {
  undone = book.cancel("T{id}").map(other => Int(other))
  expect undone.has(id) and model.standing.has(id)
  expect undone.all(other => model.standing.has(other))
  lately = copy model.standing
  model.standing.retain(other => not undone.has(other))

  for other in undone.filter(other => other != id) {
    tally.fallen += 1
    expect match book.fates[other] {
      :lost_shift(on, shift) =>
        not model.standing.has(on) and model.got_shift_by(other, on, Int(shift))
      :lost_rest(named, rule) =>
        not model.standing.has(named.on) and model.got_rest_by(other, named, rule, lately)
      :standing | :canceled => false
    }

    if model.relied_for_shift(other) { continue }
    expect model.relied_for_rest(other)
    if model.works((model.standing + [other]).sorted()) { tally.needless += 1 }
  }
}

fn expect_same_position(book: Ledger, model: Model) {
  now = book.position()
  expect now.holders.map(doctor => Int(doctor)) == model.holders()
  for debtor, _ in model.published.doctors {
    for creditor, _ in model.published.doctors {
      expect now.favors.owed(DoctorId(debtor), DoctorId(creditor)) == model.owed(debtor, creditor)
    }
  }
}

fn play(published: Roster, steps: [Step]) -> Tally {
  var book = Ledger.new(published), model = Model { published }, tally = Tally {}
  count = published.shifts.size
  for step in steps {
    match step {
      :swap(first, second) => {
        other = Int(second) % count
        try_trade(edit book, edit model, Int(first) % count, model.holders()[other], other)
      }
      :favor(shift, taker) => try_trade(
        edit book,
        edit model,
        Int(shift) % count,
        Int(taker) % published.doctors.size,
        none,
      )
      :cancel(which) => if not model.standing.is_empty() {
        id = model.standing[Int(which) % model.standing.size]
        cancel(edit book, edit model, id, edit tally)
      }
    }

    expect model.works(model.standing)
    expect_same_position(book, model)
  }

  tally
}

test "any history keeps the spec's rules" (steps: List<Step>) {
  _ = play(crowded_ward(), steps)
  _ = play(busy_week(), steps)
}

// Generated lists are short, and it takes many trades to build up a tangle.
fn long_history(edit rng: random.Rng) -> List<Step> {
  List.filled_by(80, _ => {
    (a, b) = (u8(rng.below(256)), u8(rng.below(256)))
    match rng.below(10) {
      0 => Step.cancel(a)
      1..=4 => Step.swap(a, b)
      else => Step.favor(a, b)
    }
  })
}

test "long histories keep the spec's rules" {
  set_time_limit(120s)
  var rng = random.new(1), fallen = 0
  for _ in 0..1000 {
    tally = play(crowded_ward(), long_history(edit rng))
    fallen += tally.fallen

    // The spec doesn't ask for this, and a rare tangle breaks it (see NOTES.md), but none of these.
    expect tally.needless == 0
  }

  expect fallen > 2000
}

test "long histories keep them when doctors are close to 72 hours" {
  set_time_limit(120s)
  var rng = random.new(2), fallen = 0
  for _ in 0..300 { fallen += play(busy_week(), long_history(edit rng)).fallen }
  expect fallen > 300
}

test "long histories keep them with shifts of any length" {
  set_time_limit(120s)
  var rng = random.new(3), fallen = 0
  for _ in 0..500 {
    published = mixed_ward(edit rng)
    fallen += play(published, long_history(edit rng)).fallen
  }

  expect fallen > 500
}
