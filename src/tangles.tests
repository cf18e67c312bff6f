// Histories that are wholly random hardly ever have falls that depend on each other. So these start
// from small tangles, and scatter other shifts and requests among them. Each is checked against the
// ledger's model, and against itself written in other ways.
import random
import ./helpers { ward }
import ./ledger { Ledger, Refusal }
import ./ledger_driver { Step, play }
import ./requests { Action, Deal }
import ./roster { Roster, Shift }
import ./roster_file { read_doctor, read_shift }

// A deal is a shift, and either the one that it's swapped for or the doctor who takes it. After the
// last deal, the first is canceled.
data Tangle { entries: List<Text>, deals: List<Text>, begun: Text? = none }

fn with_more_shifts(edit rng: random.Rng, take entries: List<Text>) -> Roster {
  for number in 0..rng.below(6) {
    week = rng.between(1, 5)
    name: Text = match rng.below(3) {
      0 => "sat{week}-day"
      1 => "sat{week}-night"
      else => "sun{week}-day"
    }

    entries[rng.below(entries.size)].add(" {name}-{number}")
  }

  ward(entries.map(entry => entry[..]))
}

fn with_more_deals(edit rng: random.Rng, published: Roster, tangle: Tangle) -> List<Step> {
  var steps = tangle.deals.map(deal => {
    [first, second] = deal.words().list() else panic("a deal has two words")
    shift = u8(Int(read_shift(published, first)))
    if published.doctor_named(second) is some(taker) { return Step.favor(shift, u8(Int(taker))) }
    Step.swap(shift, u8(Int(read_shift(published, second))))
  })

  for _ in 0..rng.below(8) {
    (a, b) = (u8(rng.below(256)), u8(rng.below(256)))
    step = if rng.chance(0.5) { Step.swap(a, b) } else { Step.favor(a, b) }
    steps.insert(rng.between(1, steps.size), step)
  }

  if tangle.begun is some(name) {
    now = published.shifts[read_shift(published, name)].starts.moment
    for start in Set.of(published.shifts.map(shift => shift.starts.moment)) {
      if start <= now { steps.push(:wait(false)) }
    }
  }

  which = u8(rng.below(256))
  steps + [Step.cancel(0), Step.cancel(which), Step.cancel_any(which)]
}

fn shuffled(edit rng: random.Rng, published: Roster) -> Roster {
  var written = Roster.new()
  for doctor in rng.sample(published.doctors, published.doctors.size) { written.add_doctor(doctor) }
  for shift in rng.sample(published.shifts, published.shifts.size) {
    rostered = read_doctor(written, published.doctors[shift.rostered].name)
    written.add_shift(Shift { ..shift, rostered })
  }

  written
}

// The same deal in a shuffled roster, and if it's a swap, written one way round or the other.
fn rewritten(edit rng: random.Rng, deal: Deal, published: Roster, written: Roster) -> Deal {
  giver = read_doctor(written, published.doctors[deal.giver].name)
  taker = read_doctor(written, published.doctors[deal.taker].name)
  shift = read_shift(written, published.shifts[deal.shift].name)
  in_return = deal.in_return.map(other => read_shift(written, published.shifts[other].name))
  if in_return is some(other) and rng.chance(0.5) {
    return Deal { name: deal.name, giver: taker, shift: other, taker: giver, in_return: shift }
  }

  Deal { name: deal.name, giver, shift, taker, in_return }
}

// Which trades stand after each request, once the roster and the deals have been rewritten.
fn outcomes(edit rng: random.Rng, published: Roster, asked: [Action]) -> List<List<Bool>> {
  written = shuffled(edit rng, published)
  var book = Ledger.new(written), standing = List<List<Bool>>()
  for action in asked {
    match action {
      :trade(deal) => _ = book.trade(
        rewritten(edit rng, deal, published, written)
      ) catch Refusal(_) {}
      :confirm(name) => book.confirm(name) catch Refusal(_) {}
      :cancel(name) => _ = book.cancel(name) catch Refusal(_) {}
      :set_clock(moment) => book.set_clock(moment)
    }

    standing.push(book.fates.map(fate => fate is :standing))
  }

  standing
}

fn check_around(tangle: Tangle) {
  var rng = random.new(1), fallen = 0
  for _ in 0..400 {
    published = with_more_shifts(edit rng, tangle.entries)
    steps = with_more_deals(edit rng, published, tangle)
    played = play(published, steps)
    expected = outcomes(edit rng, published, played.asked)
    for _ in 0..2 {
      expect outcomes(edit rng, published, played.asked) == expected
    }

    fallen += played.tally.fallen
  }

  expect fallen > 100
}

test "histories around a swap that's too much for both of its doctors" {
  set_time_limit(120s)
  check_around(Tangle {
    entries: ["ann sun1-day sat2-night", "bob sun2-day", "cat", "dan sat1-night"],
    deals: ["sat2-night cat", "sun1-day sun2-day", "sun1-day sat2-night", "sat1-night bob"],
    begun: "sat1-night",
  })
}

test "histories around a fall that brings a published breach back, until it's taken back" {
  set_time_limit(120s)
  check_around(Tangle {
    entries: ["ann sat1-day", "bob sun1-day sun2-day", "cat sat3-day sat4-day sat4-night", "dan"],
    deals: ["sat1-day sun2-day", "sat3-day bob", "sat4-day sun1-day"],
  })
}

test "histories around a fall that brings a published breach back, until its trade is put back" {
  set_time_limit(120s)
  check_around(Tangle {
    entries: [
      "ann sat1-day sat2-night",
      "bob sun2-day sat3-day",
      "cat sun3-day sat4-day sun5-day",
      "dan",
    ],
    deals: [
      "sat1-day sat3-day",
      "sun3-day ann",
      "sat4-day bob",
      "sat2-night sun2-day",
      "sun2-day dan",
    ],
  })
}

test "histories around a fall that brings a published breach back, once a shift has begun" {
  set_time_limit(120s)
  check_around(Tangle {
    entries: ["ann sat1-day", "bob sun2-day sat3-day", "cat sun4-day", "dan sat5-day sat5-night"],
    deals: ["sat1-day sat3-day", "sun4-day sat1-day", "sun2-day sat5-day"],
    begun: "sat1-day",
  })
}

test "histories around two trades that each need the other" {
  set_time_limit(120s)
  check_around(Tangle {
    entries: [
      "ann sat1-day sat2-night sat5-day",
      "bob sun2-day sat3-day",
      "cat sun3-day sat4-day",
      "dan",
    ],
    deals: [
      "sat1-day sat3-day",
      "sun3-day sat5-day",
      "sat4-day bob",
      "sat2-night sun2-day",
      "sun2-day cat",
    ],
  })
}

test "histories around two trades that need each other, though neither relied on the other" {
  set_time_limit(120s)
  check_around(Tangle {
    entries: [
      "ann sun1-day sun5-day",
      "bob sun2-day sat3-day",
      "cat sun3-day sat4-day",
      "dan sat1-day sat2-night",
    ],
    deals: [
      "sat1-day sat3-day",
      "sun1-day bob",
      "sat4-day bob",
      "sun5-day cat",
      "sun5-day sun1-day",
      "sat2-night sun2-day",
    ],
  })
}

test "histories around a trade that would fall anyway, whichever trade its reason names" {
  set_time_limit(120s)
  check_around(Tangle {
    entries: ["ann sat1-day sun3-day sun5-day", "bob", "cat sun2-day", "dan sat4-day"],
    deals: ["sun3-day bob", "sat4-day sat1-day", "sun2-day ann", "sat4-day sat1-day"],
  })
}

test "histories around a trade that stays undone over a shift that came back by a later one" {
  set_time_limit(120s)
  check_around(Tangle {
    entries: [
      "ann sun1-day sun5-day",
      "bob sun2-day sat3-day",
      "cat sun3-day sat4-day sat2-day sat3-day-c",
      "dan sat1-day sat2-night",
    ],
    deals: [
      "sat1-day sat3-day", "sun3-day dan", "sun1-day bob", "sat3-day-c ann", "sat4-day bob",
      "sun5-day cat", "sat2-day sun1-day", "sat3-day cat", "sun3-day cat",
    ],
  })
}
