// Checks the ledger against its model, on generated histories.
import random
import ./generators {
  busy_week, crowded_ward, hard_weeks, long_history, mixed_ward, timed_history, ward_for_round,
  with_confirmations,
}
import ./helpers { ward }
import ./ledger_driver { Step, play }

test "any history keeps the spec's rules" (steps: List<Step>) {
  _ = play(crowded_ward(), steps)
  _ = play(busy_week(), steps)
}

test "long histories keep the spec's rules" {
  set_time_limit(120s)
  var rng = random.new(1), fallen = 0
  for _ in 0..1000 {
    tally = play(crowded_ward(), long_history(edit rng)).tally
    fallen += tally.fallen

    // The spec doesn't ask for this, and a rare tangle breaks it (see NOTES.md), but none of these.
    expect tally.needless == 0
  }

  expect fallen > 2000
}

test "long histories keep the spec's rules when doctors are close to 72 hours" {
  set_time_limit(120s)
  var rng = random.new(2), fallen = 0
  for _ in 0..300 {
    fallen += play(busy_week(), long_history(edit rng)).tally.fallen
  }

  expect fallen > 300
}

test "long histories keep the spec's rules with shifts of any length" {
  set_time_limit(120s)
  var rng = random.new(3), fallen = 0
  for _ in 0..500 {
    published = mixed_ward(edit rng, 0)
    fallen += play(published, long_history(edit rng)).tally.fallen
  }

  expect fallen > 500
}

test "long histories keep the spec's rules when the published roster already breaks a rest rule" {
  set_time_limit(120s)
  var rng = random.new(4), fallen = 0, refused = 0
  for round in 0..900 {
    published = mixed_ward(edit rng, 1 + round % 3)
    tally = play(published, long_history(edit rng)).tally
    fallen += tally.fallen
    refused += tally.refused
  }

  expect fallen > 500 and refused > 500
}

test "long histories keep the spec's rules as the shifts begin" {
  set_time_limit(240s)
  var rng = random.new(6), halved = 0, refused = 0
  for round in 0..900 {
    published = ward_for_round(edit rng, round)
    tally = play(published, timed_history(edit rng)).tally
    halved += tally.halved
    refused += tally.refused
  }

  expect halved > 100 and refused > 300
}

test "long histories keep the spec's rules when doctors were published with over 72 hours" {
  set_time_limit(120s)
  var rng = random.new(8), refused = 0
  for _ in 0..300 {
    published = hard_weeks(edit rng)
    refused += play(published, timed_history(edit rng)).tally.refused
  }

  expect refused > 300
}

test "long histories keep the spec's rules as trades are confirmed" {
  set_time_limit(120s)
  var rng = random.new(7), blocked = 0, fallen = 0
  for round in 0..600 {
    published = ward_for_round(edit rng, round)
    steps = if rng.chance(0.5) { timed_history(edit rng) } else { long_history(edit rng) }
    tally = play(published, with_confirmations(edit rng, steps)).tally
    blocked += tally.blocked
    fallen += tally.fallen
  }

  expect blocked > 100 and fallen > 500
}

// Histories that are wholly random hardly ever have a trade to put back. So these scatter other
// requests among five trades that clash with each other in turn.
test "tangled histories keep the spec's rules" {
  set_time_limit(120s)
  published = ward([
    "ann sat3-day sat4-day",
    "bob sat1-day sun3-night",
    "cat sat3-night sun2-day",
    "dan sat2-day sun1-day",
    "eve",
  ])

  var rng = random.new(5), put_back = 0
  for round in 0..1000 {
    var steps: List<Step> = [
      :swap(0, 2),
      :favor(0, 4),
      :favor(4, 0),
      :favor(6, 1),
      :swap(4, 3),
      :cancel(0),
    ]
    for step in long_history(edit rng).first_items(8) {
      steps.insert(1 + rng.below(steps.size), step)
    }

    put_back += play(published, steps).tally.put_back

    // Just before the last cancellation, each of the first few trades is confirmed in its turn.
    last = steps.find_last_where(step => step is :cancel(_)) else panic("there's a cancellation")
    steps.insert(last, :confirm(u8(round % 6)))
    _ = play(published, steps)
  }

  expect put_back > 50
}

// Unlike those above, this tries new wards and histories under `stet test --for`.
test "a long history keeps the spec's rules in any ward" (seed: u64) {
  var rng = random.new(seed)
  published = mixed_ward(edit rng, Int(seed % 4))
  _ = play(published, long_history(edit rng))
  timed = timed_history(edit rng)
  _ = play(published, timed)
  _ = play(published, with_confirmations(edit rng, timed))
}
