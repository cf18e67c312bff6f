import ./helpers { replayed, ward }
import ./roster_file

fn small_ward() -> Roster {
  ward(["ann sat1-night", "bob", "cat sun1-day", "dan sat3-day"])
}

fn last_step(script: [Str]) -> Text {
  ended = replayed(small_ward(), script)
  step_text(ended.book, ended.steps[script.size - 1]).trim_end()
}

test "a trade is shown with what it relies on" {
  expect last_step([
    "favor T1 ann sat1-night bob",
    "favor T2 cat sun1-day dan",
    "favor T3 dan sun1-day ann",
  ]) == """
    line 3: favor T3 dan sun1-day ann
      both: accepted
      relies on T2 for sun1-day
      relies on T1 for ann to rest during sat1-night
    """
}

test "a cancellation is shown with what else fell and why, whom to tell, and what now differs" {
  expect last_step([
    "favor T1 ann sat1-night bob",
    "favor T2 cat sun1-day ann",
    "swap T3 bob sat1-night dan sat3-day",
    "cancel T1",
  ]) == """
    line 4: cancel T1
      both: accepted
      new also undoes T2, which relied on T1 for ann to rest during sat1-night (11 hours between shifts)
      new also undoes T3, which relied on T1 for sat1-night
      tell ann: T1 is off; T2 is off; now works sat1-night; no longer works sun1-day; is even with bob; is even with cat
      tell bob: T1 is off; T3 is off; no longer works sat3-day; is even with ann
      tell cat: T2 is off; now works sun1-day; is even with ann
      tell dan: T3 is off; now works sat3-day; no longer works sat1-night
      sun1-day now differs: old has ann, new has cat
      sat3-day now differs: old has bob, new has dan
    """
}

test "each roster's answer is shown when they disagree" {
  expect last_step([
    "favor T1 ann sat1-night bob",
    "favor T2 cat sun1-day ann",
    "cancel T1",
    "cancel T2",
  ]) == """
    line 4: cancel T2
      old: accepted
      new: refused, as T2 isn't in force
      sun1-day no longer differs
    """
}

test "rosters that end alike take one line to sum up" {
  expect full(replayed(small_ward(), [])) == "The rosters end alike.\n"
  expect full(replayed(small_ward(), ["favor T1 ann sun1-day bob"])).trim_end() == """
    line 1: favor T1 ann sun1-day bob
      both: refused, as ann doesn't have sun1-day

    The rosters end alike.
    """
}

test "the summary has the shifts and favors that differ, who lacks rest, and whom to tell" {
  ended = replayed(small_ward(), [
    "favor T1 ann sat1-night bob",
    "favor T2 cat sun1-day ann",
    "cancel T1",
  ])
  expect summary(ended).trim_end() == """
    The rosters end differently.

    Shifts that differ:
      sun1-day: old has ann, new has cat

    Favors that differ:
      old says cat owes ann 1 favor, new says ann is even with cat

    Rest rules broken in the old roster:
      ann works sat1-night, sun1-day (11 hours between shifts)

    To change from the old roster to the new:
      tell ann: no longer works sun1-day; is even with cat
      tell cat: now works sun1-day; is even with ann
    """
}

test "a breach in the published roster is shown for both" {
  expect summary(replay.run(ward(["ann sat1-night sun1-day"]), [])).trim_end() == """
    The rosters end alike.

    Rest rules broken in the old roster:
      ann works sat1-night, sun1-day (11 hours between shifts)

    Rest rules broken in the new roster:
      ann works sat1-night, sun1-day (11 hours between shifts)
    """
}

test "a shift that ends in the wrong year is reported once for each rule" {
  published = roster_file.parse("doctor ann F2\nshift sat F2 2027-01-09T08:00 2028-01-09T20:00 ann")
  expect breaches(published, replay.run(published, []).newer)
    == ["ann works sat (at most 72 hours in 168)", "ann works sat (at most two weekends running)"]
}

test "a cancellation that would bring back a published breach is shown as refused" {
  published = ward(["ann sat1-night sun1-day", "bob"])
  ended = replayed(published, ["favor T1 ann sun1-day bob", "cancel T1"])
  expect step_text(ended.book, ended.steps[1]).trim_end() == """
    line 2: cancel T1
      old: accepted
      new: refused, as ann would lack rest (11 hours between shifts) once this trade and any that fall with it were undone
      sun1-day now differs: old has ann, new has bob
    """
}

// T2 and T3 both relied on T1, and it's undoing T3 that would bring the published breach back.
test "a refusal doesn't deny that other trades are the cause, when they are" {
  published = ward([
    "ann mon1-day tue1-day wed1-day thu1-day sat1-night sun1-day",
    "bob fri1-day",
    "cat sun1-night",
  ])

  script = [
    "favor T1 ann sat1-night bob",
    "favor T2 bob fri1-day ann",
    "swap T3 ann sun1-day cat sun1-night",
    "cancel T1",
    "cancel T2",
    "cancel T1",
  ]

  steps = replayed(published, script).steps
  expect steps[5].outcome is :unwound(_, _)
  expect verdicts(published, steps[3]).last()
    == "new: refused, as ann would lack rest (11 hours between shifts)"
      + " once this trade and any that fall with it were undone"
}

test "the time is shown with nothing under it, and doesn't change what's known to differ" {
  script = [
    "favor T1 ann sat1-night bob",
    "favor T2 cat sun1-day ann",
    "cancel T1",
    "now 2027-01-08T09:00",
  ]
  expect last_step(script) == "line 4: now 2027-01-08T09:00"
  expect last_step(script + ["cancel T2"]).ends_with("sun1-day no longer differs")
}

test "a confirmation has only the new roster's answer, and doesn't change what's known to differ" {
  script = [
    "favor T1 ann sat1-night bob",
    "favor T2 cat sun1-day ann",
    "favor T3 dan sat3-day cat",
    "cancel T1",
  ]

  expect last_step(script + ["confirm T3"]) == "line 5: confirm T3\n  new: accepted"
  expect last_step(script + ["confirm T2"])
    == "line 5: confirm T2\n  new: refused, as T2 isn't in force"
  expect last_step(script + [each("confirm T2", "confirm T3"), "cancel T2"])
    .ends_with("sun1-day no longer differs")
}

test "a refusal names the confirmed trade that would have fallen" {
  expect last_step([
    "favor T1 ann sat1-night bob",
    "favor T2 cat sun1-day ann",
    "confirm T2",
    "cancel T1",
  ]) == """
    line 4: cancel T1
      old: accepted
      new: refused, as T2 is confirmed, and would be undone too
      sat1-night now differs: old has ann, new has bob
    """
}
