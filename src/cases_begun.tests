// What the command prints once shifts have begun.
import server/scenarios
import ./case_rosters { roster_of }
import ./main { alike, different, expect_result, rejected }

test "a swap that falls through halfway leaves a favor owed" with scenarios {
  roster = roster_of("sat9 ann, sat23 bob")
  asked = """
    swap T1 ann sat9 bob sat23
    now 2027-01-15T09:00
    cancel T1
    cancel T1
    """

  printed = """
    line 1: swap T1 ann sat9 bob sat23
      both: accepted

    line 2: now 2027-01-15T09:00

    line 3: cancel T1
      both: accepted
      tell ann: T1 is off except for sat9; no longer works sat23; owes bob 1 favor
      tell bob: T1 is off except for sat9; now works sat23; is owed 1 favor by ann
      sat9 now differs: old has ann, new has bob

    line 4: cancel T1
      both: refused, as T1 isn't in force

    The rosters end differently.

    Shifts that differ:
      sat9: old has ann, new has bob

    Favors that differ:
      old says ann is even with bob, new says ann owes bob 1 favor

    To change from the old roster to the new:
      tell ann: no longer works sat9; owes bob 1 favor
      tell bob: now works sat9; is owed 1 favor by ann
    """

  expect_result(roster, asked, different(printed))
}

test "a shift begins at the moment that it starts, in any time zone" with scenarios {
  roster = roster_of("sat9 ann, sat23 bob")
  asked = """
    swap T1 ann sat9 bob sat23
    now 2027-01-09T08:59+01:00
    cancel T1
    favor T2 ann sat9 bob
    now 2027-01-09T08:00
    favor T3 ann sat9 bob
    now 2027-01-09T08:00
    cancel T2
    """

  printed = """
    line 1: swap T1 ann sat9 bob sat23
      both: accepted

    line 2: now 2027-01-09T08:59+01:00

    line 3: cancel T1
      both: accepted
      tell ann: T1 is off; now works sat9; no longer works sat23
      tell bob: T1 is off; now works sat23; no longer works sat9

    line 4: favor T2 ann sat9 bob
      both: accepted

    line 5: now 2027-01-09T08:00

    line 6: favor T3 ann sat9 bob
      old: refused, as ann doesn't have sat9
      new: refused, as sat9 has begun

    line 7: now 2027-01-09T08:00

    line 8: cancel T2
      old: accepted
      new: refused, as every shift in T2 has begun
      sat9 now differs: old has ann, new has bob

    The rosters end differently.

    Shifts that differ:
      sat9: old has ann, new has bob

    Favors that differ:
      old says ann is even with bob, new says ann owes bob 1 favor

    To change from the old roster to the new:
      tell ann: no longer works sat9; owes bob 1 favor
      tell bob: now works sat9; is owed 1 favor by ann
    """

  expect_result(roster, asked, different(printed))
}

test "a begun shift stays at the end of its chain, while the other goes back" with scenarios {
  roster = roster_of("sat9 ann, sun10 dan, sat23 bob")
  asked = """
    swap T1 ann sat9 bob sat23
    favor T2 bob sat9 cat
    swap T3 ann sat23 dan sun10
    now 2027-01-15T09:00
    cancel T1
    """

  printed = """
    line 1: swap T1 ann sat9 bob sat23
      both: accepted

    line 2: favor T2 bob sat9 cat
      both: accepted
      relies on T1 for sat9

    line 3: swap T3 ann sat23 dan sun10
      both: accepted
      relies on T1 for sat23

    line 4: now 2027-01-15T09:00

    line 5: cancel T1
      both: accepted
      new also undoes T3, which relied on T1 for sat23
      tell ann: T1 is off except for sat9; T3 is off except for sun10; owes bob 1 favor; is owed 1 favor by dan
      tell bob: T1 is off except for sat9; now works sat23; is owed 1 favor by ann
      tell dan: T3 is off except for sun10; no longer works sat23; owes ann 1 favor
      sat9 now differs: old has ann, new has cat

    The rosters end differently.

    Shifts that differ:
      sat9: old has ann, new has cat

    Favors that differ:
      old says ann is even with bob, new says ann owes bob 1 favor
      old says ann is even with dan, new says dan owes ann 1 favor

    To change from the old roster to the new:
      tell ann: no longer works sat9; owes bob 1 favor; is owed 1 favor by dan
      tell bob: is owed 1 favor by ann
      tell cat: now works sat9
      tell dan: owes ann 1 favor
    """

  expect_result(roster, asked, different(printed))
}

test "a cancellation is refused if only a begun shift's trade relied on it" with scenarios {
  roster = roster_of("sat9 dan, sat16 cat, sat23 ann")
  asked = """
    favor T1 ann sat23 bob
    favor T2 cat sat16 ann
    favor T3 dan sat9 ann
    now 2027-01-12T09:00
    cancel T1
    cancel T2
    cancel T1
    """

  printed = """
    line 1: favor T1 ann sat23 bob
      both: accepted

    line 2: favor T2 cat sat16 ann
      both: accepted

    line 3: favor T3 dan sat9 ann
      both: accepted
      relies on T1 for ann to rest during sat23

    line 4: now 2027-01-12T09:00

    line 5: cancel T1
      old: accepted
      new: refused, as ann would lack rest (at most two weekends running) once this trade and any that fall with it were undone
      sat23 now differs: old has ann, new has bob

    line 6: cancel T2
      both: accepted
      tell ann: T2 is off; no longer works sat16; is even with cat
      tell cat: T2 is off; now works sat16; is even with ann

    line 7: cancel T1
      old: refused, as T1 isn't in force
      new: accepted
      tell ann: T1 is off; now works sat23; is even with bob
      tell bob: T1 is off; no longer works sat23; is even with ann
      sat23 no longer differs

    The rosters end alike.
    """

  expect_result(roster, asked, alike(printed))
}

test "a wholly begun swap stands, and an earlier trade falls for rest" with scenarios {
  roster = roster_of("sat9 dan, sun10 bob, sat16 cat, sat23 ann")
  asked = """
    favor T1 ann sat23 bob
    favor T2 dan sat9 ann
    favor T3 cat sat16 ann
    swap T4 ann sat9 bob sun10
    now 2027-01-12T09:00
    cancel T1
    """

  printed = """
    line 1: favor T1 ann sat23 bob
      both: accepted

    line 2: favor T2 dan sat9 ann
      both: accepted

    line 3: favor T3 cat sat16 ann
      both: accepted
      relies on T1 for ann to rest during sat23

    line 4: swap T4 ann sat9 bob sun10
      both: accepted
      relies on T2 for sat9
      relies on T1 for ann to rest during sat23

    line 5: now 2027-01-12T09:00

    line 6: cancel T1
      both: accepted
      new also undoes T3, which relied on T1 for ann to rest during sat23 (at most two weekends running)
      tell ann: T1 is off; T3 is off; now works sat23; no longer works sat16; is even with bob; is even with cat
      tell bob: T1 is off; no longer works sat23; is even with ann
      tell cat: T3 is off; now works sat16; is even with ann
      sat16 now differs: old has ann, new has cat

    The rosters end differently.

    Shifts that differ:
      sat16: old has ann, new has cat

    Favors that differ:
      old says cat owes ann 1 favor, new says ann is even with cat

    Rest rules broken in the old roster:
      ann works sun10, sat16, sat23 (at most two weekends running)

    To change from the old roster to the new:
      tell ann: no longer works sat16; is even with cat
      tell cat: now works sat16; is even with ann
    """

  expect_result(roster, asked, different(printed))
}

test "a breach of begun shifts stops no trade, but is listed at the end" with scenarios {
  roster = roster_of("sat9-night ann, sun10 ann, sat16 bob, sat23 bob")
  asked = """
    now 2027-01-09T21:00
    favor T1 bob sat16 ann
    now 2027-01-12T09:00
    favor T2 bob sat16 ann
    favor T3 bob sat23 ann
    """

  printed = """
    line 1: now 2027-01-09T21:00

    line 2: favor T1 bob sat16 ann
      both: refused, as ann would lack rest (11 hours between shifts)

    line 3: now 2027-01-12T09:00

    line 4: favor T2 bob sat16 ann
      old: refused, as ann would lack rest (11 hours between shifts)
      new: accepted
      sat16 now differs: old has bob, new has ann

    line 5: favor T3 bob sat23 ann
      old: refused, as ann would lack rest (11 hours between shifts)
      new: refused, as ann would lack rest (at most two weekends running)

    The rosters end differently.

    Shifts that differ:
      sat16: old has bob, new has ann

    Favors that differ:
      old says ann is even with bob, new says bob owes ann 1 favor

    Rest rules broken in the old roster:
      ann works sat9-night, sun10 (11 hours between shifts)

    Rest rules broken in the new roster:
      ann works sat9-night, sun10 (11 hours between shifts)

    To change from the old roster to the new:
      tell ann: now works sat16; is owed 1 favor by bob
      tell bob: no longer works sat16; owes ann 1 favor
    """

  expect_result(roster, asked, different(printed))
}

test "no trade falls over resting during a shift that's kept" with scenarios {
  roster = roster_of("sat9-night ann, sat16 cat, sun17 cat, sat23 bob")
  asked = """
    swap T1 ann sat9-night bob sat23
    favor T2 cat sat16 ann
    now 2027-01-09T21:00
    favor T3 cat sun17 ann
    cancel T1
    """

  printed = """
    line 1: swap T1 ann sat9-night bob sat23
      both: accepted

    line 2: favor T2 cat sat16 ann
      both: accepted
      relies on T1 for ann to rest during sat9-night

    line 3: now 2027-01-09T21:00

    line 4: favor T3 cat sun17 ann
      both: accepted

    line 5: cancel T1
      both: accepted
      tell ann: T1 is off except for sat9-night; no longer works sat23; owes bob 1 favor
      tell bob: T1 is off except for sat9-night; now works sat23; is owed 1 favor by ann
      sat9-night now differs: old has ann, new has bob

    The rosters end differently.

    Shifts that differ:
      sat9-night: old has ann, new has bob

    Favors that differ:
      old says ann is even with bob, new says ann owes bob 1 favor

    To change from the old roster to the new:
      tell ann: no longer works sat9-night; owes bob 1 favor
      tell bob: now works sat9-night; is owed 1 favor by ann
    """

  expect_result(roster, asked, different(printed))
}

test "a clock that goes back is a mistake in the file" with scenarios {
  roster = roster_of("sat9 ann")
  asked = """
    now 2027-01-08T09:00
    favor T1 ann sat9 bob
    now 2027-01-08T09:30+01:00
    """

  message = "requests:3: 2027-01-08T09:30+01:00 is earlier than the last `now`"
  expect_result(roster, asked, rejected(message))
}
