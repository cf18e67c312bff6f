// What the command prints when trades fall with a canceled one, or are put back.
import server/scenarios
import ./case_rosters { roster_of }
import ./main { different, expect_result }

test "a trade falls if it relied on the canceled one to stay within 72 hours" with scenarios {
  roster = roster_of("mon4 ann, tue5 ann, wed6 ann, thu7 ann, fri8 ann, sat9 ann, sun10 cat")
  asked = """
    favor T1 ann mon4 bob
    favor T2 cat sun10 ann
    cancel T1
    """

  printed = """
    line 1: favor T1 ann mon4 bob
      both: accepted

    line 2: favor T2 cat sun10 ann
      both: accepted
      relies on T1 for ann to rest during mon4

    line 3: cancel T1
      both: accepted
      new also undoes T2, which relied on T1 for ann to rest during mon4 (at most 72 hours in 168)
      tell ann: T1 is off; T2 is off; now works mon4; no longer works sun10; is even with bob; is even with cat
      tell bob: T1 is off; no longer works mon4; is even with ann
      tell cat: T2 is off; now works sun10; is even with ann
      sun10 now differs: old has ann, new has cat

    The rosters end differently.

    Shifts that differ:
      sun10: old has ann, new has cat

    Favors that differ:
      old says cat owes ann 1 favor, new says ann is even with cat

    Rest rules broken in the old roster:
      ann works mon4, tue5, wed6, thu7, fri8, sat9, sun10 (at most 72 hours in 168)

    To change from the old roster to the new:
      tell ann: no longer works sun10; is even with cat
      tell cat: now works sun10; is even with ann
    """

  expect_result(roster, asked, different(printed))
}

test "an older trade falls for rest once the shift that it gave comes back" with scenarios {
  roster = roster_of("night9 ann, sun10 cat")
  asked = """
    favor T1 ann night9 bob
    favor T2 cat sun10 ann
    favor T3 ann sun10 dan
    cancel T1
    cancel T3
    """

  printed = """
    line 1: favor T1 ann night9 bob
      both: accepted

    line 2: favor T2 cat sun10 ann
      both: accepted
      relies on T1 for ann to rest during night9

    line 3: favor T3 ann sun10 dan
      both: accepted
      relies on T2 for sun10

    line 4: cancel T1
      both: accepted
      tell ann: T1 is off; now works night9; is even with bob
      tell bob: T1 is off; no longer works night9; is even with ann

    line 5: cancel T3
      both: accepted
      new also undoes T2, which relied on T1 for ann to rest during night9 (11 hours between shifts)
      tell ann: T2 is off; T3 is off; is even with cat; is even with dan
      tell cat: T2 is off; now works sun10; is even with ann
      tell dan: T3 is off; no longer works sun10; is even with ann
      sun10 now differs: old has ann, new has cat

    The rosters end differently.

    Shifts that differ:
      sun10: old has ann, new has cat

    Favors that differ:
      old says cat owes ann 1 favor, new says ann is even with cat

    Rest rules broken in the old roster:
      ann works night9, sun10 (11 hours between shifts)

    To change from the old roster to the new:
      tell ann: no longer works sun10; is even with cat
      tell cat: now works sun10; is even with ann
    """

  expect_result(roster, asked, different(printed))
}

test "a swap that's too much for both doctors falls if either relied on an undone trade"
    with scenarios {
  roster = roster_of("night9 dan, sun10 ann, night16 ann, sun17 bob")
  asked = """
    favor T1 ann night16 cat
    swap T2 ann sun10 bob sun17
    swap T3 bob sun10 cat night16
    favor T4 dan night9 bob
    now 2027-01-09T21:00
    cancel T1
    """

  printed = """
    line 1: favor T1 ann night16 cat
      both: accepted

    line 2: swap T2 ann sun10 bob sun17
      both: accepted
      relies on T1 for ann to rest during night16

    line 3: swap T3 bob sun10 cat night16
      both: accepted
      relies on T2 for sun10
      relies on T1 for night16
      relies on T2 for bob to rest during sun17

    line 4: favor T4 dan night9 bob
      both: accepted
      relies on T3 for bob to rest during sun10

    line 5: now 2027-01-09T21:00

    line 6: cancel T1
      both: accepted
      new also undoes T2, which relied on T1 for ann to rest during night16 (11 hours between shifts)
      new also undoes T3, which relied on T1 for night16
      tell ann: T1 is off; T2 is off; now works sun10; now works night16; no longer works sun17; is even with cat
      tell bob: T2 is off; T3 is off; now works sun17; no longer works night16
      tell cat: T1 is off; T3 is off; no longer works sun10; is even with ann
      sun10 now differs: old has cat, new has ann
      sun17 now differs: old has ann, new has bob

    The rosters end differently.

    Shifts that differ:
      sun10: old has cat, new has ann
      sun17: old has ann, new has bob

    Rest rules broken in the old roster:
      ann works night16, sun17 (11 hours between shifts)

    To change from the old roster to the new:
      tell ann: now works sun10; no longer works sun17
      tell bob: now works sun17
      tell cat: no longer works sun10
    """

  expect_result(roster, asked, different(printed))
}

test "a cancellation isn't refused over a breach that it wouldn't bring back" with scenarios {
  roster = roster_of("sat9 ann, sun10 bob, sun17 bob, sat23 cat, sat30 cat, night30 cat")
  asked = """
    swap T1 ann sat9 bob sun17
    favor T2 cat sat23 bob
    swap T3 cat sat30 bob sun10
    cancel T1
    """

  printed = """
    line 1: swap T1 ann sat9 bob sun17
      both: accepted

    line 2: favor T2 cat sat23 bob
      both: accepted
      relies on T1 for bob to rest during sun17

    line 3: swap T3 cat sat30 bob sun10
      both: accepted
      relies on T1 for bob to rest during sun17

    line 4: cancel T1
      both: accepted
      new also undoes T2, which relied on T1 for bob to rest during sun17 (at most two weekends running)
      tell ann: T1 is off; now works sat9; no longer works sun17
      tell bob: T1 is off; T2 is off; now works sun17; no longer works sat9; no longer works sat23; is even with cat
      tell cat: T2 is off; now works sat23; is even with bob
      sat23 now differs: old has bob, new has cat

    The rosters end differently.

    Shifts that differ:
      sat23: old has bob, new has cat

    Favors that differ:
      old says cat owes bob 1 favor, new says bob is even with cat

    Rest rules broken in the old roster:
      bob works sun17, sat23, sat30 (at most two weekends running)

    To change from the old roster to the new:
      tell bob: no longer works sat23; is even with cat
      tell cat: now works sat23; is even with bob
    """

  expect_result(roster, asked, different(printed))
}

test "two trades don't fall only because of each other" with scenarios {
  roster = roster_of(
    "sat9 ann, night16 ann, sun17 bob, sat23 bob, sun24 cat, sat30 cat, feb6 ann, june cat, july cat"
  )
  summer = each("cat july bob june", "bob june cat july")
  confirmation = each("", "confirm T2")
  asked = """
    favor J1 cat june bob
    swap T1 ann sat9 bob sat23
    swap T2 cat sun24 ann feb6
    favor T3 cat sat30 bob
    swap T4 ann night16 bob sun17
    swap J2 {summer}
    favor T5 ann sun17 cat
    {confirmation}
    cancel T1
    """

  printed = """
    The rosters end differently.

    Shifts that differ:
      sat30: old has bob, new has cat

    Favors that differ:
      old says cat owes bob 2 favors, new says cat owes bob 1 favor

    Rest rules broken in the old roster:
      bob works night16, sat23, sat30 (at most two weekends running)

    To change from the old roster to the new:
      tell bob: no longer works sat30; is owed 1 favor by cat
      tell cat: now works sat30; owes bob 1 favor
    """

  expect_result(roster, asked, different(printed), options: "--summary")
}

test "a trade is put back without one that would fall anyway" with scenarios {
  roster = roster_of("sat9 ann, night16 ann, sun17 bob, sat23 bob, sun24 dan, sat30 eve, feb6 ann")
  asked = """
    swap T1 ann sat9 bob sat23
    swap T2 dan sun24 ann feb6
    swap T3 dan feb6 eve sat30
    favor T4 dan sat30 bob
    swap T5 ann night16 bob sun17
    favor T6 ann sun17 cat
    cancel T1
    """

  printed = """
    The rosters end differently.

    Shifts that differ:
      sat30: old has bob, new has dan

    Favors that differ:
      old says dan owes bob 1 favor, new says bob is even with dan

    Rest rules broken in the old roster:
      bob works night16, sat23, sat30 (at most two weekends running)

    To change from the old roster to the new:
      tell bob: no longer works sat30; is even with dan
      tell dan: now works sat30; is even with bob
    """

  expect_result(roster, asked, different(printed), options: "--summary")
}
