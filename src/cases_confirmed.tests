// What the command prints when trades are confirmed.
import server/scenarios
import ./case_rosters { roster_of }
import ./main { alike, different, expect_result, rejected }

const three_saturdays = roster_of("sat9 ann, sat23 bob, sat30 cat")

test "a confirmed trade is only canceled in the old roster" with scenarios {
  asked = """
    swap T1 ann sat9 bob sat23
    confirm T1
    cancel T1
    """

  printed = """
    line 1: swap T1 ann sat9 bob sat23
      both: accepted

    line 2: confirm T1
      new: accepted

    line 3: cancel T1
      old: accepted
      new: refused, as T1 is confirmed
      sat9 now differs: old has ann, new has bob
      sat23 now differs: old has bob, new has ann

    The rosters end differently.

    Shifts that differ:
      sat9: old has ann, new has bob
      sat23: old has bob, new has ann

    To change from the old roster to the new:
      tell ann: now works sat23; no longer works sat9
      tell bob: now works sat9; no longer works sat23
    """

  expect_result(three_saturdays, asked, different(printed))
}

test "a trade can be confirmed twice" with scenarios {
  asked = """
    favor T1 ann sat9 bob
    confirm T1
    confirm T1
    """

  printed = """
    line 1: favor T1 ann sat9 bob
      both: accepted

    line 2: confirm T1
      new: accepted

    line 3: confirm T1
      new: accepted

    The rosters end alike.
    """

  expect_result(three_saturdays, asked, alike(printed))
}

test "a trade that was refused or canceled can't be confirmed" with scenarios {
  asked = """
    favor T1 bob sat9 cat
    confirm T1
    favor T2 ann sat9 bob
    cancel T2
    confirm T2
    cancel T2
    """

  printed = """
    line 1: favor T1 bob sat9 cat
      both: refused, as bob doesn't have sat9

    line 2: confirm T1
      new: refused, as T1 isn't in force

    line 3: favor T2 ann sat9 bob
      both: accepted

    line 4: cancel T2
      both: accepted
      tell ann: T2 is off; now works sat9; is even with bob
      tell bob: T2 is off; no longer works sat9; is even with ann

    line 5: confirm T2
      new: refused, as T2 isn't in force

    line 6: cancel T2
      both: refused, as T2 isn't in force

    The rosters end alike.
    """

  expect_result(three_saturdays, asked, alike(printed))
}

test "a trade isn't confirmed by taking a confirmed one's shift" with scenarios {
  asked = """
    swap T1 ann sat9 bob sat23
    confirm T1
    favor T2 bob sat9 cat
    favor T3 cat sat9 dan
    cancel T2
    """

  printed = """
    line 1: swap T1 ann sat9 bob sat23
      both: accepted

    line 2: confirm T1
      new: accepted

    line 3: favor T2 bob sat9 cat
      both: accepted
      relies on T1 for sat9

    line 4: favor T3 cat sat9 dan
      both: accepted
      relies on T2 for sat9

    line 5: cancel T2
      both: accepted
      new also undoes T3, which relied on T2 for sat9
      tell bob: T2 is off; now works sat9; is even with cat
      tell cat: T2 is off; T3 is off; is even with bob; is even with dan
      tell dan: T3 is off; no longer works sat9; is even with cat

    The rosters end differently.

    Favors that differ:
      old says cat owes dan 1 favor, new says cat is even with dan

    To change from the old roster to the new:
      tell cat: is even with dan
      tell dan: is even with cat
    """

  expect_result(three_saturdays, asked, different(printed))
}

test "being confirmed comes before having begun, as a reason to refuse" with scenarios {
  asked = """
    favor T1 ann sat9 bob
    now 2027-01-10T09:00
    confirm T1
    cancel T1
    cancel T1
    """

  printed = """
    line 1: favor T1 ann sat9 bob
      both: accepted

    line 2: now 2027-01-10T09:00

    line 3: confirm T1
      new: accepted

    line 4: cancel T1
      old: accepted
      new: refused, as T1 is confirmed
      sat9 now differs: old has ann, new has bob

    line 5: cancel T1
      old: refused, as T1 isn't in force
      new: refused, as T1 is confirmed

    The rosters end differently.

    Shifts that differ:
      sat9: old has ann, new has bob

    Favors that differ:
      old says ann is even with bob, new says ann owes bob 1 favor

    To change from the old roster to the new:
      tell ann: no longer works sat9; owes bob 1 favor
      tell bob: now works sat9; is owed 1 favor by ann
    """

  expect_result(three_saturdays, asked, different(printed))
}

test "a swap that's off except for one shift can't be confirmed" with scenarios {
  asked = """
    swap T1 ann sat9 bob sat23
    now 2027-01-15T09:00
    cancel T1
    confirm T1
    """

  printed = """
    line 1: swap T1 ann sat9 bob sat23
      both: accepted

    line 2: now 2027-01-15T09:00

    line 3: cancel T1
      both: accepted
      tell ann: T1 is off except for sat9; no longer works sat23; owes bob 1 favor
      tell bob: T1 is off except for sat9; now works sat23; is owed 1 favor by ann
      sat9 now differs: old has ann, new has bob

    line 4: confirm T1
      new: refused, as T1 isn't in force

    The rosters end differently.

    Shifts that differ:
      sat9: old has ann, new has bob

    Favors that differ:
      old says ann is even with bob, new says ann owes bob 1 favor

    To change from the old roster to the new:
      tell ann: no longer works sat9; owes bob 1 favor
      tell bob: now works sat9; is owed 1 favor by ann
    """

  expect_result(three_saturdays, asked, different(printed))
}

test "a refusal names the oldest confirmed trade that would be undone" with scenarios {
  roster = roster_of("sat9 ann")
  asked = """
    favor T1 ann sat9 bob
    favor T2 bob sat9 cat
    favor T3 cat sat9 dan
    confirm T3
    confirm T2
    cancel T1
    """

  printed = """
    line 1: favor T1 ann sat9 bob
      both: accepted

    line 2: favor T2 bob sat9 cat
      both: accepted
      relies on T1 for sat9

    line 3: favor T3 cat sat9 dan
      both: accepted
      relies on T2 for sat9

    line 4: confirm T3
      new: accepted

    line 5: confirm T2
      new: accepted

    line 6: cancel T1
      old: accepted
      new: refused, as T2 is confirmed, and would be undone too
      sat9 now differs: old has ann, new has dan

    The rosters end differently.

    Shifts that differ:
      sat9: old has ann, new has dan

    Favors that differ:
      old says ann is even with bob, new says ann owes bob 1 favor

    To change from the old roster to the new:
      tell ann: no longer works sat9; owes bob 1 favor
      tell bob: is owed 1 favor by ann
      tell dan: now works sat9
    """

  expect_result(roster, asked, different(printed))
}

test "a confirmation doesn't hold up an unrelated cancellation" with scenarios {
  asked = """
    swap T1 ann sat9 bob sat23
    favor T2 cat sat30 dan
    confirm T2
    cancel T1
    """

  expect_result(three_saturdays, asked, alike("The rosters end alike."), options: "--summary")
}

test "confirming a trade before it's made is a mistake in the file" with scenarios {
  asked = """
    confirm T1
    favor T1 ann sat9 bob
    """

  expect_result(
    three_saturdays,
    asked,
    rejected("requests:1: no earlier line has a trade named T1"),
  )
}
