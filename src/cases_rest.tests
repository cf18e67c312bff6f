// What the command prints about the rest rules, and about relying on a trade for rest.
import server/scenarios
import ./case_rosters { long_week_and, roster_of }
import ./main { alike, different, expect_result }

test "Friday night is part of a weekend, unless it ends at midnight" with scenarios {
  roster = roster_of("sat9 ann, sat16 ann, late22 bob, night22 cat")
  asked = """
    favor T1 cat night22 ann
    favor T2 bob late22 ann
    """

  printed = """
    line 1: favor T1 cat night22 ann
      both: refused, as ann would lack rest (at most two weekends running)

    line 2: favor T2 bob late22 ann
      both: accepted

    The rosters end alike.
    """

  expect_result(roster, asked, alike(printed))
}

test "a trade can't put an overworked doctor over 72 hours again" with scenarios {
  roster = long_week_and("shift sat16 F2 2027-01-16T08:00 2027-01-16T16:00 bob")
  asked = """
    now 2027-01-15T09:00
    favor T1 bob sat16 ann
    """

  printed = """
    line 1: now 2027-01-15T09:00

    line 2: favor T1 bob sat16 ann
      both: refused, as ann would lack rest (at most 72 hours in 168)

    The rosters end alike.

    Rest rules broken in the old roster:
      ann works d09, d10, d11, d12, d13, d14 (at most 72 hours in 168)

    Rest rules broken in the new roster:
      ann works d09, d10, d11, d12, d13, d14 (at most 72 hours in 168)
    """

  expect_result(roster, asked, alike(printed))
}

test "a cancellation can't put an overworked doctor over 72 hours again" with scenarios {
  roster = long_week_and("shift sat16 F2 2027-01-16T08:00 2027-01-16T16:00 ann")
  asked = """
    favor T1 ann sat16 bob
    cancel T1
    """

  printed = """
    line 1: favor T1 ann sat16 bob
      both: accepted

    line 2: cancel T1
      old: accepted
      new: refused, as ann would lack rest (at most 72 hours in 168) once this trade and any that fall with it were undone
      sat16 now differs: old has ann, new has bob

    The rosters end differently.

    Shifts that differ:
      sat16: old has ann, new has bob

    Favors that differ:
      old says ann is even with bob, new says ann owes bob 1 favor

    Rest rules broken in the old roster:
      ann works d09, d10, d11, d12, d13, d14 (at most 72 hours in 168)

    Rest rules broken in the new roster:
      ann works d09, d10, d11, d12, d13, d14 (at most 72 hours in 168)

    To change from the old roster to the new:
      tell ann: no longer works sat16; owes bob 1 favor
      tell bob: now works sat16; is owed 1 favor by ann
    """

  expect_result(roster, asked, different(printed))
}

test "an overworked doctor can take a shift that makes just 72 hours" with scenarios {
  roster = long_week_and("shift sat16 F2 2027-01-16T11:00 2027-01-16T19:00 bob")
  asked = """
    now 2027-01-15T09:00
    favor T1 bob sat16 ann
    """

  printed = """
    line 1: now 2027-01-15T09:00

    line 2: favor T1 bob sat16 ann
      old: refused, as ann would lack rest (at most 72 hours in 168)
      new: accepted
      sat16 now differs: old has bob, new has ann

    The rosters end differently.

    Shifts that differ:
      sat16: old has bob, new has ann

    Favors that differ:
      old says ann is even with bob, new says bob owes ann 1 favor

    Rest rules broken in the old roster:
      ann works d09, d10, d11, d12, d13, d14 (at most 72 hours in 168)

    Rest rules broken in the new roster:
      ann works d09, d10, d11, d12, d13, d14 (at most 72 hours in 168)

    To change from the old roster to the new:
      tell ann: now works sat16; is owed 1 favor by bob
      tell bob: no longer works sat16; owes ann 1 favor
    """

  expect_result(roster, asked, different(printed))
}

test "a go-between relies on having passed on the shifts of nearby weekends" with scenarios {
  roster = roster_of("sat9 ann, sat16 bob, sun24 ann, sun31 bob")
  asked = """
    favor A1 ann sat9 desk
    favor B1 desk sat9 cat
    favor A2 bob sat16 desk
    favor B2 desk sat16 dan
    favor A3 ann sun24 desk
    favor B3 desk sun24 cat
    favor A4 bob sun31 desk
    favor B4 desk sun31 dan
    """

  printed = """
    line 1: favor A1 ann sat9 desk
      both: accepted

    line 2: favor B1 desk sat9 cat
      both: accepted
      relies on A1 for sat9

    line 3: favor A2 bob sat16 desk
      both: accepted

    line 4: favor B2 desk sat16 dan
      both: accepted
      relies on A2 for sat16

    line 5: favor A3 ann sun24 desk
      both: accepted
      relies on B1 for desk to rest during sat9
      relies on B2 for desk to rest during sat16

    line 6: favor B3 desk sun24 cat
      both: accepted
      relies on A3 for sun24

    line 7: favor A4 bob sun31 desk
      both: accepted
      relies on B2 for desk to rest during sat16
      relies on B3 for desk to rest during sun24

    line 8: favor B4 desk sun31 dan
      both: accepted
      relies on A4 for sun31

    The rosters end alike.
    """

  expect_result(roster, asked, alike(printed))
}
