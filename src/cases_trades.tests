// What the command prints about favors, and about trades that it refuses.
import server/scenarios
import ./case_rosters { roster_of }
import ./main { alike, expect_result }

test "a returned favor is owed the other way once the first is canceled" with scenarios {
  roster = roster_of("sat9 ann, sat23 bob")
  asked = """
    favor T1 ann sat9 bob
    favor T2 bob sat23 ann
    cancel T1
    """

  printed = """
    line 1: favor T1 ann sat9 bob
      both: accepted

    line 2: favor T2 bob sat23 ann
      both: accepted

    line 3: cancel T1
      both: accepted
      tell ann: T1 is off; now works sat9; is owed 1 favor by bob
      tell bob: T1 is off; no longer works sat9; owes ann 1 favor

    The rosters end alike.
    """

  expect_result(roster, asked, alike(printed))
}

test "both rosters refuse a trade with the wrong doctor or grade" with scenarios {
  roster = roster_of("sat9 ann", ["shift sat16 F1 2027-01-16T08:00 2027-01-16T20:00 fay"])
  asked = """
    favor T1 ann sat9 ann
    favor T2 bob sat9 ann
    favor T3 ann sat9 fay
    swap T4 fay sat16 ann sat9
    cancel T4
    """

  printed = """
    line 1: favor T1 ann sat9 ann
      both: refused, as ann is on both sides

    line 2: favor T2 bob sat9 ann
      both: refused, as bob doesn't have sat9

    line 3: favor T3 ann sat9 fay
      both: refused, as sat9 needs grade F2, which fay isn't

    line 4: swap T4 fay sat16 ann sat9
      both: refused, as sat16 needs grade F1, which ann isn't

    line 5: cancel T4
      both: refused, as T4 isn't in force

    The rosters end alike.
    """

  expect_result(roster, asked, alike(printed))
}
