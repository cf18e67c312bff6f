line 1: favor wedding ann sat9-night bob
  both: accepted

line 2: favor exam cat sun10-day ann
  both: accepted
  relies on wedding for ann to rest during sat9-night

line 3: swap match bob sat9-night dan sat23-day
  both: accepted
  relies on wedding for sat9-night

line 4: swap concert fay sat9-ward gus sat16-ward
  both: accepted

line 5: cancel wedding
  both: accepted
  new also undoes exam, which relied on wedding for ann to rest during sat9-night (11 hours between shifts)
  new also undoes match, which relied on wedding for sat9-night
  tell ann: wedding is off; exam is off; now works sat9-night; no longer works sun10-day; is even with bob; is even with cat
  tell bob: wedding is off; match is off; no longer works sat23-day; is even with ann
  tell cat: exam is off; now works sun10-day; is even with ann
  tell dan: match is off; now works sat23-day; no longer works sat9-night
  sun10-day now differs: old has ann, new has cat
  sat23-day now differs: old has bob, new has dan

The rosters end differently.

Shifts that differ:
  sun10-day: old has ann, new has cat
  sat23-day: old has bob, new has dan

Favors that differ:
  old says cat owes ann 1 favor, new says ann is even with cat

Rest rules broken in the old roster:
  ann works sat9-night, sun10-day (11 hours between shifts)

To change from the old roster to the new:
  tell ann: no longer works sun10-day; is even with cat
  tell bob: no longer works sat23-day
  tell cat: now works sun10-day; is even with ann
  tell dan: now works sat23-day
