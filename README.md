# Unwinding a weekend swap

Doctors trade weekend shifts and then trade them onward, so canceling one deal can upset others. An older Python roster cancels by simply swapping back. This command keeps that roster's rest-rule checker, but records what each trade relied on, and undoes those that can't stand without a canceled one. It replays your requests through both rosters, and shows where they differ and who has to be told.

## Running it
Building needs Python 3.11 or later and a C compiler. Keep the folder main.foreign beside the program. The command takes a roster and a list of requests:

    stet build
    tmp/main example/roster.txt example/requests.txt

This is example/roster.txt:

    # Three weekends on a ward. Each shift ends with the doctor who was rostered for it.
    doctor ann F2
    doctor bob F2
    doctor cat F2
    doctor dan F2
    doctor fay F1
    doctor gus F1

    shift sat9-night F2 2027-01-09T20:00 2027-01-10T08:00 ann
    shift sun10-day  F2 2027-01-10T08:00 2027-01-10T20:00 cat
    shift sat23-day  F2 2027-01-23T08:00 2027-01-23T20:00 dan
    shift sat9-ward  F1 2027-01-09T09:00 2027-01-09T17:00 fay
    shift sat16-ward F1 2027-01-16T09:00 2027-01-16T17:00 gus

This is example/requests.txt:

    favor wedding ann sat9-night bob             # Bob covers Ann's Saturday night,
    favor exam cat sun10-day ann                 # which leaves her rested enough for Cat's Sunday.
    swap match bob sat9-night dan sat23-day      # Bob trades the night onward.
    swap concert fay sat9-ward gus sat16-ward    # This has nothing to do with the others.
    cancel wedding

The command prints the following, in which one cancellation brings down two other trades.

    line 1: favor wedding ann sat9-night bob
      both: accepted

    line 2: favor exam cat sun10-day ann
      both: accepted
      relies on wedding for ann to rest during sat9-night

    line 3: swap match bob sat9-night dan sat23-day
      both: accepted
      relies on wedding for sat9-night

    line 4: swap concert fay sat9-ward gus sat16-ward
      both: accepted

    line 5: cancel wedding
      both: accepted
      new also undoes exam, which relied on wedding for ann to rest during sat9-night (11 hours between shifts)
      new also undoes match, which relied on wedding for sat9-night
      tell ann: wedding is off; exam is off; now works sat9-night; no longer works sun10-day; is even with bob; is even with cat
      tell bob: wedding is off; match is off; no longer works sat23-day; is even with ann
      tell cat: exam is off; now works sun10-day; is even with ann
      tell dan: match is off; now works sat23-day; no longer works sat9-night
      sun10-day now differs: old has ann, new has cat
      sat23-day now differs: old has bob, new has dan

    The rosters end differently.

    Shifts that differ:
      sun10-day: old has ann, new has cat
      sat23-day: old has bob, new has dan

    Favors that differ:
      old says cat owes ann 1 favor, new says ann is even with cat

    Rest rules broken in the old roster:
      ann works sat9-night, sun10-day (11 hours between shifts)

    To change from the old roster to the new:
      tell ann: no longer works sun10-day; is even with cat
      tell bob: no longer works sat23-day
      tell cat: now works sun10-day; is even with ann
      tell dan: now works sat23-day

`--summary` shows only how the rosters end. The exit code is 0 if they end with the same shifts and favors, 1 if they don't, 2 for a mistake in the input or a missing main.foreign, and 3 if Python fails or the report can't be written. If a Python process is killed, it can be 101. No file is changed.

## The two files
Each has one entry on a line, and lines end with LF or CR LF. Names are single words, and `#` begins a comment.

| In the roster | |
|-|-|
| `doctor ann F2` | A doctor and their grade. It comes before their shifts. |
| `shift sat F2 2027-01-09T08:00 2027-01-09T20:00 ann` | A shift, its required grade, its start and end, and who was rostered for it. A time is in UTC unless it has an offset, as in `2027-06-05T08:00+01:00`. |

| In the requests | |
|-|-|
| `swap T1 ann sat bob sun` | In the trade T1, Ann gives Bob her shift `sat` for his shift `sun`. |
| `favor T2 bob sat cat` | Cat takes Bob's shift `sat`, and he owes her a favor. |
| `confirm T1` | The trade T1 is final. |
| `cancel T1` | The trade T1 is off. |
| `now 2027-01-09T09:00` | From here on, each shift that starts at or before this time has begun. Until the first such line, none has. A time may repeat, but can't be earlier than the last. |

Both rosters refuse a trade unless the giver has the shift, and the taker has its grade and would be rested. That means 11 hours between shifts, at most 72 hours in any 168, and at most two weekends running. Shifts that break one of these rules together are a *breach*. Both rosters find breaches with *the checker*, which is the older roster's Python code. The new roster also counts each 168 hours that end as a shift does.

## What a cancellation does
The old roster only swaps the canceled trade's shifts back. The new one follows what relied on what.
- A trade *relies* on an earlier one *for a shift* if it passes on a shift that came by that one. It relies on it *for rest* if that one freed its doctor from a shift that could be in a breach with the new one.
- A trade *falls* when it's undone because one that it relied on is. It falls for rest only if its doctor would otherwise be short. Its own shifts then go back, so others may fall in turn.
- One fall can make another needless. So at the end, a trade that fell for rest is *put back* if that causes no breach, and it stands as if it had never fallen.
- If the cancellation would still leave someone short of rest, it's refused, and nothing changes.

[NOTES.md](NOTES.md) has the finer points.

## Shifts that have begun
The old roster has no clock. In the new one, a begun shift stays with its doctor, and still counts toward their rest.
- It can't be traded, and a trade whose shifts have all begun can't be canceled and never falls.
- If a swap is undone after one shift has begun, only the other goes back. Both doctors are told `T1 is off except for sat`, and the one who gave that shift owes a favor for it. No other trade falls over that shift.
- A breach made up wholly of begun shifts stops nothing and brings no trade down, though it's listed at the end.
- When a cancellation leaves someone short of rest, their begun shifts count as theirs all along. So a different trade may fall, or the cancellation may be refused.

## Confirmed trades
In the new roster, a trade that's in force can be confirmed, whether or not its shifts have begun. A swap that's off except for a begun shift isn't in force. A confirmed trade stays in force for good. Nobody is told, and no shift or favor changes. The old roster skips the line, and cancels as before.
- Canceling it is `refused, as T1 is confirmed`.
- **It also holds up any cancellation that would bring it down,** for a shift or for rest. That's `refused, as T1 is confirmed, and would be undone too`, even though the trade that was to be canceled isn't confirmed.
- Its shifts can still be traded onward, and those trades aren't confirmed by that.

## What's proved
`stet prove` shows that these hold for what the new roster decides, whatever the input. Where a rule is about rest, it proves that the roster acts on the breaches that were found.

- **Shifts and favors.** Every shift has exactly one doctor, of the required grade. Nobody's trade stands if it gives away a shift that they didn't have. Each doctor's shifts and favors are what the standing trades add up to, along with the begun shifts of undone swaps.
- **Trades.** An accepted trade is the deal that was asked for, and leaves other shifts and trades as they were. Each doctor who takes a shift was found to have no breach, apart from any that has wholly begun. A trade is only refused for a reason that's true.
- **Cancellations.** One that goes through undoes its trade, and each that relied on an undone one for a shift that hasn't begun. Each shift that it hands back was found to be in no breach. No later request makes an undone trade stand again.
- **Falls for rest.** Any other trade only falls if it relied for rest on an undone one, and someone was found short with it put back, along with the fallen trades that relied on it. Its reason names a shift that it relied on being free of, and a rule that this shift was found to break.
- **Refusals.** A request that's refused, or during which Python fails, changes nothing. A cancellation is only refused if its trade isn't in force, is confirmed or has wholly begun, if it would undo a confirmed trade, or if the doctor who's named was found short without that trade and those that fell.
- **Begun shifts.** Only a `now` line changes the time, and no request changes a begun shift's doctor. Trading one is refused for that reason before any other. A wholly begun trade is never undone, and a half-begun swap that's undone counts from then on as exactly one favor, owed to the doctor who took the begun shift. No trade falls for passing on a begun shift, or for resting during one that such a swap keeps, and no new trade relies on resting during a begun shift.
- **Confirmed trades.** A confirmation is accepted exactly when its trade is in force, and changes nothing else. No other request confirms a trade. A confirmed trade stays wholly in force, and canceling it is refused for that reason before any other.
- **Who's told.** Each doctor whose trade is undone, or whose shifts or favors a cancellation changes, gets one notice that's true and complete, and nobody else gets one. The notices on changing from the old roster to the new are just as exact about shifts and favors, but don't say which trades are off.
- **What differs.** Exactly the shifts on which the rosters end up differing are listed. Unless there's an error, the summary's first line and the exit code say truly whether the rosters end alike.

## What's only tested
`stet test --scripts` runs the tests. Many of them compare the program with separate, simple models on generated histories.

- **Finding breaches.** The checker and the new roster's own count of hours are compared with a model of the rest rules, on shifts of 1 to 72 hours in several time zones. Tests also show that losing a shift never causes a breach, and that nobody is given a shift in *any* 168 hours in which they'd work more than 72.
- **Which trades fall.** A model says which requests go through, what each trade relies on for rest, and which trades fall for it. Where trades are put back, it only checks that the result keeps the rules, and that no other group could be put back. More trades may fall than need to.
- **The reasons.** The model checks that the shift which is named in a fall made the difference, unless a begun shift was too much anyway. For a cancellation that's refused, it checks that nothing more was due to fall or be put back, that the doctor would break the rule that's named, and that the oldest confirmed trade in its way is named.
- **What makes no difference.** The order of the roster's lines, and the way round that a swap is written, don't change which requests go through or which trades fall. Confirmations change no other answer until one stops a cancellation.
- **Input and output.** Tests cover reading the files, making each request once and in order, and wording the report, with its differences after each request and its closing list of breaches.
- **The old roster.** Tests cover its answers and fetching them from Python. The program also checks on every fetch that each shift has one doctor of the right grade.

Nothing proves that a request always finishes, or never panics.

## Speed
A year for 400 doctors, with 5,200 shifts and 5,000 requests, takes 4 to 8 seconds (test/hospital.py), with or without confirmations, or a `now` line before each request. The rosters are compared after every trade and cancellation, so four times the shifts and three times the requests take ten times as long.

A year in which 20 shifts each weekend pass through one go-between takes about 2 seconds (test/go_between.py). With 40 it takes 6, and with 100 it takes 40.

**A stand-in doctor with many shifts makes the rest-rule checker slow.** It reports three weekends running once for every choice of one shift from each. So a stand-in for unfilled shifts, with 20 of them each weekend for a year, gets 800,000 lines of breaches. That, or a shift that's mistyped to end in 9999, can slow a hospital's year from seconds to over a minute.

## Where things are
- legacy/duty_roster/ is the older roster and its checker. src/old_roster and src/rest_rules call it, in a sandbox.
- src/record.stet is the record of what relied on what, and src/ledger.stet accepts or refuses requests.
- src/unwind.stet works out a cancellation. For that, src/shortages.stet finds who's short of rest, src/falls.stet chooses what falls, and src/putting_back.stet searches for trades to put back.
- src/replay.stet runs both rosters, src/notices.stet finds who to tell, and src/report.stet words it.
- The files src/cases_*.tests have whole runs of the command, by subject.
- The models are src/rest_model.tests, src/ledger_model.tests and src/report_model.tests. The ledger is compared with its model by src/ledger_driver.tests and src/cancel_checks.tests, on the histories in src/histories.tests and src/tangles.tests.

### Changing a rest rule
The rules are in legacy/duty_roster/rest.py, and these have to be kept in step with it:
- `in_breach_with` in src/rest_rules.py calls each of the checker's rules by name.
- `week_length`, `max_time_in_week` and `long_week_rule` in src/rest_rules.stet repeat the rule on hours.
- `longest_reach`, in the same file, has to be longer than the gap between any two shifts that a rule links.
- The tests have their own copies of the rules, in src/rest_model.tests and test/go_between.py.
