# Unwinding a weekend swap

Doctors trade weekend shifts and then trade them onward, so canceling one deal can upset others. An older Python roster cancels by simply swapping back. This command keeps that roster's rest-rule checker, but records what each trade relied on, and undoes those that can't stand without a canceled one. It replays your requests through both rosters, and shows where they differ and who has to be told.

## Running it
Building needs Python 3.11 or later and a C compiler. Keep the folder main.foreign beside the program.

    stet build
    tmp/main example/roster.txt example/requests.txt

That prints [example/report.txt](example/report.txt), in which one cancellation brings down two other trades:

    line 5: cancel wedding
      both: accepted
      new also undoes exam, which relied on wedding for ann to rest during sat9-night (11 hours between shifts)
      new also undoes match, which relied on wedding for sat9-night
      ...
      tell dan: match is off; now works sat23-day; no longer works sat9-night
      sun10-day now differs: old has ann, new has cat
      sat23-day now differs: old has bob, new has dan

`--summary` shows only how the rosters end. The exit code is 0 if they end with the same shifts and favors, 1 if they don't, 2 for a mistake in the input or a missing main.foreign, and 3 if Python fails or the report can't be written. If a Python process is killed, it can be 101. No file is changed.

## The two files
Each has one entry on a line, and lines end with LF or CR LF. Names are single words, and `#` begins a comment.

| In the roster | |
|-|-|
| `doctor ann F2` | A doctor and their grade. It comes before their shifts. |
| `shift sat F2 2027-01-09T08:00 2027-01-09T20:00 ann` | A shift, its required grade, its start and end, and who was rostered for it. A time is in UTC unless it has an offset, as in `2027-06-05T08:00+01:00`. |

| In the requests | |
|-|-|
| `swap T1 ann sat bob sun` | In the trade T1, Ann gives Bob her shift `sat` for his shift `sun`. |
| `favor T2 bob sat cat` | Cat takes Bob's shift `sat`, and he owes her a favor. |
| `confirm T1` | The trade T1 is final. |
| `cancel T1` | The trade T1 is off. |
| `now 2027-01-09T09:00` | From here on, each shift that starts at or before this time has begun. Until the first such line, none has. A time may repeat, but can't be earlier than the last. |

Both rosters refuse a trade unless the giver has the shift, and the taker has its grade and would be rested. That means 11 hours between shifts, at most 72 hours in any 168, and at most two weekends running. [NOTES.md](NOTES.md) has the finer points.

## Shifts that have begun
The old roster has no clock. In the new one, a begun shift stays with its doctor, and still counts toward their rest.
- It can't be traded, and a trade whose shifts have all begun can't be canceled and never falls.
- If a swap is undone after one shift has begun, only the other goes back. Both doctors are told `T1 is off except for sat`, and the one who gave that shift owes a favor for it. No other trade falls over that shift.
- A breach made up wholly of begun shifts stops nothing and brings no trade down, though it's listed at the end.
- When a cancellation leaves someone short of rest, their begun shifts count as theirs all along. So a different trade may fall, or the cancellation may be refused.

## Confirmed trades
In the new roster, a trade that's in force can be confirmed, whether or not its shifts have begun. A swap that's off except for a begun shift isn't in force. A confirmed trade stays in force for good. Nobody is told, and no shift or favor changes. The old roster skips the line, and cancels as before.
- Canceling it is `refused, as T1 is confirmed`.
- **It also holds up any cancellation that would bring it down,** for a shift or for rest. That's `refused, as T1 is confirmed, and would be undone too`, even though the trade that was to be canceled isn't confirmed.
- Its shifts can still be traded onward, and those trades aren't confirmed by that.

## What's proved
These hold for what the new roster decides. Reading the requests and putting its answers into the report are only tested. So is the checker, which here means the Python one along with the new roster's count of each 168 hours that end as a shift does. Where a rule is about rest, what's proved is that the roster goes by the checker's answers.

**Trades**
- Every shift has exactly one doctor, of the required grade.
- No trade that stands, even in part, gives away a shift that its giver didn't have.
- An accepted trade is recorded as the deal that was asked for. It moves its own shifts and no others, and leaves the earlier trades as they were.
- The shifts that each doctor works, and the favors that they owe, are what the standing trades add up to, along with the shifts that are kept from undone swaps.
- A trade is only refused for a reason that's true.
- A cancellation is only refused if its trade isn't in force, is confirmed or has wholly begun, if it would undo a confirmed trade, or for rest. Then the checker has found the doctor who's named to be short, in a roster without that trade and those that fell with it. That nothing more was due to fall or be put back, and that the rule that's named is one that they'd break, are only tested.
- A trade or a cancellation that's refused, or during which the checker fails, changes nothing.

**Begun shifts**
- Once a shift has begun, no request changes its doctor. Only a `now` line changes the time.
- A trade of a begun shift is refused for that reason before any other, and the first such shift on its line is named.
- A trade is never undone once all of its shifts have begun. One that's undone keeps its begun shift, if it has one, and no other.
- If a swap is undone after just the shift that you took has begun, it counts as exactly one favor owed to you by that shift's giver, and no later request changes that. Other favors between the two of you still add to the balance or settle it.
- No trade falls for passing on a begun shift, or for resting during one that's kept. No new trade relies on resting during a begun shift.

**Confirmed trades**
- Once a trade is confirmed, it stays confirmed and wholly in force, whatever is asked later.
- A confirmation is accepted exactly when its trade is in force. It confirms that trade alone, and changes nobody's shifts or favors. No other request confirms a trade.
- Canceling a confirmed trade is refused for that reason before any other.

**Rest**
- A trade only goes through if the checker finds no breach in all the shifts that each taker would then work, apart from breaches that are wholly of begun shifts.
- A cancellation only gives a doctor a shift if the checker, asked about all that they'd then work, finds no breach that includes it. That losing a shift never causes a breach is only tested.

That nobody is then given a shift in *any* 168 hours in which they'd work more than 72 is only tested.

**Cancellations**
- One that goes through undoes its trade, and every trade that relied on an undone one for a shift that hasn't begun. No undone trade ever stands again.
- No other trade is undone, unless it relied for rest on one that's undone, now or earlier. To rely for rest means that the earlier trade had freed you from a shift, which the checker found in a breach with the one that you took.
- When a trade falls for rest, the reason names such a shift, and a rule that the checker found it to break. That this shift made the difference (unless a begun shift was too much anyway) is only tested.
- A trade only falls for rest if keeping it, and all the fallen trades that relied on it, would leave some doctor with a breach that hasn't wholly begun. That the breach has to do with this cancellation, that no other group of trades could be put back, and that the right trade falls, are only tested. More trades may fall than need to.

**Who's told, and what differs**
- Each doctor whose trade is undone, or whose shifts or favors a cancellation changes, gets one notice that says so. It says nothing false, and nobody else gets one.
- The notices on changing from the old roster to the new are just as exact, but only cover shifts and favors. They don't say which trades are off.
- Every shift on which the rosters end up differing is listed, with its two doctors, and no other is.
- If the rosters end with the same shifts and favors, the summary begins "The rosters end alike" and the exit code is 0. If they don't, it says so and the code is 1. An error gives 2 or 3 instead. Fetching the old roster from Python is only tested.

## What's only tested or checked
- The checker, passing times to it, and its quicker way of finding the shifts that clash with a new one, are tested against a separate model of the rest rules, on shifts of 1 to 72 hours in several time zones.
- The new roster is tested against a separate model on generated histories, some with shifts of mixed lengths, some with a clock, some with confirmations, and some from a published roster that already breaks a rest rule. The model says which requests go through, what each trade relies on for rest, which trades fall, and who works and owes what, and it judges the reason that's given for each fall and each refused cancellation. Where trades are put back, it only checks that the result keeps the rules, and that no more could be. Nothing proves that a request always finishes, or never panics.
- It's tested on tangled histories that the order of the roster's lines, and the way round that a swap is written, don't change which requests go through or which trades fall.
- The proofs end before the notices, lists and reasons for refusal reach the report. That's tested by following the printed report of generated histories as the doctors would, which also tests the old roster.
- It's tested that confirmations change no other answer in the report until one stops a cancellation, and that the oldest confirmed trade in its way is named.
- Reading the files is tested. So are making each request once and in order, the differences that are shown after each request, and the list of breaches at the end.
- The old roster's answers are checked after each request, for one doctor of the right grade on each shift.

A year for 400 doctors, with 5,200 shifts and 5,000 requests, takes 4 to 8 seconds (test/hospital.py), with or without confirmations, or a `now` line before each request. The rosters are compared after every trade and cancellation, so four times the shifts and three times the requests take ten times as long.

A year in which 20 shifts each weekend pass through one go-between takes about 2 seconds (test/go_between.py). With 40 it takes 6, and with 100 it takes 40.

**A stand-in doctor with many shifts makes the rest-rule checker slow.** It reports three weekends running once for every choice of one shift from each. So a stand-in for unfilled shifts, with 20 of them each weekend for a year, gets 800,000 lines of breaches. That, or a shift that's mistyped to end in 9999, can slow a hospital's year from seconds to over a minute.

## Where things are
- legacy/duty_roster/ is the older roster and its checker. src/old_roster and src/rest_rules call it, in a sandbox.
- src/record.stet is the record of what relied on what, src/ledger.stet accepts or refuses requests, and src/unwind.stet works out what falls.
- src/replay.stet runs both rosters, src/notices.stet finds who to tell, and src/report.stet words it.
- The models are src/rest_model.tests, src/ledger_model.tests and src/report_model.tests. src/tangles.tests draws the histories in which falls depend on each other.

### Changing a rest rule
The rules are in legacy/duty_roster/rest.py, and these have to be kept in step with it:
- `in_breach_with` in src/rest_rules.py calls each of the checker's rules by name.
- `week_length`, `max_time_in_week` and `long_week_rule` in src/rest_rules.stet repeat the rule on hours.
- `longest_reach`, in the same file, has to be longer than the gap between any two shifts that a rule links.
- The tests have their own copies of the rules, in src/rest_model.tests and test/go_between.py.
