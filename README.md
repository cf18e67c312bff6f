# Unwinding a weekend swap

Doctors trade weekend shifts and then trade them onward, so canceling one deal can upset others. An older Python roster cancels by simply swapping back. This command keeps that roster's rest-rule checker, but records what each trade relied on, and undoes those that can't stand without a canceled one. It replays your requests through both rosters, and shows where they differ and who has to be told.

## Running it
Building needs Python 3.11 or later and a C compiler. Keep the folder main.foreign beside the program.

    stet build
    tmp/main example/roster.txt example/requests.txt

That prints [example/report.txt](example/report.txt), in which one cancellation brings down two other trades:

    line 5: cancel wedding
      both: accepted
      new also undoes exam, which relied on wedding for ann to rest during sat9-night (11 hours between shifts)
      new also undoes match, which relied on wedding for sat9-night
      ...
      tell dan: match is off; now works sat23-day; no longer works sat9-night
      sun10-day now differs: old has ann, new has cat
      sat23-day now differs: old has bob, new has dan

`--summary` shows only how the rosters end. The exit code is 0 if they end with the same shifts and favors, 1 if they don't, 2 for a mistake in the input, and 3 if Python fails or the report can't be written. No file is changed.

## The two files
Each has one entry on a line. Names are single words, and `#` begins a comment.

| In the roster | |
|-|-|
| `doctor ann F2` | A doctor and their grade. It comes before their shifts. |
| `shift sat F2 2027-01-09T08:00 2027-01-09T20:00 ann` | A shift, its required grade, its start and end, and who was rostered for it. A time is in UTC unless it has an offset, as in `2027-06-05T08:00+01:00`. |

| In the requests | |
|-|-|
| `swap T1 ann sat bob sun` | In the trade T1, Ann gives Bob her shift `sat` for his shift `sun`. |
| `favor T2 bob sat cat` | Cat takes Bob's shift `sat`, and he owes her a favor. |
| `cancel T1` | The trade T1 is off. |

Both rosters refuse a trade unless the giver has the shift, and the taker has its grade and would be rested. That means 11 hours between shifts, at most 72 hours in any 168, and at most two weekends running. [NOTES.md](NOTES.md) has the finer points.

## What's proved
These hold for the new roster, whatever the Python checker answers:
- Every shift has exactly one doctor, of the required grade.
- No trade that stands gives away a shift that its giver didn't have.
- A trade or a cancellation that's refused, or during which the checker fails, changes nothing.
- A cancellation that goes through undoes its trade, and every trade that relied on an undone one for a shift. No undone trade ever stands again.
- No other trade is undone, unless the record says that it relied for rest on one that's undone. That the record is right about rest is only tested.
- Each doctor whose trade is undone, or whose shifts or favors a cancellation changes, gets a notice that says so.
- Every shift on which the rosters end up differing is listed. Fetching the old roster from Python is only tested.

## What's only tested or checked
- Rest is checked on every trade and cancellation, by the Python checker, which is itself only tested.
- That good requests go through, and that the right trades fall for rest, is tested against a separate model on generated histories.
- Reading the files, adding up favors, the old roster, and printing the notices and lists are tested. The old roster's answers are also checked after each request, for one doctor of the right grade on each shift.

A year for 400 doctors, with 5,200 shifts and 5,000 requests, takes about 4 seconds (test/hospital.py). The rosters are compared after every request, so four times the shifts and three times the requests take about 40.

## Where things are
- legacy/duty_roster/ is the older roster and its checker. src/old_roster and src/rest_rules call it, in a sandbox.
- src/record.stet is the record of what relied on what, src/ledger.stet accepts or refuses requests, and src/unwind.stet works out what falls.
- src/replay.stet runs both rosters, src/notices.stet finds who to tell, and src/report.stet words it.
