# Notes

## Open questions about the spec
- **Does a trade fall if it once relied on the canceled one for rest, but no longer needs it?** Here it stands, since the spec asks which trades *must* be undone. Say Ann gave up Saturday night, took Sunday, and has since passed Sunday on. Canceling the first deal upsets nobody else. If Sunday later comes back to her, the trade that gave it to her is undone then, although it's older than the one being canceled.
- **Must the fewest possible trades be undone?** The spec only forbids undoing one that didn't rely on a canceled one. A trade that relied on a fallen one for a shift always falls, even if its giver happens to get that shift back anyway. For rest, none falls that could simply be put back. But no search is made for a different trade to undo in its place, so three may fall where undoing just the second would have done.
- **What about a shift that has already been worked?** Requests carry no dates, so every shift is taken to be still ahead.
- **Which rest rules apply?** The spec gives none, so the older roster has three: 11 hours between shifts, at most 72 hours in any 168, and at most two weekends running.
- **What if the published roster already breaks a rest rule?** It's replayed anyway, and the report ends with any breach that's left. That doctor may give shifts away, but may only take one in a trade that leaves them rested. A cancellation that would bring such a breach back, or add a shift to it, is refused. That includes a breach that its consequences would bring back, even if undoing other trades than the usual ones could avoid it.
- **May the checker be changed to report three weekends running just once?** The spec keeps it, so it's untouched. It reports every choice of one shift from each weekend. So a stand-in doctor for unfilled shifts, with 20 of them each weekend for a year, gets 800,000 lines of breaches. That, or a shift that's mistyped to end in 9999, can slow a hospital's year from seconds to over a minute.
- **Which time zone decides the weekend, if a shift's start and end have different offsets?** The checker takes the dates as they're written. So a shift from Saturday 01:00+10:00 to Friday 23:00 in UTC counts toward no weekend. The alternative is one zone for the whole roster.
- **May a senior doctor cover a junior's shift?** No. "The required grade" is read as exactly that grade.

## Rules that must always hold
1. Every shift has exactly one doctor, of the grade that it requires.
2. A cancellation takes effect with all of its consequences, or changes nothing.
3. My trade is never undone unless it relied on a canceled one, for a shift or for required rest. One that fell with a canceled trade counts as canceled too.
4. No trade or cancellation leaves me without the rest that the checker requires. If I lacked it in the published roster, none makes that worse.
5. If a cancellation undoes my trade, or changes my shifts or favors, I'm on the list of people to tell.
6. Every shift on which the two rosters end up differing is shown.

## Other rules
- Favors are kept as a balance between two doctors, so one that's returned is settled. Returning a favor doesn't rely on it: if the first is canceled, the second stands and is owed the other way.
- If a cancellation leaves a doctor short of rest, their shifts are taken in the order they got them, and the trade that first made it too much is undone. If several doctors are short, the earliest such trade goes first. At the end, a trade that fell for rest is put back, with those that fell because of it, if everyone is then rested.
- A trade is shown as relying for rest on each trade that freed its doctor from a shift that could be part of a breach, even if several of those would have to fall to cause one, or those shifts could never all come back together.
- When a trade falls for rest, the reason names one shift that has come back. If several have, they're taken one at a time, starting with those from earlier cancellations, and it's the one that first breaks a rule. The doctor may since have traded that shift away, if the trade can't stand even so.
- Canceling a trade that was refused, or is already undone, is refused, and the replay goes on.
- An unknown doctor or shift, a name that's used twice, or a cancellation that names no earlier trade is a mistake in the file. The first one is reported, and nothing is replayed.
- A shift counts toward a weekend if any of it falls on the Saturday or the Sunday, in the time that it's written in. So Friday night counts.
