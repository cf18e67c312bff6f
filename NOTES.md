# Notes

## Open questions about the spec
- **Does a trade count as brought down "only" by another's fall, if it passed on that one's shift but is too much for its own doctor anyway?** Here it doesn't, so the earlier trade is put back without it. Say T2 fell for rest, and T3 and T4 went with it for their shifts. If T4 had also lost the rest that it relied on, and T2 and T3 can stand, then just T4 falls. The alternative is to leave all three undone.

## Rules that must always hold
1. Every shift has exactly one doctor, of the grade that it requires.
2. A cancellation takes effect with all of its consequences, or changes nothing.
3. My trade is never undone unless it relied on a canceled one, for a shift or for required rest. One that fell with a canceled trade counts as canceled too.
4. No trade or cancellation leaves me without the rest that the checker requires. If I lacked it in the published roster, none makes that worse.
5. If a cancellation undoes my trade, or changes my shifts or favors, I'm on the list of people to tell.
6. Every shift on which the two rosters end up differing is shown.
7. Once a shift has begun, no request changes its doctor in the new roster.
8. If a swap is undone after just the shift that I took in it has begun, I'm credited with exactly one favor for that, and no later cancellation takes that credit back.
9. Requests with no `now` or `confirm` line get exactly the report that they got before there was a clock, except where today's rules on rest, falls and refusals differ.
10. Once my trade is confirmed, it stays in force.
11. Confirming a trade changes nobody's shifts or favors.
12. Requests with no `confirm` line get exactly the report that they got before trades could be confirmed, with the same exception.
13. No trade or cancellation gives me a shift that lies in any 168 hours in which I'd work more than 72.
14. Which requests go through, and which trades fall, never depends on the order of the roster's lines, or on which way round a swap is written.
15. If my cancellation is refused because a doctor would lack rest, that doctor really would, once all of its consequences are worked out.

## Other rules
- The rest rules are the older roster's three: 11 hours between shifts, at most 72 hours in any 168, and at most two weekends running.
- A shift needs exactly its grade, so a senior doctor can't cover a junior's.
- A published roster that already breaks a rest rule is replayed anyway, and the report ends with any breach that's left. That doctor may give shifts away, but may only take one in a trade that leaves them rested. A cancellation that would bring such a breach back, or add a shift to it, is refused. That includes a breach that its consequences would bring back, even if undoing other trades than the usual ones could avoid it.
- A breach made up wholly of begun shifts stops nothing, and brings no trade down.
- The checker counts each 168 hours that begin as a shift does, and a breach there is made up of every shift that starts in them. The new roster also counts each 168 that end as a shift does, and a breach there is made up of every shift with any time in them. Either counts until the last of its shifts has begun. The closing lists only have the checker's breaches, and a refusal names one of those if there is one.
- A begun shift that a doctor gave away is left out of what their new trades rely on for rest.
- A trade that once relied on the canceled one for rest, but no longer needs it, stands. Say Ann gave up Saturday night, took Sunday, and has since passed Sunday on. Canceling the first deal upsets nobody else. If Sunday later comes back to her, the trade that gave it to her is undone then, although it's older than the one being canceled.
- A trade that relied on a fallen one for a shift that hasn't begun always falls, even if its giver happens to get that shift back anyway.
- No trade falls over the begun shift of a swap that's otherwise off, whether it passed that shift on or relied on resting during it. That's so even if other trades had taken the shift back to its giver.
- A trade can fall over a shift that came back first, and has begun since. Say Ann gave up Saturday night, took Sunday and passed Sunday on, and the first deal was canceled in time. If Sunday comes back to her during Saturday night, the trade that gave it to her falls.
- A trade that lost rest that it relied on falls, even if a begun shift would be too much for it anyway. Say Ann's Sunday comes back, and clashes both with a night that an undone trade had freed her from, and with another that she took later and has begun. The trade that gave her Sunday falls, and the reason names the freed night, though that made no difference.
- The fewest possible trades aren't always undone. None falls for rest that could simply be put back, but no search is made for a different trade to undo in its place, so three may fall where undoing just the second would have done.
- Favors are kept as a balance between two doctors, so one that's returned is settled. Returning a favor doesn't rely on it: if the first is canceled, the second stands and is owed the other way.
- If a cancellation leaves a doctor short of rest, their shifts are taken in the order they got them, and the trade that first made it too much is undone. Those that they were rostered for, and those that have begun, count as theirs all along. If those are too much by themselves, or that trade didn't rely on an undone one to be free of a shift in the breach, nothing falls for that doctor. If several doctors are short, the earliest such trade goes first. A swap that's too much for both of its doctors falls if either of them relied on an undone trade for that rest.
- At the end, a trade that fell for rest is put back, with each that only its fall brought down, if that brings about no breach. Trades that each need the other are put back together, though a rare larger tangle can be missed. One that would fall anyway stays undone, even if that's over a shift that its doctor took later, and its reason then names a trade that's still undone.
- Only after that is a cancellation refused for rest. If several doctors are still short, it names the one who was first found to be, which can depend on the order of the roster's lines. So can the wording of a fall's reason.
- A trade is shown as relying for rest on each trade that freed its doctor from a shift that could be part of a breach, even if several of those would have to fall to cause one, or those shifts could never all come back together.
- When a trade falls for rest, the reason names one shift that has come back. If several have, they're taken one at a time, starting with those from earlier cancellations, and it's the one that first breaks a rule. The doctor may since have traded that shift away, if the trade can't stand even so.
- Canceling a trade that was refused, or is already undone, is refused, and the replay goes on.
- A swap that's off except for a begun shift isn't in force, so it can't be confirmed, and a confirmed swap can't be undone in part.
- A cancellation that would bring down a confirmed trade, for a shift or for rest, is refused. That's so even if it's a later trade that's being canceled.
- No other trade falls in a confirmed one's place. Say Ann gave up one weekend and took the next two, and only the last trade is confirmed. Undoing the middle one would leave her rested, but she has to cancel it first.
- A cancellation's consequences are worked out as if nothing were confirmed. If they'd undo several confirmed trades, the refusal names the oldest. If it would be refused for rest anyway, that's the reason that's given.
- An unknown doctor or shift, a name that's used twice, or a cancellation or confirmation that names no earlier trade is a mistake in the file. The first one is reported, and nothing is replayed.
- A shift counts toward a weekend if any of it falls on the Saturday or the Sunday, in the time that it's written in. So Friday night counts. If its start and end have different offsets, each date is still taken as it's written, so a shift from Saturday 01:00+10:00 to Friday 23:00 in UTC counts toward no weekend.
- The checker stays as it is, so three weekends running are reported once for every choice of one shift from each weekend.
