# Notes

## Rules that must always hold
1. Every shift has exactly one doctor, of the grade that it requires.
2. A cancellation takes effect with all of its consequences, or changes nothing.
3. My trade is never undone unless it relied on a canceled one, for a shift or for required rest. One that fell with a canceled trade counts as canceled too.
4. No trade or cancellation leaves me without the rest that the rules require, or gives me a shift that lies in any 168 hours in which I'd work more than 72. If I lacked rest in the published roster, none makes that worse.
5. If a cancellation undoes my trade, or changes my shifts or favors, I'm on the list of people to tell.
6. Every shift on which the two rosters end up differing is shown.
7. Once a shift has begun, no request changes its doctor in the new roster. If a swap is undone after just the shift that I took in it has begun, I'm credited with exactly one favor for that, and no later cancellation takes that credit back.
8. Once my trade is confirmed, it stays in force. Confirming it changes nobody's shifts or favors.
9. Which requests go through, and which trades fall, never depends on the order of the roster's lines, or on which way round a swap is written.
10. If my cancellation is refused because a doctor would lack rest, that doctor really would, once all of its consequences are worked out.

## Other rules

### Requests
- An unknown doctor or shift, a name that's used twice, a shift that's rostered to a doctor of another grade, or a cancellation or confirmation that names no earlier trade is a mistake in the file. The first one is reported, and nothing is replayed.
- A shift needs exactly its grade, so a senior doctor can't cover a junior's.
- Canceling a trade that was refused, or is already undone, is refused, and the replay goes on.
- Favors are kept as a balance between two doctors, so one that's returned is settled. Returning a favor doesn't rely on it: if the first is canceled, the second stands and is owed the other way.

### Rest
- A shift counts toward a weekend if any of it falls on the Saturday or the Sunday, in the time that it's written in. So Friday night counts. If its start and end have different offsets, each date is still taken as it's written, so a shift from Saturday 01:00+10:00 to Friday 23:00 in UTC counts toward no weekend.
- The checker counts each 168 hours that begin as a shift does, and a breach there is made up of every shift that starts in them. The new roster also counts each 168 that end as a shift does, and a breach there is made up of every shift with any time in them. The closing lists only have the checker's breaches, and a refusal names one of those if there is one.
- A published roster that already breaks a rest rule is replayed anyway, and the report ends with any breach that's left. That doctor may give shifts away, but may only take one in a trade that leaves them rested. A cancellation is refused if it or its consequences would bring such a breach back, or add a shift to it, even if undoing other trades than the usual ones could avoid that.

### What falls
- A trade that relied on a fallen one for a shift that hasn't begun always falls, even if its giver happens to get that shift back anyway.
- A trade is shown as relying for rest on each trade that freed its doctor from a shift that could be part of a breach, even if several of those would have to fall to cause one, or those shifts could never all come back together.
- A trade that once relied on the canceled one for rest, but no longer needs it, stands. Say Ann gave up Saturday night, took Sunday, and has since passed Sunday on. Canceling the first deal before Saturday night upsets nobody else. If Sunday later comes back to her, even during Saturday night, the trade that gave it to her falls then, although it's older than the one being canceled.
- If a cancellation leaves a doctor short of rest, their shifts are taken in the order they got them, and the trade that first made it too much falls. Those that they were rostered for, and those that have begun, count as theirs all along. If those are too much by themselves, or that trade didn't rely on an undone one to be free of a shift in the breach, nothing falls for that doctor. If several doctors are short, the earliest such trade goes first. A swap that's too much for both of its doctors falls if either of them relied on an undone trade for that rest.
- No search is made for a different trade to undo in the place of that one, so three may fall where undoing just the second would have done.

### What's put back
- Once no more trades fall, one that fell for rest is put back, with each that only its fall brought down, if that brings about no breach. Trades that each need the other are put back together, though a rare larger tangle can be missed.
- A trade is put back without one that would fall anyway, even if that one passed its shift on, or would fall over a shift that its doctor took later. The reason for that one's fall then names a trade that's still undone.

### The reasons that are given
- When a trade falls for rest, the reason names one shift that has come back. If several have, they're taken one at a time, starting with those from earlier cancellations, and it's the one that first breaks a rule. The doctor may since have traded that shift away, if the trade can't stand even so.
- If a cancellation is refused with several doctors still short of rest, it names the one who was first found to be, which can depend on the order of the roster's lines. So can the wording of a fall's reason.

### Begun shifts and confirmed trades
- A begun shift that a doctor gave away is left out of what their new trades rely on for rest. No trade falls for passing on the begun shift of a swap that's otherwise off, or for resting during it, even if other trades had taken that shift back to its giver.
- A trade that lost rest that it relied on falls, even if a begun shift would be too much for it anyway. The reason names the shift that came back, though that made no difference.
- A cancellation's consequences are worked out as if nothing were confirmed, so no other trade falls in a confirmed one's place. It's refused if they'd undo any part of a confirmed trade, even one that's older than the canceled one. The refusal names the oldest such trade, unless the cancellation would be refused for rest anyway, and then that's the reason that's given.
