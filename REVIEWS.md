# Reviews

## 2027-01-08, of commit 2712514
Two bugs, both on unusual rosters. Nothing was found wrong with confirming, favors or who's told.

### What was tried
- About 48,000 small, crowded wards with 414,000 cancellations, against a separate Python model written for this review. Some had a clock, confirmations or a published breach. It compared verdicts, undone trades, kept shifts and shifts that move, and left a ward once a trade was put back or the choice of fall was in doubt (about 80 times). The one disagreement was the model's mistake.
- Odd times and offsets, years 1 and 9999, names in other scripts or that look like keywords, line ends and encodings, empty, doubled, exchanged and cut-short files, pipes, links and a full disk.
- A hospital's year (5 s), four times its shifts (45 s), a chain of 5,000 trades of one shift (2 s), and a chain of 399 falls for rest (3 s).

### Bug 1: a doctor who's already over 72 hours can be given a shift that puts them over again
The roster, in which Ann was published with 75 hours in six days:

    doctor ann F2
    doctor bob F2
    shift d09 F2 2027-01-09T08:00 2027-01-09T20:30 ann
    shift d10 F2 2027-01-10T08:00 2027-01-10T20:30 ann
    shift d11 F2 2027-01-11T08:00 2027-01-11T20:30 ann
    shift d12 F2 2027-01-12T08:00 2027-01-12T20:30 ann
    shift d13 F2 2027-01-13T08:00 2027-01-13T20:30 ann
    shift d14 F2 2027-01-14T08:00 2027-01-14T20:30 ann
    shift sat16 F2 2027-01-16T08:00 2027-01-16T16:00 bob

The requests:

    now 2027-01-15T09:00
    favor T1 bob sat16 ann

**Right answer:** `refused, as ann would lack rest (at most 72 hours in 168)`. In the 168 hours from 16:00 on the 9th, she'd work 4.5 + 62.5 + 8 = 75 hours, and only 67 without sat16. README.md allows "at most 72 hours in any 168", and excuses only a breach that's wholly of begun shifts. This one includes sat16, which hasn't begun.

**What it did:** `new: accepted`, while the old roster refuses. The list of breaches at the end doesn't mention sat16. With sat16 one minute earlier, both refuse.

A cancellation does the same, with no clock. Roster sat16 to Ann, and ask `favor T1 ann sat16 bob` and then `cancel T1`. It's accepted, though NOTES.md says that a cancellation which brings a published breach back, or adds a shift to it, is refused.

### Bug 2: a go-between who never holds more than one shift takes a replay from a second to minutes
This writes a year with 20 shifts each weekend. Each is handed to `desk`, who passes it on at once:

    from datetime import date, timedelta
    with open("roster", "w") as roster, open("requests", "w") as requests:
        for name in ["desk", *(f"d{n}" for n in range(200))]:
            print(f"doctor {name} G", file=roster)
        for n in range(52 * 20):
            day = date(2027, 1, 9) + timedelta(weeks=n // 20, days=n % 2)
            print(f"shift s{n} G {day}T08:00 {day}T20:00 d{n % 100}", file=roster)
            print(f"favor A{n} d{n % 100} s{n} desk", file=requests)
            print(f"favor B{n} desk s{n} d{100 + n % 100}", file=requests)

**Right answer:** the same report in seconds. It's smaller than the hospital's year, and nobody ever breaks a rest rule. README.md's warning is about a stand-in who has many shifts, and `desk` has one at most. The same handovers made directly take 0.5 s.

**What it did:** it took 521 s (one run, with other work on the machine). Ten shifts each weekend took 25 s, and five took 2 s.

### For the owner to decide
Each was tried. All but the last are as README.md or NOTES.md describes them.
- **Confirming one trade locks in other people's.** After `favor T1 ann sat bob`, `favor T2 bob sat cat` and `confirm T2`, Ann can never cancel T1, and isn't told so until she tries. This is the first open question in NOTES.md.
- **A confirmed trade can block a cancellation that another fall would allow.** In the second open question's case, `cancel T1` is refused over T3. It goes through after `cancel T2`, but the refusal doesn't hint at that.
- **Whoever covers for a stand-in may be unable to back out.** If the stand-in was published with two shifts at once, canceling the favor that covered one is refused for the stand-in's rest. The doctor stays on a shift that they called off.
- **More trades can fall than need to.** Ann has sun10 and night16, Cat has the day shift sat16, and Dan has sat23. Ask `favor T1 ann night16 bob`, `swap T2 cat sat16 ann sun10`, `favor T3 cat sun10 ann`, `swap T4 ann sat16 dan sat23` and `cancel T1`. T2, T3 and T4 all fall, though undoing just T3 would leave everyone rested.
- **A stand-in, or a mistyped year, is slow.** With 20 shifts each weekend on a stand-in, 52 requests to hand it another took 82 s. One shift that ends in 9999 took the hospital's year to 61 s, while 2028 or 2072 made no difference.
- **The rosters can "end alike" with different trades in force.** Ask `favor T1 ann sat bob`, `favor T2 bob sat cat`, `favor T3 cat sat bob` and `cancel T1`. T2 and T3 are off only in the new roster, but `--summary` tells nobody, and the exit code is 0. The full report does tell Bob and Cat, under the cancellation.
