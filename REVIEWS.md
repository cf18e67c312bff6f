# Reviews

Bugs 1 to 5 have been fixed. Bug 6 is still open.

## 2027-01-08, of commit 2712514
Two bugs, both on unusual rosters. Nothing was found wrong with confirming, favors or who's told.

### What was tried
- About 48,000 small, crowded wards with 414,000 cancellations, against a separate Python model written for this review. Some had a clock, confirmations or a published breach. It compared verdicts, undone trades, kept shifts and shifts that move, and left a ward once a trade was put back or the choice of fall was in doubt (about 80 times). The one disagreement was the model's mistake.
- Odd times and offsets, years 1 and 9999, names in other scripts or that look like keywords, line ends and encodings, empty, doubled, exchanged and cut-short files, pipes, links and a full disk.
- A hospital's year (5 s), four times its shifts (45 s), a chain of 5,000 trades of one shift (2 s), and a chain of 399 falls for rest (3 s).

### Bug 1: a doctor who's already over 72 hours can be given a shift that puts them over again
The roster, in which Ann was published with 75 hours in six days:

    doctor ann F2
    doctor bob F2
    shift d09 F2 2027-01-09T08:00 2027-01-09T20:30 ann
    shift d10 F2 2027-01-10T08:00 2027-01-10T20:30 ann
    shift d11 F2 2027-01-11T08:00 2027-01-11T20:30 ann
    shift d12 F2 2027-01-12T08:00 2027-01-12T20:30 ann
    shift d13 F2 2027-01-13T08:00 2027-01-13T20:30 ann
    shift d14 F2 2027-01-14T08:00 2027-01-14T20:30 ann
    shift sat16 F2 2027-01-16T08:00 2027-01-16T16:00 bob

The requests:

    now 2027-01-15T09:00
    favor T1 bob sat16 ann

**Right answer:** `refused, as ann would lack rest (at most 72 hours in 168)`. In the 168 hours from 16:00 on the 9th, she'd work 4.5 + 62.5 + 8 = 75 hours, and only 67 without sat16. README.md allows "at most 72 hours in any 168", and excuses only a breach that's wholly of begun shifts. This one includes sat16, which hasn't begun.

**What it did:** `new: accepted`, while the old roster refuses. The list of breaches at the end doesn't mention sat16. With sat16 one minute earlier, both refuse.

A cancellation does the same, with no clock. Roster sat16 to Ann, and ask `favor T1 ann sat16 bob` and then `cancel T1`. It's accepted, though NOTES.md says that a cancellation which brings a published breach back, or adds a shift to it, is refused.

### Bug 2: a go-between who never holds more than one shift takes a replay from a second to minutes
This writes a year with 20 shifts each weekend. Each is handed to `desk`, who passes it on at once:

    from datetime import date, timedelta
    with open("roster", "w") as roster, open("requests", "w") as requests:
        for name in ["desk", *(f"d{n}" for n in range(200))]:
            print(f"doctor {name} G", file=roster)
        for n in range(52 * 20):
            day = date(2027, 1, 9) + timedelta(weeks=n // 20, days=n % 2)
            print(f"shift s{n} G {day}T08:00 {day}T20:00 d{n % 100}", file=roster)
            print(f"favor A{n} d{n % 100} s{n} desk", file=requests)
            print(f"favor B{n} desk s{n} d{100 + n % 100}", file=requests)

**Right answer:** the same report in seconds. It's smaller than the hospital's year, and nobody ever breaks a rest rule. README.md's warning is about a stand-in who has many shifts, and `desk` has one at most. The same handovers made directly take 0.5 s.

**What it did:** it took 521 s (one run, with other work on the machine). Ten shifts each weekend took 25 s, and five took 2 s.

### For the owner to decide
Each was tried. All but the last are as README.md or NOTES.md describes them.
- **Confirming one trade locks in other people's.** After `favor T1 ann sat bob`, `favor T2 bob sat cat` and `confirm T2`, Ann can never cancel T1, and isn't told so until she tries. This is the first open question in NOTES.md.
- **A confirmed trade can block a cancellation that another fall would allow.** In the second open question's case, `cancel T1` is refused over T3. It goes through after `cancel T2`, but the refusal doesn't hint at that.
- **Whoever covers for a stand-in may be unable to back out.** If the stand-in was published with two shifts at once, canceling the favor that covered one is refused for the stand-in's rest. The doctor stays on a shift that they called off.
- **More trades can fall than need to.** Ann has sun10 and night16, Cat has the day shift sat16, and Dan has sat23. Ask `favor T1 ann night16 bob`, `swap T2 cat sat16 ann sun10`, `favor T3 cat sun10 ann`, `swap T4 ann sat16 dan sat23` and `cancel T1`. T2, T3 and T4 all fall, though undoing just T3 would leave everyone rested.
- **A stand-in, or a mistyped year, is slow.** With 20 shifts each weekend on a stand-in, 52 requests to hand it another took 82 s. One shift that ends in 9999 took the hospital's year to 61 s, while 2028 or 2072 made no difference.
- **The rosters can "end alike" with different trades in force.** Ask `favor T1 ann sat bob`, `favor T2 bob sat cat`, `favor T3 cat sat bob` and `cancel T1`. T2 and T3 are off only in the new roster, but `--summary` tells nobody, and the exit code is 0. The full report does tell Bob and Cat, under the cancellation.

## 2027-01-08, second review, of commit c25d43d
Four more bugs, numbered on from the first review's. Three are rare wrong answers to a cancellation, and one is a panic when Python dies.

### What was tried
- The cases that the first review left: trades that are put back, ties between falls, and refusals for rest. A Python copy of the rules searched 66,000 small wards for them. About 1,600 wards, with 11,800 cancellations, then went through the program three ways: as generated, with the roster's lines reversed, and with each swap written the other way round.
- Running from a copied folder, through a link, with an empty environment, in another time zone and locale, and among Python files that shadow its own. The report was the same each time.
- Killing each of its Python processes during a replay.
- A year that lists weekday shifts too, with 60 doctors, 13,700 shifts and 2,200 requests (31 s).

Each roster below begins with `doctor ann F2`, and the same for bob, cat and dan.

### Bug 3: two trades fall only because of each other, and the wording of an unrelated swap can decide it
There's no clock and no published breach.

    shift sat9 F2 2027-01-09T08:00 2027-01-09T20:00 ann
    shift night16 F2 2027-01-16T20:00 2027-01-17T08:00 ann
    shift sun17 F2 2027-01-17T08:00 2027-01-17T20:00 bob
    shift sat23 F2 2027-01-23T08:00 2027-01-23T20:00 bob
    shift sun24 F2 2027-01-24T08:00 2027-01-24T20:00 cat
    shift sat30 F2 2027-01-30T08:00 2027-01-30T20:00 cat
    shift feb6 F2 2027-02-06T08:00 2027-02-06T20:00 ann
    shift june F2 2027-06-05T08:00 2027-06-05T20:00 cat
    shift july F2 2027-07-03T08:00 2027-07-03T20:00 cat

The requests:

    favor J1 cat june bob
    swap T1 ann sat9 bob sat23
    swap T2 cat sun24 ann feb6
    favor T3 cat sat30 bob
    swap T4 ann night16 bob sun17
    swap J2 cat july bob june
    favor T5 ann sun17 cat
    cancel T1

**Right answer:** only T3 falls with T1, and everyone is then rested. Ann can keep T2 as long as T5 stands, and Cat can keep T5 as long as T2 stands. NOTES.md says that a trade "is put back, with those that fell because of it, if everyone is then rested", and README.md calls that proved. NOTES.md excuses not looking for a different trade to undo, but none is needed here, since T3 falls anyway.

**What it did:** it undoes T2, T3 and T5, so three more shifts change hands. It does so without J1 and J2 too. But with the summer swap written as `swap J2 bob june cat july`, which is the same deal, it gives the right answer. With `confirm T2` before the last line, the first wording has the cancellation refused, and the second has it accepted.

### Bug 4: the order of the roster's lines decides whether a cancellation goes through

    shift night9 F2 2027-01-09T20:00 2027-01-10T08:00 dan
    shift sun10 F2 2027-01-10T08:00 2027-01-10T20:00 ann
    shift night16 F2 2027-01-16T20:00 2027-01-17T08:00 ann
    shift sun17 F2 2027-01-17T08:00 2027-01-17T20:00 bob

The requests:

    favor T1 ann night16 cat
    swap T2 ann sun10 bob sun17
    swap T3 bob sun10 cat night16
    favor T4 dan night9 bob
    now 2027-01-09T21:00
    cancel T1

**Right answer:** the same in whatever order the shifts are listed. Accepting it fits SPEC.md: T3 relied on T1 for night16, T2 relied on it for Ann's rest, and once both are undone everyone is rested.

**What it did:** `refused, as bob would lack rest (11 hours between shifts) once this trade and any that fall with it were undone`. That's false, as Bob would work only night9 and sun17. With the lines for sun10 and night16 exchanged, it's accepted, and T2 and T3 fall.

### Bug 5: a cancellation is refused over a published breach that it wouldn't bring back
Cat was published with sat30 and night30 back to back.

    shift sat9 F2 2027-01-09T08:00 2027-01-09T20:00 ann
    shift sun10 F2 2027-01-10T08:00 2027-01-10T20:00 bob
    shift sun17 F2 2027-01-17T08:00 2027-01-17T20:00 bob
    shift sat23 F2 2027-01-23T08:00 2027-01-23T20:00 cat
    shift sat30 F2 2027-01-30T08:00 2027-01-30T20:00 cat
    shift night30 F2 2027-01-30T20:00 2027-01-31T08:00 cat

The requests:

    swap T1 ann sat9 bob sun17
    favor T2 cat sat23 bob
    swap T3 cat sat30 bob sun10
    cancel T1

**Right answer:** it's accepted, and only T2 falls. T3 stands, so Cat doesn't get sat30 back, and everyone is rested. NOTES.md allows a refusal where it would take "other trades than the usual ones" to avoid the breach. But T2 is the usual one: without night30 in the roster, the program undoes T2 and keeps T3.

**What it did:** `refused, as cat would lack rest (11 hours between shifts) once this trade and any that fall with it were undone`.

### Bug 6: if Python dies, the program panics
Replay test/hospital.py's year, and after a second or so `kill -9` one of the program's Python processes, as a system that's short of memory might.

**Right answer:** a message, and exit code 3, which README.md gives for "if Python fails".

**What it did:** it exited with 101 for each of the four processes, twice with `stopped: Panic at std/foreign.stet:193` and a stack trace. No report is printed, so this would only mislead a script that goes by the exit code.

### For the owner to decide
- **A swap can be too much for both of its doctors, when only one relied on the undone trade.** That's T2 in bug 4. NOTES.md's rule says to undo it if it's read for Ann, and to refuse the cancellation if it's read for Bob. Either way, the roster's order shouldn't choose.
