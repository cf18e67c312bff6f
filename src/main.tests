// These tests run the real main, with the real Python, on a simulated machine.
import server/scenarios { CommandResult, run_command, start_command, write_file }
import ./case_rosters { long_week_and, roster_of }
import ./rest_rules { RestRules }

const roster_text: Str = embed "../example/roster.txt"
const requests_text: Str = embed "../example/requests.txt"
const report_text: Str = embed "../example/report.txt"

// Runs the scene on a machine that has the files `roster` and `requests`.
fn with_files(roster: Str, asked: Str, scene: fn()) {
  files = [("roster", roster.bytes), ("requests", asked.bytes)]
  scenarios.run(main, autostart: false, files: files, scene)
}

fn expect_result(roster: Str, asked: Str, expected: CommandResult, options: Str = "") {
  with_files(roster, asked, () => { expect run_command("{options} roster requests") == expected })
}

fn alike(printed: Str) -> CommandResult { CommandResult { exit_code: 0, stdout: "{printed}\n" } }

fn different(printed: Str) -> CommandResult {
  CommandResult { exit_code: 1, stdout: "{printed}\n" }
}

fn rejected(message: Str) -> CommandResult {
  CommandResult { exit_code: 2, stderr: "unwind: {message}\n" }
}

test "the example's rosters end differently" with scenarios {
  with_files(roster_text, requests_text, () => {
    expect run_command("roster requests") == CommandResult { exit_code: 1, stdout: report_text }

    start = report_text.find_bytes("The rosters end") else panic("a report has a summary")
    expect run_command("--summary roster requests")
      == CommandResult { exit_code: 1, stdout: report_text[start..] }
  })
}

test "swapping back is right when nothing relied on the trade" with scenarios {
  asked = "swap T1 ann sat9-night dan sat23-day\ncancel T1\n"
  expect_result(roster_text, asked, alike("The rosters end alike."), options: "-s")
}

test "a mistake in either file is pointed out, and nothing is replayed" with scenarios {
  with_files(roster_text, requests_text, () => {
    write_file("typo", "favor T1 ann sat9-night bob\nfavor T2 bob sat9-night zed\n")
    expect run_command("roster typo") == rejected("typo:2: there's no doctor named zed")
    write_file("twice", "doctor ann F2\n\ndoctor ann F1\n")
    expect run_command("twice requests") == rejected("twice:3: there's already a doctor named ann")
    expect run_command("roster gone") == rejected("\"gone\": no such file or folder")
  })
}

test "a comment doesn't hide the rest of a file whose lines end with CR" with scenarios {
  with_files(roster_text, requests_text, () => {
    write_file("mac", requests_text.replace("\n", "\r"))
    expect run_command("roster mac") == rejected("mac:1: each line must end with LF or CR LF")
  })
}

test "if Python fails, there's no report" with scenarios {
  RestRules.breaches.answer_next(glue.LibraryError { message: "broken" })
  with_files(roster_text, requests_text, () => {
    expect run_command("roster requests")
      == CommandResult { exit_code: 3, stderr: "unwind: the Python roster failed: broken\n" }
  })
}

test "a reader that goes away ends the tool with 141" with scenarios {
  with_files(roster_text, requests_text, () => {
    process = start_command("roster requests")
    process.close_output()
    expect process.wait_for_exit(1m) == 141
  })
}

// Changes one byte, or truncates the text there.
fn damaged(text: Str, position: u16, new_byte: u8?) -> Text {
  var bytes = copy text.bytes
  index = Int(position) % bytes.size
  if new_byte is some(byte) { bytes[index] = byte } else { bytes.truncate(index) }
  bytes.utf8_lossy()
}

fn replay_or_reject(roster: Str, asked: Str) {
  published = roster_file.parse(roster) catch BadLine(_) { return }
  parsed = requests.parse(published, asked) catch BadLine(_) { return }
  expect report.full(replay.run(published, parsed)).contains("The rosters end")
}

test "a damaged file is either replayed or rejected by its line" (position: u16, new_byte: u8?) {
  replay_or_reject(damaged(roster_text, position, new_byte), requests_text)
  replay_or_reject(roster_text, damaged(requests_text, position, new_byte))
}

test "a swap that falls through halfway leaves a favor owed" with scenarios {
  roster = roster_of("sat9 ann, sat23 bob")
  asked = """
    swap T1 ann sat9 bob sat23
    now 2027-01-15T09:00
    cancel T1
    cancel T1
    """

  printed = """
    line 1: swap T1 ann sat9 bob sat23
      both: accepted

    line 2: now 2027-01-15T09:00

    line 3: cancel T1
      both: accepted
      tell ann: T1 is off except for sat9; no longer works sat23; owes bob 1 favor
      tell bob: T1 is off except for sat9; now works sat23; is owed 1 favor by ann
      sat9 now differs: old has ann, new has bob

    line 4: cancel T1
      both: refused, as T1 isn't in force

    The rosters end differently.

    Shifts that differ:
      sat9: old has ann, new has bob

    Favors that differ:
      old says ann is even with bob, new says ann owes bob 1 favor

    To change from the old roster to the new:
      tell ann: no longer works sat9; owes bob 1 favor
      tell bob: now works sat9; is owed 1 favor by ann
    """

  expect_result(roster, asked, different(printed))
}

test "a shift begins at the moment that it starts, in any time zone" with scenarios {
  roster = roster_of("sat9 ann, sat23 bob")
  asked = """
    swap T1 ann sat9 bob sat23
    now 2027-01-09T08:59+01:00
    cancel T1
    favor T2 ann sat9 bob
    now 2027-01-09T08:00
    favor T3 ann sat9 bob
    now 2027-01-09T08:00
    cancel T2
    """

  printed = """
    line 1: swap T1 ann sat9 bob sat23
      both: accepted

    line 2: now 2027-01-09T08:59+01:00

    line 3: cancel T1
      both: accepted
      tell ann: T1 is off; now works sat9; no longer works sat23
      tell bob: T1 is off; now works sat23; no longer works sat9

    line 4: favor T2 ann sat9 bob
      both: accepted

    line 5: now 2027-01-09T08:00

    line 6: favor T3 ann sat9 bob
      old: refused, as ann doesn't have sat9
      new: refused, as sat9 has begun

    line 7: now 2027-01-09T08:00

    line 8: cancel T2
      old: accepted
      new: refused, as every shift in T2 has begun
      sat9 now differs: old has ann, new has bob

    The rosters end differently.

    Shifts that differ:
      sat9: old has ann, new has bob

    Favors that differ:
      old says ann is even with bob, new says ann owes bob 1 favor

    To change from the old roster to the new:
      tell ann: no longer works sat9; owes bob 1 favor
      tell bob: now works sat9; is owed 1 favor by ann
    """

  expect_result(roster, asked, different(printed))
}

test "a begun shift stays at the end of its chain, while the other goes back" with scenarios {
  roster = roster_of("sat9 ann, sun10 dan, sat23 bob")
  asked = """
    swap T1 ann sat9 bob sat23
    favor T2 bob sat9 cat
    swap T3 ann sat23 dan sun10
    now 2027-01-15T09:00
    cancel T1
    """

  printed = """
    line 1: swap T1 ann sat9 bob sat23
      both: accepted

    line 2: favor T2 bob sat9 cat
      both: accepted
      relies on T1 for sat9

    line 3: swap T3 ann sat23 dan sun10
      both: accepted
      relies on T1 for sat23

    line 4: now 2027-01-15T09:00

    line 5: cancel T1
      both: accepted
      new also undoes T3, which relied on T1 for sat23
      tell ann: T1 is off except for sat9; T3 is off except for sun10; owes bob 1 favor; is owed 1 favor by dan
      tell bob: T1 is off except for sat9; now works sat23; is owed 1 favor by ann
      tell dan: T3 is off except for sun10; no longer works sat23; owes ann 1 favor
      sat9 now differs: old has ann, new has cat

    The rosters end differently.

    Shifts that differ:
      sat9: old has ann, new has cat

    Favors that differ:
      old says ann is even with bob, new says ann owes bob 1 favor
      old says ann is even with dan, new says dan owes ann 1 favor

    To change from the old roster to the new:
      tell ann: no longer works sat9; owes bob 1 favor; is owed 1 favor by dan
      tell bob: is owed 1 favor by ann
      tell cat: now works sat9
      tell dan: owes ann 1 favor
    """

  expect_result(roster, asked, different(printed))
}

test "a cancellation is refused if only a begun shift's trade relied on it" with scenarios {
  roster = roster_of("sat9 dan, sat16 cat, sat23 ann")
  asked = """
    favor T1 ann sat23 bob
    favor T2 cat sat16 ann
    favor T3 dan sat9 ann
    now 2027-01-12T09:00
    cancel T1
    cancel T2
    cancel T1
    """

  printed = """
    line 1: favor T1 ann sat23 bob
      both: accepted

    line 2: favor T2 cat sat16 ann
      both: accepted

    line 3: favor T3 dan sat9 ann
      both: accepted
      relies on T1 for ann to rest during sat23

    line 4: now 2027-01-12T09:00

    line 5: cancel T1
      old: accepted
      new: refused, as ann would lack rest (at most two weekends running) once this trade and any that fall with it were undone
      sat23 now differs: old has ann, new has bob

    line 6: cancel T2
      both: accepted
      tell ann: T2 is off; no longer works sat16; is even with cat
      tell cat: T2 is off; now works sat16; is even with ann

    line 7: cancel T1
      old: refused, as T1 isn't in force
      new: accepted
      tell ann: T1 is off; now works sat23; is even with bob
      tell bob: T1 is off; no longer works sat23; is even with ann
      sat23 no longer differs

    The rosters end alike.
    """

  expect_result(roster, asked, alike(printed))
}

test "a wholly begun swap stands, and an earlier trade falls for rest" with scenarios {
  roster = roster_of("sat9 dan, sun10 bob, sat16 cat, sat23 ann")
  asked = """
    favor T1 ann sat23 bob
    favor T2 dan sat9 ann
    favor T3 cat sat16 ann
    swap T4 ann sat9 bob sun10
    now 2027-01-12T09:00
    cancel T1
    """

  printed = """
    line 1: favor T1 ann sat23 bob
      both: accepted

    line 2: favor T2 dan sat9 ann
      both: accepted

    line 3: favor T3 cat sat16 ann
      both: accepted
      relies on T1 for ann to rest during sat23

    line 4: swap T4 ann sat9 bob sun10
      both: accepted
      relies on T2 for sat9
      relies on T1 for ann to rest during sat23

    line 5: now 2027-01-12T09:00

    line 6: cancel T1
      both: accepted
      new also undoes T3, which relied on T1 for ann to rest during sat23 (at most two weekends running)
      tell ann: T1 is off; T3 is off; now works sat23; no longer works sat16; is even with bob; is even with cat
      tell bob: T1 is off; no longer works sat23; is even with ann
      tell cat: T3 is off; now works sat16; is even with ann
      sat16 now differs: old has ann, new has cat

    The rosters end differently.

    Shifts that differ:
      sat16: old has ann, new has cat

    Favors that differ:
      old says cat owes ann 1 favor, new says ann is even with cat

    Rest rules broken in the old roster:
      ann works sun10, sat16, sat23 (at most two weekends running)

    To change from the old roster to the new:
      tell ann: no longer works sat16; is even with cat
      tell cat: now works sat16; is even with ann
    """

  expect_result(roster, asked, different(printed))
}

test "a breach of begun shifts stops no trade, but is listed at the end" with scenarios {
  roster = roster_of("sat9-night ann, sun10 ann, sat16 bob, sat23 bob")
  asked = """
    now 2027-01-09T21:00
    favor T1 bob sat16 ann
    now 2027-01-12T09:00
    favor T2 bob sat16 ann
    favor T3 bob sat23 ann
    """

  printed = """
    line 1: now 2027-01-09T21:00

    line 2: favor T1 bob sat16 ann
      both: refused, as ann would lack rest (11 hours between shifts)

    line 3: now 2027-01-12T09:00

    line 4: favor T2 bob sat16 ann
      old: refused, as ann would lack rest (11 hours between shifts)
      new: accepted
      sat16 now differs: old has bob, new has ann

    line 5: favor T3 bob sat23 ann
      old: refused, as ann would lack rest (11 hours between shifts)
      new: refused, as ann would lack rest (at most two weekends running)

    The rosters end differently.

    Shifts that differ:
      sat16: old has bob, new has ann

    Favors that differ:
      old says ann is even with bob, new says bob owes ann 1 favor

    Rest rules broken in the old roster:
      ann works sat9-night, sun10 (11 hours between shifts)

    Rest rules broken in the new roster:
      ann works sat9-night, sun10 (11 hours between shifts)

    To change from the old roster to the new:
      tell ann: now works sat16; is owed 1 favor by bob
      tell bob: no longer works sat16; owes ann 1 favor
    """

  expect_result(roster, asked, different(printed))
}

test "no trade falls over resting during a shift that's kept" with scenarios {
  roster = roster_of("sat9-night ann, sat16 cat, sun17 cat, sat23 bob")
  asked = """
    swap T1 ann sat9-night bob sat23
    favor T2 cat sat16 ann
    now 2027-01-09T21:00
    favor T3 cat sun17 ann
    cancel T1
    """

  printed = """
    line 1: swap T1 ann sat9-night bob sat23
      both: accepted

    line 2: favor T2 cat sat16 ann
      both: accepted
      relies on T1 for ann to rest during sat9-night

    line 3: now 2027-01-09T21:00

    line 4: favor T3 cat sun17 ann
      both: accepted

    line 5: cancel T1
      both: accepted
      tell ann: T1 is off except for sat9-night; no longer works sat23; owes bob 1 favor
      tell bob: T1 is off except for sat9-night; now works sat23; is owed 1 favor by ann
      sat9-night now differs: old has ann, new has bob

    The rosters end differently.

    Shifts that differ:
      sat9-night: old has ann, new has bob

    Favors that differ:
      old says ann is even with bob, new says ann owes bob 1 favor

    To change from the old roster to the new:
      tell ann: no longer works sat9-night; owes bob 1 favor
      tell bob: now works sat9-night; is owed 1 favor by ann
    """

  expect_result(roster, asked, different(printed))
}

test "a clock that goes back is a mistake in the file" with scenarios {
  roster = roster_of("sat9 ann")
  asked = """
    now 2027-01-08T09:00
    favor T1 ann sat9 bob
    now 2027-01-08T09:30+01:00
    """

  message = "requests:3: 2027-01-08T09:30+01:00 is earlier than the last `now`"
  expect_result(roster, asked, rejected(message))
}

const three_saturdays = roster_of("sat9 ann, sat23 bob, sat30 cat")

test "a confirmed trade is only canceled in the old roster" with scenarios {
  asked = """
    swap T1 ann sat9 bob sat23
    confirm T1
    cancel T1
    """

  printed = """
    line 1: swap T1 ann sat9 bob sat23
      both: accepted

    line 2: confirm T1
      new: accepted

    line 3: cancel T1
      old: accepted
      new: refused, as T1 is confirmed
      sat9 now differs: old has ann, new has bob
      sat23 now differs: old has bob, new has ann

    The rosters end differently.

    Shifts that differ:
      sat9: old has ann, new has bob
      sat23: old has bob, new has ann

    To change from the old roster to the new:
      tell ann: now works sat23; no longer works sat9
      tell bob: now works sat9; no longer works sat23
    """

  expect_result(three_saturdays, asked, different(printed))
}

test "a trade can be confirmed twice" with scenarios {
  asked = """
    favor T1 ann sat9 bob
    confirm T1
    confirm T1
    """

  printed = """
    line 1: favor T1 ann sat9 bob
      both: accepted

    line 2: confirm T1
      new: accepted

    line 3: confirm T1
      new: accepted

    The rosters end alike.
    """

  expect_result(three_saturdays, asked, alike(printed))
}

test "a trade that was refused or canceled can't be confirmed" with scenarios {
  asked = """
    favor T1 bob sat9 cat
    confirm T1
    favor T2 ann sat9 bob
    cancel T2
    confirm T2
    cancel T2
    """

  printed = """
    line 1: favor T1 bob sat9 cat
      both: refused, as bob doesn't have sat9

    line 2: confirm T1
      new: refused, as T1 isn't in force

    line 3: favor T2 ann sat9 bob
      both: accepted

    line 4: cancel T2
      both: accepted
      tell ann: T2 is off; now works sat9; is even with bob
      tell bob: T2 is off; no longer works sat9; is even with ann

    line 5: confirm T2
      new: refused, as T2 isn't in force

    line 6: cancel T2
      both: refused, as T2 isn't in force

    The rosters end alike.
    """

  expect_result(three_saturdays, asked, alike(printed))
}

test "a trade isn't confirmed by taking a confirmed one's shift" with scenarios {
  asked = """
    swap T1 ann sat9 bob sat23
    confirm T1
    favor T2 bob sat9 cat
    favor T3 cat sat9 dan
    cancel T2
    """

  printed = """
    line 1: swap T1 ann sat9 bob sat23
      both: accepted

    line 2: confirm T1
      new: accepted

    line 3: favor T2 bob sat9 cat
      both: accepted
      relies on T1 for sat9

    line 4: favor T3 cat sat9 dan
      both: accepted
      relies on T2 for sat9

    line 5: cancel T2
      both: accepted
      new also undoes T3, which relied on T2 for sat9
      tell bob: T2 is off; now works sat9; is even with cat
      tell cat: T2 is off; T3 is off; is even with bob; is even with dan
      tell dan: T3 is off; no longer works sat9; is even with cat

    The rosters end differently.

    Favors that differ:
      old says cat owes dan 1 favor, new says cat is even with dan

    To change from the old roster to the new:
      tell cat: is even with dan
      tell dan: is even with cat
    """

  expect_result(three_saturdays, asked, different(printed))
}

test "being confirmed comes before having begun, as a reason to refuse" with scenarios {
  asked = """
    favor T1 ann sat9 bob
    now 2027-01-10T09:00
    confirm T1
    cancel T1
    cancel T1
    """

  printed = """
    line 1: favor T1 ann sat9 bob
      both: accepted

    line 2: now 2027-01-10T09:00

    line 3: confirm T1
      new: accepted

    line 4: cancel T1
      old: accepted
      new: refused, as T1 is confirmed
      sat9 now differs: old has ann, new has bob

    line 5: cancel T1
      old: refused, as T1 isn't in force
      new: refused, as T1 is confirmed

    The rosters end differently.

    Shifts that differ:
      sat9: old has ann, new has bob

    Favors that differ:
      old says ann is even with bob, new says ann owes bob 1 favor

    To change from the old roster to the new:
      tell ann: no longer works sat9; owes bob 1 favor
      tell bob: now works sat9; is owed 1 favor by ann
    """

  expect_result(three_saturdays, asked, different(printed))
}

test "a swap that's off except for one shift can't be confirmed" with scenarios {
  asked = """
    swap T1 ann sat9 bob sat23
    now 2027-01-15T09:00
    cancel T1
    confirm T1
    """

  printed = """
    line 1: swap T1 ann sat9 bob sat23
      both: accepted

    line 2: now 2027-01-15T09:00

    line 3: cancel T1
      both: accepted
      tell ann: T1 is off except for sat9; no longer works sat23; owes bob 1 favor
      tell bob: T1 is off except for sat9; now works sat23; is owed 1 favor by ann
      sat9 now differs: old has ann, new has bob

    line 4: confirm T1
      new: refused, as T1 isn't in force

    The rosters end differently.

    Shifts that differ:
      sat9: old has ann, new has bob

    Favors that differ:
      old says ann is even with bob, new says ann owes bob 1 favor

    To change from the old roster to the new:
      tell ann: no longer works sat9; owes bob 1 favor
      tell bob: now works sat9; is owed 1 favor by ann
    """

  expect_result(three_saturdays, asked, different(printed))
}

test "a confirmation doesn't hold up an unrelated cancellation" with scenarios {
  asked = """
    swap T1 ann sat9 bob sat23
    favor T2 cat sat30 dan
    confirm T2
    cancel T1
    """

  expect_result(three_saturdays, asked, alike("The rosters end alike."), options: "--summary")
}

test "confirming a trade before it's made is a mistake in the file" with scenarios {
  asked = """
    confirm T1
    favor T1 ann sat9 bob
    """

  expect_result(
    three_saturdays,
    asked,
    rejected("requests:1: no earlier line has a trade named T1"),
  )
}

test "a trade can't put an overworked doctor over 72 hours again" with scenarios {
  roster = long_week_and("shift sat16 F2 2027-01-16T08:00 2027-01-16T16:00 bob")
  asked = """
    now 2027-01-15T09:00
    favor T1 bob sat16 ann
    """

  printed = """
    line 1: now 2027-01-15T09:00

    line 2: favor T1 bob sat16 ann
      both: refused, as ann would lack rest (at most 72 hours in 168)

    The rosters end alike.

    Rest rules broken in the old roster:
      ann works d09, d10, d11, d12, d13, d14 (at most 72 hours in 168)

    Rest rules broken in the new roster:
      ann works d09, d10, d11, d12, d13, d14 (at most 72 hours in 168)
    """

  expect_result(roster, asked, alike(printed))
}

test "nor can a cancellation" with scenarios {
  roster = long_week_and("shift sat16 F2 2027-01-16T08:00 2027-01-16T16:00 ann")
  asked = """
    favor T1 ann sat16 bob
    cancel T1
    """

  printed = """
    line 1: favor T1 ann sat16 bob
      both: accepted

    line 2: cancel T1
      old: accepted
      new: refused, as ann would lack rest (at most 72 hours in 168) once this trade and any that fall with it were undone
      sat16 now differs: old has ann, new has bob

    The rosters end differently.

    Shifts that differ:
      sat16: old has ann, new has bob

    Favors that differ:
      old says ann is even with bob, new says ann owes bob 1 favor

    Rest rules broken in the old roster:
      ann works d09, d10, d11, d12, d13, d14 (at most 72 hours in 168)

    Rest rules broken in the new roster:
      ann works d09, d10, d11, d12, d13, d14 (at most 72 hours in 168)

    To change from the old roster to the new:
      tell ann: no longer works sat16; owes bob 1 favor
      tell bob: now works sat16; is owed 1 favor by ann
    """

  expect_result(roster, asked, different(printed))
}

test "an overworked doctor can take a shift that makes just 72 hours" with scenarios {
  roster = long_week_and("shift sat16 F2 2027-01-16T11:00 2027-01-16T19:00 bob")
  asked = """
    now 2027-01-15T09:00
    favor T1 bob sat16 ann
    """

  printed = """
    line 1: now 2027-01-15T09:00

    line 2: favor T1 bob sat16 ann
      old: refused, as ann would lack rest (at most 72 hours in 168)
      new: accepted
      sat16 now differs: old has bob, new has ann

    The rosters end differently.

    Shifts that differ:
      sat16: old has bob, new has ann

    Favors that differ:
      old says ann is even with bob, new says bob owes ann 1 favor

    Rest rules broken in the old roster:
      ann works d09, d10, d11, d12, d13, d14 (at most 72 hours in 168)

    Rest rules broken in the new roster:
      ann works d09, d10, d11, d12, d13, d14 (at most 72 hours in 168)

    To change from the old roster to the new:
      tell ann: now works sat16; is owed 1 favor by bob
      tell bob: no longer works sat16; owes ann 1 favor
    """

  expect_result(roster, asked, different(printed))
}

test "a swap that's too much for both doctors falls if either relied on an undone trade"
    with scenarios {
  roster = roster_of("night9 dan, sun10 ann, night16 ann, sun17 bob")
  asked = """
    favor T1 ann night16 cat
    swap T2 ann sun10 bob sun17
    swap T3 bob sun10 cat night16
    favor T4 dan night9 bob
    now 2027-01-09T21:00
    cancel T1
    """

  printed = """
    line 1: favor T1 ann night16 cat
      both: accepted

    line 2: swap T2 ann sun10 bob sun17
      both: accepted
      relies on T1 for ann to rest during night16

    line 3: swap T3 bob sun10 cat night16
      both: accepted
      relies on T2 for sun10
      relies on T1 for night16
      relies on T2 for bob to rest during sun17

    line 4: favor T4 dan night9 bob
      both: accepted
      relies on T3 for bob to rest during sun10

    line 5: now 2027-01-09T21:00

    line 6: cancel T1
      both: accepted
      new also undoes T2, which relied on T1 for ann to rest during night16 (11 hours between shifts)
      new also undoes T3, which relied on T1 for night16
      tell ann: T1 is off; T2 is off; now works sun10; now works night16; no longer works sun17; is even with cat
      tell bob: T2 is off; T3 is off; now works sun17; no longer works night16
      tell cat: T1 is off; T3 is off; no longer works sun10; is even with ann
      sun10 now differs: old has cat, new has ann
      sun17 now differs: old has ann, new has bob

    The rosters end differently.

    Shifts that differ:
      sun10: old has cat, new has ann
      sun17: old has ann, new has bob

    Rest rules broken in the old roster:
      ann works night16, sun17 (11 hours between shifts)

    To change from the old roster to the new:
      tell ann: now works sun10; no longer works sun17
      tell bob: now works sun17
      tell cat: no longer works sun10
    """

  expect_result(roster, asked, different(printed))
}

test "a cancellation isn't refused over a breach that it wouldn't bring back" with scenarios {
  roster = roster_of("sat9 ann, sun10 bob, sun17 bob, sat23 cat, sat30 cat, night30 cat")
  asked = """
    swap T1 ann sat9 bob sun17
    favor T2 cat sat23 bob
    swap T3 cat sat30 bob sun10
    cancel T1
    """

  printed = """
    line 1: swap T1 ann sat9 bob sun17
      both: accepted

    line 2: favor T2 cat sat23 bob
      both: accepted
      relies on T1 for bob to rest during sun17

    line 3: swap T3 cat sat30 bob sun10
      both: accepted
      relies on T1 for bob to rest during sun17

    line 4: cancel T1
      both: accepted
      new also undoes T2, which relied on T1 for bob to rest during sun17 (at most two weekends running)
      tell ann: T1 is off; now works sat9; no longer works sun17
      tell bob: T1 is off; T2 is off; now works sun17; no longer works sat9; no longer works sat23; is even with cat
      tell cat: T2 is off; now works sat23; is even with bob
      sat23 now differs: old has bob, new has cat

    The rosters end differently.

    Shifts that differ:
      sat23: old has bob, new has cat

    Favors that differ:
      old says cat owes bob 1 favor, new says bob is even with cat

    Rest rules broken in the old roster:
      bob works sun17, sat23, sat30 (at most two weekends running)

    To change from the old roster to the new:
      tell bob: no longer works sat23; is even with cat
      tell cat: now works sat23; is even with bob
    """

  expect_result(roster, asked, different(printed))
}

test "two trades don't fall only because of each other" with scenarios {
  roster = roster_of(
    "sat9 ann, night16 ann, sun17 bob, sat23 bob, sun24 cat, sat30 cat, feb6 ann, june cat, july cat"
  )
  summer = each("cat july bob june", "bob june cat july")
  confirmation = each("", "confirm T2")
  asked = """
    favor J1 cat june bob
    swap T1 ann sat9 bob sat23
    swap T2 cat sun24 ann feb6
    favor T3 cat sat30 bob
    swap T4 ann night16 bob sun17
    swap J2 {summer}
    favor T5 ann sun17 cat
    {confirmation}
    cancel T1
    """

  printed = """
    The rosters end differently.

    Shifts that differ:
      sat30: old has bob, new has cat

    Favors that differ:
      old says cat owes bob 2 favors, new says cat owes bob 1 favor

    Rest rules broken in the old roster:
      bob works night16, sat23, sat30 (at most two weekends running)

    To change from the old roster to the new:
      tell bob: no longer works sat30; is owed 1 favor by cat
      tell cat: now works sat30; owes bob 1 favor
    """

  expect_result(roster, asked, different(printed), options: "--summary")
}

test "a go-between relies on having passed on the shifts of nearby weekends" with scenarios {
  roster = roster_of("sat9 ann, sat16 bob, sun24 ann, sun31 bob")
  asked = """
    favor A1 ann sat9 desk
    favor B1 desk sat9 cat
    favor A2 bob sat16 desk
    favor B2 desk sat16 dan
    favor A3 ann sun24 desk
    favor B3 desk sun24 cat
    favor A4 bob sun31 desk
    favor B4 desk sun31 dan
    """

  printed = """
    line 1: favor A1 ann sat9 desk
      both: accepted

    line 2: favor B1 desk sat9 cat
      both: accepted
      relies on A1 for sat9

    line 3: favor A2 bob sat16 desk
      both: accepted

    line 4: favor B2 desk sat16 dan
      both: accepted
      relies on A2 for sat16

    line 5: favor A3 ann sun24 desk
      both: accepted
      relies on B1 for desk to rest during sat9
      relies on B2 for desk to rest during sat16

    line 6: favor B3 desk sun24 cat
      both: accepted
      relies on A3 for sun24

    line 7: favor A4 bob sun31 desk
      both: accepted
      relies on B2 for desk to rest during sat16
      relies on B3 for desk to rest during sun24

    line 8: favor B4 desk sun31 dan
      both: accepted
      relies on A4 for sun31

    The rosters end alike.
    """

  expect_result(roster, asked, alike(printed))
}
