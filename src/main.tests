// These tests run the real main, with the real Python, on a simulated machine. They cover its
// files, options and failures. The reports on each subject are in src/cases_*.tests.
import server/scenarios { CommandResult, run_command, start_command, write_file }
import ./rest_rules { Checker }

const roster_text: Str = embed "../example/roster.txt"
const requests_text: Str = embed "../example/requests.txt"
const report_text: Str = embed "../example/report.txt"

// Runs the scene on a machine that has the files `roster` and `requests`.
fn with_files(roster: Str, asked: Str, scene: fn()) {
  files = [("roster", roster.bytes), ("requests", asked.bytes)]
  scenarios.run(main, autostart: false, files: files, scene)
}

pub fn expect_result(roster: Str, asked: Str, expected: CommandResult, options: Str = "") {
  with_files(roster, asked, () => { expect run_command("{options} roster requests") == expected })
}

pub fn alike(printed: Str) -> CommandResult {
  CommandResult { exit_code: 0, stdout: "{printed}\n" }
}

pub fn different(printed: Str) -> CommandResult {
  CommandResult { exit_code: 1, stdout: "{printed}\n" }
}

pub fn rejected(message: Str) -> CommandResult {
  CommandResult { exit_code: 2, stderr: "unwind: {message}\n" }
}

test "the example's rosters end differently" with scenarios {
  with_files(roster_text, requests_text, () => {
    expect run_command("roster requests") == CommandResult { exit_code: 1, stdout: report_text }

    start = report_text.find_bytes("The rosters end") else panic("a report has a summary")
    expect run_command("--summary roster requests")
      == CommandResult { exit_code: 1, stdout: report_text[start..] }
  })
}

test "swapping back is right when nothing relied on the trade" with scenarios {
  asked = "swap T1 ann sat9-night dan sat23-day\ncancel T1\n"
  expect_result(roster_text, asked, alike("The rosters end alike."), options: "-s")
}

test "a mistake in either file is pointed out, and nothing is replayed" with scenarios {
  with_files(roster_text, requests_text, () => {
    write_file("typo", "favor T1 ann sat9-night bob\nfavor T2 bob sat9-night zed\n")
    expect run_command("roster typo") == rejected("typo:2: there's no doctor named zed")
    write_file("twice", "doctor ann F2\n\ndoctor ann F1\n")
    expect run_command("twice requests") == rejected("twice:3: there's already a doctor named ann")
    expect run_command("roster gone") == rejected("\"gone\": no such file or folder")
  })
}

test "a shift that's rostered to a doctor of another grade is a mistake in the file"
    with scenarios {
  roster = """
    doctor ann F2
    doctor fay F1
    shift sat9 F2 2027-01-09T08:00 2027-01-09T20:00 fay
    """

  message = "roster:3: sat9 needs grade F2, which fay isn't"
  expect_result(roster, "favor T1 fay sat9 ann", rejected(message))
}

test "a comment doesn't hide the rest of a file whose lines end with CR" with scenarios {
  with_files(roster_text, requests_text, () => {
    write_file("mac", requests_text.replace("\n", "\r"))
    expect run_command("roster mac") == rejected("mac:1: each line must end with LF or CR LF")
  })
}

test "if Python fails, there's no report" with scenarios {
  Checker.breaches.answer_next(glue.LibraryError { message: "broken" })
  with_files(roster_text, requests_text, () => {
    expect run_command("roster requests")
      == CommandResult { exit_code: 3, stderr: "unwind: the Python roster failed: broken\n" }
  })
}

test "a reader that goes away ends the tool with 141" with scenarios {
  with_files(roster_text, requests_text, () => {
    process = start_command("roster requests")
    process.close_output()
    expect process.wait_for_exit(1m) == 141
  })
}

// Changes one byte, or truncates the text there.
fn damaged(text: Str, position: u16, new_byte: u8?) -> Text {
  var bytes = copy text.bytes
  index = Int(position) % bytes.size
  if new_byte is some(byte) { bytes[index] = byte } else { bytes.truncate(index) }
  bytes.utf8_lossy()
}

fn replay_or_reject(roster: Str, asked: Str) {
  published = roster_file.parse(roster) catch BadLine(_) { return }
  parsed = requests.parse(published, asked) catch BadLine(_) { return }
  expect report.full(replay.run(published, parsed)).contains("The rosters end")
}

test "a damaged file is either replayed or rejected by its line" (position: u16, new_byte: u8?) {
  replay_or_reject(damaged(roster_text, position, new_byte), requests_text)
  replay_or_reject(roster_text, damaged(requests_text, position, new_byte))
}
