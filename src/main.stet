// unwind [--summary] ROSTER REQUESTS
//
// Replays shift trades and cancellations through the old roster and the new, and compares them.
import cli
import glue
import io
import system
import ./lines { BadLine }
import ./old_roster { WrongAnswer }
import ./replay { Replay }
import ./report
import ./requests
import ./roster_file

// Shows which trades fall with a canceled one, who has to be told, and where swapping back differs.
data Options {
  roster: cli.File,
  requests: cli.File,
  summary: Bool,  // only show how the two rosters end
}

Options is cli.Cli {
  roster as "ROSTER", requests as "REQUESTS", summary as "-s --summary"
}

table Exit  | code: u8 {
  alike     | 0
  different | 1
  bad_input | 2
  broken    | 3
}

type Failure { exit: Exit, message: Text }

fn read(file: cli.File) -> Text {
  io.read_text(file.path()) catch e { fail Failure { exit: :bad_input, message: "{e}" } }
}

fn bad_line(file: cli.File, line: BadLine) -> Failure {
  Failure { exit: :bad_input, message: "{file}:{line.number}: {line.problem}" }
}

fn replay_files(options: Options) -> Replay {
  published = roster_file.parse(read(options.roster)) catch BadLine(line) {
    fail bad_line(options.roster, line)
  }

  asked = requests.parse(published, read(options.requests)) catch BadLine(line) {
    fail bad_line(options.requests, line)
  }

  replay.run(published, asked) catch e {
    message: Text = match e {
      glue.LibraryError(error) => "the Python roster failed: {error.message}"
      WrongAnswer(_) => "the Python roster's answer doesn't fit the doctors and shifts"
    }

    fail Failure { exit: :broken, message }
  }
}

fn run(options: Options) -> Exit {
  ended = replay_files(options)
  text = if options.summary { report.summary(ended) } else { report.full(ended) }
  io.with_stdout(add => add(text)) catch e {
    fail Failure { exit: :broken, message: "the output is incomplete: {e}" }
  }

  if ended.ends_alike() { :alike } else { :different }
}

fn main() -> u8 {
  // Once the command line has been read, 0 and 1 only ever say whether the rosters end the same.
  claim if result <= 1 {
    not run called or any replay.run returned ended { (result == 0) == ended.are_rosters_same() }
  }

  claim if run returned _ { result <= 1 }

  options = cli.read<Options>("unwind") catch e { return cli.report(e) }
  exit = run(options) catch failure {
    return io.report(failure.exit.code, "unwind: {system.unquoted_line(failure.message)}")
  }

  exit.code
}
