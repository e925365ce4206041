// The command: reads the files, and prints the report.
import cli
import io
import parallel
import system
import ./figures
import ./input
import ./polls { Polls }
import ./register
import ./report
import ./sheets
import ./tally

// Projects first-preference totals from partial ballot box tallies.
data Options {
  boxes: cli.File,  // CSV of every box, with the columns box, district and ballots
  sheets: cli.File,  // CSV of the tally sheets, with a box column and a column for each candidate
  next: Size = 5,  // how many boxes to suggest
  resamples: Resamples = 10_000,  // how many times to resample the boxes
  seed: Int = 0,  // the same seed and files give the same report
}

// With fewer, a range's ends rest on a handful of resamplings. More would only use up memory.
type Resamples = Int where 1000 <= it <= 1_000_000

Options is cli.Cli { boxes as "BOXES", sheets as "SHEETS" }

type Failure { exit_code: u8, message: Text }

// Reads a file and parses it. A failure names the file.
fn load<T: Owned>(file: cli.File, parse: fn(Str) -> T fails input.Mistake) -> T {
  text = io.read_text(file.path()) catch e { fail Failure { exit_code: 2, message: e.unquoted() } }
  parse(text) catch mistake {
    fail Failure { exit_code: 1, message: "{file}, line {mistake.line}: {mistake.message}" }
  }
}

fn run(options: Options) {
  listed = load(options.boxes, text => register.parse(text))
  handed_in = load(options.sheets, text => sheets.parse(text, listed))
  if listed.boxes.any(box => box.is_estimated()) {
    fail Failure { exit_code: 2, message: "boxes without ballots can't be projected yet" }
  }

  possible = Polls(tally.reconcile(listed, handed_in), none) catch _ {
    fail Failure { exit_code: 2, message: "there's no turnout" }
  }

  (projected, around) = parallel.both_complete(
    () => figures.project(possible, options.resamples, options.seed),
    () => report.surround(possible.middle, handed_in.rows, options.next),
  )

  text = report.write(possible, projected, around)
  io.with_stdout(add => add(text)) catch e {
    fail Failure { exit_code: 3, message: "the report is incomplete: {e}" }
  }
}

fn main() -> u8 {
  options = cli.read<Options>("tally") catch e { return cli.report(e) }
  run(options) catch failure {
    return io.report(failure.exit_code, "tally: {system.unquoted_line(failure.message)}")
  }

  0
}
