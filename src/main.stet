// The command: reads the files, and prints the report.
import cli
import io
import parallel
import system
import ./figures
import ./input
import ./polls { NoTurnout, Polls }
import ./register
import ./report
import ./rounding { Step }
import ./sheets
import ./tally
import ./turnout { Turnout }

// Projects first-preference totals from partial ballot box tallies.
data Options {
  boxes: cli.File,  // CSV of every box, with the columns box, district, and ballots or electorate
  sheets: cli.File,  // CSV of the tally sheets, with a box column and a column for each candidate
  turnout: Turnout?,  // the percent who voted in the boxes without ballots, such as 55-65
  round: Step = 1,  // round the projected votes to multiples of N, for reading out
  next: Size = 5,  // how many boxes to suggest
  resamples: Resamples = 10_000,  // how many times to resample the boxes
  seed: Int = 0,  // the same seed and files give the same report
}

// With fewer, a range's ends rest on a handful of resamplings. More would only take longer.
type Resamples = Int where 1000 <= it <= 1_000_000

Options is cli.Cli {
  boxes as "BOXES", sheets as "SHEETS", turnout as "--turnout LOW-HIGH"
}

type Failure { exit_code: u8, message: Text }

// Reads a file and parses it. A failure names the file.
fn load<T: Owned>(file: cli.File, parse: fn(Str) -> T fails input.Mistake) -> T {
  text = io.read_text(file.path()) catch e { fail Failure { exit_code: 2, message: e.unquoted() } }
  parse(text) catch mistake {
    fail Failure { exit_code: 1, message: "{file}, line {mistake.line}: {mistake.message}" }
  }
}

fn run(options: Options) {
  listed = load(options.boxes, text => register.parse(text))
  handed_in = load(options.sheets, text => sheets.parse(text, listed))
  possible = Polls(tally.reconcile(listed, handed_in), options.turnout) catch NoTurnout(_) {
    fail Failure {
      exit_code: 2,
      message: "the turnout is known for too few electors, so give --turnout LOW-HIGH, such as 55-65",
    }
  }

  (projected, around) = parallel.both_complete(
    () => figures.work_out(possible, options.resamples, options.seed, options.round),
    () => report.surround(possible, handed_in.rows, options.next),
  )

  text = report.write(possible, projected, around)
  io.with_stdout(add => add(text)) catch e {
    fail Failure { exit_code: 3, message: "the report is incomplete: {e}" }
  }
}

fn main() -> u8 {
  options = cli.read<Options>("tally") catch e { return cli.report(e) }
  run(options) catch failure {
    return io.report(failure.exit_code, "tally: {system.unquoted_line(failure.message)}")
  }

  0
}
