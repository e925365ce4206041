// The command: reads the files, and prints the report.
import cli
import io
import system
import ./input
import ./register

// Projects first-preference totals from partial ballot box tallies.
data Options {
  boxes: cli.File,  // CSV of every box, with the columns box, district and ballots
}

Options is cli.Cli { boxes as "BOXES" }

type Failure { exit_code: u8, message: Text }

// Reads a file and parses it. A failure names the file.
fn load<T: Owned>(file: cli.File, parse: fn(Str) -> T fails input.Mistake) -> T {
  text = io.read_text(file.path()) catch e { fail Failure { exit_code: 2, message: e.unquoted() } }
  parse(text) catch mistake {
    fail Failure { exit_code: 1, message: "{file}, line {mistake.line}: {mistake.message}" }
  }
}

fn run(options: Options) {
  listed = load(options.boxes, text => register.parse(text))
  Console.print(
    "{listed.boxes.size.with_noun("box", "boxes")} in {listed.districts.size.with_noun("district")}"
  )
}

fn main() -> u8 {
  options = cli.read<Options>("tally") catch e { return cli.report(e) }
  run(options) catch failure {
    return io.report(failure.exit_code, "tally: {system.unquoted_line(failure.message)}")
  }

  0
}
