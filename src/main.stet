// The command: it reads the files, and leaves the work to modules that use no ports.
import cli
import io
import system
import ./rules { Rules }

// Grades a night's catch, and prints the sale catalog, the inspection list and the landing totals.
data Options {
  rules: cli.File,  // the auction's tables, in JSON
}

Options is cli.Cli { rules as "--rules FILE" }

// The ways that a run can fail. Each one holds the message for the user.
type Failure = bad_input(Text)

fn read_rules(file: cli.File) -> Rules {
  text = io.reader(file.path()).read_all() catch e { fail Failure.bad_input("{e.unquoted()}") }
  rules.parse(text) catch e { fail Failure.bad_input("{file.text()}: {e}") }
}

fn report_error(exit_code: u8, message: Str) -> u8 {
  io.report(exit_code, "fishlots: {system.unquoted_line(message)}")
}

fn main() -> u8 {
  options = cli.read<Options>("fishlots") catch e { return cli.report(e) }
  auction = read_rules(options.rules) catch :bad_input(message) { return report_error(2, message) }
  Console.print("{auction.species.size} species")
  0
}
