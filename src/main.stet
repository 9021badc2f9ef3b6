// The command: it reads the files, and leaves the work to modules that use no ports.
import cli
import io
import system
import time
import ./conveyor { Reader }
import ./decisions
import ./headers { HeaderError }
import ./input
import ./night { Night }
import ./output
import ./packing
import ./report { Report }
import ./rules { Rules }
import ./sale { Sale }

// Grades a night's catch, and prints the sale catalog, the inspection list and the landing totals.
data Options {
  rules: cli.File,          // the auction's tables, in JSON
  at: time.Timestamp,       // when the sale opens, such as 2027-01-07T06:00:00+01:00
  decisions: cli.File?,     // the inspector's decisions, in CSV, for selling late lots
  packing_list: cli.File?,  // also save each fish's lot and box, in CSV
  log: cli.File?,           // the conveyor's log, in CSV, or else standard input
}

Options is cli.Cli {
  rules as "--rules FILE",
  at as "--at TIME",
  decisions as "--decisions FILE",
  packing_list as "--packing-list FILE",
  log as "LOG"
}

// The ways that a run can fail. Each one holds the message for the user.
type Failure = unreadable_lines(Text) | bad_input(Text) | write_failed(Text)

fn read_rules(file: cli.File) -> Rules {
  text = io.reader(file.path()).read_all() catch e { fail Failure.bad_input("{e.unquoted()}") }
  rules.parse(text) catch e { fail Failure.bad_input("{file.text()}: {e}") }
}

fn read_log(file: cli.File?, auction: Rules, sale_time: Moment) -> Night {
  input.read_night(file?.path(), auction, sale_time) catch e {
    fail Failure.bad_input(match e {
      io.Error(problem) => "{problem.unquoted()}"
      HeaderError(problem) => "{file?.text() else "standard input"}: {problem}"
    })
  }
}

fn apply_decisions(file: cli.File, take ordinary: Night) -> Sale {
  text = io.reader(file.path()).read_all() catch e { fail Failure.bad_input("{e.unquoted()}") }
  reader = Reader.with_usual_columns(ordinary.auction, ordinary.sale_time)
  Sale.under(decisions.parse(text, reader), ordinary) catch e {
    fail Failure.bad_input("{file.text()}: {e}")
  }
}

fn read_sale(options: Options) -> Sale {
  ordinary = read_log(options.log, read_rules(options.rules), options.at.moment())
  if options.decisions is some(file) { apply_decisions(file, ordinary) } else { Sale(ordinary) }
}

fn is_an_input(path: Path, options: Options) -> Bool {
  log: Path = options.log?.path() else "/dev/stdin"
  io.is_same_file(path, options.rules.path())
    or io.is_same_file(path, log)
    or (options.decisions is some(file) and io.is_same_file(path, file.path()))
}

// Whether saving here would replace a file that's neither empty nor a packing list.
fn holds_something_else(path: Path) -> Bool {
  // Standard error is only added to, even if it's a file.
  if path.display() is "/dev/stderr" | "/dev/fd/2" { return false }
  if io.stat(path)?.kind != :file { return false }

  file = io.open(path)
  start = file.reader(max_bytes: packing.heading.size).read_all()
  not start.is_empty() and start != packing.heading.bytes
}

fn check_replaceable(path: Path) {
  refusal = "won't replace {path.display()}"
  is_taken = holds_something_else(path) catch e { fail Failure.bad_input("{refusal}: {e.reason}") }
  if is_taken { fail Failure.bad_input("{refusal}: it isn't a packing list") }
}

fn save_packing_list(sale: Sale, path: Path, options: Options) {
  if is_an_input(path, options) {
    fail Failure.bad_input("--packing-list is one of the inputs")
  }

  // A save would replace the file that the report is about to be written to.
  if io.is_same_file(path, "/dev/stdout") {
    output.print(packing.pieces(sale), piece => packing.text(sale, piece))
  } else {
    check_replaceable(path)
    output.save(path, packing.pieces(sale), piece => packing.text(sale, piece))
  }
}

fn print_report(sale: Sale, report: Report) {
  output.print(report.pieces(sale), piece => report.text(sale, piece))
}

fn run(options: Options) {
  sale = read_sale(options)

  // This comes first, so that no catalog is printed beside an earlier run's packing list.
  if options.packing_list is some(file) {
    save_packing_list(sale, file.path(), options) catch io.Error(e) {
      fail Failure.write_failed("can't save the packing list: {e.unquoted()}")
    }
  }

  print_report(sale, Report(sale)) catch e {
    fail Failure.write_failed("the report is incomplete: {e.unquoted()}")
  }

  misread = sale.misread_count()
  if misread > 0 {
    fail Failure.unreadable_lines(
      "couldn't grade {misread.with_noun("line", "lines")}: see the inspection list"
    )
  }
}

fn report_error(exit_code: u8, message: Str) -> u8 {
  io.report(exit_code, "fishlots: {system.unquoted_line(message)}")
}

fn main() -> u8 {
  options = cli.read<Options>("fishlots", reject_repeats: true) catch e { return cli.report(e) }
  run(options) catch failure {
    return match failure {
      :unreadable_lines(message) => report_error(1, message)
      :bad_input(message) => report_error(2, message)
      :write_failed(message) => report_error(3, message)
    }
  }

  0
}
