// Runs the real main on a simulated machine, for src/main.tests and the tests in src/command/.
import server/scenarios { CommandResult }
import /src/main
import ./samples { demo_log }

pub const usual_options = "--rules rules.json --at 2027-01-07T05:00:00Z"
pub const deciding = "{usual_options} --decisions decisions.csv"
pub const one_cod = "Havbris,COD,whole,720,3600,1,2027-01-06T22:10:00Z"
pub const demo_report: Str = embed "../../demo/report.txt"

const expected_files = embed "../command/expected/"

// The machine starts with the demo's rules.json and catch.csv.
pub fn with_tool(scene: fn()) {
  files = [("rules.json", samples.rules_json), ("catch.csv", demo_log)]
  scenarios.run(main.main, autostart: false, files: files.map(x => (x.0, x.1.bytes)), scene)
}

// A file in src/command/expected/. A test spells out just the rows that it's about, and then
// compares the whole output with one of these.
pub fn expected(name: Str) -> Text {
  file = expected_files.first_where(one => one.0 == name) else panic("there's no such file")
  file.1.utf8_lossy()
}

pub fn graded(report: Str) -> CommandResult { CommandResult { exit_code: 0, stdout: report } }

pub fn ungraded(report: Str, lines: Str) -> CommandResult {
  CommandResult {
    exit_code: 1,
    stdout: report,
    stderr: "fishlots: couldn't grade {lines}: see the inspection list\n",
  }
}

pub fn refusal(message: Str) -> CommandResult {
  CommandResult { exit_code: 2, stderr: "fishlots: {message}\n" }
}

pub fn demo_result() -> CommandResult { ungraded(demo_report, "2 lines") }

pub fn catalog(run: CommandResult) -> List<Text> { rows(run, "SALE CATALOG") }
pub fn late_lots(run: CommandResult) -> List<Text> { rows(run, "LATE LOTS") }
pub fn inspection_list(run: CommandResult) -> List<Text> { rows(run, "INSPECTION LIST") }
pub fn totals_by_boat(run: CommandResult) -> List<Text> { rows(run, "LANDING TOTALS BY BOAT") }

// The rows of one of the report's tables, with " | " in place of the padding between cells.
fn rows(run: CommandResult, title: Str) -> List<Text> {
  rest = run.stdout.cut_text(title).1 else panic("the report has no such table")
  rest.cut_text("\n\n").0.lines()[2..].map(row => {
    row.split_text("  ").map(cell => "{cell.trim()}").filter(cell => cell != "").join(" | ")
  })
}
