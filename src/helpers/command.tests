// Runs the real main on a simulated machine, for src/main.tests and the tests in src/command/.
import server/scenarios { CommandResult }
import /src/main
import ./samples { demo_log }

pub const usual_options = "--rules rules.json --at 2027-01-07T05:00:00Z"

pub const deciding = "{usual_options} --decisions decisions.csv"

pub const one_cod = "Havbris,COD,whole,720,3600,1,2027-01-06T22:10:00Z"

pub const one_cod_report = """
  SALE CATALOG for 2027-01-07T05:00:00Z
  Lot  Boat     Species           State  Size  Freshness  Boxes  Fish  Landed kg
    1  Havbris  COD Atlantic cod  whole  3     E              1     1      3.600

  INSPECTION LIST
  (none)

  LANDING TOTALS BY BOAT
  Boat     Species  Fish  In lots kg  Inspection kg  Landed kg  Whole kg
  Havbris  COD         1       3.600          0.000      3.600     3.600

  LANDING TOTALS BY SPECIES
  Species  Fish  In lots kg  Inspection kg  Landed kg  Whole kg
  COD         1       3.600          0.000      3.600     3.600
  Total       1       3.600          0.000      3.600     3.600

  """

pub const demo_report: Str = embed "../../demo/report.txt"

pub fn with_tool(scene: fn()) {
  files = [("rules.json", samples.rules_json), ("catch.csv", demo_log)]
  scenarios.run(main.main, autostart: false, files: files.map(x => (x.0, x.1.bytes)), scene)
}

pub fn demo_result() -> CommandResult { ungraded(demo_report, "2 lines") }

pub fn ungraded(report: Str, lines: Str) -> CommandResult {
  CommandResult {
    exit_code: 1,
    stdout: report,
    stderr: "fishlots: couldn't grade {lines}: see the inspection list\n",
  }
}

pub fn refusal(message: Str) -> CommandResult {
  CommandResult { exit_code: 2, stderr: "fishlots: {message}\n" }
}
