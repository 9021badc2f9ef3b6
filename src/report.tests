import ./helpers/auctions
import ./helpers/inspectors
import ./helpers/logs
import ./helpers/runs
import ./plain/report as plain_report

test "the report is the plain one, however it's divided" (
  seed: u32,
  count: u8,
  batch: u8,
  rows: u8,
) {
  lines = logs.any_lines(seed, count)
  joined = Sale(runs.night_in_batches(lines, 10 + Int(batch), rows))
  report = Report(joined)
  found = report.pieces(joined).flat_map(piece => report.text(joined, piece))
  expect found.utf8_lossy() == plain_report.text(runs.plain_night(lines))
}

test "after any decisions, the report and the count of ungraded lines are the plain ones" (
  seed: u32,
  count: u8,
  batch: u8,
  rows: u8,
) {
  auction = auctions.any_auction(seed)
  morning = inspectors.any_morning(seed, count, auction)
  ordinary = runs.night_in_batches(morning.lines, 10 + Int(batch), rows, auction)
  sale = runs.decided(ordinary, morning.decisions)
  report = Report(sale)
  found = report.pieces(sale).flat_map(piece => report.text(sale, piece))
  expect found.utf8_lossy() == plain_report.text(morning.plain)
  expect sale.misread_count() == morning.plain.inspection_list().count(fish => {
    fish.cause is :misread(_) and morning.plain.action(fish.line) != "condemn"
  })

  // The catalog is as it was.
  expect found.starts_with(runs.outputs(ordinary).0.cut_text("INSPECTION LIST").0)
}
