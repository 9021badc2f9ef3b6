import ./helpers/auctions
import ./helpers/inspectors
import ./helpers/logs
import ./helpers/runs

test "the report is the reference's, however it's divided" (
  seed: u32,
  count: u8,
  batch: u8,
  rows: u8,
) {
  lines = logs.any_lines(seed, count)
  expect runs.outputs(runs.night_in_batches(lines, 10 + Int(batch), rows)).report
    == runs.reference_outputs(lines).report
}

test "after any decisions, the report and the count of ungraded lines are the reference's" (
  seed: u32,
  count: u8,
  batch: u8,
  rows: u8,
) {
  auction = auctions.any_auction(seed)
  morning = inspectors.any_morning(seed, count, auction)
  ordinary = runs.night_in_batches(morning.lines, 10 + Int(batch), rows, auction)
  sale = runs.decided(ordinary, morning.decisions)
  found = runs.sale_outputs(sale).report
  expect found == runs.printed(morning.reference).report
  expect sale.misread_count() == morning.reference.inspection_list().count(fish => {
    fish.cause is :misread(_) and morning.reference.action(fish.line) != "condemn"
  })

  // The catalog is as it was.
  expect found.starts_with(runs.outputs(ordinary).report.cut_text("INSPECTION LIST").0)
}
