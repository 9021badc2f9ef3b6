import ./logs
import ./nights
import ./plain/report as plain_report

test "the report is the plain one, however it's divided" (
  seed: u32,
  count: u8,
  batch: u8,
  rows: u8,
) {
  lines = logs.any_lines(seed, count)
  joined = nights.night_in_batches(lines, 10 + Int(batch), rows)
  report = Report(joined)
  found = report.pieces(joined).flat_map(piece => report.text(joined, piece))
  expect found.utf8_lossy() == plain_report.text(nights.plain_night(lines))
}
