test "a row is spelled the same on both sides of each of the table's limits" {
  (lot, first_line, boxes) = each(
    (7, 9998, 0),
    (99_999_999, 99_998, 8),
    (100_000_000, 1_000_003, 98),
    (7, 655_289_999, 0),
    (7, 655_290_000, 0),
    (7, 5_000_000_000, 0),
    (7, 20_000_000, 65_520),
    (7, 20_000_000, 65_530),
  )

  weights: List<Grams> = [1, 9, 10, 65_535, 65_536, 999, 100_000_000, 10_000]
  lines: List<u16> = [0, 1, 2, 3, 4, 10, 9999, 65_534]
  sold = Sold {
    runs: [],
    fish: List.filled_by(8, n => Fish { line: lines[n], grams: u16.of(weights[n]) else 0 }),
    heavy_by_line: Map.of_pairs([(lines[4], weights[4]), (lines[6], weights[6])]),
  }

  // Each fish gets a box to itself.
  var boxing = Boxing.new(), rows = Rows(0), expected = ""
  for _ in 0..boxes { boxing.add(1, 1) }
  for n in 0..8 {
    expected.add("{lot},{boxes + n + 1},{first_line + lines[n]},{weights[n]}\n")
  }

  rows.begin_lot(lot, boxing, 1)
  rows.add(sold.fish, sold, first_line)
  expect rows.finish().utf8_lossy() == expected
}
