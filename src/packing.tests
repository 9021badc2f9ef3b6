import ./helpers/auctions
import ./helpers/inspectors
import ./helpers/logs
import ./helpers/runs

fn expect_reference_list(lines: [List<u8>], batch_lines: Int, piece_rows: Size) {
  expect runs.outputs(runs.night_in_batches(lines, batch_lines, piece_rows)).packing_list
    == runs.reference_outputs(lines).packing_list
}

test "the list is the reference's, however it's divided" (
  seed: u32,
  count: u8,
  batch: u8,
  rows: u8,
) {
  expect_reference_list(logs.any_lines(seed, count), 10 + Int(batch), 1 + rows % 8)
}

test "a box stays open from one batch and piece to the next" {
  // A box of cod holds 25 kg, so it takes the first three exactly, and the next needs its own.
  fish = [(9000, 1000), (8000, 950), (8000, 950), (70_000, 1900), (8000, 950), (17_001, 1200)]
  lines = fish.repeat(70).map(((grams, length)) => {
    copy "Ada,COD,whole,{length},{grams},1,2027-01-07T04:00:00Z".bytes
  })

  expect_reference_list(lines, each(7, 1000), each(1, 10, 1000))
}

test "after any decisions, the list is the reference's, and the ordinary lots are as they were" (
  seed: u32,
  count: u8,
  batch: u8,
  rows: u8,
) {
  auction = auctions.any_auction(seed)
  morning = inspectors.any_morning(seed, count, auction)
  ordinary = runs.night_in_batches(morning.lines, 10 + Int(batch), 1 + rows % 8, auction)
  list = runs.sale_outputs(runs.decided(ordinary, morning.decisions)).packing_list
  expect list == runs.printed(morning.reference).packing_list
  expect list.starts_with(runs.outputs(ordinary).packing_list.cut_text("inspection").0)
}
