// Why the rows that are spelled from tables are right. The build checks the tables.
part of rows

spec fn bytes_of(word: u64) -> [u8] { word.le_bytes() }
spec fn spelling(cell: u64) -> [u8] { bytes_of(cell)[..(cell >> 56) & 7] }

spec fn are_cells(table: [u64]) -> Bool {
  every number, cell in table { spelling(cell) == cell_text(number) }
}

spec fn are_pairs(pairs: [u16]) -> Bool {
  every number, pair in pairs {
    pair % 256 == '0' + number / 10 and pair / 256 == '0' + number % 10
  }
}

fn check_tables(table: [u64], pairs: [u16]) -> Bool {
  claim if result { are_cells(table) and are_pairs(pairs) }

  for number, cell in table {
    invariant are_cells(table[..number])

    if cell.le_bytes()[..(cell >> 56) & 7] != ",{number}".bytes { return false }
  }

  every number, pair in pairs {
    pair % 256 == '0' + number / 10 and pair / 256 == '0' + number % 10
  }
}

spec fn usual_fish(fish: [Fish], first_line: Int) -> [Weighed] {
  fish.map(one => Weighed { line: first_line + one.line, grams: one.grams })
}

spec fn four_digits(number: Int) -> [u8] {
  require 0 <= number < 10_000

  [
    u8('0' + number / 1000),
    u8('0' + number / 100 % 10),
    u8('0' + number / 10 % 10),
    u8('0' + number % 10),
  ]
}

proof fn last_four_digits(high: Int, low: Int) {
  require high > 0, 0 <= low < 10_000
  claim cell_text(high * 10_000 + low) == cell_text(high) + four_digits(low)
}

pub proof fn adding_carries_on(
  start: Rows,
  first: [Weighed],
  middle: Rows,
  rest: [Weighed],
  end: Rows,
) {
  require middle.has_added(start, first), end.has_added(middle, rest)
  claim end.has_added(start, first + rest)

  boxing.boxing_carries_on(start.boxing.stand(), first, rest, start.box_grams)
}
