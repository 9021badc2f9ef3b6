// Spells the packing list's rows for the fish in a lot, such as "12,3,45678,901".
part proofs/rows

import ./batches { Fish, Sold }
import ./boxing { Boxed, Boxing, Stand, Weighed }
import ./rules { BoxGrams }
import ./units { Grams }

// `cells` has each number after a comma, as in ",901", with the first byte lowest and the size in
// the highest.
type Spellings { cells: List<u64>, digit_pairs: List<u16> }
  claim are_cells(@cells) and are_pairs(@digit_pairs)

const cell_count = 1 << 16
const spellings: Spellings = Spellings.new()

fn Spellings.new() -> Spellings {
  cells = List.filled_by(cell_count, number => {
    var digits: u64 = 0, size = 1, rest = number
    while rest > 0 or size == 1 {
      (digits, size, rest) = ((digits << 8) | u64('0' + rest % 10), size + 1, rest / 10)
    }

    (u64(size) << 56) | (digits << 8) | ','
  })

  digit_pairs = List.filled_by(100, n => u16('0' + n / 10 + ('0' + n % 10) * 256))

  // This runs as the program is built.
  if not check_tables(cells, digit_pairs) { panic("the tables spell each number") }
  Spellings { cells, digit_pairs }
}

// The most that spelling a row from the table touches. It's a little more than the row.
const row_bytes = 48

// Rows of a piece of the list, and the lot that they're now for. `out` is spare from `end` on.
pub type Rows {
  out: List<u8> = [],
  end: Size = 0,
  pub readonly lot: Text = "",
  pub readonly boxing: Boxing = Boxing.new(),
  pub readonly box_grams: BoxGrams = 1,
}
  claim @end <= @out.size

// The rows so far.
pub spec fn Rows.text(self) -> [u8] { @out[..min(@end, @out.size)] }

pub spec fn row_text(lot: [u8], row: Boxed) -> [u8] {
  lot + cell_text(row.box) + cell_text(row.fish.line) + cell_text(row.fish.grams) + ['\n']
}

pub spec fn cell_text(number: Int) -> [u8] { [','] + signed_decimal(number) }

pub spec fn rows_text(lot: [u8], rows: [Boxed]) -> [u8] { rows.flat_map(row => row_text(lot, row)) }

// Whether these are the earlier rows and then one for each fish, with the box that it goes in.
pub spec fn Rows.has_added(self, earlier: Rows, fish: [Weighed]) -> Bool {
  stand = earlier.boxing.stand()
  @lot == earlier.lot
    and @box_grams == earlier.box_grams
    and @boxing.stand() == stand.after_all(fish, @box_grams)
    and @text() == earlier.text() + rows_text(@lot.bytes, stand.boxed(fish, @box_grams))
}

pub fn Rows.new(expected_rows: Int) -> Rows {
  claim result.text().is_empty()

  var rows = Rows {}
  rows.out.reserve(expected_rows * 24 + rows_at_once * row_bytes)
  rows
}

pub fn Rows.begin_lot(edit self, number: Int, boxing: Boxing, box_grams: BoxGrams) {
  claim @text() == (old self).text() and @lot.bytes == signed_decimal(number)
  claim @boxing == boxing and @box_grams == box_grams

  @lot.clear()
  @lot.add_int(number)
  (@boxing, @box_grams) = (boxing, box_grams)
}

// Room is made for this many rows at a time, which keeps what's spare in the cache.
const rows_at_once = 256

// `fish` are some of `sold`, from a batch that starts at `first_line`.
pub fn Rows.add(edit self, fish: [Fish], sold: Sold, first_line: Int) {
  claim @has_added(old self, sold.weigh_all(fish, first_line))

  spec all = sold.weigh_all(fish, first_line)
  var done = 0
  while done < fish.size {
    invariant 0 <= done <= fish.size and @has_added(old self, all[..done])

    next = fish[done..].first_items(rows_at_once)
    usual = @add_usual(next, first_line)
    prove usual_fish(next[..usual], first_line) == all[done..done + usual]
    if usual < next.size {
      spec after_usual = self
      @add_any(first_line + next[usual].line, sold.grams(next[usual]))
      proof adding_carries_on(old self, all[..done + usual], after_usual, [all[done + usual]], self)
    }

    done += min(usual + 1, next.size)
  }
}

pub fn Rows.finish(take self) -> List<u8> {
  claim result == (old self).text()

  var out = take @out
  out.truncate(@end)
  out
}

fn Rows.add_any(edit self, line: Int, grams: Grams) {
  claim @has_added(old self, [Weighed { line, grams }])

  @boxing.add(grams, @box_grams)
  @out.truncate(@end)
  @out.extend(@lot)
  add_cell(edit @out, @boxing.boxes)
  add_cell(edit @out, line)
  add_cell(edit @out, grams)
  @out.push('\n')
  @end = @out.size
}

pub fn add_cell(edit out: List<u8>, number: Int) {
  claim out == old out + cell_text(number)

  out.push(',')
  out.extend_number(number, 10)
}

// Adds rows for as long as their numbers are in the table, and returns how many it added. A line is
// looked up in two parts, and the second is its last four digits.
simd fn Rows.add_usual(edit self, fish: [Fish], first_line: Int) -> Size {
  claim result <= fish.size and every one in fish[..result] { one.grams != 0 }
  claim @has_added(old self, usual_fish(fish[..result], first_line))

  if @lot.size > 8
      or not (0 <= @boxing.boxes < cell_count - fish.size)
      or not (0 <= first_line < (cell_count - 7) * 10_000) {
    return 0
  }

  @out.grow_to(@end + fish.size * row_bytes, 0)
  (lot, lot_size, box_grams) = (@lot.bytes.load_le64_padded(), @lot.size, @box_grams)
  (table, pairs) = (spellings.cells[..cell_count], spellings.digit_pairs[..100])
  edit out = @out[..]
  var end = @end, boxing = @boxing, count: Size = 0
  spec start = @boxing.stand()
  spec text = (old self).text()
  spec name = @lot.bytes
  spec all = usual_fish(fish, first_line)
  for at, one in fish {
    invariant boxing.stand() == start.after_all(all[..at], box_grams)
    invariant out[..end] == text + rows_text(name, start.boxed(all[..at], box_grams))

    line = u32(first_line) + u32(one.line)
    if one.grams == 0 or line < 10_000 { break }

    boxing.add(one.grams, box_grams)
    spec row = Boxed { box: boxing.boxes, fish: all[at] }
    spec before = out[..end]
    size = put_row(
      edit out[end..end + row_bytes],
      lot,
      lot_size,
      boxing.boxes,
      line,
      one.grams,
      table,
      pairs,
    )
    prove out[..end + size] == before + row_text(name, row)
    end += size
    count += 1
  }

  prove usual_fish(fish[..count], first_line) == all[..count]
  (@end, @boxing) = (end, boxing)
  count
}

// Returns the row's size.
inline fn put_row(
  edit row: [u8],
  lot: u64,
  lot_size: Size,
  box: Int,
  line: u32,
  grams: u16,
  table: [u64],
  pairs: [u16],
) -> Size {
  require row.size == row_bytes, lot_size <= 8, table.size == cell_count, pairs.size == 100
  proved require are_cells(table), are_pairs(pairs), line >= 10_000
  claim result <= row_bytes
    and row[..result]
      == row_text(bytes_of(lot)[..lot_size], Boxed { box, fish: Weighed { line, grams } })

  high = line / 10_000
  row.store_le64(0, lot)
  prove row[..lot_size] == bytes_of(lot)[..lot_size]
  line_at = put(edit row, lot_size, table[box])
  low_at = put(edit row, line_at, table[high])
  spec start = row[..low_at]
  low = line - high * 10_000
  row.store_le16(low_at, pairs[low / 100])
  row.store_le16(low_at + 2, pairs[low % 100])
  prove row[..low_at + 4] == start + four_digits(low)
  proof last_four_digits(high, low)
  newline_at = put(edit row, low_at + 4, table[grams])
  row[newline_at] = '\n'
  newline_at + 1
}

// Returns where the cell ends.
inline fn put(edit row: [u8], at: Size, cell: u64) -> Size {
  require at + 8 <= row.size
  claim at <= result <= at + 7 and row[..result] == (old row)[..at] + spelling(cell)

  row.store_le64(at, cell)
  at + Int((cell >> 56) & 7)
}
