// Spells the packing list's rows for the fish in a lot, such as "12,3,45678,901".
import ./batches { Fish, Sold }
import ./boxing { Boxing }
import ./rules { BoxGrams }
import ./units { Grams }

// Each number after a comma, as in ",901", with the first byte lowest and the size in the highest.
const cells: List<u64> = List.filled_by(1 << 16, number => {
  var digits: u64 = 0, size = 1, rest = number
  while rest > 0 or size == 1 {
    (digits, size, rest) = ((digits << 8) | u64('0' + rest % 10), size + 1, rest / 10)
  }

  (u64(size) << 56) | (digits << 8) | ','
})

const digit_pairs: List<u16> = List.filled_by(100, n => u16('0' + n / 10 + ('0' + n % 10) * 256))

// The most that spelling a row from the table touches. It's a little more than the row.
const row_bytes = 48

// Rows of a piece of the list, and the lot that they're now for. `out` is spare from `end` on.
pub type Rows {
  out: List<u8> = [],
  end: Size = 0,
  lot: Text = "",
  boxing: Boxing = Boxing.new(),
  box_grams: BoxGrams = 1,
}

pub fn Rows.new(expected_rows: Int) -> Rows {
  var rows = Rows {}
  rows.out.reserve(expected_rows * 24 + rows_at_once * row_bytes)
  rows
}

pub fn Rows.begin_lot(edit self, number: Int, boxing: Boxing, box_grams: BoxGrams) {
  @lot.clear()
  @lot.add_int(number)
  (@boxing, @box_grams) = (boxing, box_grams)
}

// Room is made for this many rows at a time, which keeps what's spare in the cache.
const rows_at_once = 256

// `fish` are some of `sold`, from a batch that starts at `first_line`.
pub fn Rows.add(edit self, fish: [Fish], sold: Sold, first_line: Int) {
  var done = 0
  while done < fish.size {
    next = fish[done..].first_items(rows_at_once)
    usual = @add_usual(next, first_line)
    if usual < next.size {
      @add_any(first_line + next[usual].line, sold.grams(next[usual]))
    }

    done += min(usual + 1, next.size)
  }
}

pub fn Rows.finish(take self) -> List<u8> {
  var out = take @out
  out.truncate(@end)
  out
}

fn Rows.add_any(edit self, line: Int, grams: Grams) {
  @boxing.add(grams, @box_grams)
  @out.truncate(@end)
  @out.extend(@lot)
  for number in [@boxing.boxes, line, grams] {
    @out.push(',')
    @out.extend_number(number, 10)
  }

  @out.push('\n')
  @end = @out.size
}

// Adds rows for as long as their numbers are in the table, and returns how many it added. A line is
// looked up in two parts, and the second is its last four digits.
simd fn Rows.add_usual(edit self, fish: [Fish], first_line: Int) -> Size {
  if @lot.size > 8
      or not (0 <= @boxing.boxes < cells.size - fish.size)
      or not (0 <= first_line < (cells.size - 7) * 10_000) {
    return 0
  }

  @out.grow_to(@end + fish.size * row_bytes, 0)
  (lot, lot_size, box_grams) = (@lot.bytes.load_le64_padded(), @lot.size, @box_grams)
  (table, pairs) = (cells[..1 << 16], digit_pairs[..100])
  edit out = @out[..]
  var end = @end, boxing = @boxing, count: Size = 0
  for one in fish {
    line = u32(first_line) + u32(one.line)
    if one.grams == 0 or line < 10_000 { break }

    boxing.add(one.grams, box_grams)
    high = line / 10_000
    edit row = out[end..end + row_bytes]
    row.store_le64(0, lot)
    line_at = put(edit row, lot_size, table[boxing.boxes])
    low_at = put(edit row, line_at, table[high])
    low = line - high * 10_000
    row.store_le16(low_at, pairs[low / 100])
    row.store_le16(low_at + 2, pairs[low % 100])
    newline_at = put(edit row, low_at + 4, table[one.grams])
    row[newline_at] = '\n'
    end += newline_at + 1
    count += 1
  }

  (@end, @boxing) = (end, boxing)
  count
}

// Returns where the cell ends.
inline fn put(edit row: [u8], at: Size, cell: u64) -> Size {
  require at + 8 <= row.size

  row.store_le64(at, cell)
  at + Int((cell >> 56) & 7)
}
