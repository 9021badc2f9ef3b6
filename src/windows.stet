// A window holds some of the log, small enough to stay in the cache, and finds its lines. It has a
// margin on each side, so that vector code can read around any line without testing for an edge.
import masks
import cpu/simd512

pub const margin = 64
pub const capacity = 65_536 - 4 * margin
pub const padded_size = 65_536 + 2 * margin

// Where a line's newline is. The first line comes after one that's imagined in the margin.
pub type LineEnd = u16 where it >= margin - 1

// `ends` has a margin too, of stale values.
pub type Window {
  pub readonly bytes: List<u8> = List.filled(padded_size, 0),
  pub readonly ends: List<LineEnd> = List.filled(padded_size, margin - 1),
  pub readonly line_count: Size = 0,
} where bytes.size == padded_size, ends.size == padded_size, line_count <= capacity
  claim @ends[0] == margin - 1 and @bytes[margin - 1] == 0
  claim are_line_ends(@bytes, @ends[1..], @line_count)

pub fn Window.new() -> Window { Window {} }

// Has `fill` write `size` bytes, and returns how many of them are in whole lines.
pub fn Window.load<E>(edit self, size: Size, fill: fn(edit [u8]) fails E) -> Size {
  require size <= capacity

  // The lines have every byte up to the last newline.
  claim if succeeds {
    result <= size
      and @ends[@line_count] + 1 == margin + result
      and has_no_newline(@bytes, margin + result, margin + size)
  }

  @line_count = 0
  fill(edit @bytes[margin..margin + size])
  @bytes[margin + size..2 * margin + size].fill(0)
  @line_count = find_newlines(@bytes, size, edit @ends[1..])
  Int(@ends[@line_count]) + 1 - margin
}

// Returns a line with its newline.
pub fn Window.line(self, number: Size) -> [u8] {
  claim result == @line_at(number)

  @bytes[Int(@ends[number]) + 1..Int(@ends[number + 1]) + 1]
}

// Drops a line's LF or CR LF, or just its CR if the log ends between the two.
pub fn without_ending(line: [u8]) -> [u8] {
  text = line.strip_suffix("\n") else line
  text.strip_suffix("\r") else text
}

simd fn find_newlines(bytes: [u8], size: Size, edit ends: [LineEnd]) -> Size {
  require bytes.size == padded_size, size <= capacity, ends.size == padded_size - 1
  proved require has_no_newline(bytes, margin + size, 2 * margin + size)
  claim are_all_line_ends(bytes, ends, result, margin + size)

  simd512.enable()
  var count: Size = 0
  for block_number in 0..size.ceil_div(64) {
    // There are no more newlines than bytes, so `ends` has room for them all.
    invariant count <= 64 * block_number
    invariant are_all_line_ends(bytes, ends, count, margin + 64 * block_number)

    at = margin + 64 * block_number
    block = bytes[at..at + 64]
    var newlines = masks.bitmask_x64(k => block[k] == '\n')
    found = newlines.count_ones()

    // A fish takes over 32 bytes, so two are written without a branch, even if there are fewer.
    list_next(edit ends, count, at, edit newlines, proof_only(bytes), proof_only(count))
    list_next(
      edit ends,
      count + 1,
      at,
      edit newlines,
      proof_only(bytes),
      proof_only(count + min(found, 1)),
    )
    for more in 2..found {
      invariant has_listed(bytes, ends, count + min(more, found), at, newlines)
      invariant newlines.count_ones() == found - min(more, found)

      list_next(
        edit ends,
        count + more,
        at,
        edit newlines,
        proof_only(bytes),
        proof_only(count + more),
      )
    }

    prove newlines == 0
    count += found
  }

  count
}

// Moves the first of a block's newlines from its mask to `ends`, which has `listed` so far. If
// there's none, it writes a value that means nothing.
inline fn list_next(
  edit ends: [LineEnd],
  slot: Size,
  at: Size,
  edit newlines: u64,
  bytes: ProofOnly<List<u8>>,
  listed: ProofOnly<Int>,
) {
  require slot < ends.size, margin <= at <= margin + capacity
  proved require has_listed(bytes, ends, listed, at, newlines),
    slot == listed or (slot > listed and newlines == 0)
  claim has_listed(bytes, ends, listed + Int(old newlines != 0), at, newlines)
  claim newlines.count_ones() == max((old newlines).count_ones() - 1, 0)

  ends[slot] = u16(at + masks.first_set_bit(newlines))
  newlines = masks.clear_first_set_bit(newlines)
}

pub spec fn has_no_newline(bytes: [u8], start: Int, end: Int) -> Bool {
  every at in start..end { 0 <= at < bytes.size and bytes[at] != '\n' }
}

spec fn start_of(ends: [LineEnd], number: Int) -> Int {
  if 0 < number <= ends.size { ends[number - 1] + 1 } else { margin }
}

// Whether each of these ends is the first newline after the one before.
spec fn are_line_ends(bytes: [u8], ends: [LineEnd], count: Int) -> Bool {
  0 <= count <= ends.size and every number in 0..count {
    start_of(ends, number) <= ends[number] < bytes.size
      and bytes[ends[number]] == '\n'
      and has_no_newline(bytes, start_of(ends, number), ends[number])
  }
}

spec fn are_all_line_ends(bytes: [u8], ends: [LineEnd], count: Int, end: Int) -> Bool {
  are_line_ends(bytes, ends, count)
    and start_of(ends, count) <= end
    and has_no_newline(bytes, start_of(ends, count), end)
}

// Whether the newlines up to the end of the block at `at` are either listed or still in its mask.
spec fn has_listed(bytes: [u8], ends: [LineEnd], count: Int, at: Int, left: u64) -> Bool {
  next = start_of(ends, count)
  are_line_ends(bytes, ends, count)
    and 0 <= at <= bytes.size - 64
    and next <= at + 64
    and has_no_newline(bytes, next, at)
    and every place in at..at + 64 {
      has_bit(left, place - at) == (place >= next and bytes[place] == '\n')
    }
}

pub spec fn Window.line_at(self, number: Int) -> [u8] {
  if not (0 <= number < padded_size - 1 and @ends[number] <= @ends[number + 1]) { return [] }
  @bytes[@ends[number] + 1..@ends[number + 1] + 1]
}

pub spec fn Window.lines(self, first: Int, end: Int) -> [List<u8>] {
  range_list(first, end).map(number => @line_at(number))
}

// Whether the bytes are one line, with its newline.
pub spec fn is_line(line: [u8]) -> Bool {
  line.last() == '\n' and has_no_newline(line, 0, line.size - 1)
}

// The first lines are the window's first bytes, cut after each newline.
pub proof fn lines_are_the_bytes(window: Window, count: Int) {
  require 0 <= count <= window.line_count
  claim window.lines(0, count).flat_map(line => line)
    == window.bytes[margin..window.ends[count] + 1]
  claim every line in window.lines(0, count) { is_line(line) }
  decreases count

  if count > 0 {
    lines_are_the_bytes(window, count - 1)
    prove window.ends[1..][count - 1] == window.ends[count]
      and start_of(window.ends[1..], count - 1) == window.ends[count - 1] + 1
  }
}

test "a window has the text's whole lines, whatever it held before" (pieces: List<u8>) {
  var window = Window.new()
  _ = window.load(1000, (edit into) => into.fill('\n'))

  text = pieces
    .flat_map(n => concat(["x".repeat(n / 3), ["", "\n", "\r\n"][n % 3]]))
    .first_items(capacity)
    .list()
  size = window.load(text.size, (edit into) => into.copy_from(text))
  expect size == (text.find_last('\n') else -1) + 1
  expect List.filled_by(window.line_count, n => without_ending(window.line(n)))
    == text[..size].lines()
}
