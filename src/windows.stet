// A window holds some of the log, small enough to stay in the cache, and finds its lines. It has a
// margin on each side, so that vector code can read around any line without testing for an edge.
import masks
import cpu/simd512

pub const margin = 64
pub const capacity = 65_536 - 4 * margin
pub const padded_size = 65_536 + 2 * margin

// Where a line's newline is. The first line comes after one that's imagined in the margin.
pub type LineEnd = u16 where it >= margin - 1

// `ends` has a margin too, of stale values.
pub type Window {
  pub readonly bytes: List<u8> = List.filled(padded_size, 0),
  pub readonly ends: List<LineEnd> = List.filled(padded_size, margin - 1),
  pub readonly line_count: Size = 0,
} where bytes.size == padded_size, ends.size == padded_size, line_count <= capacity

pub fn Window.new() -> Window { Window {} }

// Has `fill` write `size` bytes, and returns how many of them are in whole lines.
pub fn Window.load<E>(edit self, size: Size, fill: fn(edit [u8]) fails E) -> Size {
  require size <= capacity

  fill(edit @bytes[margin..margin + size])
  @bytes[margin + size..2 * margin + size].fill(0)
  @line_count = find_newlines(@bytes, size, edit @ends[1..])
  Int(@ends[@line_count]) + 1 - margin
}

// Returns a line without its LF or CR LF.
pub fn Window.line(self, number: Size) -> [u8] {
  text = @bytes[Int(@ends[number]) + 1..@ends[number + 1]]
  text.strip_suffix("\r") else text
}

simd fn find_newlines(bytes: [u8], size: Size, edit ends: [LineEnd]) -> Size {
  require bytes.size == padded_size, size <= capacity, ends.size == padded_size - 1

  simd512.enable()
  var count: Size = 0
  for at in margin..margin + size by 64 {
    // There are no more newlines than bytes, so `ends` has room for them all.
    invariant count <= at - margin

    block = bytes[at..at + 64]
    var newlines = masks.bitmask_x64(k => block[k] == '\n')
    found = newlines.count_ones()

    // A fish takes over 32 bytes, so two are written without a branch, even if there are fewer.
    ends[count] = u16(at + masks.first_set_bit(newlines))
    newlines = masks.clear_first_set_bit(newlines)
    ends[count + 1] = u16(at + masks.first_set_bit(newlines))
    for more in 2..found {
      newlines = masks.clear_first_set_bit(newlines)
      ends[count + more] = u16(at + masks.first_set_bit(newlines))
    }

    count += found
  }

  count
}

test "a window has the text's whole lines, whatever it held before" (pieces: List<u8>) {
  var window = Window.new()
  _ = window.load(1000, (edit into) => into.fill('\n'))

  text = pieces
    .flat_map(n => concat(["x".repeat(n / 3), ["", "\n", "\r\n"][n % 3]]))
    .first_items(capacity)
    .list()
  size = window.load(text.size, (edit into) => into.copy_from(text))
  expect size == (text.find_last('\n') else -1) + 1
  expect List.filled_by(window.line_count, n => window.line(n)) == text[..size].lines()
}
