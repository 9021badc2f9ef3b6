// Remembers what the heads of recent lines meant. A head is a line's boat, species and state, just
// as they're written, with any quotes or padding and the comma after them.
import masks
import cpu/simd512
import ./grading { State }
import ./windows { Window }

pub const longest = 64
const slot_bits = 13

pub data Meaning { group: u16, species: u32, state: State }

// Its species is out of range.
pub const unknown = Meaning { species: u32.max_value(), group: 0, state: :whole }

pub fn Meaning.is_known(self) -> Bool { @species != unknown.species }

data Head { text: [u8; longest], size: u32, meaning: Meaning }

// A slot has the latest head with its hash, so two heads can only push each other out.
pub type Heads { known: List<Head>, slots: List<u16> } where slots.size == 1 << slot_bits
  claim @known.size > 0 and @known[0].size > longest
  claim every head in @known[1..] { 0 < head.size <= longest and head.text[head.size - 1] == ',' }

pub spec data Remembered { head: List<u8>, meaning: Meaning }

// Every head that has been added, even if it has been pushed out since.
pub spec fn Heads.all(self) -> [Remembered] {
  if @known.is_empty() { return [] }
  @known[1..].map(head => Remembered {
    head: head.text[..min(head.size, longest)],
    meaning: head.meaning,
  })
}

// Whether the meaning is unknown, or was added for just these `size` bytes, which end in a comma.
pub spec fn Heads.allows(self, line: [u8], size: Int, meaning: Meaning) -> Bool {
  meaning == unknown
    or (0 < size <= line.size
      and line[size - 1] == ','
      and @all().has(Remembered { head: line[..size], meaning }))
}

pub fn Heads.new() -> Heads {
  claim result.all().is_empty()

  // No head is this long, so the slots can start as zeros.
  unmatched = Head { text: [0; longest], size: longest + 1, meaning: unknown }
  Heads { known: [unmatched], slots: List.filled(1 << slot_bits, 0) }
}

// The hash takes the start of the boat's name, its end, and the species with the start of the
// state. A head has at least 10 bytes.
inline fn slot_of(line: [u8], size: u32) -> Int {
  require line.size == longest, size <= longest

  mixed = line.load_le64(0) *% 0x9e37_79b9_7f4a_7c15
    +% line.load_le64(max(size, 21) - 21) *% 0xc2b2_ae3d_27d4_eb4f
    +% line.load_le64(max(size, 13) - 13) *% 0xd6e8_feb8_6659_fd93
  Int(mixed >> (64 - slot_bits))
}

// Finds what the heads mean, for the lines from `first` on.
pub simd fn Heads.find_all(
  self,
  window: Window,
  first: Size,
  sizes: [u32],
  edit meanings: [Meaning],
) {
  require first + sizes.size <= windows.capacity, meanings.size == sizes.size
  claim every k, size in sizes { @allows(line_start(window, first + k), size, meanings[k]) }

  simd512.enable()
  text = window.bytes[..windows.padded_size]
  ends = window.ends[first..first + sizes.size]
  for k, size in sizes {
    start = Int(ends[k]) + 1
    meanings[k] = @find(text[start..start + longest], size)
  }
}

// `line` has the head's `size` bytes, and then whatever follows them.
pub inline fn Heads.find(self, line: [u8], size: u32) -> Meaning {
  require line.size == longest

  // A line is never given the meaning of a head that differs from its own, even by one byte.
  claim @allows(line, size, result)

  if size > longest { return unknown }
  head = @known[@slots[slot_of(line, size)]]
  same = masks.first_set_bit(masks.bitmask_x64(k => line[k] != head.text[k]))
  prove if head.size == size and same >= size { line[..size] == head.text[..size] }
  if head.size == size and same >= size { head.meaning } else { unknown }
}

pub fn Heads.add(edit self, line: [u8], size: u32, meaning: Meaning) {
  require line.size == longest
  claim @all() == (old self).all()
    or (0 < size <= longest
      and @all() == (old self).all() + [Remembered { head: line[..size], meaning }])

  // Without the comma, the tail's length was only the last digits of its cell.
  if size == 0 or size > longest or line[size - 1] != ',' { return }

  var text = [u8(0); longest]
  text.copy_from(line)
  @slots[slot_of(line, size)] = u16(@known.size)
  @known.push(Head { text, size, meaning })
}

// The `longest` bytes from the start of a line.
pub spec fn line_start(window: Window, number: Int) -> [u8] {
  end = window.ends.get(number) else return []
  window.bytes[end + 1..end + 1 + longest]
}

test "a head is only found by the very same bytes" {
  line = "{"x".repeat(53)},COD,whole,"
  meaning = Meaning { group: 1, species: 0, state: :whole }
  var heads = Heads.new()
  heads.add(line, longest, meaning)
  expect heads.find(line, longest) == meaning

  for at in 0..longest {
    var other = copy line.bytes
    other[at] = 'y'
    expect heads.find(other, longest) == unknown and heads.find(line, u32(at)) == unknown
  }
}
