// Remembers what the heads of recent lines meant. A head is a line's boat, species and state, just
// as they're written, with any quotes or padding and the comma after them.
import masks
import cpu/simd512
import ./grading { State }
import ./windows { Window }

pub const longest = 64
const slot_bits = 13

pub data Meaning { group: u16, species: u32, state: State }

// Its species is out of range.
pub const unknown = Meaning { species: u32.max_value(), group: 0, state: :whole }

pub fn Meaning.is_known(self) -> Bool { @species != unknown.species }

data Head { text: [u8; longest], size: u32, meaning: Meaning }

// A slot has the latest head with its hash, so two heads can only push each other out.
pub type Heads { known: List<Head>, slots: List<u16> } where slots.size == 1 << slot_bits

pub fn Heads.new() -> Heads {
  // No head is this long, so the slots can start as zeros.
  unmatched = Head { text: [0; longest], size: longest + 1, meaning: unknown }
  Heads { known: [unmatched], slots: List.filled(1 << slot_bits, 0) }
}

// The hash takes the start of the boat's name, its end, and the species with the start of the
// state. A head has at least 10 bytes.
inline fn slot_of(line: [u8], size: u32) -> Int {
  require line.size == longest, size <= longest

  mixed = line.load_le64(0) *% 0x9e37_79b9_7f4a_7c15
    +% line.load_le64(max(size, 21) - 21) *% 0xc2b2_ae3d_27d4_eb4f
    +% line.load_le64(max(size, 13) - 13) *% 0xd6e8_feb8_6659_fd93
  Int(mixed >> (64 - slot_bits))
}

// Finds what the heads mean, for the lines from `first` on.
pub simd fn Heads.find_all(
  self,
  window: Window,
  first: Size,
  sizes: [u32],
  edit meanings: [Meaning],
) {
  require first + sizes.size <= windows.capacity, meanings.size == sizes.size

  simd512.enable()
  text = window.bytes[..windows.padded_size]
  ends = window.ends[first..first + sizes.size]
  for k, size in sizes {
    start = Int(ends[k]) + 1
    meanings[k] = @find(text[start..start + longest], size)
  }
}

// `line` has the head's `size` bytes, and then whatever follows them.
pub inline fn Heads.find(self, line: [u8], size: u32) -> Meaning {
  require line.size == longest

  if size > longest { return unknown }
  head = @known[@slots[slot_of(line, size)]]
  same = masks.first_set_bit(masks.bitmask_x64(k => line[k] != head.text[k]))
  if head.size == size and same >= size { head.meaning } else { unknown }
}

pub fn Heads.add(edit self, line: [u8], size: u32, meaning: Meaning) {
  require line.size == longest

  // Without the comma, the tail's length was only the last digits of its cell.
  if size == 0 or size > longest or line[size - 1] != ',' { return }

  var text = [u8(0); longest]
  text.copy_from(line)
  @slots[slot_of(line, size)] = u16(@known.size)
  @known.push(Head { text, size, meaning })
}
