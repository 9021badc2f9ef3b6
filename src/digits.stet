// Writes whole numbers into a buffer, eight digits at a time.

// The most that `put` touches, which can be more than the number takes.
pub const most_bytes = 24

const eight_digits = 100_000_000
const ascii_zeros: u64 = 0x3030_3030_3030_3030

// Each number's four digits, as bytes from 0 to 9, with the first in the lowest byte.
const quads: List<u32> = List.filled_by(10_000, n => {
  u32(n / 1000 + ((n / 100 % 10) << 8) + ((n / 10 % 10) << 16) + ((n % 10) << 24))
})

inline fn spread(number: u32) -> u64 {
  require number < eight_digits

  high = number / 10_000
  u64(quads[high]) | (u64(quads[number - high * 10_000]) << 32)
}

// Writes the number at `at`, and returns where it ends. The bytes after that may be changed too.
pub inline fn put(edit out: [u8], at: Size, number: Size) -> Size {
  if number >= eight_digits { return put_long(edit out, at, number) }

  digits = spread(u32(number))
  zeros = (digits | (1 << 56)).trailing_zeros() / 8
  out.store_le64(at, (digits | ascii_zeros) >> (zeros * 8))
  at + 8 - zeros
}

fn put_long(edit out: [u8], at: Size, number: Size) -> Size {
  text = "{number}"
  out[at..at + text.size].copy_from(text)
  at + text.size
}

test "a number is written as a string would have it" (seed: u32) {
  power = 10.pow(each(0..17))
  number = Size(each(power - 1, power, seed % power))
  var out = [u8(0); most_bytes + 1]
  end = put(edit out, 1, number)
  expect out[1..end] == "{number}".bytes
}
