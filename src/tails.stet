// Reads the measurements at the end of many lines at once, one line to a lane. A line's tail is its
// length, weight, temperature and catch time, in that order, and its head is all that's before
// them. Each lane works backward from its newline, four bytes at a time.
//
// Only the usual spellings are read here. Any other line is left to conveyor.stet, which says what
// a line means.
part proofs/tails

import time
import cpu/simd
import cpu/simd512
import ./parsers
import ./units { AgeSeconds, Grams, Millidegrees, Millimeters, Thousandths }
import ./windows { LineEnd, Window, padded_size }

pub const lines_at_once = 128
const lanes = 16

type Line = Int where 0 <= it < lines_at_once

// Where the comma before each cell is. The ranges keep every load inside the window's margin.
type TimeComma = u32 where 36 <= it < 65_536
type TemperatureComma = u32 where 24 <= it < 65_536
type WeightComma = u32 where 12 <= it < 65_536

// `head_size` is 0 for a line that wasn't read, and its other numbers mean nothing.
pub type Tails {
  pub readonly head_size: [u32; lines_at_once] = [0; lines_at_once],
  pub readonly length: [Millimeters; lines_at_once] = [0; lines_at_once],
  pub readonly grams: [Grams; lines_at_once] = [0; lines_at_once],
  pub readonly temperature: [Millidegrees; lines_at_once] = [0; lines_at_once],
  pub readonly age: [AgeSeconds; lines_at_once] = [0; lines_at_once],

  // What each stage of `read` leaves for the next.
  is_read: [u32; lines_at_once] = [0; lines_at_once],
  ahead: [ZoneSeconds; lines_at_once] = [0; lines_at_once],
  time_comma: [TimeComma; lines_at_once] = [36; lines_at_once],
  temperature_comma: [TemperatureComma; lines_at_once] = [24; lines_at_once],
  weight_comma: [WeightComma; lines_at_once] = [12; lines_at_once],
}

pub fn Tails.new() -> Tails { Tails {} }

const day_seconds = 86_400

// A month's dates begin with `text`, after their comma. `age` is that of a fish caught as it began.
data Month { text: [u32; 2], days: u32, age: MonthAge, first_day: ProofOnly<time.Date> }

type MonthAge = i32 where -2 * day_seconds <= it <= 63 * day_seconds

// Catch times are read for the sale's month and the one before. `least_age` is 1 if the sale opens
// between two seconds, since an age that's rounded up to 0 is then a catch after the sale.
pub type Calendar {
  this_month: Month,
  last_month: Month,
  least_age: i32,
  pub readonly sale_time: ProofOnly<Moment>,
}
  claim @this_month.is_for(@sale_time) and @last_month.is_for(@sale_time)
  claim @least_age == Int(@sale_time.micros().floor_mod(1_000_000) != 0)

pub fn Calendar.new(sale_time: Moment) -> Calendar {
  claim result.sale_time == sale_time

  // In some zone, it's already the next day.
  this_month = time.date(sale_time + 24h).with_day(1)
  Calendar {
    this_month: Month(this_month, sale_time),
    last_month: Month(this_month.plus_months(-1) else this_month, sale_time),
    least_age: i32(sale_time.micros().floor_mod(1_000_000) != 0),
    sale_time: proof_only(sale_time),
  }
}

fn Month.new(first_day: time.Date, sale_time: Moment) -> Month {
  claim if first_day.day == 1 { result.is_for(sale_time) }

  // In the first and last years, a zone can take a time out of range, so no day is read.
  if first_day.year is 0 | 9999 {
    return Month { text: [0, 0], days: 0, age: 0, first_day: proof_only(first_day) }
  }

  text = ",{first_day}".bytes
  Month {
    text: [text.load_le32(0), text.load_le32(4)],
    days: u32(first_day.with_day(31).day),
    age: i32((sale_time.micros() - first_day.start_of_day().micros()).ceil_div(1_000_000)),
    first_day: proof_only(first_day),
  }
}

// Whether the rest of the line after its head is four cells, in which the general reader's parsers
// find the numbers of lane `k`.
pub spec fn Tails.agrees(self, k: Int, window: Window, number: Int, sale_time: Moment) -> Bool {
  if not (0 <= k < lines_at_once and 0 <= number < window.line_count) { return false }
  text = window.bytes
  (start, end) = (window.ends[number] + 1 + @head_size[k], text_end(text, window.ends[number + 1]))
  (weight_at, degrees_at, time_at) = (@weight_comma[k], @temperature_comma[k], @time_comma[k])
  start < weight_at < degrees_at < time_at < end
    and text[weight_at] == ','
    and text[degrees_at] == ','
    and text[time_at] == ','
    and parsers.parse_length(text[start..weight_at]) == @length[k]
    and parsers.parse_weight(text[weight_at + 1..degrees_at]) == @grams[k]
    and (every cell: Text {
      if cell.bytes == text[degrees_at + 1..time_at] {
        parsers.parse_temperature(cell) == @temperature[k]
      }
    })
    and parsers.parse_time(text[time_at + 1..end]) is some(caught)
    and parsers.age_at(sale_time, caught) == @age[k]
}

// Reads the tails of the lines from `first` on. Any past the window's last line mean nothing.
//
// Each stage goes over all the lines before the next begins, so that one row's loads needn't wait
// for another's. A loop that did much more than one of these wouldn't be vectorized.
pub simd fn Tails.read(edit self, window: Window, first: Size, calendar: Calendar) {
  require first <= windows.capacity

  // A tail that's read has the numbers that the general reader's parsers find in its cells.
  claim every k in 0..min(window.line_count - first, lines_at_once) {
    @head_size[k] == 0 or @agrees(k, window, first + k, calendar.sale_time)
  }

  simd.enable_gathers()
  simd512.enable()
  text = window.bytes[..padded_size]
  ends = window.ends[first..first + lines_at_once + 1]
  rows = min(window.line_count - first, lines_at_once).ceil_div(lanes)

  @read_zones(text, ends, rows)
  @read_ages(text, calendar, rows)
  @read_temperatures(text, rows)
  @read_weights(text, rows)
  @read_lengths(text, ends, rows)
  prove every k in 0..min(window.line_count - first, lines_at_once) {
    if @head_size[k] != 0 { @agrees(k, window, first + k, calendar.sale_time) }
  } by {
    number_parses(text, ends[k] + 1 + @head_size[k], @weight_comma[k], @length[k])
    number_parses(text, @weight_comma[k] + 1, @temperature_comma[k], @grams[k])
    prove every cell: Text {
      if cell.bytes == text[@temperature_comma[k] + 1..@time_comma[k]] {
        parsers.parse_temperature(cell) == @temperature[k]
      }
    } by {
      temperature_parses(text, @temperature_comma[k], @time_comma[k], @temperature[k], cell)
    }

    time_parses(calendar, text, @time_comma[k], text_end(text, ends[k + 1]), @ahead[k], @age[k])
  }
}

inline fn Tails.read_zones(edit self, text: [u8], ends: [LineEnd], rows: Rows) {
  require text.size == padded_size, ends.size == lines_at_once + 1
  claim every k in 0..rows * lanes {
    if @is_read[k] != 0 {
      is_zone(text, @time_comma[k] + 20, text_end(text, ends[k + 1]), @ahead[k])
    }
  }

  for_each_lane(rows, k => {
    zone = read_zone(text, ends[k + 1])
    (@ahead[k], @time_comma[k], @is_read[k]) = (zone.ahead, zone.comma, u32(zone.is_read))
  })
}

inline fn Tails.read_ages(edit self, text: [u8], calendar: Calendar, rows: Rows) {
  require text.size == padded_size
  claim every k in 0..rows * lanes {
    if @is_read[k] != 0 {
      old @is_read[k] != 0 and calendar.has_time(text, @time_comma[k], @ahead[k], @age[k])
    }
  }

  for_each_lane(rows, k => {
    (age, is_read) = read_age(text, @time_comma[k], @ahead[k], calendar)
    @age[k] = age
    @is_read[k] &= u32(is_read)
  })
}

inline fn Tails.read_temperatures(edit self, text: [u8], rows: Rows) {
  require text.size == padded_size
  claim every k in 0..rows * lanes {
    if @is_read[k] != 0 {
      old @is_read[k] != 0
        and is_temperature(text, @temperature_comma[k], @time_comma[k], @temperature[k])
    }
  }

  for_each_lane(rows, k => {
    cell = read_temperature(text, @time_comma[k])
    (@temperature[k], @temperature_comma[k]) = (cell.value, cell.comma)
    @is_read[k] &= u32(cell.is_read)
  })
}

inline fn Tails.read_weights(edit self, text: [u8], rows: Rows) {
  require text.size == padded_size
  claim every k in 0..rows * lanes {
    if @is_read[k] != 0 {
      old @is_read[k] != 0 and is_weight(text, @weight_comma[k], @temperature_comma[k], @grams[k])
    }
  }

  for_each_lane(rows, k => {
    cell = read_weight(text, @temperature_comma[k])
    (@grams[k], @weight_comma[k]) = (cell.value, cell.comma)
    @is_read[k] &= u32(cell.is_read)
  })
}

// The length has up to four digits, and its comma is checked with the rest of the head.
inline fn Tails.read_lengths(edit self, text: [u8], ends: [LineEnd], rows: Rows) {
  require text.size == padded_size, ends.size == lines_at_once + 1
  claim every k in 0..rows * lanes {
    if @head_size[k] != 0 {
      @is_read[k] != 0
        and @length[k] > 0
        and is_number(text, ends[k] + 1 + @head_size[k], @weight_comma[k], @length[k])
    }
  }

  for_each_lane(rows, k => {
    (length, digit_count) = read_length(text, @weight_comma[k])
    head_size = i32(@weight_comma[k] - digit_count) - i32(ends[k]) - 1
    @length[k] = length
    @head_size[k] = if (@is_read[k] != 0) & (length != 0) { u32(max(head_size, 0)) } else { 0 }
  })
}

type Rows = Int where it <= lines_at_once / lanes

inline fn for_each_lane(rows: Rows, f: fn(Line)) {
  for row in 0..rows {
    for lane in 0..lanes { f(row * lanes + lane) }
  }
}

type ZoneSeconds = i32 where -1_000_000 <= it <= 1_000_000

data Zone { ahead: ZoneSeconds, comma: TimeComma, is_read: Bool }
data TemperatureCell { value: Millidegrees, comma: TemperatureComma, is_read: Bool }
data WeightCell { value: Grams, comma: WeightComma, is_read: Bool }

// In a word, the first byte is the lowest.
inline fn word_before(text: [u8], end: u32) -> u32 {
  require 4 <= end <= text.size
  claim is_word_at(result, text, end - 4)

  text.load_le32(end - 4)
}

const each_byte: u32 = 0x0101_0101
const high_bits: u32 = 0x8080_8080

// The digits at the end of a word, as bytes from 0 to 9, and a mask of the byte before them. That's
// 0 if all four are digits.
data Digits { digits: u32 where it <= 0x0f0f_0f0f, count: u32 where it <= 4, before: u32 }

inline fn last_digits(word: u32) -> Digits {
  claim result.count == digits_at_end(word)
  claim every at in 0..4 {
    byte_of(result.digits, at) == if at >= 4 - result.count { byte_of(word, at) - '0' } else { 0 }
  }

  claim result.before == [0xff00_0000, 0xff_0000, 0xff00, 0xff, 0][result.count]

  bytes = word ^ ('0' * each_byte)
  var others = (((bytes & ~high_bits) + (0x80 - 10) * each_byte) | bytes) & high_bits
  others |= others >> 8
  others |= others >> 16
  rest = (others <<% 1) -% (others >> 7)
  Digits {
    digits: bytes & ~rest & 0x0f0f_0f0f,
    count: u32(rest <= 0xff_ffff) + u32(rest <= 0xffff) + u32(rest <= 0xff) + u32(rest == 0),
    before: rest ^ (rest >> 8),
  }
}

inline fn comes_after(run: Digits, word: u32, byte: u8) -> Bool {
  proved require byte == ',' or byte == '.'
  claim if run.before == [0xff00_0000, 0xff_0000, 0xff00, 0xff, 0][run.count] {
    result == (run.count < 4 and byte_of(word, 3 - run.count) == byte)
  }

  (run.before != 0) & ((word ^ (u32(byte) * each_byte)) & run.before == 0)
}

// Each byte of the result is the number that the digit there makes with the next one.
inline fn pairs(digits: u32) -> u32 {
  claim every at in 0..3 {
    byte_of(result, at) == 10 * (byte_of(digits, at) & 0xf) + (byte_of(digits, at + 1) & 0xf)
  }

  low_bits = digits & 0x0f0f_0f0f
  low_bits * 10 + (low_bits >> 8)
}

inline fn byte_at(word: u32, position: Int) -> u32 {
  require 0 <= position < 4

  (word >> (8 * position)) & 0xff
}

inline fn value(digits: u32) -> u32 {
  claim if every at in 0..4 { byte_of(digits, at) <= 9 } {
    result
      == 1000 * byte_of(digits, 0)
        + 100 * byte_of(digits, 1)
        + 10 * byte_of(digits, 2)
        + byte_of(digits, 3)
  }

  both = pairs(digits)
  byte_at(both, 0) * 100 + byte_at(both, 2)
}

// Returns the number in up to four digits, and how many there are.
inline fn read_length(text: [u8], end: WeightComma) -> (u32, u32) {
  require text.size == padded_size
  claim if result.0 != 0 { is_number(text, end - result.1, end, result.0) }

  run = last_digits(word_before(text, end))
  (value(run.digits), run.count)
}

// Up to seven digits.
inline fn read_weight(text: [u8], end: TemperatureComma) -> WeightCell {
  require text.size == padded_size
  claim if result.is_read { is_weight(text, result.comma, end, result.value) }

  (low_word, high_word) = (word_before(text, end), word_before(text, end - 4))
  (low, high) = (last_digits(low_word), last_digits(high_word))
  is_long = low.before == 0
  grams = value(low.digits) + if is_long { min(value(high.digits), 999) * 10_000 } else { 0 }
  WeightCell {
    value: grams,
    comma: end - low.count - 1 - if is_long { high.count } else { 0 },
    is_read: (grams != 0)
      & (comes_after(low, low_word, ',') | (is_long & comes_after(high, high_word, ','))),
  }
}

// One or two digits, perhaps with a minus sign, and perhaps with a point and up to three more.
inline fn read_temperature(text: [u8], end: TimeComma) -> TemperatureCell {
  require text.size == padded_size
  claim if result.is_read { is_temperature(text, result.comma, end, result.value) }

  last_word = word_before(text, end)
  last = last_digits(last_word)
  has_point = comes_after(last, last_word, '.')
  thousandths = if has_point { value(last.digits >> (24 - 8 * min(last.count, 3))) } else { 0 }

  whole_end = if has_point { end - last.count - 1 } else { end }
  word = word_before(text, whole_end)
  whole = last_digits(word)
  before = if whole.count == 1 { (word >> 8) & 0xffff } else { word & 0xffff }
  is_negative = before == ',' + '-' * 256
  size = i32(byte_at(pairs(whole.digits), 2) * 1000 + thousandths)
  TemperatureCell {
    value: if is_negative { -size } else { size },
    comma: whole_end - whole.count - 1 - u32(is_negative),
    is_read: ((whole.count == 1) | (whole.count == 2)) & (is_negative | (before >> 8 == ',')),
  }
}

// Compares a word with the least and the greatest that each of its bytes can be. It returns each
// byte's distance from the least, and a word in which a high bit is set if any is out of range.
inline fn match_word(word: u32, range: (u32, u32)) -> (u32, u32) {
  (least, greatest) = range
  distances = word ^ least
  (distances, (distances +% (0x7f7f_7f7f ^ least ^ greatest)) | distances)
}

fn word_of(text: Str) -> u32 { text.bytes.load_le32(0) }

const day_range = (word_of("-00T"), word_of("-39T"))
const hour_range = (word_of("00:0"), word_of("29:5"))
const second_range = (word_of("0:00"), word_of("9:59"))
const zone_hour_range = (word_of("\0" + "00:"), word_of("\0" + "29:"))
const zone_minute_range = (word_of("\0\0" + "00"), word_of("\0\0" + "59"))

// The end of a time, which is Z or an offset such as +01:00, and then perhaps a CR.
inline fn read_zone(text: [u8], newline: LineEnd) -> Zone {
  require text.size == padded_size
  claim if result.is_read {
    is_zone(text, result.comma + 20, text_end(text, newline), result.ahead)
  }

  ending = word_before(text, newline)
  has_return = ending >> 24 == '\r'
  last_word = if has_return { ending <<% 8 } else { ending }
  is_utc = last_word >> 24 == 'Z'
  end = u32(newline) - u32(has_return)

  word = word_before(text, end - 2)
  (hours, bad_hour) = match_word(word & ~0xff, zone_hour_range)
  (minutes, bad_minute) = match_word(last_word & ~0xffff, zone_minute_range)
  hour = byte_at(pairs(hours), 1)
  seconds = i32(hour * 3600 + byte_at(pairs(minutes), 2) * 60)
  (is_east, is_west) = (byte_at(word, 0) == '+', byte_at(word, 0) == '-')
  is_offset = ((bad_hour | bad_minute) & high_bits == 0) & (hour < 24) & (is_east | is_west)
  Zone {
    ahead: if is_utc { 0 } else if is_east { seconds } else { -seconds },
    comma: end - if is_utc { 21 } else { 26 },
    is_read: is_utc | is_offset,
  }
}

// A date and time such as 2027-01-06T23:10:00, and the comma before it.
inline fn read_age(
  text: [u8],
  comma: TimeComma,
  ahead: ZoneSeconds,
  calendar: Calendar,
) -> (AgeSeconds, Bool) {
  require text.size == padded_size
  claim if result.1 { calendar.has_time(text, comma, ahead, result.0) }

  (first, second) = (text.load_le32(comma), text.load_le32(comma + 4))
  (this, last) = (calendar.this_month, calendar.last_month)
  is_this_month = (first == this.text[0]) & (second == this.text[1])
  is_last_month = (first == last.text[0]) & (second == last.text[1])
  last_day = if is_this_month { this.days } else if is_last_month { last.days } else { 0 }

  (days, bad_day) = match_word(text.load_le32(comma + 8), day_range)
  (hours, bad_hour) = match_word(text.load_le32(comma + 12), hour_range)
  (seconds, bad_second) = match_word(text.load_le32(comma + 16), second_range)
  day = byte_at(pairs(days), 1)
  hour = byte_at(pairs(hours), 0)
  minute = byte_at(hours, 3) * 10 + byte_at(seconds, 0)
  into_month = ((day * 24 + hour) * 60 + minute) * 60 + byte_at(pairs(seconds), 2)
  age = (if is_this_month { this.age } else { last.age }) + day_seconds + ahead - i32(into_month)

  prove is_word_at(first, text, comma) and is_word_at(second, text, comma + 4)
  prove if bad_day & high_bits == 0 {
    text[comma + 8] == '-' and text[comma + 11] == 'T' and pair_at(text, comma + 9) == day
  }

  prove if bad_hour & high_bits == 0 {
    text[comma + 14] == ':'
      and pair_at(text, comma + 12) == hour
      and text[comma + 15] == '0' + byte_at(hours, 3)
      and byte_at(hours, 3) < 6
  }

  prove if bad_second & high_bits == 0 {
    text[comma + 17] == ':'
      and pair_at(text, comma + 18) == byte_at(pairs(seconds), 2)
      and pair_at(text, comma + 18) < 60
      and text[comma + 16] == '0' + byte_at(seconds, 0)
      and byte_at(seconds, 0) < 10
  }

  prove if (bad_day | bad_hour | bad_second) & high_bits == 0 {
    bad_day & high_bits == 0 and bad_hour & high_bits == 0 and bad_second & high_bits == 0
  }

  is_spelled = (bad_day | bad_hour | bad_second) & high_bits == 0
  exists = (day != 0) & (day <= last_day) & (hour < 24)
  (u32(max(age, 0)), is_spelled & exists & (age >= calendar.least_age))
}
