// What each stage of the SIMD reader has found, byte by byte, and why the general reader's parsers
// then give the same numbers.
part of tails

spec fn byte_of(word: u32, position: Int) -> Int {
  match position {
    0 => word & 0xff
    1 => (word >> 8) & 0xff
    2 => (word >> 16) & 0xff
    else => word >> 24
  }
}

spec fn is_word_at(word: u32, text: [u8], at: Int) -> Bool {
  0 <= at <= text.size - 4
    and byte_of(word, 0) == text[at]
    and byte_of(word, 1) == text[at + 1]
    and byte_of(word, 2) == text[at + 2]
    and byte_of(word, 3) == text[at + 3]
}

spec fn is_digit(byte: Int) -> Bool { '0' <= byte <= '9' }

spec fn digits_at_end(word: u32) -> Int {
  if not is_digit(byte_of(word, 3)) { return 0 }
  if not is_digit(byte_of(word, 2)) { return 1 }
  if not is_digit(byte_of(word, 1)) { return 2 }
  if not is_digit(byte_of(word, 0)) { return 3 }
  4
}

spec fn are_digits(text: [u8], start: Int, end: Int) -> Bool {
  0 <= start <= end <= text.size and every at in start..end { is_digit(text[at]) }
}

// The digit that's `back` places before `end`, or 0 if that's before `start`.
spec fn digit_before(text: [u8], start: Int, end: Int, back: Int) -> Int {
  if 0 <= start <= end - back < text.size { text[end - back] - '0' } else { 0 }
}

// The number in the last four digits.
spec fn low_number(text: [u8], start: Int, end: Int) -> Int {
  digit_before(text, start, end, 1)
    + 10 * digit_before(text, start, end, 2)
    + 100 * digit_before(text, start, end, 3)
    + 1000 * digit_before(text, start, end, 4)
}

spec fn is_number(text: [u8], start: Int, end: Int, number: Int) -> Bool {
  are_digits(text, start, end)
    and 1 <= end - start <= 8
    and number == low_number(text, start, end) + 10_000 * low_number(text, start, end - 4)
}

spec fn is_weight(text: [u8], comma: Int, end: Int, grams: Int) -> Bool {
  comma >= 0 and is_number(text, comma + 1, end, grams) and text[comma] == ',' and grams > 0
}

// The thousandths in up to three digits after a point.
spec fn fraction(text: [u8], point: Int, end: Int) -> Int {
  if not (0 <= point < end <= text.size) { return 0 }
  (if point + 1 < end { 100 * (text[point + 1] - '0') } else { 0 })
    + (if point + 2 < end { 10 * (text[point + 2] - '0') } else { 0 })
    + (if point + 3 < end { text[point + 3] - '0' } else { 0 })
}

spec fn is_degrees(text: [u8], start: Int, point: Int, end: Int, size: Int) -> Bool {
  are_digits(text, start, point)
    and 1 <= point - start <= 2
    and (point == end
      or (are_digits(text, point + 1, end) and text[point] == '.' and end <= point + 4))
    and size == 1000 * low_number(text, start, point) + fraction(text, point, end)
}

spec fn is_unsigned(text: [u8], start: Int, end: Int, size: Int) -> Bool {
  is_degrees(text, start, start + 1, end, size) or is_degrees(text, start, start + 2, end, size)
}

spec fn is_temperature(text: [u8], comma: Int, end: Int, degrees: Int) -> Bool {
  0 <= comma < end - 1
    and end <= text.size
    and text[comma] == ','
    and if text[comma + 1] == '-' {
      is_unsigned(text, comma + 2, end, -degrees)
    } else {
      is_unsigned(text, comma + 1, end, degrees)
    }
}

// The number in two digits, or 100 if they aren't digits.
spec fn pair_at(text: [u8], at: Int) -> Int {
  if 0 <= at < text.size - 1 and is_digit(text[at]) and is_digit(text[at + 1]) {
    10 * (text[at] - '0') + (text[at + 1] - '0')
  } else {
    100
  }
}

spec fn is_zone(text: [u8], at: Int, end: Int, ahead: Int) -> Bool {
  if not (0 <= at < end <= text.size) { return false }
  if end == at + 1 { return text[at] == 'Z' and ahead == 0 }
  seconds = 3600 * pair_at(text, at + 1) + 60 * pair_at(text, at + 4)
  end == at + 6
    and text[at + 3] == ':'
    and pair_at(text, at + 1) < 24
    and pair_at(text, at + 4) < 60
    and ((text[at] == '+' and ahead == seconds) or (text[at] == '-' and ahead == -seconds))
}

// Whether a time of day, such as T23:10:00, is at `at`.
spec fn is_clock(text: [u8], at: Int) -> Bool {
  0 <= at <= text.size - 9
    and text[at] == 'T'
    and text[at + 3] == ':'
    and text[at + 6] == ':'
    and pair_at(text, at + 1) < 24
    and pair_at(text, at + 4) < 60
    and pair_at(text, at + 7) < 60
}

spec fn clock_seconds(text: [u8], at: Int) -> Int {
  3600 * pair_at(text, at + 1) + 60 * pair_at(text, at + 4) + pair_at(text, at + 7)
}

spec fn Month.has_time(self, text: [u8], comma: Int, ahead: Int, age: Int) -> Bool {
  day = pair_at(text, comma + 9)
  is_word_at(@text[0], text, comma)
    and is_word_at(@text[1], text, comma + 4)
    and is_clock(text, comma + 11)
    and text[comma + 8] == '-'
    and 1 <= day <= @days
    and age == @age + ahead - (day - 1) * day_seconds - clock_seconds(text, comma + 11)
}

spec fn Calendar.has_time(self, text: [u8], comma: Int, ahead: Int, age: Int) -> Bool {
  age >= @least_age
    and (@this_month.has_time(text, comma, ahead, age)
      or @last_month.has_time(text, comma, ahead, age))
}

spec fn Month.is_for(self, sale_time: Moment) -> Bool {
  text = ",".bytes + time.date_text(@first_day)
  since = sale_time.micros() - time.epoch_day(@first_day) * 86_400_000_000
  @days == 0
    or (@first_day.day == 1
      and 0 < @first_day.year < 9999
      and @days == time.month_length(@first_day.year, @first_day.month)
      and is_word_at(@text[0], text, 0)
      and is_word_at(@text[1], text, 4)
      and (@age - 1) * 1_000_000 < since <= @age * 1_000_000)
}

// Where a line's text ends, before its LF or CR LF.
pub spec fn text_end(text: [u8], newline: Int) -> Int {
  if text.get(newline - 1) == '\r' { newline - 1 } else { newline }
}

proof fn number_parses(text: [u8], start: Int, end: Int, number: Int) {
  require is_number(text, start, end, number)
  claim text[start..end].parse_digits(10) == number
}

proof fn temperature_parses(text: [u8], comma: Int, end: Int, degrees: Int, cell: Str) {
  require is_temperature(text, comma, end, degrees), cell.bytes == text[comma + 1..end]
  claim parsers.parse_temperature(cell) == degrees

  sign = Int(text[comma + 1] == '-')
  size = if sign == 1 { -degrees } else { degrees }
  point = sign + if is_degrees(text, comma + 1 + sign, comma + 2 + sign, end, size) { 1 } else { 2 }
  degrees_parse(cell, sign, point, size)
}

proof fn degrees_parse(cell: Str, sign: Int, point: Int, size: Int) {
  require 0 <= sign <= 1,
    is_degrees(cell.bytes, sign, point, cell.size, size),
    sign == 0 or cell.bytes[0] == '-'
  claim Thousandths.read(cell) is some(found)
      and found.units == if sign == 1 { -size } else { size } by {
    cases sign
    cases point - sign
    cases cell.size - point
  }
}

proof fn timestamp_parses(cell: [u8], date: time.Date, ahead: Int) {
  require is_clock(cell, 10),
    is_zone(cell, 19, cell.size, ahead),
    time.parsed_date(cell[..10]) == date
  claim time.parsed_timestamp(cell) is some((seconds, nanoseconds, _))
    and nanoseconds == 0
    and seconds == time.epoch_day(date) * day_seconds + clock_seconds(cell, 10) - ahead
}

proof fn date_parses(
  month: Month,
  sale_time: Moment,
  text: [u8],
  comma: Int,
  ahead: Int,
  age: Int,
) {
  require month.is_for(sale_time), month.has_time(text, comma, ahead, age)
  claim text[comma] == ','
    and time.parsed_date(text[comma + 1..comma + 11]) is some(date)
    and 0 < date.year < 9999
    and time.epoch_day(date) == time.epoch_day(month.first_day) + pair_at(text, comma + 9) - 1

  time.date_text_round_trip(month.first_day, [])
}

proof fn time_parses(calendar: Calendar, text: [u8], comma: Int, end: Int, ahead: Int, age: Int) {
  require calendar.has_time(text, comma, ahead, age),
    is_zone(text, comma + 20, end, ahead),
    age <= u32.max_value()
  claim text[comma] == ','
    and parsers.parse_time(text[comma + 1..end]) is some(caught)
    and parsers.age_at(calendar.sale_time, caught) == age

  month = if calendar.this_month.has_time(text, comma, ahead, age) {
    calendar.this_month
  } else {
    calendar.last_month
  }

  date_parses(month, calendar.sale_time, text, comma, ahead, age)
  cell = text[comma + 1..end]
  prove cell[cell.size - 3] is '0'..='9' | ':'
  if time.parsed_date(cell[..10]) is some(date) { timestamp_parses(cell, date, ahead) }
}
