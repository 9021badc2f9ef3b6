// Splits a line of CSV, and parses each kind of cell. A parser returns none for an unusable one.
import csv
import time
import unicode
import ./grading { State }
import ./rules
import ./units { AgeSeconds, Grams, Millidegrees, Millimeters, Thousandths }

// What the report shows for a name that couldn't be read, so no boat can be called this.
pub const unknown_name = "?"

// The text has no line ending.
pub inline fn is_blank(text: [u8]) -> Bool {
  (text.strip_prefix("\u{feff}") else text).trim().is_empty()
}

// Each line is split by itself, so that a stray quote can't swallow the fish after it.
pub fn split_cells(text: [u8], most_cells: Int? = none) -> List<Text>? {
  decoded = text.utf8_lossy()
  var parser = csv.reader(decoded, ',')
  rows = parser.read_all(most_cells) catch _ { return none }
  [row] = rows else return none
  row.map(cell => "{unicode.trim(cell)}")
}

// Bytes that aren't UTF-8 have all become U+FFFD by now, which could make two boats look like one.
pub fn parse_name(cell: Str) -> Str? {
  if rules.is_name(cell) and cell != unknown_name and not cell.contains("\u{fffd}") {
    cell
  } else {
    none
  }
}

pub fn parse_state(cell: [u8]) -> State? {
  // A misread fish's whole weight goes by this too.
  claim every state: State { (result == state) == (cell == state.name.bytes) }

  if cell == "whole".bytes { :whole } else if cell == "gutted".bytes { :gutted } else { none }
}

pub fn parse_length(cell: [u8]) -> Millimeters? { Millimeters.of(try parse_measurement(cell)) }
pub fn parse_weight(cell: [u8]) -> Grams? { Grams.of(try parse_measurement(cell)) }

// A sensor that reports 0 didn't measure the fish.
fn parse_measurement(cell: [u8]) -> Int? {
  number = try cell.parse_digits(10)
  if number > 0 { number } else { none }
}

pub fn parse_temperature(cell: Str) -> Millidegrees? { i32.of((try Thousandths.read(cell)).units) }

// The library also takes an offset with no minutes, but +05 may be all that was written of +05:30.
pub fn parse_time(cell: [u8]) -> Moment? {
  // It reads the spellings that the SIMD reader takes, which end as in 00Z or +05:30.
  claim if cell.get(cell.size - 3) is some('0'..='9' | ':') { result == time.parse(cell) }

  if cell.get(cell.size - 3) is some('+' | '-') { none } else { time.parse(cell) }
}

// Rounds up, so that a fish that's a moment past a limit doesn't pass it.
pub fn age_at(sale_time: Moment, caught: Moment) -> AgeSeconds? {
  claim if result is some(age) {
    elapsed = sale_time.micros() - caught.micros()
    elapsed >= 0 and (age - 1) * 1_000_000 < elapsed <= age * 1_000_000
  }

  if caught > sale_time { return none }
  u32.of((sale_time.micros() - caught.micros()).ceil_div(1_000_000))
}
