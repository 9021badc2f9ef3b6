// Makes up logs for the demo's species, with every kind of line that a conveyor could write.
import random { Rng }
import time
import ./samples

const usual_boats: List<Text> = ["Ada", "Havbris", "Sjøblomst", `"Girl Rona, Wick"`]

const odd_boats: List<Text> = [
  "",
  "?",
  " Ada ",
  `"Ada"`,
  `"The ""Ada"""`,
  `"Ada`,
  "第八福丸",
  "Ade\u{301}le",
  "\u{feff}Ada",
  "Pride of the North Sea and of the Norwegian Sea too",
  "Pride of the North Sea 1, of Wick",
  "Pride of the 1st North Sea Line",
  "Pride of the 2nd North Sea Line",
  "x".repeat(80),
  "x".repeat(81),
  "A\tb",
]

const odd_codes: List<Text> = [
  "",
  "?",
  "Total",
  "cod",
  "LIN",
  " COD",
  `"MAC"`,
  "鱈",
  "y".repeat(81),
]

const odd_states: List<Text> = ["", "Whole", "gutted ", `"whole"`, "gutted head off"]

const odd_numbers: List<Text> = [
  "",
  "0",
  "0000",
  "7",
  "0600",
  "00600",
  "9999",
  "10000",
  "30001",
  "65535",
  "65536",
  "99999999",
  "100000000",
  "100000001",
  "+600",
  "-600",
  " 600",
  "6.5",
  "6x0",
  `"600"`,
]

const odd_degrees: List<Text> = [
  "", "-", ".", "0", "-0", "1", "+1", "-1.5", "-1.501", "2.001", "2.0000", "2.0001", ".5", "-.5",
  "1.", "12.25", "-99.9", "9999.999", "-9999.999", "12345.6", "1e0", "--1", "1.2.3", "1-2", "ERR",
]

const odd_times: List<Text> = [
  "",
  "2027-01-07T05:00:00Z",
  "2027-01-07T05:00:01Z",
  "2027-01-07T04:59:59.5Z",
  "2027-01-07t04:00:00z",
  "2027-01-07 04:00:00Z",
  "2027-01-07T04:00:00+01",
  "2027-01-07T04:00:00",
  "2026-12-31T23:59:60Z",
  "2026-12-31T23:59:59-23:59",
  "2027-01-08T04:00:00+23:59",
  "2027-01-06T04:00:00+24:00",
  "2027-01-06T04:00:00+00:60",
  "2027-01-06T24:00:00Z",
  "2027-01-00T04:00:00Z",
  "2026-12-32T04:00:00Z",
  "2026-11-30T04:00:00Z",
  "1800-01-01T00:00:00Z",
]

pub fn pick(edit rng: Rng, choices: [Text]) -> Text { choices[rng.below(choices.size)] }

fn catch_time(edit rng: Rng, sale_time: Moment) -> Text {
  age = if rng.below(2) == 0 { 12h * rng.below(8) } else { 1s * rng.below(250_000) }
  since = if rng.below(4) == 0 { sale_time } else { Moment.from_seconds(sale_time.seconds()) }
  (zone, offset) = [("Z", 0m), ("+01:00", 1h), ("-03:30", -210m)][rng.below(3)]
  "{time.Timestamp.of(since - age + offset)}".replace("Z", zone)
}

// Returns the cells in the order of `samples.header`. About one cell in `rarity` is odd.
pub fn any_cells(
  edit rng: Rng,
  rarity: Int,
  sale_time: Moment = samples.sale_time(),
) -> List<Text> {
  centimeters = if rng.below(30) == 0 { 190 } else { 20 + rng.below(80) }
  tenths = rng.below(70) - 17
  var cells: List<Text> = [
    pick(edit rng, usual_boats),
    pick(edit rng, ["COD", "COD", "PLE", "MAC"]),
    pick(edit rng, ["whole", "gutted"]),
    "{centimeters * 10}",
    "{centimeters.pow(3) * (55 + rng.below(90)) / 10_000}",
    (F64(tenths) / 10.0).to_fixed(1),
    catch_time(edit rng, sale_time),
  ]

  odd = [odd_boats, odd_codes, odd_states, odd_numbers, odd_numbers, odd_degrees, odd_times]
  for at, choices in odd {
    if rng.below(rarity) == 0 { cells[at] = pick(edit rng, choices) }
  }

  cells
}

// Now and then the line is blank or cut short, or has a wrong byte.
pub fn damage(edit rng: Rng, rarity: Int, line: Str) -> List<u8> {
  var bytes = copy line.bytes
  if rng.below(rarity) != 0 { return bytes }

  at = rng.below(bytes.size)
  wrong = [u8(','), '"', '\r', ' ', '0', '9', '/', ':', '-', '.', 'Z', 0, 0xb0, 0xff]
  match rng.below(4) {
    0 => bytes.truncate(at * rng.below(2))
    1 => bytes.insert(at, wrong[rng.below(wrong.size)])
    2 => _ = bytes.remove(at)
    else => bytes[at] = wrong[rng.below(wrong.size)]
  }

  bytes
}

pub fn any_lines(seed: u32, count: Int, sale_time: Moment = samples.sale_time()) -> List<List<u8>> {
  var rng = random.new(seed)
  rarity = [4, 20, 300][rng.below(3)]
  List.filled_by(count, _ => {
    line = any_cells(edit rng, rarity, sale_time).join(",")
    damage(edit rng, rarity, line)
  })
}

pub fn usual_headings() -> List<Text> { samples.header.split(',').map(name => "{name}") }

// Returns the seven columns in any order, and up to two that are ignored.
pub fn any_headings(edit rng: Rng) -> List<Text> {
  var headings = usual_headings()
  for _ in 0..rng.below(3) { headings.push(pick(edit rng, ["belt", "note", ""])) }
  rng.shuffle(edit headings)
  headings
}

// Returns the cells of a line that has the seven names, and doesn't repeat these headings.
pub fn other_headings(edit rng: Rng, headings: [Text]) -> List<Text> {
  var cells = copy headings
  while cells == headings {
    match rng.below(4) {
      0 => cells.swap(rng.below(cells.size), rng.below(cells.size))
      1 => cells.insert(rng.below(cells.size + 1), pick(edit rng, ["", "boat", `a, "b"`]))
      2 => cells.retain(name => usual_headings().has(name))
      else => cells = any_headings(edit rng)
    }
  }

  cells
}

// Words that a lax comparison could take for this one.
pub fn near_misses(word: Str) -> List<Text> {
  var words: List<Text> = [
    "{word}_gross",
    "{word} head off",
    "{word}s",
    "{word}2",
    "{word}.",
    "{word}\u{200b}",
    "net_{word}",
    "not {word}",
    "un{word}",
    "{word}{word}",
    "{word[..1]} {word[1..]}",
    word.upper_ascii(),
    word[..1].upper_ascii() + word[1..],
    word.replace("_", " "),
    word.replace("_", ""),
  ]

  for at in 0..word.size {
    words += ["{word[..at]}", "{word[at..]}", "{word[..at]}x{word[at + 1..]}"]
  }

  words.filter(other => other != word)
}

pub fn quoted(cell: Str) -> Text { `"` + cell.replace(`"`, `""`) + `"` }

// Writes the cells as any program might: with or without quotes, spaces and a byte-order mark.
pub fn respell(edit rng: Rng, cells: [Text]) -> Text {
  spaces: List<Text> = ["", "", " ", "\t", "\u{a0}"]
  mark = pick(edit rng, ["", "\u{feff}"])
  mark
    + cells
      .map(cell => {
        padded = pick(edit rng, spaces) + cell + pick(edit rng, spaces)
        needs_quotes = cell.contains(",") or cell.contains(`"`)
        if needs_quotes or rng.below(3) == 0 { quoted(padded) } else { padded }
      })
      .join(",")
}

// Makes a line for these headings, from cells in the order of `samples.header`.
pub fn line_under(headings: [Text], cells: [Text], ignored: Str = "12") -> Text {
  usual = usual_headings()
  headings.map(name => if usual.find(name) is some(at) { cells[at] } else { "{ignored}" }).join(",")
}
