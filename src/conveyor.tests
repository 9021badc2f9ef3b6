import random
import unicode
import ./helpers/logs { quoted }
import ./helpers/samples { demo_rules, header, sale_time }
import ./units { AgeSeconds, Grams, Millidegrees, Millimeters }

const sound_line = "Havbris,COD,gutted,600,2000,-0.5,2027-01-07T04:00:00Z"
const sound = Reading { state: :gutted, grams: 2000, length: 600, temperature: -500, age: 3600 }

fn entry_of(text: [u8], headings: Str = header) -> Entry {
  auction = demo_rules()
  var reader = Reader(headings, auction, sale_time())
  reader.read(2, text)
}

fn reading_of(text: [u8], headings: Str = header) -> Reading? {
  if entry_of(text, headings) is :measured(fish) { fish.reading } else { none }
}

fn faults_after(before: Str, after: [u8]) -> List<Fault> {
  if entry_of(sound_line.bytes.replace(before, after)) is :misread(fish) { fish.faults } else { [] }
}

test "a line may have quotes, spaces and a UTC offset" {
  expect reading_of(sound_line) == sound
  expect reading_of(`"Havbris, Jr", COD ,gutted,"600",2000,-.50,2027-01-07T05:30:00+01:30`) == sound
}

test "an offset needs its minutes, but not its colon" {
  expect reading_of(sound_line.replace("04:00:00Z", "09:30:00+0530")) == sound
  expect faults_after("04:00:00Z", each("05:00:00+01", "01:00:00-03")) == [:catch_time]
}

test "columns are found by name, and others are ignored" {
  headings = "caught_at,belt,temp_c,weight_g,length_mm,state,species,boat"
  expect reading_of("2027-01-07T04:00:00Z,3,-0.5,2000,600,gutted,COD,Havbris", headings) == sound
}

test "a header must name each column once" {
  expect entry_of(sound_line, header.replace("weight_g", "weight_kg")) fails :missing(:weight_g)
  expect entry_of(sound_line, header + ",boat") fails :repeated(:boat)
  expect entry_of(sound_line, `"` + header) fails :not_csv
}

test "a heading that's nearly a column's name is never taken for it" {
  for column in Column.all {
    for other in logs.near_misses(column.name) {
      expect entry_of("9,{sound_line}", "{other},{header}") == entry_of(sound_line)
      expect entry_of("{sound_line},9", "{header},{other}") == entry_of(sound_line)
      expect entry_of(sound_line, header.replace(column.name, other)) fails :missing(_)
    }
  }
}

test "each kind of line is told apart, and a header needs its line feed to differ" {
  var reader = samples.demo_reader()
  ending = each("\n", "\r\n", "\r", "")
  expect reader.read_line(2, "\u{feff} {ending}") == :blank
  expect reader.read_line(2, header + ending) == :repeated_header
  expect reader.read_line(2, sound_line + ending) == :fish(entry_of(sound_line))
  expect reader.read_line(2, "{header},belt{ending}")
    == if ending.ends_with("\n") { Line.different_header } else { :fish(damaged(2)) }

  // A header that isn't valid CSV has no cells.
  spaced = logs.usual_headings().map(name => quoted(name)).join(", ")
  expect reader.read_line(2, spaced + ending) == :fish(damaged(2))
}

test "each cell that can't be used is named" {
  expect faults_after("Havbris", "") == [:boat]
  expect faults_after("Havbris", "?") == [:boat]
  expect faults_after("Havbris", "\u{1b}[2J") == [:boat]
  expect faults_after("Havbris", ['S', 'j', 0xf8]) == [:boat]
  expect faults_after("COD,gutted", "cod,filleted") == [:species, :state]
  for length in ["", "0", "-600", "60.5", "30001"] {
    expect faults_after("600", length) == [:length]
  }

  for weight in ["", "0", "2kg", "100000001", "4294969296", "99999999999999999999"] {
    expect faults_after("2000", weight) == [:weight]
  }

  for degrees in ["", "-", "NaN", "0.0001", "4294967.296"] {
    expect faults_after("-0.5", degrees) == [:temperature]
  }

  expect faults_after("Z", "") == [:catch_time]
  expect faults_after("2027-01-07", "2026-02-29") == [:catch_time]
  expect faults_after("2027", "0001") == [:catch_time]
  expect faults_after("2027", "9999") == [:caught_after_sale]
  expect faults_after("04:00:00", "05:00:00.5") == [:caught_after_sale]
}

test "a cell that's nearly a state or a species' code is never taken for it" {
  // The first line makes the boat known to the fast path.
  var reader = primed_reader(header, sound_line)
  for (cell, word, fault) in [
    ("gutted", "gutted", Fault.state),
    ("gutted", "whole", :state),
    ("COD", "COD", :species),
  ] {
    for other in logs.near_misses(word) {
      expect reader.read(3, sound_line.replace(cell, other)) is :misread(fish)
        and fish.faults == [fault]
        and fish.whole_grams is none
    }
  }
}

test "no cell is trusted if the line can't be lined up with the header" {
  damaged =
    each(sound_line.replace("-0.5", "-0,5"), sound_line.replace("600,", ""), `"` + sound_line)
  expect entry_of(damaged) == :misread(Misread { line: 2, faults: [:damaged_line] })
}

test "a line in the usual order is never graded if it's cut short" (seed: u32) {
  var rng = random.new(seed)
  text = logs.any_cells(edit rng, 20).join(",")
  var reader = primed_reader(header, text)
  for size in 0..text.size { expect reader.read(3, text.bytes[..size]) is :misread(_) }
}

test "a misread fish keeps its other cells, and its whole weight" {
  expect entry_of(sound_line.replace("-0.5", "ERR")) == :misread(Misread {
    line: 2,
    faults: [:temperature],
    facts: Facts {
      boat: "Havbris",
      species_code: "COD",
      state: :gutted,
      length: 600,
      grams: 2000,
      age: 3600,
    },
    whole_grams: 2340,
  })
}

test "an age is rounded up to a whole second" {
  expect reading_of(sound_line.replace("04:00:00", "03:59:59.999"))?.age == 3601
  expect reading_of(sound_line.replace("04:00:00", "05:00:00"))?.age == 0
}

test "a boat keeps its id" {
  auction = demo_rules()
  var reader = Reader(header, auction, sale_time())
  for (name, id) in [("Sjøblomst", 0), ("Sjöblomst", 1), (" Sjøblomst", 0)] {
    expect reader.read(2, sound_line.replace("Havbris", name)) is :measured(fish)
      and fish.boat == BoatId(id)
  }

  expect reader.boats.list() == ["Sjøblomst", "Sjöblomst"]
}

test "a no-break space is no boat's name, and doesn't make another boat" {
  expect faults_after("Havbris", "\u{a0}") == [:boat]
  expect primed_reader(header, sound_line.replace("Havbris", "Havbris\u{a0}")).boats.list()
    == ["Havbris"]
}

// Only the first 65,536 are tried, which include all the spaces.
fn chars_where(is_wanted: fn(Char) -> Bool) -> List<Char> {
  List.filled_by(0x10000, n => u32(n)).filter_map(n => Char.of(n)).filter(is_wanted)
}

test "any space around any cell is dropped" {
  var reader = primed_reader(header, sound_line)
  for space in chars_where(c => c.is_space() and c is not ('\n' | '\r')) {
    padded = sound_line.split(',').map(cell => "{space}{cell}{space}").join(",")
    expect reader.read(3, padded) == reader.read(3, sound_line)
    expect not rules.is_name("COD{space}") and not rules.is_name("{space}COD")
  }
}

test "a name needs a character that can be seen" {
  for c in chars_where(c => c.is_space() or unicode.is_default_ignorable(c)) {
    for name in ["{c}", "{c} {c}"] {
      expect faults_after("Havbris", "\"{name}\"") == [:boat] and not rules.is_name(name)
    }
  }

  // Some scripts need an invisible character inside a word.
  expect faults_after("Havbris", "Hav\u{200c}bris\u{a0}II") == []
}

// The name is tried as a boat's and as a species' code, with and without quotes. Each line is read
// twice, since the second time may take the fast path.
fn expect_usable(name: Str) {
  var auction = demo_rules()
  auction.species[0].code = name
  var reader = Reader(header, auction, sale_time())
  bare = if name.contains(",") or name.contains(`"`) { quoted(name) } else { "{name}" }
  for cell in [bare, bare, quoted(name)] {
    expect reader.read_line(2, sound_line.replace("Havbris,COD", "{cell},{cell}") + "\n")
        is :fish(:measured(fish))
      and fish.reading == sound
  }

  expect reader.boats.list() == [name]
}

test "a name may have any ASCII character that can be seen, in any place" {
  for byte in u8('!')..='~' {
    c = Char(byte)
    for name in ["{c}Ada", "A{c}da", "Ada{c}", "Why {c} Not", "{c}{c}", "{c}"] {
      if name != "?" { expect_usable(name) }
    }
  }
}

test "a name may be in any script, and of any length" {
  usable = chars_where(c => not c.is_unsafe_to_print() and c != '\u{fffd}') + ['🐟', '𩸽']
  for chars in usable.chunks(512) { expect_usable("A{chars.map(c => "{c}").join("")}a") }
  for name in ["Ø", "鱈", "🐟", "Ade\u{301}le", "boat", "caught_at", "whole", "x".repeat(100_000)] {
    expect_usable(name)
  }
}

test "any measurements within the limits are read, under any header" (
  seed: u32,
  length: Millimeters,
  grams: Grams,
  temperature: Millidegrees,
  age: AgeSeconds,
  is_gutted: Bool,
  ignored: Text,
) {
  var rng = random.new(seed)
  headings = logs.any_headings(edit rng)
  (zone, offset) = [("Z", 0m), ("+14:00", 14h), ("-0330", -210m)][rng.below(3)]
  state: State = if is_gutted { :gutted } else { :whole }
  reading = Reading { state, grams: max(grams, 1), length: max(length, 1), temperature, age }
  cells: List<Text> = [
    "Ada",
    "COD",
    state.name,
    "{reading.length}",
    "{reading.grams}",
    "{Thousandths.units(temperature)}",
    "{time.Timestamp.of(sale_time() - 1s * age + offset)}".replace("Z", zone),
  ]

  text = logs.line_under(headings, cells, quoted(ignored.replace("\n", " ")))
  expect reading_of(text, headings.join(",")) == reading
}

test "under any rules, a fish is only graded as the species whose code it has" (code: List<u8>) {
  auction = rules.parse(samples.rules_json.replace("COD", code.utf8_lossy())) catch _ { return }
  var reader = Reader(header, auction, sale_time())
  text = sound_line.bytes.replace("COD", code)
  if reader.read(2, text) is :measured(fish) {
    expect text.contains(reader.auction.species[fish.species].code)
  }
}

// Returns a reader that has already seen this line's boat.
fn primed_reader(headings: Str, text: Str) -> Reader {
  var reader = Reader(headings, demo_rules(), sale_time())
  _ = reader.read(2, text)
  reader
}

test "the fast path takes an unquoted line of any length" {
  for size in 1..=70 {
    text = sound_line.replace("Havbris", "x".repeat(size))
    var reader = primed_reader(header, text)
    expect reader.read_unquoted(3, text)?.reading == sound
  }
}

test "the fast path agrees with the general one, wherever a line is damaged" {
  original = "ignored,{sound_line},ignored"
  var reader = primed_reader("before,{header},after", original)
  bytes = original.bytes
  for at in 0..bytes.size {
    expect reader.read(3, bytes[..at]) == reader.read_any(3, bytes[..at])
    for byte in [u8(','), '"', '\r', '\t', ' ', '0', '9', '-', '.', 'e', 0, 0xff] {
      for replaced in 0..=1 {
        text = concat([bytes[..at], [byte], bytes[at + replaced..]])
        expect reader.read(3, text) == reader.read_any(3, text)
      }
    }
  }
}

test "a line that starts with a byte-order mark is read the same, whatever came before it" {
  var reader = primed_reader(header, sound_line.replace("Havbris", "\"\u{feff}Havbris\""))
  text = "\u{feff}{sound_line}"
  expect reader.read(3, text) == reader.read_any(3, text)
}
