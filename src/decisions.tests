import random
import ./helpers/logs
import ./helpers/samples { demo_reader }

fn decisions_in(file: [u8]) -> Decisions { parse(file, demo_reader()) }

fn refusal_of(file: [u8]) -> Refusal? {
  _ = decisions_in(file) catch e { return e }
  none
}

test "columns are in any order, and cells are split and trimmed like the log's" (seed: u32) {
  var rng = random.new(seed)
  var columns: List<(Text, Text)> = [
    ("line", "07"),
    ("action", "pass"),
    ("freshness", "A"),
    ("note", `firm, "fine" på`),
    ("boat", "Ada"),
    ("species", "COD"),
    ("state", "gutted"),
    ("length_mm", "600"),
    ("weight_g", "2000"),
    ("temp_c", "0"),
    ("caught_at", "2027-01-07T04:00:00Z"),
  ]

  rng.shuffle(edit columns)
  header = logs.respell(edit rng, columns.map(column => column.0))
  row = logs.respell(edit rng, columns.map(column => column.1))
  given = Facts {
    boat: "Ada",
    species_code: "COD",
    state: :gutted,
    length: 600,
    grams: 2000,
    temperature: 0,
    age: 3600,
  }

  expect decisions_in("\n{header}\r\n\u{feff} \t\r\n{row}\n\n")
    == Map.of_pairs([(7, Decision { row: 4, action: :pass("A"), given, note: `firm, "fine" på` })])
}

test "an empty cell gives nothing" {
  expect decisions_in("line,action,boat,freshness,note\n5,condemn, ,\"\",\u{a0}\n")
    == Map.of_pairs([(5, Decision { row: 2, action: :condemn })])
}

test "a file needs a header, has to be UTF-8 and ends in a line feed" {
  expect refusal_of("line,action\n") is none
  for file in ["", "\n", "\u{feff}\r\n \n"] { expect refusal_of(file) == :empty }

  expect refusal_of(concat(["line,action,note\n5,condemn,r", [0xe5], "tten\n"]))
    == :row(2, :not_utf8)
  for last in ["5,condemn", "5,condemn\r", " "] {
    expect refusal_of("line,action\n{last}") == :row(2, :no_line_feed)
  }
}

test "a header needs two columns, and has none that's repeated or unknown" {
  expect refusal_of("action,note\n") == :row(1, :missing_column("line"))
  expect refusal_of("\nline\n") == :row(2, :missing_column("action"))
  expect refusal_of("line,\"action\n") == :row(1, :not_csv)
  for name in logs.usual_headings() + ["line", "action", "freshness", "note"] {
    expect refusal_of("line,action,{name},{name}\n") == :row(1, :repeated_column(name))
    for other in logs.near_misses(name) {
      expect refusal_of("line,action,{other}\n") is some(:row(1, :unknown_column(_)))
    }
  }
}

test "a faulty row is refused by its number" {
  cases: List<(Text, Problem)> = [
    (`6,condemn,,,"soft`, :not_csv),
    ("6,condemn,,", :wrong_cell_count),
    ("6,condemn,,,soft, dull", :wrong_cell_count),
    (",,,,", :no_line_number),
    ("-6,condemn,,,", :no_line_number),
    ("99999999999999999999,condemn,,,", :no_line_number),
    ("line,action,freshness,temp_c,note", :unusable(:temp_c)),
    ("05,condemn,,,", :repeated_line(5)),
    ("6,,,,", :unknown_action),
    ("6,Pass,A,,", :unknown_action),
    ("6,condemned,,,", :unknown_action),
    ("6,condemn,,,a\tb", :unsafe_note),
    ("6,condemn,,,\u{1b}[2J", :unsafe_note),
    ("6,condemn,,,\u{202e}tfos", :unsafe_note),
    ("6,correct,,,probed again", :nothing_corrected),
    ("6,pass,,1,", :missing_freshness),
    ("6,correct,A,1,", :stray_freshness),
    ("6,condemn,A,,", :stray_freshness),
    ("6,pass,A,ERR,", :unusable(:temp_c)),
    ("6,condemn,,ERR,", :unusable(:temp_c)),
  ]

  for (row, problem) in cases {
    expect refusal_of("line,action,freshness,temp_c,note\n5,condemn,,,\n\n{row}\n")
      == :row(4, problem)
  }
}

test "a given cell is refused just if the log couldn't use it" (seed: u32) {
  var rng = random.new(seed), reader = demo_reader()
  sound: List<Text> = ["Ada", "COD", "whole", "600", "2000", "1", "2027-01-07T04:00:00Z"]
  for at, cell in logs.any_cells(edit rng, 1) {
    in_log = (sound[..at] + [cell] + sound[at + 1..]).join(",")
    refusal = refusal_of("line,action,{Column.all[at].name}\n5,correct,{cell}\n")
    expect (refusal is none) == (reader.read(2, in_log) is :measured(_))
  }
}
