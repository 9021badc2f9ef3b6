// Reads the inspector's decisions: a CSV file with a header, and then one fish on each line. Unlike
// the log, it's refused for any fault, since the person who wrote it can mend it.
import ./conveyor { Reader }
import ./facts { Facts }
import ./headers { Column }
import ./parsers

// `pass` has the name of the freshness grade that the inspector gave.
pub type Action = correct | pass(Text) | condemn

pub table Action.word(self) -> Str {
  :correct => "correct"
  :pass(_) => "pass"
  :condemn => "condemn"
}

// A row is known by its line number in the decisions' file, and a fish by its line in the log.
pub data Decision { row: Int, action: Action, given: Facts = Facts {}, note: Text = "" }

// By the fish's line, in the file's order.
pub type Decisions = Map<Int, Decision>

pub type Problem =
  | not_utf8
  | no_line_feed
  | not_csv
  | missing_column(Text)
  | repeated_column(Text)
  | unknown_column(Text)
  | wrong_cell_count
  | no_line_number
  | repeated_line(Int)
  | not_inspected(Int)
  | unknown_action
  | unsafe_note
  | unusable(Column)
  | nothing_corrected
  | missing_freshness
  | stray_freshness
  | unknown_freshness

pub type Refusal = empty | row(Int, Problem)

pub Refusal is Shown {
  fn text(self) -> Text {
    :row(row, problem) = self else return "the file is empty, and needs at least a header"
    "line {row}: {problem.message()}"
  }
}

fn Problem.message(self) -> Text {
  match self {
    :not_utf8 => "it isn't UTF-8"
    :no_line_feed => "it doesn't end in a line feed, so it may have been cut off"
    :not_csv => "it isn't valid CSV"
    :missing_column(name) => "the header has no column named {name}"
    :repeated_column(name) => "the header has more than one column named {name}"
    :unknown_column(name) => "the header has an unknown column, \"{name}\""
    :wrong_cell_count => "it doesn't have one cell for each column"
    :no_line_number => "it doesn't give a fish's line number"
    :repeated_line(line) => "the log's line {line} already has a decision"
    :not_inspected(line) => "the log's line {line} isn't on the inspection list"
    :unknown_action => "the action must be correct, pass or condemn"
    :unsafe_note => "the note has a control character"
    :unusable(column) => "its {column.name} couldn't be used in the log"
    :nothing_corrected => "a correction needs one of the log's seven cells"
    :missing_freshness => "a pass needs a freshness"
    :stray_freshness => "only a pass may have a freshness"
    :unknown_freshness => "the freshness isn't a grade of the fish's species"
  }
}

// What a column holds.
type Heading = line | action | freshness | note | log(Column)

// Whether each decision suits its fish isn't known until the log is read.
pub fn parse(file: [u8], reader: Reader) -> Decisions {
  lines = file.lines()
  if not file.is_empty() and not file.ends_with("\n") {
    fail Refusal.row(lines.size, :no_line_feed)
  }

  header_at = lines.find_where(text => not parsers.is_blank(text)) else fail Refusal.empty
  headings = parse_header(lines[header_at]) catch e { fail Refusal.row(header_at + 1, e) }

  var all: Decisions = Map()
  for at, text in lines {
    if at <= header_at or parsers.is_blank(text) { continue }

    row = at + 1
    (line, decision) = parse_row(row, text, headings, reader) catch e { fail Refusal.row(row, e) }
    if all.has(line) { fail Refusal.row(row, :repeated_line(line)) }
    all[line] = decision
  }

  all
}

fn split(text: [u8]) -> List<Text> {
  if text.utf8() is none { fail Problem.not_utf8 }
  parsers.split_cells(text) else fail Problem.not_csv
}

fn parse_header(text: [u8]) -> List<Heading> {
  var headings = List<Heading>()
  for name in split(text) {
    heading: Heading = match name {
      "line" => :line
      "action" => :action
      "freshness" => :freshness
      "note" => :note
      else => :log(Column.from_name(name) else fail Problem.unknown_column(name))
    }

    if headings.has(heading) { fail Problem.repeated_column(name) }
    headings.push(heading)
  }

  if not headings.has(:line) { fail Problem.missing_column("line") }
  if not headings.has(:action) { fail Problem.missing_column("action") }
  headings
}

// Returns the fish's line too.
fn parse_row(row: Int, text: [u8], headings: [Heading], reader: Reader) -> (Int, Decision) {
  cells = split(text)
  if cells.size != headings.size { fail Problem.wrong_cell_count }

  var number = "", word = "", freshness = "", note = "", given = Facts {}
  for at, cell in take cells {
    if cell.is_empty() { continue }
    match headings[at] {
      :line => number = cell
      :action => word = cell
      :freshness => freshness = cell
      :note => note = cell
      :log(column) => if not reader.read_cell(column, cell, edit given) {
        fail Problem.unusable(column)
      }
    }
  }

  line = number.parse_digits(10) else fail Problem.no_line_number
  action = parse_action(word, freshness)
  if action is :correct and given == Facts {} { fail Problem.nothing_corrected }
  if note.chars.any(c => c.is_unsafe_to_print()) { fail Problem.unsafe_note }
  (line, Decision { row, action, given, note })
}

fn parse_action(word: Str, freshness: Str) -> Action {
  // No fish is sold on a word that only resembles an action, or at a grade that wasn't given.
  claim succeeds
    == if freshness.is_empty() { word is "correct" | "condemn" } else { word == "pass" }
  claim if succeeds {
    result.word() == word and if result is :pass(grade) { grade == freshness }
  }

  match word {
    "pass" if freshness.is_empty() => fail Problem.missing_freshness
    "correct" | "condemn" if not freshness.is_empty() => fail Problem.stray_freshness
    "correct" => :correct
    "pass" => :pass(freshness)
    "condemn" => :condemn
    else => fail Problem.unknown_action
  }
}
