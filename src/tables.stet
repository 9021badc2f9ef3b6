// Lays out the report's tables without keeping their cells. A row is drawn twice: with a Ruler, to
// find how wide the columns are, and then with a Printer.
import unicode

// A row with a longer cell is laid out alone, or one line of junk would widen all the others.
const max_aligned_bytes = 80
const most_columns = 9

// A name as it's shown, and how many columns of a terminal that takes.
pub type Cell { text: Text, width: Size, is_huge: Bool }

pub fn Cell.new(name: Str) -> Cell {
  is_huge = name.size > max_aligned_bytes
  if name.bytes.all(byte => byte is ' '..='~') {
    return Cell { text: name, width: name.size, is_huge }
  }

  // The library cleans and measures a name as it lays it out, so this has it lay out a sample.
  sample = unicode.format_table([[name, "|"], ["", "|"]], [])
  (shown, some(padding)) = sample.cut_text("  |\n") else panic("a table has a line for each row")
  Cell { text: shown, width: padding.trim_suffix("  |\n").size, is_huge }
}

// Each call draws the row's next cell. Names go to the left of a column, and numbers to its right.
pub trait Pen {
  begin_row(edit self, is_aligned: Bool)
  left(edit self, cell: Cell)
  right(edit self, word: Str)
  number(edit self, number: Size)
  kilograms(edit self, grams: Size)
}

pub fn can_align(cell: Cell) -> Bool { not cell.is_huge }

fn digit_count(number: Size) -> Int { u64(max(number, 1)).ilog10() + 1 }

pub type Ruler {
  widths: [Int; most_columns] = [0; most_columns],
  column: Int = 0,
  is_aligned: Bool = true,
}

pub fn Ruler.new() -> Ruler { Ruler {} }

fn Ruler.fit(edit self, width: Int) {
  if @is_aligned { @widths[@column] = max(@widths[@column], width) }
  @column += 1
}

pub Ruler is Pen {
  fn begin_row(edit self, is_aligned: Bool) { (@column, @is_aligned) = (0, is_aligned) }
  fn left(edit self, cell: Cell) { @fit(cell.width) }
  fn right(edit self, word: Str) { @fit(word.size) }
  fn number(edit self, number: Size) { @fit(digit_count(number)) }
  fn kilograms(edit self, grams: Size) { @fit(digit_count(grams / 1000) + 4) }
}

pub type Printer { ruler: Ruler, pub out: List<u8> = [] }

pub fn Printer.new(ruler: Ruler) -> Printer { Printer { ruler } }

// Starts the next column, and returns how much padding a cell of this width needs there.
inline fn Printer.next_column(edit self, width: Int) -> Int {
  column = @ruler.column
  @ruler.column += 1
  if column > 0 { @out.extend("  ") }
  if @ruler.is_aligned { @ruler.widths[column] - width } else { 0 }
}

pub Printer is Pen {
  fn begin_row(edit self, is_aligned: Bool) { @ruler.begin_row(is_aligned) }

  fn left(edit self, cell: Cell) {
    padding = @next_column(cell.width)
    @out.extend(cell.text)
    @out.grow_by(padding, ' ')
  }

  fn right(edit self, word: Str) {
    @out.grow_by(@next_column(word.size), ' ')
    @out.extend(word)
  }

  fn number(edit self, number: Size) {
    @out.grow_by(@next_column(digit_count(number)), ' ')
    @out.extend_number(number, 10)
  }

  fn kilograms(edit self, grams: Size) {
    @out.grow_by(@next_column(digit_count(grams / 1000) + 4), ' ')
    @out.extend_number(grams / 1000, 10)

    // The 1 keeps the zeros that come after it, and then becomes the point.
    point = @out.size
    @out.extend_number(1000 + grams % 1000, 10)
    @out[point] = '.'
  }
}

pub fn Printer.end_row(edit self) { @out.push('\n') }

test "a column is as wide as its widest name on a terminal, apart from a huge one" {
  junk = "x".repeat(81)
  rows = [(Cell("Sjø"), 7), (Cell(junk), 123_456_789), (Cell("福丸"), 12_050)]
  var ruler = Ruler.new()
  for (name, grams) in rows {
    ruler.begin_row(can_align(name))
    ruler.left(name)
    ruler.kilograms(grams)
  }

  var printer = Printer(ruler)
  for (name, grams) in rows {
    printer.begin_row(can_align(name))
    printer.left(name)
    printer.kilograms(grams)
    printer.end_row()
  }

  expect printer.out.utf8_lossy() == "Sjø    0.007\n{junk}  123456.789\n福丸  12.050\n"
}

expect Cell("\u{feff}Ada") == Cell { text: "\u{feff}Ada", width: 3, is_huge: false }
