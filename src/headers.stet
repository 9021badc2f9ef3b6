// The log's header, and the columns that it has to name.
import ./parsers { split_cells }

pub type Column = boat | species | state | length_mm | weight_g | temp_c | caught_at

pub data Header { cells: List<Text> }

// Whether a cut in the last cell can change what a line says, and leave it readable. No catch time
// is readable once it's cut, and a cut in an earlier cell leaves too few of them.
pub fn Header.can_hide_a_cut(self) -> Bool {
  Column.from_name(@cells[@cells.size - 1]) is some(last) and last != :caught_at
}

// Here and below, the text is a line without its ending.
pub fn Header.is_repeated_by(self, text: [u8]) -> Bool {
  // The claims on a night apply this to lines that the code never gave it.
  claim never panics
  claim terminates

  split_cells(text, @cells.size) == @cells
}

pub fn is_header(text: [u8]) -> Bool {
  split_cells(text) is some(cells)
    and Column.all.all(column => cells.any(cell => cell == column.name))
}

// Rules out nearly every fish without splitting its line. Looking for the `_` is quickest.
pub inline fn may_be_header(text: [u8]) -> Bool {
  text.has('_') and Column.all.all(column => text.contains(column.name))
}

// `different` has the line number of a later header.
pub type HeaderError = absent | not_csv | missing(Column) | repeated(Column) | different(Int)

pub HeaderError is Shown {
  fn text(self) -> Text {
    match self {
      :absent => "the log is empty, and needs at least a header"
      :not_csv => "the header isn't valid CSV"
      :missing(column) => "the header has no column named {column.name}"
      :repeated(column) => "the header has more than one column named {column.name}"
      :different(line) => "line {line} is a header that differs from the first"
    }
  }
}
