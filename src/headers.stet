// The log's header, and the columns that it has to name.
import ./parsers { split_cells }
import ./windows

pub type Column = boat | species | state | length_mm | weight_g | temp_c | caught_at

pub data Header { cells: List<Text> }

pub fn Header.is_repeated_by(self, whole_line: [u8]) -> Bool {
  // The claims on a night apply this to lines that the code never gave it.
  claim never panics
  claim terminates

  split_cells(windows.without_ending(whole_line), @cells.size) == @cells
}

// Whether the line is a different header. One with no line feed may be this one, cut short.
pub fn Header.is_contradicted_by(self, whole_line: [u8]) -> Bool {
  whole_line.ends_with("\n")
    and whole_line.has('_')  // These two are quick, and leave few lines to split.
    and Column.all.all(column => whole_line.contains(column.name))
    and split_cells(windows.without_ending(whole_line)) is some(cells)
    and cells != @cells
    and Column.all.all(column => cells.any(cell => cell == column.name))
}

// `different` has the line number of a later header.
pub type HeaderError = absent | not_csv | missing(Column) | repeated(Column) | different(Int)

pub HeaderError is Shown {
  fn text(self) -> Text {
    match self {
      :absent => "the log is empty, and needs at least a header"
      :not_csv => "the header isn't valid CSV"
      :missing(column) => "the header has no column named {column.name}"
      :repeated(column) => "the header has more than one column named {column.name}"
      :different(line) => "line {line} is a header that differs from the first"
    }
  }
}
