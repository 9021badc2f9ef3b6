// The general reader's fast path, which finds a line's cells by its commas alone.
part of conveyor

import masks

// Under any columns, this takes a sound line with no quotes or padding, from a boat that's been
// seen before, and leaves any other to `read_any`. It allocates nothing.
fn Reader.read_unquoted(edit self, line: Int, text: [u8]) -> Measured? {
  claim @extends(old self)
  claim if result is some(fish) { @knows(fish) }
  claim if result is some(fish) {
    cells = Cells { text, starts: @cell_starts, positions: @positions }
    @has_names(fish, cells.get(:boat), cells.get(:species), cells.get(:state))
  }

  // The CSV parser drops a byte-order mark, so here it mustn't be taken for part of a name.
  if text.starts_with("\u{feff}") or not find_cell_starts(text, edit @cell_starts) { return none }

  cells = Cells { text, starts: @cell_starts, positions: @positions }
  reading = Reading {
    state: try parsers.parse_state(cells.get(:state)),
    grams: try parsers.parse_weight(cells.get(:weight_g)),
    length: try parsers.parse_length(cells.get(:length_mm)),
    temperature: try parsers.parse_temperature(try cells.get(:temp_c).utf8()),
    age: try parsers.age_at(@sale_time, try parsers.parse_time(cells.get(:caught_at))),
  }

  if cells.get(:boat) == unknown_name.bytes { return none }
  boat = BoatId(try @boats.find(cells.get(:boat)))
  Measured { line, boat, species: try @species_ids.get(cells.get(:species)), reading }
}

data Cells { text: [u8], starts: [Int], positions: [Size] }

inline fn Cells.get(self, column: Column) -> [u8] {
  position = @positions[Int(column)]
  @text[@starts[position]..@starts[position + 1] - 1]
}

const window = 32

// Finds where each cell starts, and where one more would if the line ended in a comma. Returns
// false if the line has another number of cells, needs a real CSV parser or is too short for a
// fish.
simd fn find_cell_starts(text: [u8], edit starts: [Int]) -> Bool {
  if text.size < window { return false }

  starts[0] = 0
  var found = 1
  for done in 0..text.size by window {
    // The last window overlaps the one before, so that it doesn't read past the line.
    at = min(done, text.size - window)
    bytes = text[at..at + window]
    if masks.bitmask_x32(k => (bytes[k] == '"') | (bytes[k] == '\r')) != 0 { return false }

    var commas = u64(masks.bitmask_x32(k => bytes[k] == ',')) >> (done - at)
    while commas != 0 {
      if found == starts.size { return false }
      starts[found] = done + masks.first_set_bit(commas) + 1
      found += 1
      commas = masks.clear_first_set_bit(commas)
    }
  }

  if found != starts.size - 1 { return false }
  starts[found] = text.size + 1
  true
}
