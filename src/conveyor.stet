// The general reader, which says what any line of the conveyor's log means. A damaged line is still
// a fish, so it's returned with whatever could be read, and never stops the sale.
part unquoted

import time
import ./facts { Facts, Fault }
import ./grading { Reading, State }
import ./headers { Column, Header, HeaderError }
import ./landed
import ./names { Names }
import ./parsers { split_cells, unknown_name }
import ./rules { Rules, Species, SpeciesId }
import ./units { Thousandths, WholeGrams }
import ./windows { without_ending }

// Boats are numbered in the order that they first appear in the log.
pub type BoatId = distinct Int

// What a line after the first can be.
pub type Line = blank | repeated_header | different_header | fish(Entry)

pub type Entry = measured(Measured) | misread(Misread)

pub data Measured { line: Int, boat: BoatId, species: SpeciesId, reading: Reading }

pub data Misread {
  line: Int,
  faults: List<Fault>,
  facts: Facts = Facts {},
  whole_grams: WholeGrams? = none,
}

pub type Reader {
  pub readonly auction: Rules,
  pub readonly sale_time: Moment,
  pub readonly header: Header,
  positions: List<Size>,   // Where each Column is among a line's cells.
  cell_starts: List<Int>,  // Scratch space for the fast path.
  species_ids: Map<List<u8>, SpeciesId>,
  pub readonly boats: Names = Names.new(),
}
  claim every code, id in @species_ids {
    @auction.species.get(Int(id)) is some(species) and species.code.bytes == code
  }

  claim every species in @auction.species { @species_ids.has(species.code.bytes) }

  // A column is the one whose heading is exactly its name.
  claim every column: Column {
    @positions.get(Int(column)) is some(at) and @header.cells.get(at) == column.name
  }

pub fn Reader.new(header: [u8], auction: Rules, sale_time: Moment) -> Reader {
  claim if succeeds { result.auction == auction and result.sale_time == sale_time }
  claim if succeeds { split_cells(header) == result.header.cells }

  // A header is refused just if it doesn't have each name exactly once.
  claim succeeds
    == (split_cells(header) is some(cells)
      and every column: Column { cells.count(cell => cell == column.name) == 1 })

  headings = split_cells(header) else fail HeaderError.not_csv
  positions = Column.all.map(column => {
    if headings.count(heading => heading == column.name) > 1 { fail HeaderError.repeated(column) }
    Size(
      headings.find_where(heading => heading == column.name) else fail HeaderError.missing(column)
    )
  })

  prove every column: Column { headings.count(cell => cell == column.name) == 1 } by {
    prove Column.all[Int(column)] == column
    prove headings.count(cell => cell == column.name) >= 1
  }

  var species_ids = Map<List<u8>, SpeciesId>()
  for id: SpeciesId, species in auction.species { species_ids[species.code.bytes] = id }
  cell_starts = List.filled(headings.size + 1, 0)
  Reader {
    auction,
    sale_time,
    header: Header { cells: headings },
    positions,
    cell_starts,
    species_ids,
  }
}

// For fish that don't come straight from a log, so that the header doesn't matter.
pub fn Reader.with_usual_columns(auction: Rules, sale_time: Moment) -> Reader {
  claim result.auction == auction and result.sale_time == sale_time

  header = Column.all.map(column => column.name).join(",")
  Reader(header, auction, sale_time) catch _ { panic("that header has each column once") }
}

// Whether the log has just the seven columns, in the order that Column lists them.
pub fn Reader.has_usual_columns(self) -> Bool {
  @header.cells.size == @positions.size and @positions.is_sorted()
}

// Only this decides what kind a line is. The line has its LF or CR LF, unless it's the log's last.
pub fn Reader.read_line(edit self, line: Int, whole_line: [u8]) -> Line {
  claim @extends(old self)
  claim if result is :fish(:measured(fish)) { @knows(fish) }
  claim (result is :blank) == landed.is_blank(whole_line)
  claim if result is :repeated_header {
    @header.is_repeated_by(without_ending(whole_line)) and not @is_sound(without_ending(whole_line))
  }

  // A different header is a complete line that has all seven names among its cells.
  claim if result is :different_header {
    whole_line.ends_with("\n")
      and split_cells(without_ending(whole_line)) is some(cells)
      and every column in Column.all { cells.any(cell => cell == column.name) }
  }

  // A sound line is never called unreadable, unless it may have been cut short.
  claim if result is :fish(entry) {
    if whole_line.ends_with("\n") or not @needs_line_feed() {
      if @is_sound(without_ending(whole_line)) { entry is :measured(_) }
    } else {
      entry == damaged(line)
    }
  }

  (text, has_line_feed) = (without_ending(whole_line), whole_line.ends_with("\n"))
  if parsers.is_blank(text) { return :blank }

  if headers.may_be_header(text) {
    if @header.is_repeated_by(text) { return :repeated_header }

    // With no line feed, it may be the same header cut short.
    if has_line_feed and headers.is_header(text) { return :different_header }
  }

  may_be_cut = not has_line_feed and @header.can_hide_a_cut()
  :fish(if may_be_cut { damaged(line) } else { @read(line, text) })
}

pub fn damaged(line: Int) -> Entry { :misread(Misread { line, faults: [:damaged_line] }) }

pub fn Reader.read(edit self, line: Int, text: [u8]) -> Entry {
  claim @extends(old self)
  claim if result is :measured(fish) { @knows(fish) }
  claim if @is_sound(text) { result is :measured(_) }

  if @read_unquoted(line, text) is some(fish) { return :measured(fish) }
  @read_any(line, text)
}

fn Reader.read_any(edit self, line: Int, text: [u8]) -> Entry {
  claim @extends(old self)
  claim if result is :measured(fish) { @knows(fish) }
  claim (result is :measured(_)) == @is_sound(text)

  // The ids and the state stand for just what's in the line's own cells.
  claim if result is :measured(fish) {
    split_cells(text, @header.cells.size) is some(cells)
      and @has_names(
        fish,
        cells[@position(:boat)].bytes,
        cells[@position(:species)].bytes,
        cells[@position(:state)].bytes,
      )
  }

  cells = split_cells(text, @header.cells.size) else return damaged(line)

  // With a cell too many or too few, any of them may be in the wrong column.
  if cells.size != @header.cells.size { return damaged(line) }

  boat_name = parsers.parse_name(cells[@position(:boat)])
  species_code = parsers.parse_name(cells[@position(:species)])
  species = @species_ids.get(cells[@position(:species)])
  state = parsers.parse_state(cells[@position(:state)])
  length = parsers.parse_length(cells[@position(:length_mm)])
  grams = parsers.parse_weight(cells[@position(:weight_g)])
  temperature = parsers.parse_temperature(cells[@position(:temp_c)])
  caught = parsers.parse_time(cells[@position(:caught_at)])
  age = if caught is some(moment) { parsers.age_at(@sale_time, moment) } else { none }

  if boat_name is some(name)
      and species is some(id)
      and Reading.of(state, grams, length, temperature, age) is some(reading) {
    return :measured(Measured { line, boat: @boat_id(name), species: id, reading })
  }

  facts = Facts {
    boat: boat_name,
    species_code,
    state,
    length,
    grams,
    temperature,
    age,
    is_caught_after_sale: caught is some(moment) and moment > @sale_time,
  }

  :misread(Misread { line, faults: @faults(facts), whole_grams: @whole_weight(facts), facts })
}

// Reads one cell into its own fact. Returns false if a log couldn't use it.
pub fn Reader.read_cell(self, column: Column, cell: Str, edit fish: Facts) -> Bool {
  match column {
    :boat => fish.boat = parsers.parse_name(cell) else return false
    :species => fish.species_code = if @species_ids.has(cell) { cell } else { return false }
    :state => fish.state = parsers.parse_state(cell) else return false
    :length_mm => fish.length = parsers.parse_length(cell) else return false
    :weight_g => fish.grams = parsers.parse_weight(cell) else return false
    :temp_c => fish.temperature = parsers.parse_temperature(cell) else return false
    :caught_at => fish.age =
      parsers.age_at(@sale_time, parsers.parse_time(cell) else return false) else return false
  }

  true
}

pub fn Reader.faults(self, fish: Facts) -> List<Fault> {
  var faults = List<Fault>()
  if fish.boat is none { faults.push(:boat) }
  if @species_of(fish) is none { faults.push(:species) }
  if fish.state is none { faults.push(:state) }
  if fish.length is none { faults.push(:length) }
  if fish.grams is none { faults.push(:weight) }
  if fish.temperature is none { faults.push(:temperature) }
  if fish.age is none {
    faults.push(if fish.is_caught_after_sale { :caught_after_sale } else { :catch_time })
  }

  faults
}

pub fn Reader.species_of(self, fish: Facts) -> read Species? {
  from self
  claim result == fish.species_in(@auction)

  @auction.species[try @species_ids.get((try fish.species_code).bytes)]
}

fn Reader.position(self, column: Column) -> Size { @positions[Int(column)] }

// Numbers the name if it's new. `unknown_name` can have a number too, though it's no boat.
pub fn Reader.boat_id(edit self, name: Str) -> BoatId {
  claim @extends(old self) and @boats.all().get(Int(result)) == name.bytes

  BoatId(@boats.number(name))
}

// A misread fish was still landed, so it counts toward the whole weight wherever that's known.
pub fn Reader.whole_weight(self, fish: Facts) -> WholeGrams? {
  landed = try fish.grams
  match try fish.state {
    :whole => WholeGrams(landed)
    :gutted => grading.whole_weight(landed, :gutted, (try @species_of(fish)).gutted_to_whole)
  }
}

// The rest of this file defines the words that the claims use.

// Whether this has the earlier reader's rules, and every boat has kept its id.
pub spec fn Reader.extends(self, earlier: Reader) -> Bool {
  @auction == earlier.auction
    and @sale_time == earlier.sale_time
    and @header == earlier.header
    and @positions == earlier.positions
    and earlier.boats.all().is_prefix_of(@boats.all())
}

spec fn Reader.has_names(self, fish: Measured, boat: [u8], code: [u8], state: [u8]) -> Bool {
  @boats.all().get(Int(fish.boat)) == boat
    and names.codes_of(@auction).get(Int(fish.species)) == code
    and fish.reading.state.name.bytes == state
}

// Whether the fish's ids are this reader's, and it weighs something.
pub spec fn Reader.knows(self, fish: Measured) -> Bool {
  0 <= Int(fish.boat) < @boats.all().size
    and 0 <= Int(fish.species) < @auction.species.size
    and fish.reading.grams > 0
}

// Whether the line has a cell for each heading, and they hold what README.md and NOTES.md ask for.
// Only claims use this. It calls none of the cells' parsers below, so a slip in one shows.
fn Reader.is_sound(self, text: [u8]) -> Bool {
  cells = split_cells(text, @header.cells.size) else return false
  if cells.size != @header.cells.size { return false }

  (boat, caught) = (cells[@position(:boat)], cells[@position(:caught_at)].bytes)
  rules.is_name(boat)
    and boat != "?"
    and not boat.contains("\u{fffd}")
    and @auction.species.any(species => species.code == cells[@position(:species)])
    and cells[@position(:state)] is "whole" | "gutted"
    and cells[@position(:length_mm)].bytes.parse_digits(10) is some(1..=30_000)
    and cells[@position(:weight_g)].bytes.parse_digits(10) is some(1..=100_000_000)
    and Thousandths.read(cells[@position(:temp_c)]) is some(degrees)
    and i32.of(degrees.units) is not none
    and caught.get(caught.size - 3) is not some('+' | '-')
    and time.parse(caught) is some(moment)
    and 0 <= @sale_time.micros() - moment.micros() <= Int(u32.max_value()) * 1_000_000
}

spec fn Reader.needs_line_feed(self) -> Bool {
  @header.cells.last() is some("boat" | "species" | "state" | "length_mm" | "weight_g" | "temp_c")
}
