// Turns lines of the log into a batch.
import hint
import cpu/simd512
import ./batches { Batch, Group, Held, HeldTotal, max_lines }
import ./conveyor { BoatId, Misread, Reader, unknown_name }
import ./flaws { Flaws }
import ./grading { Reading, State }
import ./heads { Heads, Meaning }
import ./piles { Piles, Waiting }
import ./tails { Calendar, Tails, lines_at_once }
import ./windows { Window }

pub type Sorter {
  reader: Reader,
  pub readonly line_count: Size = 0,
  unknown_codes: Map<Text, u32> = Map(),
  group_ids: Map<(u16, u32, State), u16> = Map(),
  waiting: List<Waiting>,  // by species
  piles: Piles,
  calendar: Calendar,
  heads: Heads = Heads.new(),
}

pub fn Sorter.new(reader: Reader) -> Sorter {
  Sorter {
    reader,
    waiting: List.filled(reader.auction.species.size, Waiting.new()),
    piles: Piles(reader.auction),
    calendar: Calendar(reader.sale_time),
  }
}

pub fn Sorter.add_window(edit self, window: Window) {
  require @line_count + window.line_count <= max_lines

  if not @reader.has_usual_columns() {
    for number in 0..window.line_count { @add_line(window.line(number)) }
    return
  }

  var tails = Tails.new()
  for first in 0..window.line_count by lines_at_once {
    tails.read(window, first, @calendar)
    @add_tails(window, first, tails)
  }
}

// The hot loop. A line whose tail was read and whose head is known needs no more reading.
simd fn Sorter.add_tails(edit self, window: Window, first: Size, tails: Tails) {
  require first < window.line_count, @line_count + window.line_count - first <= max_lines

  simd512.enable()
  count = min(lines_at_once, window.line_count - first)
  first_line = @line_count
  @line_count += count
  for k in 0..count {
    line = u16(first_line + k)
    start = Int(window.ends[first + k]) + 1
    head = window.bytes[start..start + heads.longest]
    if @heads.find(head, tails.head_size[k]) is some(meaning) {
      @add_fish(line, meaning.group, meaning.species, Reading {
        state: meaning.state,
        grams: tails.grams[k],
        length: tails.length[k],
        temperature: tails.temperature[k],
        age: tails.age[k],
      })
    } else {
      hint.cold_path()
      if @read_line(line, window.line(first + k)) is some(meaning) {
        @heads.add(head, tails.head_size[k], meaning)
      }
    }
  }
}

pub fn Sorter.add_line(edit self, text: [u8]) {
  require @line_count < max_lines

  @line_count += 1
  _ = @read_line(u16(@line_count - 1), text)
}

// Returns what the line's head means, if the line is sound.
fn Sorter.read_line(edit self, line: u16, text: [u8]) -> Meaning? {
  hint.no_inline()
  if text.trim().is_empty() { return none }

  match @reader.read(line, text) {
    :measured(fish) => {
      (species, state) = (u32(Int(fish.species)), fish.reading.state)
      group = @group_id(fish.boat, species, state)
      @add_fish(line, group, species, fish.reading)
      Meaning { group, species, state }
    }
    :misread(fish) => {
      @hold_misread(line, fish)
      none
    }
  }
}

inline fn Sorter.add_fish(edit self, line: u16, group: u16, species: Int, reading: Reading) {
  edit waiting = @waiting[species]
  if waiting.add(line, group, reading) {
    @piles.grade(edit waiting, @reader.auction.species[species])
  }
}

fn Sorter.group_id(edit self, boat_id: BoatId, code: u32, state: State) -> u16 {
  boat = u16(Int(boat_id))
  @group_ids.get_or_insert_by((boat, code, state), () => {
    @piles.groups.push(Group { boat, code, state })
    u16(@piles.groups.size - 1)
  })
}

// A fish with no weight adds none, and one that can't be converted adds its landed weight as its
// whole weight.
fn Sorter.hold_misread(edit self, line: u16, fish: Misread) {
  boat = @reader.boat_id(fish.boat else unknown_name)
  group = @group_id(boat, @code_id(fish.species_code else unknown_name), :whole)
  grams = fish.grams else 0
  @piles.hold(
    Held { line, group, flaws: Flaws.of_faults(fish.faults), grams },
    HeldTotal {
      fish: 1,
      grams,
      whole_grams: fish.whole_grams else grams,
      misread: 1,
      unweighed: Int(fish.grams is none),
      unconverted: Int(fish.grams is not none and fish.whole_grams is none),
    },
  )
}

fn Sorter.code_id(edit self, code: Str) -> u32 {
  if @reader.species_id(code) is some(id) { return u32(Int(id)) }
  @unknown_codes.get_or_insert(code, u32(@waiting.size + @unknown_codes.size))
}

pub fn Sorter.finish(take self) -> Batch {
  var piles = take @piles, waiting = take @waiting
  for at, species in @reader.auction.species { piles.grade(edit waiting[at], species) }
  sorted = piles.finish()
  Batch {
    line_count: @line_count,
    boats: @reader.boat_names(),
    unknown_codes: @unknown_codes.keys(),
    groups: take sorted.groups,
    runs: take sorted.runs,
    sold: take sorted.sold,
    held: take sorted.held,
  }
}
