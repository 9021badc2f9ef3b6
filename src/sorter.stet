// Turns lines of the log into a batch.
import ./batches { Batch, Held, HeldTotal, max_lines }
import ./conveyor { BoatId, Misread, Reader, unknown_name }
import ./flaws { Flaws }
import ./grading { Reading, State }
import ./heads { Heads, Meaning }
import ./names { Names }
import ./piles { Piles, Waiting }
import ./tails { Calendar, Tails, lines_at_once }
import ./windows { Window }

pub type Sorter {
  reader: Reader,
  pub readonly line_count: Size = 0,
  codes: Names,
  group_ids: Map<(u16, u32, State), u16> = Map(),
  waiting: List<Waiting>,  // by species
  piles: Piles,
  calendar: Calendar,
  heads: Heads = Heads.new(),
}

pub fn Sorter.new(reader: Reader, expected_fish: Int = 0) -> Sorter {
  Sorter {
    reader,
    codes: Names.of_species(reader.auction),
    waiting: List.filled(reader.auction.species.size, Waiting.new()),
    piles: Piles(reader.auction, expected_fish),
    calendar: Calendar(reader.sale_time),
  }
}

pub fn Sorter.add_window(edit self, window: Window) {
  require @line_count + window.line_count <= max_lines

  if not @reader.has_usual_columns() {
    for number in 0..window.line_count { @add_line(window.line(number)) }
    return
  }

  var tails = Tails.new(), meanings = [heads.unknown; lines_at_once]
  for first in 0..window.line_count by lines_at_once {
    count = min(lines_at_once, window.line_count - first)
    tails.read(window, first, @calendar)
    @heads.find_all(window, first, tails.head_size[..count], edit meanings[..count])
    @add_lines(window, first, tails, edit meanings[..count])
  }
}

fn Sorter.add_lines(
  edit self,
  window: Window,
  first: Size,
  tails: Tails,
  edit meanings: [Meaning],
) {
  require meanings.size <= lines_at_once, @line_count + meanings.size <= max_lines

  var k: Size = 0
  loop {
    k = add_until_event(edit @waiting, @line_count, tails, meanings, k)
    if k == meanings.size { break }

    meaning = meanings[k]
    if meaning.is_known() {
      @piles.grade(edit @waiting[meaning.species], @reader.auction.species[meaning.species])
    } else {
      // An earlier one of these lines may have just made its head known.
      start = Int(window.ends[first + k]) + 1
      head = window.bytes[start..start + heads.longest]
      meanings[k] = @heads.find(head, tails.head_size[k])
      if meanings[k].is_known() { continue }

      if @read_line(u16(@line_count + k), window.line(first + k)) is some(learned) {
        @heads.add(head, tails.head_size[k], learned)
      }
    }

    k += 1
  }

  @line_count += meanings.size
}

// The hot loop, which calls nothing. It returns the first line from `start` on that fills a block
// or has no meaning yet, or the number of lines if there's none.
fn add_until_event(
  edit waiting: [Waiting],
  first_line: Size,
  tails: Tails,
  meanings: [Meaning],
  start: Size,
) -> Size {
  require meanings.size <= lines_at_once, first_line + meanings.size <= max_lines

  for k in start..meanings.size {
    meaning = meanings[k]

    // An unknown head has a species that's out of range.
    edit queue = waiting.get(meaning.species) else return k
    is_full = queue.add(u16(first_line + k), meaning.group, Reading {
      state: meaning.state,
      grams: tails.grams[k],
      length: tails.length[k],
      temperature: tails.temperature[k],
      age: tails.age[k],
    })

    if is_full { return k }
  }

  meanings.size
}

pub fn Sorter.add_line(edit self, text: [u8]) {
  require @line_count < max_lines

  @line_count += 1
  _ = @read_line(u16(@line_count - 1), text)
}

// Returns what the line's head means, if the line is sound.
fn Sorter.read_line(edit self, line: u16, whole_line: [u8]) -> Meaning? {
  text = windows.without_ending(whole_line)
  if text.trim().is_empty() { return none }

  match @reader.read(line, text) {
    :measured(fish) => {
      (species, state) = (u32(Int(fish.species)), fish.reading.state)
      group = @group_id(fish.boat, species, state)
      @add_fish(line, group, species, fish.reading)
      Meaning { group, species, state }
    }
    :misread(fish) => {
      @hold_misread(line, fish)
      none
    }
  }
}

inline fn Sorter.add_fish(edit self, line: u16, group: u16, species: Int, reading: Reading) {
  edit waiting = @waiting[species]
  if waiting.add(line, group, reading) {
    @piles.grade(edit waiting, @reader.auction.species[species])
  }
}

fn Sorter.group_id(edit self, boat_id: BoatId, code: u32, state: State) -> u16 {
  boat = u16(Int(boat_id))
  @group_ids.get_or_insert_by((boat, code, state), () => @piles.add_group(boat, code, state))
}

// A fish with no weight adds none, and one that can't be converted adds its landed weight as its
// whole weight.
fn Sorter.hold_misread(edit self, line: u16, fish: Misread) {
  boat = @reader.boat_id(fish.boat else unknown_name)
  group = @group_id(boat, @codes.number(fish.species_code else unknown_name), :whole)
  grams = fish.grams else 0
  @piles.hold(
    Held { line, group, flaws: Flaws.of_faults(fish.faults), grams },
    HeldTotal {
      fish: 1,
      grams,
      whole_grams: fish.whole_grams else grams,
      misread: 1,
      unweighed: Int(fish.grams is none),
      unconverted: Int(fish.grams is not none and fish.whole_grams is none),
    },
  )
}

pub fn Sorter.finish(take self) -> Batch {
  var piles = take @piles, waiting = take @waiting
  for at, species in @reader.auction.species { piles.grade(edit waiting[at], species) }
  sorted = piles.finish()
  Batch {
    line_count: @line_count,
    boats: @reader.boats.list(),
    codes: @codes.list(),
    groups: take sorted.groups,
    sold: take sorted.sold,
    held: take sorted.held,
  }
}
