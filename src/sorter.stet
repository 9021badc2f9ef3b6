// Sorts fish into a batch. They come a line at a time, here, or a window of lines at a time, in
// sorter/windowed.stet, or from an earlier inspection list, in sorter/judged.stet.
part sorter/windowed, sorter/judged, proofs/sorter

import ./batches { Batch, max_lines }
import ./boxing { Weighed }
import ./conveyor { BoatId, Line, Measured, Misread, Reader }
import ./facts { Facts }
import ./flaws { Flaws }
import ./grading { Grade, Reading, State }
import ./heads { Heads, Meaning, Remembered }
import ./held { Held, HeldTotal }
import ./judging { Outcome }
import ./landed { Graded, Label, Landed, Ungraded }
import ./names { Names }
import ./parsers { unknown_name }
import ./piles { Piles, Waiting }
import ./register { Register }
import ./rules { Rules }
import ./tails { Calendar, Tails, lines_at_once }
import ./units { WholeGrams }
import ./windows { Window }

pub type Sorter {
  pub readonly reader: Reader,
  pub readonly register: Register,
  different_header: Size? = none,  // the line of the first one
  codes: Names,
  group_ids: Map<(u16, u32, State), u16> = Map(),
  waiting: List<Waiting>,  // by species
  piles: Piles,
  calendar: Calendar,
  heads: Heads = Heads.new(),
}
  claim @register.header == @reader.header

  // Each fish is in its pile, is held, or is waiting to be graded.
  claim every fish: Graded {
    @piles.copies(fish) + waiting_copies(@waiting, fish) == @register.due.count_of(fish)
  }

  // A group's number stands for one boat, code and state, wherever it's kept.
  claim are_labels(@register.labels, @piles.keys(), @reader.boats.all(), @codes.all())
  claim every key, group in @group_ids { @piles.keys().get(group) == key }
  claim every known in @heads.all() { is_meaning(known.meaning, @register.labels, @reader.auction) }

  // A head is remembered for the boat, species and state of a line that began with just its bytes.
  claim every known in @heads.all() {
    was_read(known, @register.labels, @register.read, @register.lines)
  }

  claim @calendar.sale_time == @reader.sale_time
  claim @waiting.size <= heads.unknown.species
  claim are_queues(@waiting, @reader.auction, @register.labels.size)
  claim names.codes_of(@reader.auction).is_prefix_of(@codes.all())
  claim @piles.has_heavy_weights()
    and every species in @reader.auction.species { @piles.has_room_for(species) }

pub fn Sorter.new(reader: Reader, expected_fish: Int = 0) -> Sorter {
  claim result.register.lines.is_empty() and result.reader.header == reader.header
  claim result.register.read.is_empty() and result.reader.auction == reader.auction

  Sorter {
    reader,
    register: Register(proof_only(reader.header)),
    codes: Names.of_species(reader.auction),
    waiting: reader.auction.species.map(species => Waiting(species)),
    piles: Piles(reader.auction, expected_fish),
    calendar: Calendar(reader.sale_time),
  }
}

// Grades the fish of this species that are waiting.
fn Sorter.grade(edit self, species: Size) {
  claim @extends(old self)
    and @register.lines == old @register.lines
    and @register.read == old @register.read
  claim every at, queue in @waiting {
    if at == species or (old @waiting)[at].fish.is_empty() { queue.fish.is_empty() }
  }

  @piles.grade(edit @waiting[species], @reader.auction.species[species])
}

// The line has its LF or CR LF, unless it's the log's last.
pub fn Sorter.add_line(edit self, line: [u8]) {
  claim @register.lines == old @register.lines + [line] and @reader.header == old @reader.header

  _ = @read_line(line)
}

// Returns what the line's head means, if the line is sound.
fn Sorter.read_line(edit self, whole_line: [u8]) -> Meaning? {
  require @register.line_count < max_lines
  claim @register.lines == old @register.lines + [whole_line] and @extends(old self)
  claim if result is some(meaning) { @is_last_meaning(meaning) }

  // The fish is handed on just as the reader gave it.
  claim before Sorter.add_measured(_, given, _) {
    last Reader.read_line returned Line.fish(:measured(given))
  }

  claim before Sorter.hold_misread(_, given, _) {
    last Reader.read_line returned Line.fish(:misread(given))
  }

  match @reader.read_line(@register.line_count, whole_line) {
    :fish(:measured(fish)) => return @add_measured(fish, proof_only(whole_line))
    :fish(:misread(fish)) => @hold_misread(fish, proof_only(whole_line))
    :different_header => @note_different_header(proof_only(whole_line))
    :blank | :repeated_header => @register.skip(proof_only(whole_line))
  }

  none
}

// The log is refused when the batches are joined, since only then is the line's number known.
// Until then an empty fish stands for the line, so that no claim on a batch needs an exception.
fn Sorter.note_different_header(edit self, text: ProofOnly<List<u8>>) {
  proved require not landed.is_blank(text)
  claim @register.lines == old @register.lines + [text] and @extends(old self)

  if @different_header is none { @different_header = @register.line_count }
  @hold(Facts {}, none, Flaws.of_faults([:damaged_line]), text)
}

inline fn Sorter.add_measured(edit self, fish: Measured, text: ProofOnly<List<u8>>) -> Meaning {
  proved require @reader.knows(fish), not landed.is_blank(text)
  claim @register.lines == old @register.lines + [text]
    and @extends(old self)
    and @is_last_meaning(result)
  claim @register.read.last() == place_of_measured(fish, old @register.line_count, old @reader)

  (line, species, state) = (u16(@register.line_count), u32(Int(fish.species)), fish.reading.state)
  spec label = Label {
    boat: @reader.boats.all()[Int(fish.boat)],
    code: @reader.auction.species[species].code.bytes,
    state,
  }

  group = @group_id(fish.boat, species, state, proof_only(label))
  spec due =
    Ungraded { line, group, reading: fish.reading }.graded(@reader.auction.species[species])

  spec before = @waiting
  is_full = @waiting[species].add(line, group, fish.reading)
  proof one_more_waits(before, @waiting, species, due)
  @register.add_fish(proof_only(due), text)
  if is_full { @grade(species) }
  Meaning { group, species, state }
}

fn Sorter.group_id(
  edit self,
  boat_id: BoatId,
  code: u32,
  state: State,
  label: ProofOnly<Label>,
) -> u16 {
  proved require @reader.boats.all().get(Int(boat_id)) == label.boat,
    @codes.all().get(code) == label.code,
    state == label.state
  claim @register.labels.get(result) == label
    and @extends(old self)
    and @register.lines == old @register.lines

  boat = u16(Int(boat_id))
  if @group_ids.get((boat, code, state)) is some(known) { return known }

  group = @piles.add_group(boat, code, state)
  @group_ids[(boat, code, state)] = group
  @register.add_label(label)
  group
}

fn Sorter.group_of(edit self, fish: Facts) -> u16 {
  claim @register.labels.get(result) == Label.of(fish)
    and @extends(old self)
    and @register.lines == old @register.lines

  boat = @reader.boat_id(fish.boat else unknown_name)
  code = @codes.number(fish.species_code else unknown_name)
  @group_id(boat, code, fish.state else :whole, proof_only(Label.of(fish)))
}

fn Sorter.hold_misread(edit self, fish: Misread, text: ProofOnly<List<u8>>) {
  proved require not landed.is_blank(text)
  claim @register.lines == old @register.lines + [text] and @extends(old self)
  claim @register.read.last() == Landed.of(fish.facts, old @register.line_count, none)

  // An unusable cell hides no age or temperature check that the fish is known to fail.
  claim before Sorter.hold(_, facts, _, flaws, _) {
    if facts.species_in(old @reader.auction) is some(species) {
      flaws.shows_known_failures(facts, species)
    }
  }

  @hold(fish.facts, fish.whole_grams, Flaws.of_misread(fish.faults, fish.facts, @reader), text)
}

// Puts the next line's fish on the inspection list.
fn Sorter.hold(
  edit self,
  fish: Facts,
  whole_grams: WholeGrams?,
  flaws: Flaws,
  text: ProofOnly<List<u8>>,
) {
  proved require not landed.is_blank(text)
  claim @register.lines == old @register.lines + [text] and @extends(old self)
  claim @register.read == old @register.read + [Landed.of(fish, old @register.line_count, none)]

  group = @group_of(fish)
  (line, grams) = (u16(@register.line_count), fish.grams else 0)
  spec due = Graded { group, grade: none, fish: Weighed { line, grams } }

  @piles.hold(Held(line, group, flaws, fish), HeldTotal.of(fish.grams, whole_grams, flaws))
  @register.add_fish(proof_only(due), text)
}

pub fn Sorter.finish(take self) -> Batch {
  claim result.lines == old @register.lines and result.header == old @reader.header
  claim result.read == old @register.read

  var last = take self
  for species in 0..last.waiting.size {
    invariant last.register.lines == old @register.lines and last.waiting.size == old @waiting.size
    invariant last.reader.header == old @reader.header and last.register.read == old @register.read
    invariant every at in 0..species { last.waiting[at].fish.is_empty() }

    last.grade(species)
  }

  spec done = last
  prove every fish: Graded { done.piles.copies(fish) == done.register.due.count_of(fish) } by {
    sum_bounds(done.waiting, queue => queue.graded().count_of(fish), 0, 0)
  }

  proof lines_differ(done)
  (line_count, boats, codes) =
    (last.register.line_count, last.reader.boats.list(), last.codes.list())
  Sorter { piles, different_header, .. } = take last
  sorted = piles.finish()
  prove batches.labels_of(sorted.groups, boats, codes) == done.register.labels
  prove done.register.read == done.register.due.map(each => each.landed(done.register.labels))
  proof batches.labels_keep_the_fish(sorted, done.register.due, done.register.labels)
  Batch(
    line_count,
    different_header,
    boats,
    codes,
    sorted,
    proof_only(done.reader.header),
    proof_only(done.register.lines),
    proof_only(done.register.read),
  )
}
