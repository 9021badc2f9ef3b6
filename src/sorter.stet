// Turns lines of the log into a batch.
part proofs/sorter

import ./batches { Batch, max_lines }
import ./boxing { Weighed }
import ./conveyor { BoatId, Line, Misread, Reader }
import ./facts { Facts }
import ./flaws { Flaws }
import ./grading { Grade, Reading, State }
import ./heads { Heads, Meaning, Remembered }
import ./held { Held, HeldTotal }
import ./judging { Outcome }
import ./landed { Graded, Label, Landed, Ungraded }
import ./names { Names }
import ./parsers { unknown_name }
import ./piles { Piles, Waiting }
import ./register { Register }
import ./rules { Rules }
import ./tails { Calendar, Tails, lines_at_once }
import ./units { WholeGrams }
import ./windows { Window }

pub type Sorter {
  pub readonly reader: Reader,
  pub readonly register: Register,
  different_header: Size? = none,  // the line of the first one
  codes: Names,
  group_ids: Map<(u16, u32, State), u16> = Map(),
  waiting: List<Waiting>,  // by species
  piles: Piles,
  calendar: Calendar,
  heads: Heads = Heads.new(),
}
  claim @register.header == @reader.header

  // Each fish is in its pile, is held, or is waiting to be graded.
  claim every fish: Graded {
    @piles.copies(fish) + waiting_copies(@waiting, fish) == @register.due.count_of(fish)
  }

  // A group's number stands for one boat, code and state, wherever it's kept.
  claim are_labels(@register.labels, @piles.keys(), @reader.boats.all(), @codes.all())
  claim every key, group in @group_ids { @piles.keys().get(group) == key }
  claim every known in @heads.all() { is_meaning(known.meaning, @register.labels, @reader.auction) }

  // A head is remembered for the boat, species and state of a line that began with just its bytes.
  claim every known in @heads.all() {
    was_read(known, @register.labels, @register.read, @register.lines)
  }

  claim @calendar.sale_time == @reader.sale_time
  claim @waiting.size <= heads.unknown.species
  claim are_queues(@waiting, @reader.auction, @register.labels.size)
  claim names.codes_of(@reader.auction).is_prefix_of(@codes.all())
  claim @piles.has_heavy_weights()
    and every species in @reader.auction.species { @piles.has_room_for(species) }

pub fn Sorter.new(reader: Reader, expected_fish: Int = 0) -> Sorter {
  claim result.register.lines.is_empty() and result.reader.header == reader.header
  claim result.register.read.is_empty() and result.reader.auction == reader.auction

  Sorter {
    reader,
    register: Register(proof_only(reader.header)),
    codes: Names.of_species(reader.auction),
    waiting: reader.auction.species.map(species => Waiting(species)),
    piles: Piles(reader.auction, expected_fish),
    calendar: Calendar(reader.sale_time),
  }
}

pub fn Sorter.add_window(edit self, window: Window) {
  require @register.line_count + window.line_count <= max_lines
  claim @register.lines == old @register.lines + window.lines(0, window.line_count)
  claim @reader.header == old @reader.header

  if not @reader.has_usual_columns() {
    for number in 0..window.line_count {
      invariant @register.lines == old @register.lines + window.lines(0, number)

      @add_line(window.line(number))
    }

    return
  }

  var tails = Tails.new(), meanings = [heads.unknown; lines_at_once]
  for turn in 0..window.line_count.ceil_div(lines_at_once) {
    invariant @register.lines
      == old @register.lines + window.lines(0, min(turn * lines_at_once, window.line_count))

    first = turn * lines_at_once
    count = min(lines_at_once, window.line_count - first)
    tails.read(window, first, @calendar)
    @heads.find_all(window, first, tails.head_size[..count], edit meanings[..count])
    prove every k in 0..count { @can_take(window, first, tails, k, meanings[k]) } by {
      found_line_is_sound(self, window, first, tails, k, meanings[k])
    }

    @add_lines(window, first, tails, edit meanings[..count])
    prove window.lines(0, first + count)
      == window.lines(0, first) + window.lines(first, first + count)
  }
}

fn Sorter.add_lines(
  edit self,
  window: Window,
  first: Size,
  tails: Tails,
  edit meanings: [Meaning],
) {
  require meanings.size <= lines_at_once, @register.line_count + meanings.size <= max_lines
  proved require every k, meaning in meanings { @can_take(window, first, tails, k, meaning) }
  proved require every k in 0..meanings.size {
    tails.head_size[k] == 0 or tails.agrees(k, window, first + k, @calendar.sale_time)
  }

  claim @register.lines == old @register.lines + window.lines(first, first + meanings.size)
  claim @reader.header == old @reader.header

  first_line = @register.line_count
  var k: Size = 0
  while k < meanings.size {
    invariant k <= meanings.size and @register.line_count == first_line + k
    invariant @register.lines == old @register.lines + window.lines(first, first + k)
    invariant every j, meaning in meanings { @can_take(window, first, tails, j, meaning) }

    spec done = k
    k = @add_known(proof_only(window), proof_only(first), tails, meanings, k)
    prove window.lines(first, first + k)
      == window.lines(first, first + done) + window.lines(first + done, first + k)
    if k == meanings.size or meanings[k].is_known() { continue }

    // An earlier one of these lines may have just made its head known.
    start = Int(window.ends[first + k]) + 1
    head = window.bytes[start..start + heads.longest]
    meanings[k] = @heads.find(head, tails.head_size[k])
    proof found_line_is_sound(self, window, first, tails, k, meanings[k])
    if meanings[k].is_known() { continue }

    if @read_line(window.line(first + k)) is some(learned) {
      prove if tails.head_size[k] <= heads.longest {
        head[..tails.head_size[k]].is_prefix_of(window.line_at(first + k))
      }

      @heads.add(head, tails.head_size[k], learned)
    }

    prove window.lines(first, first + k + 1)
      == window.lines(first, first + k) + [window.line_at(first + k)]
    k += 1
  }
}

// Adds the lines from `start` on, until one fills a block or has no meaning yet. It returns the
// first line that it didn't add.
inline fn Sorter.add_known(
  edit self,
  window: ProofOnly<Window>,
  first: ProofOnly<Int>,
  tails: Tails,
  meanings: [Meaning],
  start: Size,
) -> Size {
  require meanings.size <= lines_at_once, start <= meanings.size, start <= @register.line_count
  proved require every k, meaning in meanings { @can_take(window, first, tails, k, meaning) }
  claim start <= result <= meanings.size and @extends(old self)
  claim @register.lines == old @register.lines + window.lines(first + start, first + result)

  first_line = @register.line_count - start
  (end, full) = add_until_event(
    edit @waiting,
    first_line,
    tails,
    meanings,
    start,
    proof_only(@reader.auction),
    proof_only(@register.labels.size),
  )

  spec lines = window.lines(first + start, first + end)
  spec due = taken(@reader.auction, first_line, tails, meanings, start, end)
  @register.add_all(end - start, proof_only(due), proof_only(lines))
  if full is some(species) { @grade(species) }
  end
}

// The hot loop, which calls nothing. It returns the first line that it didn't add, and the species
// whose block is full, if that's why it stopped.
fn add_until_event(
  edit waiting: [Waiting],
  first_line: Size,
  tails: Tails,
  meanings: [Meaning],
  start: Size,
  auction: ProofOnly<Rules>,
  group_count: ProofOnly<Int>,
) -> (Size, u32?) {
  require meanings.size <= lines_at_once,
    first_line + meanings.size <= max_lines,
    start <= meanings.size
  proved require are_queues(waiting, auction, group_count)
  proved require every meaning in meanings {
    meaning.species >= waiting.size or meaning.group < group_count
  }

  claim start <= result.0 <= meanings.size and are_queues(waiting, auction, group_count)
  claim every k in start..result.0 { meanings[k].species < waiting.size }
  claim every fish: Graded {
    waiting_copies(waiting, fish)
      == waiting_copies(old waiting, fish)
        + taken(auction, first_line, tails, meanings, start, result.0).count_of(fish)
  }

  for k in start..meanings.size {
    // Each line so far has added its own fish to those that wait, and nothing else has changed.
    invariant every fish: Graded {
      waiting_copies(waiting, fish)
        == waiting_copies(old waiting, fish)
          + taken(auction, first_line, tails, meanings, start, k).count_of(fish)
    }

    meaning = meanings[k]
    spec next = taken_at(auction, first_line, tails, meanings, k)
    prove taken(auction, first_line, tails, meanings, start, k + 1)
      == taken(auction, first_line, tails, meanings, start, k) + [next]
    spec before = waiting

    // An unknown head has a species that's out of range.
    edit queue = waiting.get(meaning.species) else return (k, none)
    is_full = queue.add(u16(first_line + k), meaning.group, Reading {
      state: meaning.state,
      grams: tails.grams[k],
      length: tails.length[k],
      temperature: tails.temperature[k],
      age: tails.age[k],
    })

    proof one_more_waits(before, waiting, meaning.species, next)
    if is_full { return (k + 1, meaning.species) }
  }

  (meanings.size, none)
}

// Grades the fish of this species that are waiting.
fn Sorter.grade(edit self, species: Size) {
  claim @extends(old self)
    and @register.lines == old @register.lines
    and @register.read == old @register.read
  claim every at, queue in @waiting {
    if at == species or (old @waiting)[at].fish.is_empty() { queue.fish.is_empty() }
  }

  @piles.grade(edit @waiting[species], @reader.auction.species[species])
}

// The line has its LF or CR LF, unless it's the log's last.
pub fn Sorter.add_line(edit self, line: [u8]) {
  claim @register.lines == old @register.lines + [line] and @reader.header == old @reader.header

  _ = @read_line(line)
}

// Returns what the line's head means, if the line is sound.
fn Sorter.read_line(edit self, whole_line: [u8]) -> Meaning? {
  require @register.line_count < max_lines
  claim @register.lines == old @register.lines + [whole_line] and @extends(old self)
  claim if result is some(meaning) { @is_last_meaning(meaning) }

  // The fish is handed on just as the reader gave it.
  claim before Sorter.add_measured(_, given, _) {
    last Reader.read_line returned Line.fish(:measured(given))
  }

  claim before Sorter.hold_misread(_, given, _) {
    last Reader.read_line returned Line.fish(:misread(given))
  }

  match @reader.read_line(@register.line_count, whole_line) {
    :fish(:measured(fish)) => return @add_measured(fish, proof_only(whole_line))
    :fish(:misread(fish)) => @hold_misread(fish, proof_only(whole_line))
    :different_header => @note_different_header(proof_only(whole_line))
    :blank | :repeated_header => @register.skip(proof_only(whole_line))
  }

  none
}

// The log is refused when the batches are joined, since only then is the line's number known.
// Until then an empty fish stands for the line, so that no claim on a batch needs an exception.
fn Sorter.note_different_header(edit self, text: ProofOnly<List<u8>>) {
  proved require not landed.is_blank(text)
  claim @register.lines == old @register.lines + [text] and @extends(old self)

  if @different_header is none { @different_header = @register.line_count }
  @hold(Facts {}, none, Flaws.of_faults([:damaged_line]), text)
}

inline fn Sorter.add_measured(
  edit self,
  fish: conveyor.Measured,
  text: ProofOnly<List<u8>>,
) -> Meaning {
  proved require @reader.knows(fish), not landed.is_blank(text)
  claim @register.lines == old @register.lines + [text]
    and @extends(old self)
    and @is_last_meaning(result)
  claim @register.read.last() == place_of_measured(fish, old @register.line_count, old @reader)

  (line, species, state) = (u16(@register.line_count), u32(Int(fish.species)), fish.reading.state)
  spec label = Label {
    boat: @reader.boats.all()[Int(fish.boat)],
    code: @reader.auction.species[species].code.bytes,
    state,
  }

  group = @group_id(fish.boat, species, state, proof_only(label))
  spec due =
    Ungraded { line, group, reading: fish.reading }.graded(@reader.auction.species[species])

  spec before = @waiting
  is_full = @waiting[species].add(line, group, fish.reading)
  proof one_more_waits(before, @waiting, species, due)
  @register.add_fish(proof_only(due), text)
  if is_full { @grade(species) }
  Meaning { group, species, state }
}

fn Sorter.group_id(
  edit self,
  boat_id: BoatId,
  code: u32,
  state: State,
  label: ProofOnly<Label>,
) -> u16 {
  proved require @reader.boats.all().get(Int(boat_id)) == label.boat,
    @codes.all().get(code) == label.code,
    state == label.state
  claim @register.labels.get(result) == label
    and @extends(old self)
    and @register.lines == old @register.lines

  boat = u16(Int(boat_id))
  if @group_ids.get((boat, code, state)) is some(known) { return known }

  group = @piles.add_group(boat, code, state)
  @group_ids[(boat, code, state)] = group
  @register.add_label(label)
  group
}

fn Sorter.group_of(edit self, fish: Facts) -> u16 {
  claim @register.labels.get(result) == Label.of(fish)
    and @extends(old self)
    and @register.lines == old @register.lines

  boat = @reader.boat_id(fish.boat else unknown_name)
  code = @codes.number(fish.species_code else unknown_name)
  @group_id(boat, code, fish.state else :whole, proof_only(Label.of(fish)))
}

fn Sorter.hold_misread(edit self, fish: Misread, text: ProofOnly<List<u8>>) {
  proved require not landed.is_blank(text)
  claim @register.lines == old @register.lines + [text] and @extends(old self)
  claim @register.read.last() == Landed.of(fish.facts, old @register.line_count, none)

  // An unusable cell hides no age or temperature check that the fish is known to fail.
  claim before Sorter.hold(_, facts, _, flaws, _) {
    if facts.species_in(old @reader.auction) is some(species) {
      flaws.shows_known_failures(facts, species)
    }
  }

  @hold(fish.facts, fish.whole_grams, Flaws.of_misread(fish.faults, fish.facts, @reader), text)
}

// Puts the next line's fish on the inspection list.
fn Sorter.hold(
  edit self,
  fish: Facts,
  whole_grams: WholeGrams?,
  flaws: Flaws,
  text: ProofOnly<List<u8>>,
) {
  proved require not landed.is_blank(text)
  claim @register.lines == old @register.lines + [text] and @extends(old self)
  claim @register.read == old @register.read + [Landed.of(fish, old @register.line_count, none)]

  group = @group_of(fish)
  (line, grams) = (u16(@register.line_count), fish.grams else 0)
  spec due = Graded { group, grade: none, fish: Weighed { line, grams } }

  @piles.hold(Held(line, group, flaws, fish), HeldTotal.of(fish.grams, whole_grams, flaws))
  @register.add_fish(proof_only(due), text)
}

// Adds a fish from an earlier inspection list. The lines that are skipped count as blank, and for
// the claims, a "?" stands for the fish's own.
pub fn Sorter.add_judged(edit self, line: u16, fish: Facts, outcome: Outcome) {
  require line >= @register.line_count
  claim @register.read == old @register.read + [outcome.landed(fish, line, @reader.auction)]
  claim @reader.auction == old @reader.auction

  @register.skip_to(line)
  match outcome {
    :sold(grade) => @sell(fish, grade, proof_only(['?']))
    :held(flaws) => @hold(fish, @reader.whole_weight(fish), flaws, proof_only(['?']))
  }
}

fn Sorter.sell(edit self, fish: Facts, grade: Grade, text: ProofOnly<List<u8>>) {
  require fish.grams != 0
  proved require not landed.is_blank(text)
  claim @extends(old self)
  claim @register.read
    == old @register.read
      + [Outcome.sold(grade).landed(fish, old @register.line_count, @reader.auction)]

  (line, group) = (u16(@register.line_count), @group_of(fish))
  (some(species), some(grams), some(whole_grams)) = (
    @reader.species_of(fish),
    fish.grams,
    @reader.whole_weight(fish),
  ) else panic("a fish that's sold has a species and a weight")
  spec due = Graded { group, grade: grade.number(species), fish: Weighed { line, grams } }

  @piles.sell(line, group, grade, grams, whole_grams, species)
  @register.add_fish(proof_only(due), text)
}

pub fn Sorter.finish(take self) -> Batch {
  claim result.lines == old @register.lines and result.header == old @reader.header
  claim result.read == old @register.read

  var last = take self
  for species in 0..last.waiting.size {
    invariant last.register.lines == old @register.lines and last.waiting.size == old @waiting.size
    invariant last.reader.header == old @reader.header and last.register.read == old @register.read
    invariant every at in 0..species { last.waiting[at].fish.is_empty() }

    last.grade(species)
  }

  spec done = last
  prove every fish: Graded { done.piles.copies(fish) == done.register.due.count_of(fish) } by {
    sum_bounds(done.waiting, queue => queue.graded().count_of(fish), 0, 0)
  }

  proof lines_differ(done)
  (line_count, boats, codes) =
    (last.register.line_count, last.reader.boats.list(), last.codes.list())
  Sorter { piles, different_header, .. } = take last
  sorted = piles.finish()
  prove batches.labels_of(sorted.groups, boats, codes) == done.register.labels
  prove done.register.read == done.register.due.map(each => each.landed(done.register.labels))
  proof batches.labels_keep_the_fish(sorted, done.register.due, done.register.labels)
  Batch(
    line_count,
    different_header,
    boats,
    codes,
    sorted,
    proof_only(done.reader.header),
    proof_only(done.register.lines),
    proof_only(done.register.read),
  )
}
