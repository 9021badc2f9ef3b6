// Grades the fish of one batch a block at a time, and sorts them into runs of like fish.
part proofs/piles

import masks
import cpu/simd512
import ./batches { Fish, Group, Run, Sold, Sorted }
import ./blocks { Block, Lane, Verdicts, lanes }
import ./boxing { Weighed }
import ./facts { Facts }
import ./flaws { Flaws }
import ./grading { Grade, Reading, State, Verdict }
import ./held { Held, HeldTotal }
import ./landed { Graded, Ungraded }
import ./rules { Rules, Species }
import ./units { Grams, WholeGrams }

// Fish of one species that are waiting to fill a block. A tag is a fish's group × 65,536 + its
// line.
pub type Waiting {
  block: Block = Block.new(),
  tags: [u32; lanes] = [0; lanes],
  count: u32 = 0,
  pub readonly species: ProofOnly<Species>,
  pub readonly fish: ProofOnly<List<Ungraded>> = proof_only([]),
}
  claim @fish.size == @count and @count <= lanes
  claim every lane, fish in @fish {
    lane < lanes
      and fish == Ungraded {
        line: @tags[lane] & 0xffff,
        group: @tags[lane] >> 16,
        reading: @block.reading(lane),
      }
  }

pub fn Waiting.new(species: Species) -> Waiting {
  claim result.fish.is_empty() and result.species == species

  Waiting { species: proof_only(species) }
}

// Returns true if the block is now full.
pub inline fn Waiting.add(edit self, line: u16, group: u16, reading: Reading) -> Bool {
  claim @fish == old @fish + [Ungraded { line, group, reading }] and @species == old @species
  claim @graded() == (old self).graded() + [Ungraded { line, group, reading }.graded(@species)]

  lane = Lane(@count)
  @block.set(lane, reading)
  @tags[lane] = (u32(group) << 16) | line
  @count = u32(lane + 1)
  @fish = proof_only(@fish + [Ungraded { line, group, reading }])
  lane == lanes - 1
}

// A fish's key is its group × `stride` + its grade's number. Each key below this has the pile of
// that number. Larger ones only come of thousands of groups or grades, and are looked up in a map.
const direct_keys = 1 << 16

// Pile 0 is no key's, and takes the fish that are refused.
const no_pile = 0

// A pile's tally is its count × this + its whole grams, which come to less than this in any batch.
const one_fish: u64 = 1 << 48

pub type Piles {
  pub readonly groups: List<Group> = [],
  pub readonly stride: Size,  // More than any grade's number.
  tallies: List<u64> = [0],
  large_keys: Map<Int, u32> = Map(),

  // The graded fish, a block at a time. Each is its low 16 bits of grams × 65,536 + its line.
  graded: List<u32> = [],
  graded_piles: List<u32> = [],
  heavy_by_line: Map<u16, Grams> = Map(),
  held: List<Held> = [],

  // The same fish, as the plain version grades them.
  fish: ProofOnly<List<Graded>> = proof_only([]),
}
  claim @stride > 0 and @tallies.size > 0
  claim every group in @groups { group.run_count == 0 }
  claim every fish in @held { fish.group < @groups.size }
  claim are_large_keys_sound(@large_keys, @tallies.size)
  claim are_tallied(@graded_piles, @tallies)
  claim are_stored(@fish, @graded, @graded_piles, @stride, @large_keys)
  claim every line, grams in @heavy_by_line {
    @fish.any(one => one.grade is not none and one.fish == Weighed { line, grams })
  }

  // The groups' totals have the fish on the inspection list.
  claim @groups.sum(group => group.held.fish) == @held.size
  claim @groups.sum(group => group.held.grams) == @held.sum(fish => fish.grams)

pub fn Piles.new(auction: Rules, expected_fish: Int) -> Piles {
  claim every species in auction.species { result.has_room_for(species) }
  claim result.groups.is_empty() and result.has_heavy_weights()
  claim every fish: Graded { result.copies(fish) == 0 }

  most_grades = auction.species.map(one => one.sizes.size * one.freshness.size).max() else 0
  var piles = Piles { stride: most_grades + 1 }
  piles.graded.reserve(expected_fish)
  piles.graded_piles.reserve(expected_fish)
  piles
}

// Returns the group's number.
pub fn Piles.add_group(edit self, boat: u16, code: u32, state: State) -> u16 {
  claim result == old @groups.size and @keys() == (old self).keys() + [(boat, code, state)]
  claim @stride == old @stride and @has_heavy_weights() == (old self).has_heavy_weights()
  claim every fish: Graded { @copies(fish) == (old self).copies(fish) }

  @groups.push(Group { boat, code, state })
  @tallies.grow_to(min(@groups.size * @stride, direct_keys), 0)
  u16(@groups.size - 1)
}

pub fn Piles.hold(edit self, fish: Held, total: HeldTotal) {
  proved require total.fish == 1, total.grams == fish.grams
  claim @is_like(old self)
  claim @held == old @held + [fish]
    and @fish == old @fish
    and identical(@heavy_by_line, old @heavy_by_line)
  claim every other: Graded {
    @copies(other) == (old self).copies(other) + Int(other == fish.graded())
  }

  @held.push(fish)
  edit group = @groups[fish.group]
  group.held.add(total)
  group.last_held_line = max(group.last_held_line, fish.line)
}

// Adds a fish that already has its grade.
pub fn Piles.sell(
  edit self,
  line: u16,
  group: u16,
  grade: Grade,
  grams: Grams,
  whole_grams: WholeGrams,
  species: Species,
) {
  require grade.size < species.sizes.size, grade.freshness < species.freshness.size
  proved require @has_room_for(species), @has_heavy_weights()

  spec fish = Graded { group, grade: grade.number(species), fish: Weighed { line, grams } }
  claim @is_like(old self) and @has_heavy_weights()
  claim every other: Graded {
    @copies(other) == (old self).copies(other) + Int(other == fish)
  }

  pile = @any_pile(group, grade, species)
  @graded.push(pack(line, grams))
  @graded_piles.push(pile)
  @tallies[pile] += one_fish + whole_grams
  @fish = proof_only(@fish + [fish])
  if grams > 0xffff { @heavy_by_line[line] = grams }
}

// Grades the waiting fish, and leaves none waiting.
pub simd fn Piles.grade(edit self, edit waiting: Waiting, species: Species) {
  proved require waiting.species == species, @has_room_for(species), @has_heavy_weights()
  proved require every fish in waiting.fish { fish.group < @groups.size }
  claim @is_like(old self) and @has_heavy_weights() and waiting.fish.is_empty()
  claim waiting.species == species

  // Each fish goes once to where the plain version of grading sends it, with its line and weight.
  claim every fish: Graded {
    @copies(fish) == (old self).copies(fish) + (old waiting).graded().count_of(fish)
  }

  simd512.enable()
  count = min(waiting.count, lanes)
  verdicts = waiting.block.grade(species)
  spec due = waiting.graded()
  prove are_verdicts(due, waiting, verdicts, species)

  piles = if max(@groups.size, 1) * @stride < direct_keys {
    @direct_piles(waiting, verdicts, species, proof_only(due))
  } else {
    @any_piles(waiting, verdicts, species, proof_only(due))
  }

  var fish = [u32(0); lanes], unusual: u32 = 0
  for k in 0..lanes {
    invariant every j in 0..lanes {
      has_bit(unusual, j)
        == (j < k and (piles[j] == no_pile or waiting.block.reading(j).grams > 0xffff))
    }

    grams = waiting.block.reading(k).grams
    fish[k] = pack(waiting.tags[k], grams)
    unusual |= if (piles[k] == no_pile) | (grams > 0xffff) { u32(1) << k } else { 0 }
  }

  @store(fish, piles, count, verdicts, proof_only(due))

  var left = u64(unusual) & ((u64(1) << count) - 1)
  spec stored = self
  spec var from = 0
  while left != 0 {
    invariant every k in 0..64 {
      has_bit(left, k) == (from <= k < count and is_unusual(due[k]))
    }

    invariant every line, _ in stored.heavy_by_line { @heavy_by_line.has(line) }
    invariant every one in due[..from] { has_weight(@heavy_by_line, one) }
    invariant @held.map(one => one.graded())
      == stored.held.map(one => one.graded()) + due[..from].filter(one => one.grade is none)

    lane = Lane(masks.first_set_bit(left))
    prove every k in from..lane { not is_unusual(due[k]) }
    prove due[..lane].filter(one => one.grade is none)
      == due[..from].filter(one => one.grade is none)
    @note_unusual(
      waiting.tags[lane],
      waiting.block.reading(lane),
      verdicts.verdict(lane),
      proof_only(due[lane]),
    )
    left = masks.clear_first_set_bit(left)
    spec from = lane + 1
  }

  prove every k in from..count { not is_unusual(due[k]) }
  prove due.filter(one => one.grade is none) == due[..from].filter(one => one.grade is none)
  waiting.count = 0
  waiting.fish = proof_only([])
}

inline fn pack(tag: u32, grams: Grams) -> u32 {
  claim unpack(result) == short(Weighed { line: tag & 0xffff, grams })

  (tag & 0xffff) | if grams <= 0xffff { grams <<% 16 } else { 0 }
}

inline fn Piles.direct_piles(
  self,
  waiting: Waiting,
  verdicts: Verdicts,
  species: Species,
  due: ProofOnly<List<Graded>>,
) -> [u32; lanes] {
  require max(@groups.size, 1) * @stride < direct_keys
  proved require are_verdicts(due, waiting, verdicts, species), @has_room_for(species)
  proved require every fish in due { fish.group < @groups.size }
  claim every k, fish in due { is_its_pile(result[k], fish, @stride, @large_keys) }

  (stride, freshness_count) = (u16(@stride), u16(species.freshness.size))
  var piles = [u32(no_pile); lanes]
  for k in 0..lanes {
    key = (waiting.tags[k] >> 16) * stride + verdicts.grade_number(k, freshness_count)
    piles[k] = if verdicts.is_sold(k) { key } else { no_pile }
  }

  piles
}

inline fn Piles.any_piles(
  edit self,
  waiting: Waiting,
  verdicts: Verdicts,
  species: Species,
  due: ProofOnly<List<Graded>>,
) -> [u32; lanes] {
  proved require are_verdicts(due, waiting, verdicts, species), @has_room_for(species)
  claim identical(self, Piles { ..old self, tallies: @tallies, large_keys: @large_keys })
  claim every k, fish in due { is_its_pile(result[k], fish, @stride, @large_keys) }

  var piles = [u32(no_pile); lanes]
  for k in 0..min(waiting.count, lanes) {
    invariant every j in 0..k { is_its_pile(piles[j], due[j], @stride, @large_keys) }

    if verdicts.verdict(k).sale_grade() is some(sold) {
      piles[k] = @any_pile(u16(waiting.tags[k] >> 16), sold, species)
    }
  }

  piles
}

inline fn Piles.store(
  edit self,
  fish: [u32; lanes],
  piles: [u32; lanes],
  count: u32,
  verdicts: Verdicts,
  due: ProofOnly<List<Graded>>,
) {
  require count <= lanes
  proved require are_stored(due, fish[..count], piles[..count], @stride, @large_keys)
  claim @is_like(old self) and @fish == old @fish + due
  claim @held == old @held and identical(@heavy_by_line, old @heavy_by_line)

  first = @graded.size
  @graded.extend(fish)
  @graded_piles.extend(piles)
  @graded.truncate(first + count)
  @graded_piles.truncate(first + count)
  @fish = proof_only(@fish + due)
  tally(edit @tallies, piles[..count], verdicts, proof_only(old @graded_piles))
}

inline fn tally(
  edit tallies: [u64],
  piles: [u32],
  verdicts: Verdicts,
  earlier: ProofOnly<List<u32>>,
) {
  require piles.size <= lanes
  proved require are_tallied(earlier, tallies)
  claim are_tallied(earlier + piles, tallies)

  for k, pile in piles {
    invariant are_tallied(earlier + piles[..k], tallies)

    tallies[pile] += one_fish + verdicts.whole_weight(k)
  }
}

fn Piles.any_pile(edit self, group: u16, grade: Grade, species: Species) -> u32 {
  claim identical(self, Piles { ..old self, tallies: @tallies, large_keys: @large_keys })
  claim pile_of(group * @stride + grade.number(species) + 1, @large_keys) == result
  claim every key, pile in old @large_keys { @large_keys.get(key) == pile }

  key = group * @stride + grade.size * species.freshness.size + grade.freshness + 1
  if key < direct_keys { return u32(key) }

  @large_keys.get_or_insert_by(key, () => {
    @tallies.grow_to(direct_keys, 0)
    @tallies.push(0)
    u32(@tallies.size - 1)
  })
}

// For a fish that's refused, or whose weight doesn't fit in 16 bits.
fn Piles.note_unusual(
  edit self,
  tag: u32,
  fish: Reading,
  verdict: Verdict,
  due: ProofOnly<Graded>,
) {
  proved require @fish.has(due), (due.grade is none) == (verdict.sale_grade() is none)
  proved require due.group == tag >> 16,
    due.fish == Weighed { line: tag & 0xffff, grams: fish.grams }
  claim @is_like(old self) and @fish == old @fish and has_weight(@heavy_by_line, due)
  claim every line, _ in old @heavy_by_line { @heavy_by_line.has(line) }
  claim @held.map(one => one.graded())
    == (old @held).map(one => one.graded()) + [due].filter(one => one.grade is none)

  line = u16(tag & 0xffff)
  if verdict.sale_grade() is not none {
    @heavy_by_line[line] = fish.grams
    return
  }

  measured = Facts {
    length: fish.length,
    grams: fish.grams,
    temperature: fish.temperature,
    age: fish.age,
  }

  flaws = Flaws.of_verdict(verdict)
  @hold(
    Held(line, u16(tag >> 16), flaws, measured),
    HeldTotal.of(fish.grams, verdict.whole_grams, flaws),
  )
}

// It's a counting sort, which keeps each run's fish in the order that they were graded.
pub fn Piles.finish(take self) -> Sorted {
  proved require @has_heavy_weights()
  proved require every one: Graded, other: Graded {
    if @copies(one) > 0 and @copies(other) > 0 and one.fish.line == other.fish.line { one == other }
  }

  // Each fish is in the run of its own group and grade, with its line and weight, or is still held.
  claim every fish: Graded {
    if fish.group < result.groups.size { result.copies(fish) == (old self).copies(fish) }
  }

  claim result.groups.map(group => group.key()) == (old self).keys() and result.is_sound()

  spec piled = self
  piles = @used_piles()
  var groups = take @groups, next = List.filled(@tallies.size, u32(0))
  (runs, count) = lay_out(piles, @tallies, edit next, @stride, proof_only(piled.graded_piles))
  link_runs(edit groups, piles, @tallies, @stride)

  var fish = List.filled(count, Fish { line: 0, grams: 0 })
  scatter(@graded, @graded_piles, edit next, edit fish)

  var held = take @held
  held.sort_by_int(one => one.line)
  held.shrink_to_fit()

  sold = Sold { runs, fish, heavy_by_line: take @heavy_by_line }
  prove every at, used in piles {
    sold.run_fish(at) == members(piled.graded, piled.graded_piles, used.pile)
  }

  prove every one in piled.fish {
    if one.grade is not none { weigh(sold, short(one.fish)) == one.fish }
  } by {
    weight_is_kept(piled, sold, one)
  }

  prove every one: Graded {
    if 0 <= one.group < groups.size and one.grade is some(grade) {
      sold.weighed(groups[one.group], grade).count_of(one.fish) == piled.fish.count_of(one)
    }
  } by {
    run_has_the_fish(piled, sold, piles, groups[one.group], one)
  }

  Sorted { groups, sold, held }
}

// A pile that has fish. It becomes one run.
data Used { key: Int, pile: Int }

fn Piles.used_piles(self) -> List<Used> {
  claim @are_used(result)

  var piles = List<Used>()
  for key, tally in @tallies.first_items(direct_keys) {
    invariant every used in piles { 0 < used.key < key and used.pile == used.key }
    invariant every earlier in 1..key {
      if @tallies[earlier] != 0 { piles.has(Used { key: earlier, pile: earlier }) }
    }

    if key != no_pile and tally != 0 { piles.push(Used { key, pile: key }) }
  }

  var large = @large_keys.map((key, pile) => Used { key, pile })
  large.sort_by_int(used => used.key)
  prove every used in large { @large_keys.get(used.key) == used.pile }
  piles.append(large)
  prove every k, pile in @graded_piles {
    if pile != no_pile { @tallies[pile] != 0 and piles.any(used => used.pile == pile) }
  } by {
    prove is_its_pile(pile, @fish[k], @stride, @large_keys)
  }

  piles
}

// Returns a run for each pile, and how many fish they have. It notes where each pile starts.
fn lay_out(
  piles: [Used],
  tallies: [u64],
  edit starts: [u32],
  stride: Size,
  graded_piles: ProofOnly<List<u32>>,
) -> (List<Run>, u32) {
  proved require are_tallied(graded_piles, tallies), stride > 0
  proved require piles.all_distinct(used => used.pile)
  claim is_laid_out(result.0, piles, starts, graded_piles)
  claim every at, run in result.0 {
    run.grade() == piles[at].key % stride - 1 and run.end() <= result.1
  }

  var runs = List<Run>(), count: u32 = 0
  runs.reserve_exact(piles.size)
  for done, used in piles {
    invariant count == if done == 0 { 0 } else { runs[done - 1].end() }

    starts[used.pile] = count
    count += u32(tallies[used.pile] / one_fish)
    runs.push(Run(used.key % stride - 1, u16(count)))
  }

  (runs, count)
}

fn link_runs(edit groups: [Group], piles: [Used], tallies: [u64], stride: Size) {
  proved require is_ascending(piles), stride > 0, every group in groups { group.run_count == 0 }
  claim every at, group in groups { owns_its_runs(group, at, piles, stride) }
  claim groups.map(group => group.key()) == (old groups).map(group => group.key())
  claim groups.sum(group => group.held.fish) == (old groups).sum(group => group.held.fish)
  claim groups.sum(group => group.held.grams) == (old groups).sum(group => group.held.grams)

  for run, used in piles {
    invariant every at, group in groups { owns_its_runs(group, at, piles[..run], stride) }

    edit group = groups[used.key / stride]

    // The keys ascend, so a group that already has runs has the one just before this.
    prove if group.run_count > 0 { piles[group.first_run].key / stride == used.key / stride }

    if group.run_count == 0 { group.first_run = u16(run) }
    group.run_count += 1
    group.sold_whole_grams += Int(tallies[used.pile] % one_fish)
  }
}

fn scatter(graded: [u32], piles: [u32], edit next: [u32], edit fish: [Fish]) {
  require piles.size == graded.size
  proved require are_apart(next, piles)
  claim every pile in 1..next.size { has_at(fish, (old next)[pile], members(graded, piles, pile)) }

  for k, pile in piles {
    invariant every other in 1..next.size {
      next[other] == (old next)[other] + piles[..k].count(one => one == other)
    }

    invariant every other in 1..next.size {
      has_at(fish, (old next)[other], members(graded[..k], piles[..k], other))
    }

    if pile == no_pile { continue }

    // The pile still has room, so this doesn't overwrite the next one's fish.
    prove piles[..k].count(one => one == pile) < piles.count(one => one == pile)
    at = next[pile]
    fish[at] = unpack_fish(graded[k])
    next[pile] = at + 1
  }
}

inline fn unpack_fish(bits: u32) -> Fish {
  Fish { line: u16(bits & 0xffff), grams: u16(bits >> 16) }
}

// The rest of this file defines the words that the claims use.

pub spec fn Waiting.graded(self) -> [Graded] { @fish.map(fish => fish.graded(@species)) }

// How many times the fish is in its place.
pub spec fn Piles.copies(self, fish: Graded) -> Int {
  if fish.grade is none {
    @held.map(one => one.graded()).count_of(fish)
  } else {
    @fish.count_of(fish)
  }
}

pub spec fn Piles.has_room_for(self, species: Species) -> Bool {
  species.sizes.size * species.freshness.size < @stride
}

pub spec fn Piles.keys(self) -> [(u16, u32, State)] { @groups.map(group => group.key()) }

// Whether the groups and the grades are numbered as they were.
pub spec fn Piles.is_like(self, other: Piles) -> Bool {
  @stride == other.stride and @keys() == other.keys()
}

pub spec fn Piles.has_heavy_weights(self) -> Bool {
  every fish in @fish { has_weight(@heavy_by_line, fish) }
}
