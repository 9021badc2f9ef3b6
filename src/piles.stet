// Grades the fish of one batch a block at a time, and sorts them into runs of like fish.
import masks
import cpu/simd512
import ./batches { Fish, Group, Held, HeldTotal, Run, Sold }
import ./blocks { Block, Lane, Verdicts, lanes }
import ./flaws { Flaws }
import ./grading { Grade, Reading, Verdict }
import ./rules { Rules, Species }
import ./units { Grams }

// Fish of one species that are waiting to fill a block. A tag is a fish's group × 65,536 + its
// line.
pub type Waiting { block: Block = Block.new(), tags: [u32; lanes] = [0; lanes], count: u32 = 0 }

pub fn Waiting.new() -> Waiting { Waiting {} }

// Returns true if the block is now full.
pub inline fn Waiting.add(edit self, line: u16, group: u16, reading: Reading) -> Bool {
  lane = Lane(@count)
  @block.set(lane, reading)
  @tags[lane] = (u32(group) << 16) | line
  @count = u32(lane + 1)
  lane == lanes - 1
}

// A fish's key is its group × `stride` + its grade's number. Each key below this has the pile of
// that number. Larger ones only come of thousands of groups or grades, and are looked up in a map.
const direct_keys = 1 << 16

// Pile 0 is no key's, and takes the fish that are refused.
const no_pile = 0

// A pile's tally is its count × this + its whole grams, which come to less than this in any batch.
const one_fish: u64 = 1 << 48

pub type Piles {
  pub readonly groups: List<Group> = [],
  stride: Size,  // More than any grade's number.
  tallies: List<u64> = [0],
  large_keys: Map<Int, u32> = Map(),

  // The graded fish, a block at a time. Each is its low 16 bits of grams × 65,536 + its line.
  graded: List<u32> = [],
  graded_piles: List<u32> = [],
  heavy_by_line: Map<u16, Grams> = Map(),
  held: List<Held> = [],
}

pub fn Piles.new(auction: Rules, expected_fish: Int) -> Piles {
  most_grades = auction.species.map(one => one.sizes.size * one.freshness.size).max() else 0
  var piles = Piles { stride: most_grades + 1 }
  piles.graded.reserve(expected_fish)
  piles.graded_piles.reserve(expected_fish)
  piles
}

// Returns the group's number.
pub fn Piles.add_group(edit self, group: Group) -> u16 {
  @groups.push(group)
  @tallies.grow_to(min(@groups.size * @stride, direct_keys), 0)
  u16(@groups.size - 1)
}

pub fn Piles.hold(edit self, fish: Held, total: HeldTotal) {
  @held.push(fish)
  edit group = @groups[fish.group]
  group.held.add(HeldTotal { ..total, most_grams: fish.grams })
  group.last_held_line = max(group.last_held_line, fish.line)
}

// Grades the waiting fish, and leaves none waiting.
pub simd fn Piles.grade(edit self, edit waiting: Waiting, species: Species) {
  simd512.enable()
  count = min(waiting.count, lanes)
  verdicts = waiting.block.grade(species)

  var piles = [u32(no_pile); lanes], fish = [u32(0); lanes]
  if max(@groups.size, 1) * @stride < direct_keys {
    (stride, freshness_count) = (u16(@stride), u16(species.freshness.size))
    for k in 0..lanes {
      key = (waiting.tags[k] >> 16) * stride + verdicts.grade_number(k, freshness_count)
      piles[k] = if verdicts.is_sold(k) { key } else { no_pile }
    }
  } else {
    for k in 0..count {
      if verdicts.verdict(k).sale_grade() is some(sold) {
        piles[k] = @any_pile(u16(waiting.tags[k] >> 16), sold, species)
      }
    }
  }

  var unusual: u32 = 0
  for k in 0..lanes {
    grams = waiting.block.reading(k).grams
    fish[k] = (waiting.tags[k] & 0xffff) | if grams <= 0xffff { grams <<% 16 } else { 0 }
    unusual |= if (piles[k] == no_pile) | (grams > 0xffff) { u32(1) << k } else { 0 }
  }

  first = @graded.size
  @graded.extend(fish)
  @graded_piles.extend(piles)
  @graded.truncate(first + count)
  @graded_piles.truncate(first + count)
  for k, pile in piles[..count] { @tallies[pile] += one_fish + verdicts.whole_weight(k) }

  var left = u64(unusual) & ((u64(1) << count) - 1)
  while left != 0 {
    lane = Lane(masks.first_set_bit(left))
    @note_unusual(waiting.tags[lane], waiting.block.reading(lane), verdicts.verdict(lane))
    left = masks.clear_first_set_bit(left)
  }

  waiting.count = 0
}

fn Piles.any_pile(edit self, group: u16, grade: Grade, species: Species) -> u32 {
  key = group * @stride + grade.size * species.freshness.size + grade.freshness + 1
  if key < direct_keys { return u32(key) }

  @large_keys.get_or_insert_by(key, () => {
    @tallies.grow_to(direct_keys, 0)
    @tallies.push(0)
    u32(@tallies.size - 1)
  })
}

// For a fish that's refused, or whose weight doesn't fit in 16 bits.
fn Piles.note_unusual(edit self, tag: u32, fish: Reading, verdict: Verdict) {
  line = u16(tag & 0xffff)
  if verdict.sale_grade() is not none {
    @heavy_by_line[line] = fish.grams
    return
  }

  @hold(
    Held {
      line,
      group: u16(tag >> 16),
      flaws: Flaws.of_verdict(verdict),
      grams: fish.grams,
      length: u16(fish.length),
      temperature: fish.temperature,
      age: fish.age,
    },
    HeldTotal { fish: 1, grams: fish.grams, whole_grams: verdict.whole_grams },
  )
}

pub data Sorted { groups: List<Group>, sold: Sold, held: List<Held> }

// It's a counting sort, which keeps each run's fish in the order that they were graded.
pub fn Piles.finish(take self) -> Sorted {
  // Each pile with fish, after its key.
  var piles = List<(Int, Int)>()
  for key, tally in @tallies.first_items(direct_keys) {
    if key != no_pile and tally != 0 { piles.push((key, key)) }
  }

  piles.append(@large_keys.map((key, pile) => (key, Int(pile))).sorted())

  var groups = take @groups, runs = List<Run>(), count: u32 = 0
  var next = List.filled(@tallies.size, u32(0))
  runs.reserve_exact(piles.size)
  for (key, pile) in piles {
    edit group = groups[key / @stride]
    if group.run_count == 0 { group.first_run = u16(runs.size) }
    group.run_count += 1
    group.sold_whole_grams += Int(@tallies[pile] % one_fish)
    next[pile] = count
    count += u32(@tallies[pile] / one_fish)
    runs.push(Run(key % @stride - 1, u16(count)))
  }

  var fish = List.filled(count, Fish { line: 0, grams: 0 })
  scatter(@graded, @graded_piles, edit next, edit fish)

  var held = take @held
  held.sort_by_int(one => one.line)
  held.shrink_to_fit()
  Sorted { groups, sold: Sold { runs, fish, heavy_by_line: take @heavy_by_line }, held }
}

fn scatter(graded: [u32], piles: [u32], edit next: [u32], edit fish: [Fish]) {
  require piles.size == graded.size

  for k, pile in piles {
    if pile == no_pile { continue }

    at = next[pile]
    fish[at] = Fish { line: u16(graded[k] & 0xffff), grams: u16(graded[k] >> 16) }
    next[pile] = at + 1
  }
}
