// Grades the fish of one batch a block at a time, and sorts them into runs of like fish.
import ./batches { Fish, Group, Held, HeldTotal, Run, Sold }
import ./blocks { Block, Lane, lanes }
import ./flaws { Flaws }
import ./grading { Grade, Reading, Verdict }
import ./rules { Rules, Species }
import ./units { Grams }

// Fish of one species that are waiting to fill a block.
pub type Waiting {
  block: Block = Block.new(),
  lines: [u16; lanes] = [0; lanes],
  groups: [u16; lanes] = [0; lanes],
  count: Int = 0,
}

pub fn Waiting.new() -> Waiting { Waiting {} }

// Returns true if the block is now full.
pub inline fn Waiting.add(edit self, line: u16, group: u16, reading: Reading) -> Bool {
  lane = Lane(@count)
  @block.set(lane, reading)
  @lines[lane] = line
  @groups[lane] = group
  @count = lane + 1
  lane == lanes - 1
}

// A run that's being gathered. Its key is its group × `stride` + its grade's number.
data Pile { key: u64, whole_grams: u64 = 0, count: u32 = 0 }

data Graded { pile: u16, line: u16, grams: Grams }

const cache_size = 1 << 14

pub type Piles {
  pub groups: List<Group> = [],
  stride: u64,  // More than any grade's number. It's odd, to spread keys over the cache.
  piles: List<Pile>,
  runs: List<Run> = [],
  // The latest pile for each key's low bits. If two keys take turns here, each starts a new pile
  // every time, which costs time but keeps the fish in order.
  cache: List<u16>,
  graded: List<Graded> = [],
  held: List<Held> = [],
}

pub fn Piles.new(auction: Rules) -> Piles {
  most_grades = auction.species.map(one => one.sizes.size * one.freshness.size).max() else 0
  Piles {
    stride: u64(most_grades + 1) | 1,
    piles: [Pile { key: 0 }],  // This matches no key, so the cache can start as zeros.
    cache: List.filled(cache_size, u16(0)),
  }
}

pub fn Piles.hold(edit self, fish: Held, total: HeldTotal) {
  @held.push(fish)
  edit group = @groups[fish.group]
  group.held.add(HeldTotal { ..total, most_grams: fish.grams })
  group.last_held_line = max(group.last_held_line, fish.line)
}

// Grades the waiting fish, and leaves none waiting.
pub simd fn Piles.grade(edit self, edit waiting: Waiting, species: Species) {
  verdicts = waiting.block.grade(species)
  numbers = verdicts.grade_numbers(u32(species.freshness.size))
  for lane in 0..min(waiting.count, lanes) {
    line = waiting.lines[lane]
    group = waiting.groups[lane]
    if numbers[lane] == 0 {
      @refuse(line, group, waiting.block.reading(lane), verdicts.verdict(lane))
      continue
    }

    key = u64(group) * @stride + numbers[lane]
    var pile = @cache[Int(key % cache_size)]
    if @piles[pile].key != key { pile = @start_pile(key, group, verdicts.verdict(lane)) }
    @piles[pile].count += 1
    @piles[pile].whole_grams += verdicts.whole_weight(lane)
    @graded.push(Graded { pile, line, grams: waiting.block.reading(lane).grams })
  }

  waiting.count = 0
}

fn Piles.refuse(edit self, line: u16, group: u16, fish: Reading, verdict: Verdict) {
  @hold(
    Held {
      line,
      group,
      flaws: Flaws.of_verdict(verdict),
      grams: fish.grams,
      length: u16(fish.length),
      temperature: fish.temperature,
      age: fish.age,
    },
    HeldTotal { fish: 1, grams: fish.grams, whole_grams: verdict.whole_grams },
  )
}

fn Piles.start_pile(edit self, key: u64, group: u16, verdict: Verdict) -> u16 {
  grade = verdict.sale_grade() else panic("a fish with a grade's number has a grade")
  pile = u16(@piles.size)
  @piles.push(Pile { key })
  @runs.push(Run { group, count: 0, grade, whole_grams: 0 })
  @cache[Int(key % cache_size)] = pile
  pile
}

pub data Sorted { groups: List<Group>, runs: List<Run>, sold: Sold, held: List<Held> }

// It's a counting sort, which keeps each run's fish in the order that they were graded.
pub fn Piles.finish(take self) -> Sorted {
  var runs = take @runs, held = take @held
  var next = List.filled(@piles.size, u32(0)), count: u32 = 0
  for at in 1..@piles.size {
    pile = @piles[at]
    next[at] = count
    count += pile.count
    runs[at - 1].count = u16(pile.count)
    runs[at - 1].whole_grams = Int(pile.whole_grams)
  }

  var fish = List.filled(count, Fish { line: 0, grams: 0 }), heavy_by_line = Map<u16, Grams>()
  for one in @graded {
    grams = u16.of(one.grams) else 0
    if grams == 0 { heavy_by_line[one.line] = one.grams }
    at = next[one.pile]
    fish[at] = Fish { line: one.line, grams }
    next[one.pile] = at + 1
  }

  held.sort_by_int(one => one.line)
  held.shrink_to_fit()
  Sorted { groups: take @groups, runs, sold: Sold { fish, heavy_by_line }, held }
}
