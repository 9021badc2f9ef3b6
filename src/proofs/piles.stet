// How fish are stored in piles and runs, and why sorting them neither loses nor moves one.
part of piles

spec fn is_unusual(one: Graded) -> Bool { one.grade is none or one.fish.grams > 0xffff }

spec fn has_weight(heavy_by_line: Map<u16, Grams>, one: Graded) -> Bool {
  one.grade is none
    or one.fish.grams <= 0xffff
    or (0 <= one.fish.line <= 0xffff and heavy_by_line.has(u16(one.fish.line)))
}

spec fn unpack(bits: u32) -> Weighed { Weighed { line: bits & 0xffff, grams: bits >> 16 } }

spec fn short(fish: Weighed) -> Weighed {
  Weighed { line: fish.line, grams: if fish.grams <= 0xffff { fish.grams } else { 0 } }
}

spec fn pile_of(key: Int, large_keys: Map<Int, u32>) -> Int? {
  if key < direct_keys { return key }
  if key > Int.max_value() { return none }
  Int(try large_keys.get(key))
}

spec fn is_its_pile(pile: Int, fish: Graded, stride: Int, large_keys: Map<Int, u32>) -> Bool {
  grade = fish.grade else return pile == no_pile
  fish.group >= 0
    and 0 <= grade < stride - 1
    and pile != no_pile
    and pile_of(fish.group * stride + grade + 1, large_keys) == pile
}

// Each large key has a pile to itself, after the direct ones.
spec fn are_large_keys_sound(large_keys: Map<Int, u32>, pile_count: Int) -> Bool {
  every key, pile in large_keys {
    key >= direct_keys
      and direct_keys <= pile < pile_count
      and every other, its_pile in large_keys {
        if its_pile == pile { other == key }
      }
  }
}

spec fn is_tally(tally: Int, count: Int) -> Bool {
  count * one_fish <= tally <= count * (one_fish + 2_000_000_000)
}

spec fn are_tallied(piles: [u32], tallies: [u64]) -> Bool {
  (every pile in piles { pile < tallies.size })
    and every at, tally in tallies { is_tally(tally, piles.count(pile => pile == at)) }
}

spec fn are_stored(
  fish: [Graded],
  graded: [u32],
  piles: [u32],
  stride: Int,
  large_keys: Map<Int, u32>,
) -> Bool {
  graded.size == fish.size and piles.size == fish.size and every k, one in fish {
    unpack(graded[k]) == short(one.fish) and is_its_pile(piles[k], one, stride, large_keys)
  }
}

// Whether `due` is where the block's verdicts send the waiting fish.
spec fn are_verdicts(
  due: [Graded],
  waiting: Waiting,
  verdicts: Verdicts,
  species: Species,
) -> Bool {
  due.size == waiting.count and due.size <= lanes and every k, one in due {
    one.group == waiting.tags[k] >> 16
      and one.fish
        == Weighed { line: waiting.tags[k] & 0xffff, grams: waiting.block.reading(k).grams }
      and if verdicts.verdict(k).sale_grade() is some(sold) {
        one.grade == sold.number(species)
          and sold.number(species) < species.sizes.size * species.freshness.size
      } else {
        one.grade is none
      }
  }
}

spec fn is_ascending(piles: [Used]) -> Bool {
  every later, used in piles {
    every at in 0..later { piles[at].key < used.key }
  }
}

// Whether these are all the piles that have fish, in the order of their keys.
spec fn Piles.are_used(self, piles: [Used]) -> Bool {
  is_ascending(piles)
    and piles.all_distinct(used => used.pile)
    and (every used in piles {
      used.key > 0 and 0 < used.pile < @tallies.size and pile_of(used.key, @large_keys) == used.pile
    })
    and every pile in @graded_piles { pile == no_pile or piles.any(used => used.pile == pile) }
}

// Whether each pile has a run of its size, which starts where the one before it ends.
spec fn is_laid_out(runs: [Run], piles: [Used], starts: [u32], graded_piles: [u32]) -> Bool {
  runs.size == piles.size and every at, used in piles {
    0 <= used.pile < starts.size
      and starts[used.pile] == (if at == 0 { 0 } else { runs[at - 1].end() })
      and runs[at].end() == starts[used.pile] + graded_piles.count(pile => pile == used.pile)
      and every earlier in 0..at { runs[earlier].end() <= starts[used.pile] }
  }
}

spec fn owns_its_runs(group: Group, number: Int, piles: [Used], stride: Int) -> Bool {
  stride > 0
    and (group.run_count == 0 or group.first_run + group.run_count <= piles.size)
    and every run, used in piles {
      (used.key / stride == number) == (group.first_run <= run < group.first_run + group.run_count)
    }
}

// Whether no two piles would be written over each other.
spec fn are_apart(starts: [u32], piles: [u32]) -> Bool {
  every a in 1..starts.size {
    every b in 1..starts.size {
      (a_size, b_size) = (piles.count(pile => pile == a), piles.count(pile => pile == b))
      a == b
        or a_size == 0
        or b_size == 0
        or starts[a] + a_size <= starts[b]
        or starts[b] + b_size <= starts[a]
    }
  }
}

spec fn has_at(fish: [Fish], start: Int, part: [Fish]) -> Bool {
  every at, one in part { 0 <= start + at < fish.size and fish[start + at] == one }
}

// One pile's fish, in the order that they were graded.
spec fn members(graded: [u32], piles: [u32], pile: Int) -> [Fish] {
  require graded.size == piles.size
  claim result.size == piles.count(one => one == pile)

  if graded.is_empty() { return [] }
  last = graded.size - 1
  members(graded[..last], piles[..last], pile)
    + if piles[last] == pile { [unpack_fish(graded[last])] } else { [] }
}

spec fn weigh(sold: Sold, short_fish: Weighed) -> Weighed {
  if not (0 <= short_fish.line <= 0xffff and 0 <= short_fish.grams <= 0xffff) { return short_fish }
  sold.weigh(Fish { line: u16(short_fish.line), grams: u16(short_fish.grams) })
}

proof fn weight_is_kept(piles: Piles, sold: Sold, one: Graded) {
  require piles.has_heavy_weights(),
    identical(sold.heavy_by_line, piles.heavy_by_line),
    piles.fish.has(one),
    one.grade is not none
  require every a: Graded, b: Graded {
    if piles.copies(a) > 0 and piles.copies(b) > 0 and a.fish.line == b.fish.line { a == b }
  }

  claim weigh(sold, short(one.fish)) == one.fish
}

// A pile has just the fish with its key.
proof fn pile_has_the_fish(piles: Piles, sold: Sold, pile: Int, one: Graded, count: Int) {
  require 0 <= count <= piles.fish.size,
    one.grade is not none,
    is_its_pile(pile, one, piles.stride, piles.large_keys)
  require every fish in piles.fish {
    if fish.grade is not none { weigh(sold, short(fish.fish)) == fish.fish }
  }

  claim members(piles.graded[..count], piles.graded_piles[..count], pile)
      .map(fish => sold.weigh(fish))
      .count_of(one.fish)
    == piles.fish[..count].count_of(one)
  decreases count

  if count > 0 {
    last = count - 1
    pile_has_the_fish(piles, sold, pile, one, last)
    other = piles.fish[last]
    if other.grade is some(its_grade) and one.grade is some(grade) {
      prove sold.weigh(unpack_fish(piles.graded[last])) == other.fish
    }

    prove (piles.graded_piles[last] == pile)
      == (other.group == one.group and other.grade == one.grade)
  }
}

proof fn run_has_the_fish(piles: Piles, sold: Sold, used: [Used], group: Group, one: Graded) {
  require piles.are_used(used),
    owns_its_runs(group, one.group, used, piles.stride),
    sold.runs.size == used.size,
    one.group >= 0
  require every at, run in sold.runs {
    run.grade() == used[at].key % piles.stride - 1
      and sold.run_fish(at) == members(piles.graded, piles.graded_piles, used[at].pile)
  }

  require every fish in piles.fish {
    if fish.grade is not none { weigh(sold, short(fish.fish)) == fish.fish }
  }

  claim if one.grade is some(grade) {
    sold.weighed(group, grade).count_of(one.fish) == piles.fish.count_of(one)
  }

  if one.grade is some(grade) {
    if sold.run_of(group.first_run, group.run_count, grade) is some(at) {
      pile_has_the_fish(piles, sold, used[at].pile, one, piles.fish.size)
    }
  }
}
