// The words that the sorter's claims use, and its lemmas.
part of sorter

// A fish that's waiting counts as being where it will go.
spec fn waiting_copies(waiting: [Waiting], fish: Graded) -> Int {
  waiting.sum(queue => queue.graded().count_of(fish))
}

spec fn are_queues(waiting: [Waiting], auction: Rules, group_count: Int) -> Bool {
  waiting.size == auction.species.size and every at, queue in waiting {
    queue.species == auction.species[at] and every fish in queue.fish { fish.group < group_count }
  }
}

spec fn are_labels(
  labels: [Label],
  keys: [(u16, u32, State)],
  boats: [List<u8>],
  codes: [List<u8>],
) -> Bool {
  labels.size == keys.size and every at, label in labels {
    boats.get(keys[at].0) == label.boat
      and codes.get(keys[at].1) == label.code
      and keys[at].2 == label.state
  }
}

// Whether the meaning's group has its species and state.
spec fn is_meaning(meaning: Meaning, labels: [Label], auction: Rules) -> Bool {
  labels.get(meaning.group) is some(label)
    and auction.species.get(meaning.species) is some(species)
    and label.code == species.code.bytes
    and label.state == meaning.state
}

// Whether every number still stands for what it did.
spec fn Sorter.extends(self, earlier: Sorter) -> Bool {
  @reader.auction == earlier.reader.auction
    and earlier.register.labels.is_prefix_of(@register.labels)
    and earlier.heads.all() == @heads.all()
    and @reader.sale_time == earlier.reader.sale_time
    and @reader.header == earlier.reader.header
}

// Where a fish from the general reader has to end up. It's none if the ids aren't this reader's.
spec fn place_of_measured(fish: Measured, line: Int, reader: Reader) -> Landed? {
  boat = try reader.boats.all().get(Int(fish.boat))
  species = try reader.auction.species.get(Int(fish.species))
  label = Label { boat, code: species.code.bytes, state: fish.reading.state }
  Ungraded { line, group: 0, reading: fish.reading }.graded(species).landed_as(label)
}

// Whether this is the meaning of the latest line.
spec fn Sorter.is_last_meaning(self, meaning: Meaning) -> Bool {
  is_meaning(meaning, @register.labels, @reader.auction)
    and @register.read.last() is some(one)
    and one.fish.line == @register.lines.size - 1
    and @register.labels.get(meaning.group) == one.label
}

spec fn was_read(known: Remembered, labels: [Label], read: [Landed], lines: [List<u8>]) -> Bool {
  any one in read {
    labels.get(known.meaning.group) == one.label
      and lines.get(one.fish.line) is some(line)
      and known.head.is_prefix_of(line)
  }
}

// Whether the window's line `first + k` either has no meaning, or is a head that's remembered with
// this one and then a tail that was read.
spec fn Sorter.can_take(
  self,
  window: Window,
  first: Int,
  tails: Tails,
  k: Int,
  meaning: Meaning,
) -> Bool {
  meaning == heads.unknown
    or (is_meaning(meaning, @register.labels, @reader.auction)
      and 0 <= k < lines_at_once
      and tails.agrees(k, window, first + k, @reader.sale_time)
      and @heads.allows(window.line_at(first + k), tails.head_size[k], meaning)
      and tails.grams[k] > 0
      and not landed.is_blank(window.line_at(first + k)))
}

// The fish that the hot loop takes from some lines, whose heads have these meanings.
spec fn taken(
  auction: Rules,
  first_line: Int,
  tails: Tails,
  meanings: [Meaning],
  start: Int,
  end: Int,
) -> [Graded] {
  range_list(start, end).map(k => taken_at(auction, first_line, tails, meanings, k))
}

spec fn taken_at(
  auction: Rules,
  first_line: Int,
  tails: Tails,
  meanings: [Meaning],
  k: Int,
) -> Graded {
  if 0 <= k < min(meanings.size, lines_at_once)
      and auction.species.get(meanings[k].species) is some(species) {
    Ungraded {
      line: first_line + k,
      group: meanings[k].group,
      reading: Reading {
        state: meanings[k].state,
        grams: tails.grams[k],
        length: tails.length[k],
        temperature: tails.temperature[k],
        age: tails.age[k],
      },
    }.graded(species)
  } else {
    Graded { group: 0, grade: none, fish: Weighed { line: 0, grams: 0 } }
  }
}

proof fn found_line_is_sound(
  sorter: Sorter,
  window: Window,
  first: Int,
  tails: Tails,
  k: Int,
  meaning: Meaning,
) {
  require 0 <= k < lines_at_once,
    sorter.heads.allows(heads.line_start(window, first + k), tails.head_size[k], meaning)
  require tails.head_size[k] == 0 or tails.agrees(k, window, first + k, sorter.calendar.sale_time)
  claim sorter.can_take(window, first, tails, k, meaning)
}

proof fn lines_differ(sorter: Sorter) {
  claim every one in sorter.register.due {
    every other in sorter.register.due {
      if one.fish.line == other.fish.line { one == other }
    }
  }
}

proof fn one_more_waits(before: [Waiting], after: [Waiting], at: Int, next: Graded) {
  require 0 <= at < before.size == after.size, after[at].graded() == before[at].graded() + [next]
  require identical(after, before.with_item_at(at, after[at]))
  claim every fish: Graded {
    waiting_copies(after, fish) == waiting_copies(before, fish) + Int(fish == next)
  }
}
