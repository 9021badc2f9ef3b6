// The words in which the claims say what was read, and where it ends up. None of this is compiled.
import ./boxing { Weighed }
import ./facts { Facts }
import ./grading { Reading, State }
import ./headers { Header }
import ./parsers { unknown_name }
import ./rules { Species }
import ./windows

// A fish's boat and species code, by name, and its state.
pub spec data Label { boat: List<u8>, code: List<u8>, state: State }

// A fish and its place. Its grade is none on the inspection list.
pub spec data Landed { label: Label, grade: Int?, fish: Weighed }

// The same within a batch, where a group's number stands for a label.
pub spec data Graded { group: Int, grade: Int?, fish: Weighed }

pub spec fn Graded.landed(self, labels: [Label]) -> Landed {
  @landed_as(labels.get(@group) else Label { boat: [], code: [], state: :whole })
}

pub spec fn Graded.landed_as(self, label: Label) -> Landed {
  Landed { label, grade: @grade, fish: @fish }
}

// A fish whose line was sound, and that's waiting to be graded.
pub spec data Ungraded { line: Int, group: Int, reading: Reading }

// Where the plain version of grading sends it.
pub spec fn Ungraded.graded(self, species: Species) -> Graded {
  grade = grading.grade(@reading, species).sale_grade()
  Graded {
    group: @group,
    grade: if grade is some(sold) { sold.number(species) } else { none },
    fish: Weighed { line: @line, grams: @reading.grams },
  }
}

// A fish of which only this much is known.
pub spec fn Landed.of(fish: Facts, line: Int, grade: Int?) -> Landed {
  Landed { label: Label.of(fish), grade, fish: Weighed { line, grams: fish.grams else 0 } }
}

// Whether both have the same line, weight, boat and code, as the inspection list shows them.
pub spec fn Landed.is_like(self, other: Landed) -> Bool {
  @fish == other.fish and @label.boat == other.label.boat and @label.code == other.label.code
}

pub spec fn Label.of(fish: Facts) -> Label {
  (boat, code) = (fish.boat else unknown_name, fish.species_code else unknown_name)
  Label { boat: boat.bytes, code: code.bytes, state: fish.state else :whole }
}

pub spec fn blank_lines(count: Int) -> [List<u8>] { range_list(0, count).map(_ => []) }

// A blank line may start with a byte-order mark.
pub spec fn is_blank(line: [u8]) -> Bool {
  mark_size = if line is [0xef, 0xbb, 0xbf, ..] { 3 } else { 0 }
  every at, byte in line { at < mark_size or byte is ' ' | '\t' | '\n' | '\r' | 12 }
}

// Whether the line's cells are those of one of these headers.
pub spec fn repeats(line: [u8], headers: [Header]) -> Bool {
  line.size <= Size.max_items()
    and any header in headers { header.is_repeated_by(windows.without_ending(line)) }
}

// Whether a line may give this many fish. A blank one gives none, and so may a repeated header.
pub spec fn may_give(lines: [List<u8>], at: Int, fish: Int, headers: [Header]) -> Bool {
  text = lines.get(at) else return fish == 0
  fish == Int(not is_blank(text)) or (fish == 0 and repeats(text, headers))
}

pub spec fn count_from(fish: [Landed], line: Int) -> Int {
  fish.count(one => one.fish.line == line)
}

pub proof fn order_is_ignored(fish: [Landed], shuffled: [Landed], line: Int) {
  require is_permutation(fish, shuffled)
  claim count_from(fish, line) == count_from(shuffled, line)
}

// Whether each line gave its fish, in order and with that line's number, and each that's to be sold
// weighs something.
pub spec fn are_read_from(
  read: [Landed],
  lines: [List<u8>],
  first_line: Int,
  headers: [Header],
) -> Bool {
  opaque

  (every line: Int {
    may_give(lines, line - first_line, count_from(read, line), headers)
  })
    and (every at, one in read {
      first_line <= one.fish.line < first_line + lines.size
        and every earlier in 0..at { read[earlier].fish.line < one.fish.line }
    })
    and every one in read { one.grade is none or one.fish.grams > 0 }
}

pub proof fn reading_carries_on(
  read: [Landed],
  lines: [List<u8>],
  first_line: Int,
  more: [Landed],
  more_lines: [List<u8>],
  headers: [Header],
) {
  require are_read_from(read, lines, first_line, headers),
    are_read_from(more, more_lines, first_line + lines.size, headers)
  claim are_read_from(read + more, lines + more_lines, first_line, headers)
}

pub proof fn more_headers(
  read: [Landed],
  lines: [List<u8>],
  first_line: Int,
  headers: [Header],
  more: [Header],
) {
  require are_read_from(read, lines, first_line, headers),
    every header in headers { more.has(header) }
  claim are_read_from(read, lines, first_line, more)
}

pub proof fn each_line_has_a_fish(
  read: [Landed],
  lines: [List<u8>],
  first_line: Int,
  headers: [Header],
) {
  require read.size == lines.size, every line in lines { not is_blank(line) }
  require every at, one in read { one.fish.line == first_line + at and one.fish.grams > 0 }
  claim are_read_from(read, lines, first_line, headers)

  if lines.size > 0 {
    each_line_has_a_fish(read[..read.size - 1], lines[..lines.size - 1], first_line, headers)
  }
}

// The fish with a label are those of the groups that have it.
pub proof fn count_by_groups(fish: [Graded], labels: [Label], one: Landed) {
  require every each in fish { 0 <= each.group < labels.size }
  claim fish.count(each => each.landed(labels) == one)
    == range_list(0, labels.size).sum(group => in_group(fish, labels, group, one))

  if fish.last() is some(last) {
    earlier = fish[..fish.size - 1]
    count_by_groups(earlier, labels, one)
    sum_differs_at(
      range_list(0, labels.size),
      last.group,
      group => in_group(fish, labels, group, one),
      group => in_group(earlier, labels, group, one),
    )
  }
}

pub spec fn in_group(fish: [Graded], labels: [Label], group: Int, one: Landed) -> Int {
  if labels.get(group) == one.label {
    fish.count_of(Graded { group, grade: one.grade, fish: one.fish })
  } else {
    0
  }
}
