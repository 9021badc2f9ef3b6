// Counts the lines that a sorter has taken. For the claims, it also keeps each line's text, and
// where its fish should end up.
import ./headers { Header }
import ./landed { Graded, Label, Landed, are_read_from }

pub type Register {
  pub readonly line_count: Size = 0,
  pub readonly header: ProofOnly<Header>,
  pub readonly lines: ProofOnly<List<List<u8>>> = proof_only([]),

  // Each fish's place by names, the same by group, and the names that each group stands for.
  pub readonly read: ProofOnly<List<Landed>> = proof_only([]),
  pub readonly due: ProofOnly<List<Graded>> = proof_only([]),
  pub readonly labels: ProofOnly<List<Label>> = proof_only([]),
}
  claim @lines.size == @line_count and are_read_from(@read, @lines, 0, [@header])
  claim are_labeled(@due, @labels, @read)

pub fn Register.new(header: ProofOnly<Header>) -> Register { Register { header } }

pub inline fn Register.add_label(edit self, label: ProofOnly<Label>) {
  @labels = proof_only(@labels + [label])
}

pub inline fn Register.add_fish(edit self, fish: ProofOnly<Graded>, line: ProofOnly<List<u8>>) {
  proved require not landed.is_blank(line), fish.fish.line == @line_count
  proved require 0 <= fish.group < @labels.size, fish.grade is none or fish.fish.grams > 0

  spec placed = fish.landed_as(@labels[fish.group])
  proof one_more_line(@read, @lines, placed, line, [@header])
  @line_count += 1
  (@lines, @due, @read) =
    (proof_only(@lines + [line]), proof_only(@due + [fish]), proof_only(@read + [placed]))
}

// Adds `count` lines, each with a fish that was weighed.
pub inline fn Register.add_all(
  edit self,
  count: Size,
  fish: ProofOnly<List<Graded>>,
  lines: ProofOnly<List<List<u8>>>,
) {
  proved require fish.size == count == lines.size, every line in lines { not landed.is_blank(line) }
  proved require every at, one in fish {
    one.fish.line == @line_count + at and 0 <= one.group < @labels.size and one.fish.grams > 0
  }

  spec placed = fish.map(one => one.landed(@labels))
  proof landed.each_line_has_a_fish(placed, lines, @lines.size, [@header])
  @line_count += count
  (@lines, @due, @read) =
    (proof_only(@lines + lines), proof_only(@due + fish), proof_only(@read + placed))
}

// Adds a line that has no fish.
pub inline fn Register.skip(edit self, line: ProofOnly<List<u8>>) {
  proved require landed.is_blank(line) or landed.repeats(line, [@header])

  @line_count += 1
  @lines = proof_only(@lines + [line])
}

// The lines that are skipped count as blank.
pub inline fn Register.skip_to(edit self, line: Size) {
  require line >= @line_count

  @lines = proof_only(@lines + landed.blank_lines(line - @line_count))
  @line_count = line
}

spec fn are_labeled(due: [Graded], labels: [Label], read: [Landed]) -> Bool {
  read.size == due.size and every at, one in due {
    0 <= one.group < labels.size and read[at] == one.landed_as(labels[one.group])
  }
}

proof fn one_more_line(
  read: [Landed],
  lines: [List<u8>],
  fish: Landed,
  text: [u8],
  headers: [Header],
) {
  require landed.are_read_from(read, lines, 0, headers), not landed.is_blank(text)
  require fish.fish.line == lines.size, fish.grade is none or fish.fish.grams > 0
  claim landed.are_read_from(read + [fish], lines + [text], 0, headers)
}
