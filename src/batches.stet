// A batch is a stretch of the log, graded, with its like fish side by side. It depends on no other
// batch, so it numbers its own lines, boats and species codes.
import ./boxing { Weighed }
import ./flaws { Flaws }
import ./grading { Grade, Reading, State }
import ./rules { Species }
import ./units { AgeSeconds, Grams, Millidegrees }

// So a line, and the position of anything that a line adds, fits in 16 bits.
pub const max_lines = 65_535

pub data Batch {
  line_count: Size,
  boats: List<Text>,
  codes: List<Text>,  // The rules' species come first.
  groups: List<Group>,
  sold: Sold,
  held: List<Held>,  // in the log's order
}

// The fish that have a boat, a species code and a state in common.
pub data Group {
  boat: u16,
  code: u32,
  state: State,
  first_run: u16 = 0,  // Its runs are side by side, in the order of their grades.
  run_count: u16 = 0,
  sold_whole_grams: Int = 0,
  held: HeldTotal = HeldTotal {},
  last_held_line: u16 = 0,
}

pub spec fn Group.key(self) -> (u16, u32, State) { (@boat, @code, @state) }

// What some fish on the inspection list add up to.
pub data HeldTotal {
  fish: Int = 0,
  grams: Int = 0,
  whole_grams: Int = 0,
  most_grams: Grams = 0,
  misread: Int = 0,
  unweighed: Int = 0,
  unconverted: Int = 0,
}

pub fn HeldTotal.add(edit self, other: HeldTotal) {
  @fish += other.fish
  @grams += other.grams
  @whole_grams += other.whole_grams
  @most_grams = max(@most_grams, other.most_grams)
  @misread += other.misread
  @unweighed += other.unweighed
  @unconverted += other.unconverted
}

// The fish of one lot, in the log's order. They follow the fish of the run before.
pub type Run { bits: u64 }

pub fn Run.new(grade: Int, end: u16) -> Run {
  require 0 <= grade < 1 << 48
  claim result.grade() == grade and result.end() == end

  Run { bits: u64(grade) * 65_536 + end }
}

// A species' grades are numbered from 0, by size and then by freshness.
pub fn Run.grade(self) -> Int { Int(@bits / 65_536) }

// Where the run ends among the batch's fish.
pub fn Run.end(self) -> Int { Int(@bits % 65_536) }

// The fish that go into lots, in four bytes each.
pub data Sold { runs: List<Run>, fish: List<Fish>, heavy_by_line: Map<u16, Grams> }

// `grams` is 0 for a fish whose weight doesn't fit, and no fish weighs nothing.
pub data Fish { line: u16, grams: u16 }

pub inline fn Sold.grams(self, fish: Fish) -> Grams {
  claim result == @weigh(fish).grams

  if fish.grams != 0 { return fish.grams }
  @heavy_by_line.get(fish.line) else panic("a heavy fish's weight is kept")
}

pub fn Sold.fish_in(self, run: Int) -> [Fish] {
  claim result == @run_fish(run)

  start = if run == 0 { 0 } else { @runs[run - 1].end() }
  @fish[start..@runs[run].end()]
}

// Returns a group's fish of one grade. There may be none.
pub fn Sold.fish_of(self, first_run: u16, run_count: u16, grade: Int) -> [Fish] {
  claim if @is_in_order(first_run, run_count) { result == @grade_fish(first_run, run_count, grade) }

  runs = @runs[first_run..Int(first_run) + run_count]
  at = runs.partition_point(run => run.grade() < grade)
  if at == runs.size or runs[at].grade() != grade { return [] }
  @fish_in(first_run + at)
}

pub spec fn Sold.weigh(self, fish: Fish) -> Weighed {
  grams = if fish.grams != 0 { Int(fish.grams) } else { Int(@heavy_by_line.get(fish.line) else 0) }
  Weighed { line: fish.line, grams }
}

pub spec fn Sold.run_fish(self, run: Int) -> [Fish] {
  if not (0 <= run < @runs.size) { return [] }
  (start, end) = (if run == 0 { 0 } else { @runs[run - 1].end() }, @runs[run].end())
  if start <= end <= @fish.size { @fish[start..end] } else { [] }
}

// Whether these runs exist, and each has a later grade than those before it.
pub spec fn Sold.is_in_order(self, first_run: Int, run_count: Int) -> Bool {
  every later in first_run..first_run + run_count {
    0 <= later < @runs.size
      and every run in first_run..later { run >= 0 and @runs[run].grade() < @runs[later].grade() }
  }
}

pub spec fn Sold.run_of(self, first_run: Int, run_count: Int, grade: Int) -> Int? {
  claim if result is some(run) {
    first_run <= run < first_run + run_count
      and 0 <= run < @runs.size
      and @runs[run].grade() == grade
  } else {
    every run, each in @runs {
      if first_run <= run < first_run + run_count { each.grade() != grade }
    }
  }

  decreases run_count

  if run_count <= 0 { return none }
  last = first_run + run_count - 1
  if 0 <= last < @runs.size and @runs[last].grade() == grade {
    last
  } else {
    @run_of(first_run, run_count - 1, grade)
  }
}

pub spec fn Sold.grade_fish(self, first_run: Int, run_count: Int, grade: Int) -> [Fish] {
  run = @run_of(first_run, run_count, grade) else return []
  @run_fish(run)
}

pub spec fn Sold.weighed(self, group: Group, grade: Int) -> [Weighed] {
  @grade_fish(group.first_run, group.run_count, grade).map(fish => @weigh(fish))
}

// A fish on the inspection list. `grams` is 0 if it's unknown, and so are the other measurements of
// a misread fish.
pub data Held {
  line: u16,
  group: u16,
  flaws: Flaws,
  grams: Grams,
  length: u16 = 0,
  temperature: Millidegrees = 0,
  age: AgeSeconds = 0,
}

// Where a fish of a batch is, or should be. Its grade is none on the inspection list.
pub spec data Graded { group: Int, grade: Int?, fish: Weighed }

pub spec fn Held.graded(self) -> Graded {
  Graded { group: @group, grade: none, fish: Weighed { line: @line, grams: @grams } }
}

pub spec fn grade_number(grade: Grade, species: Species) -> Int {
  grade.size * species.freshness.size + grade.freshness
}

// A fish whose line was sound.
pub spec data Measured { line: Int, group: Int, reading: Reading }

// Where the plain version of grading sends it.
pub spec fn Measured.graded(self, species: Species) -> Graded {
  grade = grading.grade(@reading, species).sale_grade()
  Graded {
    group: @group,
    grade: if grade is some(sold) { grade_number(sold, species) } else { none },
    fish: Weighed { line: @line, grams: @reading.grams },
  }
}

// A batch's fish, once they're sorted. `held` is in the log's order.
pub data Sorted { groups: List<Group>, sold: Sold, held: List<Held> }

// How many times the fish is in its place.
pub spec fn Sorted.copies(self, one: Graded) -> Int {
  grade = one.grade else return @held.map(fish => fish.graded()).count_of(one)
  if not (0 <= one.group < @groups.size) { return 0 }
  @sold.weighed(@groups[one.group], grade).count_of(one.fish)
}

pub spec fn Sorted.is_sound(self) -> Bool {
  (every group in @groups { @sold.is_in_order(group.first_run, group.run_count) })
    and @groups.sum(group => group.held.fish) == @held.size
    and @groups.sum(group => group.held.grams) == @held.sum(fish => fish.grams)
}
