// A batch is a stretch of the log, graded, with its like fish side by side. It depends on no other
// batch, so it numbers its own lines, boats and species codes.
import ./boxing { Weighed }
import ./grading { State }
import ./headers { Header }
import ./held { Held, HeldTotal }
import ./landed { Graded, Label, Landed }
import ./units { Grams }

// So a line, and the position of anything that a line adds, fits in 16 bits.
pub const max_lines = 65_535

pub type Batch {
  pub readonly line_count: Size,
  pub readonly different_header: Size?,  // The first such line, for which the log is refused.
  pub readonly boats: List<Text>,
  pub readonly codes: List<Text>,  // The rules' species come first.
  pub readonly sorted: Sorted,
  pub readonly header: ProofOnly<Header>,
  pub readonly lines: ProofOnly<List<List<u8>>>,
  pub readonly read: ProofOnly<List<Landed>>,
}
  claim @sorted.is_sound() and @lines.size == @line_count

  // Each line that isn't blank or a repeated header gave one fish, with its own line number.
  claim landed.are_read_from(@read, @lines, 0, [@header])

  // The batch has just the fish that were read, each in its own place.
  claim @sorted.has_just(@read, @labels())

pub fn Batch.new(
  line_count: Size,
  different_header: Size?,
  take boats: List<Text>,
  take codes: List<Text>,
  take sorted: Sorted,
  header: ProofOnly<Header>,
  lines: ProofOnly<List<List<u8>>>,
  read: ProofOnly<List<Landed>>,
) -> Batch {
  proved require sorted.is_sound(),
    lines.size == line_count,
    landed.are_read_from(read, lines, 0, [header])
  proved require sorted.has_just(read, labels_of(sorted.groups, boats, codes))
  claim result.header == header and result.lines == lines and result.read == read

  Batch { line_count, different_header, boats, codes, sorted, header, lines, read }
}

pub fn Batch.into_sorted(take self) -> Sorted {
  claim identical(result, old @sorted)

  take @sorted
}

pub spec fn Batch.labels(self) -> [Label] { labels_of(@sorted.groups, @boats, @codes) }

pub spec fn labels_of(groups: [Group], boats: [Text], codes: [Text]) -> [Label] {
  groups.map(group => Label {
    boat: name_at(boats, group.boat),
    code: name_at(codes, group.code),
    state: group.state,
  })
}

pub spec fn name_at(names: [Text], at: Int) -> [u8] {
  if names.get(at) is some(name) { name.bytes } else { [] }
}

// The fish that have a boat, a species code and a state in common.
pub data Group {
  boat: u16,
  code: u32,
  state: State,
  first_run: u16 = 0,  // Its runs are side by side, in the order of their grades.
  run_count: u16 = 0,
  sold_whole_grams: Int = 0,
  held: HeldTotal = HeldTotal {},
  last_held_line: u16 = 0,
}

pub spec fn Group.key(self) -> (u16, u32, State) { (@boat, @code, @state) }

// The fish of one lot, in the log's order. They follow the fish of the run before.
pub type Run { bits: u64 }

pub fn Run.new(grade: Int, end: u16) -> Run {
  require 0 <= grade < 1 << 48
  claim result.grade() == grade and result.end() == end

  Run { bits: u64(grade) * 65_536 + end }
}

// As `Grade.number` numbers it.
pub fn Run.grade(self) -> Int { Int(@bits / 65_536) }

// Where the run ends among the batch's fish.
pub fn Run.end(self) -> Int { Int(@bits % 65_536) }

// The fish that go into lots, in four bytes each.
pub data Sold { runs: List<Run>, fish: List<Fish>, heavy_by_line: Map<u16, Grams> }

// `grams` is 0 for a fish whose weight doesn't fit, and no fish weighs nothing.
pub data Fish { line: u16, grams: u16 }

pub inline fn Sold.grams(self, fish: Fish) -> Grams {
  claim result == @weigh(fish).grams

  if fish.grams != 0 { return fish.grams }
  @heavy_by_line.get(fish.line) else panic("a heavy fish's weight is kept")
}

pub fn Sold.fish_in(self, run: Int) -> [Fish] {
  claim result == @run_fish(run)

  start = if run == 0 { 0 } else { @runs[run - 1].end() }
  @fish[start..@runs[run].end()]
}

// Returns a group's fish of one grade. There may be none.
pub fn Sold.fish_of(self, first_run: u16, run_count: u16, grade: Int) -> [Fish] {
  claim if @is_in_order(first_run, run_count) { result == @grade_fish(first_run, run_count, grade) }

  runs = @runs[first_run..Int(first_run) + run_count]
  at = runs.partition_point(run => run.grade() < grade)
  if at == runs.size or runs[at].grade() != grade { return [] }
  @fish_in(first_run + at)
}

pub spec fn Sold.weigh(self, fish: Fish) -> Weighed {
  grams = if fish.grams != 0 { Int(fish.grams) } else { Int(@heavy_by_line.get(fish.line) else 0) }
  Weighed { line: fish.line, grams }
}

// The fish with their lines in the whole log, if the batch starts at `first_line`.
pub spec fn Sold.weigh_all(self, fish: [Fish], first_line: Int) -> [Weighed] {
  fish.map(one => @weigh(one).moved(first_line))
}

pub spec fn Sold.run_fish(self, run: Int) -> [Fish] {
  if not (0 <= run < @runs.size) { return [] }
  (start, end) = (if run == 0 { 0 } else { @runs[run - 1].end() }, @runs[run].end())
  if start <= end <= @fish.size { @fish[start..end] } else { [] }
}

// Whether these runs exist, and each has a later grade than those before it.
pub spec fn Sold.is_in_order(self, first_run: Int, run_count: Int) -> Bool {
  every later in first_run..first_run + run_count {
    0 <= later < @runs.size
      and every run in first_run..later { run >= 0 and @runs[run].grade() < @runs[later].grade() }
  }
}

pub spec fn Sold.run_of(self, first_run: Int, run_count: Int, grade: Int) -> Int? {
  claim if result is some(run) {
    first_run <= run < first_run + run_count
      and 0 <= run < @runs.size
      and @runs[run].grade() == grade
  } else {
    every run, each in @runs {
      if first_run <= run < first_run + run_count { each.grade() != grade }
    }
  }

  decreases run_count

  if run_count <= 0 { return none }
  last = first_run + run_count - 1
  if 0 <= last < @runs.size and @runs[last].grade() == grade {
    last
  } else {
    @run_of(first_run, run_count - 1, grade)
  }
}

pub spec fn Sold.grade_fish(self, first_run: Int, run_count: Int, grade: Int) -> [Fish] {
  run = @run_of(first_run, run_count, grade) else return []
  @run_fish(run)
}

pub spec fn Sold.weighed(self, group: Group, grade: Int) -> [Weighed] {
  @grade_fish(group.first_run, group.run_count, grade).map(fish => @weigh(fish))
}

// A batch's fish, once they're sorted. `held` is in the log's order.
pub data Sorted { groups: List<Group>, sold: Sold, held: List<Held> }

// How many times the fish is in its place.
pub spec fn Sorted.copies(self, one: Graded) -> Int {
  grade = one.grade else return @held.map(fish => fish.graded()).count_of(one)
  if not (0 <= one.group < @groups.size) { return 0 }
  @sold.weighed(@groups[one.group], grade).count_of(one.fish)
}

pub spec fn Sorted.is_sound(self) -> Bool {
  (every group in @groups { @sold.is_in_order(group.first_run, group.run_count) })
    and (every fish in @held { fish.group < @groups.size })
    and @groups.sum(group => group.held.fish) == @held.size
    and @groups.sum(group => group.held.grams) == @held.sum(fish => fish.grams)
}

// The same, if the groups have these labels.
pub spec fn Sorted.labeled_copies(self, labels: [Label], one: Landed) -> Int {
  if one.grade is none {
    return @held.count(fish => fish.graded().landed(labels) == one)
  }

  range_list(0, @groups.size).sum(group => @group_copies(labels, group, one))
}

pub spec fn Sorted.group_copies(self, labels: [Label], group: Int, one: Landed) -> Int {
  if labels.get(group) == one.label {
    @copies(Graded { group, grade: one.grade, fish: one.fish })
  } else {
    0
  }
}

pub spec fn Sorted.has_just(self, read: [Landed], labels: [Label]) -> Bool {
  every one: Landed { @labeled_copies(labels, one) == read.count_of(one) }
}

pub proof fn labels_keep_the_fish(sorted: Sorted, due: [Graded], labels: [Label]) {
  require sorted.is_sound(),
    labels.size == sorted.groups.size,
    every each in due { 0 <= each.group < labels.size }
  require every one: Graded {
    if one.group < labels.size { sorted.copies(one) == due.count_of(one) }
  }

  claim sorted.has_just(due.map(each => each.landed(labels)), labels)

  held = sorted.held.map(fish => fish.graded())
  prove every one: Landed {
    sorted.labeled_copies(labels, one) == due.count(each => each.landed(labels) == one)
  } by {
    sum_same(
      range_list(0, labels.size),
      group => sorted.group_copies(labels, group, one),
      group => landed.in_group(due, labels, group, one),
    )
    if one.grade is none {
      landed.count_by_groups(held, labels, one)
      sum_same(
        range_list(0, labels.size),
        group => sorted.group_copies(labels, group, one),
        group => landed.in_group(held, labels, group, one),
      )
    }
  }
}
