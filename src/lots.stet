// Gathers the batches' runs into lots, and counts their boxes. The fish stay in their batches.
part proofs/lots

import parallel
import ./batches { Fish, Sold }
import ./boxing { Boxing, Weighed }
import ./grading { State }
import ./held { Held }
import ./landed { Label, Landed }
import ./rules { BoxGrams }

// What's kept of a batch. `accounts` and `states` have one for each of its groups.
pub data Kept {
  first_line: Int,
  sold: Sold,
  held: List<Held>,
  accounts: List<u32>,
  states: List<State>,
  labels: ProofOnly<List<Label>>,
}

// The runs that one group has in one batch.
pub data Visit { batch: u32, first_run: u16, run_count: u16 }

// The lots that differ only in grade. Their fish are in a range of the night's visits.
pub data Family {
  account: u32,
  state: State,
  box_grams: BoxGrams,
  first_visit: u32,
  end_visit: u32,
}

// A place in a lot from which the packing list can carry on, without the fish before it.
pub data Mark { visit: u32, fish_count: Int, boxing: Boxing }

pub data Lot {
  family: u32,
  grade: Int,  // as `Grade.number` numbers it
  fish_count: Int = 0,
  grams: Int = 0,
  boxing: Boxing = Boxing.new(),
  marks: List<Mark> = [],
}

// About how many visits make work enough for a core.
const visits_at_once = 500

// Returns the lots in the order of their families, and then of their grades. A lot gets a mark
// after every `mark_rows` fish or so.
pub fn gather(families: [Family], visits: [Visit], batches: [Kept], mark_rows: Size) -> List<Lot> {
  proved require are_sound(families, visits, batches)
  claim are_lots_of(result, 0, families.size, families, visits, batches)

  share = max(families.size * visits_at_once / max(visits.size, 1), 1)
  shares = parallel.filled_by(families.size.ceil_div(share), n => {
    gather_some(
      n * share,
      min((n + 1) * share, families.size),
      families,
      visits,
      batches,
      mark_rows,
    )
  })

  var all = List<Lot>()
  all.reserve_exact(shares.sum(some_lots => some_lots.size))
  for n, some_lots in take shares {
    invariant are_lots_of(all, 0, min(n * share, families.size), families, visits, batches)

    proof lots_join(
      all,
      some_lots,
      0,
      n * share,
      min((n + 1) * share, families.size),
      families,
      visits,
      batches,
    )
    all.append(some_lots)
  }

  all
}

fn gather_some(
  start: Size,
  end: Size,
  families: [Family],
  visits: [Visit],
  batches: [Kept],
  mark_rows: Size,
) -> List<Lot> {
  require start <= end <= families.size
  proved require are_sound(families, visits, batches)
  claim are_lots_of(result, start, end, families, visits, batches)

  var found = List<Lot>(), by_grade = Map<Int, Lot>()
  for at in start..end {
    box_family(edit by_grade, u32(at), families[at], visits, batches, mark_rows)
    more = by_grade.values().sorted_by(lot => lot.grade)
    proof family_has_its_lots(by_grade, more, at, families, visits, batches)
    proof lots_join(found, more, start, at, at + 1, families, visits, batches)
    found.append(more)
    by_grade.clear()
  }

  found
}

fn box_family(
  edit by_grade: Map<Int, Lot>,
  position: u32,
  family: Family,
  visits: [Visit],
  batches: [Kept],
  mark_rows: Size,
) {
  proved require by_grade.is_empty(),
    family.first_visit <= family.end_visit <= visits.size,
    are_in_order(visits, batches)
  claim every grade: Int {
    is_gathered(by_grade.get(grade), grade, position, family, family.end_visit, visits, batches)
  }

  for at in family.first_visit..family.end_visit {
    invariant every grade: Int {
      is_gathered(by_grade.get(grade), grade, position, family, at, visits, batches)
    }

    // Each visit is to another batch, and so isn't in the cache.
    if visits.get(at + 4) is some(later) {
      batches[later.batch].sold.runs.prefetch(later.first_run)
    }

    if visits.get(at + 2) is some(later) { prefetch_fish(batches[later.batch], later) }

    visit = visits[at]
    batch = batches[visit.batch]
    for done in 0..visit.run_count {
      invariant every grade: Int {
        is_gathered(
          by_grade.get(grade),
          grade,
          position,
          family,
          at + Int(batch.sold.run_of(visit.first_run, done, grade) is not none),
          visits,
          batches,
        )
      }

      run = Int(visit.first_run) + done
      grade = batch.sold.runs[run].grade()
      prove batch.sold.run_of(visit.first_run, done, grade) is none
        and batch.sold.run_of(visit.first_run, visit.run_count, grade) == run
      prove is_gathered(by_grade.get(grade), grade, position, family, at, visits, batches)
      edit lot = by_grade.get_or_insert_by(grade, () => Lot { family: position, grade })
      spec before = lot
      prove before.is_boxed(family, at, visits, batches)
      if lot.fish_count - (lot.marks.last()?.fish_count else 0) >= mark_rows {
        lot.marks.push(Mark { visit: u32(at), fish_count: lot.fish_count, boxing: lot.boxing })
      }

      spec marked = lot
      prove marked.is_boxed(family, at, visits, batches)
      lot.add(batch.sold.fish_in(run), batch.sold, family.box_grams, proof_only(batch.first_line))
      proof lot_carries_on(marked, lot, family, at, visits, batches)
    }

    prove every grade: Int {
      is_gathered(by_grade.get(grade), grade, position, family, at + 1, visits, batches)
    } by {
      if batch.sold.run_of(visit.first_run, visit.run_count, grade) is none {
        one_more_visit(family, at, grade, visits, batches)
        if by_grade.get(grade) is some(lot) {
          lot_carries_on(lot, lot, family, at, visits, batches)
        }
      }
    }
  }
}

fn prefetch_fish(batch: Kept, visit: Visit) {
  start = if visit.first_run == 0 { 0 } else { batch.sold.runs[visit.first_run - 1].end() }
  end = batch.sold.runs[Int(visit.first_run) + visit.run_count - 1].end()
  for at in start..min(end + 15, start + 256) by 16 { batch.sold.fish.prefetch(at) }
}

fn Lot.add(edit self, fish: [Fish], sold: Sold, box_grams: BoxGrams, first_line: ProofOnly<Int>) {
  claim @has_added(old self, sold.weigh_all(fish, first_line), box_grams)

  var boxing = @boxing, added = 0
  for one in fish {
    grams = sold.grams(one)
    boxing.add(grams, box_grams)
    added += grams
  }

  @boxing = boxing
  @fish_count += fish.size
  @grams += added
}

// The batch's part of the inspection list.
pub spec fn Kept.held_fish(self) -> [Landed] {
  @held.map(held => {
    one = held.graded().landed(@labels)
    Landed { ..one, fish: one.fish.moved(@first_line) }
  })
}

// The fish of one grade in a visit, with their lines in the whole log.
pub spec fn Visit.fish(self, grade: Int, batches: [Kept]) -> [Weighed] {
  batch = batches.get(@batch) else return []
  batch.sold.weigh_all(batch.sold.grade_fish(@first_run, @run_count, grade), batch.first_line)
}

// The same for a range of visits. Those of a lot's family give the lot's fish.
pub spec fn fish_of(
  grade: Int,
  first: Int,
  end: Int,
  visits: [Visit],
  batches: [Kept],
) -> [Weighed] {
  if 0 <= first <= end <= visits.size {
    visits[first..end].flat_map(visit => visit.fish(grade, batches))
  } else {
    []
  }
}

pub spec fn are_in_order(visits: [Visit], batches: [Kept]) -> Bool {
  every visit in visits {
    batches.get(visit.batch) is some(batch)
      and batch.sold.is_in_order(visit.first_run, visit.run_count)
  }
}

pub spec fn are_sound(families: [Family], visits: [Visit], batches: [Kept]) -> Bool {
  are_in_order(visits, batches)
    and every family in families { family.first_visit <= family.end_visit <= visits.size }
}

// Whether the lot's counts, weight and marks are those of its fish in the visits before `end`.
pub spec fn Lot.is_boxed(self, family: Family, end: Int, visits: [Visit], batches: [Kept]) -> Bool {
  fish = fish_of(@grade, family.first_visit, end, visits, batches)
  @fish_count == fish.size
    and @grams == fish.sum(one => one.grams)
    and @boxing.stand() == boxing.no_boxes().after_all(fish, family.box_grams)
    and every at, mark in @marks {
      (if at == 0 { family.first_visit } else { @marks[at - 1].visit }) <= mark.visit <= end
        and mark.is_right(@grade, family, visits, batches)
    }
}

pub spec fn Mark.is_right(
  self,
  grade: Int,
  family: Family,
  visits: [Visit],
  batches: [Kept],
) -> Bool {
  fish = fish_of(grade, family.first_visit, @visit, visits, batches)
  family.first_visit <= @visit
    and @fish_count == fish.size
    and @boxing.stand() == boxing.no_boxes().after_all(fish, family.box_grams)
}

// Whether the families from `start` to `end` have one lot for each grade in which they have fish.
pub spec fn are_lots_of(
  lots: [Lot],
  start: Int,
  end: Int,
  families: [Family],
  visits: [Visit],
  batches: [Kept],
) -> Bool {
  0 <= start <= end <= families.size
    and (every lot in lots {
      start <= lot.family < end
        and lot.is_boxed(families[lot.family], families[lot.family].end_visit, visits, batches)
    })
    and every at in start..end {
      every grade: Int {
        count = lot_count(lots, at, grade)
        count == 1
          or (count == 0
            and fish_of(grade, families[at].first_visit, families[at].end_visit, visits, batches)
              .is_empty())
      }
    }
}

pub spec fn lot_count(lots: [Lot], family: Int, grade: Int) -> Int {
  lots.count(lot => lot.family == family and lot.grade == grade)
}
