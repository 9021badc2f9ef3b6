// Gathers the batches' runs into lots, and counts their boxes. The fish stay in their batches.
import parallel
import ./batches { Fish, Held, Sold }
import ./boxing { Boxing }
import ./grading { State }
import ./rules { BoxGrams }

// What's kept of a batch. `accounts` has one for each of its groups.
pub data Kept { first_line: Int, sold: Sold, held: List<Held>, accounts: List<u32> }

// The runs that one group has in one batch.
pub data Visit { batch: u32, first_run: u16, run_count: u16 }

// The lots that differ only in grade. Their fish are in a range of the night's visits.
pub data Family {
  account: u32,
  state: State,
  box_grams: BoxGrams,
  first_visit: u32,
  end_visit: u32,
}

// A place in a lot from which the packing list can carry on, without the fish before it.
pub data Mark { visit: u32, fish_count: Int, boxing: Boxing }

pub data Lot {
  family: u32,
  grade: Int,  // as `Run.grade` numbers it
  fish_count: Int = 0,
  grams: Int = 0,
  boxing: Boxing = Boxing.new(),
  marks: List<Mark> = [],
}

// About how many visits make work enough for a core.
const visits_at_once = 500

// Returns the lots in the order of their families, and then of their grades. A lot gets a mark
// after every `mark_rows` fish or so.
pub fn gather(families: [Family], visits: [Visit], batches: [Kept], mark_rows: Size) -> List<Lot> {
  share = max(families.size * visits_at_once / max(visits.size, 1), 1)
  shares = parallel.filled_by(families.size.ceil_div(share), n => {
    var found = List<Lot>(), by_grade = Map<Int, Lot>()
    for at in n * share..min((n + 1) * share, families.size) {
      box_family(edit by_grade, u32(at), families[at], visits, batches, mark_rows)
      found.append(by_grade.values().sorted_by(lot => lot.grade))
      by_grade.clear()
    }

    found
  })

  var all = List<Lot>()
  all.reserve_exact(shares.sum(some_lots => some_lots.size))
  for some_lots in take shares { all.append(some_lots) }
  all
}

fn box_family(
  edit by_grade: Map<Int, Lot>,
  position: u32,
  family: Family,
  visits: [Visit],
  batches: [Kept],
  mark_rows: Size,
) {
  for at in family.first_visit..family.end_visit {
    // Each visit is to another batch, and so isn't in the cache.
    if visits.get(at + 4) is some(later) {
      batches[later.batch].sold.runs.prefetch(later.first_run)
    }

    if visits.get(at + 2) is some(later) { prefetch_fish(batches[later.batch], later) }

    visit = visits[at]
    batch = batches[visit.batch]
    for run in Int(visit.first_run)..Int(visit.first_run) + visit.run_count {
      grade = batch.sold.runs[run].grade()
      edit lot = by_grade.get_or_insert_by(grade, () => Lot { family: position, grade })
      if lot.fish_count - (lot.marks.last()?.fish_count else 0) >= mark_rows {
        lot.marks.push(Mark { visit: u32(at), fish_count: lot.fish_count, boxing: lot.boxing })
      }

      lot.add(batch.sold.fish_in(run), batch.sold, family.box_grams)
    }
  }
}

fn prefetch_fish(batch: Kept, visit: Visit) {
  start = if visit.first_run == 0 { 0 } else { batch.sold.runs[visit.first_run - 1].end() }
  end = batch.sold.runs[Int(visit.first_run) + visit.run_count - 1].end()
  for at in start..min(end + 15, start + 256) by 16 { batch.sold.fish.prefetch(at) }
}

fn Lot.add(edit self, fish: [Fish], sold: Sold, box_grams: BoxGrams) {
  var boxing = @boxing, added = 0
  for one in fish {
    grams = sold.grams(one)
    boxing.add(grams, box_grams)
    added += grams
  }

  @boxing = boxing
  @fish_count += fish.size
  @grams += added
}
