// The packing list: a CSV file that says where each fish goes, box by box. It's made in pieces
// that don't depend on each other.
part proofs/packing

import ./batches { Fish }
import ./boxing { Boxing, Weighed }
import ./lots { Kept, Mark }
import ./night { Night }
import ./rows { Rows, add_cell, adding_carries_on, cell_text, rows_text }
import ./sale { Round, Sale }

// A lot's fish in a range of the visits, and how its boxes stood before them.
data Portion { lot: Size, first_visit: u32, end_visit: u32, fish_count: Int, boxing: Boxing }

pub type Piece = heading | lots(Round, List<Portion>) | inspection(Size)

pub const heading = "lot,box,line,weight_g\n"

// Returns the list's pieces, in order.
pub fn pieces(sale: Sale) -> List<Piece> {
  // However it's divided, it's the whole list.
  claim pieces_text(sale, result) == whole_list(sale)

  var all: List<Piece> = [:heading]
  add_lots(edit all, sale, :ordinary)
  add_lots(edit all, sale, :late)

  spec before = pieces_text(sale, all)
  for at, batch in sale.inspection_list() {
    invariant pieces_text(sale, all)
      == before + sale.inspection_list()[..at].flat_map(one => held_text(one))

    if not batch.held.is_empty() { all.push(:inspection(at)) }
  }

  all
}

fn add_lots(edit all: List<Piece>, sale: Sale, round: Round) {
  claim pieces_text(sale, all)
    == pieces_text(sale, old all)
      + (if sale.night(round) is some(sold) { lots_text(sold, sold.lots.size) } else { [] })

  night = sale.night(round) else return
  spec start = pieces_text(sale, all)
  var waiting = List<Portion>(), rows = 0
  for lot in 0..night.lots.size {
    invariant pieces_text(sale, all) + portions_text(night, waiting)
      == start + lots_text(night, lot)

    for done in 0..night.lots[lot].marks.size + 1 {
      invariant pieces_text(sale, all) + portions_text(night, waiting)
        == start + lots_text(night, lot) + lot_text(night, lot, boundary(night, lot, done))

      portion = Portion(night, lot, done)
      spec before = pieces_text(sale, all) + portions_text(night, waiting)
      waiting.push(portion)
      prove pieces_text(sale, all) + portions_text(night, waiting) == before + portion.text(night)
      rows += portion.fish_count
      if rows >= night.piece_rows {
        all.push(:lots(round, waiting.take()))
        rows = 0
      }

      prove pieces_text(sale, all) + portions_text(night, waiting) == before + portion.text(night)
    }
  }

  if not waiting.is_empty() { all.push(:lots(round, waiting)) }
}

// A lot's marks cut it into portions. This is the one that comes after `done` of them.
fn Portion.new(night: Night, lot: Size, done: Size) -> Portion {
  require lot < night.lots.size, done <= night.lots[lot].marks.size
  claim lot_text(night, lot, boundary(night, lot, done + 1))
    == lot_text(night, lot, boundary(night, lot, done)) + result.text(night)

  whole = night.lots[lot]
  family = night.families[whole.family]
  start = if done == 0 {
    Mark { visit: family.first_visit, fish_count: 0, boxing: Boxing.new() }
  } else {
    whole.marks[done - 1]
  }

  end = whole.marks.get(done)
    else Mark { visit: family.end_visit, fish_count: whole.fish_count, boxing: whole.boxing }
  portion = Portion {
    lot,
    first_visit: start.visit,
    end_visit: end.visit,
    fish_count: end.fish_count - start.fish_count,
    boxing: start.boxing,
  }

  proof portion_carries_on(night, portion)
  portion
}

pub fn text(sale: Sale, piece: Piece) -> List<u8> {
  claim result == piece_text(sale, piece)

  match piece {
    :heading => copy heading.bytes
    :lots(round, portions) =>
      lot_rows(sale.night(round) else panic("a piece's round exists"), portions)
    :inspection(batch) => inspection_rows(sale.inspection_list()[batch])
  }
}

// Some of a batch's fish.
data Stretch { batch: u32, fish: [Fish] }

fn lot_rows(night: Night, portions: [Portion]) -> List<u8> {
  claim result == portions_text(night, portions)

  var rows = Rows(portions.sum(portion => portion.fish_count)), runs = List<Stretch>()
  for done, portion in portions {
    invariant rows.text() == portions_text(night, portions[..done])

    lot = night.lots[portion.lot]
    visits = night.visits[portion.first_visit..portion.end_visit]

    // Each run is in another batch. Asking for them all first lets the waits for memory overlap.
    runs.clear()
    for at, visit in visits {
      invariant fish_in(night, runs)
        == visits[..at].flat_map(one => one.fish(lot.grade, night.batches))

      fish = night.batches[visit.batch].sold.fish_of(visit.first_run, visit.run_count, lot.grade)
      if fish.is_empty() { continue }

      for ahead in 0..min(fish.size + 15, 256) by 16 { fish.prefetch(ahead) }
      runs.push(Stretch { batch: visit.batch, fish })
    }

    rows.begin_lot(
      night.first_lot + portion.lot,
      portion.boxing,
      night.families[lot.family].box_grams,
    )
    add_runs(edit rows, night, runs)
  }

  rows.finish()
}

fn add_runs(edit rows: Rows, night: Night, runs: [Stretch]) {
  claim rows.has_added(old rows, fish_in(night, runs))

  for at, run in runs {
    spec before = rows
    batch = night.batches[run.batch]
    rows.add(run.fish, batch.sold, batch.first_line)
    proof adding_carries_on(
      old rows,
      fish_in(night, runs[..at]),
      before,
      batch.sold.weigh_all(run.fish, batch.first_line),
      rows,
    )
  }
}

fn inspection_rows(batch: Kept) -> List<u8> {
  claim result == held_text(batch)

  var out = List<u8>()
  for fish in batch.held {
    out.extend("inspection,")
    add_cell(edit out, batch.first_line + fish.line)
    if fish.grams != 0 { add_cell(edit out, fish.grams) } else { out.push(',') }
    out.push('\n')
  }

  out
}

// The rest of this file says what the list has to be.

// The heading, each lot's fish with their boxes, and then the inspection list. The ordinary lots
// come first, and owe nothing to the decisions.
pub spec fn whole_list(sale: Sale) -> [u8] {
  heading.bytes
    + lots_text(sale.ordinary, sale.ordinary.lots.size)
    + (if sale.late is some(late) { lots_text(late.night, late.night.lots.size) } else { [] })
    + sale.inspection_list().flat_map(batch => held_text(batch))
}

spec fn lots_text(night: Night, count: Int) -> [u8] {
  range_list(0, count)
    .flat_map(lot => rows_text(signed_decimal(night.first_lot + lot), night.boxed(lot)))
}

spec fn held_text(batch: Kept) -> [u8] { batch.held_fish().flat_map(one => held_row(one.fish)) }

spec fn held_row(fish: Weighed) -> [u8] {
  weight = if fish.grams != 0 { cell_text(fish.grams) } else { [','] }
  "inspection,".bytes + cell_text(fish.line) + weight + ['\n']
}
