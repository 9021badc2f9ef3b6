// The packing list: a CSV file that says where each fish goes, box by box. It's made in pieces
// that don't depend on each other.
import ./batches { Fish }
import ./boxing { Boxing }
import ./lots { Kept }
import ./night { Night }
import ./rows { Rows }

// A lot's fish in a range of the visits, and how its boxes stood before them.
data Portion { lot: Size, first_visit: u32, end_visit: u32, fish_count: Int, boxing: Boxing }

pub type Piece = heading | lots(List<Portion>) | inspection(Size)

// Returns the list's pieces, in order.
pub fn pieces(night: Night) -> List<Piece> {
  var all: List<Piece> = [:heading], portions = List<Portion>(), rows = 0
  for lot in 0..night.lots.size {
    for_each_portion(night, lot, portion => {
      portions.push(portion)
      rows += portion.fish_count
      if rows >= night.piece_rows {
        all.push(:lots(portions.take()))
        rows = 0
      }
    })
  }

  if rows > 0 { all.push(:lots(portions)) }
  for at, batch in night.batches {
    if not batch.held.is_empty() { all.push(:inspection(at)) }
  }

  all
}

fn for_each_portion(night: Night, lot: Size, f: fn(Portion)) {
  whole = night.lots[lot]
  family = night.families[whole.family]
  var first_visit = family.first_visit, done = 0, boxing = Boxing.new()
  for mark in whole.marks {
    f(Portion {
      lot,
      first_visit,
      end_visit: mark.visit,
      fish_count: mark.fish_count - done,
      boxing,
    })

    (first_visit, done, boxing) = (mark.visit, mark.fish_count, mark.boxing)
  }

  fish_count = whole.fish_count - done
  f(Portion { lot, first_visit, end_visit: family.end_visit, fish_count, boxing })
}

pub fn text(night: Night, piece: Piece) -> List<u8> {
  match piece {
    :heading => copy "lot,box,line,weight_g\n".bytes
    :lots(portions) => lot_rows(night, portions)
    :inspection(batch) => inspection_rows(night.batches[batch])
  }
}

fn lot_rows(night: Night, portions: [Portion]) -> List<u8> {
  var rows = Rows(portions.sum(portion => portion.fish_count)), runs = List<(u32, [Fish])>()
  for portion in portions {
    lot = night.lots[portion.lot]

    // Each run is in another batch. Asking for them all first lets the waits for memory overlap.
    runs.clear()
    for visit in night.visits[portion.first_visit..portion.end_visit] {
      fish = night.batches[visit.batch].sold.fish_of(visit.first_run, visit.run_count, lot.grade)
      if fish.is_empty() { continue }

      for at in 0..min(fish.size + 15, 256) by 16 { fish.prefetch(at) }
      runs.push((visit.batch, fish))
    }

    rows.begin_lot(portion.lot + 1, portion.boxing, night.families[lot.family].box_grams)
    for (at, fish) in runs {
      rows.add(fish, night.batches[at].sold, night.batches[at].first_line)
    }
  }

  rows.finish()
}

fn inspection_rows(batch: Kept) -> List<u8> {
  var out = List<u8>()
  for fish in batch.held {
    out.extend("inspection,,")
    out.extend_number(batch.first_line + fish.line, 10)
    out.push(',')
    if fish.grams != 0 { out.extend_number(fish.grams, 10) }
    out.push('\n')
  }

  out
}
