// The packing list: a CSV file that says where each fish goes, box by box. It's made in pieces
// that don't depend on each other.
import ./batches { Fish }
import ./boxing { Boxing }
import ./night { Kept, Night, Stretch }
import ./rows { Rows }

// Some of one lot's stretches, and how its boxes stood before them.
data Portion { number: Size, lot: u32, start: Size, end: Size, fish_count: Int, boxing: Boxing }

pub type Piece = heading | lots(List<Portion>) | inspection(Size)

// Returns the list's pieces, in order.
pub fn pieces(night: Night, catalog: [u32]) -> List<Piece> {
  var all: List<Piece> = [:heading], portions = List<Portion>(), rows = 0
  for at, lot in catalog {
    for_each_portion(night, at + 1, lot, portion => {
      portions.push(portion)
      rows += portion.fish_count
      if rows >= night.piece_rows {
        all.push(:lots(portions.take()))
        rows = 0
      }
    })
  }

  if rows > 0 { all.push(:lots(portions)) }
  for at, batch in night.batches {
    if not batch.held.is_empty() { all.push(:inspection(at)) }
  }

  all
}

fn for_each_portion(night: Night, number: Size, position: u32, visit: fn(Portion)) {
  lot = night.lots.value_at(position)
  var start: Size = 0, done = 0, boxing = Boxing.new()
  for mark in lot.marks {
    fish_count = mark.fish_count - done
    visit(Portion { number, lot: position, start, end: mark.stretch, fish_count, boxing })
    (start, done, boxing) = (mark.stretch, mark.fish_count, mark.boxing)
  }

  fish_count = lot.fish_count - done
  visit(Portion { number, lot: position, start, end: lot.stretches.size, fish_count, boxing })
}

pub fn text(night: Night, piece: Piece) -> List<u8> {
  match piece {
    :heading => copy "lot,box,line,weight_g\n".bytes
    :lots(portions) => lot_rows(night, portions)
    :inspection(batch) => inspection_rows(night.batches[batch])
  }
}

fn lot_rows(night: Night, portions: [Portion]) -> List<u8> {
  // Each stretch is in another batch. Asking for them all first lets the waits overlap.
  for portion in portions {
    for stretch in stretches_of(night, portion) {
      fish = fish_in(night, stretch)
      for at in 0..min(fish.size, 256) by 16 { fish.prefetch(at) }
      fish.prefetch(fish.size - 1)
    }
  }

  var rows = Rows(portions.sum(portion => portion.fish_count))
  for portion in portions {
    account = night.accounts.value_at(night.lots.key_at(portion.lot).account)
    rows.begin_lot(portion.number, portion.boxing, night.auction.species[account.code].box_g)
    for stretch in stretches_of(night, portion) {
      batch = night.batches[stretch.batch]
      rows.add(fish_in(night, stretch), batch.sold, batch.first_line)
    }
  }

  rows.finish()
}

fn stretches_of(night: Night, portion: Portion) -> [Stretch] {
  night.lots.value_at(portion.lot).stretches[portion.start..portion.end]
}

fn fish_in(night: Night, stretch: Stretch) -> [Fish] {
  night.batches[stretch.batch].sold.fish[stretch.start..Int(stretch.start) + stretch.count]
}

fn inspection_rows(batch: Kept) -> List<u8> {
  var out = List<u8>()
  for fish in batch.held {
    out.extend("inspection,,")
    out.extend_number(batch.first_line + fish.line, 10)
    out.push(',')
    if fish.grams != 0 { out.extend_number(fish.grams, 10) }
    out.push('\n')
  }

  out
}
