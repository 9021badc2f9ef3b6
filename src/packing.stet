// The packing list: a CSV file that says where each fish goes, box by box. It's made in pieces
// that don't depend on each other.
import ./boxing { Boxing }
import ./digits
import ./night { Kept, Night, Stretch }
import ./rules { BoxGrams }

// Some of one lot's stretches, and how its boxes stood before them.
data Portion { number: Size, lot: u32, start: Size, end: Size, fish_count: Int, boxing: Boxing }

pub type Piece = heading | lots(List<Portion>) | inspection(Size)

// Returns the list's pieces, in order.
pub fn pieces(night: Night, catalog: [u32]) -> List<Piece> {
  var all: List<Piece> = [:heading], portions = List<Portion>(), rows = 0
  for at, lot in catalog {
    for_each_portion(night, at + 1, lot, portion => {
      portions.push(portion)
      rows += portion.fish_count
      if rows >= night.piece_rows {
        all.push(:lots(portions.take()))
        rows = 0
      }
    })
  }

  if rows > 0 { all.push(:lots(portions)) }
  for at, batch in night.batches {
    if not batch.held.is_empty() { all.push(:inspection(at)) }
  }

  all
}

fn for_each_portion(night: Night, number: Size, position: u32, visit: fn(Portion)) {
  lot = night.lots.value_at(position)
  var start: Size = 0, done = 0, boxing = Boxing.new()
  for mark in lot.marks {
    fish_count = mark.fish_count - done
    visit(Portion { number, lot: position, start, end: mark.stretch, fish_count, boxing })
    (start, done, boxing) = (mark.stretch, mark.fish_count, mark.boxing)
  }

  fish_count = lot.fish_count - done
  visit(Portion { number, lot: position, start, end: lot.stretches.size, fish_count, boxing })
}

pub fn text(night: Night, piece: Piece) -> List<u8> {
  match piece {
    :heading => copy "lot,box,line,weight_g\n".bytes
    :lots(portions) => lot_rows(night, portions)
    :inspection(batch) => inspection_rows(night.batches[batch])
  }
}

// Room for a row's lot and box, and for the whole row.
const label_bytes = 2 * digits.most_bytes
const row_bytes = 4 * digits.most_bytes

fn lot_rows(night: Night, portions: [Portion]) -> List<u8> {
  var out = List<u8>(), end: Size = 0
  out.reserve(portions.sum(portion => portion.fish_count) * 26 + 4096)
  for portion in portions {
    account = night.accounts.value_at(night.lots.key_at(portion.lot).account)
    var label = Label(portion.number, portion.boxing, night.auction.species[account.code].box_g)
    stretches = night.lots.value_at(portion.lot).stretches[portion.start..portion.end]
    for at, stretch in stretches {
      // Each stretch is in another batch, and so isn't in the cache.
      if stretches.get(at + 2) is some(later) {
        night.batches[later.batch].sold.fish.prefetch(later.start)
      }

      end = label.put_rows(edit out, end, night.batches[stretch.batch], stretch)
    }
  }

  out.truncate(end)
  out
}

// How the rows of the open box begin, such as "12,3,".
type Label {
  text: [u8; label_bytes] = [0; label_bytes],
  box_at: Size = 0,
  size: Size = 0,
  boxing: Boxing,
  box_grams: BoxGrams,
}

fn Label.new(lot: Size, boxing: Boxing, box_grams: BoxGrams) -> Label {
  var label = Label { boxing, box_grams }
  label.box_at = put_cell(edit label.text, 0, lot, ',')
  label.size = put_cell(edit label.text, label.box_at, boxing.boxes, ',')
  label
}

simd fn Label.put_rows(
  edit self,
  edit out: List<u8>,
  start: Size,
  batch: Kept,
  stretch: Stretch,
) -> Size {
  var end = start, boxing = @boxing
  for fish in batch.sold.fish[stretch.start..Int(stretch.start) + stretch.count] {
    grams = batch.sold.grams(fish)
    box = boxing.boxes
    boxing.add(grams, @box_grams)
    if boxing.boxes != box { @size = put_cell(edit @text, @box_at, boxing.boxes, ',') }

    if end + row_bytes > out.size { out.grow_by(4096, 0) }
    edit row = out[end..end + row_bytes]
    row[..label_bytes].copy_from(@text)
    weight_at = put_cell(edit row, @size, batch.first_line + fish.line, ',')
    end += put_cell(edit row, weight_at, grams, '\n')
  }

  @boxing = boxing
  end
}

inline fn put_cell(edit out: [u8], at: Size, number: Size, separator: u8) -> Size {
  end = digits.put(edit out, at, number)
  out[end] = separator
  end + 1
}

fn inspection_rows(batch: Kept) -> List<u8> {
  var out = List<u8>()
  for fish in batch.held {
    out.extend("inspection,,")
    out.extend_number(batch.first_line + fish.line, 10)
    out.push(',')
    if fish.grams != 0 { out.extend_number(fish.grams, 10) }
    out.push('\n')
  }

  out
}
