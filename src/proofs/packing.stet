// What each piece of the packing list has to be, and why they make up the whole.
part of packing

pub spec fn piece_text(sale: Sale, piece: Piece) -> [u8] {
  match piece {
    :heading => heading.bytes
    :lots(round, portions) => if sale.night(round) is some(night) {
      portions_text(night, portions)
    } else {
      []
    }
    :inspection(at) => if sale.inspection_list().get(at) is some(batch) {
      held_text(batch)
    } else {
      []
    }
  }
}

spec fn pieces_text(sale: Sale, all: [Piece]) -> [u8] {
  all.flat_map(piece => piece_text(sale, piece))
}

spec fn portions_text(night: Night, portions: [Portion]) -> [u8] {
  portions.flat_map(portion => portion.text(night))
}

spec fn Portion.text(self, night: Night) -> [u8] {
  lot = night.lots.get(@lot) else return []
  family = night.families.get(lot.family) else return []
  fish = lots.fish_of(lot.grade, @first_visit, @end_visit, night.visits, night.batches)
  rows_text(signed_decimal(night.first_lot + @lot), @boxing.stand().boxed(fish, family.box_grams))
}

// The rows of a lot's fish in the visits before `end`.
spec fn lot_text(night: Night, at: Int, end: Int) -> [u8] {
  lot = night.lots.get(at) else return []
  family = night.families.get(lot.family) else return []
  fish = lots.fish_of(lot.grade, family.first_visit, end, night.visits, night.batches)
  rows_text(signed_decimal(night.first_lot + at), boxing.no_boxes().boxed(fish, family.box_grams))
}

// The visit at which a lot's first `done` portions end.
spec fn boundary(night: Night, at: Int, done: Int) -> Int {
  lot = night.lots.get(at) else return 0
  family = night.families.get(lot.family) else return 0
  if done <= 0 {
    family.first_visit
  } else if done <= lot.marks.size {
    lot.marks[done - 1].visit
  } else {
    family.end_visit
  }
}

spec fn fish_in(night: Night, runs: [Stretch]) -> [Weighed] {
  runs.flat_map(run => if night.batches.get(run.batch) is some(batch) {
    batch.sold.weigh_all(run.fish, batch.first_line)
  } else {
    []
  })
}

proof fn portion_carries_on(night: Night, portion: Portion) {
  require portion.lot < night.lots.size

  spec lot = night.lots[portion.lot]
  spec family = night.families[lot.family]
  spec earlier =
    lots.fish_of(lot.grade, family.first_visit, portion.first_visit, night.visits, night.batches)

  require family.first_visit <= portion.first_visit <= portion.end_visit <= family.end_visit
  require portion.boxing.stand() == boxing.no_boxes().after_all(earlier, family.box_grams)

  claim lot_text(night, portion.lot, portion.end_visit)
    == lot_text(night, portion.lot, portion.first_visit) + portion.text(night)

  fish =
    lots.fish_of(lot.grade, portion.first_visit, portion.end_visit, night.visits, night.batches)
  boxing.boxing_carries_on(boxing.no_boxes(), earlier, fish, family.box_grams)
}
