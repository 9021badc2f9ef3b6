// Why gathering gives each lot its own fish.
part of lots

spec fn Lot.has_added(self, earlier: Lot, fish: [Weighed], box_grams: Int) -> Bool {
  @family == earlier.family
    and @grade == earlier.grade
    and @marks == earlier.marks
    and @fish_count == earlier.fish_count + fish.size
    and @grams == earlier.grams + fish.sum(one => one.grams)
    and @boxing.stand() == earlier.boxing.stand().after_all(fish, box_grams)
}

// Whether the lot has the family's fish of this grade before visit `end`, if there are any.
spec fn is_gathered(
  found: Lot?,
  grade: Int,
  position: Int,
  family: Family,
  end: Int,
  visits: [Visit],
  batches: [Kept],
) -> Bool {
  opaque

  lot = found else return fish_of(grade, family.first_visit, end, visits, batches).is_empty()
  lot.family == position and lot.grade == grade and lot.is_boxed(family, end, visits, batches)
}

pub proof fn visits_join(
  grade: Int,
  first: Int,
  middle: Int,
  end: Int,
  visits: [Visit],
  batches: [Kept],
) {
  require 0 <= first <= middle <= end <= visits.size
  claim fish_of(grade, first, end, visits, batches)
    == fish_of(grade, first, middle, visits, batches) + fish_of(grade, middle, end, visits, batches)
}

proof fn one_more_visit(family: Family, at: Int, grade: Int, visits: [Visit], batches: [Kept]) {
  require family.first_visit <= at < visits.size
  claim fish_of(grade, family.first_visit, at + 1, visits, batches)
    == fish_of(grade, family.first_visit, at, visits, batches) + visits[at].fish(grade, batches)
}

proof fn lot_carries_on(
  before: Lot,
  lot: Lot,
  family: Family,
  at: Int,
  visits: [Visit],
  batches: [Kept],
) {
  require family.first_visit <= at < visits.size, before.is_boxed(family, at, visits, batches)
  require lot.has_added(before, visits[at].fish(lot.grade, batches), family.box_grams)
  claim lot.is_boxed(family, at + 1, visits, batches)

  boxing.boxing_carries_on(
    boxing.no_boxes(),
    fish_of(lot.grade, family.first_visit, at, visits, batches),
    visits[at].fish(lot.grade, batches),
    family.box_grams,
  )
}

proof fn family_has_its_lots(
  by_grade: Map<Int, Lot>,
  lots: [Lot],
  at: Int,
  families: [Family],
  visits: [Visit],
  batches: [Kept],
) {
  require 0 <= at < families.size, is_permutation(lots, by_grade.values())
  require every grade: Int {
    is_gathered(
      by_grade.get(grade),
      grade,
      at,
      families[at],
      families[at].end_visit,
      visits,
      batches,
    )
  }

  claim are_lots_of(lots, at, at + 1, families, visits, batches)

  family = families[at]
  prove every grade, lot in by_grade {
    lot.family == at
      and lot.grade == grade
      and lot.is_boxed(family, family.end_visit, visits, batches)
  }

  prove every grade: Int { lot_count(lots, at, grade) == Int(by_grade.has(grade)) }
}

proof fn lots_join(
  first: [Lot],
  rest: [Lot],
  start: Int,
  middle: Int,
  end: Int,
  families: [Family],
  visits: [Visit],
  batches: [Kept],
) {
  require are_lots_of(first, start, middle, families, visits, batches),
    are_lots_of(rest, middle, end, families, visits, batches)
  claim are_lots_of(first + rest, start, end, families, visits, batches)
}
