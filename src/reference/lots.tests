import /src/helpers/samples

fn species_at(position: Int) -> SpeciesId { SpeciesId.at(samples.demo_rules().species, position) }

fn best_cod() -> Kind {
  Kind {
    boat: BoatId(0),
    species: species_at(0),
    state: :whole,
    grade: Grade { size: 0, freshness: 0 },
  }
}

// Packs like fish into boxes of 100 grams, and returns the weights in each box.
fn boxed(weights: [Grams]) -> List<List<Grams>> {
  var lots = Lots.new()
  for line, grams in weights {
    lots.add(Fish { line, grams, whole_grams: grams }, best_cod(), 100)
  }

  lots.by_kind.values()[0].boxes.map(box => box.fish.map(fish => fish.grams))
}

test "a box is closed when the next fish doesn't fit" {
  expect boxed([60, 40, 1]) == [[60, 40], [1]]
  expect boxed([60, 41, 40]) == [[60], [41, 40]]
}

test "a fish that's heavier than a box gets one to itself" {
  expect boxed([101, 1, 250, 1]) == [[101], [1], [250], [1]]
}

test "any one difference makes another lot" {
  other = each(
    Kind { ..best_cod(), boat: BoatId(1) },
    Kind { ..best_cod(), species: species_at(1) },
    Kind { ..best_cod(), state: :gutted },
    Kind { ..best_cod(), grade: Grade { size: 1, freshness: 0 } },
    Kind { ..best_cod(), grade: Grade { size: 0, freshness: 1 } },
  )

  var lots = Lots.new()
  for line, kind in [best_cod(), other, best_cod()] {
    lots.add(Fish { line, grams: 10, whole_grams: 12 }, kind, 100)
  }

  expect lots.by_kind.map((kind, lot) => (kind, lot.fish_count, lot.grams, lot.whole_grams))
    == [(best_cod(), 2, 20, 24), (other, 1, 10, 12)]
}
