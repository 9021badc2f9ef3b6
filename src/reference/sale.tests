import /src/conveyor { BoatId }
import /src/grading { Reading }
import /src/helpers/samples { demo_rules }

fn fish_at(line: Int, species: Int, grams: u32 = 2000) -> Entry {
  :measured(Measured {
    line,
    boat: BoatId(0),
    species: SpeciesId.at(demo_rules().species, species),
    reading: Reading { state: :whole, grams, length: 600, temperature: 1000, age: 3600 },
  })
}

fn sale_of(entries: [Entry]) -> Sale {
  var grader = Grader(demo_rules())
  for entry in entries { grader.add(entry) }
  grader.finish()
}

fn lines_by_lot(sale: Sale) -> List<List<Int>> {
  sale.lots.by_kind.map((_, lot) => lot.boxes.flat_map(box => box.fish.map(fish => fish.line)))
}

test "no fish is lost or reordered at the edge of a block" {
  count = each(1, lanes - 1, lanes, lanes + 1, 2 * lanes)
  sale = sale_of(List.filled_by(2 * count, line => fish_at(line, line % 2)))
  expect lines_by_lot(sale)
    == [List.filled_by(count, n => 2 * n), List.filled_by(count, n => 2 * n + 1)]
  expect sale.held.is_empty()
}

test "flagged and misread fish go to inspection" {
  misread = Entry.misread(Misread { line: 4, faults: [:damaged_line] })
  sale = sale_of([fish_at(2, 0), fish_at(3, 0, grams: 200), misread])
  expect lines_by_lot(sale) == [[2]]
  expect sale.held.map(fish => fish.line()).sorted() == [3, 4]
}
