import ./grading { Grade }
import ./helpers/logs
import ./helpers/samples { demo_rules, header, sale_time }
import ./reference/landing { Intake }
import ./rules { FreshnessLimit, Rules, SizeBand }

// A lot's boat, species, state and grade, and the line and weight of each of its fish.
type Contents = Map<(Text, Int, State, Grade), List<(Int, u32)>>

fn expect_reference_places(lines: [List<u8>], auction: Rules) {
  var intake = Intake(header, auction, sale_time())
  var sorter = Sorter(Reader(header, auction, sale_time()))
  for line in lines {
    intake.add_line(line)
    sorter.add_line(line)
  }

  reference = intake.finish()
  var expected: Contents = Map()
  for kind, lot in reference.sale.lots.by_kind {
    expected[(reference.boat_name(kind.boat), Int(kind.species), kind.state, kind.grade)] =
      lot.boxes.flat_map(box => box.fish.map(fish => (fish.line - 2, u32(fish.grams))))
  }

  batch = sorter.finish()
  var found: Contents = Map(), start = 0
  for group in batch.sorted.groups {
    for run in batch.sorted.sold.runs[group.first_run..Int(group.first_run) + group.run_count] {
      freshness_count = auction.species[group.code].freshness.size
      grade = Grade {
        size: run.grade() / freshness_count,
        freshness: run.grade() % freshness_count,
      }

      found[(batch.boats[group.boat], group.code, group.state, grade)] =
        batch.sorted.sold.fish[start..run.end()].map(
          fish => (Int(fish.line), u32(batch.sorted.sold.grams(fish)))
        )
      start = run.end()
    }
  }

  expect found == expected and start == batch.sorted.sold.fish.size
  expect batch.sorted.held.map(fish => (Int(fish.line), u32(fish.grams)))
    == reference.inspection_list().map(fish => (fish.line - 2, fish.grams else 0))
}

test "each fish goes where the reference puts it" (seed: u32, count: u8) {
  expect_reference_places(logs.any_lines(seed, count), demo_rules())
}

test "each fish goes where the reference puts it, if there are too many lots to index" {
  var auction = demo_rules()
  auction.species[0].sizes =
    List.filled_by(each(100, 600), n => { SizeBand { grade: "{n}", min_length_mm: u32(1000 - n) } })

  auction.species[0].freshness =
    List.filled_by(128, n => FreshnessLimit { grade: "{n}", max_hours: u32(n + 1), max_temp_c: 5 })

  // The later boats' keys are too large, and so are the smallest fish's under the longer table.
  lines = List.filled_by(200, n => {
    length = [1000, 901, 420][n % 3]
    grams = length.pow(3) / 100_000 + n
    copy "Boat {n % (1 + n / 20)},COD,whole,{length},{grams},1,2027-01-07T0{n % 2 + 3}:00:00Z".bytes
  })

  expect_reference_places(lines, auction)
}

test "a fish that's added with its grade is sorted as if its line had been read" {
  reader = samples.demo_reader()
  var by_line = Sorter(reader), by_grade = Sorter(reader)
  for line in 0..15 {
    // The weights are on both sides of 16 bits.
    (boat, grams) = (["Ada", "Bo"][line % 2], u32(65_527 + line))
    if line % 3 != 2 {
      by_line.add_line("\n")
      continue
    }

    by_line.add_line("{boat},COD,gutted,1900,{grams},3,2027-01-07T04:00:00Z\n")
    fish = Facts { boat, species_code: "COD", state: :gutted, grams }
    by_grade.add_judged(u16(line), fish, :sold(Grade { size: 0, freshness: 1 }))
  }

  expect by_grade.finish().sorted == by_line.finish().sorted
}
