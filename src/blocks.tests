import ./helpers/samples

fn expect_plain_verdicts(fish: [Reading], species: Species) {
  for group in fish.chunks(lanes) {
    var block = Block.new()
    for lane, reading in group { block.set(lane, reading) }
    verdicts = block.grade(species)
    for lane, reading in group {
      expect verdicts.verdict(lane) == grading.grade(reading, species)
    }
  }
}

test "any fish gets the plain verdict, under any factor and condition range" (
  fish: List<Reading>,
  gutted_to_whole: Factor,
  condition: ConditionRange,
) {
  expect_plain_verdicts(fish, Species { ..samples.cod(), gutted_to_whole, condition })
}

test "a fish at either side of each limit gets the plain verdict" {
  sound = Reading { state: :whole, grams: 2000, length: 600, temperature: 1000, age: 3600 }
  var fish = List<Reading>()
  for step in -1..=1 {
    for grams in [350, 1200, 1296, 1966, 2300, 3240, 4500, 8000] {
      for state in grading.State.all {
        fish.push(Reading { ..sound, state, grams: u32(grams + step) })
      }
    }

    for hours in [24, 72, 144] {
      fish.push(Reading { ..sound, age: u32(hours * 3600 + step) })
    }

    for limit in [-1500, 2000, 4000, 6000] {
      fish.push(Reading { ..sound, temperature: i32(limit + step) })
    }

    fish.push(Reading { ..sound, grams: 400, length: u32(350 + step) })
  }

  expect_plain_verdicts(fish, samples.cod())
}

test "the largest numbers don't overflow a lane" {
  giant = Reading {
    state: :gutted,
    grams: each(99_999_999, 100_000_000),
    length: 30_000,
    temperature: each(i32.min_value(), i32.max_value()),
    age: u32.max_value(),
  }

  expect_plain_verdicts([giant], Species {
    ..samples.cod(),
    gutted_to_whole: 20,
    condition: ConditionRange { min: 100, max: 100 },
    freshness: [FreshnessLimit { grade: "E", max_hours: 1_000_000, max_temp_c: 1000 }],
  })
}
