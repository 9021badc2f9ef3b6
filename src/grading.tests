import ./helpers/samples { cod }

const sound = Reading { state: :whole, grams: 2000, length: 600, temperature: 1000, age: 3600 }

test "a gutted cod is sized by its whole weight" {
  expect grade(sound, cod()).sale_grade() == Grade { size: 3, freshness: 0 }

  gutted = grade(Reading { ..sound, state: :gutted }, cod())
  expect gutted.whole_grams == 2340
  expect gutted.sale_grade() == Grade { size: 2, freshness: 0 }
}

test "a whole weight is rounded to the nearest gram" {
  expect whole_weight(50, :gutted, 1.17) == 59   // 58.5
  expect whole_weight(97, :gutted, 1.17) == 113  // 113.49
  expect whole_weight(100_000_000, :gutted, 20) == 2_000_000_000
}

test "a fish that's exactly at a band's minimum is in the band" {
  expect grade(Reading { ..sound, grams: 2300 }, cod()).size == 2
  expect grade(Reading { ..sound, grams: 2299 }, cod()).size == 3
  expect grade(Reading { ..sound, grams: 350, length: 350 }, cod()).size == 4
  expect grade(Reading { ..sound, grams: 349, length: 350 }, cod()).size is none
  expect grade(Reading { ..sound, grams: 350, length: 349 }, cod()).size is none
}

test "freshness goes by the worse of age and temperature" {
  expect grade(Reading { ..sound, age: 86_400, temperature: 2000 }, cod()).freshness == 0
  expect grade(Reading { ..sound, age: 86_401 }, cod()).freshness == 1
  expect grade(Reading { ..sound, temperature: 2001 }, cod()).freshness == 1
  expect grade(Reading { ..sound, age: 86_401, temperature: 4001 }, cod()).freshness == 2
  expect grade(Reading { ..sound, age: 518_401 }, cod()).freshness is none
  expect grade(Reading { ..sound, temperature: 6001 }, cod()).freshness is none
}

test "a 60 cm cod may weigh from 1,296 to 3,240 grams" {
  (grams, is_too_light, is_too_heavy) =
    each((1295, true, false), (1296, false, false), (3240, false, false), (3241, false, true))
  verdict = grade(Reading { ..sound, grams: u32(grams) }, cod())
  expect verdict.is_too_light == is_too_light and verdict.is_too_heavy == is_too_heavy
  expect (verdict.sale_grade() is none) == (is_too_light or is_too_heavy)
}

test "a probe that reads far too cold doesn't earn the best grade" {
  expect grade(Reading { ..sound, temperature: -1500 }, cod()).sale_grade() is not none
  expect grade(Reading { ..sound, temperature: each(-1501, -99_900) }, cod()).sale_grade() is none
}
