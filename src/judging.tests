import ./held { Held }
import ./helpers/samples { demo_reader, demo_rules, sale_time }
import ./reasons

const sound: Facts = Facts {
  boat: "Ada",
  species_code: "COD",
  state: :whole,
  length: 600,
  grams: 2000,
  temperature: 3000,
  age: 3600,
}

fn reasons_after(action: Action, fish: Facts) -> Text? {
  :held(flaws) = try judge(fish, action, demo_reader()) else return none
  var out = List<u8>()
  reasons.add(edit out, Held(0, 0, flaws, fish))
  out.into_text()
}

test "a cell that's given replaces the log's, and no other" (logged: Facts) {
  expect corrected(logged, Facts {}) == logged and corrected(logged, sound) == sound
  expect corrected(logged, Facts { temperature: 0 }) == Facts { ..logged, temperature: 0 }
}

test "a corrected fish has every usual check" {
  expect judge(sound, :correct, demo_reader()) == :sold(Grade { size: 3, freshness: 1 })
  expect reasons_after(:correct, Facts { ..sound, grams: 4000 }) == "too heavy for 600 mm"
  expect reasons_after(:correct, Facts { ..sound, boat: none }) == "unusable boat name"
  expect reasons_after(:correct, Facts { ..sound, age: none, is_caught_after_sale: true })
    == "caught after the sale opens"
}

test "a pass ignores the temperature and the catch time, and nothing else" (
  temperature: i32?,
  age: u32?,
  is_caught_after_sale: Bool,
) {
  fish = Facts { ..sound, temperature, age, is_caught_after_sale }
  expect judge(fish, :pass("B"), demo_reader()) == :sold(Grade { size: 3, freshness: 2 })
  expect reasons_after(:pass("B"), Facts { ..fish, length: 300, grams: 100 })
    == "too light for 300 mm; below every size band (300 mm)"
  expect reasons_after(:pass("B"), Facts { ..fish, boat: none }) == "unusable boat name"
  expect reasons_after(:pass("B"), Facts { ..fish, state: none, length: none, grams: none })
    == "not marked whole or gutted; unusable length; unusable weight"
}

test "a pass may give a grade that no temperature would earn" {
  var auction = demo_rules()
  auction.species[0].min_temp_c = 50
  expect judge(sound, :pass("E"), Reader.with_usual_columns(auction, sale_time()))
    == :sold(Grade { size: 3, freshness: 0 })
}

test "a pass needs a freshness grade of the fish's own species" {
  for name in ["a", "AB", "1"] { expect judge(sound, :pass(name), demo_reader()) is none }
  codes: List<Text?> = ["PLE", "JOD", none]
  for species_code in codes {
    expect judge(Facts { ..sound, species_code }, :pass("B"), demo_reader()) is none
  }
}

test "a condemned fish has just that reason, and doesn't count as unreadable" (fish: Facts) {
  expect reasons_after(:condemn, each(fish, sound)) == "condemned"
  expect not Flaws.condemned().is_misread()
}
