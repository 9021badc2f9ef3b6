// Compares the report and the packing list with a slow model, which calls none of the program's
// code but the reader of the rules.
import random
import time
import /src/helpers/samples
import ./landing { Intake }
import ./packing
import /src/rules { Rules, SaleOrder, Species }

// These are in alphabetical order.
const boats: List<Text> = ["Ada", "Bo", "Sjøblomst"]
const codes: List<Text> = ["COD", "MAC", "PLE"]

data ModelFish {
  line: Int,
  text: Text,
  boat: Text,
  code: Text,
  grams: Int,
  whole_grams: Int,
  lot: Text?,     // as the catalog describes it
  reason: Text?,  // if its probe is broken
}

fn describe_lot(boat: Str, species: Species, state: Str, size: Str, freshness: Str) -> Text {
  "{boat} {species.code} {species.name} {state} {size} {freshness}"
}

// The measurements are round numbers, so that they often fall exactly on a limit.
fn random_fish(edit rng: random.Rng, line: Int, species: Species) -> ModelFish {
  boat = boats[rng.below(boats.size)]
  state = if rng.below(2) == 0 { "whole" } else { "gutted" }
  centimeters = 15 + 5 * rng.below(18)
  grams = (centimeters.pow(3) * (5 + rng.below(11)) / 1000).round_up(50)
  half_degrees = rng.below(18) - 4
  age_hours = 12 * rng.below(1 + rng.below(15))
  is_probe_broken = rng.below(20) == 0

  converted = Thousandths.units(grams * species.gutted_to_whole.units).to_int(:half_up)
  whole_grams = if state == "gutted" { converted } else { grams }
  degrees = Thousandths.units(500 * half_degrees)
  sizes = species.sizes.filter(band => {
    whole_grams >= band.min_whole_g and centimeters * 10 >= band.min_length_mm
  })

  limits =
    species.freshness.filter(limit => age_hours <= limit.max_hours and degrees <= limit.max_temp_c)
  volume = centimeters.pow(3)
  is_sound = not is_probe_broken
    and degrees >= species.min_temp_c
    and species.condition.min.units * volume
      <= 100_000 * whole_grams
      <= species.condition.max.units * volume

  var lot: Text? = none
  if is_sound and sizes is [size, ..] and limits is [limit, ..] {
    lot = describe_lot(boat, species, state, size.grade, limit.grade)
  }

  probe = if is_probe_broken { "ERR" } else { "{F64(half_degrees) / 2.0}" }
  caught = time.Timestamp.of(samples.sale_time() - 1h * age_hours)
  text = "{boat},{species.code},{state},{centimeters * 10},{grams},{probe},{caught}"
  is_too_old = species.freshness.all(limit => age_hours > limit.max_hours)
  warning = if is_too_old { "; too old or warm ({age_hours}.0 h, ? °C)" } else { "" }
  reason: Text? = if is_probe_broken { "unusable temperature{warning}" } else { none }
  ModelFish { line, text, boat, code: species.code, grams, whole_grams, lot, reason }
}

// Every lot that there could be, in the catalog's order, with the weight that its boxes hold.
fn possible_lots(boats_in_turn: [Text], all_species: [Species]) -> List<(Text, Int)> {
  var lots = List<(Text, Int)>()
  for boat in boats_in_turn {
    for species in all_species {
      for state in ["whole", "gutted"] {
        for size in species.sizes {
          lots += species.freshness.map(limit => {
            (describe_lot(boat, species, state, size.grade, limit.grade), Int(species.box_g))
          })
        }
      }
    }
  }

  lots
}

fn model_kilograms(grams: Int) -> Text { "{grams / 1000}.{(grams % 1000).zero_pad(3)}" }
fn weigh(fish: [ModelFish]) -> Text { model_kilograms(fish.sum(one => one.grams)) }

// Returns the catalog's rows and the packing list.
fn model_lots(fish: [ModelFish], auction: Rules) -> (List<Text>, Text) {
  var as_landed = List<Text>()
  for one in fish { _ = as_landed.push_unique(one.boat) }
  boats_in_turn = if auction.sale_order is :landing { as_landed } else { boats }

  var catalog = List<Text>(), packing_list = "lot,box,line,weight_g\n"
  for (lot, box_grams) in possible_lots(boats_in_turn, auction.species) {
    members = fish.filter(one => one.lot == lot)
    if members.is_empty() { continue }

    var box = 0, room = 0
    for one in members {
      if one.grams > room { (box, room) = (box + 1, box_grams) }
      room -= one.grams
      packing_list.add("{catalog.size + 1},{box},{one.line},{one.grams}\n")
    }

    catalog.push("{catalog.size + 1} {lot} {box} {members.size} {weigh(members)}")
  }

  for one in fish {
    if one.lot is none { packing_list.add("inspection,,{one.line},{one.grams}\n") }
  }

  (catalog, packing_list)
}

fn model_total(label: Str, fish: [ModelFish]) -> Text? {
  if fish.is_empty() { return none }
  sold = weigh(fish.filter(one => one.lot is not none))
  held = weigh(fish.filter(one => one.lot is none))
  "{label} {fish.size} {sold} {held} {weigh(fish)} {model_kilograms(fish.sum(one => one.whole_grams))}"
}

fn model_totals(prefix: Str, fish: [ModelFish]) -> List<Text> {
  codes.filter_map(code => model_total(prefix + code, fish.filter(one => one.code == code)))
}

// Drops the title, the headings and the padding.
fn rows_of(section: Str) -> List<Text> {
  section.lines()[2..].map(line => line.words().list().join(" "))
}

test "a random night matches the model" (seed: u32, extra_fish: u8) {
  auction = Rules { ..samples.demo_rules(), sale_order: each(SaleOrder.all) }
  var rng = random.new(seed)
  fish = List.filled_by(Int(extra_fish) + 1, n => {
    species = auction.species[rng.below(auction.species.size)]
    random_fish(edit rng, n + 2, species)
  })

  var intake = Intake(samples.header, auction, samples.sale_time())
  for one in fish { intake.add_line(one.text) }
  night = intake.finish()
  sections = text(night).split_text("\n\n").map(section => rows_of(section))
  var packing_list = ""
  packing.write(night, piece => packing_list.add(piece.utf8_lossy()))

  expect (sections[0], packing_list) == model_lots(fish, auction)

  held = fish.filter(one => one.lot is none)
  expect sections[1].size == held.size
  for at, one in held {
    expect sections[1][at].starts_with("{one.line} {one.boat} {one.code} {weigh([one])} ")
    if one.reason is some(reason) { expect sections[1][at].ends_with("{weigh([one])} {reason}") }
  }

  expect sections[2]
    == boats.flat_map(boat => model_totals("{boat} ", fish.filter(one => one.boat == boat)))
  expect sections[3]
    == model_totals("", fish) + [model_total("Total", fish) else panic("there's a fish")]
}

test "a huge name is printed in full, and doesn't widen the other rows" {
  junk = "x".repeat(1000)
  expect layout(
    [left("Boat"), right("Fish")],
    [["Ada", "1"], [junk, "2"], ["Bo", "3"], [junk, "4"]],
  ) == "Boat  Fish\nAda      1\n{junk}  2\nBo       3\n{junk}  4\n"
}
