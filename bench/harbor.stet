// Prints a busy harbor's log for bench/rules.json, for a sale at 2027-01-07T06:00:00+01:00.
//
//     stet build bench/harbor.stet -o tmp/harbor && tmp/harbor 20000000 > tmp/harbor.csv
import cli
import io
import random
import time
import /src/rules { Species }

const rules_json: Str = embed "rules.json"

data Options {
  fish: Size,
  rounds: Int = 1,        // how many times each boat unloads
  haul_minutes: Int = 0,  // spread each haul's catch times over this long
}

Options is cli.Cli { fish as "FISH" }

const names: List<Text> = [
  "Havbris",
  "Silver Darling",
  "Sjøblomst",
  "Ocean Harvest",
  "Northern Star",
  "Marie-Thérèse",
  "Boy Andrew",
  "Girl Rona",
  "Resolute",
  "Our Lass",
  "Guiding Light of Peterhead",
  "Fruitful Bough",
  "Kings Cross",
  "Aalskere",
  "Venture",
  "Good Hope",
  "Pride of the North Sea",
  "Alert",
  "Artemis",
  "Endeavour",
]

data Boat { cell: Text, hauls: List<Moment> }

fn boat_at(edit rng: random.Rng, number: Int, local_sale: Moment) -> Boat {
  name = names[number % names.size] + ["", " II", " III"][number / names.size]
  Boat {
    cell: if number % 16 == 7 { "\"{name}, Wick\"" } else { name },
    hauls: List.filled_by(3 + rng.below(3), _ => local_sale - 1s * (7200 + rng.below(250_000))),
  }
}

// A boat that's unloading, and the run of one species that it's in.
data Berth { boat: Int, species: Int = 0, run_left: Int = 0 }

fn any_species(edit rng: random.Rng, count: Int) -> Int {
  if rng.below(5) < 4 { rng.below(5) } else { 5 + rng.below(count - 5) }
}

fn Berth.next_species(edit self, edit rng: random.Rng, count: Int) -> Int {
  if @run_left == 0 and rng.below(60) == 0 {
    (@species, @run_left) = (any_species(edit rng, count), 10 + rng.below(100))
  }

  if @run_left == 0 { return any_species(edit rng, count) }
  @run_left -= 1
  @species
}

fn fish_line(edit rng: random.Rng, boat: Boat, species: Species, haul_minutes: Int) -> Text {
  shortest = Int(species.sizes[species.sizes.size - 1].min_length_mm)
  range = species.condition
  middle = (range.min.units + range.max.units) / 2
  longest = (F64(species.sizes[0].min_whole_g) * 1.5e8 / F64(middle)).pow(1.0 / 3.0)
  var mm = shortest + rng.below(longest.to_int_clamped(shortest + 1, 30_000) - shortest)
  var tenths = rng.below(30) + rng.below(25) - 10, percent = 85 + rng.below(30)
  match rng.below(100) {
    0 => mm = shortest * 3 / 4
    1 => percent *= 2
    2 => tenths += 75
    else => {}
  }

  is_gutted = rng.below(2) == 0
  whole = mm.pow(3) * middle * percent / 10_000_000_000
  grams = if is_gutted { whole * 1000 / species.gutted_to_whole.units } else { whole }
  state = if is_gutted { "gutted" } else { "whole" }
  degrees = "{if tenths < 0 { "-" } else { "" }}{tenths.abs() / 10}.{tenths.abs() % 10}"
  haul = boat.hauls[rng.below(boat.hauls.size)] - 1s * rng.below(60 * haul_minutes + 1)
  caught = "{time.Timestamp.of(haul)}".replace("Z", "+01:00")
  line = "{boat.cell},{species.code},{state},{mm},{grams},{degrees},{caught}"
  match rng.below(4000) {
    0 => line.replace(",{degrees},", ",ERR,")
    1 => line.replace(",{grams},", ",,")
    2 => line.replace(species.code, "UNK")
    3 => line.first_bytes(1 + rng.below(line.size - 10))
    else => line
  }
}

fn main() -> u8 {
  options = cli.read<Options>("harbor") catch e { return cli.report(e) }
  all_species = rules.parse(rules_json).species
  local_sale = time.parse("2027-01-07T06:00:00Z") else panic("that's a time")
  var rng = random.new(1)
  boats = List.filled_by(60, number => boat_at(edit rng, number, local_sale))
  var berths = List.filled_by(4, boat => Berth { boat })

  io.with_stdout(add => {
    add("boat,species,state,length_mm,weight_g,temp_c,caught_at\n")
    for n in 0..options.fish {
      // The boats take the berths in turn, and for half of the time one berth is idle.
      half_turn = n * (2 * 57 * options.rounds) / options.fish
      newest = half_turn / 2 + 3
      berths[newest % 4].boat = newest % boats.size
      edit berth = berths[(newest - rng.below(4 - half_turn % 2)) % 4]
      species = berth.next_species(edit rng, all_species.size)
      add(fish_line(edit rng, boats[berth.boat], all_species[species], options.haul_minutes))
      add("\n")
    }
  })

  0
}
