// Times the SIMD grades against the plain ones, on 320,000 cod.
import random
import extra/timing
import /src/blocks { Block, lanes }
import /src/grading { Reading }
import /src/rules

const rules_json: Str = embed "../demo/rules.json"

fn random_cod(edit rng: random.Rng) -> Reading {
  length = 330 + rng.below(700)
  Reading {
    state: if rng.below(2) == 0 { :whole } else { :gutted },
    grams: u32(length.pow(3) * (58 + rng.below(70)) / 10_000_000),
    length: u32(length),
    temperature: i32(rng.below(6200)),
    age: u32(rng.below(300_000)),
  }
}

fn block_of(fish: [Reading]) -> Block {
  var block = Block.new()
  for lane, reading in fish { block.set(lane, reading) }
  block
}

fn main() {
  cod = rules.parse(rules_json).species[0]
  var rng = random.new(1)
  fish = List.filled_by(320_000, _ => random_cod(edit rng))
  packed = fish.chunks(lanes).map(block_of)

  tables = timing.inputs([cod])
  report = timing.run((edit bench) => {
    bench.time("plain", tables, species => fish.map(one => grading.grade(one, species)))
    bench.time("SIMD", tables, species => packed.map(block => block.grade(species)))
  })

  Console.print(report.comparison_text("plain"))
}
