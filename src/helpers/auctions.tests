// Makes up other auctions than the demo's, with their own rules and sale times.
import random { Rng }
import time
import /src/rules { ConditionRange, FreshnessLimit, Rules, SizeBand, Species }
import ./samples { Auction }
import /src/units { Thousandths }

// Some are what the logs give as odd codes, and MAC may be left out.
const codes: List<Text> = ["COD", "PLE", "MAC", "LIN", "cod", "鱈", "total"]

// The ends of months and years, a leap day, times between two seconds, and the calendar's edges.
const sale_times: List<Text> = [
  "2027-01-07T05:00:00.000001Z",
  "2027-01-01T00:00:00Z",
  "2026-12-31T00:00:00Z",
  "2026-12-30T23:59:59.999Z",
  "2028-03-01T02:00:00Z",
  "2028-02-29T23:30:00Z",
  "2100-03-01T04:00:00Z",
  "1970-01-01T01:00:00Z",
  "1969-12-31T12:00:00.5Z",
  "0001-01-02T00:00:00Z",
  "9999-01-01T06:00:00Z",
]

fn any_sale_time(edit rng: Rng) -> Moment {
  if rng.below(3) == 0 { return samples.sale_time() + 1s * rng.below(200_000_000) }
  time.parse(sale_times[rng.below(sale_times.size)]) else panic("that's a time")
}

fn any_species(edit rng: Rng, code: Text) -> Species {
  (size_count, limit_count) = (1 + rng.below(7), 1 + rng.below(5))
  (gram_step, length_step) = ([0, 50, 900][rng.below(3)], 10 * (1 + rng.below(12)))
  (hour_step, warmest) = (6 * (1 + rng.below(6)), 1 + rng.below(6))
  Species {
    code,
    name: "Fish {rng.below(1000)}",
    gutted_to_whole: Thousandths.units(1000 + rng.below([1, 400, 400, 19_001][rng.below(4)])),
    box_g: u32([1, 1000, 6000, 25_000, 150_000, 100_000_000][rng.below(6)]),
    condition: ConditionRange {
      min: Thousandths.units(rng.below(800)),
      max: Thousandths.units([1200, 2000, 100_000][rng.below(3)]),
    },
    min_temp_c: Thousandths.units(-100 * rng.below(25)),
    sizes: List.filled_by(size_count, n => SizeBand {
      grade: "S{n}",
      min_whole_g: u32((size_count - n) * gram_step),
      min_length_mm: u32((size_count - n) * length_step),
    }),
    freshness: List.filled_by(limit_count, n => FreshnessLimit {
      grade: "F{n}",
      max_hours: u32((n + 2) * hour_step),
      max_temp_c: Thousandths.units(1000 * warmest + 500 * n),
    }),
  }
}

pub fn any_auction(seed: u32) -> Auction {
  var rng = random.new(seed)
  var chosen = copy codes[..2 + rng.below(codes.size - 1)]
  rng.shuffle(edit chosen)
  Auction {
    rules: Rules { species: chosen.map(code => any_species(edit rng, code)) },
    sale_time: any_sale_time(edit rng),
  }.sold_by(if rng.below(2) == 0 { :name } else { :landing })
}
