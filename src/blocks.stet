// The SIMD version of grading. A block holds fish of one species, one to a lane, so each number in
// the species' table is broadcast to all the lanes, and nothing has to be gathered.
import ./grading { Rank, Reading, Verdict, condition_scale }
import ./rules { ConditionRange, Factor, FreshnessLimit, SizeBand, Species }
import ./units { AgeSeconds, Grams, Millidegrees, Millimeters, WholeGrams, seconds_per_hour }

pub const lanes = 32

pub type Lane = Int where 0 <= it < lanes

// A lane that's never set holds zeros. It's graded like the others, so there's no scalar tail.
pub type Block {
  gutted: [u32; lanes] = [0; lanes],
  grams: [Grams; lanes] = [0; lanes],
  length: [Millimeters; lanes] = [0; lanes],
  temperature: [Millidegrees; lanes] = [0; lanes],
  age: [AgeSeconds; lanes] = [0; lanes],
}

// `size` and `freshness` hold a rank plus one, or 0 for none.
pub type Verdicts {
  whole_grams: [WholeGrams; lanes],
  size: [u32; lanes],
  freshness: [u32; lanes],
  too_light: [u32; lanes],
  too_heavy: [u32; lanes],
  too_cold: [u32; lanes],
}

pub fn Block.new() -> Block { Block {} }

pub fn Block.set(edit self, lane: Lane, fish: Reading) {
  claim @reading(lane) == fish
  claim every other in 0..lanes {
    if other != lane { @reading(other) == (old self).reading(other) }
  }

  @gutted[lane] = if fish.state is :gutted { 1 } else { 0 }
  @grams[lane] = fish.grams
  @length[lane] = fish.length
  @temperature[lane] = fish.temperature
  @age[lane] = fish.age
}

pub fn Block.reading(self, lane: Lane) -> Reading {
  Reading {
    state: if @gutted[lane] != 0 { :gutted } else { :whole },
    grams: @grams[lane],
    length: @length[lane],
    temperature: @temperature[lane],
    age: @age[lane],
  }
}

pub fn Verdicts.verdict(self, lane: Lane) -> Verdict {
  Verdict {
    whole_grams: @whole_grams[lane],
    size: decode_rank(@size[lane]),
    freshness: decode_rank(@freshness[lane]),
    is_too_light: @too_light[lane] != 0,
    is_too_heavy: @too_heavy[lane] != 0,
    is_too_cold: @too_cold[lane] != 0,
  }
}

pub inline fn Verdicts.is_sold(self, lane: Lane) -> Bool {
  claim result == (@verdict(lane).sale_grade() is not none)

  is_flagged = (@too_light[lane] | @too_heavy[lane] | @too_cold[lane]) != 0
  (not is_flagged) & (@size[lane] != 0) & (@freshness[lane] != 0)
}

// Numbers a sold fish's grade from 1, by size and then by freshness. It's for a species with fewer
// than 65,536 grades.
pub inline fn Verdicts.grade_number(self, lane: Lane, freshness_count: u16) -> u32 {
  u32(u16(max(@size[lane], 1) - 1)) * freshness_count + @freshness[lane]
}

pub fn Verdicts.whole_weight(self, lane: Lane) -> WholeGrams { @whole_grams[lane] }

fn decode_rank(code: u32) -> Rank? {
  if code == 0 { none } else { Int(code) - 1 }
}

pub simd fn Block.grade(self, species: Species) -> Verdicts {
  claim every lane in 0..lanes {
    result.verdict(lane) == grading.grade(@reading(lane), species)
  }

  whole_grams = @whole_weights(species.gutted_to_whole)
  (too_light, too_heavy) = @misfits(whole_grams, species.condition)

  coldest = i32(species.min_temp_c.units)
  var too_cold = [u32(0); lanes]
  for k in 0..lanes {
    too_cold[k] = if @temperature[k] < coldest { 1 } else { 0 }
  }

  Verdicts {
    whole_grams,
    size: @size_codes(whole_grams, species.sizes),
    freshness: @freshness_codes(species.freshness),
    too_light,
    too_heavy,
    too_cold,
  }
}

inline fn Block.whole_weights(self, gutted_to_whole: Factor) -> [WholeGrams; lanes] {
  thousandths = u32(gutted_to_whole.units)
  var whole_grams: [WholeGrams; lanes] = [0; lanes]
  for k in 0..lanes {
    // Converting the kilograms and the odd grams separately keeps both products within 32 bits.
    kilograms = @grams[k] / 1000
    odd_grams = @grams[k] - kilograms * 1000
    converted = kilograms * thousandths + (odd_grams * thousandths + 500) / 1000
    whole_grams[k] = if @gutted[k] != 0 { converted } else { @grams[k] }
  }

  whole_grams
}

// Flags the fish that are too light for their length, and those that are too heavy.
inline fn Block.misfits(
  self,
  whole_grams: [WholeGrams; lanes],
  condition: ConditionRange,
) -> ([u32; lanes], [u32; lanes]) {
  claim every k in 0..lanes {
    scaled = whole_grams[k] * condition_scale
    (result.0[k] != 0) == (scaled < grading.scaled_weight_at(condition.min, @length[k]))
      and (result.1[k] != 0) == (scaled > grading.scaled_weight_at(condition.max, @length[k]))
  }

  leanest = u32(condition.min.units)
  fattest = u32(condition.max.units)
  var too_light = [u32(0); lanes], too_heavy = [u32(0); lanes]
  for k in 0..lanes {
    // Each 64-bit product has two 32-bit factors, since AVX2 has no wider multiplication.
    length = @length[k]
    squared = Int(length * length)
    scaled_weight = Int(whole_grams[k]) * condition_scale
    too_light[k] = if scaled_weight < squared * Int(leanest * length) { 1 } else { 0 }
    too_heavy[k] = if scaled_weight > squared * Int(fattest * length) { 1 } else { 0 }
  }

  (too_light, too_heavy)
}

// Goes from the last band to the first, so each lane is left with the first one that it's in.
inline fn Block.size_codes(
  self,
  whole_grams: [WholeGrams; lanes],
  bands: [SizeBand],
) -> [u32; lanes] {
  claim every k in 0..lanes {
    decode_rank(result[k])
      == bands.find_where(band => grading.is_in_band(whole_grams[k], @length[k], band))
  }

  var codes = [u32(0); lanes]
  for rank, band in reverse bands {
    invariant every k in 0..lanes {
      is_first_from(
        rank,
        codes[k],
        bands,
        each => grading.is_in_band(whole_grams[k], @length[k], each),
      )
    }

    code = u32(rank + 1)
    for k in 0..lanes {
      is_in_band = (whole_grams[k] >= band.min_whole_g) & (@length[k] >= band.min_length_mm)
      codes[k] = if is_in_band { code } else { codes[k] }
    }
  }

  codes
}

inline fn Block.freshness_codes(self, limits: [FreshnessLimit]) -> [u32; lanes] {
  claim every k in 0..lanes {
    decode_rank(result[k])
      == limits.find_where(limit => grading.is_within_limit(@reading(k), limit))
  }

  var codes = [u32(0); lanes]
  for rank, limit in reverse limits {
    invariant every k in 0..lanes {
      is_first_from(rank, codes[k], limits, each => grading.is_within_limit(@reading(k), each))
    }

    code = u32(rank + 1)
    oldest = limit.max_hours * seconds_per_hour
    warmest = i32(limit.max_temp_c.units)
    for k in 0..lanes {
      is_within_limit = (@age[k] <= oldest) & (@temperature[k] <= warmest)
      codes[k] = if is_within_limit { code } else { codes[k] }
    }
  }

  codes
}

// Whether `code` stands for the first row that fits, from `start` on, or for none if no row does.
spec fn is_first_from<T: Exact>(start: Int, code: Int, rows: [T], fits: fn(T) -> Bool) -> Bool {
  (code == 0 or (0 <= start < code <= rows.size and fits(rows[code - 1])))
    and every at, row in rows {
      if at >= start and fits(row) { 0 < code <= at + 1 }
    }
}
