// The plain version of grading, one fish at a time. It defines what a grade is.
import ./rules { Condition, Factor, FreshnessLimit, SizeBand, Species }
import ./units { AgeSeconds, Grams, Millidegrees, Millimeters, WholeGrams, seconds_per_hour }

// Fulton's condition factor, in thousandths, is this × whole grams / millimeters³.
pub const condition_scale = 100_000_000

pub type State = whole | gutted

pub data Reading {
  state: State,
  grams: Grams,
  length: Millimeters,
  temperature: Millidegrees,
  age: AgeSeconds,
}

// Returns none if a measurement is missing.
pub fn Reading.of(
  state: State?,
  grams: Grams?,
  length: Millimeters?,
  temperature: Millidegrees?,
  age: AgeSeconds?,
) -> Reading? {
  Reading {
    state: try state,
    grams: try grams,
    length: try length,
    temperature: try temperature,
    age: try age,
  }
}

// A position in a species' `sizes` or `freshness`, so 0 is the best.
pub type Rank = Size

pub data Verdict {
  whole_grams: WholeGrams,
  size: Rank?,       // none if it's below every band
  freshness: Rank?,  // none if it's past every limit
  is_too_light: Bool,
  is_too_heavy: Bool,
  is_too_cold: Bool,
}

pub data Grade { size: Rank, freshness: Rank }

// A species' grades are numbered from 0, by size and then by freshness.
pub spec fn Grade.number(self, species: Species) -> Int {
  @size * species.freshness.size + @freshness
}

pub fn Grade.from_number(number: Size, species: Species) -> Grade {
  claim every grade: Grade {
    if grade.freshness < species.freshness.size and grade.number(species) == number {
      result == grade
    }
  }

  Grade { size: number / species.freshness.size, freshness: number % species.freshness.size }
}

// Returns the grade to sell the fish at, or none if it has to be inspected.
pub fn Verdict.sale_grade(self) -> Grade? {
  if @is_too_light or @is_too_heavy or @is_too_cold { return none }
  Grade { size: try @size, freshness: try @freshness }
}

pub fn grade(fish: Reading, species: Species) -> Verdict {
  // No fish is sold as larger or fresher than it is.
  claim if result.sale_grade() is some(sold) {
    band = species.sizes[sold.size]
    limit = species.freshness[sold.freshness]
    result.whole_grams >= band.min_whole_g
      and fish.length >= band.min_length_mm
      and fish.age <= limit.max_hours * 3600
      and species.min_temp_c.units <= fish.temperature <= limit.max_temp_c.units
  }

  // Nor is one sold with a weight that doesn't suit its length.
  claim if result.sale_grade() is not none {
    suits_length(result.whole_grams, fish.length, species)
  }

  // A sound fish is sold, and at no worse a grade than any that it qualifies for.
  claim every size, band in species.sizes {
    every freshness, limit in species.freshness {
      if result.whole_grams >= band.min_whole_g
          and fish.length >= band.min_length_mm
          and fish.age <= limit.max_hours * 3600
          and species.min_temp_c.units <= fish.temperature <= limit.max_temp_c.units
          and suits_length(result.whole_grams, fish.length, species) {
        result.sale_grade() is some(sold) and sold.size <= size and sold.freshness <= freshness
      }
    }
  }

  claim result.whole_grams == whole_weight(fish.grams, fish.state, species.gutted_to_whole)

  whole_grams = whole_weight(fish.grams, fish.state, species.gutted_to_whole)
  scaled_weight = Int(whole_grams) * condition_scale
  Verdict {
    whole_grams,
    size: species.sizes.find_where(band => is_in_band(whole_grams, fish.length, band)),
    freshness: species.freshness.find_where(limit => is_within_limit(fish, limit)),
    is_too_light: scaled_weight < scaled_weight_at(species.condition.min, fish.length),
    is_too_heavy: scaled_weight > scaled_weight_at(species.condition.max, fish.length),
    is_too_cold: fish.temperature < species.min_temp_c.units,
  }
}

// For a fish whose freshness the inspector judged. Its temperature and its age aren't asked for.
pub fn grade_by_hand(
  state: State,
  grams: Grams,
  length: Millimeters,
  freshness: Rank,
  species: Species,
) -> Verdict {
  verdict = grade(Reading { state, grams, length, temperature: 0, age: 0 }, species)
  Verdict { ..verdict, freshness, is_too_cold: false }
}

pub fn whole_weight(grams: Grams, state: State, factor: Factor) -> WholeGrams {
  claim if state is :whole { result == grams }

  // It's the nearest gram, and half a gram rounds up.
  claim if state is :gutted { -500 < result * 1000 - grams * factor.units <= 500 }

  // A fish never weighed less before it was gutted.
  claim result >= grams

  match state {
    :whole => grams
    :gutted => u32((Int(grams) * factor.units + 500) / 1000)
  }
}

pub fn is_in_band(whole_grams: WholeGrams, length: Millimeters, band: SizeBand) -> Bool {
  whole_grams >= band.min_whole_g and length >= band.min_length_mm
}

pub fn is_within_limit(fish: Reading, limit: FreshnessLimit) -> Bool {
  fish.age <= limit.max_hours * seconds_per_hour and fish.temperature <= limit.max_temp_c.units
}

// What a fish of this length and condition would weigh, in grams × condition_scale.
pub fn scaled_weight_at(condition: Condition, length: Millimeters) -> Int {
  condition.units * length * length * length
}

// min <= 100 × grams / centimeters³ <= max, multiplied out so that nothing is rounded.
pub spec fn suits_length(whole_grams: Int, length: Int, species: Species) -> Bool {
  cubic_mm = length * length * length
  range = species.condition
  range.min.units * cubic_mm <= 100 * whole_grams * 1000 * 1000 <= range.max.units * cubic_mm
}
