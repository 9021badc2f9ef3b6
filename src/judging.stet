// What a decision does to one fish. Few fish have one, so they're graded by the plain version.
import ./conveyor { Reader }
import ./decisions { Action }
import ./facts { Facts }
import ./flaws { Flaws }
import ./grading { Grade, Rank, Reading, Verdict }
import ./landed { Landed }
import ./rules { FreshnessLimit, Rules, SizeBand, Species }

pub type Outcome = sold(Grade) | held(Flaws)

pub fn corrected(logged: Facts, given: Facts) -> Facts {
  Facts {
    boat: given.boat else logged.boat,
    species_code: given.species_code else logged.species_code,
    state: given.state else logged.state,
    length: given.length else logged.length,
    grams: given.grams else logged.grams,
    temperature: given.temperature else logged.temperature,
    age: given.age else logged.age,
    is_caught_after_sale: logged.is_caught_after_sale and given.age is none,
  }
}

// The fish has been corrected. Returns none for a pass at a grade that its species doesn't have.
pub fn judge(fish: Facts, action: Action, reader: Reader) -> Outcome? {
  // No decision sells a fish that's condemned, below every size band or of a weight that doesn't
  // suit its length, or as larger or fresher than it is.
  claim if result is some(:sold(grade)) { qualifies(fish, action, grade, reader.auction) }

  // A fish that qualifies is sold, and at no worse a grade.
  claim every grade: Grade {
    if qualifies(fish, action, grade, reader.auction) {
      result is some(:sold(sold)) and sold.size <= grade.size and sold.freshness <= grade.freshness
    }
  }

  // A corrected fish that stays listed shows each age or temperature check that it's known to fail.
  claim if action is :correct
      and result is some(:held(flaws))
      and fish.species_in(reader.auction) is some(species) {
    flaws.shows_known_failures(fish, species)
  }

  match action {
    :correct => graded_afresh(fish, reader)
    :pass(name) => {
      species = try reader.species_of(fish)
      passed(fish, try species.freshness.find_where(limit => limit.grade == name), species, reader)
    }
    :condemn => :held(Flaws.condemned())
  }
}

fn graded_afresh(fish: Facts, reader: Reader) -> Outcome {
  if fish.boat is not none
      and reader.species_of(fish) is some(species)
      and Reading.of(fish.state, fish.grams, fish.length, fish.temperature, fish.age)
        is some(reading) {
    return outcome_of(grading.grade(reading, species))
  }

  :held(Flaws.of_misread(reader.faults(fish), fish, reader))
}

fn passed(fish: Facts, freshness: Rank, species: Species, reader: Reader) -> Outcome {
  if fish
      is Facts { boat: some(_), state: some(state), grams: some(grams), length: some(length), .. } {
    return outcome_of(grading.grade_by_hand(state, grams, length, freshness, species))
  }

  var faults = reader.faults(fish)
  faults.retain(fault => fault is not (:temperature | :catch_time | :caught_after_sale))
  :held(Flaws.of_faults(faults))
}

fn outcome_of(verdict: Verdict) -> Outcome {
  if verdict.sale_grade() is some(grade) { :sold(grade) } else { :held(Flaws.of_verdict(verdict)) }
}

// The rest of this file defines the words that the claims use.

// The fish in the place that this gives it.
pub spec fn Outcome.landed(self, fish: Facts, line: Int, auction: Rules) -> Landed {
  if self is :sold(grade) and fish.species_in(auction) is some(species) {
    Landed.of(fish, line, grade.number(species))
  } else {
    Landed.of(fish, line, none)
  }
}

// Whether this is the fish, at a grade that it qualifies for, or held if there's no such grade.
pub spec fn is_due(placed: Landed, fish: Facts, line: Int, action: Action, auction: Rules) -> Bool {
  if placed.grade is none {
    placed == Landed.of(fish, line, none)
      and every grade: Grade { not qualifies(fish, action, grade, auction) }
  } else {
    any grade: Grade {
      qualifies(fish, action, grade, auction)
        and placed == Outcome.sold(grade).landed(fish, line, auction)
    }
  }
}

// Whether the fish may be sold at this grade, after this action.
pub spec fn qualifies(fish: Facts, action: Action, grade: Grade, auction: Rules) -> Bool {
  fish.boat is not none
    and fish.species_in(auction) is some(species)
    and species.sizes.get(grade.size) is some(band)
    and species.freshness.get(grade.freshness) is some(limit)
    and measures_up(fish, band, species)
    and match action {
      :correct => is_as_fresh(fish, limit, species)
      :pass(name) => limit.grade == name
      :condemn => false
    }
}

spec fn measures_up(fish: Facts, band: SizeBand, species: Species) -> Bool {
  Facts { state: some(state), grams: some(grams), length: some(length), .. } =
    fish else return false
  whole_grams = grading.whole_weight(grams, state, species.gutted_to_whole)
  whole_grams >= band.min_whole_g
    and length >= band.min_length_mm
    and grading.suits_length(whole_grams, length, species)
}

spec fn is_as_fresh(fish: Facts, limit: FreshnessLimit, species: Species) -> Bool {
  fish is Facts { age: some(age), temperature: some(temperature), .. }
    and age <= limit.max_hours * 3600
    and species.min_temp_c.units <= temperature <= limit.max_temp_c.units
}
