// Why a fish is on the inspection list, as a set of bits, so that the list takes little memory.
import ./conveyor { Reader }
import ./facts { Facts, Fault }
import ./grading { Verdict }
import ./rules { FreshnessLimit, Species }
import ./units { seconds_per_hour }

// The checks that a fish can fail, in the order that the report gives them.
pub type Check = too_light | too_heavy | too_small | too_cold | too_old_or_warm

// The faults of a fish's line, and the checks that it failed. One that's condemned has neither.
pub type Flaws { bits: u16 }

const first_check_bit = Fault.all.size
const condemned_bit = first_check_bit + Check.all.size

pub fn Flaws.condemned() -> Flaws { Flaws { bits: u16(1) << condemned_bit } }

pub fn Flaws.of_faults(faults: [Fault]) -> Flaws {
  claim not result.has_failed(:too_cold) and not result.has_failed(:too_old_or_warm)

  var bits: u16 = 0
  for fault in faults { bits |= u16(1) << Int(fault) }
  Flaws { bits }
}

// Adds the checks that a fish with these faults fails on what's usable of its age and temperature.
pub fn Flaws.of_misread(faults: [Fault], fish: Facts, reader: Reader) -> Flaws {
  claim if fish.species_in(reader.auction) is some(known) {
    result.shows_known_failures(fish, known)
  }

  unusable = Flaws.of_faults(faults)
  species = reader.species_of(fish) else return unusable
  is_too_cold = fish.temperature is some(degrees) and degrees < species.min_temp_c.units
  has_grade = species.freshness.any(limit => may_be_within(fish, limit))
  Flaws { bits: unusable.bits | bit(:too_cold, is_too_cold) | bit(:too_old_or_warm, not has_grade) }
}

fn may_be_within(fish: Facts, limit: FreshnessLimit) -> Bool {
  if fish.age is some(age) and age > limit.max_hours * seconds_per_hour { return false }
  if fish.temperature is some(degrees) { degrees <= limit.max_temp_c.units } else { true }
}

pub fn Flaws.of_verdict(verdict: Verdict) -> Flaws {
  Flaws {
    bits: bit(:too_light, verdict.is_too_light)
      | bit(:too_heavy, verdict.is_too_heavy)
      | bit(:too_small, verdict.size is none)
      | bit(:too_cold, verdict.is_too_cold)
      | bit(:too_old_or_warm, verdict.freshness is none),
  }
}

fn bit(check: Check, is_failed: Bool) -> u16 { u16(is_failed) << (first_check_bit + Int(check)) }

pub fn Flaws.is_misread(self) -> Bool { @bits % (1 << first_check_bit) != 0 }
pub fn Flaws.is_condemned(self) -> Bool { self == Flaws.condemned() }
pub fn Flaws.has_fault(self, fault: Fault) -> Bool { (@bits >> Int(fault)) & 1 != 0 }
pub fn Flaws.has_failed(self, check: Check) -> Bool { @bits & bit(check, true) != 0 }

// Whether the cell that this fault is about is unusable, for that reason or another.
pub fn Flaws.spoils(self, fault: Fault) -> Bool {
  @has_fault(fault)
    or @has_fault(:damaged_line)
    or (fault is :catch_time and @has_fault(:caught_after_sale))
}

// Whether the age and temperature checks here are just those that the fish is known to fail.
pub spec fn Flaws.shows_known_failures(self, fish: Facts, species: Species) -> Bool {
  is_too_cold = fish.temperature is some(degrees) and degrees < species.min_temp_c.units
  has_no_grade = every limit in species.freshness {
    (fish.age is some(age) and age > limit.max_hours * 3600)
      or (fish.temperature is some(warmth) and warmth > limit.max_temp_c.units)
  }

  @has_failed(:too_cold) == is_too_cold and @has_failed(:too_old_or_warm) == has_no_grade
}
