// The auction's rules: one table for each species, read from JSON. The types refuse a table that
// makes no sense, so nothing downstream has to.
import json { Json }
import unicode
import ./units { Grams, Millimeters, Thousandths, WholeGrams }

pub data Rules { species: List<Species>, sale_order: SaleOrder = :name }
  where are_distinct(species.map(each => each.code)), "two species have the same code"

// Boats are sold by name, or by the line of their first fish.
pub type SaleOrder = name | landing

pub type SpeciesId = index of Rules.species

pub data Species {
  code: Code,
  name: Name,
  gutted_to_whole: Factor,
  box_g: BoxGrams,
  condition: ConditionRange,
  min_temp_c: Celsius,  // A colder fish is frozen, or the probe is broken.
  sizes: SizeBands,
  freshness: FreshnessLimits,
}

// The range of Fulton's condition factor, 100 × whole grams / centimeters³, with both ends allowed.
pub data ConditionRange { min: Condition, max: Condition } where min <= max, "min is above max"

// A fish gets the first band, and the first limit, whose two conditions it meets.
pub data SizeBand { grade: Name, min_whole_g: WholeGrams = 0, min_length_mm: Millimeters = 0 }
pub data FreshnessLimit { grade: Name, max_hours: Hours, max_temp_c: Celsius }

pub type SizeBands = List<SizeBand>
  where not it.is_empty(), "needs a band",
    are_distinct(it.map(band => band.grade)), "two bands have the same grade",
    can_reach_every_band(it), "a band is hidden by an earlier one: put the largest first"

pub type FreshnessLimits = List<FreshnessLimit>
  where not it.is_empty(), "needs a limit",
    are_distinct(it.map(limit => limit.grade)), "two limits have the same grade",
    can_reach_every_limit(it), "a limit is hidden by an earlier one: put the freshest first"

pub type Name = Text where is_name(it), "must be printable text with no spaces around it"

// The log's bytes that aren't UTF-8 all become U+FFFD, so a code with that could match two species.
// The totals have rows for the fish with no readable code, and for all the fish.
pub type Code = Name
  where not it.contains("\u{fffd}"), "has an unreadable character, U+FFFD",
    it != "?", "can't be \"?\", which the totals already use",
    it != "Total", "can't be \"Total\", which the totals already use"

pub type Factor = Thousandths where 1 <= it <= 20
pub type BoxGrams = Grams where it >= 1
pub type Condition = Thousandths where 0 <= it <= 100
pub type Celsius = Thousandths where -1000 <= it <= 1000
pub type Hours = u32 where it <= 1_000_000

Rules is Json

pub fn parse(text: [u8]) -> Rules {
  // Strict, because a misspelled minimum would otherwise be taken as no minimum.
  json.decode_strict<Rules>(text)
}

pub fn is_name(text: Str) -> Bool {
  text == unicode.trim(text)
    and text.chars.any(c => not c.is_space() and not unicode.is_default_ignorable(c))
    and not text.chars.any(c => c.is_unsafe_to_print())
}

fn are_distinct(names: [Name]) -> Bool { Set.of(names).size == names.size }

fn can_reach_every_band(bands: [SizeBand]) -> Bool {
  every at, band in bands {
    bands[..at].all(earlier => {
      band.min_whole_g < earlier.min_whole_g or band.min_length_mm < earlier.min_length_mm
    })
  }
}

fn can_reach_every_limit(limits: [FreshnessLimit]) -> Bool {
  every at, limit in limits {
    limits[..at].all(earlier => {
      limit.max_hours > earlier.max_hours or limit.max_temp_c > earlier.max_temp_c
    })
  }
}
