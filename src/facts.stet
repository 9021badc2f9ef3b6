// What's known of a fish, and what can be wrong with its line.
import ./grading { State }
import ./rules { Rules, Species }
import ./units { AgeSeconds, Grams, Millidegrees, Millimeters }

// What a fish's seven cells say. Each is none if it can't be used.
pub data Facts {
  boat: Text? = none,
  species_code: Text? = none,  // It needn't be in the rules.
  state: State? = none,
  length: Millimeters? = none,
  grams: Grams? = none,
  temperature: Millidegrees? = none,
  age: AgeSeconds? = none,
  is_caught_after_sale: Bool = false,  // Whether that's why it has no age.
}

pub spec fn Facts.species_in(self, auction: Rules) -> Species? {
  auction.species.first_where(species => @species_code == species.code)
}

pub table Fault     | message: Str {
  damaged_line      | "damaged line"
  boat              | "unusable boat name"
  species           | "species not in the rules"
  state             | "not marked whole or gutted"
  length            | "unusable length"
  weight            | "unusable weight"
  temperature       | "unusable temperature"
  catch_time        | "unusable catch time"
  caught_after_sale | "caught after the sale opens"
}
