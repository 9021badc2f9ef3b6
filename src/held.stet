// How a fish on the inspection list is stored. It goes in as Facts and comes back as Facts.
import ./boxing { Weighed }
import ./facts { Facts, Fault }
import ./flaws { Flaws }
import ./grading { State }
import ./landed { Graded }
import ./parsers { unknown_name }
import ./units { AgeSeconds, Grams, Millidegrees, Millimeters, WholeGrams }

// A whole night can end up on the list, and optional measurements would take half as much memory
// again. So they're stored bare, and the flaws say which are unusable. The fish's group has its
// boat, species code and state.
pub type Held {
  pub readonly line: u16,
  pub readonly group: u16,
  pub readonly flaws: Flaws,
  pub readonly grams: Grams,  // what it adds to the totals
  length: u16,
  temperature: Millidegrees,
  age: AgeSeconds,
} where grams == 0 or not flaws.spoils(:weight)

pub inline fn Held.new(line: u16, group: u16, flaws: Flaws, fish: Facts) -> Held {
  Held {
    line,
    group,
    flaws,
    grams: fish.grams else 0,
    length: u16(fish.length else 0),
    temperature: fish.temperature else 0,
    age: fish.age else 0,
  }
}

// This is only for a fish that has no decision yet, since passing or condemning one drops faults.
pub fn Held.facts(self, boat: Str, code: Str, state: State) -> Facts {
  Facts {
    boat: known_name(boat),
    species_code: known_name(code),
    state: @usable(:state, state),
    length: @known_length(),
    grams: @usable(:weight, @grams),
    temperature: @known_temperature(),
    age: @known_age(),
    is_caught_after_sale: @flaws.has_fault(:caught_after_sale),
  }
}

pub fn Held.known_length(self) -> Millimeters? { @usable(:length, Millimeters(@length)) }
pub fn Held.known_temperature(self) -> Millidegrees? { @usable(:temperature, @temperature) }
pub fn Held.known_age(self) -> AgeSeconds? { @usable(:catch_time, @age) }

inline fn Held.usable<T: Plain>(self, fault: Fault, value: T) -> T? {
  if @flaws.spoils(fault) { none } else { value }
}

fn known_name(name: Str) -> Str? {
  if name == unknown_name { none } else { name }
}

pub spec fn Held.graded(self) -> Graded {
  Graded { group: @group, grade: none, fish: Weighed { line: @line, grams: @grams } }
}

// What some fish on the inspection list add up to.
pub data HeldTotal {
  fish: Int = 0,
  grams: Int = 0,
  whole_grams: Int = 0,
  most_grams: Grams = 0,
  misread: Int = 0,
  unweighed: Int = 0,
  unconverted: Int = 0,
}

// A fish with no weight adds none, and one that can't be converted adds its landed weight as its
// whole weight.
pub inline fn HeldTotal.of(grams: Grams?, whole_grams: WholeGrams?, flaws: Flaws) -> HeldTotal {
  HeldTotal {
    fish: 1,
    grams: grams else 0,
    whole_grams: whole_grams else grams else 0,
    most_grams: grams else 0,
    misread: Int(flaws.is_misread()),
    unweighed: Int(grams is none),
    unconverted: Int(grams is not none and whole_grams is none),
  }
}

pub fn HeldTotal.add(edit self, other: HeldTotal) {
  @fish += other.fish
  @grams += other.grams
  @whole_grams += other.whole_grams
  @most_grams = max(@most_grams, other.most_grams)
  @misread += other.misread
  @unweighed += other.unweighed
  @unconverted += other.unconverted
}
