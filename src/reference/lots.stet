// Gathers like fish into lots, and fills each lot's boxes in the order that its fish arrive.
import /src/conveyor { BoatId }
import /src/grading { Grade, State }
import /src/rules { BoxGrams, SpeciesId }
import /src/units { Grams, WholeGrams }

// What all the fish in a lot have in common.
pub data Kind { boat: BoatId, species: SpeciesId, state: State, grade: Grade }

// A fish is known by its line in the conveyor's log.
pub data Fish { line: Int, grams: Grams, whole_grams: WholeGrams }

pub type FishBox { pub readonly fish: List<Fish>, pub readonly grams: Int }
  claim @grams == @fish.sum(fish => fish.grams)
  claim not @fish.is_empty()

fn FishBox.new(first: Fish) -> FishBox { FishBox { fish: [first], grams: first.grams } }

fn FishBox.add(edit self, fish: Fish) {
  @fish.push(fish)
  @grams += fish.grams
}

pub type Lot {
  pub readonly box_grams: BoxGrams,
  pub readonly boxes: List<FishBox> = [],
  pub readonly fish_count: Int = 0,
  pub readonly grams: Int = 0,
  pub readonly whole_grams: Int = 0,
}
  // Only a box with a single fish can be overweight.
  claim every box in @boxes { box.grams <= @box_grams or box.fish.size == 1 }

  // The boxes add up to the lot.
  claim @fish_count == @boxes.sum(box => box.fish.size)
  claim @grams == @boxes.sum(box => box.grams)
  claim @whole_grams == @boxes.sum(box => box.fish.sum(fish => fish.whole_grams))

// How many times the fish from this line is in the lot.
pub spec fn Lot.copies(self, line: Int) -> Int {
  @boxes.sum(box => box.fish.count(fish => fish.line == line))
}

fn Lot.add(edit self, fish: Fish) {
  claim every line: Int {
    @copies(line) == (old self).copies(line) + Int(line == fish.line)
  }

  claim @grams == old @grams + fish.grams

  last = @boxes.size - 1
  if last >= 0 and @boxes[last].grams + fish.grams <= @box_grams {
    @boxes[last].add(fish)
  } else {
    @boxes.push(FishBox(fish))
  }

  @fish_count += 1
  @grams += fish.grams
  @whole_grams += fish.whole_grams
}

pub type Lots { pub readonly by_kind: Map<Kind, Lot> }

pub fn Lots.new() -> Lots { Lots { by_kind: Map() } }

pub spec fn Lots.grams(self) -> Int { @by_kind.values().sum(lot => lot.grams) }

pub spec fn Lots.copies(self, line: Int) -> Int { @by_kind.values().sum(lot => lot.copies(line)) }

pub spec fn Lots.copies_in(self, kind: Kind, line: Int) -> Int {
  if @by_kind.get(kind) is some(lot) { lot.copies(line) } else { 0 }
}

// `box_grams` is only used if this is the first fish of its kind.
pub fn Lots.add(edit self, fish: Fish, kind: Kind, box_grams: BoxGrams) {
  claim every line: Int {
    @copies(line) == (old self).copies(line) + Int(line == fish.line)
  }

  claim @grams() == (old self).grams() + fish.grams

  // The fish goes into the lot of its own kind, and no other fish moves.
  claim every lot_kind: Kind, line: Int {
    @copies_in(lot_kind, line)
      == (old self).copies_in(lot_kind, line) + Int(lot_kind == kind and line == fish.line)
  }

  @by_kind.get_or_insert(kind, Lot { box_grams }).add(fish)
}
