// Sends each fish to its lot or to the inspection list. Fish wait by species until they fill a
// block, so the log is graded as it streams in, while the readings are still in the cache.
import /src/blocks { Block, lanes }
import /src/conveyor { Entry, Measured, Misread }
import /src/grading { Verdict }
import ./lots { Fish, Kind, Lots }
import /src/rules { BoxGrams, Rules, SpeciesId }

// A fish on the inspection list.
pub type Held = misread(Misread) | refused(Measured, Verdict)

pub fn Held.line(self) -> Int {
  match self {
    :misread(fish) => fish.line
    :refused(fish, _) => fish.line
  }
}

pub type Sale { pub readonly lots: Lots, pub readonly held: List<Held> }

pub fn Sale.new() -> Sale { Sale { lots: Lots.new(), held: [] } }

pub fn Sale.hold(edit self, take fish: Held) {
  claim every place: Place, line: Int {
    @copies(place, line)
      == (old self).copies(place, line) + Int(place is :inspection and line == (old fish).line())
  }

  claim @grams() == (old self).grams() + (old fish).known_grams()

  @held.push(fish)
}

pub fn Sale.place(edit self, fish: Measured, verdict: Verdict, box_grams: BoxGrams) {
  claim every place: Place, line: Int {
    @copies(place, line)
      == (old self).copies(place, line)
        + Int(place == place_for(fish, verdict) and line == fish.line)
  }

  claim @grams() == (old self).grams() + fish.reading.grams

  grade = verdict.sale_grade() else return @hold(:refused(fish, verdict))
  @lots.add(
    Fish { line: fish.line, grams: fish.reading.grams, whole_grams: verdict.whole_grams },
    Kind { boat: fish.boat, species: fish.species, state: fish.reading.state, grade },
    box_grams,
  )
}

inline fn block_of(batch: [Measured]) -> Block {
  require batch.size <= lanes
  claim every lane, fish in batch { result.reading(lane) == fish.reading }

  var block = Block.new()
  for lane, fish in batch { block.set(lane, fish.reading) }

  block
}

fn Sale.grade_batch(edit self, batch: [Measured], auction: Rules, position: Size) {
  proved require position < auction.species.size, batch.size <= lanes
  proved require every fish in batch { Int(fish.species) == position }
  claim every place: Place, line: Int {
    @copies(place, line) == (old self).copies(place, line) + copies_due(batch, auction, place, line)
  }

  claim @grams() == (old self).grams() + grams_of(batch)

  species = auction.species[position]
  block = block_of(batch)
  verdicts = block.grade(species)

  for lane, fish in batch {
    invariant every place: Place, line: Int {
      @copies(place, line)
        == (old self).copies(place, line) + copies_due(batch[..lane], auction, place, line)
    }

    invariant @grams() == (old self).grams() + grams_of(batch[..lane])

    prove block.reading(lane) == fish.reading
    prove verdicts.verdict(lane) == grading.grade(fish.reading, species)
    @place(fish, verdicts.verdict(lane), species.box_g)
  }
}

pub type Grader {
  auction: Rules,
  waiting: List<List<Measured>>,  // One batch for each species.
  sale: Sale,
}
  claim @waiting.size == @auction.species.size
  claim every position, batch in @waiting {
    batch.size < lanes and every fish in batch { Int(fish.species) == position }
  }

pub fn Grader.new(auction: Rules) -> Grader {
  claim every place: Place, line: Int { result.copies(place, line) == 0 }
  claim result.grams() == 0 and result.auction == auction

  Grader { auction, waiting: List.filled(auction.species.size, List<Measured>()), sale: Sale.new() }
}

pub fn Grader.add(edit self, entry: Entry) {
  // The fish is added once, to the one place where it belongs, and no other fish moves.
  claim every place: Place, line: Int {
    @copies(place, line)
      == (old self).copies(place, line) + Int(belongs(entry, @auction, place, line))
  }

  // Its weight is added to the gram.
  claim @grams()
    == (old self).grams() + match entry {
      :measured(fish) => Int(fish.reading.grams)
      :misread(fish) => Int(fish.facts.grams else 0)
    }

  claim @auction == old @auction

  match entry {
    :misread(fish) => @sale.hold(:misread(fish))
    :measured(fish) => {
      position = Int(fish.species)
      @waiting[position].push(fish)
      if @waiting[position].size == lanes {
        @sale.grade_batch(@waiting[position], @auction, position)
        @waiting[position].clear()
      }
    }
  }
}

pub fn Grader.finish(take self) -> Sale {
  // No fish is left waiting.
  claim every place: Place, line: Int {
    result.copies(place, line) == (old self).copies(place, line)
  }

  claim result.grams() == (old self).grams()

  Grader { auction, waiting, sale } = take self
  var finished = sale
  for position, batch in waiting {
    invariant every place: Place, line: Int {
      finished.copies(place, line)
        == (old self).sale.copies(place, line)
          + waiting[..position].sum(done => copies_due(done, auction, place, line))
    }

    finished.grade_batch(batch, auction, position)
  }

  finished
}

// The rest of this file defines the words that the claims use.

type Place = lot(Kind) | inspection

spec fn place_for(fish: Measured, verdict: Verdict) -> Place {
  grade = verdict.sale_grade() else return :inspection
  :lot(Kind { boat: fish.boat, species: fish.species, state: fish.reading.state, grade })
}

// Whether this is the fish from that line, and the plain version of grading sends it to that place.
spec fn is_due(fish: Measured, auction: Rules, place: Place, line: Int) -> Bool {
  species = auction.species.get(Int(fish.species)) else return false
  line == fish.line and place == place_for(fish, grading.grade(fish.reading, species))
}

spec fn belongs(entry: Entry, auction: Rules, place: Place, line: Int) -> Bool {
  match entry {
    :measured(fish) => is_due(fish, auction, place, line)
    :misread(fish) => line == fish.line and place is :inspection
  }
}

spec fn copies_due(batch: [Measured], auction: Rules, place: Place, line: Int) -> Int {
  batch.count(fish => is_due(fish, auction, place, line))
}

// How many times the fish from this line is in this place.
spec fn Sale.copies(self, place: Place, line: Int) -> Int {
  match place {
    :lot(kind) => @lots.copies_in(kind, line)
    :inspection => @held.count(fish => fish.line() == line)
  }
}

// A fish that's waiting counts as being where it will go.
spec fn Grader.copies(self, place: Place, line: Int) -> Int {
  @sale.copies(place, line) + @waiting.sum(batch => copies_due(batch, @auction, place, line))
}

spec fn grams_of(batch: [Measured]) -> Int { batch.sum(fish => fish.reading.grams) }

spec fn Held.known_grams(self) -> Int {
  match self {
    :misread(fish) => fish.facts.grams else 0
    :refused(fish, _) => fish.reading.grams
  }
}

spec fn Sale.grams(self) -> Int { @lots.grams() + @held.sum(fish => fish.known_grams()) }
spec fn Grader.grams(self) -> Int { @sale.grams() + @waiting.sum(batch => grams_of(batch)) }
