// Adds fish to a sorter for the late round. They come from the ordinary round's inspection list,
// and have already been judged, so they're neither read nor graded here.
part of sorter

// For the claims, this stands for a fish's line, which is no longer at hand.
const stand_in_line: List<u8> = ['?']

// Fish have to come in the order of their lines.
pub fn Sorter.add_judged(edit self, line: u16, fish: Facts, outcome: Outcome) {
  require line >= @register.line_count
  claim @register.read == old @register.read + [outcome.landed(fish, line, @reader.auction)]
  claim @reader.auction == old @reader.auction

  @register.skip_to(line)
  match outcome {
    :sold(grade) => @sell(fish, grade)
    :held(flaws) => @hold(fish, @reader.whole_weight(fish), flaws, proof_only(stand_in_line))
  }
}

fn Sorter.sell(edit self, fish: Facts, grade: Grade) {
  require fish.grams != 0
  claim @extends(old self)
  claim @register.read
    == old @register.read
      + [Outcome.sold(grade).landed(fish, old @register.line_count, @reader.auction)]

  (line, group) = (u16(@register.line_count), @group_of(fish))
  (some(species), some(grams), some(whole_grams)) = (
    @reader.species_of(fish),
    fish.grams,
    @reader.whole_weight(fish),
  ) else panic("a fish that's sold has a species and a weight")
  spec due = Graded { group, grade: grade.number(species), fish: Weighed { line, grams } }

  @piles.sell(line, group, grade, grams, whole_grams, species)
  @register.add_fish(proof_only(due), proof_only(stand_in_line))
}
