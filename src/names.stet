// Numbers names in the order that they're first seen, so that no two ever share a number.
import ./rules { Rules }

pub type Names { numbers: Map<List<u8>, u32> = Map() }
  claim every at, entry in @numbers.entry_list() { entry.value == at and is_utf8(entry.key) }

// The names, in the order of their numbers.
pub spec fn Names.all(self) -> [List<u8>] {
  claim result.all_distinct(name => name)

  @numbers.entry_list().map(entry => entry.key)
}

pub fn Names.new() -> Names {
  claim result.all().is_empty()

  Names {}
}

pub spec fn codes_of(auction: Rules) -> [List<u8>] {
  auction.species.map(species => species.code.bytes)
}

// Each species' code gets its position in the rules.
pub fn Names.of_species(auction: Rules) -> Names {
  claim result.all() == codes_of(auction)

  var codes = Names {}
  for at, species in auction.species {
    prove every earlier in 0..at { auction.species[earlier].code != species.code }
    _ = codes.number(species.code)
  }

  codes
}

// Numbers the name if it's new.
pub fn Names.number(edit self, name: Str) -> u32 {
  claim @all().get(result) == name.bytes
  claim @all()
    == if (old self).all().has(name.bytes) {
      (old self).all()
    } else {
      (old self).all() + [name.bytes]
    }

  @numbers.get_or_insert(name.bytes, u32(@numbers.size))
}

pub fn Names.number_all(edit self, names: [Text]) -> List<u32> {
  claim (old self).all().is_prefix_of(@all()) and result.size == names.size
  claim every at, name in names { @all().get(result[at]) == name.bytes }

  var numbers = List<u32>()
  for done, name in names {
    invariant (old self).all().is_prefix_of(@all()) and numbers.size == done

    numbers.push(@number(name))
  }

  numbers
}

pub inline fn Names.find(self, name: [u8]) -> u32? {
  claim if result is some(number) { @all().get(number) == name } else { not @all().has(name) }

  @numbers.get(name)
}

pub fn Names.list(self) -> List<Text> {
  claim result.map(name => name.bytes) == @all()

  @numbers.map((name, _) => name.utf8_lossy())
}

test "a name keeps its number, and no other gets it" {
  var names = Names.new()
  expect ["Ada", "ada", "Ada", "Ada ", "", "ada"].map(name => names.number(name))
    == [0, 1, 0, 2, 3, 1]
  expect names.list() == ["Ada", "ada", "Ada ", ""]
  expect names.find("Ada ") == 2 and names.find("Ad") is none
}
