// The landing totals, added up from the catalog and the inspection list.
import ./landing { Inspection, Listing }

pub data Total { fish: Int = 0, lot_grams: Int = 0, held_grams: Int = 0, whole_grams: Int = 0 }

pub fn Total.landed_grams(self) -> Int { @lot_grams + @held_grams }

fn Total.add(edit self, other: Total) {
  @fish += other.fish
  @lot_grams += other.lot_grams
  @held_grams += other.held_grams
  @whole_grams += other.whole_grams
}

// What one lot, or one fish on the inspection list, adds to the totals.
pub data Share { boat: Str?, species_code: Str?, total: Total }

pub fn shares(catalog: [Listing], inspection_list: [Inspection]) -> List<Share> {
  catalog.map(listing => lot_share(listing)) + inspection_list.map(fish => held_share(fish))
}

fn lot_share(listing: Listing) -> Share {
  lot = listing.lot
  total = Total { fish: lot.fish_count, lot_grams: lot.grams, whole_grams: lot.whole_grams }
  Share { boat: listing.boat, species_code: listing.species.code, total }
}

// A fish with no weight adds none, and one that can't be converted adds its landed weight as its
// whole weight. The report says how many there are of each.
fn held_share(fish: Inspection) -> Share {
  grams = fish.grams else 0
  total = Total { fish: 1, held_grams: grams, whole_grams: fish.whole_grams else grams }
  Share { boat: fish.boat, species_code: fish.species_code, total }
}

pub fn add_up_by<K: Key + Copy + Owned>(parts: [Share], key: fn(Share) -> K) -> Map<K, Total> {
  // However the shares are grouped, no fish and no gram is gained or lost.
  claim result.values().sum(total => total.fish) == parts.sum(part => part.total.fish)
  claim result.values().sum(total => total.lot_grams) == parts.sum(part => part.total.lot_grams)
  claim result.values().sum(total => total.held_grams) == parts.sum(part => part.total.held_grams)
  claim result.values().sum(total => total.whole_grams) == parts.sum(part => part.total.whole_grams)

  var groups = Map<K, Total>()
  for part in parts { groups.get_or_insert(key(part), Total {}).add(part.total) }
  groups
}

pub fn add_up(parts: [Share]) -> Total {
  var total = Total {}
  for part in parts { total.add(part.total) }
  total
}
