// The landing totals, and how the night's accounts are grouped for them.
import ./held { HeldTotal }

pub data Total {
  sold_fish: Int = 0,
  sold_grams: Int = 0,
  sold_whole_grams: Int = 0,
  held: HeldTotal = HeldTotal {},
}

// The counts and weights in a total.
pub type Figure =
  | sold_fish
  | sold_grams
  | sold_whole_grams
  | held_fish
  | held_grams
  | held_whole_grams

pub spec fn Total.get(self, figure: Figure) -> Int {
  match figure {
    :sold_fish => @sold_fish
    :sold_grams => @sold_grams
    :sold_whole_grams => @sold_whole_grams
    :held_fish => @held.fish
    :held_grams => @held.grams
    :held_whole_grams => @held.whole_grams
  }
}

fn Total.add(edit self, other: Total) {
  claim every figure: Figure { @get(figure) == (old self).get(figure) + other.get(figure) }

  @sold_fish += other.sold_fish
  @sold_grams += other.sold_grams
  @sold_whole_grams += other.sold_whole_grams
  @held.add(other.held)
}

// What one boat landed under one species code. Either may be `parsers.unknown_name`.
pub data Account { boat: u32, code: u32, total: Total = Total {}, last_held_line: Int = 0 }

pub spec fn sum_of(accounts: [Account], figure: Figure) -> Int {
  accounts.sum(account => account.total.get(figure))
}

pub spec fn in_lots(accounts: [Account], figure: Figure) -> Int {
  if figure is :sold_fish | :sold_grams | :sold_whole_grams { sum_of(accounts, figure) } else { 0 }
}

// Adds what the ordinary accounts have in lots, and leaves out their inspection list, which the
// late ones already have. Both number their boats and codes alike.
pub fn with_lots_of(late: [Account], ordinary: [Account]) -> List<Account> {
  claim every figure: Figure {
    sum_of(result, figure) == sum_of(late, figure) + in_lots(ordinary, figure)
  }

  var all = copy late, positions = Map<(u32, u32), Int>()
  for at, account in late { positions[(account.boat, account.code)] = at }

  for done, account in ordinary {
    invariant every figure: Figure {
      sum_of(all, figure) == sum_of(late, figure) + in_lots(ordinary[..done], figure)
    }

    sold = Total { ..account.total, held: HeldTotal {} }
    if positions.get((account.boat, account.code)) is some(at) {
      all[at].total.add(sold)
    } else if sold != Total {} {
      all.push(Account { boat: account.boat, code: account.code, total: sold })
    }
  }

  all
}

// Returns the accounts' positions, by boat and then by code.
pub fn by_boat(accounts: [Account], boats: [Text], codes: [Text]) -> List<u32> {
  // Each account is listed once, so no fish and no gram is gained or lost.
  claim is_permutation(result.map(at => Int(at)), range_list(0, accounts.size))

  (boat_ranks, code_ranks) = (ranks(boats), ranks(codes))
  var order = List.filled_by(accounts.size, at => u32(at))
  order.sort_by_int(at => {
    account = accounts[at]
    Int(boat_ranks[account.boat]) * code_ranks.size + code_ranks[account.code]
  })

  order
}

pub data SpeciesTotal { code: Size, total: Total }

// Returns a total for each code under which something was landed, in byte order.
pub fn by_species(accounts: [Account], codes: [Text]) -> List<SpeciesTotal> {
  // No fish and no gram is gained or lost, or moved to another species.
  claim every figure: Figure {
    result.sum(row => row.total.get(figure)) == sum_of(accounts, figure)
  }

  claim every row in result {
    every figure: Figure {
      row.total.get(figure)
        == accounts.sum(one => if one.code == row.code { one.total.get(figure) } else { 0 })
    }
  }

  var rows = List.filled_by(codes.size, code => SpeciesTotal { code, total: Total {} })
  for at, account in accounts {
    invariant every figure: Figure {
      rows.sum(row => row.total.get(figure)) == sum_of(accounts[..at], figure)
    }

    invariant every code, row in rows {
      row.code == code and every figure: Figure {
        row.total.get(figure)
          == accounts[..at].sum(one => if one.code == code { one.total.get(figure) } else { 0 })
      }
    }

    rows[account.code].total.add(account.total)
  }

  rows.filter(row => row.total != Total {}).sorted_by(row => codes[row.code][..])
}

pub fn overall(accounts: [Account]) -> Total {
  claim every figure: Figure { result.get(figure) == sum_of(accounts, figure) }

  var all = Total {}
  for account in accounts { all.add(account.total) }
  all
}

// Returns each name's place in byte order.
pub fn ranks(names: [Text]) -> List<u32> { ranks_by(names.size, at => names[at][..]) }

// Returns the place of each of `count` items, in the order of their keys.
pub fn ranks_by<K: Ordered>(count: Size, key: fn(Int) -> K) -> List<u32> {
  var places = List.filled(count, u32(0))
  in_order = List.filled_by(count, at => at).sorted_by(at => key(at))
  for place, at in in_order { places[at] = u32(place) }
  places
}
