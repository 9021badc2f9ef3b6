// Why joining the batches, and gathering their runs into lots, neither loses nor moves a fish.
part of night

pub spec fn moved(one: Landed, lines: Int) -> Landed {
  Landed { ..one, fish: one.fish.moved(lines) }
}

// How many times the fish is in its place among these runs.
spec fn copies(arrival: Arrival, one: Landed, owners: [Owner], batches: [Kept]) -> Int {
  grade = one.grade else return 0
  if label_of(arrival.account, arrival.state, owners) != one.label { return 0 }
  arrival.visit.fish(grade, batches).count_of(one.fish)
}

spec fn arrived(arrivals: [Arrival], one: Landed, owners: [Owner], batches: [Kept]) -> Int {
  arrivals.sum(arrival => copies(arrival, one, owners, batches))
}

spec fn are_arrivals(arrivals: [Arrival], owners: [Owner], batches: [Kept]) -> Bool {
  every arrival in arrivals {
    arrival.account < owners.size
      and batches.get(arrival.visit.batch) is some(batch)
      and batch.sold.is_in_order(arrival.visit.first_run, arrival.visit.run_count)
  }
}

// The arrivals of a batch's first `count` groups.
spec fn arrivals_of(groups: [Group], accounts: [u32], batch: u32, count: Int) -> [Arrival] {
  decreases count

  if not (0 < count <= min(groups.size, accounts.size)) { return [] }
  group = groups[count - 1]
  arrivals_of(groups, accounts, batch, count - 1)
    + if group.run_count > 0 { [Arrival(group, accounts[count - 1], batch)] } else { [] }
}

// Whether the families divide the first `count` arrivals, and each has only its own.
spec fn are_families(families: [Family], arrivals: [Arrival], count: Int) -> Bool {
  count <= arrivals.size
    and end_of(families, families.size) == count
    and every at, family in families {
      family.first_visit == end_of(families, at)
        and family.first_visit <= family.end_visit <= count
        and every visit in Int(family.first_visit)..family.end_visit {
          arrivals[visit].account == family.account and arrivals[visit].state == family.state
        }
    }
}

spec fn end_of(families: [Family], count: Int) -> Int {
  if 0 < count <= families.size { families[count - 1].end_visit } else { 0 }
}

spec fn has_limit(family: Family, accounts: [Account], auction: Rules) -> Bool {
  accounts.get(family.account) is some(account)
    and auction.species.get(account.code) is some(species)
    and family.box_grams == species.box_g
}

spec fn have_same_owners(accounts: [Account], earlier: [Account]) -> Bool {
  accounts.size == earlier.size and every at, account in accounts {
    account.boat == earlier[at].boat and account.code == earlier[at].code
  }
}

spec fn lots_figure(all: [Lot], figure: Figure) -> Int {
  match figure {
    :sold_fish => all.sum(lot => lot.fish_count)
    :sold_grams => all.sum(lot => lot.grams)
    else => 0
  }
}

spec fn is_kept_at(batch: Batch, position: u32, owners: [Owner], batches: [Kept]) -> Bool {
  batches.get(position) is some(kept)
    and identical(kept.sold, batch.sorted.sold)
    and kept.held == batch.sorted.held
    and kept.labels == batch.labels()
    and are_owners(kept.accounts, kept.labels, owners)
}

proof fn groups_arrive(batch: Batch, position: u32, owners: [Owner], batches: [Kept], count: Int) {
  require is_kept_at(batch, position, owners, batches), 0 <= count <= batch.sorted.groups.size

  spec kept = batches[position]
  spec new = arrivals_of(batch.sorted.groups, kept.accounts, position, count)
  claim are_arrivals(new, owners, batches)
  claim every one: Landed {
    if one.grade is not none {
      arrived(new, one, owners, batches) == range_list(0, count)
        .sum(group => batch.sorted.group_copies(kept.labels, group, moved(one, -kept.first_line)))
    }
  }

  decreases count

  if count > 0 {
    groups_arrive(batch, position, owners, batches, count - 1)
    group = batch.sorted.groups[count - 1]
    arrival = Arrival(group, kept.accounts[count - 1], position)
    prove label_of(arrival.account, arrival.state, owners) == kept.labels[count - 1]
    prove every one: Landed {
      if one.grade is not none {
        copies(arrival, one, owners, batches)
          == batch.sorted.group_copies(kept.labels, count - 1, moved(one, -kept.first_line))
      }
    }

    prove every one: Landed {
      if group.run_count == 0 { copies(arrival, one, owners, batches) == 0 }
    }
  }
}

proof fn batch_arrives(batch: Batch, position: u32, owners: [Owner], batches: [Kept]) {
  require is_kept_at(batch, position, owners, batches)

  spec kept = batches[position]
  spec new = arrivals_of(batch.sorted.groups, kept.accounts, position, batch.sorted.groups.size)
  spec read = batch.read.map(one => moved(one, kept.first_line))
  claim are_arrivals(new, owners, batches)
  claim every one: Landed {
    arrived(new, one, owners, batches) + kept.held_fish().count_of(one) == read.count_of(one)
  }

  groups_arrive(batch, position, owners, batches, batch.sorted.groups.size)
  prove every one: Landed {
    arrived(new, one, owners, batches) + kept.held_fish().count_of(one) == read.count_of(one)
  } by {
    unmoved = moved(one, -kept.first_line)
    prove read.count_of(one) == batch.read.count_of(unmoved)
    prove batch.sorted.labeled_copies(kept.labels, unmoved) == batch.read.count_of(unmoved)
    prove kept.held_fish().count_of(one)
      == kept.held.count(fish => fish.graded().landed(kept.labels) == unmoved)
    prove if one.grade is none {
      arrived(new, one, owners, batches) == 0
    } else {
      kept.held_fish().count_of(one) == 0
    }
  }
}

proof fn arrivals_stay(
  arrivals: [Arrival],
  owners: [Owner],
  batches: [Kept],
  more_owners: [Owner],
  more_batches: [Kept],
) {
  require are_arrivals(arrivals, owners, batches), owners.is_prefix_of(more_owners)
  require batches.size <= more_batches.size, identical(more_batches[..batches.size], batches)
  claim are_arrivals(arrivals, more_owners, more_batches)
  claim every one: Landed {
    arrived(arrivals, one, more_owners, more_batches) == arrived(arrivals, one, owners, batches)
  }
}

proof fn lots_add_up(
  all: [Lot],
  families: [Family],
  visits: [Visit],
  owners: [Owner],
  batches: [Kept],
) {
  require lots.are_lots_of(all, 0, families.size, families, visits, batches)

  spec fish = fish_in_lots(all, families, visits, owners, batches)
  claim fish.size == lots_figure(all, :sold_fish) and weight(fish) == lots_figure(all, :sold_grams)

  flat_map_sum(
    all,
    lot => fish_in_lot(lot, families, visits, owners, batches),
    one => one.fish.grams,
  )
}

// How many times the fish is in its place in a family.
spec fn family_copies(
  at: Int,
  one: Landed,
  families: [Family],
  visits: [Visit],
  owners: [Owner],
  batches: [Kept],
) -> Int {
  family = families.get(at) else return 0
  grade = one.grade else return 0
  if label_of(family.account, family.state, owners) != one.label { return 0 }
  lots.fish_of(grade, family.first_visit, family.end_visit, visits, batches).count_of(one.fish)
}

proof fn families_have_the_arrivals(
  families: [Family],
  arrivals: [Arrival],
  owners: [Owner],
  batches: [Kept],
  one: Landed,
  count: Int,
) {
  require are_families(families, arrivals, arrivals.size), 0 <= count <= families.size

  spec visits = arrivals.map(arrival => arrival.visit)
  claim range_list(0, count).sum(at => family_copies(at, one, families, visits, owners, batches))
    == arrived(arrivals[..end_of(families, count)], one, owners, batches)

  decreases count

  if count > 0 {
    families_have_the_arrivals(families, arrivals, owners, batches, one, count - 1)
    family = families[count - 1]
    own = arrivals[family.first_visit..family.end_visit]

    prove visits[family.first_visit..family.end_visit] == own.map(arrival => arrival.visit)
    if one.grade is some(grade) {
      flat_map_count(
        own.map(arrival => arrival.visit),
        visit => visit.fish(grade, batches),
        one.fish,
      )
    }

    prove family_copies(count - 1, one, families, visits, owners, batches)
      == arrived(own, one, owners, batches)
  }
}

// Lots can be added up family by family.
proof fn sum_by_families(all: [Lot], family_count: Int, grade: Int, term: fn(Int) -> Int) {
  require every lot in all { lot.family < family_count }
  claim all.sum(lot => if lot.grade == grade { term(lot.family) } else { 0 })
    == range_list(0, family_count).sum(at => lots.lot_count(all, at, grade) * term(at))

  if all.last() is some(last) {
    earlier = all[..all.size - 1]
    sum_by_families(earlier, family_count, grade, term)

    sum_differs_at(
      range_list(0, family_count),
      last.family,
      at => lots.lot_count(all, at, grade) * term(at),
      at => lots.lot_count(earlier, at, grade) * term(at),
    )
  }
}

proof fn lots_have_the_arrivals(
  all: [Lot],
  families: [Family],
  arrivals: [Arrival],
  owners: [Owner],
  batches: [Kept],
  one: Landed,
) {
  spec visits = arrivals.map(arrival => arrival.visit)

  require are_families(families, arrivals, arrivals.size),
    lots.are_lots_of(all, 0, families.size, families, visits, batches)

  claim fish_in_lots(all, families, visits, owners, batches).count_of(one)
    == arrived(arrivals, one, owners, batches)

  families_have_the_arrivals(families, arrivals, owners, batches, one, families.size)
  flat_map_count(all, lot => fish_in_lot(lot, families, visits, owners, batches), one)
  prove every lot in all {
    fish_in_lot(lot, families, visits, owners, batches).count_of(one)
      == if one.grade == lot.grade {
        family_copies(lot.family, one, families, visits, owners, batches)
      } else {
        0
      }
  }

  if one.grade is some(grade) {
    sum_by_families(
      all,
      families.size,
      grade,
      at => family_copies(at, one, families, visits, owners, batches),
    )
    prove every at in 0..families.size {
      lots.lot_count(all, at, grade) == 1
        or family_copies(at, one, families, visits, owners, batches) == 0
    }

    sum_same(
      range_list(0, families.size),
      at => lots.lot_count(all, at, grade)
        * family_copies(at, one, families, visits, owners, batches),
      at => family_copies(at, one, families, visits, owners, batches),
    )
  }
}

proof fn flat_map_sum<T: Exact, U: Exact>(all: [T], items: fn(T) -> [U], term: fn(U) -> Int) {
  claim all.flat_map(items).size == all.sum(one => items(one).size)
  claim all.flat_map(items).sum(term) == all.sum(one => items(one).sum(term))

  if all.size > 0 { flat_map_sum(all[..all.size - 1], items, term) }
}

proof fn flat_map_count<T: Exact, U: Exact>(all: [T], items: fn(T) -> [U], item: U) {
  claim all.flat_map(items).count_of(item) == all.sum(one => items(one).count_of(item))

  if all.size > 0 { flat_map_count(all[..all.size - 1], items, item) }
}

// A batch's fish are still its lines' once they have their numbers in the whole log.
proof fn batch_lines_move(batch: Batch, first_line: Int, headers: [Header]) {
  require headers.has(batch.header)

  spec read = batch.read.map(one => moved(one, first_line))
  claim landed.are_read_from(read, batch.lines, first_line, headers)

  prove every line: Int {
    landed.count_from(read, line) == landed.count_from(batch.read, line - first_line)
  }
}
