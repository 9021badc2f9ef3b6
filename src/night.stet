// Joins the log's batches into the night's lots and totals.
part proofs/night

import ./accounts { Accounts, Owner, are_owners, label_of }
import ./batches { Batch, Group, Sorted }
import ./boxing { Boxed, Weighed }
import ./facts { Facts }
import ./grading { State }
import ./headers { Header }
import ./held { Held }
import ./landed { Label, Landed }
import ./lots { Family, Kept, Lot, Visit }
import ./names
import ./rules { Rules }
import ./totals { Account, Figure, ranks, sum_of }
import ./turns { Turns }

// The header is line 1.
pub const first_fish_line = 2

pub type Night {
  pub readonly auction: Rules,
  pub readonly sale_time: Moment,
  pub readonly piece_rows: Size,  // About how many rows of output to make at a time.
  pub readonly boats: List<Text>,
  pub readonly codes: List<Text>,  // The rules' species come first.
  pub readonly accounts: List<Account>,
  pub readonly batches: List<Kept>,
  pub readonly visits: List<Visit>,
  pub readonly families: List<Family>,
  pub readonly lots: List<Lot>,  // in the catalog's order
  pub readonly first_lot: Size,  // the number of the first of them

  // The header that each batch was read under, the log's later lines, and where each of their fish
  // should end up.
  pub readonly headers: ProofOnly<List<Header>>,
  pub readonly lines: ProofOnly<List<List<u8>>>,
  pub readonly read: ProofOnly<List<Landed>>,
}
  // Each line that isn't blank or a repeated header gave one fish, with its own line number.
  claim landed.are_read_from(@read, @lines, first_fish_line, @headers)

  // Each of those is placed exactly once, with its own weight: in a lot of its own boat, species,
  // state and grade, or on the inspection list.
  claim is_permutation(@in_lots() + held_in(@batches), @read)
  claim every batch in @batches { are_owners(batch.accounts, batch.labels, @owners()) }

  // A lot's count, weight and boxes are those of its fish, and its boxes are its own species'.
  claim lots.are_sound(@families, @visits, @batches)
  claim lots.are_lots_of(@lots, 0, @families.size, @families, @visits, @batches)
  claim every family in @families { has_own_limit(family, @owners(), @auction) }

  // The totals have what the lots and the inspection list do.
  claim sum_of(@accounts, :sold_fish) == @in_lots().size
    and sum_of(@accounts, :sold_grams) == weight(@in_lots())
  claim sum_of(@accounts, :held_fish) == held_in(@batches).size
    and sum_of(@accounts, :held_grams) == weight(held_in(@batches))

// What the log said of a fish in one batch's part of the inspection list.
pub fn Night.facts_of(self, position: Size, fish: Held) -> Facts {
  // It has the boat, code and weight that it's listed with.
  claim Landed.of(result, fish.line, none).is_like(fish.graded().landed(@batches[position].labels))

  batch = @batches[position]
  account = @accounts[batch.accounts[fish.group]]
  fish.facts(@boats[account.boat], @codes[account.code], batch.states[fish.group])
}

// A visit, and the family that it's for.
data Arrival { account: u32, state: State, visit: Visit }

// The night so far.
pub type Ledger {
  auction: Rules,
  accounts: Accounts,
  batches: List<Kept> = [],
  arrivals: List<Arrival> = [],
  pub readonly next_line: Int = first_fish_line,
  pub readonly first_lot: Size = 1,
  earlier_turns: Turns = Turns.new(),  // from the fish in the lots before that one
  headers: ProofOnly<List<Header>> = proof_only([]),
  pub readonly lines: ProofOnly<List<List<u8>>> = proof_only([]),
  pub readonly read: ProofOnly<List<Landed>> = proof_only([]),
}
  claim @next_line == first_fish_line + @lines.size
    and landed.are_read_from(@read, @lines, first_fish_line, @headers)
  claim every one: Landed {
    arrived(@arrivals, one, @accounts.owners(), @batches) + held_in(@batches).count_of(one)
      == @read.count_of(one)
  }

  claim are_arrivals(@arrivals, @accounts.owners(), @batches)
  claim every batch in @batches { are_owners(batch.accounts, batch.labels, @accounts.owners()) }
  claim names.codes_of(@auction).is_prefix_of(@accounts.codes.all())
  claim sum_of(@accounts.all(), :held_fish) == held_in(@batches).size
  claim sum_of(@accounts.all(), :held_grams) == weight(held_in(@batches))

pub fn Ledger.new(auction: Rules) -> Ledger {
  claim result.lines.is_empty() and result.headers.is_empty() and result.first_lot == 1

  Ledger { auction, accounts: Accounts(auction) }
}

// For lots that are numbered on from this night's. Its boats and codes keep their numbers.
pub fn Ledger.after(night: Night) -> Ledger {
  claim result.read.is_empty() and result.first_lot == night.first_lot + night.lots.size

  var named = Accounts(night.auction)
  named.add_names(night.boats, night.codes)
  Ledger {
    auction: night.auction,
    accounts: named,
    first_lot: night.first_lot + night.lots.size,
    earlier_turns: if night.auction.sale_order is :landing {
      night.turns_of_lots()
    } else {
      Turns.new()
    },
  }
}

// This leaves out the inspection list, since a decision may give a fish there to another boat.
fn Night.turns_of_lots(self) -> Turns {
  var found = Turns.new()
  for family in @families {
    for visit in @visits[family.first_visit..family.end_visit] {
      found.add_sold(@accounts[family.account].boat, visit, @batches)
    }
  }

  found
}

// The lines that are skipped count as blank.
pub fn Ledger.skip_to(edit self, line: Int) {
  require line >= @next_line
  claim first_fish_line + @lines.size == line

  @lines = proof_only(@lines + landed.blank_lines(line - @next_line))
  @next_line = line
}

// Batches have to come in the log's order. Only one core can add at a time, so this does nothing
// for each fish or run.
pub fn Ledger.add(edit self, take batch: Batch) {
  claim @lines == old @lines + old batch.lines and @headers == old @headers + [old batch.header]
  claim @first_lot == old @first_lot
  claim @read
    == old @read + (old batch).read.map(one => moved(one, first_fish_line + (old @lines).size))

  spec (before, added) = (self, batch)
  (first_line, position) = (@next_line, u32(@batches.size))
  group_accounts = @accounts.add(batch, first_line)
  @next_line += batch.line_count

  Sorted { groups, sold, held } = batch.into_sorted()
  @batches.push(Kept {
    first_line,
    sold,
    held,
    accounts: group_accounts,
    states: groups.map(group => group.state),
    labels: proof_only(added.labels()),
  })

  spec kept = @batches[position]
  add_arrivals(edit @arrivals, groups, @batches[position].accounts, position)

  spec more = added.read.map(one => moved(one, first_line))
  spec owners = @accounts.owners()
  spec new = arrivals_of(added.sorted.groups, kept.accounts, position, added.sorted.groups.size)
  proof batch_arrives(added, position, owners, @batches)
  proof arrivals_stay(before.arrivals, before.accounts.owners(), before.batches, owners, @batches)
  prove held_in(@batches) == held_in(before.batches) + kept.held_fish()
  prove weight(kept.held_fish()) == added.sorted.held.sum(fish => fish.grams)
  prove every one: Landed {
    arrived(@arrivals, one, owners, @batches)
      == arrived(before.arrivals, one, owners, @batches) + arrived(new, one, owners, @batches)
  }

  spec headers = @headers + [added.header]
  proof batch_lines_move(added, first_line, headers)
  proof landed.more_headers(@read, @lines, first_fish_line, @headers, headers)
  proof landed.reading_carries_on(@read, @lines, first_fish_line, more, added.lines, headers)
  (@headers, @lines, @read) =
    (proof_only(headers), proof_only(@lines + added.lines), proof_only(@read + more))
}

fn add_arrivals(edit arrivals: List<Arrival>, groups: [Group], accounts: [u32], batch: u32) {
  require accounts.size == groups.size
  claim arrivals == old arrivals + arrivals_of(groups, accounts, batch, groups.size)

  for at, group in groups {
    if group.run_count > 0 { arrivals.push(Arrival(group, accounts[at], batch)) }
  }
}

fn Arrival.new(group: Group, account: u32, batch: u32) -> Arrival {
  visit = Visit { batch, first_run: group.first_run, run_count: group.run_count }
  Arrival { account, state: group.state, visit }
}

// Lots are numbered by boat, and then as the rules order their species and grades.
pub fn Ledger.finish(take self, sale_time: Moment, piece_rows: Size = 11_000) -> Night {
  claim result.lines == old @lines and result.headers == old @headers
  claim result.read == old @read and result.first_lot == old @first_lot

  spec ledger = self
  spec owners = @accounts.owners()
  (boats, codes) = (@accounts.boats.list(), @accounts.codes.list())
  var totals = @accounts.list()
  boat_ranks = match @auction.sale_order {
    :name => ranks(boats)
    :landing => @turns(totals).ranks(boats.size)
  }

  var arrivals = take @arrivals
  sort_arrivals(edit arrivals, totals, boat_ranks, codes.size)
  families = find_families(arrivals, totals, @auction)
  visits = arrivals.map(arrival => arrival.visit)
  prove are_arrivals(arrivals, owners, ledger.batches)
  all_lots = lots.gather(families, visits, @batches, piece_rows)
  add_lots(edit totals, all_lots, families)

  spec sold = fish_in_lots(all_lots, families, visits, owners, ledger.batches)
  prove owners
    == accounts.owners_of(totals, boats.map(name => name.bytes), codes.map(code => code.bytes))
  prove every family in families { has_own_limit(family, owners, ledger.auction) }
  proof lots_add_up(all_lots, families, visits, owners, ledger.batches)
  prove every one: Landed {
    (sold + held_in(ledger.batches)).count_of(one) == ledger.read.count_of(one)
  } by {
    lots_have_the_arrivals(all_lots, families, arrivals, owners, ledger.batches, one)
    permutation_sum(
      arrivals,
      ledger.arrivals,
      arrival => copies(arrival, one, owners, ledger.batches),
    )
  }

  Night {
    auction: take @auction,
    sale_time,
    piece_rows,
    boats,
    codes,
    accounts: totals,
    batches: take @batches,
    visits,
    families,
    lots: all_lots,
    first_lot: @first_lot,
    headers: proof_only(ledger.headers),
    lines: proof_only(ledger.lines),
    read: proof_only(ledger.read),
  }
}

fn Ledger.turns(self, totals: [Account]) -> Turns {
  var found = @earlier_turns
  for arrival in @arrivals {
    found.add_sold(totals[arrival.account].boat, arrival.visit, @batches)
  }

  for batch in @batches { found.add_held(batch, totals) }
  found
}

// The sort is stable, so each family's visits stay in the log's order.
fn sort_arrivals(
  edit arrivals: [Arrival],
  accounts: [Account],
  boat_ranks: [u32],
  code_count: Size,
) {
  claim is_permutation(arrivals, old arrivals)

  order = accounts.map(account => Int(boat_ranks[account.boat]) * code_count + account.code)
  arrivals.sort_by_int(arrival => order[arrival.account] * 2 + Int(arrival.state))
}

fn find_families(arrivals: [Arrival], accounts: [Account], auction: Rules) -> List<Family> {
  claim are_families(result, arrivals, arrivals.size)
  claim every family in result { has_limit(family, accounts, auction) }

  var families = List<Family>()
  for at, arrival in arrivals {
    // Each arrival so far is in one family, which has its account and state.
    invariant are_families(families, arrivals, at)

    (account, state, end_visit) = (arrival.account, arrival.state, u32(at + 1))
    if edit families.last() is some(last) and last.account == account and last.state == state {
      last.end_visit = end_visit
    } else {
      box_grams = auction.species[accounts[account].code].box_g
      families.push(Family { account, state, box_grams, first_visit: u32(at), end_visit })
    }
  }

  families
}

fn add_lots(edit accounts: [Account], all_lots: [Lot], families: [Family]) {
  claim have_same_owners(accounts, old accounts)
  claim every figure: Figure {
    sum_of(accounts, figure) == sum_of(old accounts, figure) + lots_figure(all_lots, figure)
  }

  for lot in all_lots {
    edit total = accounts[families[lot.family].account].total
    total.sold_fish += lot.fish_count
    total.sold_grams += lot.grams
  }
}

// The lots and the inspection list weigh what was read, to the gram, and so do the totals.
pub proof fn weights_add_up(night: Night) {
  spec (sold, held) = (night.in_lots(), held_in(night.batches))
  claim night.lots.sum(lot => lot.grams) + weight(held) == weight(night.read)
  claim sum_of(night.accounts, :sold_grams) + sum_of(night.accounts, :held_grams)
    == weight(night.read)
  claim sum_of(night.accounts, :sold_fish) + sum_of(night.accounts, :held_fish) == night.read.size

  lots_add_up(night.lots, night.families, night.visits, night.owners(), night.batches)
  permutation_sum(sold + held, night.read, one => one.fish.grams)
}

// A line that isn't blank or a repeated header is in exactly one lot or on the inspection list.
pub proof fn each_line_is_placed_once(night: Night, line: Int) {
  spec placed = night.in_lots() + held_in(night.batches)
  spec places = landed.count_from(placed, line)
  claim landed.may_give(night.lines, line - first_fish_line, places, night.headers)

  prove places == landed.count_from(night.read, line)
}

// The catalog's count of boxes and its weight are the packing list's. No box there is empty, and
// only one with a single fish is over its limit.
pub proof fn boxes_keep_the_rules(night: Night, at: Int) {
  require 0 <= at < night.lots.size

  spec lot = night.lots[at]
  spec family = night.families[lot.family]
  claim boxing.keeps_box_rules(night.boxed(at), lot.boxing.boxes, lot.grams, family.box_grams)
  claim night.boxed(at).size == lot.fish_count

  fish = lots.fish_of(lot.grade, family.first_visit, family.end_visit, night.visits, night.batches)
  placed = fish_in_lot(lot, night.families, night.visits, night.owners(), night.batches)
  prove every n, one in fish { one.grams > 0 } by {
    prove placed.has(placed[n]) and night.in_lots().has(placed[n])
    prove night.read.has(placed[n])
  }

  boxing.boxes_keep_the_rules(fish, family.box_grams)
}

// The rest of this file defines the words that the claims on Night use.

pub spec fn Night.owners(self) -> [Owner] {
  accounts.owners_of(@accounts, @boats.map(name => name.bytes), @codes.map(code => code.bytes))
}

pub spec fn Night.in_lots(self) -> [Landed] {
  fish_in_lots(@lots, @families, @visits, @owners(), @batches)
}

spec fn fish_in_lots(
  all: [Lot],
  families: [Family],
  visits: [Visit],
  owners: [Owner],
  batches: [Kept],
) -> [Landed] {
  all.flat_map(lot => fish_in_lot(lot, families, visits, owners, batches))
}

// A lot's fish, each under the boat, species, state and grade that the catalog gives the lot.
pub spec fn fish_in_lot(
  lot: Lot,
  families: [Family],
  visits: [Visit],
  owners: [Owner],
  batches: [Kept],
) -> [Landed] {
  family = families.get(lot.family) else return []
  label = label_of(family.account, family.state, owners)
  lots.fish_of(lot.grade, family.first_visit, family.end_visit, visits, batches)
    .map(fish => Landed { label, grade: lot.grade, fish })
}

// The same fish with their boxes, as the packing list has them.
pub spec fn Night.boxed(self, at: Int) -> [Boxed] {
  lot = @lots.get(at) else return []
  family = @families.get(lot.family) else return []
  fish = lots.fish_of(lot.grade, family.first_visit, family.end_visit, @visits, @batches)
  boxing.no_boxes().boxed(fish, family.box_grams)
}

pub spec fn held_in(batches: [Kept]) -> [Landed] { batches.flat_map(batch => batch.held_fish()) }

pub spec fn weight(fish: [Landed]) -> Int { fish.sum(one => one.fish.grams) }

// Whether the family's boxes hold what the rules say for the species with its code.
spec fn has_own_limit(family: Family, owners: [Owner], auction: Rules) -> Bool {
  owners.get(family.account) is some(owner)
    and auction.species.any(
      species => species.code.bytes == owner.code and species.box_g == family.box_grams
    )
}
