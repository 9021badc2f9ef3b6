// Joins the log's batches into the night's lots and totals.
import ./batches { Batch, Group, Sorted }
import ./grading { State }
import ./lots { Family, Kept, Lot, Visit }
import ./names { Names }
import ./rules { Rules }
import ./totals { Account, ranks }

pub data Night {
  auction: Rules,
  sale_time: Moment,
  piece_rows: Size,  // About how many rows of output to make at a time.
  boats: List<Text>,
  codes: List<Text>,  // The rules' species come first.
  accounts: List<Account>,
  batches: List<Kept>,
  visits: List<Visit>,
  families: List<Family>,
  lots: List<Lot>,  // in the catalog's order
}

pub fn Night.misread_count(self) -> Int { @accounts.sum(account => account.total.held.misread) }

// A visit, and the family that it's for.
data Arrival { account: u32, state: State, visit: Visit }

// The night so far.
pub type Ledger {
  auction: Rules,
  boats: Names = Names.new(),
  codes: Names,
  accounts: Map<(u32, u32), Account> = Map(),
  batches: List<Kept> = [],
  arrivals: List<Arrival> = [],
  next_line: Int = 2,
}

pub fn Ledger.new(auction: Rules) -> Ledger { Ledger { auction, codes: Names.of_species(auction) } }

// Batches have to come in the log's order. Only one core can add at a time, so this does nothing
// for each fish or run.
pub fn Ledger.add(edit self, take batch: Batch) {
  boats = batch.boats.map(name => @boats.number(name))
  codes = batch.codes.map(code => @codes.number(code))
  accounts =
    batch.sorted.groups.map(group => @add_group(boats[group.boat], codes[group.code], group))
  line_count = batch.line_count
  Sorted { sold, held, .. } = batch.into_sorted()
  @batches.push(Kept { first_line: @next_line, sold, held, accounts })

  @next_line += line_count
}

// Returns the group's account.
fn Ledger.add_group(edit self, boat: u32, code: u32, group: Group) -> u32 {
  position = @accounts.position_or_insert((boat, code), Account { boat, code })
  edit account = @accounts.value_at(position)
  account.total.held.add(group.held)
  if group.held.fish > 0 {
    account.last_held_line = max(account.last_held_line, @next_line + group.last_held_line)
  }

  account.total.sold_whole_grams += group.sold_whole_grams
  if group.run_count > 0 {
    visit = Visit {
      batch: u32(@batches.size),
      first_run: group.first_run,
      run_count: group.run_count,
    }

    @arrivals.push(Arrival { account: u32(position), state: group.state, visit })
  }

  u32(position)
}

// Lots are numbered by boat, and then as the rules order their species and grades.
pub fn Ledger.finish(take self, sale_time: Moment, piece_rows: Size = 11_000) -> Night {
  (boats, codes) = (@boats.list(), @codes.list())
  var accounts = @accounts.values(), arrivals = take @arrivals
  boat_ranks = ranks(boats)
  order = accounts.map(account => Int(boat_ranks[account.boat]) * codes.size + account.code)

  // The sort is stable, so each family's visits stay in the log's order.
  arrivals.sort_by_int(arrival => order[arrival.account] * 2 + Int(arrival.state))
  var families = List<Family>(), end_visit: u32 = 0
  for alike in arrivals.chunks_by(arrival => (arrival.account, arrival.state)) {
    (account, state, first_visit) = (alike[0].account, alike[0].state, end_visit)
    box_grams = @auction.species[accounts[account].code].box_g
    end_visit += u32(alike.size)
    families.push(Family { account, state, box_grams, first_visit, end_visit })
  }

  visits = arrivals.map(arrival => arrival.visit)
  all_lots = lots.gather(families, visits, @batches, piece_rows)
  for lot in all_lots {
    edit total = accounts[families[lot.family].account].total
    total.sold_fish += lot.fish_count
    total.sold_grams += lot.grams
  }

  Night {
    auction: take @auction,
    sale_time,
    piece_rows,
    boats,
    codes,
    accounts,
    batches: take @batches,
    visits,
    families,
    lots: all_lots,
  }
}
