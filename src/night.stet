// Joins the log's batches into the night's lots and totals. The fish stay in their batches, and a
// lot only says where they are.
import ./batches { Batch, Group, Held, HeldTotal, Run, Sold }
import ./boxing { Boxing }
import ./grading { Grade, State }
import ./rules { BoxGrams, Rules }

pub data Total {
  sold_fish: Int = 0,
  sold_grams: Int = 0,
  sold_whole_grams: Int = 0,
  held: HeldTotal = HeldTotal {},
}

pub fn Total.add(edit self, other: Total) {
  @sold_fish += other.sold_fish
  @sold_grams += other.sold_grams
  @sold_whole_grams += other.sold_whole_grams
  @held.add(other.held)
}

// What one boat landed under one species code. Either may be `conveyor.unknown_name`.
pub data Account { boat: u32, code: u32, total: Total = Total {}, last_held_line: Int = 0 }

// What all the fish in a lot have in common.
pub data Kind { account: u32, state: State, size: u32, freshness: u32 }

// Some fish of one lot, side by side in a batch.
pub data Stretch { batch: u32, start: u16, count: u16 }

// A place in a lot from which the packing list can carry on, without the fish before it.
pub data Mark { stretch: Size, fish_count: Int, boxing: Boxing }

pub data Lot {
  fish_count: Int = 0,
  grams: Int = 0,
  boxing: Boxing = Boxing.new(),
  stretches: List<Stretch> = [],
  marks: List<Mark> = [],
}

// What's kept of a batch. `accounts` has one for each of its groups.
pub data Kept { first_line: Int, sold: Sold, held: List<Held>, accounts: List<u32> }

pub type Night {
  pub readonly auction: Rules,
  pub readonly sale_time: Moment,
  pub readonly piece_rows: Size,  // About how many rows of output to make at a time.
  pub readonly boats: Map<Text, u32> = Map(),
  pub readonly codes: Map<Text, u32>,  // The rules' species come first.
  pub readonly accounts: Map<(u32, u32), Account> = Map(),
  pub readonly lots: Map<Kind, Lot> = Map(),
  pub readonly batches: List<Kept> = [],
  next_line: Int = 2,
}

pub fn Night.new(auction: Rules, sale_time: Moment, piece_rows: Size = 11_000) -> Night {
  var codes = Map<Text, u32>()
  for species in auction.species { _ = number(edit codes, species.code) }
  Night { auction, sale_time, piece_rows, codes }
}

// A name's number is also its position in the map.
fn number(edit names: Map<Text, u32>, name: Str) -> u32 {
  names.get_or_insert(name, u32(names.size))
}

// Batches have to come in the log's order.
pub fn Night.add(edit self, take batch: Batch) {
  boats = batch.boats.map(name => number(edit @boats, name))
  unknown_codes = batch.unknown_codes.map(code => number(edit @codes, code))
  accounts = batch.groups.map(group => {
    known = @auction.species.size
    code = if group.code < known { group.code } else { unknown_codes[group.code - known] }
    @open_account(boats[group.boat], code, group)
  })

  var start = 0
  for run in batch.runs {
    stretch = Stretch { batch: u32(@batches.size), start: u16(start), count: run.count }
    @add_run(run, batch.groups[run.group], accounts[run.group], stretch, batch.sold)
    start += run.count
  }

  @batches.push(Kept {
    first_line: @next_line,
    sold: take batch.sold,
    held: take batch.held,
    accounts,
  })

  @next_line += batch.line_count
}

fn Night.open_account(edit self, boat: u32, code: u32, group: Group) -> u32 {
  position = @accounts.position_or_insert((boat, code), Account { boat, code })
  edit account = @accounts.value_at(position)
  account.total.held.add(group.held)
  if group.held.fish > 0 {
    account.last_held_line = max(account.last_held_line, @next_line + group.last_held_line)
  }

  u32(position)
}

fn Night.add_run(edit self, run: Run, group: Group, account: u32, stretch: Stretch, sold: Sold) {
  kind = Kind {
    account,
    state: group.state,
    size: u32(run.grade.size),
    freshness: u32(run.grade.freshness),
  }

  edit lot = @lots.get_or_insert_by(kind, () => Lot {})
  if lot.fish_count - (lot.marks.last()?.fish_count else 0) >= @piece_rows {
    lot.marks.push(Mark {
      stretch: lot.stretches.size,
      fish_count: lot.fish_count,
      boxing: lot.boxing,
    })
  }

  grams = lot.add(stretch, sold, @auction.species[group.code].box_g)
  edit total = @accounts.value_at(account).total
  total.sold_fish += run.count
  total.sold_grams += grams
  total.sold_whole_grams += run.whole_grams
}

// Returns the weight that it added.
fn Lot.add(edit self, stretch: Stretch, sold: Sold, box_grams: BoxGrams) -> Int {
  var boxing = @boxing, added = 0
  for fish in sold.fish[stretch.start..Int(stretch.start) + stretch.count] {
    grams = sold.grams(fish)
    boxing.add(grams, box_grams)
    added += grams
  }

  @boxing = boxing
  @fish_count += stretch.count
  @grams += added
  @stretches.push(stretch)
  added
}

pub fn Night.misread_count(self) -> Int {
  var count = 0
  for _, account in @accounts { count += account.total.held.misread }
  count
}

pub fn Night.boat_ranks(self) -> List<u32> { ranks(@boats) }
pub fn Night.code_ranks(self) -> List<u32> { ranks(@codes) }

// Returns each name's place in byte order.
fn ranks(names: Map<Text, u32>) -> List<u32> {
  var places = List.filled(names.size, u32(0))
  in_order = List.filled_by(names.size, at => at).sorted_by(at => names.key_at(at)[..])
  for place, at in in_order { places[at] = u32(place) }
  places
}

// Returns the lots' positions, by boat, and then as the rules order their species and grades.
pub fn Night.catalog(self) -> List<u32> {
  boat_ranks = @boat_ranks()
  var order = List.filled_by(@lots.size, at => u32(at))
  order.sort_by_int(at => @lots.key_at(at).freshness)
  order.sort_by_int(at => Int(@lots.key_at(at).state) * (1 << 32) + @lots.key_at(at).size)
  order.sort_by_int(at => {
    account = @accounts.value_at(@lots.key_at(at).account)
    Int(boat_ranks[account.boat]) * @codes.size + account.code
  })

  order
}
