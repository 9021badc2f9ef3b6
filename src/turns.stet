// Finds each boat's first fish, for a sale in landing order.
import ./lots { Kept, Visit }
import ./totals { Account, ranks_by }

// A boat with no fish has no lots either, so its turn doesn't matter.
const no_fish = Int.max_value()

pub type Turns { first_lines: List<Int> = [] }  // by boat

pub fn Turns.new() -> Turns { Turns {} }

pub fn Turns.first_line(self, boat: Int) -> Int { @first_lines.get(boat) else no_fish }

fn Turns.add(edit self, boat: u32, line: Int) {
  // A later fish never moves its boat's turn, and no fish counts for another boat.
  claim @first_line(boat) == min((old self).first_line(boat), line)
  claim every other: u32 {
    other == boat or @first_line(other) == (old self).first_line(other)
  }

  @first_lines.grow_to(Int(boat) + 1, no_fish)
  @first_lines[boat] = min(@first_lines[boat], line)
}

// A run is in the log's order, so only its first fish is looked at.
pub fn Turns.add_sold(edit self, boat: u32, visit: Visit, batches: [Kept]) {
  batch = batches[visit.batch]
  for done in 0..visit.run_count {
    @add(boat, batch.first_line + batch.sold.fish_in(Int(visit.first_run) + done)[0].line)
  }
}

pub fn Turns.add_held(edit self, batch: Kept, accounts: [Account]) {
  for fish in batch.held {
    @add(accounts[batch.accounts[fish.group]].boat, batch.first_line + fish.line)
  }
}

// Returns each boat's place in the sale.
pub fn Turns.ranks(self, boat_count: Size) -> List<u32> {
  // No boat waits for one that landed after it.
  claim result.size == boat_count and every boat in 0..boat_count {
    every other in 0..boat_count {
      if @first_line(boat) < @first_line(other) { result[boat] < result[other] }
    }
  }

  // Boats that shared a place would have their visits mingled, and so their lots split.
  claim result.all_distinct(place => place)

  ranks_by(boat_count, boat => @first_line(boat))
}
