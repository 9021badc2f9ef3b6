// Carries out the decisions. The whole inspection list is sorted again, as a second night, so the
// late lots are made by the same code as the ordinary ones, which are only read.
import ./batches { Batch }
import ./conveyor { Reader }
import ./decisions { Action, Decisions, Refusal }
import ./facts { Facts }
import ./judging
import ./landed { Landed }
import ./night { Ledger, Night, held_in, moved }
import ./rules { Rules }
import ./sorter { Sorter }
import ./totals { Account, Figure, sum_of }
import ./units { Grams }

// A decision, and what came of it.
pub data Ruling {
  line: Int,
  action: Action,
  logged_grams: Grams?,
  landed_grams: Grams?,
  lot: Int? = none,
  note: Text,
}

pub type Late {
  // The late lots, and the inspection list that's left. Its accounts count only those fish.
  pub readonly night: Night,

  // Those accounts with the ordinary lots added, so these count every fish.
  pub readonly landing_totals: List<Account>,
  pub readonly rulings: List<Ruling>,  // in the log's order
}

pub fn Late.new(ordinary: Night, decided: Decisions) -> Late {
  claim if succeeds { result.follows(ordinary, decided) }

  reader = Reader.with_usual_columns(ordinary.auction, ordinary.sale_time)
  var ledger = Ledger.after(ordinary), rulings = Map<Int, Ruling>()
  for at, batch in ordinary.batches {
    invariant are_settled(held_in(ordinary.batches[..at]), ledger.read, decided, ordinary.auction)

    if batch.held.is_empty() { continue }

    ledger.skip_to(batch.first_line)
    ledger.add(sort_again(ordinary, at, decided, reader, edit rulings))
  }

  for line, decision in decided {
    if not rulings.has(line) { fail Refusal.row(decision.row, :not_inspected(line)) }
  }

  second = ledger.finish(ordinary.sale_time, ordinary.piece_rows)
  note_lots(second, edit rulings)
  Late {
    landing_totals: totals.with_lots_of(second.accounts, ordinary.accounts),
    night: second,
    rulings: rulings.values(),
  }
}

// Makes a new batch of one batch's part of the inspection list.
fn sort_again(
  ordinary: Night,
  position: Size,
  decided: Decisions,
  reader: Reader,
  edit rulings: Map<Int, Ruling>,
) -> Batch {
  require position < ordinary.batches.size

  spec listed = ordinary.batches[position].held_fish()
  spec first_line = ordinary.batches[position].first_line
  claim if succeeds {
    are_settled(listed, result.read.map(one => moved(one, first_line)), decided, reader.auction)
  }

  batch = ordinary.batches[position]
  var sorter = Sorter(reader)
  for at, held in batch.held {
    invariant are_settled(
      listed[..at],
      sorter.register.read.map(one => moved(one, first_line)),
      decided,
      reader.auction,
    )

    (line, logged) = (batch.first_line + held.line, ordinary.facts_of(position, held))
    prove Landed.of(logged, line, none).is_like(listed[at])
    if decided.get(line) is some(decision) {
      fish = judging.corrected(logged, decision.given)
      outcome = judging.judge(fish, decision.action, reader)
        else fail Refusal.row(decision.row, :unknown_freshness)
      sorter.add_judged(held.line, fish, outcome)
      prove judging.is_due(
        outcome.landed(fish, line, reader.auction),
        fish,
        line,
        decision.action,
        reader.auction,
      )
      rulings[line] = Ruling {
        line,
        action: decision.action,
        logged_grams: logged.grams,
        landed_grams: fish.grams,
        note: decision.note,
      }
    } else {
      sorter.add_judged(held.line, logged, :held(held.flaws))
    }

    prove ends_as(
      logged,
      line,
      moved(sorter.register.read[at], first_line),
      decided,
      reader.auction,
    )
  }

  sorter.finish()
}

fn note_lots(second: Night, edit rulings: Map<Int, Ruling>) {
  for at, lot in second.lots {
    family = second.families[lot.family]
    for visit in second.visits[family.first_visit..family.end_visit] {
      batch = second.batches[visit.batch]
      for fish in batch.sold.fish_of(visit.first_run, visit.run_count, lot.grade) {
        edit ruling =
          rulings.get(batch.first_line + fish.line) else panic("only a decision sells a fish late")
        ruling.lot = second.first_lot + at
      }
    }
  }
}

// The rest of this file defines the words that the claims use.

// Whether this has each fish of the night's inspection list as it was decided, lots that are
// numbered on from the night's, and totals of both rounds.
pub spec fn Late.follows(self, ordinary: Night, decided: Decisions) -> Bool {
  are_settled(held_in(ordinary.batches), @night.read, decided, ordinary.auction)
    and @night.first_lot == ordinary.first_lot + ordinary.lots.size
    and every figure: Figure {
      sum_of(@landing_totals, figure)
        == sum_of(@night.accounts, figure) + totals.in_lots(ordinary.accounts, figure)
    }
}

spec fn are_settled(
  listed: [Landed],
  placed: [Landed],
  decided: Decisions,
  auction: Rules,
) -> Bool {
  listed.size == placed.size and every at, one in listed {
    placed[at].fish.line == one.fish.line and is_settled(one, placed[at], decided, auction)
  }
}

// That `logged` also has the line's state, length, temperature and age is only tested.
spec fn is_settled(listed: Landed, placed: Landed, decided: Decisions, auction: Rules) -> Bool {
  opaque

  line = listed.fish.line
  any logged: Facts {
    Landed.of(logged, line, none).is_like(listed)
      and ends_as(logged, line, placed, decided, auction)
  }
}

// A fish with no decision stays on the list as it was.
spec fn ends_as(
  logged: Facts,
  line: Int,
  placed: Landed,
  decided: Decisions,
  auction: Rules,
) -> Bool {
  decision = decided.get(line) else return placed == Landed.of(logged, line, none)
  judging.is_due(placed, judging.corrected(logged, decision.given), line, decision.action, auction)
}
