// Carries out the decisions. The whole inspection list is sorted again, as a second night, so the
// late lots are made by the same code as the ordinary ones, which are only read.
import ./batches { Batch }
import ./conveyor { Reader }
import ./decisions { Action, Decisions, Refusal }
import ./judging
import ./lots { Kept }
import ./night { Ledger, Night }
import ./sorter { Sorter }
import ./totals { Account }
import ./units { Grams }

// A decision, and what came of it.
pub data Ruling {
  line: Int,
  action: Action,
  logged_grams: Grams?,
  landed_grams: Grams?,
  lot: Int? = none,
  note: Text,
}

pub type Late {
  pub readonly night: Night,             // the late lots, and the inspection list that's left
  pub readonly accounts: List<Account>,  // the totals of all the fish, under that night's names
  pub readonly rulings: List<Ruling>,    // in the log's order
}

pub fn Late.new(ordinary: Night, decided: Decisions, reader: Reader) -> Late {
  var ledger = Ledger.after(ordinary), rulings = Map<Int, Ruling>()
  for batch in ordinary.batches {
    if batch.held.is_empty() { continue }

    ledger.skip_to(batch.first_line)
    ledger.add(sort_again(ordinary, batch, decided, reader, edit rulings))
  }

  for line, decision in decided {
    if not rulings.has(line) { fail Refusal.row(decision.row, :not_inspected(line)) }
  }

  second = ledger.finish(ordinary.sale_time, ordinary.piece_rows)
  note_lots(second, edit rulings)
  Late {
    accounts: totals.with_lots_of(second.accounts, ordinary.accounts),
    night: second,
    rulings: rulings.values(),
  }
}

// Makes a new batch of this one's part of the inspection list.
fn sort_again(
  ordinary: Night,
  batch: Kept,
  decided: Decisions,
  reader: Reader,
  edit rulings: Map<Int, Ruling>,
) -> Batch {
  var sorter = Sorter(reader)
  for held in batch.held {
    (line, logged) = (batch.first_line + held.line, ordinary.facts_of(batch, held))
    if decided.get(line) is some(decision) {
      fish = judging.corrected(logged, decision.given)
      outcome = judging.judge(fish, decision.action, reader)
        else fail Refusal.row(decision.row, :unknown_freshness)
      sorter.add_judged(held.line, fish, outcome)
      rulings[line] = Ruling {
        line,
        action: decision.action,
        logged_grams: logged.grams,
        landed_grams: fish.grams,
        note: decision.note,
      }
    } else {
      sorter.add_judged(held.line, logged, :held(held.flaws))
    }
  }

  sorter.finish()
}

fn note_lots(second: Night, edit rulings: Map<Int, Ruling>) {
  for at, lot in second.lots {
    family = second.families[lot.family]
    for visit in second.visits[family.first_visit..family.end_visit] {
      batch = second.batches[visit.batch]
      for fish in batch.sold.fish_of(visit.first_run, visit.run_count, lot.grade) {
        edit ruling =
          rulings.get(batch.first_line + fish.line) else panic("only a decision sells a fish late")
        ruling.lot = second.first_lot + at
      }
    }
  }
}
