// All that the report and the packing list are made from.
import ./decisions { Decisions }
import ./landed { Landed }
import ./late { Late, Ruling }
import ./lots { Kept }
import ./night { Night, first_fish_line, held_in, weight }
import ./totals { Account, sum_of }

// `late` is none if no file of decisions was given.
pub type Sale {
  pub readonly ordinary: Night,
  pub readonly late: Late? = none,
  decided: ProofOnly<Decisions> = proof_only(Map()),
}
  claim if @late is some(second) { second.follows(@ordinary, @decided) }

pub fn Sale.new(take ordinary: Night) -> Sale {
  claim identical(result.ordinary, old ordinary) and result.late is none

  Sale { ordinary }
}

pub fn Sale.under(decided: Decisions, take ordinary: Night) -> Sale {
  // Decisions never change a lot that exists without them.
  claim if succeeds { identical(result.ordinary, old ordinary) }
  claim if succeeds {
    result.late is not none and identical(result.decided, decided)
  }

  Sale { late: Late(ordinary, decided), ordinary, decided: proof_only(decided) }
}

pub type Round = ordinary | late

// There's a late round only if decisions were given.
pub fn Sale.night(self, round: Round) -> read Night? {
  match round {
    :ordinary => @ordinary
    :late => (try @late).night
  }
}

// The late round takes over the whole inspection list. It keeps the ordinary round's numbers for
// boats and codes and adds its own, so this night also has every name in the sale.
pub fn Sale.night_with_inspection_list(self) -> read Night {
  if @late is some(second) { second.night } else { @ordinary }
}

// The batches whose held fish are the inspection list, after any decisions.
pub fn Sale.inspection_list(self) -> [Kept] { @night_with_inspection_list().batches }

// These count every fish, in either round.
pub fn Sale.landing_totals(self) -> [Account] {
  if @late is some(second) { second.landing_totals } else { @ordinary.accounts }
}

pub fn Sale.rulings(self) -> [Ruling] {
  if @late is some(second) { second.rulings } else { [] }
}

pub fn Sale.misread_count(self) -> Int {
  @landing_totals().sum(account => account.total.held.misread)
}

// The fish in the ordinary lots and in the late ones.
spec fn Sale.in_lots(self) -> [Landed] {
  @ordinary.in_lots() + if @late is some(second) { second.night.in_lots() } else { [] }
}

// Whatever was decided, a line that isn't blank or a repeated header is in exactly one lot or on
// the inspection list.
pub proof fn each_line_is_placed_once(sale: Sale, line: Int) {
  spec places = landed.count_from(sale.in_lots() + held_in(sale.inspection_list()), line)
  claim landed.may_give(sale.ordinary.lines, line - first_fish_line, places, sale.ordinary.headers)

  night.each_line_is_placed_once(sale.ordinary, line)
  listed = held_in(sale.ordinary.batches)
  if sale.late is some(second) {
    prove landed.count_from(second.night.read, line) == landed.count_from(listed, line)
    landed.order_is_ignored(
      second.night.in_lots() + held_in(second.night.batches),
      second.night.read,
      line,
    )
  }
}

// The totals count each fish once, and weigh what the lots and the inspection list do, to the gram.
pub proof fn weights_add_up(sale: Sale) {
  claim sum_of(sale.landing_totals(), :sold_grams) == weight(sale.in_lots())
  claim sum_of(sale.landing_totals(), :held_grams) == weight(held_in(sale.inspection_list()))
  claim sum_of(sale.landing_totals(), :sold_fish) + sum_of(sale.landing_totals(), :held_fish)
    == sale.ordinary.read.size

  night.weights_add_up(sale.ordinary)
  night.weights_add_up(sale.night_with_inspection_list())
}
