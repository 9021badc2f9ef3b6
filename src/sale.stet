// All that the report and the packing list are made from.
import ./late { Late, Ruling }
import ./night { Night }
import ./totals { Account }

// `late` is none if no file of decisions was given.
pub data Sale { ordinary: Night, late: Late? = none }

// The night that has the inspection list as it now stands, and every boat's and code's name.
pub fn Sale.last(self) -> read Night {
  if @late is some(decided) { decided.night } else { @ordinary }
}

pub type Round = ordinary | late

pub fn Sale.night(self, round: Round) -> read Night {
  if round is :late { @last() } else { @ordinary }
}

pub fn Sale.accounts(self) -> [Account] {
  if @late is some(decided) { decided.accounts } else { @ordinary.accounts }
}

pub fn Sale.rulings(self) -> [Ruling] {
  if @late is some(decided) { decided.rulings } else { [] }
}

pub fn Sale.misread_count(self) -> Int { @accounts().sum(account => account.total.held.misread) }
