// The rules for caps, as the claims state them. Like those in rules.stet, they use none of the code
// that they judge, and their amounts are in cents.
import ./bills { Bill }
import ./money { is_within_a_cent }
import ./voyage { Program }

pub spec fn before_caps(bill: Bill) -> Int { bill.total.units - bill.transfer.units }

pub spec fn is_over_cap_before_cuts(program: Program, bill: Bill) -> Bool {
  program.cap is some(cap) and before_caps(bill) > cap.units
}

// Whether the bill says just how far it's over its cap after the cuts.
pub spec fn shows_over_cap(program: Program, bill: Bill) -> Bool {
  if program.cap is some(cap) and bill.total > cap {
    bill.over_cap.units == bill.total.units - cap.units
  } else {
    bill.over_cap == 0
  }
}

// What the cap has to take off the bill. The program's requests, less its refund, are set aside.
pub spec fn cut_due(program: Program, bill: Bill) -> Int {
  cap = program.cap else return 0
  rest = before_caps(bill) - (bill.requested.units - bill.refund.units)
  max(min(rest - cap.units, rest - bill.work.units - bill.fees.units), 0)
}

// The shares of the programs that have no cap.
pub spec fn open_shares(programs: [Program]) -> Int {
  programs.sum(program => if program.cap is none { program.share } else { 0 })
}

pub spec fn all_cuts(bills: [Bill]) -> Int { bills.sum(bill => max(-bill.transfer.units, 0)) }

// Whether the bill at this position has the right transfer.
pub spec fn has_its_transfer(programs: [Program], bills: [Bill], at: Int) -> Bool {
  program = programs.get(at) else return false
  bill = bills.get(at) else return false
  if program.cap is not none {
    bill.transfer.units == -cut_due(program, bill)
  } else if all_cuts(bills) > 0 {
    is_within_a_cent(bill.transfer.units, all_cuts(bills), program.share, open_shares(programs))
  } else {
    bill.transfer == 0
  }
}
