// The rules for caps, as the claims state them. Like those in rules.stet, they use none of the code
// that they judge, and their amounts are in cents.
import ./money { is_within_a_cent }
import ./settlement { Bill }
import ./voyage { Program }

pub spec fn before_caps(bill: Bill) -> Int { bill.total.units - bill.transfer.units }

pub spec fn is_over_cap(program: Program, bill: Bill) -> Bool {
  program.cap is some(cap) and before_caps(bill) > cap.units
}

// The shares of the programs that have no cap.
pub spec fn open_shares(programs: [Program]) -> Int {
  programs.sum(program => if program.cap is none { program.share } else { 0 })
}

pub spec fn all_cuts(bills: [Bill]) -> Int { bills.sum(bill => max(-bill.transfer.units, 0)) }

// Whether the bill at this position has the right transfer. `least` is what it can't be cut below.
pub spec fn has_its_transfer(programs: [Program], bills: [Bill], at: Int, least: Int) -> Bool {
  program = programs.get(at) else return false
  bill = bills.get(at) else return false
  if program.cap is some(cap) {
    bill.total.units == min(before_caps(bill), max(cap.units, least))
  } else if all_cuts(bills) > 0 {
    is_within_a_cent(bill.transfer.units, all_cuts(bills), program.share, open_shares(programs))
  } else {
    bill.transfer == 0
  }
}
