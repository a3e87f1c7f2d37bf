// Applies the programs' caps, once the rest of the voyage has been settled.
import ./money { Cost, Money, add_up, excess, minus, plus, split }
import ./problems { Problem }
import ./settlement { Bill }
import ./voyage { Program }

// Cuts each bill that's over its cap, and divides the cuts among the programs that have none.
// `sailing` is each program's shared part and requests, less its refund and its requested delays.
pub fn apply_caps(programs: [Program], take bills: List<Bill>, sailing: [Money]) -> List<Bill> {
  cuts = List.filled_by(bills.size, at => cut_from(bills[at], programs[at].cap, sailing[at]))
  all_cuts = add_up(cuts)
  if all_cuts == 0 { return bills }

  shares = programs.map(program => if program.cap is none { Int(program.share) } else { 0 })
  if not shares.any(share => share > 0) { fail Problem.nobody_takes_cuts }
  parts = split(all_cuts, shares)
  List.filled_by(bills.size, at => with_transfer(bills[at], minus(parts[at], cuts[at])))
}

// Only the sailing, as adjusted, can be cut. A bill always covers the program's work, its fees and
// its requested delays, even if they come to more than its cap. That's rule 9 in NOTES.md.
fn cut_from(bill: Bill, cap: Cost?, sailing: Money) -> Money {
  most = cap else return 0
  min(excess(bill.total, most), plus(sailing, bill.adjustment))
}

fn with_transfer(bill: Bill, transfer: Money) -> Bill {
  total = plus(bill.total, transfer)
  Bill { ..bill, transfer, total, due: excess(total, bill.paid), credit: excess(bill.paid, total) }
}
