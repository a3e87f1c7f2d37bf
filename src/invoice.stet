// Applies the operator's invoice, once the log has been settled.
import ./ledger { Ledger, no_charges }
import ./money { Money, add_up, minus, split }
import ./problems { Problem }
import ./voyage { Line, Voyage }

// What the programs pay for, apart from their sailing and delays as the log prices them. A list of
// amounts has one for each program, in the voyage's order.
pub data Costs {
  total: Money,  // the ship's cost
  work: List<Money>,
  adjustments: List<Money>,
  invoice: SettledInvoice? = none,
}

pub data SettledInvoice {
  total: Money,   // the sum of all of its lines
  logged: Money,  // the ship's cost by the log alone
  lines: List<SettledLine>,
}

pub data SettledLine {
  line: Int,  // its place in the invoice, counting from 1
  amount: Money,
  outcome: LineOutcome,
}

pub type LineOutcome = | ship

pub fn costs_by_log(voyage: Voyage, ledger: Ledger) -> Costs {
  Costs { total: ledger.cost, work: ledger.work, adjustments: no_charges(voyage.programs) }
}

// `sailing` is each program's shared part and requests, less its refund and its requested delays.
pub fn costs_by_invoice(voyage: Voyage, lines: [Line], ledger: Ledger, sailing: [Money]) -> Costs {
  settled = judge_lines(lines)
  if lines.is_empty() { fail Problem.no_ship_line }
  total = add_up(settled.map(line => line.amount))

  Costs {
    total,
    work: ledger.work,
    adjustments: split_adjustment(total, ledger.cost, sailing, voyage.shares()),
    invoice: SettledInvoice { total, logged: ledger.cost, lines: settled },
  }
}

fn judge_lines(lines: [Line]) -> List<SettledLine> {
  var settled = List<SettledLine>()
  for at, line in lines {
    settled.push(SettledLine { line: at + 1, amount: line.amount(), outcome: :ship })
  }

  settled
}

// Divides what the ship lines come to beyond the logged costs that they cover.
fn split_adjustment(billed: Money, covered: Money, sailing: [Money], shares: [Int]) -> List<Money> {
  all_sailing = add_up(sailing)
  if billed < minus(covered, all_sailing) { fail Problem.invoice_too_low }

  adjustment = minus(billed, covered)
  weights = if all_sailing > 0 { sailing.map(part => part.units) } else { copy shares }
  if adjustment >= 0 { return split(adjustment, weights) }
  split(-adjustment, weights).map(part => -part)
}
