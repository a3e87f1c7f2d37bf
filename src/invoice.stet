// Applies the operator's invoice, once the log has been settled.
import ./ledger { Ledger, no_charges }
import ./money { Money, add_up, minus, plus, split }
import ./problems { Problem, Refusal }
import ./voyage { Line, Voyage, find_program }

// What the programs pay for, apart from their sailing and delays as the log prices them. A list of
// amounts has one for each program, in the voyage's order.
pub data Costs {
  total: Money,  // the ship's cost
  work: List<Money>,
  adjustments: List<Money>,
  fees: List<Money>,
  invoice: SettledInvoice? = none,
}

pub data SettledInvoice {
  total: Money,   // the sum of all of its lines
  logged: Money,  // the ship's cost by the log alone
  lines: List<SettledLine>,
}

pub data SettledLine {
  line: Int,  // its place in the invoice, counting from 1
  amount: Money,
  outcome: LineOutcome,
}

pub type LineOutcome = ship | shared | charged(program: Text)

pub fn costs_by_log(voyage: Voyage, ledger: Ledger) -> Costs {
  nothing = no_charges(voyage.programs)
  Costs { total: ledger.cost, work: ledger.work, adjustments: nothing, fees: nothing }
}

// `sailing` is each program's shared part and requests, less its refund and its requested delays.
pub fn costs_by_invoice(voyage: Voyage, lines: [Line], ledger: Ledger, sailing: [Money]) -> Costs {
  settled = judge_lines(voyage, lines)
  if not lines.any(line => line is :ship(_)) { fail Problem.no_ship_line }
  total = add_up(settled.map(line => line.amount))

  var fees = split(total_of(settled, :shared), voyage.shares())
  for line in settled {
    :charged(name) = line.outcome else continue
    payer = find_program(voyage.programs, name)
    fees[payer] = plus(fees[payer], line.amount)
  }

  Costs {
    total,
    work: ledger.work,
    adjustments: split_adjustment(total_of(settled, :ship), ledger.cost, sailing, voyage.shares()),
    fees,
    invoice: SettledInvoice { total, logged: ledger.cost, lines: settled },
  }
}

fn judge_lines(voyage: Voyage, lines: [Line]) -> List<SettledLine> {
  var settled = List<SettledLine>()
  for at, line in lines {
    outcome = judge(voyage, line) catch problem { fail Refusal { problem, line: at + 1 } }
    settled.push(SettledLine { line: at + 1, amount: line.amount(), outcome })
  }

  settled
}

fn judge(voyage: Voyage, line: Line) -> LineOutcome {
  match line {
    :ship(_) => :ship
    :fee(fee) => {
      number = fee.entry else return :shared
      if not (1 <= number <= voyage.log.size) { fail Problem.unknown_entry(number) }
      if voyage.log[number - 1].reason() is some(:request(asker)) {
        :charged(asker)
      } else {
        :shared
      }
    }
  }
}

fn total_of(lines: [SettledLine], outcome: LineOutcome) -> Money {
  add_up(lines.map(line => if line.outcome == outcome { line.amount } else { 0 }))
}

// Divides what the ship lines come to beyond the logged costs that they cover.
fn split_adjustment(billed: Money, covered: Money, sailing: [Money], shares: [Int]) -> List<Money> {
  all_sailing = add_up(sailing)
  if billed < minus(covered, all_sailing) { fail Problem.invoice_too_low }

  adjustment = minus(billed, covered)
  weights = if all_sailing > 0 { sailing.map(part => part.units) } else { copy shares }
  if adjustment >= 0 { return split(adjustment, weights) }
  split(-adjustment, weights).map(part => -part)
}
