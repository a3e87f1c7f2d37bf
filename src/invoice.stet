// Applies the operator's invoice, once the log has been settled.
import ./ledger { Ledger, charge_jobs, no_charges }
import ./money { Money, add_up, minus, plus, split }
import ./problems { Problem, Refusal }
import ./sites { Sites, sites_in }
import ./voyage { Line, Voyage, find_program }

// What the programs pay for, apart from their sailing and delays as the log prices them. A list of
// amounts has one for each program, in the voyage's order.
pub data Costs {
  total: Money,  // the ship's cost
  work: List<Money>,
  adjustments: List<Money>,
  fees: List<Money>,
  invoice: SettledInvoice? = none,
}

pub data SettledInvoice {
  total: Money,     // the sum of all of its lines
  disputed: Money,  // the sum of those that nobody pays
  logged: Money,    // the ship's cost by the log alone
  lines: List<SettledLine>,
}

pub data SettledLine {
  line: Int,  // its place in the invoice, counting from 1
  amount: Money,
  outcome: LineOutcome,
}

pub type LineOutcome = ship | shared | disputed | charged(program: Text)

pub fn costs_by_log(voyage: Voyage, ledger: Ledger) -> Costs {
  nothing = no_charges(voyage.programs)
  Costs { total: ledger.cost, work: ledger.work, adjustments: nothing, fees: nothing }
}

// `sailing` is each program's shared part and requests, less its refund and its requested delays.
pub fn costs_by_invoice(voyage: Voyage, lines: [Line], ledger: Ledger, sailing: [Money]) -> Costs {
  settled = judge_lines(voyage, lines)
  if not lines.any(line => line is :ship(_)) { fail Problem.no_ship_line }
  total = add_up(settled.map(line => line.amount))
  disputed = total_of(settled, :disputed)

  var work = work_not_replaced(voyage, lines)
  covered = plus(minus(ledger.cost, add_up(ledger.work)), add_up(work))
  var fees = split(total_of(settled, :shared), voyage.shares())
  for at, line in settled {
    :charged(name) = line.outcome else continue
    payer = find_program(voyage.programs, name)
    if lines[at] is :work(_) {
      work[payer] = plus(work[payer], line.amount)
    } else {
      fees[payer] = plus(fees[payer], line.amount)
    }
  }

  Costs {
    total: minus(total, disputed),
    work,
    adjustments: split_adjustment(total_of(settled, :ship), covered, sailing, voyage.shares()),
    fees,
    invoice: SettledInvoice { total, disputed, logged: ledger.cost, lines: settled },
  }
}

fn judge_lines(voyage: Voyage, lines: [Line]) -> List<SettledLine> {
  sites = sites_in(voyage.log)
  var settled = List<SettledLine>()
  for at, line in lines {
    outcome = judge(voyage, sites, line) catch problem { fail Refusal { problem, line: at + 1 } }
    settled.push(SettledLine { line: at + 1, amount: line.amount(), outcome })
  }

  settled
}

fn judge(voyage: Voyage, sites: Sites, line: Line) -> LineOutcome {
  match line {
    :ship(_) => :ship
    :work(work) => {
      _ = find_program(voyage.programs, work.program)
      if work.place != voyage.start and not sites.named.has(work.place) {
        fail Problem.unknown_place(work.place)
      }

      is_logged = sites.worked.has((work.program, work.place))
      if sites.skipped.has(work.place) and not is_logged {
        :disputed
      } else {
        :charged(work.program)
      }
    }
    :fee(fee) => {
      number = fee.entry else return :shared
      if not (1 <= number <= voyage.log.size) { fail Problem.unknown_entry(number) }
      if voyage.log[number - 1].reason() is some(:request(asker)) {
        :charged(asker)
      } else {
        :shared
      }
    }
  }
}

fn total_of(lines: [SettledLine], outcome: LineOutcome) -> Money {
  add_up(lines.map(line => if line.outcome == outcome { line.amount } else { 0 }))
}

// Each program's logged work, apart from any at a place where it has a work line. A disputed line
// needs no exception, since its program has no work logged there.
fn work_not_replaced(voyage: Voyage, lines: [Line]) -> List<Money> {
  var replaced = Set<(Text, Text)>()
  for line in lines {
    if line is :work(work) { replaced.add((work.program, work.place)) }
  }

  var amounts = no_charges(voyage.programs)
  for entry in voyage.log {
    place = entry.place() else continue
    jobs = entry.work().filter(job => not replaced.has((job.program, place)))
    _ = charge_jobs(edit amounts, voyage.programs, jobs)
  }

  amounts
}

// Divides what the ship lines come to beyond the logged costs that they cover.
fn split_adjustment(billed: Money, covered: Money, sailing: [Money], shares: [Int]) -> List<Money> {
  all_sailing = add_up(sailing)
  if billed < minus(covered, all_sailing) { fail Problem.invoice_too_low }

  adjustment = minus(billed, covered)
  weights = if all_sailing > 0 { sailing.map(part => part.units) } else { copy shares }
  if adjustment >= 0 { return split(adjustment, weights) }
  split(-adjustment, weights).map(part => -part)
}
