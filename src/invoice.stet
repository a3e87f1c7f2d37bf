// Applies the operator's invoice, once the log has been settled.
import ./amounts { add_jobs, zero_amounts }
import ./costs { Costs }
import ./invoice_rules
import ./ledger { Ledger }
import ./lemmas
import ./money { Money, add_up, cents, is_within_a_cent, minus, plus, split }
import ./problems { Problem, Refusal }
import ./rules
import ./sites { Sites, sites_in }
import ./voyage { Line, Voyage, find_program, has_distinct_names }

pub data SettledInvoice {
  total: Money,     // the sum of all of its lines
  disputed: Money,  // the sum of those that nobody pays
  logged: Money,    // the ship's cost by the log alone
  lines: List<SettledLine>,
}

pub data SettledLine {
  line: Int,  // its place in the invoice, counting from 1
  amount: Money,
  outcome: LineOutcome,
}

pub type LineOutcome = ship | shared | disputed | charged(program: Text)

// `sailing` is each program's shared part and requests, less its refund and its requested delays.
pub fn costs_by_invoice(voyage: Voyage, lines: [Line], ledger: Ledger, sailing: [Money]) -> Costs {
  spec programs = voyage.programs
  spec log = voyage.log
  spec adjustment = invoice_rules.adjustment(lines, voyage)
  spec all_shares = programs.sum(program => program.share)

  proved require rules.is_sound(voyage) and ledger.follows(voyage, log)
  proved require sailing.size == programs.size and every part in sailing { part >= 0 }
  proved require cents(sailing) == invoice_rules.all_sailing(voyage)

  claim if invoice_rules.is_sound(lines, voyage) {
    succeeds or fails Problem.too_large
  } else {
    fails
  }

  claim if invoice_rules.is_sound(lines, voyage)
      and invoice_rules.invoice_total(lines) <= Int.max_value() {
    succeeds
  }

  claim if fails Refusal { problem: _, entry, line } {
    entry is none
      and line is some(number)
      and invoice_rules.is_first_wrong_line(number, lines, voyage)
  }

  claim if succeeds {
    result.balance(voyage, sailing) and cents(result.adjustments) == adjustment
  }

  claim if succeeds {
    result.invoice is some(invoice)
      and invoice_rules.describes(invoice, lines, voyage)
      and result.total.units == invoice.total.units - invoice.disputed.units
  }

  claim if succeeds {
    every i, program in programs {
      result.work[i].units == invoice_rules.work_billed_to(program.name, lines, log)
    }
  }

  claim if succeeds {
    every i, program in programs {
      is_within_a_cent(
        result.fees[i].units - invoice_rules.fees_charged_to(program.name, lines, log),
        invoice_rules.total_with(:shared, lines, log),
        program.share,
        all_shares,
      )
    }
  }

  claim if succeeds {
    every i, program in programs {
      invoice_rules.is_part_of_adjustment(
        result.adjustments[i].units,
        adjustment,
        sailing[i].units,
        cents(sailing),
        program.share,
        all_shares,
      )
    }
  }

  claim if succeeds {
    every i, program in programs {
      part = result.adjustments[i].units
      invoice_rules.is_bearable(part, adjustment, sailing[i].units, program.share, all_shares)
    }
  }

  claim if succeeds and adjustment == 0 {
    every part in result.adjustments { part == 0 }
  }

  proof lemmas.each_entry_is_known(voyage, log)
  proof lemmas.outcomes_add_up(lines, log)
  proof lemmas.work_left_is_logged(lines, log, log.size)
  prove log[..log.size] == log
  prove programs.sum(program => rules.delays_for(voyage, log, program.name)) >= 0
  settled = judge_lines(voyage, lines)
  if not lines.any(line => line is :ship(_)) { fail Problem.no_ship_line }
  prove cents(settled.map(line => line.amount)) == invoice_rules.invoice_total(lines)
  prove every outcome: LineOutcome {
    settled.sum(line => if line.outcome == outcome { line.amount.units } else { 0 })
      == invoice_rules.total_with(outcome, lines, log)
  }

  prove every line in lines {
    if invoice_rules.outcome_of(line, log) is :charged(name) { rules.is_known(name, programs) }
  }

  total = add_up(settled.map(line => line.amount))
  disputed = total_of(settled, :disputed)

  var work = work_not_replaced(voyage, lines)
  covered = plus(minus(ledger.cost, add_up(ledger.work)), add_up(work))
  var fees = split(total_of(settled, :shared), voyage.shares())
  charge_lines(edit work, edit fees, voyage, lines, settled)

  Costs {
    total: minus(total, disputed),
    work,
    adjustments: split_adjustment(total_of(settled, :ship), covered, sailing, voyage.shares()),
    fees,
    invoice: SettledInvoice { total, disputed, logged: ledger.cost, lines: settled },
  }
}

fn judge_lines(voyage: Voyage, lines: [Line]) -> List<SettledLine> {
  claim succeeds == every line in lines { invoice_rules.is_known_line(line, voyage) }
  claim if succeeds { invoice_rules.lists(result, lines, voyage.log) }
  claim succeeds or fails Refusal { problem: _, entry: none, line: some(_) }
  claim if fails Refusal { line: some(number), .. } {
    invoice_rules.is_first_wrong_line(number, lines, voyage)
  }

  sites = sites_in(voyage.log)
  var settled = List<SettledLine>()
  for at, line in lines {
    outcome = judge(voyage, sites, line) catch problem { fail Refusal { problem, line: at + 1 } }
    settled.push(SettledLine { line: at + 1, amount: line.amount(), outcome })
  }

  settled
}

fn judge(voyage: Voyage, sites: Sites, line: Line) -> LineOutcome {
  proved require sites.follow(voyage.log)

  claim succeeds == invoice_rules.is_known_line(line, voyage)
  claim if succeeds { result == invoice_rules.outcome_of(line, voyage.log) }

  match line {
    :ship(_) => :ship
    :work(work) => {
      _ = find_program(voyage.programs, work.program)
      if work.place != voyage.start and not sites.named.has(work.place) {
        fail Problem.unknown_place(work.place)
      }

      is_logged = sites.worked.has((work.program, work.place))
      if sites.skipped.has(work.place) and not is_logged {
        :disputed
      } else {
        :charged(work.program)
      }
    }
    :fee(fee) => {
      number = fee.entry else return :shared
      if not (1 <= number <= voyage.log.size) { fail Problem.unknown_entry(number) }
      if voyage.log[number - 1].reason() is some(:request(asker)) {
        :charged(asker)
      } else {
        :shared
      }
    }
  }
}

fn total_of(lines: [SettledLine], outcome: LineOutcome) -> Money {
  spec sum = lines.sum(line => if line.outcome == outcome { line.amount.units } else { 0 })

  claim if Int.min_value() <= sum <= Int.max_value() {
    succeeds and result.units == sum
  } else {
    fails :too_large
  }

  add_up(lines.map(line => if line.outcome == outcome { line.amount } else { 0 }))
}

// Adds each line that's charged to a program to its work or its fees.
fn charge_lines(
  edit work: List<Money>,
  edit fees: List<Money>,
  voyage: Voyage,
  lines: [Line],
  settled: [SettledLine],
) {
  spec programs = voyage.programs
  spec log = voyage.log

  proved require work.size == fees.size == programs.size and has_distinct_names(programs)
  proved require invoice_rules.lists(settled, lines, log)
  proved require every line in lines {
    if invoice_rules.outcome_of(line, log) is :charged(name) { rules.is_known(name, programs) }
  }

  claim work.size == fees.size == programs.size
  claim if succeeds {
    every i, program in programs {
      work[i].units == (old work)[i].units + invoice_rules.work_charged_to(program.name, lines, log)
        and fees[i].units
          == (old fees)[i].units + invoice_rules.fees_charged_to(program.name, lines, log)
    }
  }

  claim if succeeds {
    cents(work) + cents(fees)
      == cents(old work) + cents(old fees) + invoice_rules.total_charged(lines, log)
  }

  claim succeeds or fails :too_large
  claim if (old work).all(part => part >= 0)
      and (old fees).all(part => part >= 0)
      and cents(old work) + cents(old fees) + invoice_rules.total_charged(lines, log)
        <= Int.max_value() {
    succeeds
  }

  for at, line in settled {
    invariant work.size == fees.size == programs.size
    invariant every i, program in programs {
      work[i].units
          == (old work)[i].units + invoice_rules.work_charged_to(program.name, lines[..at], log)
        and fees[i].units
          == (old fees)[i].units + invoice_rules.fees_charged_to(program.name, lines[..at], log)
    }

    invariant cents(work) + cents(fees)
      == cents(old work) + cents(old fees) + invoice_rules.total_charged(lines[..at], log)

    :charged(name) = line.outcome else continue
    payer = find_program(voyage.programs, name)
    if lines[at] is :work(_) {
      work[payer] = plus(work[payer], line.amount)
    } else {
      fees[payer] = plus(fees[payer], line.amount)
    }
  }
}

// Each program's logged work, apart from any at a place where it has a work line. A disputed line
// needs no exception, since its program has no work logged there.
fn work_not_replaced(voyage: Voyage, lines: [Line]) -> List<Money> {
  spec left = invoice_rules.work_left(lines, voyage.log)

  proved require has_distinct_names(voyage.programs)
    and rules.knows_its_programs(voyage, voyage.log)
  proved require rules.cost_of(rules.work_done(voyage.log)) <= Int.max_value()

  claim succeeds and result.size == voyage.programs.size and cents(result) == rules.cost_of(left)
  claim if succeeds {
    every i, program in voyage.programs { result[i].units == rules.cost_to(program.name, left) }
  }

  var replaced = Set<(Text, Text)>()
  for line in lines {
    if line is :work(work) { replaced.add((work.program, work.place)) }
  }

  prove every site: (Text, Text) {
    replaced.has(site)
      == lines.any(line => line is :work(work) and work.program == site.0 and work.place == site.1)
  }

  proof lemmas.each_entry_is_known(voyage, voyage.log)
  var amounts = zero_amounts(voyage.programs)
  for at, entry in voyage.log {
    invariant amounts.size == voyage.programs.size and every i, program in voyage.programs {
      amounts[i].units
        == rules.cost_to(program.name, invoice_rules.work_left(lines, voyage.log[..at]))
    }

    invariant cents(amounts) == rules.cost_of(invoice_rules.work_left(lines, voyage.log[..at]))

    proof lemmas.work_left_is_logged(lines, voyage.log, at + 1)
    place = entry.place() else continue
    jobs = entry.work().filter(job => not replaced.has((job.program, place)))
    prove every job in entry.work() {
      replaced.has((job.program, place)) == invoice_rules.is_replaced(job.program, entry, lines)
    }

    prove jobs == invoice_rules.jobs_of(entry)
      .filter(job => not invoice_rules.is_replaced(job.program, entry, lines))
    _ = add_jobs(edit amounts, voyage.programs, jobs)
  }

  amounts
}

// Divides what the ship lines come to beyond the logged costs that they cover.
fn split_adjustment(billed: Money, covered: Money, sailing: [Money], shares: [Int]) -> List<Money> {
  spec amount = billed.units - covered.units

  proved require sailing.size == shares.size and cents(sailing) <= covered.units
  proved require every part in sailing { part >= 0 }
  proved require (every share in shares { share >= 0 }) and shares.sum() > 0

  claim if -amount <= cents(sailing) { succeeds } else { fails :invoice_too_low }
  claim if succeeds { result.size == sailing.size and cents(result) == amount }
  claim if succeeds and amount == 0 {
    every part in result { part == 0 }
  }

  claim if succeeds {
    every i in 0..sailing.size {
      result[i].units + sailing[i].units >= 0
        and invoice_rules.is_bearable(
          result[i].units,
          amount,
          sailing[i].units,
          shares[i],
          shares.sum(),
        )
    }
  }

  claim if succeeds {
    every i in 0..sailing.size {
      invoice_rules.is_part_of_adjustment(
        result[i].units,
        amount,
        sailing[i].units,
        cents(sailing),
        shares[i],
        shares.sum(),
      )
    }
  }

  all_sailing = add_up(sailing)
  if billed < minus(covered, all_sailing) { fail Problem.invoice_too_low }

  adjustment = minus(billed, covered)
  if adjustment >= all_sailing {
    // Each program takes as much as its own sailing, and the rest goes by the shares.
    rest = split(minus(adjustment, all_sailing), shares)
    return List.filled_by(sailing.size, at => plus(sailing[at], rest[at]))
  }

  weights = sailing.map(part => part.units)
  if adjustment >= 0 { return split(adjustment, weights) }
  split(-adjustment, weights).map(part => -part)
}
