// The rules for an invoice, as the claims state them. Like those in rules.stet, they use none of
// the code that they judge, and their amounts are in cents.
import ./bills { Bill }
import ./invoice { LineOutcome, SettledInvoice, SettledLine }
import ./money { is_within_a_cent }
import ./rules { cost_behind, cost_of, cost_to, delays_for, is_known, reason_for, ship_cost }
import ./voyage { Entry, Job, Line, Voyage }

pub spec fn is_at(entry: Entry, place: Str) -> Bool {
  match entry {
    :call(stop) => stop.place == place
    :detour(visit) | :early_call(visit) => visit.place == place
    :skip(skip) => skip.place == place
    :delay(_) => false
  }
}

pub spec fn jobs_of(entry: Entry) -> [Job] {
  match entry {
    :call(stop) => stop.work
    :detour(visit) | :early_call(visit) => visit.work
    :skip(_) | :delay(_) => []
  }
}

pub spec fn is_in_log(place: Str, log: [Entry]) -> Bool { log.any(entry => is_at(entry, place)) }

pub spec fn is_skipped(place: Str, log: [Entry]) -> Bool {
  log.any(entry => entry is :skip(skip) and skip.place == place)
}

pub spec fn has_work(program: Str, place: Str, log: [Entry]) -> Bool {
  log.any(entry => is_at(entry, place) and jobs_of(entry).any(job => job.program == program))
}

// Whether the voyage has the program, the place or the entry that the line names.
pub spec fn is_known_line(line: Line, voyage: Voyage) -> Bool {
  match line {
    :ship(_) => true
    :work(work) => is_known(work.program, voyage.programs)
      and (work.place == voyage.start or is_in_log(work.place, voyage.log))
    :fee(fee) => if fee.entry is some(number) { 1 <= number <= voyage.log.size }
  }
}

// Whether this line, counting from 1, is the first that names something unknown.
pub spec fn is_first_wrong_line(number: Int, lines: [Line], voyage: Voyage) -> Bool {
  1 <= number <= lines.size
    and (every at in 0..number - 1 { is_known_line(lines[at], voyage) })
    and not is_known_line(lines[number - 1], voyage)
}

pub spec fn outcome_of(line: Line, log: [Entry]) -> LineOutcome {
  opaque

  match line {
    :ship(_) => :ship
    :work(work) => if is_skipped(work.place, log) and not has_work(work.program, work.place, log) {
      :disputed
    } else {
      :charged(work.program)
    }
    :fee(fee) => if fee.entry is some(number)
        and log.get(number - 1) is some(entry)
        and reason_for(entry) is some(:request(asker)) {
      :charged(asker)
    } else {
      :shared
    }
  }
}

pub spec fn amount_of(line: Line) -> Int {
  match line {
    :ship(ship) => ship.amount.units
    :work(work) => work.amount.units
    :fee(fee) => fee.amount.units
  }
}

// Whether the list has each line once, in order, with its number, its amount and its outcome.
pub spec fn lists(settled: [SettledLine], lines: [Line], log: [Entry]) -> Bool {
  settled.size == lines.size and every at in 0..lines.size {
    settled[at].line == at + 1
      and settled[at].amount.units == amount_of(lines[at])
      and settled[at].outcome == outcome_of(lines[at], log)
  }
}

pub spec fn invoice_total(lines: [Line]) -> Int { lines.sum(line => amount_of(line)) }

// The sum of the lines that have this outcome.
pub spec fn total_with(outcome: LineOutcome, lines: [Line], log: [Entry]) -> Int {
  lines.sum(line => if outcome_of(line, log) == outcome { amount_of(line) } else { 0 })
}

pub spec fn describes(invoice: SettledInvoice, lines: [Line], voyage: Voyage) -> Bool {
  lists(invoice.lines, lines, voyage.log)
    and invoice.total.units == invoice_total(lines)
    and invoice.disputed.units == total_with(:disputed, lines, voyage.log)
    and invoice.logged.units == ship_cost(voyage, voyage.log)
}

// The sum of the lines that are charged to one program or another.
pub spec fn total_charged(lines: [Line], log: [Entry]) -> Int {
  lines.sum(line => if outcome_of(line, log) is :charged(_) { amount_of(line) } else { 0 })
}

pub spec fn work_charged_to(program: Str, lines: [Line], log: [Entry]) -> Int {
  claim result >= 0

  lines.sum(
    line => if line is :work(work)
        and outcome_of(line, log) is :charged(payer)
        and payer == program {
      work.amount.units
    } else {
      0
    }
  )
}

pub spec fn fees_charged_to(program: Str, lines: [Line], log: [Entry]) -> Int {
  claim result >= 0

  lines.sum(
    line => if line is :fee(fee) and outcome_of(line, log) is :charged(payer) and payer == program {
      fee.amount.units
    } else {
      0
    }
  )
}

// Whether a line replaces the work that this entry logs for the program.
pub spec fn is_replaced(program: Str, entry: Entry, lines: [Line]) -> Bool {
  lines.any(line => line is :work(work) and work.program == program and is_at(entry, work.place))
}

// The logged work that no line replaces.
pub spec fn work_left(lines: [Line], log: [Entry]) -> [Job] {
  entry = log.last() else return []
  work_left(lines, log[..log.size - 1])
    + jobs_of(entry).filter(job => not is_replaced(job.program, entry, lines))
}

pub spec fn work_billed_to(program: Str, lines: [Line], log: [Entry]) -> Int {
  cost_to(program, work_left(lines, log)) + work_charged_to(program, lines, log)
}

// What the ship lines come to beyond the log's miles and delays, and the work that's left.
pub spec fn adjustment(lines: [Line], voyage: Voyage) -> Int {
  log = voyage.log
  total_with(:ship, lines, log) - cost_behind(voyage, log) - cost_of(work_left(lines, log))
}

// The cost of the log's miles and delays, apart from the delays that were requested.
pub spec fn all_sailing(voyage: Voyage) -> Int {
  cost_behind(voyage, voyage.log)
    - voyage.programs.sum(program => delays_for(voyage, voyage.log, program.name))
}

// One program's part of that.
pub spec fn sailing_on(bill: Bill, voyage: Voyage) -> Int {
  bill.shared.units
    + bill.requested.units
    - bill.refund.units
    - delays_for(voyage, voyage.log, bill.program)
}

// Whether this is a program's part of an adjustment, to within a cent. An adjustment is divided by
// the sailing, up to all of the sailing, and whatever is beyond that by the shares.
pub spec fn is_part_of_adjustment(
  part: Int,
  whole: Int,
  sailing: Int,
  sailing_in_all: Int,
  share: Int,
  all_shares: Int,
) -> Bool {
  if whole < sailing_in_all {
    is_within_a_cent(part, whole, sailing, sailing_in_all)
  } else {
    is_within_a_cent(part - sailing, whole - sailing_in_all, share, all_shares)
  }
}

// Whether a program's part of an adjustment is at most its sailing and its share of the whole, to
// within a cent.
pub spec fn is_bearable(part: Int, whole: Int, sailing: Int, share: Int, all_shares: Int) -> Bool {
  (part - sailing - 1) * all_shares < max(whole, 0) * share
}

// Whether there's nothing wrong with the invoice.
pub spec fn is_sound(lines: [Line], voyage: Voyage) -> Bool {
  (every line in lines { is_known_line(line, voyage) })
    and lines.any(line => line is :ship(_))
    and -adjustment(lines, voyage) <= all_sailing(voyage)
}

// Whether the invoice has ship lines alone, and they come to the log's cost.
pub spec fn matches_log(lines: [Line], voyage: Voyage) -> Bool {
  not lines.is_empty()
    and lines.all(line => line is :ship(_))
    and invoice_total(lines) == ship_cost(voyage, voyage.log)
}

pub spec fn was_ever_at(place: Str, voyage: Voyage) -> Bool {
  place == voyage.start or voyage.log.any(entry => is_at(entry, place) and entry is not :skip(_))
}
