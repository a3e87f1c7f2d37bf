// Turns a voyage into a final bill for each program.
import json { Json }
import ./agreement { price_plan }
import ./cap_rules
import ./caps { apply_caps }
import ./charges { Departure, assign_changes }
import ./invoice { Costs, SettledInvoice, costs_by_invoice, costs_by_log }
import ./ledger { replay }
import ./lemmas
import ./money { Money, add_up, cents, excess }
import ./sharing { Sharing, share_costs }
import ./voyage { Program, Voyage, check_programs }

pub data Settlement is Json {
  cost: Money,     // the ship's cost, which the bills add up to
  planned: Money,  // the cost of sailing the agreed route
  weather: Money,  // what the weather added
  savings: Money,  // what skipped stops and shortcuts saved
  refund: Money,   // the savings that were left over after covering all of the shared costs
  shared: Money,   // planned + weather - savings + refund
  departures: List<Departure>,
  bills: List<Bill>,  // in the order of the voyage's programs
  invoice: SettledInvoice? = none,
}

pub data Bill {
  program: Text,
  shared: Money,      // its share of the shared costs
  requested: Money,   // the departures that it asked for
  refund: Money,      // its part of the settlement's refund
  work: Money,        // the work that was done for it, as any invoice leaves it
  adjustment: Money,  // its part of what the invoice's ship lines came to beyond the log
  fees: Money,        // the fees for its own requests, and its share of the others
  transfer: Money,    // its part of what caps cut from other bills, or if negative, its own cut
  total: Money,       // shared + requested - refund + work + adjustment + fees + transfer
  agreed: Money,      // what the total would have been if all had gone to plan
  paid: Money,
  due: Money,
  credit: Money,        // toward the next voyage
  over_cap: Money = 0,  // what the total comes to beyond the program's cap, if it has one
}

// The steps of a settlement, in order. The claims are on its caller, `settle` in resettle.stet.
pub fn work_out(voyage: Voyage) -> Settlement {
  // If the whole voyage is sound and fits, so does what each step is given.
  proof lemmas.holds_at_both_ends(voyage)

  check_programs(voyage.programs)
  agreement = price_plan(voyage)
  ledger = replay(voyage)
  charges = assign_changes(voyage, ledger.changes)
  sharing = share_costs(voyage, agreement.planned, charges)
  costs = if voyage.invoice is some(lines) {
    costs_by_invoice(voyage, lines, ledger, sharing.sailing)
  } else {
    costs_by_log(voyage, ledger)
  }

  uncapped = write_bills(voyage.programs, agreement.amounts, charges.requested, sharing, costs)
  bills = apply_caps(voyage.programs, uncapped)

  Settlement {
    cost: costs.total,
    planned: agreement.planned,
    weather: charges.weather,
    savings: charges.savings,
    refund: sharing.refund,
    shared: sharing.shared,
    departures: charges.departures,
    bills,
    invoice: costs.invoice,
  }
}

// The bills as they are before any cap. Each list has one amount for each program.
fn write_bills(
  programs: [Program],
  agreed: [Money],
  requested: [Money],
  sharing: Sharing,
  costs: Costs,
) -> List<Bill> {
  spec shared = sharing.parts
  spec refunds = sharing.refunds
  spec work = costs.work
  spec adjustments = costs.adjustments
  spec fees = costs.fees

  proved require programs.size == shared.size == refunds.size == agreed.size
  proved require programs.size == requested.size == work.size == adjustments.size == fees.size
  proved require every i in 0..programs.size { 0 <= refunds[i] <= requested[i] }
  proved require every i in 0..programs.size { shared[i] >= 0 and work[i] >= 0 and agreed[i] >= 0 }
  proved require every i in 0..programs.size {
    fees[i] >= 0
      and shared[i].units + requested[i].units - refunds[i].units + adjustments[i].units >= 0
  }

  proved require costs.total.units
    == cents(shared)
      + cents(requested)
      - cents(refunds)
      + cents(work)
      + cents(adjustments)
      + cents(fees)

  claim succeeds
  claim if succeeds {
    result.size == programs.size
      and result.sum(bill => bill.requested.units) == cents(requested)
      and result.sum(bill => bill.refund.units) == cents(refunds)
      and result.sum(bill => bill.agreed.units) == cents(agreed)
      and result.sum(bill => bill.adjustment.units) == cents(adjustments)
      and result.sum(bill => bill.total.units) == costs.total.units
  }

  claim if succeeds {
    every i, bill in result {
      bill.program == programs[i].name
        and (bill.shared, bill.refund, bill.agreed) == (shared[i], refunds[i], agreed[i])
        and (bill.requested, bill.work) == (requested[i], work[i])
        and (bill.adjustment, bill.fees) == (adjustments[i], fees[i])
        and bill.transfer == 0
        and bill.total
          == bill.shared + bill.requested - bill.refund + bill.work + bill.adjustment + bill.fees
        and bill.paid == (programs[i].paid else bill.agreed)
        and bill.paid + bill.due - bill.credit == bill.total
        and min(bill.due, bill.credit) == 0
        and cap_rules.shows_over_cap(programs[i], bill)
    }
  }

  var bills = List<Bill>()
  for at, program in programs {
    invariant bills.size == at
    invariant bills.sum(bill => bill.total.units)
      == cents(shared[..at])
        + cents(requested[..at])
        - cents(refunds[..at])
        + cents(work[..at])
        + cents(adjustments[..at])
        + cents(fees[..at])

    // No bill is negative, so none is more than the ship's cost.
    prove shared[at].units + requested[at].units - refunds[at].units + adjustments[at].units
      <= cents(shared) + cents(requested) - cents(refunds) + cents(adjustments)
    prove work[at].units <= cents(work) and fees[at].units <= cents(fees)
    total = add_up([
      sharing.parts[at],
      requested[at],
      -sharing.refunds[at],
      costs.work[at],
      costs.adjustments[at],
      costs.fees[at],
    ])
    paid = program.paid else agreed[at]
    bills.push(Bill {
      program: program.name,
      shared: sharing.parts[at],
      requested: requested[at],
      refund: sharing.refunds[at],
      work: costs.work[at],
      adjustment: costs.adjustments[at],
      fees: costs.fees[at],
      transfer: 0,
      total,
      agreed: agreed[at],
      paid,
      due: excess(total, paid),
      credit: excess(paid, total),
      over_cap: program.over_cap(total),
    })
  }

  bills
}
