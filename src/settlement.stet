// Turns a voyage into a final bill for each program.
import json { Json }
import ./cap_rules
import ./caps { apply_caps }
import ./charges { Departure, assign_changes }
import ./invoice { Costs, SettledInvoice, costs_by_invoice, costs_by_log }
import ./invoice_rules
import ./ledger { charge_jobs, no_charges, replay }
import ./lemmas
import ./money { Cost, Money, cents, excess, is_within_a_cent, minus, plus, split, times }
import ./rules
import ./voyage { Program, Voyage, check_programs, has_distinct_names }

pub data Settlement is Json {
  cost: Money,     // the ship's cost, which the bills add up to
  planned: Money,  // the cost of sailing the agreed route
  weather: Money,  // what the weather added
  savings: Money,  // what skipped stops and shortcuts saved
  refund: Money,   // the savings that were left over after covering all of the shared costs
  shared: Money,   // planned + weather - savings + refund
  departures: List<Departure>,
  bills: List<Bill>,  // in the order of the voyage's programs
  invoice: SettledInvoice? = none,
}

pub data Bill {
  program: Text,
  shared: Money,      // its share of the shared costs
  requested: Money,   // the departures that it asked for
  refund: Money,      // its part of the settlement's refund
  work: Money,        // the work that was done for it, as any invoice leaves it
  adjustment: Money,  // its part of what the invoice's ship lines came to beyond the log
  fees: Money,        // the fees for its own requests, and its share of the others
  transfer: Money,    // its part of what caps cut from other bills, or if negative, its own cut
  total: Money,       // shared + requested - refund + work + adjustment + fees + transfer
  agreed: Money,      // what the total would have been if all had gone to plan
  paid: Money,
  due: Money,
  credit: Money,        // toward the next voyage
  over_cap: Money = 0,  // what the total comes to beyond the program's cap, if it has one
}

// The claims are on its caller, `settle` in resettle.stet.
pub fn work_out(voyage: Voyage) -> Settlement {
  proof rules.stays_sound_when_cut(voyage, voyage.log, 0)
  prove if rules.always_fits(voyage) {
    rules.fits(voyage, voyage.log[..0]) and rules.fits(voyage, voyage.log[..voyage.log.size])
  }

  check_programs(voyage.programs)
  shares = voyage.shares()
  planned = times(voyage.cost_per_mile, voyage.agreed_route().length(voyage.distances))
  agreed = agreed_amounts(voyage, split(planned, shares))
  ledger = replay(voyage)
  prove voyage.log[..voyage.log.size] == voyage.log and rules.still_to_come(voyage, voyage.log) == 0
  proof lemmas.netting_adds_nothing(voyage, voyage.log.size)
  charges = assign_changes(voyage, ledger.changes)
  prove voyage.log[..voyage.log.size] == voyage.log and voyage.log[..0] == []
  prove charges.requested.all(charge => charge >= 0)
  prove cents(charges.requested) >= 0
  prove charges.refundable.all(charge => charge >= 0)
  prove cents(charges.refundable)
    == voyage.programs.sum(program => rules.refundable_to(voyage, voyage.log, program.name))
  prove if rules.always_fits(voyage) { planned.units + charges.weather.units <= Int.max_value() }

  // If this were shared when it's negative, programs would profit from other programs' detours.
  balance = plus(minus(planned, charges.savings), charges.weather)
  shared = max(balance, 0)
  refund = minus(shared, balance)

  // No sailing is left, so everything that was assigned has really been spent.
  prove voyage.log[..voyage.log.size] == voyage.log and rules.cost_ahead(voyage, voyage.log) == 0
  prove ledger.cost.units == balance.units + cents(charges.requested) + cents(ledger.work)
  prove if rules.always_fits(voyage) {
    shared.units + cents(charges.requested) + cents(ledger.work) <= Int.max_value()
  }

  prove charges.requested.all(charge => charge >= 0)
    and ledger.work.all(charge => charge >= 0)
    and agreed.all(amount => amount >= 0)
  parts = split(shared, shares)
  refunds = split_refund(refund, charges.refundable)
  prove rules.is_sound(voyage)

  // What's charged but can't be refunded is the requested delays, so the rest is all sailing.
  prove cents(charges.requested) - cents(charges.refundable)
    == voyage.programs.sum(program => rules.delays_for(voyage, voyage.log, program.name))
  prove cents(charges.refundable) <= cents(charges.requested)
  prove cents(parts) + cents(charges.requested) - cents(refunds)
    == rules.cost_behind(voyage, voyage.log)
  prove cents(ledger.work) >= 0
  sailing = sailing_of(parts, charges.refundable, refunds)
  prove cents(sailing) == invoice_rules.all_sailing(voyage)
  prove cents(sailing) >= 0
  prove every i, program in voyage.programs {
    sailing[i].units
      == parts[i].units
        + charges.requested[i].units
        - refunds[i].units
        - rules.delays_for(voyage, voyage.log, program.name)
  }

  costs = if voyage.invoice is some(lines) {
    costs_by_invoice(voyage, lines, ledger, sailing)
  } else {
    costs_by_log(voyage, ledger)
  }

  prove costs.balance(voyage, sailing)
  uncapped = write_bills(voyage.programs, charges.requested, costs, parts, refunds, agreed)
  bills = apply_caps(voyage.programs, uncapped)

  // The caps leave the other parts of each bill as they were.
  prove every i, bill in bills {
    bill.program == voyage.programs[i].name
      and (bill.shared, bill.refund, bill.agreed) == (parts[i], refunds[i], agreed[i])
      and (bill.requested, bill.work) == (charges.requested[i], costs.work[i])
      and (bill.adjustment, bill.fees) == (costs.adjustments[i], costs.fees[i])
  }

  Settlement {
    cost: costs.total,
    planned,
    weather: charges.weather,
    savings: charges.savings,
    refund,
    shared,
    departures: charges.departures,
    bills,
    invoice: costs.invoice,
  }
}

// What each program pays for sailing. That leaves out its requested delays, as `refundable` does.
fn sailing_of(shared: [Money], refundable: [Money], refunds: [Money]) -> List<Money> {
  proved require shared.size == refundable.size == refunds.size
  proved require every i in 0..shared.size { shared[i] >= 0 and 0 <= refunds[i] <= refundable[i] }
  proved require cents(shared) + cents(refundable) - cents(refunds) <= Int.max_value()

  claim succeeds
    and result.size == shared.size
    and cents(result) == cents(shared) + cents(refundable) - cents(refunds)
    and every i, part in result {
      part.units == shared[i].units + refundable[i].units - refunds[i].units
    }

  var sailing = List<Money>()
  for at, part in shared {
    invariant sailing.size == at
      and cents(sailing) == cents(shared[..at]) + cents(refundable[..at]) - cents(refunds[..at])

    prove cents(refunds[..at]) <= cents(refundable[..at])
      and cents(refunds[at + 1..]) <= cents(refundable[at + 1..])
    prove part.units <= cents(shared)
    prove refundable[at].units - refunds[at].units <= cents(refundable) - cents(refunds)
    sailing.push(plus(part, minus(refundable[at], refunds[at])))
  }

  sailing
}

// The bills as they are before any cap. Each list has one amount for each program.
fn write_bills(
  programs: [Program],
  requested: [Money],
  costs: Costs,
  shared: [Money],
  refunds: [Money],
  agreed: [Money],
) -> List<Bill> {
  spec work = costs.work
  spec adjustments = costs.adjustments
  spec fees = costs.fees
  spec at_sea_in_all = cents(shared) + cents(requested) - cents(refunds)

  proved require programs.size == shared.size == refunds.size == agreed.size
  proved require programs.size == requested.size == work.size == adjustments.size == fees.size
  proved require every i in 0..programs.size { 0 <= refunds[i] <= requested[i] }
  proved require every i in 0..programs.size { shared[i] >= 0 and work[i] >= 0 and agreed[i] >= 0 }
  proved require every i in 0..programs.size {
    fees[i] >= 0
      and shared[i].units + requested[i].units - refunds[i].units + adjustments[i].units >= 0
  }

  claim if succeeds {
    result.size == programs.size
      and result.sum(bill => bill.requested.units) == cents(requested)
      and result.sum(bill => bill.refund.units) == cents(refunds)
      and result.sum(bill => bill.agreed.units) == cents(agreed)
      and result.sum(bill => bill.adjustment.units) == cents(adjustments)
      and result.sum(bill => bill.total.units)
        == at_sea_in_all + cents(work) + cents(adjustments) + cents(fees)
  }

  claim if succeeds {
    every i, bill in result {
      bill.program == programs[i].name
        and (bill.shared, bill.refund, bill.agreed) == (shared[i], refunds[i], agreed[i])
        and (bill.requested, bill.work) == (requested[i], work[i])
        and (bill.adjustment, bill.fees) == (adjustments[i], fees[i])
        and bill.transfer == 0
        and bill.total
          == bill.shared + bill.requested - bill.refund + bill.work + bill.adjustment + bill.fees
        and bill.paid == (programs[i].paid else bill.agreed)
        and bill.paid + bill.due - bill.credit == bill.total
        and min(bill.due, bill.credit) == 0
        and cap_rules.shows_over_cap(programs[i], bill)
    }
  }

  claim succeeds or fails :too_large
  claim if at_sea_in_all <= Int.max_value()
      and at_sea_in_all + cents(work) + cents(adjustments) + cents(fees) <= Int.max_value() {
    succeeds
  }

  var bills = List<Bill>()
  for at, program in programs {
    invariant bills.size == at
    invariant bills.sum(bill => bill.total.units)
      == cents(shared[..at])
        + cents(requested[..at])
        - cents(refunds[..at])
        + cents(work[..at])
        + cents(adjustments[..at])
        + cents(fees[..at])

    // No part is more than its list's total, so a bill fits if the totals do.
    prove shared[at].units <= cents(shared)
      and requested[at].units - refunds[at].units <= cents(requested) - cents(refunds)
      and work[at].units <= cents(work)
      and fees[at].units <= cents(fees)
    prove shared[at].units + requested[at].units - refunds[at].units + adjustments[at].units
      <= at_sea_in_all + cents(adjustments)
    at_sea = plus(shared[at], minus(requested[at], refunds[at]))
    total = plus(plus(at_sea, costs.adjustments[at]), plus(costs.work[at], costs.fees[at]))
    paid = program.paid else agreed[at]
    bills.push(Bill {
      program: program.name,
      shared: shared[at],
      requested: requested[at],
      refund: refunds[at],
      work: costs.work[at],
      adjustment: costs.adjustments[at],
      fees: costs.fees[at],
      transfer: 0,
      total,
      agreed: agreed[at],
      paid,
      due: excess(total, paid),
      credit: excess(paid, total),
      over_cap: program.over_cap(total),
    })
  }

  bills
}

fn split_refund(refund: Cost, refundable: [Money]) -> List<Money> {
  proved require every charge in refundable { charge >= 0 }
  proved require refund.units <= cents(refundable)

  claim result.size == refundable.size and cents(result) == refund.units
  claim every i in 0..refundable.size { 0 <= result[i] <= refundable[i] }
  claim if refund > 0 {
    every i in 0..refundable.size {
      is_within_a_cent(result[i].units, refund.units, refundable[i].units, cents(refundable))
    }
  }

  if refund == 0 { return List.filled(refundable.size, Money(0)) }
  split(refund, refundable.map(charge => charge.units))
}

// Adds each program's planned work to its part of the planned sailing.
fn agreed_amounts(voyage: Voyage, take sailing: List<Money>) -> List<Money> {
  proved require sailing.size == voyage.programs.size and has_distinct_names(voyage.programs)

  claim if succeeds {
    result.size == voyage.programs.size and every i, program in voyage.programs {
      result[i].units
        == (old sailing)[i].units + rules.cost_to(program.name, rules.work_planned(voyage.stops))
    }
  }

  claim if succeeds {
    cents(result) == cents(old sailing) + rules.cost_of(rules.work_planned(voyage.stops))
  }

  claim if every stop in voyage.stops { rules.are_for_known(stop.work, voyage.programs) } {
    succeeds or fails :too_large
  } else {
    fails
  }

  claim if (every stop in voyage.stops { rules.are_for_known(stop.work, voyage.programs) })
      and (old sailing).all(part => part >= 0)
      and cents(old sailing) + rules.cost_of(rules.work_planned(voyage.stops)) <= Int.max_value() {
    succeeds
  }

  var amounts = sailing
  for at, stop in voyage.stops {
    invariant amounts.size == voyage.programs.size and every i, program in voyage.programs {
      amounts[i].units
        == (old sailing)[i].units
          + rules.cost_to(program.name, rules.work_planned(voyage.stops[..at]))
    }

    invariant cents(amounts)
      == cents(old sailing) + rules.cost_of(rules.work_planned(voyage.stops[..at]))

    prove rules.cost_of(rules.work_planned(voyage.stops[..at + 1]))
      <= rules.cost_of(rules.work_planned(voyage.stops))
    _ = charge_jobs(edit amounts, voyage.programs, stop.work)
  }

  amounts
}
