// Turns a voyage into a final bill for each program.
import json { Json }
import ./agreement { price_plan }
import ./bills { Bill, write_bills }
import ./caps { apply_caps }
import ./charges { Departure, assign_changes }
import ./costs { costs_by_log }
import ./invoice { SettledInvoice, costs_by_invoice }
import ./ledger { replay }
import ./lemmas
import ./money { Money }
import ./sharing { share_costs }
import ./voyage { Voyage, check_programs }

pub data Settlement is Json {
  cost: Money,     // the ship's cost, which the bills add up to
  planned: Money,  // the cost of sailing the agreed route
  weather: Money,  // what the weather added
  savings: Money,  // what skipped stops and shortcuts saved
  refund: Money,   // the savings that were left over after covering all of the shared costs
  shared: Money,   // planned + weather - savings + refund
  departures: List<Departure>,
  bills: List<Bill>,  // in the order of the voyage's programs
  invoice: SettledInvoice? = none,
}

// The steps of a settlement, in order. The claims are on its caller, `settle` in resettle.stet.
pub fn work_out(voyage: Voyage) -> Settlement {
  // If the whole voyage is sound and fits, so does what each step is given.
  proof lemmas.holds_at_both_ends(voyage)

  check_programs(voyage.programs)
  agreement = price_plan(voyage)
  ledger = replay(voyage)
  charges = assign_changes(voyage, ledger.changes)
  sharing = share_costs(voyage, agreement.planned, charges)
  costs = if voyage.invoice is some(lines) {
    costs_by_invoice(voyage, lines, ledger, sharing.sailing)
  } else {
    costs_by_log(voyage, ledger)
  }

  uncapped = write_bills(voyage.programs, agreement.amounts, charges.requested, sharing, costs)
  bills = apply_caps(voyage.programs, uncapped)

  Settlement {
    cost: costs.total,
    planned: agreement.planned,
    weather: charges.weather,
    savings: charges.savings,
    refund: sharing.refund,
    shared: sharing.shared,
    departures: charges.departures,
    bills,
    invoice: costs.invoice,
  }
}
