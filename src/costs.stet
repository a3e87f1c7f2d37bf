// The ship's cost, and each program's work, adjustment and fees. They come from the log alone,
// unless there's an invoice, which src/invoice.stet applies.
import ./amounts { zero_amounts }
import ./invoice { SettledInvoice }
import ./ledger { Ledger }
import ./money { Money, cents }
import ./rules
import ./voyage { Voyage }

// A list of amounts has one for each program, in the voyage's order.
pub data Costs {
  total: Money,  // the ship's cost
  work: List<Money>,
  adjustments: List<Money>,
  fees: List<Money>,
  invoice: SettledInvoice? = none,
}

// Whether the costs account for all of the ship's cost but the log's miles and delays, and none of
// them takes more off a bill than its sailing.
pub spec fn Costs.balance(self, voyage: Voyage, sailing: [Money]) -> Bool {
  sailing.size == @work.size == @adjustments.size == @fees.size
    and @total.units
      == rules.cost_behind(voyage, voyage.log) + cents(@work) + cents(@adjustments) + cents(@fees)
    and every i in 0..sailing.size {
      @work[i] >= 0 and @fees[i] >= 0 and @adjustments[i].units + sailing[i].units >= 0
    }
}

pub fn costs_by_log(voyage: Voyage, ledger: Ledger) -> Costs {
  nothing = zero_amounts(voyage.programs)
  Costs { total: ledger.cost, work: ledger.work, adjustments: nothing, fees: nothing }
}
