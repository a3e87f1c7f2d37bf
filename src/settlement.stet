// The library's entry point: turns a voyage into a final bill for each program.
import json { Json }
import ./ledger { Departure, charge_jobs, no_charges, replay }
import ./money { Cost, Money, minus, plus, split, times }
import ./problems { Problem, Refusal }
import ./voyage { Voyage, check_programs }

pub data Settlement is Json {
  cost: Money,     // the ship's cost, which the bills add up to
  planned: Money,  // the cost of sailing the agreed route
  weather: Money,  // what the weather added
  savings: Money,  // what skipped stops and shortcuts saved
  refund: Money,   // the savings that were left over after covering all of the shared costs
  shared: Money,   // planned + weather - savings + refund
  departures: List<Departure>,
  bills: List<Bill>,  // in the order of the voyage's programs
}

pub data Bill {
  program: Text,
  shared: Money,     // its share of the shared costs
  requested: Money,  // the departures that it asked for
  refund: Money,     // its part of the settlement's refund
  work: Money,       // the work that was done for it
  total: Money,      // shared + requested - refund + work
  agreed: Money,     // what the total would have been if all had gone to plan
  paid: Money,
  due: Money,
  credit: Money,  // toward the next voyage
}

pub fn settle(voyage: Voyage) -> Settlement fails Refusal {
  work_out(voyage) catch Problem(problem) { fail Refusal { problem } }
}

fn work_out(voyage: Voyage) -> Settlement {
  check_programs(voyage.programs)
  shares = voyage.programs.map(program => Int(program.share))
  planned = times(voyage.cost_per_mile, voyage.agreed_route().length(voyage.distances))
  agreed = agreed_amounts(voyage, split(planned, shares))
  ledger = replay(voyage)

  // If this were shared when it's negative, programs would profit from other programs' detours.
  balance = plus(minus(planned, ledger.savings), ledger.weather)
  shared = max(balance, 0)
  refund = minus(shared, balance)
  shared_parts = split(shared, shares)
  refunds = split_refund(refund, ledger.requested)

  var bills = List<Bill>()
  for at, program in voyage.programs {
    total = plus(plus(shared_parts[at], minus(ledger.requested[at], refunds[at])), ledger.work[at])
    paid = program.paid else agreed[at]
    bills.push(Bill {
      program: program.name,
      shared: shared_parts[at],
      requested: ledger.requested[at],
      refund: refunds[at],
      work: ledger.work[at],
      total,
      agreed: agreed[at],
      paid,
      due: max(minus(total, paid), 0),
      credit: max(minus(paid, total), 0),
    })
  }

  Settlement {
    cost: ledger.cost,
    planned,
    weather: ledger.weather,
    savings: ledger.savings,
    refund,
    shared,
    departures: ledger.departures,
    bills,
  }
}

fn split_refund(refund: Cost, requested: [Money]) -> List<Money> {
  if refund == 0 { return List.filled(requested.size, Money(0)) }
  split(refund, requested.map(charge => charge.units))
}

// Adds each program's planned work to its part of the planned sailing.
fn agreed_amounts(voyage: Voyage, take sailing: List<Money>) -> List<Money> {
  var amounts = sailing
  for stop in voyage.stops { _ = charge_jobs(edit amounts, voyage.programs, stop.work) }
  amounts
}
