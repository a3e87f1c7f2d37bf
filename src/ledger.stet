// Follows the log, and keeps track of what it cost and who is to pay.
import ./money { Money, plus, times }
import ./problems { Problem, Refusal }
import ./route { Route }
import ./voyage { Entry, Job, Program, Voyage, find_program }

// A list of amounts has one for each program, in the voyage's order.
pub data Ledger {
  route: Route,
  cost: Money = 0,  // the ship's cost so far, whoever pays it
  work: List<Money>,
}

pub fn replay(voyage: Voyage) -> Ledger {
  var ledger = Ledger { route: voyage.agreed_route(), work: no_charges(voyage.programs) }
  for at, entry in voyage.log {
    ledger.post(voyage, entry) catch problem { fail Refusal { problem, entry: at + 1 } }
  }

  if ledger.route.ahead.first() is some(next) { fail Problem.unfinished(next) }
  ledger
}

fn Ledger.post(edit self, voyage: Voyage, entry: Entry) {
  :call(stop) = entry
  move = @route.call(voyage.distances, stop.place)
  work = charge_jobs(edit @work, voyage.programs, stop.work)
  @cost = plus(@cost, plus(times(voyage.cost_per_mile, move.sailed), work))
}

pub fn no_charges(programs: [Program]) -> List<Money> { List.filled(programs.size, Money(0)) }

// Charges each job to its program, and returns what they cost together.
pub fn charge_jobs(edit charges: List<Money>, programs: [Program], jobs: [Job]) -> Money {
  var total: Money = 0
  for job in jobs {
    payer = find_program(programs, job.program)
    charges[payer] = plus(charges[payer], job.cost)
    total = plus(total, job.cost)
  }

  total
}
