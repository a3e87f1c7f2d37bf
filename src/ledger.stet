// Follows the log, and keeps track of what it cost and who is to pay.
import ./distances { Distances }
import ./money { Money, minus, plus, times }
import ./problems { Problem, Refusal }
import ./route { Move, Route }
import ./voyage { Entry, Job, Program, Reason, Voyage, find_program }

// A list of amounts has one for each program, in the voyage's order.
pub data Ledger {
  route: Route,
  cost: Money = 0,  // the ship's cost so far, whoever pays it
  weather: Money = 0,
  savings: Money = 0,
  requested: List<Money>,
  work: List<Money>,
  departures: List<Departure> = [],
}

// What one departure from the plan came to. The miles and the amount are negative for a saving.
pub data Departure {
  entry: Int,  // its place in the log, counting from 1
  miles: Int,
  amount: Money,
  outcome: Outcome,
}

pub type Outcome = charged(program: Text) | weather_loss | saving

pub fn replay(voyage: Voyage) -> Ledger {
  var ledger = Ledger {
    route: voyage.agreed_route(),
    requested: no_charges(voyage.programs),
    work: no_charges(voyage.programs),
  }

  for at, entry in voyage.log {
    ledger.post(voyage, entry, at + 1) catch problem { fail Refusal { problem, entry: at + 1 } }
  }

  if ledger.route.ahead.first() is some(next) { fail Problem.unfinished(next) }
  ledger
}

fn Ledger.post(edit self, voyage: Voyage, entry: Entry, number: Int) {
  move = follow(edit @route, voyage.distances, entry)
  waiting = if entry is :delay(delay) { delay.cost } else { 0 }
  work = charge_jobs(edit @work, voyage.programs, entry.work())
  @cost = plus(@cost, plus(times(voyage.cost_per_mile, move.sailed), plus(waiting, work)))

  reason = entry.reason() else return
  amount = plus(times(voyage.cost_per_mile, move.added), waiting)
  outcome = @assign(voyage.programs, reason, amount)
  @departures.push(Departure { entry: number, miles: move.added, amount, outcome })
}

fn follow(edit route: Route, distances: Distances, entry: Entry) -> Move {
  match entry {
    :call(stop) => route.call(distances, stop.place)
    :detour(visit) => route.detour(distances, visit.place)
    :early_call(visit) => route.call_early(distances, visit.place)
    :skip(skip) => route.skip(distances, skip.place)
    :delay(delay) => Move { sailed: delay.miles, added: delay.miles }
  }
}

// An extra cost goes by its reason. A saving is shared whatever its reason, because everyone funded
// the miles that it saved.
fn Ledger.assign(edit self, programs: [Program], reason: Reason, amount: Money) -> Outcome {
  asker = if reason is :request(name) { find_program(programs, name) } else { none }
  if amount < 0 {
    @savings = minus(@savings, amount)
    :saving
  } else if asker is some(payer) {
    @requested[payer] = plus(@requested[payer], amount)
    :charged(programs[payer].name)
  } else {
    @weather = plus(@weather, amount)
    :weather_loss
  }
}

pub fn no_charges(programs: [Program]) -> List<Money> { List.filled(programs.size, Money(0)) }

// Charges each job to its program, and returns what they cost together.
pub fn charge_jobs(edit charges: List<Money>, programs: [Program], jobs: [Job]) -> Money {
  var total: Money = 0
  for job in jobs {
    payer = find_program(programs, job.program)
    charges[payer] = plus(charges[payer], job.cost)
    total = plus(total, job.cost)
  }

  total
}
