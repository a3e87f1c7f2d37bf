// What was agreed, and what happened.
import json { Json }
import ./distances { Distances, Miles }
import ./money { Cost, Money }
import ./problems { Problem }
import ./route { Route }

pub data Voyage is Json {
  cost_per_mile: Cost,
  programs: List<Program>,
  start: Text,
  stops: List<Stop>,  // the agreed route, which includes the port where it ends
  distances: Distances,
  log: List<Entry>,
  invoice: List<Line>? = none,  // what the operator billed
}

pub type Share = Int where it >= 0, "can't be negative"

pub data Program {
  name: Text,
  share: Share,        // in proportion to the others' shares, whatever they add up to
  paid: Cost? = none,  // what it paid ahead, if that wasn't the agreed amount

  // If it's on a fixed grant, its bill is cut to this much, apart from its requests. Its work and
  // fees are never cut, so a bill may stay over the cap.
  cap: Cost? = none,
}

pub data Stop { place: Text, work: List<Job> = [] }
pub data Job { program: Text, cost: Cost }

// A line of the ship's log.
pub type Entry =
  | call(Stop)         // The ship made its next stop.
  | detour(Visit)      // It made an extra stop.
  | early_call(Visit)  // It made a later stop ahead of its turn.
  | skip(Skip)         // It gave up one of the stops ahead.
  | delay(Delay)       // It sailed farther than the table says, or it waited.

pub Entry is Json { tag = :member("event") }

pub data Visit { place: Text, reason: Reason, work: List<Job> = [] }
pub data Skip { place: Text, reason: Reason }
pub data Delay { reason: Reason, miles: Miles = 0, cost: Cost = 0 }

pub type Reason = weather | request(program: Text)

// Returns none if the entry isn't a departure from the plan.
pub fn Entry.reason(self) -> Reason? {
  match self {
    :call(_) => none
    :detour(visit) | :early_call(visit) => visit.reason
    :skip(skip) => skip.reason
    :delay(delay) => delay.reason
  }
}

pub fn Entry.place(self) -> Str? {
  match self {
    :call(stop) => stop.place
    :detour(visit) | :early_call(visit) => visit.place
    :skip(skip) => skip.place
    :delay(_) => none
  }
}

pub fn Entry.work(self) -> [Job] {
  match self {
    :call(stop) => stop.work
    :detour(visit) | :early_call(visit) => visit.work
    :skip(_) | :delay(_) => []
  }
}

// A line of the operator's invoice. Its `item` is the operator's words for it.
pub type Line =
  | ship(ShipLine)  // Together, these cover what the log adds up to, but for work that's replaced.
  | work(WorkLine)  // These replace the work that's logged for their program at their place.
  | fee(FeeLine)    // This is a cost that the log knows nothing of, such as port dues.

pub Line is Json { tag = :member("kind") }

pub data ShipLine { item: Text, amount: Money }
pub data WorkLine { item: Text, amount: Cost, program: Text, place: Text }
pub data FeeLine { item: Text, amount: Cost, entry: Int? = none }  // Entries count from 1.

pub fn Line.item(self) -> Str {
  match self {
    :ship(ship) => ship.item
    :work(work) => work.item
    :fee(fee) => fee.item
  }
}

pub fn Line.amount(self) -> Money {
  match self {
    :ship(ship) => ship.amount
    :work(work) => work.amount
    :fee(fee) => fee.amount
  }
}

internal fn Voyage.shares(self) -> List<Int> { @programs.map(program => Int(program.share)) }

internal fn Voyage.agreed_route(self) -> Route {
  Route { here: @start, ahead: @stops.map(stop => stop.place) }
}

// Returns the position of the program with this name.
pub fn find_program(programs: [Program], name: Str) -> Size {
  programs.find_where(program => program.name == name) else fail Problem.unknown_program(name)
}

pub spec fn has_distinct_names(programs: [Program]) -> Bool {
  every i in 0..programs.size {
    every j in 0..i { programs[i].name != programs[j].name }
  }
}

pub fn check_programs(programs: [Program]) {
  claim succeeds == (has_distinct_names(programs) and programs.any(program => program.share > 0))

  if not programs.any(program => program.share > 0) { fail Problem.no_shares }
  for at, program in programs {
    if find_program(programs, program.name) != at { fail Problem.repeated_program(program.name) }
  }
}
