// Follows the log, and keeps track of what it cost and what each entry changed.
import ./amounts { add_jobs, zero_amounts }
import ./distances { Distances }
import ./lemmas
import ./money { Money, cents, plus, times }
import ./problems { Problem, Refusal }
import ./route { Move, Route }
import ./rules
import ./voyage { Entry, Voyage, find_program, has_distinct_names }

pub data Ledger {
  route: Route,
  cost: Money = 0,             // the ship's cost so far, whoever pays it
  work: List<Money>,           // one amount for each program, in the voyage's order
  changes: List<Change> = [],  // one for each log entry
}

// What one log entry added to the whole voyage, or if negative, took off it.
pub data Change {
  miles: Int,
  amount: Money,
  asker: Size?,  // the position of the program that requested it
}

// Whether the ledger holds what the rules make of this much of the log.
pub spec fn Ledger.follows(self, voyage: Voyage, log: [Entry]) -> Bool {
  programs = voyage.programs
  rules.is_sound_so_far(voyage, log)
    and @route.here == rules.place_after(voyage, log)
    and @route.ahead == rules.stops_after(voyage, log)
    and @cost.units == rules.ship_cost(voyage, log)
    and rules.measures(@changes, voyage, log)
    and cents(@work) == rules.cost_of(rules.work_done(log))
    and @work.size == programs.size
    and every i in 0..programs.size {
      @work[i].units == rules.cost_to(programs[i].name, rules.work_done(log))
    }
}

pub fn replay(voyage: Voyage) -> Ledger {
  proved require has_distinct_names(voyage.programs) and rules.has_distances(voyage, [])

  claim if succeeds {
    result.follows(voyage, voyage.log) and result.route.ahead.is_empty()
  }

  claim if rules.is_sound(voyage) { succeeds or fails Refusal { problem: :too_large, .. } }
  claim if rules.is_sound(voyage) and rules.always_fits(voyage) { succeeds }
  claim never (fails Refusal { line: some(_), .. })
  claim if fails Refusal { problem: why, entry: some(number), .. } {
    why is :too_large or rules.is_first_fault(voyage, number)
  }

  var ledger = Ledger { route: voyage.agreed_route(), work: zero_amounts(voyage.programs) }
  for at in 0..voyage.log.size {
    // The rules hold after every entry, and not just at the end of the voyage.
    invariant ledger.follows(voyage, voyage.log[..at])

    proof lemmas.stays_sound_when_cut(voyage, voyage.log, at + 1)
    ledger.post(voyage, at) catch problem { fail Refusal { problem, entry: at + 1 } }
  }

  if ledger.route.ahead.first() is some(next) { fail Problem.unfinished(next) }
  ledger
}

// Adds the log entry at this position.
fn Ledger.post(edit self, voyage: Voyage, at: Size) {
  proved require at < voyage.log.size and has_distinct_names(voyage.programs)
  proved require @follows(voyage, voyage.log[..at])

  claim if succeeds { @follows(voyage, voyage.log[..at + 1]) }
  claim if rules.is_sound_so_far(voyage, voyage.log[..at + 1]) { succeeds or fails :too_large }
  claim if rules.is_sound_so_far(voyage, voyage.log[..at + 1])
      and rules.fits(voyage, voyage.log[..at])
      and rules.fits(voyage, voyage.log[..at + 1]) {
    succeeds
  }

  entry = voyage.log[at]
  spec before = voyage.log[..at]
  spec after = voyage.log[..at + 1]
  move = follow(edit @route, voyage.distances, entry)
  prove @route.here == rules.place_after(voyage, after)
  prove @route.ahead == rules.stops_after(voyage, after)
  prove rules.has_distances(voyage, after)
  prove rules.miles_behind(voyage, after) == rules.miles_behind(voyage, before) + move.sailed
  prove rules.miles_in_all(voyage, after) == rules.miles_in_all(voyage, before) + move.added
  waiting = if entry is :delay(delay) { delay.cost } else { 0 }
  prove rules.cost_behind(voyage, after)
    == rules.cost_behind(voyage, before) + voyage.cost_per_mile.units * move.sailed + waiting.units
  prove rules.added_by_last(voyage, after)
    == voyage.cost_per_mile.units * move.added + waiting.units

  // Each sum below is at most one of the totals that `fits` limits, so none of them overflows.
  prove rules.extra_costs(voyage, after)
    == rules.extra_costs(voyage, before) + max(rules.added_by_last(voyage, after), 0)
  prove rules.cost_of(rules.work_done(after))
    == rules.cost_of(rules.work_done(before)) + rules.cost_of(entry.work())

  work = add_jobs(edit @work, voyage.programs, entry.work())
  @cost = plus(@cost, plus(times(voyage.cost_per_mile, move.sailed), plus(waiting, work)))

  @changes.push(Change {
    miles: move.added,
    amount: plus(times(voyage.cost_per_mile, move.added), waiting),
    asker: if entry.reason() is some(:request(name)) {
      find_program(voyage.programs, name)
    } else {
      none
    },
  })
}

fn follow(edit route: Route, distances: Distances, entry: Entry) -> Move {
  match entry {
    :call(stop) => route.call(distances, stop.place)
    :detour(visit) => route.detour(distances, visit.place)
    :early_call(visit) => route.call_early(distances, visit.place)
    :skip(skip) => route.skip(distances, skip.place)
    :delay(delay) => Move { sailed: delay.miles, added: delay.miles }
  }
}
