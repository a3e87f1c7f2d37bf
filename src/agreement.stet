// Prices the voyage as it was planned.
import ./amounts { add_jobs }
import ./money { Money, cents, is_within_a_cent, split, times }
import ./rules
import ./voyage { Voyage, has_distinct_names }

pub data Agreement {
  planned: Money,        // the cost of the agreed route's miles
  amounts: List<Money>,  // each program's share of that, plus its own planned work
}

// Whether these are the figures that the rules give the plan.
pub spec fn Agreement.follows(self, voyage: Voyage) -> Bool {
  work = rules.work_planned(voyage.stops)
  @planned.units == rules.cost_ahead(voyage, [])
    and @amounts.size == voyage.programs.size
    and cents(@amounts) == @planned.units + rules.cost_of(work)
    and every i, program in voyage.programs {
      @amounts[i] >= 0
        and is_within_a_cent(
          @amounts[i].units - rules.cost_to(program.name, work),
          @planned.units,
          program.share,
          voyage.programs.sum(other => other.share),
        )
    }
}

pub fn price_plan(voyage: Voyage) -> Agreement {
  spec is_sound = rules.has_distances(voyage, [])
    and every stop in voyage.stops { rules.are_for_known(stop.work, voyage.programs) }

  proved require has_distinct_names(voyage.programs)
  proved require voyage.programs.any(program => program.share > 0)

  claim if is_sound { succeeds or fails :too_large } else { fails }
  claim if is_sound and rules.fits(voyage, []) { succeeds }
  claim if succeeds { result.follows(voyage) }

  planned = times(voyage.cost_per_mile, voyage.agreed_route().length(voyage.distances))
  Agreement { planned, amounts: with_planned_work(voyage, split(planned, voyage.shares())) }
}

// Adds each program's planned work to its part of the route's cost.
fn with_planned_work(voyage: Voyage, take parts: List<Money>) -> List<Money> {
  proved require parts.size == voyage.programs.size and has_distinct_names(voyage.programs)

  claim if succeeds {
    result.size == voyage.programs.size and every i, program in voyage.programs {
      result[i].units
        == (old parts)[i].units + rules.cost_to(program.name, rules.work_planned(voyage.stops))
    }
  }

  claim if succeeds {
    cents(result) == cents(old parts) + rules.cost_of(rules.work_planned(voyage.stops))
  }

  claim if every stop in voyage.stops { rules.are_for_known(stop.work, voyage.programs) } {
    succeeds or fails :too_large
  } else {
    fails
  }

  claim if (every stop in voyage.stops { rules.are_for_known(stop.work, voyage.programs) })
      and (old parts).all(part => part >= 0)
      and cents(old parts) + rules.cost_of(rules.work_planned(voyage.stops)) <= Int.max_value() {
    succeeds
  }

  var amounts = parts
  for at, stop in voyage.stops {
    invariant amounts.size == voyage.programs.size and every i, program in voyage.programs {
      amounts[i].units
        == (old parts)[i].units
          + rules.cost_to(program.name, rules.work_planned(voyage.stops[..at]))
    }

    invariant cents(amounts)
      == cents(old parts) + rules.cost_of(rules.work_planned(voyage.stops[..at]))

    // The work so far is no more than all of it, so it fits if that does.
    prove rules.cost_of(rules.work_planned(voyage.stops[..at + 1]))
      <= rules.cost_of(rules.work_planned(voyage.stops))
    _ = add_jobs(edit amounts, voyage.programs, stop.work)
  }

  amounts
}
