// Lists that have one amount of money for each program, in the voyage's order.
import ./money { Money, cents, plus }
import ./rules
import ./voyage { Job, Program, find_program, has_distinct_names }

pub fn zero_amounts(programs: [Program]) -> List<Money> { List.filled(programs.size, Money(0)) }

// Adds each job's cost to its program's amount, and returns what the jobs cost together.
pub fn add_jobs(edit amounts: List<Money>, programs: [Program], jobs: [Job]) -> Money {
  proved require amounts.size == programs.size and has_distinct_names(programs)

  claim amounts.size == programs.size
  claim if rules.are_for_known(jobs, programs) { succeeds or fails :too_large } else { fails }
  claim if rules.are_for_known(jobs, programs)
      and (old amounts).all(amount => amount >= 0)
      and cents(old amounts) + rules.cost_of(jobs) <= Int.max_value() {
    succeeds
  }

  claim if succeeds {
    result.units == rules.cost_of(jobs) and cents(amounts) == cents(old amounts) + result.units
  }

  claim if succeeds {
    every i in 0..programs.size {
      amounts[i].units == (old amounts)[i].units + rules.cost_to(programs[i].name, jobs)
    }
  }

  var total: Money = 0
  for at, job in jobs {
    invariant every i in 0..programs.size {
      amounts[i].units == (old amounts)[i].units + rules.cost_to(programs[i].name, jobs[..at])
    }

    payer = find_program(programs, job.program)
    amounts[payer] = plus(amounts[payer], job.cost)
    total = plus(total, job.cost)
  }

  total
}
